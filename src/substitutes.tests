import ./samples { day_line, meter_line }
import ./warnings { warnings_in }

fn withdrawn_in(lines: List<Text>) -> Int {
  warnings_in(:withdrawn, [lines]).sum(warning => warning.half_hours)
}

// A day that's missing, apart from the interval that includes 00:40.
fn only(quality: Str, minutes: Int, revised: Int) -> List<Text> {
  (at, count) = (40 / minutes + 1, 1440 / minutes)
  [
    meter_line(minutes: minutes),
    day_line(4, "1", "V", revised, count),
    "400,1,{at - 1},N",
    "400,{at},{at},{quality}",
    "400,{at + 1},{count},N",
  ]
}

test "a substitute of any length withdraws an actual reading, but only if it's later" {
  actual = only("A", each(5, 15, 30), 2)
  (quality, minutes) = (each("S14", "F14"), each(5, 15, 30))
  whole_day: List<Text> = [meter_line(minutes: 5), day_line(4, "1", "A", 2, 288)]
  expect withdrawn_in(whole_day + actual + only(quality, minutes, 3)) == 1
  expect withdrawn_in(whole_day + actual + only(quality, minutes, each(1, 2))) == 0
  expect withdrawn_in(whole_day + actual + only("E52", minutes, 3)) == 0
}

test "a substitute counts even if an earlier final one outranks it" {
  expect withdrawn_in(only("F14", 30, 1) + only("S14", 30, 3) + only("A", 30, 2)) == 1
}

test "an actual reading that isn't used isn't counted" {
  expect withdrawn_in(only("A", 5, 1) + only("S14", 30, 2)) == 0
  expect withdrawn_in(only("A", 30, 1) + only("S14", 30, 2) + only("A", 30, 3)) == 0
}

test "a substitute for the half hour's other minutes doesn't count" {
  beside: List<Text> = [
    meter_line(minutes: 15),
    day_line(4, "1", "V", 2, 96),
    "400,1,3,N",
    "400,4,96,S14",
  ]
  expect withdrawn_in(only("A", each(5, 15), 1) + beside) == 0
  expect withdrawn_in(only("A", 30, 1) + beside) == 1
}
