import ./energy { IntervalEnergy }
import ./readings { Quality }
import ./samples { reading }

// A day that repeats these qualities, with the same energy in every interval.
pub fn delivered(
  length: Length,
  energy: IntervalEnergy,
  pattern: [Quality],
  revision: u8,
) -> Versions {
  readings =
    List.filled_by(length.per_day, at => reading(energy, pattern[at % pattern.size], revision))
  Versions.of(length, readings)
}

fn is_all(day: Day, energy: Energy, quality: Quality) -> Bool {
  day.half_hours.size == 48
    and day.half_hours.all(half => half.energy == energy and half.mark.quality == quality)
}

test "each finer reading goes into its own half hour" {
  length = each(Length.all)
  at = each(0, 1, 5, 6, length.per_day - 1)
  var readings = List.filled(length.per_day, reading(0, :actual))
  readings[at] = reading(0.001, :estimated)
  day = Versions.of(length, readings).consolidate()
  half_hour = day.half_hours[at * length.minutes / 30]
  expect half_hour.energy == 0.001 and half_hour.mark.quality == :estimated
  expect day.total() == 0.001
}

test "two deliveries that are each partly actual make an actual half hour" {
  first = delivered(:five_minutes, 1, [:actual, :estimated], 1)
  second = delivered(:five_minutes, 2, [:estimated, :actual], 2)
  expect is_all(first.merged(second).consolidate(), 9, :actual)
}

test "two partly actual deliveries of different lengths make an actual half hour" {
  fives = delivered(:five_minutes, 1, [:actual, :actual, :actual, :missing, :missing, :missing], 1)
  quarters = delivered(:quarter_hour, 10, [:estimated, :actual], 2)
  expect is_all(fives.merged(quarters).consolidate(), 13, :actual)
}

test "a late half-hourly estimate leaves a finer actual reading in place" {
  quarters = delivered(:quarter_hour, 1, [:actual, :estimated], 1)
  estimate = delivered(:half_hour, 50, [:estimated], 2)
  day = quarters.merged(estimate).consolidate()
  expect is_all(day, 2, :estimated)
  expect day.latest.revised == Moment.from_seconds(1)
}

test "a corrected reading doesn't come back beside one that's no later than the correction" {
  wrong = delivered(:quarter_hour, 100, [:actual], 1)
  correction = delivered(:half_hour, 2, [:actual], 2)
  partial = delivered(:quarter_hour, 1, [:actual, :missing], 2)
  expect wrong.merged(correction).merged(partial).consolidate().total() == 48 * 2
}

test "the largest readings don't overflow" {
  day = delivered(:five_minutes, 9_999_999_999.999999, [:actual], 1).consolidate()
  expect day.total() == 2_879_999_999_999.999712
}
