import ./samples { reading }

test "a better quality wins over a later revision" {
  best_first: List<Quality> = [:actual, :final, :substituted, :estimated, :missing]
  for at, quality in best_first {
    for worse in best_first[at + 1..] {
      early = reading(2, quality, revision: 1)
      late = reading(1, worse, revision: 200)
      expect better(early, late) == early
      expect better(late, early) == early
    }
  }
}

test "a correction of the same quality wins" {
  quality = each(Quality.all)
  correction = reading(each(1, 3), quality, revision: 2)
  expect better(reading(2, quality, revision: 1), correction) == correction
}

test "a tie keeps the smaller reading, and is remembered until it's corrected" {
  tie = better(reading(3, :actual), reading(2, :actual))
  expect tie == Reading { ..reading(2, :actual), has_tie: true }
  expect better(tie, reading(2, :actual)) == tie
  expect not better(tie, reading(3, :actual, revision: 1)).has_tie
}

test "of versions that differ in just one text, the one that sorts first is kept" {
  first = reading(2, :substituted)
  var source = copy first.source.value, equipment = copy source.equipment.value
  match each(0..6) {
    0 => source.mark.method = "z"
    1 => source.mark.description = "z"
    2 => equipment.configuration = "z"
    3 => equipment.register = "z"
    4 => equipment.data_stream = "z"
    else => equipment.serial = "z"
  }

  source.equipment = Frozen.of(equipment)
  second = Reading { ..first, source: Frozen.of(source) }
  expect better(first, second) == first
  expect better(second, first) == first
}

test "versions that differ only in their reason don't count as a tie" {
  a = reading(2, :substituted, reason: "1")
  b = reading(2, :substituted, reason: "2")
  expect better(a, b) == a
  expect better(b, a) == a
}
