import ./samples { reading }

test "combining keeps every fraction of a watt-hour, and takes the worst mark" {
  parts = [
    reading(0.1, :actual),
    reading(0.2, :estimated, reason: "7"),
    reading(0.000001, :substituted, reason: "9"),
  ]
  expect combine(parts) == HalfHour {
    energy: 0.300001,
    mark: Mark { quality: :estimated, reason: "7" },
    has_tie: false,
  }
}

test "a half hour has a tie if any part has" {
  tied = Reading { ..reading(1, :actual), has_tie: true }
  expect combine([reading(1, :estimated), tied]).has_tie
}

// The two shorter readings have revisions 4 and 6.
fn is_longer_chosen(longer: Quality, revision: u8, first: Quality, second: Quality) -> Bool {
  whole = reading(9, longer, revision)
  choose(whole, [reading(1, first, 4), reading(2, second, 6)]) == [whole]
}

test "an estimate doesn't replace shorter readings that hold anything better" {
  held = each(Quality.actual, Quality.final, Quality.substituted)
  expect not is_longer_chosen(:estimated, 9, held, each(Quality.all))
}

test "a longer reading replaces ones that combine to a worse quality, if no firm minute is lost" {
  expect is_longer_chosen(:actual, 0, :actual, :estimated)
  expect is_longer_chosen(:substituted, 0, :actual, :missing)
  expect is_longer_chosen(:estimated, 0, :estimated, :missing)
}

test "a longer reading doesn't replace better ones of which none is worse" {
  expect not is_longer_chosen(:substituted, 9, :actual, :substituted)
  expect not is_longer_chosen(:missing, 9, :missing, :estimated)
}

test "at one quality, the longer reading has to be later than a shorter one, and earlier than none" {
  quality = each(Quality.all)
  expect is_longer_chosen(quality, each(6, 7), quality, quality)
  expect not is_longer_chosen(quality, each(3, 4, 5), quality, quality)
}

test "if they all tie in quality and revision, the shorter readings are kept" {
  part = reading(5, each(Quality.all), 4)
  expect choose(reading(1, part.quality(), 4), [part, part]) == [part, part]
}

test "with only one length, that one is chosen" {
  only = reading(1, each(Quality.all))
  expect choose(only, []) == [only]
  expect choose(none, [only, only]) == [only, only]
}
