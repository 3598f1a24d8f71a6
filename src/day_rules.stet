// What the claims on a consolidated day mean. None of this is built into the program, and none of
// it calls the code that it checks.
part of days

// The readings that a half hour is made from.
spec fn Versions.used(self, at: Int) -> [Reading] {
  require 0 <= at < 48

  if @halves.size > 0 and is_preferred(@halves[at], @shorter(at)) {
    [@halves[at]]
  } else {
    @shorter(at)
  }
}

// The best that a half hour has without its 30-minute reading.
spec fn Versions.shorter(self, at: Int) -> [Reading] {
  require 0 <= at < 48

  @within_quarter(@shorter_length(2 * at), 2 * at)
    + @within_quarter(@shorter_length(2 * at + 1), 2 * at + 1)
}

spec fn Versions.shorter_length(self, quarter: Int) -> Length {
  require 0 <= quarter < 96

  if @quarters.size > 0
      and is_preferred(@quarters[quarter], @within_quarter(:five_minutes, quarter)) {
    :quarter_hour
  } else {
    :five_minutes
  }
}

spec fn Versions.within_quarter(self, length: Length, quarter: Int) -> [Reading] {
  require 0 <= quarter < 96

  match length {
    :five_minutes if @fives.size > 0 => @fives[3 * quarter..3 * quarter + 3]
    :quarter_hour if @quarters.size > 0 => [@quarters[quarter]]
    else => []
  }
}

spec fn Versions.is_true_to_readings(self, at: Int, half_hour: HalfHour) -> Bool {
  is_true_to(@fives, 6, at, half_hour, @quarters.size + @halves.size == 0)
    and is_true_to(@quarters, 2, at, half_hour, @fives.size + @halves.size == 0)
    and is_true_to(@halves, 1, at, half_hour, @fives.size + @quarters.size == 0)
}

// `readings` is a day at one length, with `count` of them to a half hour. A half hour that they
// measured in full stays actual. If no other length was delivered, it has exactly their energy and
// their worst quality.
spec fn is_true_to(
  readings: [Reading],
  count: Int,
  at: Int,
  half_hour: HalfHour,
  is_alone: Bool,
) -> Bool {
  if readings.size == 0 { return true }
  parts = readings[count * at..count * at + count]
  quality = half_hour.mark.quality
  if parts.all(part => part.quality() == :actual) and quality != :actual { return false }
  if not is_alone { return true }

  half_hour.energy.units == parts.sum(part => part.energy.units)
    and parts.all(part => quality.rank <= part.rank())
    and parts.any(part => quality == part.quality())
}
