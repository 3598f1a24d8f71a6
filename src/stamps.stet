// Dates and times as the files write them: digits only, from the year down. They're all in the
// market's standard time, so they're compared as written and no time zone is applied.
import time { Date, TimeOfDay }

pub fn parse_date(text: Str) -> Date? {
  if text.size != 8 { return none }
  digits = Int(try text.parse_digits(10))
  Date.of(digits / 10_000, digits / 100 % 100, digits % 100)
}

// The seconds may be left out, as they are in a file's header.
pub fn parse_moment(text: Str) -> Moment? {
  if text.size is not 12 | 14 or not text.is_ascii() { return none }
  date = try parse_date(text[..8])
  digits = Int(try text[8..].parse_digits(10)) * if text.size == 12 { 100 } else { 1 }
  date.at(try TimeOfDay.of(digits / 10_000, digits / 100 % 100, digits % 100))
}

pub fn format_date(date: Date) -> Text {
  "{date.year.zero_pad(4)}{date.month.zero_pad(2)}{date.day.zero_pad(2)}"
}

pub fn format_to_minute(moment: Moment) -> Text {
  clock = time.time_of_day(moment)
  "{format_date(time.date(moment))}{clock.hour.zero_pad(2)}{clock.minute.zero_pad(2)}"
}

pub fn format_to_second(moment: Moment) -> Text {
  "{format_to_minute(moment)}{time.time_of_day(moment).second.zero_pad(2)}"
}

// The queries are read by people, so they have the form 2027-01-05T02:00:00.
pub fn format_revision(moment: Moment) -> Text {
  clock = time.time_of_day(moment)
  parts = [clock.hour, clock.minute, clock.second].map(part => part.zero_pad(2))
  "{time.date(moment)}T{parts.join(":")}"
}

pub fn parse_revision(text: Str) -> Moment? {
  (date, some(clock)) = text.cut('T') else return none
  if clock.size != "02:00:00".size { return none }
  (try Date.parse(date)).at(try TimeOfDay.parse(clock))
}
