expect parse_date("20280229") == Date.of(2028, 2, 29)
expect parse_moment("20270105030405") == time.parse("2027-01-05T03:04:05Z")
expect parse_moment("202701050304") == time.parse("2027-01-05T03:04:00Z")

test "a date or time that doesn't exist is refused" {
  expect parse_date(each("20270229", "20271301", "2027-1-5", "2027015", "+2027015", "")) is none
  expect parse_moment(each("20270105240000", "20270105", "2027010503040", "2027010é0304")) is none
}

test "a written time reads back" (date: Date, clock: TimeOfDay) {
  moment = date.at(TimeOfDay { ..clock, ms: 0 })
  expect parse_moment(format_to_second(moment)) == moment
  expect parse_revision(format_revision(moment)) == moment
}
