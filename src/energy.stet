// Exact amounts of energy, and the units that they're delivered in.

// Kilowatt-hours, or kVArh or kVAh, according to the channel's Measure.
pub type Energy = Decimal(6)

// The format has room for ten digits before the point. A day of such readings can't overflow.
pub type IntervalEnergy = Energy where 0 <= it < 10_000_000_000

pub table Measure | symbol: Str {
  active          | "Wh"
  reactive        | "VArh"
  apparent        | "VAh"
}

pub table Prefix | symbol: Str {
  plain          | ""
  kilo           | "k"
  mega           | "M"
}

pub data Unit { prefix: Prefix, measure: Measure }

// An Energy's smallest step is a thousandth of a watt-hour, and so is each of these types'.
type WattHours = Decimal(3)
type MegawattHours = Decimal(9)

// Case is ignored, as the format asks. It has no milli prefix to confuse with mega.
pub fn Unit.parse(text: Str) -> Unit? {
  for prefix in Prefix.all {
    for measure in Measure.all {
      unit = Unit { prefix, measure }
      if text.equals_no_case_ascii(unit.symbol()) { return unit }
    }
  }

  none
}

pub fn Unit.symbol(self) -> Text { "{@prefix.symbol}{@measure.symbol}" }

// The unit of an Energy, which is the one that's written.
pub fn Measure.output_unit(self) -> Unit { Unit { prefix: :kilo, measure: self } }

// Returns none for an amount that would have to be rounded. An exponent is refused too, since it
// usually means that a spreadsheet has already rounded the number.
pub fn parse_energy(text: Str, prefix: Prefix) -> Energy? {
  if not text.bytes.all(byte => byte.is_digit() or byte == '.') { return none }
  match prefix {
    :plain => Energy.units((try WattHours.read(text)).units)
    :kilo => Energy.read(text)
    :mega => Energy.units((try MegawattHours.read(text)).units)
  }
}

// Writes three decimal places, which is whole watt-hours, and more only if they're needed.
pub fn format_energy(amount: Energy) -> Text {
  // It's std's exact text with all six places, less at most three zeros from the end.
  claim result.bytes.is_prefix_of(amount.text().bytes) and result.size >= amount.text().size - 3
  claim every at in result.size..amount.text().size { amount.text()[at] == '0' }

  var text = amount.text()
  for _ in 0..3 {
    if text.ends_with("0") { _ = text.pop() }
  }

  text
}
