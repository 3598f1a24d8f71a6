expect Unit.parse("KWH") == Unit { prefix: :kilo, measure: :active }
expect Unit.parse("Wh") == Unit { prefix: :plain, measure: :active }
expect Unit.parse("mvarh") == Unit { prefix: :mega, measure: :reactive }
expect Unit.parse("kVAh") == Unit { prefix: :kilo, measure: :apparent }

test "a unit whose readings can't be added up is refused" {
  expect Unit.parse(each("kW", "V", "pf", "")) is none
}

test "every prefix gives the same energy" {
  expect parse_energy("1234.5", :plain) == 1.2345
  expect parse_energy("1.2345", :kilo) == 1.2345
  expect parse_energy(".0012345", :mega) == 1.2345
  expect parse_energy("1.234500000000", :kilo) == 1.2345
}

test "an amount that isn't plain and exact is refused" {
  text = each("", ".", "-1", "+1", " 1", "1e3", "1.2.3", "0.0000000001", "99999999999999999999")
  expect parse_energy(text, each(Prefix.all)) is none
}

expect format_energy(0) == "0.000"
expect format_energy(120) == "120.000"
expect format_energy(-1.5) == "-1.500"
expect format_energy(0.0001) == "0.0001"
expect format_energy(0.100001) == "0.100001"

test "a written amount reads back exactly" (amount: IntervalEnergy) {
  expect parse_energy(format_energy(amount), :kilo) == amount
}
