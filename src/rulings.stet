// Reads the queries that the office has marked and handed back.
import ./archive { ChannelDay, key_of }
import ./deliveries { DeliveredLine }
import ./labels { Label }
import ./sheets { Sheet }

pub type Ruling = reject | add

pub data Row { line_number: Int, key: ChannelDay, label: Label, ruling: Ruling }

pub type Rulings {
  pub readonly rows: List<Row>,  // These are in the file's order, with any repeats.
  by_day: Map<ChannelDay, Map<Label, Ruling>>,
}
  claim every key: ChannelDay, label: Label, ruling: Ruling {
    (@by_day.get(key) is some(by_label) and by_label.get(label) == ruling)
      == @rows.any(row => row.key == key and row.label == label and row.ruling == ruling)
  }

pub fn Rulings.new() -> Rulings { Rulings { rows: [], by_day: Map() } }

pub fn parse(text: Str) -> Rulings {
  var sheet = Sheet(text, labels.columns + ["ruling"]), rulings = Rulings()
  while sheet.next() {
    word = sheet.cell("ruling").lower_ascii()
    if word == "" {
      if sheet.has_line_end() { continue }
      fail sheet.invalid(
        "the last row has no ruling and no line end, so the file may have been cut short"
      )
    }

    ruling = Ruling.from_name(word) else fail sheet.malformed("ruling", "reject or add")
    row = Row {
      line_number: sheet.line_number(),
      key: sheet.day(),
      label: Label.read(sheet),
      ruling,
    }

    if not rulings.add(row) {
      fail sheet.invalid("a line of {row.key} is marked both reject and add")
    }
  }

  rulings
}

// Returns false if an earlier row gave the same lines the other ruling.
fn Rulings.add(edit self, row: Row) -> Bool {
  if @find(row.key, row.label) is some(earlier) and earlier != row.ruling { return false }
  @by_day.get_or_insert(row.key, Map()).put(row.label, row.ruling)
  @rows.push(row)
  true
}

fn Rulings.find(self, key: ChannelDay, label: Label) -> Ruling? {
  (try @by_day.get(key)).get(label)
}

pub fn Rulings.is_empty(self) -> Bool { @by_day.is_empty() }
pub fn Rulings.has_day(self, key: ChannelDay) -> Bool { @by_day.has(key) }

// The first row whose eight cells don't have the same ruling in `other`.
pub fn Rulings.first_not_in(self, other: Rulings) -> Row? {
  claim (result is none) == other.includes(self)

  @rows.first_where(row => other.find(row.key, row.label) != row.ruling)
}

pub fn Rulings.on(self, line: DeliveredLine) -> Ruling? {
  // Only the rows for the line's own day count, and neither their order nor their repeats do.
  spec label = Label.of(line)
  claim every ruling: Ruling {
    (result == ruling)
      == @rows.any(row => row.key == key_of(line) and row.label == label and row.ruling == ruling)
  }

  key = key_of(line)
  if not @has_day(key) { return none }  // Nearly every line ends here, without being added up.
  @find(key, Label.of(line))
}

pub spec fn Rulings.includes(self, other: Rulings) -> Bool {
  every row in other.rows {
    @rows.any(own => own.key == row.key and own.label == row.label and own.ruling == row.ruling)
  }
}
