// Reads the CSV files that the office keeps, each of whose rows is about one channel's day.
import csv
import time { Date }
import ./archive { ChannelDay }
import ./energy { Energy, parse_energy }
import ./records { Channel, InvalidLine, is_empty_line }

// Its methods are about the row that `next` last found. `is_ended` says that the last line has an
// end.
pub type Sheet { rows: csv.Reader, lines: List<Str>, is_ended: Bool, names: List<Text> = [] }

// The columns may come in any order, among any others. csv.named_reader would refuse any repeated
// name, even of a column that isn't read.
pub fn Sheet.new(text: Str, columns: [Text]) -> Sheet {
  var sheet = Sheet {
    rows: csv.reader(text, ','),
    lines: text.lines(),
    is_ended: text.ends_with("\n"),
  }

  if sheet.advance() {
    sheet.names = sheet.rows.row.map(name => name.trim().lower_ascii())
  }

  if not columns.all(column => sheet.names.has(column)) {
    fail sheet.invalid("expected the columns {columns.join(", ")}")
  }

  if columns.any(column => sheet.names.count(name => name == column) > 1) {
    fail sheet.invalid("two columns have the same name")
  }

  sheet
}

// Returns false at the end of the file.
pub fn Sheet.next(edit self) -> Bool {
  if not @advance() { return false }
  if @rows.row.size != @names.size {
    fail @invalid("a row has a different number of cells than the header")
  }

  true
}

// Skips empty lines. It looks at the text, since a row's cells don't show if they were quoted.
fn Sheet.advance(edit self) -> Bool {
  loop {
    has_row = @rows.next() catch e {
      fail InvalidLine { line_number: e.line, problem: "{e.kind.message()}" }
    }

    if not has_row { return false }
    if not is_empty_line(@lines[@rows.line - 1]) { return true }
  }
}

pub fn Sheet.cell(self, column: Str) -> Str {
  at = @names.find_where(name => name == column) else panic("the columns were checked")
  @rows.row[at].trim()
}

pub fn Sheet.day(self) -> ChannelDay {
  channel = Channel.of(@cell("meter"), @cell("suffix"))
    else fail @invalid("the meter and its suffix must be letters and digits")
  date = Date.parse(@cell("date")) else fail @malformed("date", "a date such as 2027-01-31")
  ChannelDay { channel, date }
}

pub fn Sheet.total(self) -> Energy {
  parse_energy(@cell("total"), :kilo) else fail @malformed("total", "a valid amount")
}

pub fn Sheet.line_number(self) -> Int { @rows.line }

// A quoted cell can take a row past the line that it starts on.
pub fn Sheet.has_line_end(self) -> Bool {
  @is_ended or @rows.line + @rows.row.sum(cell => cell.count("\n")) < @lines.size
}

pub fn Sheet.invalid(self, problem: Str) -> InvalidLine {
  InvalidLine { line_number: @line_number(), problem }
}

pub fn Sheet.malformed(self, column: Str, expected: Str) -> InvalidLine {
  @invalid("'{@cell(column)}' isn't {expected}")
}
