// Lists the delivered lines of the doubtful days, for the office to rule on.
import csv
import io
import ./archive { ChannelDay, Warnings, key_of }
import ./deliveries { DeliveredDay }
import ./labels { Label }

// If most days are doubtful, the whole text would take a tenth as much memory again.
const piece_bytes = 65_536

// The label of every line that has been loaded, since a later delivery can put any day in doubt.
pub type Ledger { labels: Map<ChannelDay, List<Label>> }

pub fn Ledger.new() -> Ledger { Ledger { labels: Map() } }

pub fn Ledger.add(edit self, lines: [DeliveredDay]) {
  for line in lines {
    @labels.get_or_insert(key_of(line), []).push_unique(Label.of(line))
  }
}

pub fn Ledger.write(self, warnings: Warnings, add: fn([u8]) fails io.Error) {
  var rows = csv.Writer.for_programs(',', line_ending: :lf)
  rows.write_row(labels.columns + ["why", "ruling"])
  reasons = reasons_by_day(warnings)
  for key in reasons.keys().sorted() {
    why = reasons[key].join(" ")
    for label in @labels[key].sorted_by(each => each.sort_key()) {
      rows.write_row(label.cells(key) + [why, ""])
    }

    if rows.pending_bytes() >= piece_bytes { add(rows.take_text()) }
  }

  add(rows.take_text())
}

fn reasons_by_day(warnings: Warnings) -> Map<ChannelDay, List<Text>> {
  var reasons = Map<ChannelDay, List<Text>>()
  for (key, _) in warnings.ties { reasons.get_or_insert(key, []).push("tie") }
  for (key, _) in warnings.serials { reasons.get_or_insert(key, []).push("serials") }
  for (key, _) in warnings.lengths { reasons.get_or_insert(key, []).push("lengths") }
  for (key, _) in warnings.withdrawn { reasons.get_or_insert(key, []).push("withdrawn") }
  reasons
}
