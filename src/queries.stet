// Lists the delivered lines of the doubtful days, for the office to rule on.
import csv
import io
import ./archive { ChannelDay, Warnings, key_of }
import ./deliveries { DeliveredLine }
import ./labels { Label }

pub const columns: List<Text> = labels.columns + ["why", "ruling"]

// If most days are doubtful, the whole text would take a tenth as much memory again.
const piece_bytes = 65_536

// The label of every line that has been loaded, since a later delivery can put any day in doubt.
pub type LineLabels { labels: Map<ChannelDay, List<Label>> }

data Reason { key: read ChannelDay, word: Str }

pub fn LineLabels.new() -> LineLabels { LineLabels { labels: Map() } }

pub fn LineLabels.add(edit self, lines: [DeliveredLine]) {
  for line in lines {
    @labels.get_or_insert(key_of(line), []).push_unique(Label.of(line))
  }
}

pub fn LineLabels.write(self, warnings: Warnings, add: fn([u8]) fails io.Error) {
  var rows = csv.Writer.for_programs(',', line_ending: :lf)
  rows.write_row(columns)
  all = reasons(warnings)
  for day in all.chunks_by(reason => reason.key) {
    key = day[0].key
    why = day.map(reason => reason.word).join(" ")
    for label in @labels[key].sorted_by(each => each.sort_key()) {
      rows.write_row(label.cells(key) + [why, ""])
    }

    if rows.pending_bytes() >= piece_bytes { add(rows.take_text()) }
  }

  add(rows.take_text())
}

// Sorted by day. The sort is stable, so each day's words stay in this order.
fn reasons(warnings: Warnings) -> List<Reason> {
  var all = List<Reason>()
  for (key, _) in warnings.ties { all.push(Reason { key, word: "tie" }) }
  for (key, _) in warnings.serials { all.push(Reason { key, word: "serials" }) }
  for (key, _) in warnings.lengths { all.push(Reason { key, word: "lengths" }) }
  for (key, _) in warnings.withdrawn { all.push(Reason { key, word: "withdrawn" }) }
  for key in warnings.resent { all.push(Reason { key, word: "resent" }) }
  for (key, _) in warnings.overlaps { all.push(Reason { key, word: "overlap" }) }
  all.sort_with((a, b) => a.key < b.key)
  all
}
