// Lists the delivered lines of the doubtful days, for the office to rule on.
import csv
import io
import ./archive { ChannelDay, key_of }
import ./deliveries { DeliveredLine }
import ./labels { Label }
import ./warnings { Warning }

pub const columns: List<Text> = labels.columns + ["why", "ruling"]

// If most days are doubtful, the whole text would take a tenth as much memory again.
const piece_bytes = 65_536

// The label of every line that has been loaded, since a later delivery can put any day in doubt.
pub type LineLabels { labels: Map<ChannelDay, List<Label>> }

pub fn LineLabels.new() -> LineLabels { LineLabels { labels: Map() } }

pub fn LineLabels.add(edit self, lines: [DeliveredLine]) {
  for line in lines {
    @labels.get_or_insert(key_of(line), []).push_unique(Label.of(line))
  }
}

pub fn LineLabels.write(self, found: [Warning], add: fn([u8]) fails io.Error) {
  var rows = csv.Writer.for_programs(',', line_ending: :lf)
  rows.write_row(columns)

  // The sort is stable, so each day's warnings stay in their order.
  var by_day = List<read Warning>()
  for warning in found { by_day.push(warning) }
  by_day.sort_with((a, b) => a.key < b.key)
  for day in by_day.chunks_by(warning => warning.key) {
    key = day[0].key
    why = day.map(warning => warning.kind.name).join(" ")
    for label in @labels[key].sorted_by(each => each.sort_key()) {
      rows.write_row(label.cells(key) + [why, ""])
    }

    if rows.pending_bytes() >= piece_bytes { add(rows.take_text()) }
  }

  add(rows.take_text())
}
