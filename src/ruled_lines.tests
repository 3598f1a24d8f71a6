// These don't use the model's answers, so they don't share its reading of the rules.
import ./deliveries
import ./model { Cell, History, Sent, When }
import ./rulings { Ruling }
import ./samples { file_of }

fn delivery_of(history: [Sent], dates: [When]) -> Delivery {
  deliveries.parse(
    file_of(dates.flat_map(date => history.flat_map(sent => sent.lines(:imports, date))))
  )
}

// The history is delivered for two dates, and the marks are for the first one's lines. Any lines
// that are left over are marked add.
fn settled(history: [Sent], marks: [Ruling?]) -> Archive {
  var delivery = delivery_of(history, When.all), rows = Map<Text, Text>()
  for at, line in delivery.lines[..history.size] {
    mark: Ruling? = if at < marks.size { marks[at] } else { :add }
    rows[Label.of(line).cells(key_of(line)).join(",")] = mark?.name else ""
  }

  text =
    "{labels.columns.join(",")},ruling\n" + rows.map((cells, word) => "{cells},{word}\n").join("")
  var ruled = RuledLines(rulings.parse(text)), archive = Archive()
  ruled.load(edit archive, edit delivery)
  _ = ruled.settle(edit archive)
  archive
}

test "a ruling changes only its own day" (history: History, marks: List<Ruling?>) {
  archive = settled(history, marks) catch FirmReadingLost(_) { return }
  var unruled = Archive()
  unruled.load(delivery_of(history, [:new_year]))
  key = unruled.keys()[0]
  expect archive.day(key) == unruled.day(key)
}

fn is_firm(cell: Cell) -> Bool { cell.flag is not :null | :estimate }

// Readings that aren't firm get a watt-hour for each five minutes and the rest get none, so a half
// hour's energy shows how much of it was taken from them.
test "whatever the rulings, a firm minute isn't estimated or missing" (
  history: History,
  marks: [Ruling?; 2],
) {
  var traced = copy history
  for edit sent in traced {
    sent.cells = sent.cells.map(cell => Cell {
      ..cell,
      watt_hours: if is_firm(cell) { 0 } else { sent.span.minutes / 5 },
    })
  }

  archive = settled(traced, marks[..each(0..=2)]) catch FirmReadingLost(_) { return }
  day = archive.day(key_of(delivery_of(traced, [:eve]).lines[0]))
  for at in 0..48 {
    var weak = 0
    for minute in at * 30..at * 30 + 30 by 5 {
      if not history.any(sent => is_firm(sent.cell_at(minute))) { weak += 1 }
    }

    if weak == 6 { continue }
    expect day is some(found)
      and found.half_hours[at].energy.units <= 1000 * weak
      and (weak > 0 or found.half_hours[at].mark.quality is not :missing | :estimated)
  }
}
