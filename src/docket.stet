// Applies the office's rulings to the deliveries.
import ./archive { Archive, ChannelDay, key_of }
import ./days { slots_per_day }
import ./deliveries { DeliveredDay, Delivery }
import ./labels { Label }
import ./rulings { Row, Rulings }

// Rejections would leave some of this day's minutes with no firm reading, though they had one.
pub data FirmReadingLost { key: ChannelDay }

// `lines` has every line of the days that have a ruling, even the rejected ones. A ruling can't be
// judged until they're all in.
pub type Docket { rulings: Rulings, lines: Map<ChannelDay, List<DeliveredDay>> }

pub fn Docket.new(take rulings: Rulings) -> Docket { Docket { rulings, lines: Map() } }

// Takes the rejected lines out of the delivery, and loads the rest.
pub fn Docket.load(edit self, edit archive: Archive, edit delivery: Delivery) {
  if not @rulings.rows.is_empty() {
    archive.load_measures(delivery.days)
    @hold(delivery.days)
    delivery.days.retain(line => @rulings.on(line) != :reject)
  }

  archive.load(delivery)
}

fn Docket.hold(edit self, lines: [DeliveredDay]) {
  for line in lines {
    key = key_of(line)
    if @rulings.has_day(key) { @lines.get_or_insert(key, []).push_unique(line) }
  }
}

// Call this after the last delivery. It returns the rows that had no effect, in their file's order.
pub fn Docket.settle(self) -> List<Row> {
  for key in @lines.keys().sorted() {
    lines = @lines[key]
    kept = lines.filter(line => @rulings.on(line) != :reject)
    if loses_firm_reading(lines, kept) { fail FirmReadingLost { key } }
  }

  @rulings.rows.filter(row => not @names_a_line(row))
}

fn loses_firm_reading(delivered: [DeliveredDay], kept: [DeliveredDay]) -> Bool {
  for slot in 0..slots_per_day {
    if delivered.any(line => line.is_firm_at(slot))
        and not kept.any(line => line.is_firm_at(slot)) {
      return true
    }
  }

  false
}

fn Docket.names_a_line(self, row: Row) -> Bool {
  @lines.get(row.key) is some(lines) and lines.any(line => Label.of(line) == row.label)
}
