// Applies the office's rulings to the deliveries.
import ./archive { Archive, ChannelDay, key_of }
import ./days { slots_per_day }
import ./deliveries { DeliveredDay, Delivery }
import ./labels { Label }
import ./replacements { Replacement }
import ./rulings { Row, Rulings }

// Rejections would leave some of this day's minutes with no firm reading, though they had one.
pub data FirmReadingLost { key: ChannelDay }

// A row that had no effect.
pub data Unused { line_number: Int, reason: Reason }

pub table Reason | message: Str {
  no_line        | "it names no delivered line"
  not_added      | "add doesn't apply to its day's lines"
}

// `lines` has every line of the days that have a ruling, even the rejected ones. A ruling can't be
// judged until they're all in.
pub type Docket { rulings: Rulings, lines: Map<ChannelDay, List<DeliveredDay>> }

pub fn Docket.new(take rulings: Rulings) -> Docket { Docket { rulings, lines: Map() } }

// Takes the rejected lines out of the delivery, and loads the rest.
pub fn Docket.load(edit self, edit archive: Archive, edit delivery: Delivery) {
  if not @rulings.rows.is_empty() {
    archive.load_measures(delivery.days)
    @hold(delivery.days)
    delivery.days.retain(line => @rulings.on(line) != :reject)
  }

  archive.load(delivery)
}

fn Docket.hold(edit self, lines: [DeliveredDay]) {
  for line in lines {
    key = key_of(line)
    if @rulings.has_day(key) { @lines.get_or_insert(key, []).push_unique(line) }
  }
}

// Call this after the last delivery. It returns the unused rows, in their file's order.
pub fn Docket.settle(self, edit archive: Archive) -> List<Unused> {
  for key in @lines.keys().sorted() {
    lines = @lines[key]
    kept = lines.filter(line => @rulings.on(line) != :reject)
    if loses_firm_reading(lines, kept) { fail FirmReadingLost { key } }
    if @serials_to_add(kept) is some((first, second)) {
      archive.replace_meter(key, Replacement.of(kept, first, second))
    }
  }

  @rulings.rows.filter_map(row => Unused {
    line_number: row.line_number,
    reason: try @why_unused(row, archive),
  })
}

// Returns the two serials in order, or none if `add` doesn't apply to a day with these lines.
fn Docket.serials_to_add(self, kept: [DeliveredDay]) -> (Text, Text)? {
  firm = kept.filter(line => line.has_firm_reading())
  if not firm.all(line => @rulings.on(line) == :add) { return none }

  serials = firm.map(line => Text(line.serial()))
  (first, second) = (try serials.min(), try serials.max())
  if first == "" or first == second or serials.any(serial => first < serial < second) {
    return none
  }

  (first, second)
}

fn loses_firm_reading(delivered: [DeliveredDay], kept: [DeliveredDay]) -> Bool {
  for slot in 0..slots_per_day {
    if delivered.any(line => line.is_firm_at(slot))
        and not kept.any(line => line.is_firm_at(slot)) {
      return true
    }
  }

  false
}

fn Docket.why_unused(self, row: Row, archive: Archive) -> Reason? {
  if not @names_a_line(row) { return :no_line }
  if row.ruling == :add and not archive.has_replacement(row.key) { return :not_added }
  none
}

fn Docket.names_a_line(self, row: Row) -> Bool {
  @lines.get(row.key) is some(lines) and lines.any(line => Label.of(line) == row.label)
}
