// Applies the office's rulings to the deliveries.
import ./archive { Archive, ChannelDay, key_of }
import ./days { slots_per_day }
import ./deliveries { DeliveredLine, Delivery }
import ./labels { Label }
import ./replacements { Replacement }
import ./rulings { Row, Rulings }

// Rejections would leave some of this day's minutes with no firm reading, though they had one.
pub data FirmReadingLost { key: ChannelDay }

// A row that had no effect.
pub data Unused { line_number: Int, why: WhyUnused }

pub table WhyUnused | message: Str {
  no_line           | "it names no delivered line"
  not_added         | "add doesn't apply to its day's lines"
}

// `lines` has every line of the days that have a ruling, even the rejected ones. A ruling can't be
// judged until they're all in.
pub type RuledLines {
  pub readonly rulings: Rulings,
  pub readonly lines: Map<ChannelDay, List<DeliveredLine>>,
}

pub fn RuledLines.new(take rulings: Rulings) -> RuledLines { RuledLines { rulings, lines: Map() } }

// Takes the rejected lines out of the delivery, and loads the rest.
pub fn RuledLines.load(edit self, edit archive: Archive, edit delivery: Delivery) {
  claim if succeeds {
    delivery.lines == (old delivery.lines).filter(line => @rulings.on(line) != :reject)
  }

  claim if succeeds { Archive.load returned _ }
  claim if succeeds { @gains(old @lines, old delivery.lines) }

  if not @rulings.is_empty() {
    archive.load_measures(delivery.lines)
    @hold(delivery.lines)
    delivery.lines.retain(line => @rulings.on(line) != :reject)
  }

  archive.load(delivery)
}

fn RuledLines.hold(edit self, lines: [DeliveredLine]) {
  claim @gains(old @lines, lines)

  for at, line in lines {
    invariant @gains(old @lines, lines[..at])

    key = key_of(line)
    if @rulings.has_day(key) { @lines.get_or_insert(key, []).push_unique(line) }
  }
}

// Call this after the last delivery. It returns the unused rows, in their file's order.
pub fn RuledLines.settle(self, edit archive: Archive) -> List<Unused> {
  claim succeeds == every _, lines in @lines { @keeps_firm_readings(lines) }
  claim if succeeds {
    every key: ChannelDay {
      archive.has_replacement(key)
        == ((old archive).has_replacement(key)
          or (@lines.get(key) is some(lines) and @is_added(lines)))
    }
  }

  keys = @lines.keys().sorted()
  for at, key in keys {
    invariant every done in keys[..at] { @keeps_firm_readings(@lines[done]) }
    invariant every other: ChannelDay {
      archive.has_replacement(other)
        == ((old archive).has_replacement(other)
          or (keys[..at].has(other) and @is_added(@lines[other])))
    }

    @settle_day(edit archive, key, @lines[key])
  }

  @rulings.rows.filter_map(row => Unused {
    line_number: row.line_number,
    why: try @why_unused(row, archive),
  })
}

fn RuledLines.settle_day(self, edit archive: Archive, key: ChannelDay, lines: [DeliveredLine]) {
  claim succeeds == @keeps_firm_readings(lines)
  claim if succeeds {
    every other: ChannelDay {
      archive.has_replacement(other)
        == ((old archive).has_replacement(other) or (other == key and @is_added(lines)))
    }
  }

  kept = lines.filter(line => @rulings.on(line) != :reject)
  if loses_firm_reading(lines, kept) { fail FirmReadingLost { key } }
  if @serials_to_add(kept) is some((first, second)) {
    archive.replace_meter(key, Replacement.of(kept, first, second))
  }
}

// Returns the two serials in order, or none if `add` doesn't apply to a day with these lines.
fn RuledLines.serials_to_add(self, kept: [DeliveredLine]) -> (Text, Text)? {
  claim if result is some((one, other)) { @adds(kept, one, other) }
  claim every one: Text, other: Text {
    if @adds(kept, one, other) { result is not none }
  }

  firm = kept.filter(line => line.has_firm_reading())
  if not firm.all(line => @rulings.on(line) == :add) { return none }

  serials = firm.map(line => Text(line.serial()))
  (first, second) = (try serials.min(), try serials.max())
  if first == "" or first == second or serials.any(serial => first < serial < second) {
    return none
  }

  (first, second)
}

fn loses_firm_reading(delivered: [DeliveredLine], kept: [DeliveredLine]) -> Bool {
  claim result == any slot in 0..288 {
    delivered.any(line => line.is_firm_at(slot)) and not kept.any(line => line.is_firm_at(slot))
  }

  for slot in 0..slots_per_day {
    if delivered.any(line => line.is_firm_at(slot))
        and not kept.any(line => line.is_firm_at(slot)) {
      return true
    }
  }

  false
}

fn RuledLines.why_unused(self, row: Row, archive: Archive) -> WhyUnused? {
  if not @names_a_line(row) { return :no_line }
  if row.ruling == :add and not archive.has_replacement(row.key) { return :not_added }
  none
}

fn RuledLines.names_a_line(self, row: Row) -> Bool {
  @lines.get(row.key) is some(lines) and lines.any(line => Label.of(line) == row.label)
}

// It holds exactly the lines that it did before, and those of these whose days have a ruling.
spec fn RuledLines.gains(
  self,
  before: Map<ChannelDay, List<DeliveredLine>>,
  delivered: [DeliveredLine],
) -> Bool {
  every key: ChannelDay, line: DeliveredLine {
    holds(@lines, key, line)
      == (holds(before, key, line)
        or (delivered.has(line) and key_of(line) == key and @rulings.has_day(key)))
  }
}

spec fn holds(
  lines: Map<ChannelDay, List<DeliveredLine>>,
  key: ChannelDay,
  line: DeliveredLine,
) -> Bool {
  lines.get(key) is some(held) and held.has(line)
}

// Any minute with a firm reading in one of a day's lines has one in a line that isn't rejected.
spec fn RuledLines.keeps_firm_readings(self, lines: [DeliveredLine]) -> Bool {
  opaque

  every slot in 0..288 {
    if lines.any(line => line.is_firm_at(slot)) {
      lines.any(line => line.is_firm_at(slot) and @rulings.on(line) != :reject)
    }
  }
}

spec fn RuledLines.is_added(self, lines: [DeliveredLine]) -> Bool {
  opaque

  any first: Text, second: Text {
    @adds(lines.filter(line => @rulings.on(line) != :reject), first, second)
  }
}

// The firm lines are all marked, and have exactly these two serials.
spec fn RuledLines.adds(self, kept: [DeliveredLine], first: Str, second: Str) -> Bool {
  "" < first < second
    and kept.any(line => line.has_firm_reading() and line.serial() == first)
    and kept.any(line => line.has_firm_reading() and line.serial() == second)
    and every line in kept {
      if line.has_firm_reading() {
        @rulings.on(line) == :add and (line.serial() == first or line.serial() == second)
      }
    }
}
