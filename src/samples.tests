// Values and helpers for the tests of several modules.
import ./energy { IntervalEnergy }
import ./readings { Equipment, Mark, Quality, Reading, Source }
import ./records { InvalidLine }

pub fn reading(
  energy: IntervalEnergy,
  quality: Quality,
  revision: u8 = 0,
  reason: Str = "",
) -> Reading {
  equipment = Equipment { configuration: "E1", register: "1", data_stream: "N1", serial: "M1" }
  source = Source {
    mark: Mark { quality, reason },
    revised: Moment.from_seconds(revision),
    equipment: Frozen.of(equipment),
  }

  Reading { energy, source: Frozen.of(source) }
}

// A whole file, with these lines between its first and last.
pub fn file_of(lines: [Text], created: Str = "202702280000") -> Text {
  "100,NEM12,{created},MDP,RETAIL\n{lines.map(line => "{line}\n").join("")}900\n"
}

pub fn meter_line(
  meter: Str = "NMI1",
  unit: Str = "kWh",
  minutes: Int = 30,
  serial: Str = "M1",
) -> Text {
  "200,{meter},E1,1,E1,N1,{serial},{unit},{minutes},"
}

// A day in January 2027 with the same amount in every interval. It's revised on a day in February.
pub fn day_line(day: Int, amount: Str, quality: Str, revised: Int = 1, count: Size = 48) -> Text {
  "300,202701{day.zero_pad(2)},{"{amount},".repeat(count)}{quality},,,202702{revised.zero_pad(2)}000000,"
}

// 4 January 2027, with these amounts from midnight on, and then zeros.
pub fn day_starting(amounts: [Int], quality: Str, revised: Str, count: Size = 48) -> Text {
  fields = List.filled_by(count, at => "{amounts.get(at) else 0}")
  "300,20270104,{fields.join(",")},{quality},,,{revised},"
}

// The line and the problem that a parser reports, or else "accepted".
pub fn refusal<T>(parse: fn(Str) -> T fails InvalidLine, text: Str) -> Text {
  _ = parse(text) catch e { return "{e.line_number}: {e.problem}" }
  "accepted"
}
