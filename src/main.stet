// The command. It reads and checks all of its input before it writes anything.
import cli
import io
import system
import ./archive { Archive, ChannelDay }
import ./billing
import ./deliveries { Delivery }
import ./ruled_lines { RuledLines, Unused }
import ./energy { Energy }
import ./output
import ./queries { LineLabels }
import ./records { FileHeader, InvalidLine, Record }
import ./rulings { Rulings }
import ./warnings { Warning }

// Combines NEM12 deliveries into one half-hourly file. Name every delivery, old and new.
data Options {
  deliveries: Deliveries,
  out: cli.File,           // the consolidated file to write
  billed: cli.File?,       // a CSV of meter,suffix,date,total; the days that have moved are printed
  queries: Bool,           // print the delivered lines of each doubtful day
  queries_out: cli.File?,  // save those lines in this file, in place of the last queries
  rulings: cli.File?,      // the queries, with reject or add in the column called ruling
} where not (queries and billed is not none), "--queries can't be used with --billed"

type Deliveries = List<cli.File> where it.size > 0

Options is cli.Cli {
  deliveries as "DELIVERY",
  out as "-o --out FILE",
  billed as "-b --billed FILE",
  queries_out as "--queries-out FILE",
  rulings as "--rulings FILE"
}

// Each case holds the message for the user.
type Failure = bad_input(Text) | bad_argument(Text) | write_failed(Text)

// The only changes to any file are a whole save of the output, and then one of the queries.
claim never uses files except [files.read, io.save_with]
claim never uses io.save_with except [save_output, save_queries]
claim before save_output(_, _, _) { io.save_with never called }
claim before save_queries(_, _, _, _) { save_output returned _ and save_queries never called }

// Each is of a path that was found safe to replace.
claim before save_output(path, _, _) { may_replace(path) returned true }
claim before save_queries(file, _, _, _) { reason_to_keep(file.path()) returned none }
claim before save_queries(file, _, _, _) { check_marks(file) returned _ }

// One fault in any file stops the run before anything is written.
claim before io.save_with(_, _, _) { load_delivery never failed and read_billed never failed }
claim before io.save_with(_, _, _) { read_rulings never failed and settle never failed }
claim before load_delivery(_, _, _) { io.save_with never called and settle never called }
claim before read_billed(_) { io.save_with never called }
claim before read_rulings(_) { io.save_with never called }
claim before settle(_, _, _) { io.save_with never called }

// A list of moved days or of queries always goes with a file that was saved.
claim before list_moves(_, _) { io.save_with returned _ }
claim before list_queries(_, _) { io.save_with returned _ }

fn main() -> u8 {
  options = cli.read<Options>("consolidate", reject_repeats: true) catch e { return cli.report(e) }
  run(options) catch failure {
    return match failure {
      :bad_input(message) => report(1, message)
      :bad_argument(message) => report(2, message)
      :write_failed(message) => report(3, message)
    }
  }

  0
}

fn report(exit_code: u8, message: Str) -> u8 {
  io.report(exit_code, "consolidate: {system.unquoted_line(message)}")
}

fn warn(message: Str) {
  Log.line("consolidate: warning: {system.unquoted_line(message)}")
}

fn run(options: Options) {
  claim before io.save_with(_, _, _) { load_delivery.calls.size == options.deliveries.size }
  claim before io.save_with(_, _, _) { options.rulings is none or settle returned _ }
  claim before io.save_with(_, _, _) {
    if options.queries_out is some(file) {
      reason_to_keep(file.path()) returned none and check_marks(file) returned _
    }
  }

  claim before check_marks(_, compared) {
    compared.rows.is_empty() or any read_rulings(_) returned own { compared.rows == own.rows }
  }

  claim before io.write_stdout(_) { options.queries_out is none or save_queries returned _ }
  claim if options.queries_out is none { save_queries never called }
  claim if succeeds { io.save_with returned _ }
  claim if succeeds and options.queries_out is not none { save_queries returned _ }
  claim if succeeds { warn_of_days returned _ }
  claim if succeeds and options.queries { list_queries returned _ }
  claim if succeeds and options.billed is not none { list_moves returned _ }

  out = options.out.path()
  if not (may_replace(out) catch e { fail Failure.bad_argument(e.unquoted()) }) {
    fail not_replaced(options.out, "this isn't a consolidated file")
  }

  if options.queries_out is some(file) { check_queries_out(file, options) }

  billed = options.billed.map(file => read_billed(file))
  given = options.rulings.map(file => read_rulings(file)) else Rulings()
  if options.queries_out is some(file) { check_marks(file, given) }

  var ruled = RuledLines(given)
  var archive = Archive(), line_labels = LineLabels(), headers = List<FileHeader>()
  for file in options.deliveries {
    delivery = load_delivery(edit archive, edit ruled, file)
    if options.queries or options.queries_out is not none { line_labels.add(delivery.lines) }
    headers.push(delivery.header)
  }

  unused = options.rulings.map(file => settle(edit archive, ruled, file))
  save_output(out, archive, output.newest_of(headers))

  found = warnings.find_all(archive, ruled)
  warn_of_days(found)
  if (options.rulings, unused) is (some(file), some(rows)) { warn_of_unused(file, rows) }
  if options.queries_out is some(file) { save_queries(file, out, line_labels, found) }
  if options.queries { list_queries(line_labels, found) }
  if billed is some(totals) { list_moves(archive, totals) }
}

fn warn_of_days(found: [Warning]) {
  for warning in found { warn(warning.message()) }
}

fn warn_of_unused(file: cli.File, rows: [Unused]) {
  for row in rows {
    warn("{file.text()}:{row.line_number}: unused ruling: {row.why.message}")
  }
}

fn list_moves(archive: Archive, billed: Map<ChannelDay, Energy>) {
  undelivered = billing.undelivered(archive, billed)
  if undelivered.first() is some(first) {
    count = undelivered.size.with_noun("billed day", "billed days")
    warn("no delivery covers {count}, such as {first}")
  }

  io.write_stdout(billing.report(billing.moves(archive, billed))) catch e {
    fail Failure.write_failed("the list of moved days is incomplete: {e.unquoted()}")
  }
}

fn list_queries(line_labels: LineLabels, found: [Warning]) {
  line_labels.write(found, piece => io.write_stdout(piece)) catch e {
    fail Failure.write_failed("the queries are incomplete: {e.unquoted()}")
  }
}

fn save_output(out: Path, archive: Archive, newest: FileHeader) {
  claim before io.save_with(saved, _, _) { saved == out and io.save_with never called }
  claim if succeeds { io.save_with returned _ }

  io.save_with(out, add => output.write(archive, newest, add)) catch e {
    fail Failure.write_failed(e.unquoted())
  }
}

fn save_queries(file: cli.File, out: Path, line_labels: LineLabels, found: [Warning]) {
  claim before io.save_with(saved, _, _) { saved == file.path() and io.save_with never called }
  claim before io.save_with(saved, _, _) { is_same_output(saved, out) returned false }
  claim if succeeds { io.save_with returned _ }

  // A link that led nowhere, or a disk that ignores case, hides this until `out` exists.
  path = file.path()
  if (is_same_output(path, out) catch e { fail Failure.write_failed(e.unquoted()) }) {
    fail Failure.write_failed("{file.text()}: this is also the --out file, so it won't be replaced")
  }

  io.save_with(path, add => line_labels.write(found, add)) catch e {
    fail Failure.write_failed(e.unquoted())
  }
}

// No input can be empty or consolidated, so this protects them all. It also protects a delivery
// that was given as the output by a slip such as `--out *.csv`.
fn may_replace(path: Path) -> Bool {
  stat = io.stat(path) else return true
  if stat.kind != :file { return true }  // The save itself refuses these, apart from /dev/null.
  var reader = io.reader(path)
  first_line = reader.read_line() else return true
  header = Record(1, first_line.utf8() else return false).file_header() catch _ { return false }
  output.is_consolidated(header)
}

fn check_queries_out(file: cli.File, options: Options) {
  found = reason_to_keep(file.path(), options) catch e { fail unchecked(file, e) }
  if found is some(reason) { fail not_replaced(file, reason) }
}

fn not_replaced(file: cli.File, reason: Str) -> Failure {
  :bad_argument("{file.text()}: {reason}, so it won't be replaced")
}

fn unchecked(file: cli.File, error: io.Error) -> Failure {
  not_replaced(file, "this can't be checked ({error.unquoted()})")
}

// The file's kind isn't enough here, since queries are valid as rulings, and even as billed days.
fn reason_to_keep(path: Path, options: Options) -> Text? {
  if options.rulings is some(file) and io.is_same_file(path, file.path()) {
    return "this is also the --rulings file"
  }

  if options.billed is some(file) and io.is_same_file(path, file.path()) {
    return "this is also the --billed file"
  }

  if is_same_output(path, options.out.path()) { return "this is also the --out file" }
  if not may_hold_queries(path) { return "this isn't a queries file" }
  none
}

// Neither has to exist yet. /dev/null can take both.
fn is_same_output(first: Path, second: Path) -> Bool {
  if io.stat(first) is some(stat) { return stat.kind == :file and io.is_same_file(first, second) }

  // No file can be made at a path that fails in these ways, and its save reports that.
  (io.is_within(first, second) and io.is_within(second, first)) catch io.Error {
    reason: :not_folder | :invalid,
    ..,
  } {
    false
  }
}

fn may_hold_queries(path: Path) -> Bool {
  stat = io.stat(path) else return true
  if stat.kind != :file or stat.size == 0 { return true }

  // `read_line` would pass over a byte-order mark, and accept a line with no end.
  header = queries.columns.join(",")
  var reader = io.reader(path)
  _ = reader.fill(header.size + "\r\n".size)
  ["\n", "\r\n"].any(ending => reader.buffered().starts_with("{header}{ending}"))
}

// The office may have marked the old queries, or named its rulings in their place.
fn check_marks(file: cli.File, given: Rulings) {
  claim if succeeds {
    any read_marks(read_file) returned marks { read_file == file and given.includes(marks) }
  }

  if read_marks(file).first_not_in(given) is some(row) {
    fail not_replaced(file, "this run's rulings lack the mark on line {row.line_number}")
  }
}

fn read_marks(file: cli.File) -> Rulings {
  contents = read_replaced(file.path()) catch e { fail unchecked(file, e) }
  if contents.is_empty() { return Rulings() }

  refusal = "this can't be read as rulings"
  text = contents.into_text() else fail not_replaced(file, "{refusal} (it isn't UTF-8 text)")
  rulings.parse(text) catch e {
    fail not_replaced(file, "{refusal} (line {e.line_number}: {e.problem})")
  }
}

// What a save at this path would erase.
fn read_replaced(path: Path) -> List<u8> {
  if io.stat(path)?.kind == :file { io.read(path) } else { [] }
}

fn read_text(file: cli.File) -> Text {
  contents = io.read(file.path()) catch e { fail Failure.bad_argument(e.unquoted()) }
  contents.into_text() else fail Failure.bad_input("{file.text()}: this isn't UTF-8 text")
}

fn bad_line(file: cli.File, invalid: InvalidLine) -> Failure {
  :bad_input("{file.text()}:{invalid.line_number}: {invalid.problem}")
}

fn read_billed(file: cli.File) -> Map<ChannelDay, Energy> {
  text = read_text(file)
  billing.parse(text) catch e { fail bad_line(file, e) }
}

fn read_rulings(file: cli.File) -> Rulings {
  text = read_text(file)
  rulings.parse(text) catch e { fail bad_line(file, e) }
}

fn settle(edit archive: Archive, ruled: RuledLines, file: cli.File) -> List<Unused> {
  claim if succeeds { RuledLines.settle returned _ }

  ruled.settle(edit archive) catch e {
    fail Failure.bad_input(
      "{file.text()}: {e.key}: the rejections would take away the last firm reading for some minutes"
    )
  }
}

// Returns the delivery without its rejected lines.
fn load_delivery(edit archive: Archive, edit ruled: RuledLines, file: cli.File) -> Delivery {
  claim if succeeds { deliveries.parse returned _ and Archive.load returned _ }

  text = read_text(file)
  var delivery = deliveries.parse(text) catch e { fail bad_line(file, e) }

  // Its revisions are only kept by the day, so an old reading could outrank its own correction.
  if output.is_consolidated(delivery.header) {
    fail Failure.bad_input(
      "{file.text()}: this is a consolidated file; name the deliveries that it was made from"
    )
  }

  ruled.load(edit archive, edit delivery) catch e {
    fail Failure.bad_input(
      "{file.text()}: {e.channel.meter} {e.channel.suffix} is in {e.now.symbol}, "
        + "but was delivered before in {e.earlier.symbol}"
    )
  }

  delivery
}
