// The command. It reads and checks all of its input before it writes anything.
part inputs, overwriting

import cli
import io
import ./archive { Archive, ChannelDay }
import ./billing
import ./command_line { Options }
import ./deliveries { Delivery }
import ./energy { Energy }
import ./messages { Failure, warn_of_days, warn_of_undelivered, warn_of_unused }
import ./output
import ./queries { LineLabels }
import ./records { FileHeader, InvalidLine, Record }
import ./ruled_lines { RuledLines, Unused }
import ./rulings { Rulings }
import ./warnings { Warning }

// The only changes to any file are a whole save of the output, and then one of the queries.
claim never uses files except [files.read, io.save_with]
claim never uses io.save_with except [save_output, save_queries]
claim before save_output(_, _, _) { io.save_with never called }
claim before save_queries(_, _, _, _) { save_output returned _ and save_queries never called }

// Each is of a path that was found safe to replace.
claim before save_output(path, _, _) { reason_to_keep_output(path) returned none }
claim before save_queries(file, _, _, _) { reason_to_keep_queries(file.path()) returned none }
claim before save_queries(file, _, _, _) { reason_to_keep_queries_marks(file.path()) returned none }

// One fault in any file stops the run before anything is written.
claim before io.save_with(_, _, _) { load_delivery never failed and read_billed never failed }
claim before io.save_with(_, _, _) { read_rulings never failed and settle never failed }
claim before load_delivery(_, _, _) { io.save_with never called and settle never called }
claim before read_billed(_) { io.save_with never called }
claim before read_rulings(_) { io.save_with never called }
claim before settle(_, _, _) { io.save_with never called }

// A list of moved days or of queries always goes with a file that was saved.
claim before list_moves(_, _) { io.save_with returned _ }
claim before list_queries(_, _) { io.save_with returned _ }

fn main() -> u8 {
  options = cli.read<Options>("consolidate", reject_repeats: true) catch e { return cli.report(e) }
  run(options) catch failure { return failure.report() }
  0
}

fn run(options: Options) {
  claim before io.save_with(_, _, _) { load_delivery.calls.size == options.deliveries.size }
  claim before io.save_with(_, _, _) { options.rulings is none or settle returned _ }
  claim before io.save_with(_, _, _) {
    if options.queries_out is some(file) {
      reason_to_keep_queries(file.path()) returned none
        and reason_to_keep_queries_marks(file.path()) returned none
    }
  }

  claim before reason_to_keep_queries_marks(_, compared) {
    compared.rows.is_empty() or any read_rulings(_) returned own { compared.rows == own.rows }
  }

  claim before io.write_stdout(_) { options.queries_out is none or save_queries returned _ }
  claim if options.queries_out is none { save_queries never called }
  claim if succeeds { io.save_with returned _ }
  claim if succeeds and options.queries_out is not none { save_queries returned _ }
  claim if succeeds { warn_of_days returned _ }
  claim before warn_of_days(printed) {
    any warnings.find_all returned all { printed == all }
  }

  claim if succeeds and options.queries { list_queries returned _ }
  claim if succeeds and options.billed is not none { list_moves returned _ }

  out = options.out.path()
  refusal = reason_to_keep_output(out) catch e { fail Failure.bad_argument(e.unquoted()) }
  stop_if_refused(options.out, refusal)
  if options.queries_out is some(file) {
    stop_if_refused(file, reason_to_keep_queries(file.path(), options))
  }

  billed = options.billed.map(file => read_billed(file))
  given = options.rulings.map(file => read_rulings(file)) else Rulings()

  // This check needs the run's rulings, so it can't be made with the others. It still comes before
  // the deliveries, which are slow to load.
  if options.queries_out is some(file) {
    stop_if_refused(file, reason_to_keep_queries_marks(file.path(), given))
  }

  var ruled = RuledLines(given)
  var archive = Archive(), line_labels = LineLabels(), headers = List<FileHeader>()
  for file in options.deliveries {
    delivery = load_delivery(edit archive, edit ruled, file)
    if options.queries or options.queries_out is not none { line_labels.add(delivery.lines) }
    headers.push(delivery.header)
  }

  unused = options.rulings.map(file => settle(edit archive, ruled, file))
  save_output(out, archive, output.newest_of(headers))

  found = warnings.find_all(archive, ruled)
  warn_of_days(found)
  if (options.rulings, unused) is (some(file), some(rows)) { warn_of_unused(file, rows) }
  if options.queries_out is some(file) { save_queries(file, out, line_labels, found) }
  if options.queries { list_queries(line_labels, found) }
  if billed is some(totals) { list_moves(archive, totals) }
}

fn stop_if_refused(file: cli.File, refusal: Refusal?) {
  if refusal is some(reason) { fail Failure.bad_argument(reason.message(file)) }
}

fn save_output(out: Path, archive: Archive, newest: FileHeader) {
  claim before io.save_with(saved, _, _) { saved == out and io.save_with never called }
  claim if succeeds { io.save_with returned _ }

  io.save_with(out, add => output.write(archive, newest, add)) catch e {
    fail Failure.write_failed(e.unquoted())
  }
}

fn save_queries(file: cli.File, out: Path, line_labels: LineLabels, found: [Warning]) {
  claim before io.save_with(saved, _, _) { saved == file.path() and io.save_with never called }
  claim before io.save_with(saved, _, _) { is_same_output(saved, out) returned false }
  claim if succeeds { io.save_with returned _ }

  // A link that led nowhere, or a disk that ignores case, hides this until `out` exists.
  path = file.path()
  if (is_same_output(path, out) catch e { fail Failure.write_failed(e.unquoted()) }) {
    fail Failure.write_failed(Refusal.also_named_by("--out").message(file))
  }

  io.save_with(path, add => line_labels.write(found, add)) catch e {
    fail Failure.write_failed(e.unquoted())
  }
}

fn list_moves(archive: Archive, billed: Map<ChannelDay, Energy>) {
  warn_of_undelivered(billing.undelivered(archive, billed))
  io.write_stdout(billing.report(billing.moves(archive, billed))) catch e {
    fail Failure.write_failed("the list of moved days is incomplete: {e.unquoted()}")
  }
}

fn list_queries(line_labels: LineLabels, found: [Warning]) {
  line_labels.write(found, piece => io.write_stdout(piece)) catch e {
    fail Failure.write_failed("the queries are incomplete: {e.unquoted()}")
  }
}
