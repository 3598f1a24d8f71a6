// When a file that's already there may be replaced by one of the two outputs.
part of main

// No input can be empty or consolidated, so this protects them all. It also protects a delivery
// that was given as the output by a slip such as `--out *.csv`.
fn may_replace(path: Path) -> Bool {
  stat = io.stat(path) else return true
  if stat.kind != :file { return true }  // The save itself refuses these, apart from /dev/null.
  var reader = io.reader(path)
  first_line = reader.read_line() else return true
  header = Record(1, first_line.utf8() else return false).file_header() catch _ { return false }
  output.is_consolidated(header)
}

fn check_queries_out(file: cli.File, options: Options) {
  found = reason_to_keep(file.path(), options) catch e { fail unchecked(file, e) }
  if found is some(reason) { fail not_replaced(file, reason) }
}

fn not_replaced(file: cli.File, reason: Str) -> Failure {
  :bad_argument("{file.text()}: {reason}, so it won't be replaced")
}

fn unchecked(file: cli.File, error: io.Error) -> Failure {
  not_replaced(file, "this can't be checked ({error.unquoted()})")
}

// The file's kind isn't enough here, since queries are valid as rulings, and even as billed days.
fn reason_to_keep(path: Path, options: Options) -> Text? {
  if options.rulings is some(file) and io.is_same_file(path, file.path()) {
    return "this is also the --rulings file"
  }

  if options.billed is some(file) and io.is_same_file(path, file.path()) {
    return "this is also the --billed file"
  }

  if is_same_output(path, options.out.path()) { return "this is also the --out file" }
  if not may_hold_queries(path) { return "this isn't a queries file" }
  none
}

// Neither has to exist yet. /dev/null can take both.
fn is_same_output(first: Path, second: Path) -> Bool {
  if io.stat(first) is some(stat) { return stat.kind == :file and io.is_same_file(first, second) }

  // No file can be made at a path that fails in these ways, and its save reports that.
  (io.is_within(first, second) and io.is_within(second, first)) catch io.Error {
    reason: :not_folder | :invalid,
    ..,
  } {
    false
  }
}

fn may_hold_queries(path: Path) -> Bool {
  stat = io.stat(path) else return true
  if stat.kind != :file or stat.size == 0 { return true }

  // `read_line` would pass over a byte-order mark, and accept a line with no end.
  header = queries.columns.join(",")
  var reader = io.reader(path)
  _ = reader.fill(header.size + "\r\n".size)
  ["\n", "\r\n"].any(ending => reader.buffered().starts_with("{header}{ending}"))
}

// The office may have marked the old queries, or named its rulings in their place.
fn check_marks(file: cli.File, given: Rulings) {
  claim if succeeds {
    any read_marks(read_file) returned marks { read_file == file and given.includes(marks) }
  }

  if read_marks(file).first_not_in(given) is some(row) {
    fail not_replaced(file, "this run's rulings lack the mark on line {row.line_number}")
  }
}

fn read_marks(file: cli.File) -> Rulings {
  contents = read_replaced(file.path()) catch e { fail unchecked(file, e) }
  if contents.is_empty() { return Rulings() }

  refusal = "this can't be read as rulings"
  text = contents.into_text() else fail not_replaced(file, "{refusal} (it isn't UTF-8 text)")
  rulings.parse(text) catch e {
    fail not_replaced(file, "{refusal} (line {e.line_number}: {e.problem})")
  }
}

// What a save at this path would erase.
fn read_replaced(path: Path) -> List<u8> {
  if io.stat(path)?.kind == :file { io.read(path) } else { [] }
}
