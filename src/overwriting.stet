// When each output may replace a file that's already there. Each of the three checks gives a reason
// to keep that file, or none if it may be replaced. They don't look inside a folder, a pipe or a
// device, since the save itself refuses those, apart from /dev/null.
part of main

type Refusal =
  | also_named_by(option: Text)
  | not_consolidated
  | not_queries
  | not_rulings(problem: Text)
  | mark_lost(line_number: Int)
  | unchecked(io.Error)

fn Refusal.message(self, file: cli.File) -> Text {
  reason: Text = match self {
    :also_named_by(option) => "this is also the {option} file"
    :not_consolidated => "this isn't a consolidated file"
    :not_queries => "this isn't a queries file"
    :not_rulings(problem) => "this can't be read as rulings ({problem})"
    :mark_lost(line_number) => "this run's rulings lack the mark on line {line_number}"
    :unchecked(error) => "this can't be checked ({error.unquoted()})"
  }

  "{file.text()}: {reason}, so it won't be replaced"
}

// `--out` only replaces an empty or consolidated file. No input can be either, so this protects
// them all, and also a delivery that was given as the output by a slip such as `--out *.csv`.
fn reason_to_keep_output(path: Path) -> Refusal? {
  if io.stat(path)?.kind != :file { return none }
  var reader = io.reader(path)
  first_line = reader.read_line() else return none
  text = first_line.utf8() else return :not_consolidated
  header = Record(1, text).file_header() catch _ { return :not_consolidated }
  if output.is_consolidated(header) { none } else { :not_consolidated }
}

// `--queries-out` only replaces an empty file or old queries, and `reason_to_keep_queries_marks`
// has to pass too. The file's kind isn't enough, since queries are valid as rulings or billed days.
fn reason_to_keep_queries(path: Path, options: Options) -> Refusal? {
  {
    if options.rulings is some(file) and io.is_same_file(path, file.path()) {
      return :also_named_by("--rulings")
    }

    if options.billed is some(file) and io.is_same_file(path, file.path()) {
      return :also_named_by("--billed")
    }

    if is_same_output(path, options.out.path()) { return :also_named_by("--out") }
    stat = io.stat(path) else return none
    if stat.kind != :file or stat.size == 0 { return none }

    // `read_line` would pass over a byte-order mark, and accept a line with no end.
    header = queries.columns.join(",")
    var reader = io.reader(path)
    _ = reader.fill(header.size + "\r\n".size)
    has_header = ["\n", "\r\n"].any(ending => reader.buffered().starts_with("{header}{ending}"))
    if has_header { none } else { :not_queries }
  } catch e {
    :unchecked(e)
  }
}

// The office may have marked the old queries, or named its rulings in their place. So each of their
// marks has to be among this run's rulings.
fn reason_to_keep_queries_marks(path: Path, given: Rulings) -> Refusal? {
  claim if result is none {
    any read_marks(read_path) returned marks { read_path == path and given.includes(marks) }
  }

  marks = read_marks(path) catch refusal { return refusal }
  marks.first_not_in(given).map(row => Refusal.mark_lost(row.line_number))
}

fn read_marks(path: Path) -> Rulings {
  contents: List<u8> = (if io.stat(path)?.kind == :file { io.read(path) } else { [] }) catch e {
    fail Refusal.unchecked(e)
  }

  if contents.is_empty() { return Rulings() }
  text = contents.into_text() else fail Refusal.not_rulings("it isn't UTF-8 text")
  rulings.parse(text) catch e {
    fail Refusal.not_rulings("line {e.line_number}: {e.problem}")
  }
}

// Neither has to exist yet. /dev/null can take both.
fn is_same_output(first: Path, second: Path) -> Bool {
  if io.stat(first) is some(stat) { return stat.kind == :file and io.is_same_file(first, second) }

  // No file can be made at a path that fails in these ways, and its save reports that.
  (io.is_within(first, second) and io.is_within(second, first)) catch io.Error {
    reason: :not_folder | :invalid,
    ..,
  } {
    false
  }
}
