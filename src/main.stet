// The command. It reads and checks all of its input before it writes anything.
import cli
import io
import system
import ./archive { Archive }
import ./deliveries
import ./output
import ./records { FileHeader, Record }

// Combines NEM12 deliveries into one half-hourly file. Name every delivery, old and new.
data Options {
  deliveries: Deliveries,
  out: cli.File,  // the consolidated file to write
}

type Deliveries = List<cli.File> where it.size > 0

Options is cli.Cli { deliveries as "DELIVERY", out as "-o --out FILE" }

// Each case holds the message for the user.
type Failure = bad_input(Text) | bad_argument(Text) | write_failed(Text)

fn main() -> u8 {
  options = cli.read<Options>("consolidate") catch e { return cli.report(e) }
  run(options) catch failure {
    return match failure {
      :bad_input(message) => report(1, message)
      :bad_argument(message) => report(2, message)
      :write_failed(message) => report(3, message)
    }
  }

  0
}

fn report(exit_code: u8, message: Str) -> u8 {
  io.report(exit_code, "consolidate: {system.unquoted_line(message)}")
}

fn warn(message: Str) {
  Log.line("consolidate: warning: {system.unquoted_line(message)}")
}

fn run(options: Options) {
  out = options.out.path()
  if not (may_replace(out) catch e { fail Failure.bad_argument(e.unquoted()) }) {
    fail Failure.bad_argument(
      "{options.out.text()}: this isn't a consolidated file, so it won't be replaced"
    )
  }

  var archive = Archive(), headers = List<FileHeader>()
  for file in options.deliveries { headers.push(load_delivery(edit archive, file)) }
  newest = headers.max_by(header => (header.created, header.recipient[..]))
    else panic("there's at least one delivery")

  io.save_with(out, add => output.write(archive, newest, add)) catch e {
    fail Failure.write_failed(e.unquoted())
  }

  for (key, count) in archive.disputes() {
    warn(
      "{key}: versions of the same quality and revision disagree in "
        + "{count.with_noun("half hour", "half hours")}, so the smaller were kept"
    )
  }
}

// No input can be empty or consolidated, so this protects them all. It also protects a delivery
// that was given as the output by a slip such as `--out *.csv`.
fn may_replace(path: Path) -> Bool {
  stat = io.stat(path) else return true
  if stat.kind != :file { return true }  // The save itself refuses these, apart from /dev/null.
  var reader = io.reader(path)
  first_line = reader.read_line() else return true
  header = Record(1, first_line.utf8() else return false).file_header() catch _ { return false }
  output.is_consolidated(header)
}

fn read_text(file: cli.File) -> Text {
  contents = io.read(file.path()) catch e { fail Failure.bad_argument(e.unquoted()) }
  contents.into_text() else fail Failure.bad_input("{file.text()}: this isn't UTF-8 text")
}

fn load_delivery(edit archive: Archive, file: cli.File) -> FileHeader {
  text = read_text(file)
  delivery = deliveries.parse(text) catch e {
    fail Failure.bad_input("{file.text()}:{e.line_number}: {e.problem}")
  }

  // Its revisions are only kept by the day, so an old reading could outrank its own correction.
  if output.is_consolidated(delivery.header) {
    fail Failure.bad_input(
      "{file.text()}: this is a consolidated file; name the deliveries that it was made from"
    )
  }

  archive.load(delivery) catch e {
    fail Failure.bad_input(
      "{file.text()}: {e.channel.meter} {e.channel.suffix} is in {e.now.symbol}, "
        + "but was delivered before in {e.earlier.symbol}"
    )
  }

  delivery.header
}
