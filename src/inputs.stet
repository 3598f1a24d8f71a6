// Reads the deliveries, the billed file and the rulings, and words each fault with its file's name.
part of main

fn read_text(file: cli.File) -> Text {
  contents = io.read(file.path()) catch e { fail Failure.bad_argument(e.unquoted()) }
  contents.into_text() else fail Failure.bad_input("{file.text()}: this isn't UTF-8 text")
}

fn bad_line(file: cli.File, invalid: InvalidLine) -> Failure {
  :bad_input("{file.text()}:{invalid.line_number}: {invalid.problem}")
}

fn read_billed(file: cli.File) -> Map<ChannelDay, Energy> {
  text = read_text(file)
  billing.parse(text) catch e { fail bad_line(file, e) }
}

fn read_rulings(file: cli.File) -> Rulings {
  text = read_text(file)
  rulings.parse(text) catch e { fail bad_line(file, e) }
}

fn settle(edit archive: Archive, ruled: RuledLines, file: cli.File) -> List<Unused> {
  claim if succeeds { RuledLines.settle returned _ }

  ruled.settle(edit archive) catch e {
    fail Failure.bad_input(
      "{file.text()}: {e.key}: the rejections would take away the last firm reading for some minutes"
    )
  }
}

// Returns the delivery without its rejected lines.
fn load_delivery(edit archive: Archive, edit ruled: RuledLines, file: cli.File) -> Delivery {
  claim if succeeds { deliveries.parse returned _ and Archive.load returned _ }

  text = read_text(file)
  var delivery = deliveries.parse(text) catch e { fail bad_line(file, e) }

  // Its revisions are only kept by the day, so an old reading could outrank its own correction.
  if output.is_consolidated(delivery.header) {
    fail Failure.bad_input(
      "{file.text()}: this is a consolidated file; name the deliveries that it was made from"
    )
  }

  ruled.load(edit archive, edit delivery) catch e {
    fail Failure.bad_input(
      "{file.text()}: {e.channel.meter} {e.channel.suffix} is in {e.now.symbol}, "
        + "but was delivered before in {e.earlier.symbol}"
    )
  }

  delivery
}
