# Notes

README.md explains the terms, such as *channel* and *firm*.

## Rules that must always hold

1. If a firm reading was delivered for a minute, no estimated or missing one is used for it, however
   recently that arrived and whatever the rulings.
2. Combining intervals keeps the exact watt-hours, and takes the worst quality among them, even if
   some are firm. Under `add`, it counts each firm reading that's chosen for either meter once.
3. Repeating or reordering deliveries or rulings changes neither the file, the list, the queries nor
   the warnings, except that the `unused` warnings follow the rulings' rows.
4. The quality records give every half hour of a day its own quality, with no gap or overlap.
5. A billed day is listed if its total has moved, by however little, and not otherwise.
6. A bad delivery or a crash never leaves an output partly written.
7. No input is overwritten, and saving the queries never erases a mark that was there when the run
   began, unless the run's rulings have it.
8. Each day that README.md describes under one of the six warnings gets that warning once, and no
   other day does. A warning changes neither the file, the list nor the exit code.
9. A ruling changes only its own day.
10. The queries are the same bytes whether they're printed or saved, and each of their rows names
    its line when it's handed back.

## Other rules

### Reading the files

- One fault in any file stops the run before anything is written. That includes a file with no 900
  record, a record with more fields than NEM12 gives it, and quality records that don't cover their
  day exactly and in order.
- Files are UTF-8. Spaces around fields are ignored, and so are lines of only spaces and commas,
  even above the header. In a delivery, so are empty fields at a line's end.
- In a delivery, a carriage return inside any field is a fault. One at a field's edge is ignored.
- Meters and suffixes are letters and digits. Case is ignored in them, and in a ruling's word, but
  not in a serial.
- A day always has 24 hours, and no time zone is applied.
- Units are Wh, VArh and VAh, plain or with k or M. Others, such as kW, can't be added up and are
  refused.
- A reading is a plain decimal, from 0 to under ten billion kWh, in steps of a thousandth of a
  watt-hour. Anything else is refused, and nothing is rounded.
- Only a day that's wholly missing may leave out its revision time, and then takes its file's time.
- The billed file and the rulings have to be valid CSV throughout, so there can be no space outside
  a cell's quotes. Each row needs exactly the header's number of cells, even if the last are empty,
  so that an unquoted 1,234.5 isn't read as 1. A row of quoted empty cells isn't skipped.
- A billed day may appear twice only with the same total. Other columns are ignored, even a `unit`.

### The consolidated file

- If two versions tie and have the same amount, the one whose method, reason and meter details sort
  first is kept.
- A missing interval's energy counts in the day's total, whether it was delivered so or is a half
  hour that was only partly measured.
- Amounts are written in kWh, kVArh or kVAh, with three decimal places, or up to six if needed.
- The file is sorted by meter, suffix and date, and its lines end in CR LF. Meters and suffixes are
  sorted by their bytes, here and elsewhere, even if they're all digits.
- 500 records, next read dates and market load times aren't carried over.

### Warnings and queries

- Each of the six kinds of warning is sorted by meter, suffix and date. After them come the unused
  rulings, in their file's order, and a repeated row gets a warning each time. The warning of billed
  days that no delivery covers is last.
- The queries are sorted by their cells, from the left: serials by their bytes, minutes and totals
  by size, and qualities worst first. Their lines end in LF, as the list's do.

### Rulings

- The other cells of a row with a blank ruling aren't read. A last line of only spaces and commas
  needs no line end.
- The date, revision, minutes and quality are malformed unless they're written as `--queries` would.
- Both rulings for the same eight cells is a fault at the later row, even if they name no line.
- A rejected line still can't change what its channel measures, and its file still counts for the
  output's header. A day whose lines are all rejected counts as never delivered.
- `resent` needs the rejected line itself among the deliveries. A `reject` row alone is `unused`.
- If rejections take the last firm reading from several days, the fault names the first by meter,
  suffix and date.
- Under `add`, a serial's lines include those with no firm reading, marked or not. Such a line with
  a blank or third serial only counts for minutes that have no firm reading, and causes no warning.
  If it's marked `add`, that isn't `unused`, whatever its serial.

### Options and saving

- `--out`, `--queries-out`, `--billed` and `--rulings` may each be given only once.
- If it only shows that `--out` and `--queries-out` are one file once the consolidated file exists,
  as with a link that led nowhere, that file is kept, and the exit code is 3.
- The old queries' marks are checked after the billed file and the rulings are read, and before the
  deliveries. The message gives the line of the first mark that would be lost.
- A folder or a pipe in place of either output is a failed save (exit 3). Both may be /dev/null.
- If the queries can't be saved, the days and the rulings still get their warnings.
- A run that's killed as it saves may leave a hidden temporary file beside either output.
