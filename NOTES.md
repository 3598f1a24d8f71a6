# Notes

## Open questions

- Should the office be able to accept an `overlap` that's right, as when both meters really ran for
  an hour? No ruling does that, so the day is queried on every run until the sender delivers one
  line for both meters.

## Rules that must always hold

1. An estimate never replaces an actual reading, however recently it arrived. Nor does it replace a
   substitute, final or not. The code calls those three qualities firm.
2. Combining intervals keeps the exact watt-hours, and takes the worst quality among them.
3. Loading a delivery twice changes nothing, and neither does the order of the deliveries.
4. The quality records give every half hour of a day its own quality, with no gap or overlap.
5. A billed day is listed if its total has moved, by however little, and not otherwise.
6. A bad delivery or a crash never leaves an output partly written, and no input is overwritten.
7. Each day that README.md describes under `serials`, `lengths`, `withdrawn`, `resent` or `overlap`
   gets that warning once, and no other day does. A warning changes neither the file, the list nor
   the exit code.
8. Repeating or reordering deliveries changes no warning. Repeating or reordering rulings only
   changes the `unused` ones.
9. Whatever the rulings, if a firm reading was delivered for a minute, no estimated or missing one
   is used for it. A half hour that's only partly firm still has its worst quality.
10. A ruling changes only its own day. Repeating or reordering deliveries or rulings never changes
    the file, the list or the queries.
11. Any row that `--queries` prints names its line when it's handed back.
12. The saved queries are byte for byte what `--queries` would print for the same deliveries and
    rulings.
13. A run that succeeds with `--queries-out` gives the same consolidated file, standard output and
    warnings as it would without it.
14. Saving the queries never erases a mark that was there when the run began, unless the run's
    rulings have it.
15. Under `add`, each firm reading that's chosen for either meter is counted exactly once.

## Other rules

- A later substitute doesn't replace an actual reading of its own length. But a longer substitute,
  however old, replaces shorter actual readings along with a worse one beside them.
- An estimate doesn't fill a half hour that's partly actual and partly missing. It keeps the energy
  that was measured, and is marked as missing. A missing interval's energy counts in the day's
  total, whether it arose like that or was delivered so.
- The output is always half-hourly, even for a meter that only ever sends finer intervals.
- A consolidated file is refused as a delivery, since it has lost the finer intervals and each
  interval's revision.
- A channel is a meter's NMI and suffix. Both are letters and digits, and case is ignored.
- Intervals are 5, 15 or 30 minutes. A day always has 24 hours, and no time zone is applied.
- Units are Wh, VArh and VAh, plain or with k or M. Others, such as kW, can't be added up and are
  refused. So is a channel that changes from one of those three to another.
- A reading is a plain decimal, from 0 to under ten billion kWh, in steps of a thousandth of a
  watt-hour. Anything else is refused, and nothing is rounded.
- Amounts are written in kWh, kVArh or kVAh, with three decimal places, or up to six if needed.
- One fault in any file stops the run before anything is written. That includes a file with no 900
  record, a record with more fields than NEM12 gives it, and quality records that don't cover their
  day exactly and in order.
- Files are UTF-8. Spaces around fields are ignored, and so are lines of only spaces and commas,
  even above the header. In a delivery, so are empty fields at a line's end.
- In a delivery, a carriage return inside any field is a fault. One at a field's edge is ignored.
- Only a day that's wholly missing may leave out its revision time, and then takes its file's time.
- If two versions tie and have the same amount, there's no warning. The one whose method, reason and
  meter details sort first is kept.
- A combined half hour takes its method and reason from the first of its worst parts.
- An output day takes its revision time and meter details from the most recently revised reading
  that it uses. If several tie, that's the earliest in the day.
- The output is sorted by meter, suffix and date, and its lines end in CR LF. Its sender is MERGED,
  and its time and recipient are those of the newest delivery. If several are the newest, the
  recipient is the one that sorts last.
- 500 records, next read dates and market load times aren't carried over.
- `--out`, `--queries-out`, `--billed` and `--rulings` may each be given only once.
- `--out` only replaces a file that's empty or that has the sender MERGED.
- Naming one file for `--out` and `--queries-out` is a wrong argument. If that only shows once the
  consolidated file exists, as with a link that led nowhere, it's kept, and the exit code is 3.
- The old queries' marks are checked after the billed file and the rulings are read, and before the
  deliveries. The message gives the line of the first mark that would be lost.
- A folder or a pipe in place of either output is a failed save (exit 3). Both may be /dev/null.
- If the queries can't be saved, the days and the rulings still get their warnings.
- A run that's killed as it saves may leave a hidden temporary file beside either output.
- Warnings come by kind: ties, serials, lengths, withdrawn, resent, overlap, unused rulings, and
  then billed days that no delivery covers. The first six are each sorted by meter, suffix and date.
  Unused rulings are in their file's order, and a repeated row gets a warning each time.
- Meters, suffixes and serials are sorted by their bytes, even if they're all digits. In the
  queries, minutes and totals are sorted by size, and qualities worst first.
- Billed days that no delivery covers aren't listed. A warning counts them.
- A billed day may appear twice only with the same total. Other columns are ignored, even a `unit`.
  The file has to be valid CSV throughout, so there can be no space outside a cell's quotes.
- Each row of the billed file needs exactly the header's number of cells, even if the last are
  empty, so that an unquoted 1,234.5 isn't read as 1. A row of quoted empty cells isn't skipped.
- The rulings file follows those rules for CSV too. A row with a blank ruling needs the right number
  of cells, but they aren't read. A last line of only spaces and commas needs no line end.
- Old queries whose last row is blank and has no line end can't be read as rulings, so they aren't
  replaced, even if no row is marked.
- In a ruling, case is ignored in the meter, the suffix and the ruling, but not in the serial. The
  date, revision, minutes and quality are malformed unless they're written as `--queries` would.
- Both rulings for the same eight cells is a fault at the later row, even if they name no line.
- A rejected line still can't change what its channel measures, and its file still counts for the
  output's header. A day whose lines are all rejected counts as never delivered.
- `resent` needs the rejected line itself among the deliveries. A `reject` row alone is `unused`.
- If rejections take the last firm reading from several days, the fault names the first by meter,
  suffix and date.
- Under `add`, a serial's lines include those with no firm reading, marked or not. Such a line with
  a blank or third serial only counts for minutes that have no firm reading, and causes no warning.
  If it's marked `add`, that isn't `unused`, whatever its serial.
- The queries' lines end in LF, as the list's do. They're printed after the file is saved.
