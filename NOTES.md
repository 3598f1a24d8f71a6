# Notes

## Open questions

SPEC.md is a short brief. These are the answers that the program takes today.

1. **Which file format?** The brief describes Australia's NEM12 without naming it, so that's what
   is read and written.
2. **Where do substitutes rank?** From best to worst: actual, final substitute, substitute,
   estimate, missing. So a later substitute doesn't replace an actual reading either, though some
   markets use one to withdraw a faulty reading. But a longer substitute, however old, replaces
   shorter actual readings along with a worse one beside them.
3. **Should an estimate fill a half hour that's partly actual and partly missing?** It doesn't,
   since it would replace an actual reading. The half hour keeps the energy that was measured, and
   is marked as missing. A substitute for the whole half hour is taken. So the output can have
   energy in a missing interval, which another system may refuse. A delivery can too, and that
   energy counts in the day's total.
4. **Is a meter that only ever sends finer intervals combined too?** Yes. The output is always
   half-hourly, so a day's shape doesn't depend on which other days were delivered.
5. **Is anything remembered between runs?** No. Each run is given all the deliveries. A
   consolidated file can't stand in for them, since it has lost the finer intervals and each
   interval's revision, so it's refused as a delivery. If a delivery is left out of a run, an
   estimate can take the place of its actual readings with no warning. Memory also grows with the
   whole history.
6. **How are billed days known?** From a CSV file of the daily totals that were billed. It has no
   end mark, so one that was cut short may be taken as whole.
7. **Should that file be read as loosely as a delivery?** It isn't. Each row needs exactly the
   header's number of cells, even if the last are empty. Otherwise an unquoted total of 1,234.5
   could be read as 1. A row of only spaces or commas is refused too.
8. **What if a longer reading's revision falls between those of the shorter ones?** At one quality,
   the shorter ones are kept, so the newest is used, but so is one that had been corrected. Say that
   quarters of 100 and 100 kWh are corrected to a half hour of 2, and then just the first quarter is
   measured again as 1. The half hour is 101 kWh, with no warning. Taking the longer reading would
   give 2, but would pass over the newest one.
9. **Should a tie between lengths get a warning?** If a longer reading and the shorter ones all tie
   in quality and revision, the shorter ones are kept with no warning, even if they add up to more.
   At one length, the smaller is kept, with a warning.
10. **Can two meters share a channel on the day that one replaces the other?** Their lines are
    taken as versions of one day, and aren't added up. If each gives actual zeros for the other's
    hours, the later revision wins and the other meter's energy is lost with no warning. If they
    tie, the day is all zeros, with a warning. It's right if those hours are marked as missing.
11. **Should a revision that's later than its own file be refused?** It's trusted, even if it's in
    the future. So a slip such as 2072 for 2027 blocks every correction of that quality, with no
    warning.
12. **Does whoever loads the output go by its revision times?** An output day takes the latest
    revision of the readings that it uses. So when an actual reading replaces a later estimate, the
    day changes, but its revision stays the same or goes back, and such a loader would ignore it.

## Rules that must always hold

1. An estimate never replaces an actual reading, however recently it arrived. Nor does it replace a
   substitute, final or not. The code calls those three qualities firm.
2. Combining intervals keeps the exact watt-hours, and takes the worst quality among them.
3. Loading a delivery twice changes nothing, and neither does the order of the deliveries.
4. The quality records give every half hour of a day its own quality, with no gap or overlap.
5. A billed day is listed if its total has moved, by however little, and not otherwise.
6. A bad delivery or a crash never leaves the output partly written, and no input is overwritten.

## Other rules

- A channel is a meter's NMI and suffix. Both are letters and digits, and case is ignored.
- Intervals are 5, 15 or 30 minutes. A day always has 24 hours, and no time zone is applied.
- Units are Wh, VArh and VAh, plain or with k or M. Others, such as kW, can't be added up and are
  refused. So is a channel that changes from one of those three to another.
- A reading is a plain decimal, from 0 to under ten billion kWh, in steps of a thousandth of a
  watt-hour. Anything else is refused, and nothing is rounded.
- Amounts are written in kWh, kVArh or kVAh, with three decimal places, or up to six if needed.
- One fault in any file stops the run before anything is written. That includes a file with no 900
  record, a record with more fields than NEM12 gives it, and quality records that don't cover their
  day exactly and in order.
- Files are UTF-8. Empty lines and spaces around fields are ignored. In a delivery, so are lines of
  only spaces and commas, and empty fields at a line's end.
- Only a day that's wholly missing may leave out its revision time, and then takes its file's time.
- If two versions tie and have the same amount, there's no warning. The one whose method, reason and
  meter details sort first is kept.
- A combined half hour takes its method and reason from the first of its worst parts.
- An output day takes its revision time and meter details from the most recently revised reading
  that it uses. If several tie, that's the earliest in the day.
- The output is sorted by meter, suffix and date, and its lines end in CR LF. Its sender is MERGED,
  and its time and recipient are those of the newest delivery. If several are the newest, the
  recipient is the one that sorts last.
- 500 records, next read dates and market load times aren't carried over.
- `--out` and `--billed` may each be given only once.
- `--out` only replaces a file that's empty or that has the sender MERGED.
- A run that's killed as it saves may leave a hidden temporary file beside the output.
- Billed days that no delivery covers aren't listed. A warning counts them.
- A billed day may appear twice only with the same total. Other columns are ignored, even a `unit`.
  The file has to be valid CSV throughout, so there can be no space outside a cell's quotes.
