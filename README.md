# consolidate

`consolidate` is a command for a utility's billing office. The office receives the same days of
meter readings several times, as estimates are replaced and mistakes are corrected. This command
reads all of those deliveries, chooses the best version of every reading, and writes them as one
half-hourly file. It also lists the days that were already billed and whose totals have since moved.

## What a delivery holds

A delivery is a file in NEM12, the Australian electricity market's format for interval meter data.
Each line is a record of comma-separated fields, and begins with a number that gives its kind.

| Record | What it holds |
|-|-|
| 100 | The file's time, sender and recipient |
| 200 | The meter, suffix, serial, unit and interval (5, 15 or 30 minutes) of the days that follow |
| 300 | One day's readings, with their quality and their revision |
| 400 | The quality of a run of that day's readings, with a method and a reason |
| 500 | A visit to the meter, which this program doesn't use |
| 900 | The end of the file |

- A **meter** is named by its NMI, which stands for the place that's supplied. The **serial** is the
  number of the device that's fitted there, so it changes when a meter is replaced.
- A **suffix** says which of a meter's measurements a reading is, such as E1 for the energy that's
  drawn from the grid. A **channel** is a meter and a suffix together, and a **day** is one date of
  one channel.
- A **line** is one delivered version of a day. Its **revision** (UpdateDateTime) is the time when
  the sender last changed it.
- A reading's **quality** is, from best to worst, actual (A), final substitute (F), substitute (S),
  estimate (E) or missing (N). The first three are called **firm**.

## Running it

Build the program, and then name the deliveries, the totals that were billed and the file to write.

    stet build
    tmp/main example/monday.csv example/wednesday.csv --billed example/billed.csv --out tmp/all.csv

That writes the consolidated file to tmp/all.csv, also in NEM12, and lists the one billed day that
Wednesday's delivery has moved. The list's `quality` is the day's worst.

    meter,suffix,date,billed,now,change,unit,quality
    6001234567,E1,2027-01-04,15.060,14.022,-1.038,kWh,substituted

**Name every delivery on each run,** old and new, in any order. The output is rebuilt from just
those files. A consolidated file is refused as a delivery, since it has lost the finer intervals and
each interval's revision. Its sender is MERGED, and `--out` only replaces a file that has that
sender or is empty.

`--billed` is optional. It's a CSV file with the columns `meter`, `suffix`, `date` and `total`, in
kWh (kVArh or kVAh for a channel that measures those). Billed days that no delivery covers aren't
listed, but a warning counts them.

The exit code is 0 whether or not days have moved, 1 for a fault in a file's contents, 2 for a wrong
argument or a file that can't be read, and 3 if the output, the list or the queries couldn't be
written.

## How a value is chosen

1. Between versions of the same interval, the better quality wins, and then the later revision. If
   they still tie, the smaller reading is kept.
2. A 15- or 30-minute reading replaces the shorter ones that it covers if it's better than the
   worst of them, or if all have its quality, and some are earlier than it and none is later. But an
   estimate never replaces shorter ones if any of them is better than an estimate.
3. What's left is added up into half hours, each with the worst quality of its parts, and the
   quality (400) records are rebuilt.

NOTES.md has the smaller rules.

## Doubtful days

Where the files can't say which total is right, the steps above still decide, and the day gets a
warning that names its meter, suffix and date. A day with any of these six warnings is **doubtful**.
They go to standard error in this order, with or without `--billed`, and change neither a reading
nor the exit code. The last two only arise from [rulings](#settling-days-by-rulings).

- **`tie`:** Some half hours use a reading that tied in step 1 with a different amount. The warning
  counts them.
- **`serials`:** The day was delivered under two or more serials, which the warning lists. Their
  readings are taken as versions of each other, and aren't added up. So if one meter replaced
  another and each gave actual zeros for the other's hours, energy is missing. A serial counts even
  if none of its readings was used. A blank one doesn't, and the others are compared as written.
- **`lengths`:** Readings of different lengths disagree in some half hours. The warning counts a
  half hour in either of these cases:
  - For any of its minutes, the reading that's used is firm, and the best version at another length
    has the same quality and a later revision.
  - The shorter readings that it uses for the time of a longer one (the best version at its length)
    all have that one's quality and revision, but add up to a different amount.
- **`withdrawn`:** Some half hours use an actual reading, though a substitute (S or F) with a later
  revision was delivered for some of that reading's minutes, at any length. The warning counts them.
- **`resent`:** A line that isn't rejected has the serial, minutes, total and quality of one of the
  day's rejected lines, and a later revision. The sender may mean it, so it's chosen like any other
  line, and **a rejected reading may be back.** The warning is given even if that line isn't used.
  - If it's still wrong, reject the new line too.
  - If it's right after all, take the old line's `reject` out of the rulings.
  - A newer delivery doesn't clear it.
- **`overlap`:** The ruling `add` applies, and in two or more half hours each serial has a chosen
  firm reading above zero. One is normal, for the swap itself. The warning counts them. The files
  can't say which meter was fitted, so the sum is kept, and **that time may be billed twice.**
  - Have the sender deliver the wrong meter's day again, with zeros for the time when it wasn't
    fitted, a later revision and as good a quality. Mark that line `add` too.
  - Or have them deliver one firm line with the whole day's energy, and change the day's `add` marks
    to `reject`. If both meters really ran, only this clears it.

**The sender can settle a doubtful total** by delivering the whole day again, at any one length,
with a later revision than any so far and a quality that's as good as the best so far. After a
meter's replacement, that one line has to hold both meters' energy. Name it along with the old
deliveries. The `tie`, `lengths` and `withdrawn` warnings then go, but `serials` stays until a
ruling clears it.

## Settling days by rulings

The office can also settle a doubtful day itself, without editing any delivery. Here meter 6001 was
replaced at noon, so its 72 kWh come out as 0, and 6002 has a faulty reading that outranks its
substitute.

**1. Ask for the queries.** `--queries` prints them, so it can't be used with `--billed`. To have
both, see [the morning's run](#the-mornings-run).

    tmp/main example/doubtful/*day.csv --queries --out tmp/all.csv > tmp/queries.csv

There's a row for each delivered line of every doubtful day. `total` and `quality` (the worst) are
the line's own, and `why` names the day's warnings.

    meter,suffix,date,revision,serial,minutes,total,quality,why,ruling
    6001,E1,2027-01-04,2027-01-05T02:00:00,M1,30,24.000,actual,tie serials,
    6001,E1,2027-01-04,2027-01-05T02:00:00,M2,30,48.000,actual,tie serials,
    6002,E1,2027-01-04,2027-01-05T02:00:00,M7,30,123.500,actual,withdrawn,
    6002,E1,2027-01-04,2027-01-07T02:00:00,M7,30,24.000,final,withdrawn,

**2. Write `reject` or `add` in the last column,** or leave it blank. Keep the marked rows in a file
of their own, like example/doubtful/rulings.csv, since a settled day isn't queried again. The
columns may be in any order, among others, and `why` may be left out.

    meter,suffix,date,revision,serial,minutes,total,quality,why,ruling
    6001,E1,2027-01-04,2027-01-05T02:00:00,M1,30,24.000,actual,tie serials,add
    6001,E1,2027-01-04,2027-01-05T02:00:00,M2,30,48.000,actual,tie serials,add
    6002,E1,2027-01-04,2027-01-05T02:00:00,M7,30,123.500,actual,withdrawn,reject
    6002,E1,2027-01-04,2027-01-07T02:00:00,M7,30,24.000,final,withdrawn,

**3. Hand that file back on every run,** with `--billed`, `--queries` or neither.

    tmp/main example/doubtful/*day.csv --rulings example/doubtful/rulings.csv \
      --billed example/doubtful/billed.csv --out tmp/all.csv

That gives no warning, and prints:

    meter,suffix,date,billed,now,change,unit,quality
    6001,E1,2027-01-04,24.000,72.000,48.000,kWh,actual
    6002,E1,2027-01-04,123.500,24.000,-99.500,kWh,final

A row names every line that would give its first eight cells, with totals compared as amounts.

- **`reject`** sets those lines aside, as if they had never come, but they're still checked for
  faults, and remembered for `resent`. They aren't in the queries. It's a fault to take away the
  last firm reading for any minute.
- **`add`** says that a meter was replaced that day. It applies, after rejections, only if all the
  day's lines that have a firm reading are marked `add`, and they have exactly two serials, with no
  blank. So a new firm line makes it lapse, and the day is queried again. When it applies:
  - Each serial's readings are chosen separately. A half hour is the exact sum of the firm ones and,
    for any minutes that those don't cover, the estimated or missing readings that would be used
    without `add`. It has the worst quality among them.
  - Where a rule takes the first of several readings, it goes by start time, and then serial.
  - The day gets no `serials` warning. Those for `tie`, `lengths` and `withdrawn` count the half
    hours that they would count for either serial's lines alone.

A row that names no delivered line, or whose `add` doesn't apply, gets an `unused` warning. Another
word, a malformed cell, or both rulings for the same eight cells is a fault. So is a last row with a
blank ruling and no line end, since the file may have been cut short. A marked last row needs none.

## The morning's run

`--queries-out FILE` saves the queries, so one run gives both them and the moved days. It can also
be used alone, or with `--queries`, which still prints them.

    tmp/main example/doubtful/*day.csv --billed example/doubtful/billed.csv \
      --queries-out tmp/queries.csv --out tmp/all.csv

That warns of the two doubtful days, saves the queries that are shown above, and prints:

    meter,suffix,date,billed,now,change,unit,quality
    6001,E1,2027-01-04,24.000,0.000,-24.000,kWh,actual

The next morning, add `--rulings example/doubtful/rulings.csv`. The list then has both settled days,
and tmp/queries.csv has just its header.

**Copy marked rows to the rulings file before the next run,** or it's refused. FILE is only replaced
if it's empty, or if all of these hold:
- Its first line is exactly the queries' header, ending in LF or CR LF, with no byte-order mark.
- It can be read as rulings.
- This run's rulings give each of its marked rows the same ruling, for the same eight cells.

Any other file is a wrong argument, and so is the run's own `--rulings`, `--billed` or `--out` file.
Then nothing is written. To drop a mark on purpose, blank it in FILE, or remove FILE.

The consolidated file is saved first, then the queries, and then the list is printed. If the queries
can't be saved, the exit code is 3 and there's no list.

## Limits

- **All the readings are held in memory.** A month of half-hourly readings for 20,000 meters, with
  each day delivered once, took 4 seconds and 1.3 GB. In five-minute readings, such a month has
  taken from 4.8 to 9.7 GB. Querying every half-hourly day takes about a third more memory, and
  marking every one `add` takes about 6 GB in all.
- A revision more than 24 hours after its own file's time is a fault, so that a slip such as 2072
  can't block corrections. The clock isn't consulted, so **a file whose own time is wrong isn't
  caught,** and nor is a wrong revision that's within the limit.
- **A day's date isn't checked against its file's time or its revision.** So actual readings for a
  day that hasn't come yet are accepted, and a correction whose revision has slipped to before its
  own day loses to the reading that it corrects.
- **Deliveries for different recipients are merged,** and the whole file is addressed to the
  recipient of the newest.
- **A stray quote in the billed file can swallow rows.** Two ditto marks (`"`) in a column of notes
  make one quoted cell of all that's between them, and the days in it aren't listed.
- The billed file has no end mark, so **one that was cut short may be taken as whole.**
- Nor has the rulings file. A cut that takes just a row's ruling is a fault, but **a cut between
  rows can't be seen, and can change a total with no warning.** If two tied lines were both rejected
  and one row is lost, that row's line is used.
- Lines with the same eight cells can't be ruled on apart, even if their readings differ.
- `add` can't tell that a line already holds both meters' energy. **Marking such a line `add` counts
  the old meter twice,** so reject the other lines instead.
- **No ruling accepts an `overlap`,** even if both meters really ran. The day is queried on every
  run until the sender delivers one line for both meters, and the others are rejected.
- A spreadsheet may rewrite the queries' dates, drop a serial's leading zeros or run a serial as a
  formula, so import the columns as text.
- **If two runs overlap, the last to finish wins,** even if it was given fewer deliveries.
- The two files are saved one after the other, so a failed run, or two different runs at once, can
  leave one run's consolidated file beside another's queries. Running it again mends that.
- Both outputs are only checked as a run starts, so **a mark that's made during a run is lost,** and
  so is any file that's put in an output's place meanwhile.
- Don't redirect standard output to a file that the run saves. The save replaces it, and the list
  is lost.
- Nothing is remembered between runs. If a delivery is left out, an estimate can take the place of
  its actual readings with no warning.
- **Each consolidated file replaces the last one whole.** Don't load it by its revision times: when
  an actual reading replaces a later estimate, the day changes, but its revision may go back.

## What's proved

SPEC.md makes three promises, and each is proved of the code that chooses and combines readings.

1. **An estimate never replaces an actual reading,** however recently it arrived, and whichever of
   them is the longer.
2. **Combining intervals keeps the exact watt-hours, and takes the worst quality among them.**
3. **Loading a delivery twice changes nothing** in any day's readings, even if others are loaded in
   between. That the files and the list then come out the same is only tested.

The proofs about readings start from deliveries that have been parsed, and stop where text is
written. Just two things are proved of parsing: a line has one length and one revision, and that
revision is at most 24 hours after the time that was read from its file's header.

**Choosing a version**
- Each interval's reading is one that was delivered for that very channel, date, length and
  interval. No other version has a better quality, or else a later revision, or else a smaller
  amount. The qualities rank as in step 1.
- Loading a delivery leaves other days untouched. Loading it again leaves every day's readings as
  they were, even after other deliveries. Two deliveries leave the same readings in either order.
- Loading refuses a delivery exactly if it would give a channel two of Wh, VArh and VAh.

**Making half hours, at any mix of lengths, where `add` doesn't apply**
- A half hour is made from the readings that step 2 chooses, which cover each of its minutes once.
  It has exactly their energy, and the quality, method and reason of the first of the worst.
- If any five minutes have a firm reading at any length, the reading that's used for them is never
  estimated or missing. But it may be a longer substitute in place of an actual reading, and a half
  hour that's only partly firm is still marked estimated or missing.
- A half hour is at least as good as any firm readings that cover it, so one that was measured in
  full comes out actual. Once it's firm, no estimate can change it.
- No other way to cover a half hour is as good for every minute and better for some, by quality and
  then revision. Where each is better for some minutes, step 2 decides, and may keep a reading
  that had been corrected.
- A day's revision and meter details are those of the first of the latest readings that it uses.

**Doubtful days**
- Each of the six warnings is found for exactly the days that it describes, with the right number of
  half hours or list of serials, judging by what's been kept of each day's lines.
- A day's serials are exactly the non-blank ones that it was delivered under, so order and repeats
  make no difference. Every delivered substitute's minutes and revision are kept, even if it lost.
  Under `add`, keeping each meter's own substitutes is only tested.
- A choice between two versions remembers a tie with a different amount until it's outranked. That
  this holds through a whole run's deliveries is only tested.
- Where `add` doesn't apply and there's no `lengths` warning, each minute of an actual half hour has
  the latest actual reading of any length. And where the best versions at two lengths tie for all of
  a half hour, either gives the same amount.

**Rulings**

Each step here is proved by itself. That they fit together is only tested, and that includes keeping
a rejected line's readings out of the consolidated file.
- A line is named by its own revision, serial and minutes. Its total is the exact sum of its
  readings, and its quality is their worst.
- A line has a ruling exactly if a row for its own day names it with that ruling, so the rows' order
  and repeats don't affect that.
- Exactly the rejected lines are taken out of a delivery.
- Rejections are refused exactly if a minute with a firm reading would be left with none.
- Every line of a day that has a ruling is kept for the `resent` warning, even if it's rejected.
- `add` applies to a day exactly if its remaining firm lines are all marked, and have two serials
  with no blank.
- Under `add`, each serial's readings are the best of its own lines'. A half hour has exactly the
  energy of their firm ones, each counted once, plus that of the estimated and missing readings that
  it would use without `add`. It has the quality, method and reason of the first of the worst, so
  it's never estimated or missing if the firm ones cover it.

**The files and the list**
- A day's line begins with its date and its 48 half hours' amounts, in order. Only zeros are dropped
  from the end of an amount.
- The rebuilt runs cover the day with no gap or overlap, give each half hour its own quality, method
  and reason, and are as few as they can be.
- A billed day that was delivered is among the moves, once, exactly if its total differs from the
  sum of those 48 amounts. That sum is its `now`, and can't overflow. The other billed days are
  exactly those that count as undelivered.
- The header that gives the file its time and recipient is the newest delivery's, and of several,
  the one whose recipient sorts last.
- The program changes files only by one whole save of the output and then, with `--queries-out`, one
  of the queries. Both paths have passed their checks for replacing a file before either is saved.
- With `--queries-out`, neither is saved unless each mark that was read from the old queries is in
  the run's rulings, with the same eight cells. Reading the marks is only tested.
- Nothing is saved once a fault is reported in a delivery, the billed file or the rulings, and none
  of them is read after a save. That each malformed file is reported is only tested.
- The moves and the queries are only printed once each save has succeeded.

## What's only tested

Tests check the following, but no proof does.

- The deliveries, the billed file and the rulings are parsed correctly, and units are converted.
- The rest of the text is written correctly. That covers each day's meter header, dates and times,
  the header and quality lines, and the list's rows with their `change` and their order.
- Each warning that's found is printed once, in order, and with the right words.
- The queries have the right rows, order and quoting, and each names its line when it's handed back.
- The saved queries are byte for byte the printed ones, and saving them changes neither the
  consolidated file, standard output nor the warnings.
- A rulings file that's cut inside a row is a fault, or keeps that row's ruling. That's tested with
  the eight cells before the ruling.
- Over a whole run, a ruling changes only its own day and loses no firm minute.
- Repeating or reordering deliveries or rulings changes neither the file, the list nor the queries.
- An added day has the right revision and meter details, and the right rulings are `unused`.
- A newer delivery settles a doubtful total.
- The right version is kept of two that differ only in their method, reason or meter details.
- Each delivery that's named is loaded, and a consolidated file is refused as one.
- The checks for replacing a file protect every input and any file of another kind, and keep the two
  outputs apart, even by a link.
- A crash, a failing disk or a second run never leaves either output partly written.

Generated runs of the command, with several files, channels, dates, units, meters and rulings, are
compared with a separate model, on the whole file, the list, the queries and the warnings. The model
shares this program's reading of NEM12, and no real delivery has been tried.

Indexes, arithmetic and `require` lines that the compiler couldn't prove safe are checked at run
time. Apart from the day's total, it isn't proved that the program never panics.

## Finding your way in the code

`run` in src/main.stet has the steps of a run, and each file in src/ begins by saying what it's for.

| To change | Start at |
|-|-|
| The options, or what's printed on standard error | command_line.stet, messages.stet |
| How a file is read | inputs.stet, deliveries.stet, sheets.stet |
| What's kept of each day | archive.stet, pools.stet |
| How a value is chosen | readings.stet, combining.stet, days.stet |
| The six warnings, or the queries | warnings.stet, queries.stet |
| `reject` or `add` | rulings.stet, ruled_lines.stet, replacements.stet |
| What's written, or which files it may replace | output.stet, billing.stet, overwriting.stet |

`stet prove --thorough` checks the proofs, and `stet test --thorough --scripts` runs the tests.
