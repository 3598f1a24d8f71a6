# consolidate

Combines repeated deliveries of interval meter data (NEM12 files) into one half-hourly file, and
lists the billed days whose totals have moved.

    stet build
    tmp/main example/monday.csv example/wednesday.csv --billed example/billed.csv --out tmp/all.csv

That writes tmp/all.csv, and prints:

    meter,suffix,date,billed,now,change,unit,quality
    6001234567,E1,2027-01-04,15.060,14.022,-1.038,kWh,substituted

**Name every delivery on each run,** old and new, in any order. The output is rebuilt from just
those files. It's all held in memory: a month for 20,000 meters (560 MB of deliveries) took
14 seconds and 1.8 GB.

`--billed` is optional. It's a CSV file with the columns `meter`, `suffix`, `date` and `total`, in
kWh (kVArh or kVAh for a channel that measures those). The list's `quality` is the day's worst.

The exit code is 0 whether or not days have moved, 1 for a fault in a file's contents, 2 for a wrong
argument or a file that can't be read, and 3 if the output or the list couldn't be written.

## How a value is chosen

1. Between versions of the same interval, the better quality wins: actual (A), final substitute (F),
   substitute (S), estimate (E), missing (N). Then the later revision (UpdateDateTime) wins. If they
   still tie, the smaller reading is kept, with a warning.
2. A 15- or 30-minute reading replaces the shorter ones that it covers if it's better than the
   worst of them, or if all have its quality, and some are earlier than it and none is later. But an
   estimate never replaces shorter ones if any of them is better than an estimate.
3. What's left is added up into half hours, each with the worst quality of its parts, and the
   quality (400) records are rebuilt.

NOTES.md has the smaller rules.

## Doubtful days

Where the files can't say which total is right, the steps above still decide, and the day gets a
warning that names its meter, suffix and date. Warnings go to standard error, with or without
`--billed`, and leave the exit code at 0. Besides the one for a tie in step 1, there are two:

- **`serials`:** the day was delivered under two or more serial numbers, which the warning lists.
  Their readings are taken as versions of each other, and aren't added up. So if one meter replaced
  another and each gave actual zeros for the other's hours, energy is missing. A serial counts even
  if none of its readings was used. A blank one doesn't, and the others are compared as written.
- **`lengths`:** readings of different lengths leave some half hours in doubt, and the warning
  counts them. A *firm* reading is one that's actual, final or substituted. A half hour is doubtful
  in either of these cases:
  - For any of its minutes, the reading that's used is firm, and the best version at another length
    has the same quality and a later revision.
  - The shorter readings that it uses for the time of a longer one (the best version at its length)
    all have that one's quality and revision, but add up to a different amount.

**To settle a doubtful total,** have the sender deliver the whole day again, at any one length, with
a later revision than any so far and a quality that's as good as the best so far. After a meter's
replacement, that one line has to hold both meters' energy. Name it along with the old deliveries.
The `lengths` warning then goes. The `serials` warning stays for as long as both serials are in the
deliveries, even once the total is right.

## Limits

- A revision more than 24 hours after its own file's time is a fault, so that a slip such as 2072
  can't block corrections. The clock isn't consulted, so **a file whose own time is wrong isn't
  caught,** and nor is a wrong revision that's within the limit.
- The billed file has no end mark, so **one that was cut short may be taken as whole.**
- Nothing is remembered between runs. If a delivery is left out, an estimate can take the place of
  its actual readings with no warning.
- **Each consolidated file replaces the last one whole.** Don't load it by its revision times: when
  an actual reading replaces a later estimate, the day changes, but its revision may go back.

## What's proved

The proofs about readings start from deliveries that have been parsed, and stop where text is
written. Of parsing, it's only proved that no reading that it accepts is revised more than 24 hours
after the time that it read from the header.

**Choosing a version**
- Each interval's reading is one that was delivered for that very channel, date, length and
  interval. No other version has a better quality, or else a later revision, or else a smaller
  amount. The qualities rank as in step 1.
- Loading a delivery leaves other days untouched. Loading it again leaves every day's readings as
  they were, even after other deliveries. Two deliveries leave the same readings in either order.
- Loading refuses a delivery exactly if it would give a channel two of Wh, VArh and VAh.

**Making half hours, at any mix of lengths**
- A half hour is made from the readings that step 2 chooses, which cover each of its minutes once.
  It has exactly their energy, and the quality, method and reason of the first of the worst.
- If any five minutes have a firm reading at any length, the reading that's used for them is never
  estimated or missing. That holds in a half hour that's only partly actual too.
- A half hour is at least as good as any firm readings that cover it, so one that was measured in
  full comes out actual. Once it's firm, no estimate can change it.
- No other way to cover a half hour is as good for every minute and better for some, by quality and
  then revision. Where each is better for some minutes, step 2 decides, and may keep a reading
  that had been corrected.
- A day's revision and meter details are those of the first of the latest readings that it uses.
- A tie between different amounts at one length is marked as disputed, and a day's count of disputes
  is the number of its half hours that use such a reading.

**Doubtful days**
- A day's serials are exactly the non-blank ones that it was delivered under, so order and repeats
  make no difference. The days found for `serials` are exactly those with two or more.
- The days found for `lengths` are exactly those with doubtful half hours, each with their number.
- On any other day, each minute of an actual half hour has the latest actual reading of any length.
  And any readings that cover a half hour, are the best versions at their lengths, and tie with the
  ones that are used for every minute, add up to the same amount.

**The file and the list**
- A day's line begins with its date and its 48 half hours' amounts, in order. Only zeros are dropped
  from the end of an amount.
- The rebuilt runs cover the day with no gap or overlap, give each half hour its own quality, method
  and reason, and are as few as they can be.
- A billed day that was delivered is among the moves, once, exactly if its total differs from the
  sum of those 48 amounts. That sum is its `now`, and can't overflow. The other billed days are
  exactly those that count as undelivered.
- The header that's chosen is the newest, and of those, the one whose recipient sorts last.
- The program changes files only by one whole save, of a path that passed the check for replacing
  it. Nothing is saved after a fault in a delivery or the billed file, and neither is read after
  the save. The moves are only listed once the save has succeeded.

## What's only tested

- Parsing the deliveries and the billed file, and converting units.
- The rest of the text: that every day is written under its own meter header, dates and times, the
  header and quality lines, the list's rows and their order, and the warnings, including that each
  day that's found is printed once, and in order.
- That a newer delivery settles a doubtful total.
- Which of two versions is kept if they differ only in their method, reason or meter details.
- That each delivery that's named is loaded, and that a consolidated file is refused as one.
- That the check for replacing a file refuses every input, even by a link.
- That a crash, a failing disk or a second run never leaves the output partly written.

Generated runs of the command, with several files, channels, dates, units and meters, are compared
with a separate model, on the whole file, the list and the warnings. The model shares this program's
reading of NEM12, and no real delivery has been tried.

Indexes, arithmetic and `require` lines that the compiler couldn't prove safe are checked at run
time. Apart from the day's total, it isn't proved that the program never panics.
