# consolidate

Combines repeated deliveries of interval meter data (NEM12 files) into one half-hourly file, and
lists the billed days whose totals have moved.

    stet build
    tmp/main example/monday.csv example/wednesday.csv --billed example/billed.csv --out tmp/all.csv

That writes tmp/all.csv, and prints:

    meter,suffix,date,billed,now,change,unit,quality
    6001234567,E1,2027-01-04,15.060,14.022,-1.038,kWh,substituted

**Name every delivery on each run,** old and new, in any order. The output is rebuilt from just
those files. It's all held in memory: a month for 20,000 meters (560 MB of deliveries) took
8 seconds and 1.6 GB.

`--billed` is optional. It's a CSV file with the columns `meter`, `suffix`, `date` and `total`, in
kWh (kVArh or kVAh for a channel that measures those). The list's `quality` is the day's worst.

The exit code is 0 whether or not days have moved, 1 for a fault in a file's contents, 2 for a wrong
argument or a file that can't be read, and 3 if the output or the list couldn't be written.

## How a value is chosen

1. Between versions of the same interval, the better quality wins: actual (A), final substitute (F),
   substitute (S), estimate (E), missing (N). Then the later revision (UpdateDateTime) wins. If they
   still tie, the smaller reading is kept, with a warning.
2. A 15- or 30-minute reading replaces the shorter ones that it covers if it's better than the
   worst of them, or if all have its quality and it's later than each. But an estimate never
   replaces shorter ones if any of them is better than an estimate.
3. What's left is added up into half hours, each with the worst quality of its parts, and the
   quality (400) records are rebuilt.

NOTES.md has the open questions and the smaller rules.

## What's proved

- Of two versions of an interval, the one that's kept has the better quality, and then the later
  revision. An estimate never replaces an actual reading of the same length, and when a longer
  reading is weighed against the shorter ones that it covers, an estimate never replaces an actual
  one among them.
- A half hour whose readings at any one length are all actual comes out actual.
- A combined half hour has exactly the energy of its parts, and their worst quality. For a day
  that was delivered at one length, those parts are the readings of that very half hour.
- Loading a delivery again leaves every day's readings as they were, even after other deliveries.
  The versions of a day merge to the same result in any order.
- The rebuilt runs cover the day with no gap or overlap, give each half hour its own quality, method
  and reason, and are as few as they can be.
- A billed day that was delivered is among the moves exactly if its total differs.

## What's only tested

- Reading and writing the files and the list, converting units, and adding up a day's total.
- The order of the five qualities, apart from actual above estimate, and how a tie is settled.
- The rest of rule 2, and how its choices fit together on a day with several lengths. Generated
  deliveries are compared with a separate model, and checked for any estimate of a measured time.
- That a bad input, a crash or a second run never leaves a partly written file, and that no input
  is overwritten.

Indexes and arithmetic that the compiler couldn't prove safe are checked at run time.
