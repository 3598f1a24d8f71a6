# Reviews

## 2027-01-07, at 7354715

Tried on the built program:
- 3,000 generated runs with mixed lengths, units, ties, serials, repeats and rulings, against a new
  model. The file's days, the list, the queries and the warnings' counts all agreed.
- 6,000 damaged inputs, a delivery cut at every byte, odd serials handed back as rulings, the years
  0000 and 9999, and the largest amounts. Nothing panicked.
- Links, pipes, a full standard output, an input named as an output, and the output fed back in.
- 40,000 files (1 s), 5,000 ruled versions of one day (6 s), and a half-hourly month for 20,000
  meters, named twice (10 s, 3.3 GB).

The cases below are for 6001 E1 on 2027-01-04. Unless they say otherwise, lines are half-hourly and
actual, from serial M1, and amounts are in kWh.

### Bug: a rulings file that's cut short can give a wrong total with no warning

**Input.** Deliver three lines: 1 in every half hour, revised 20270105020000, and then 10 and 20 in
every half hour, both revised 20270106020000. The day is queried as a tie. These rulings make it 48:

    meter,suffix,date,revision,serial,minutes,total,quality,ruling
    6001,E1,2027-01-04,2027-01-06T02:00:00,M1,30,480,actual,reject
    6001,E1,2027-01-04,2027-01-06T02:00:00,M1,30,960,actual,reject

Now cut off the last row, or just its last word.

**Right answer.** A warning and a query for the day. README.md says of a rulings file that's cut
short that "the days whose rulings were lost get their warnings again".

**What it did.** It listed the day as 960.000, actual, with exit 0, no warning and no query.

### For the owner to decide

Each of these was seen, and follows a written rule or limit, but could hurt a user.

**Lost work, with exit 0**
1. The rulings file has the queries' header, so `--queries-out` will replace it. Swapping two names,
   as in `--rulings queries.csv --queries-out rulings.csv`, erased every ruling.
2. Marks made in the queries file are erased by the next run.
3. `--billed b.csv --queries-out q.csv > q.csv` loses the list.

**A doubtful total, with no warning or query**

4. `add` can lose actual energy in the half hour of the swap. In five-minute readings, M1 gives
   10, 10, N, 0, 0, 0 and M2 gives 0, 0, N, 10, 10, 10, with one revision. N is missing, while no
   meter was fitted. The 50 that were measured come out as 0, missing.
5. Under `add`, the old meter's actual zeros hide the new one's estimates. M1 gives 24 and then
   zeros. M2 gives zeros, 24 actual and 24 estimated. The day is 48, and is called actual.
6. An old, longer substitute replaces newer actual readings. Five-minute readings of 10, 10, 10, 10,
   10, N lose to a half hour of 1 (S) from two days before.
7. A later line can't withdraw a better one, and only a substitute for an actual reading is warned
   of. A final day of 480 stays after a later substitute of 48, and so does an actual day of 480
   after a later missing one.
8. If a replaced meter's line has a blank serial, 24 and a later 48 from M2 come out as 48.
9. A half hour with five actual minutes of 10, and the rest missing, stays 10 beside an estimate
   of 60. And a day that's delivered as missing, but with amounts of 480, is listed as 480.
10. A day's date isn't checked against its file's time. A file of 10 January can give actual
    readings for 4 February, which outrank that day's estimate. No page names this gap.
11. A file whose time and revision are both in 2072 blocks a correction: 4,800 stays, and not 96.
12. A billed total of 48 that's cut to 4 is listed as a move of 44. One of 48 whose `unit` is MWh is
    taken as 48 kWh.
13. If a delivery is left out, an estimate takes the place of its actual readings.

**Other**

14. A half hour loses a power outage (reason 79) that starts in its second five minutes.
15. One channel in kW stops the run for every meter, and no ruling can set it aside.
16. Two tied lines of 48, one for the morning and one for the afternoon, give 0 with a warning. They
    share one row in the queries, so no ruling can settle the day.

## 2027-01-07, a second review, at 48540bb

**No new bug.** The one above is still there.

Tried on the built program:
- 1,000 generated days of mixed lengths, with every queried line marked `add`. A newer whole day
  settled each as README.md says. Each output, given another sender and fed back, came out the same.
- A delivery with each comma or line dropped or doubled in turn, or a line break lost, looking for
  changed answers. Billed files with odd line ends, encodings, quotes and amounts.
- Odd file names and forms of option, `..` through a link, a limit on file size, four signals during
  a save, three runs at once, and files that are replaced during a run. No output was left in part.
- A month for 20,000 meters with 1,240,000 `add` rulings (19 s, 5.7 GB), the same month in
  five-minute readings with no rulings (19 s, 9.7 GB), 50,000 serials for one day (1 s), and one
  delivery padded to 4.4 GB (6 s).

Files that the user may not read or write weren't tried, since the review ran as root.

### For the owner to decide

Each of these was seen, on the same day and with the same defaults as above.

**Lost work or warnings, with exit 0**

17. The outputs are only checked for their kind as a run starts. A delivery that was copied to the
    `--out` name half a second into a large run was replaced, and so were notes under the
    `--queries-out` name. That's an unlikely slip, but README.md and NOTES.md give no exception.
18. If two runs overlap, the last to finish wins. A slow run with fewer deliveries took a correction
    back out of the consolidated file.
19. If standard error is full or closed, the warnings are lost. A tied day was listed as 48, actual,
    and nothing in the list marks it as doubtful. `--queries-out` still shows it.

**A doubtful total, with no warning or query**

20. A rejected reading comes back if it's sent again with a new revision. A faulty 4,800 was
    rejected for a final 96. The same readings, revised two days later, made it 4,800 again.
21. `add` counts the old meter's substitutes on top of the new one's readings. M1 gives 24 actual,
    and 24 substituted for the afternoon. M2 gives zeros, and then 48. The day is 96, and not 72.
22. Marking `add` on a line that already holds both meters' 72 also gives 96, as README.md warns.
23. One lost comma can make a line's load time its revision. A line of 4,800 that ends in
    `A,,20270105020000,20270108020000` blocks a correction to 96 that was revised on 6 January.
24. An actual reading's revision may be before its own day. A correction to 96 that's revised in
    January 2026, by a slip of the year, loses to the 4,800 that it corrects.
25. If a 200 line is lost, its days go to the meter above, even if that repeats a date under one
    header. 6001's 48 became 6002's 480, which had a later revision.
26. Two registers under one suffix and serial are taken as versions. 48 from one and a later 96 from
    the other give 96.
27. A meter's name with an eleventh digit, such as its checksum, is another meter. Its actual 96
    didn't replace the estimate of 48, and the billed day wasn't listed.
28. Shorter readings can hide a tie. Half hours of 2 and of 200, and quarters of 1, all with one
    revision, give 96.
29. Ditto marks (`"`), typed by hand in a notes column on two rows of the billed file, are read as
    one quoted cell. The second row's day had moved by 47, and wasn't listed.

**Other**

30. If a new meter's whole day is estimated, no ruling can count it. M1 gives 24 and then actual
    zeros, and M2 estimates 48. `add` is unused, and rejecting M1 is a fault, so the day stays at
    24.
31. A rejection can take away the only estimates, with no warning. A line with a faulty morning and
    an estimated afternoon was rejected, beside a substitute for the morning. The afternoon went
    missing.
32. A delivery for another recipient is merged like any other. If it's the newest, the whole file,
    with every meter, is addressed to that recipient.
33. A sender's serial of `=1+1` is written to the queries as it is, for a spreadsheet to run.
34. An actual reading that replaces a later estimate takes the day's revision back, from 7 January
    to the 5th, so a system that loads by revision would keep the estimate.
