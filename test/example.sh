#!/bin/sh
# Runs README.md's first example, its round from queries to rulings to list, and its morning's run.
set -eu

example=$(dirname "$0")/../example
"$PROGRAM" "$example/monday.csv" "$example/wednesday.csv" --billed "$example/billed.csv" \
  --out all.csv > moved 2> warnings
test ! -s warnings
diff - moved <<END
meter,suffix,date,billed,now,change,unit,quality
6001234567,E1,2027-01-04,15.060,14.022,-1.038,kWh,substituted
END

cp "$example"/doubtful/*.csv .

"$PROGRAM" *day.csv --queries --out all.csv > queries.csv 2> warnings
diff - queries.csv <<END
meter,suffix,date,revision,serial,minutes,total,quality,why,ruling
6001,E1,2027-01-04,2027-01-05T02:00:00,M1,30,24.000,actual,tie serials,
6001,E1,2027-01-04,2027-01-05T02:00:00,M2,30,48.000,actual,tie serials,
6002,E1,2027-01-04,2027-01-05T02:00:00,M7,30,123.500,actual,withdrawn,
6002,E1,2027-01-04,2027-01-07T02:00:00,M7,30,24.000,final,withdrawn,
END

"$PROGRAM" *day.csv --rulings rulings.csv --billed billed.csv --out all.csv > moved 2> warnings
test ! -s warnings
diff - moved <<END
meter,suffix,date,billed,now,change,unit,quality
6001,E1,2027-01-04,24.000,72.000,48.000,kWh,actual
6002,E1,2027-01-04,123.500,24.000,-99.500,kWh,final
END

# The morning's run, before the rulings and after them.
mv queries.csv printed
"$PROGRAM" *day.csv --billed billed.csv --queries-out queries.csv --out all.csv > first 2> warnings
cmp printed queries.csv
diff - first <<END
meter,suffix,date,billed,now,change,unit,quality
6001,E1,2027-01-04,24.000,0.000,-24.000,kWh,actual
END

"$PROGRAM" *day.csv --billed billed.csv --queries-out queries.csv --out all.csv \
  --rulings rulings.csv > next
cmp moved next
head -n 1 printed | cmp - queries.csv
