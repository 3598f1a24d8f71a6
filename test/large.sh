#!/bin/sh
# Runs the built program on a month for 2,000 meters, a tenth of which send five-minute readings.
# Each of the 30 deliveries measures its day, and estimates both the day before and the day after.
set -eu

awk 'BEGIN {
  print "meter,suffix,date,total" > "billed"
  for (day = 1; day <= 30; day++) {
    file = sprintf("delivery%02d", day)
    print "100,NEM12,202702010000,MDP,RETAIL" > file
    for (meter = 0; meter < 2000; meter++) {
      minutes = meter % 10 == 0 ? 5 : 30
      actual = estimate = ""
      for (at = 0; at < 1440; at += minutes) {
        actual = actual (minutes * (meter + day)) ","
        estimate = estimate "7,"
      }
      printf "200,NMI%07d,E1,1,E1,N1,M1,Wh,%d,\n", meter, minutes > file
      for (near = day - 1; near <= day + 1; near++) {
        if (near < 1 || near > 30) continue
        rest = near == day ? actual "A" : estimate "E52"
        printf "300,202701%02d,%s,,,202701%02d040000,\n", near, rest, day + 1 > file
      }
      watt_hours = 1440 * (meter + day) - (meter == 1230 && day == 17)
      printf "NMI%07d,E1,2027-01-%02d,%.3f\n", meter, day, watt_hours / 1000 > "billed"
    }
    print "900" > file
    close(file)
  }
}'

"$PROGRAM" delivery* --out out --billed billed > moved 2> warnings
test ! -s warnings
test "$(grep -c '^300,.*,A,,,' out)" = 60000
test "$(wc -l < out)" -eq 62002
diff - moved <<END
meter,suffix,date,billed,now,change,unit,quality
NMI0001230,E1,2027-01-17,1795.679,1795.680,0.001,kWh,actual
END

"$PROGRAM" $(ls -r delivery*) delivery15 --out again
cmp out again

# Every meter is replaced on the 9th, and the new one measures 48 Wh. Each has four lines that day.
awk 'BEGIN {
  for (at = 0; at < 48; at++) readings = readings "1,"
  print "100,NEM12,202702010000,MDP,RETAIL"
  for (meter = 0; meter < 2000; meter++) {
    printf "200,NMI%07d,E1,1,E1,N1,M2,Wh,30,\n", meter
    print "300,20270109," readings "A,,,20270112040000,"
  }
  print "900"
}' > replaced

"$PROGRAM" delivery* replaced --out out --queries > queries 2> warnings
test "$(wc -l < queries)" -eq 8001
"$PROGRAM" delivery* replaced --out again --billed billed --queries-out saved > moved 2> repeated
cmp queries saved
cmp out again
cmp warnings repeated
sed 's/,$/,add/' queries > rulings
"$PROGRAM" replaced delivery* --out out --rulings rulings --billed billed > moved 2> warnings

# Both meters ran all day, and nothing else is in doubt.
test "$(grep -c ' 2027-01-09: .* overlap in 48 half hours' warnings)" = 2000
test "$(wc -l < warnings)" -eq 2000
test "$(grep -c ',2027-01-09,.*,0.048,kWh,actual$' moved)" = 2000
test "$(wc -l < moved)" -eq 2002
