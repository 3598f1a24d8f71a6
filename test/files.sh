#!/bin/sh
# Runs the built program on real links, and with a standard output that can't be written.
set -eu

exits_with() {
  expected=$1
  shift
  code=0
  "$PROGRAM" "$@" 2> error || code=$?
  test "$code" = "$expected"
}

printf '100,NEM12,202702010000,MDP,RETAIL\n900\n' > delivery
printf 'meter,suffix,date,total\n' > billed
cp delivery original

# An input isn't overwritten under another name.
ln -s delivery soft
ln delivery hard
for name in soft hard ./delivery; do
  exits_with 2 delivery --out "$name"
  grep -q "won't be replaced" error
  cmp "$name" original
done

# Nor are the rulings, though they have the queries' header.
echo meter,suffix,date,revision,serial,minutes,total,quality,why,ruling > header
{ cat header; echo 6002,E1,2027-01-04,2027-01-05T02:00:00,M7,30,1,actual,,reject; } > rulings
cp rulings marked
ln -s rulings soft-rulings
ln rulings hard-rulings
for name in soft-rulings hard-rulings "$PWD/rulings"; do
  exits_with 2 delivery --rulings rulings --queries-out "$name" --out new
  grep -q "won't be replaced" error
  exits_with 2 delivery --rulings "$name" --queries-out rulings --out new
  cmp "$name" marked
done

# The queries don't replace the consolidated file, even by a link that leads nowhere at first.
ln -s . here
exits_with 2 delivery --queries-out here/new --out new
test ! -e new
ln -s new ahead
for outputs in '--queries-out ahead --out new' '--queries-out new --out ahead'; do
  exits_with 3 delivery $outputs
  grep -q "won't be replaced" error
  grep -q MERGED new
  rm new
done

# Those checks don't get in the way of a pipe, or of /dev/null.
cat rulings | exits_with 0 delivery --rulings /dev/stdin --queries-out queries --out /dev/null
cmp queries header
exits_with 0 delivery --queries-out /dev/null --out /dev/null

# The list can be had without the file.
exits_with 0 delivery --out /dev/null --billed billed > list
test "$(cat list)" = meter,suffix,date,billed,now,change,unit,quality

# A list that's lost is reported, and the file that was saved before it is whole.
if [ -c /dev/full ]; then
  exits_with 3 delivery --out out --billed billed > /dev/full
  grep -q 'the list of moved days is incomplete' error
  printf '100,NEM12,202702010000,MERGED,RETAIL\r\n900\r\n' | cmp - out
  exits_with 3 delivery --out out --queries > /dev/full
  grep -q 'the queries are incomplete' error
fi
