#!/bin/sh
# Runs the built program on real links, and with a standard output that can't be written.
set -eu

exits_with() {
  expected=$1
  shift
  code=0
  "$PROGRAM" "$@" 2> error || code=$?
  test "$code" = "$expected"
}

printf '100,NEM12,202702010000,MDP,RETAIL\n900\n' > delivery
printf 'meter,suffix,date,total\n' > billed
cp delivery original

# An input isn't overwritten under another name.
ln -s delivery soft
ln delivery hard
for name in soft hard ./delivery; do
  exits_with 2 delivery --out "$name"
  grep -q "won't be replaced" error
  cmp "$name" original
done

# The list can be had without the file.
exits_with 0 delivery --out /dev/null --billed billed > list
test "$(cat list)" = meter,suffix,date,billed,now,change,unit,quality

# A list that's lost is reported, and the file that was saved before it is whole.
if [ -c /dev/full ]; then
  exits_with 3 delivery --out out --billed billed > /dev/full
  grep -q 'the list of moved days is incomplete' error
  printf '100,NEM12,202702010000,MERGED,RETAIL\r\n900\r\n' | cmp - out
  exits_with 3 delivery --out out --queries > /dev/full
  grep -q 'the queries are incomplete' error
fi
