#!/bin/sh
# Adds a bulletin to a volume of 1,772 files every 15 minutes, for 8 hours, on a clear channel.
# Each file that's tried has to arrive before the bulletins stop.
set -eu

hour=16875 # slots, at the default block size and bit rate

mkdir -p tree/towns tree/maps tree/bulletins
seq 100000 375999 | split -l 156 -a 3 - tree/towns/
seq 100000 139999 | split -l 20000 -a 1 - tree/maps/
printf 'critical bulletins\nbackground maps\n' > tree/URGENCY

changes=
for number in $(seq 0 32); do
  seq "$number" 250 > "tree/bulletins/$number"
  "$PROGRAM" build tree -o "$number.air" 2> /dev/null
  [ "$number" -eq 0 ] || changes="$changes --then $((number * hour / 4)) $number.air"
done

for path in $(cd tree && ls towns/* | awk 'NR % 200 == 0') maps/a; do
  "$PROGRAM" fetch 0.air "$path" $changes 2> summary | cmp - "tree/$path"
  waited=$(tr -d , < summary | cut -d ' ' -f 2)
  [ "$waited" -lt $((8 * hour)) ] || { echo "$path: $(cat summary)"; exit 1; }
done

# A day's watch, with a check each minute, announces each file once, with those bulletins or without.
day="--every $((hour / 60)) --for $((24 * hour))"
(cd tree && ls */* | sed 's/^/new /' | sort) > expected
"$PROGRAM" watch 0.air . $day $changes | cut -d ' ' -f 3- | sort | cmp - expected
grep towns/ expected > towns
"$PROGRAM" watch 0.air towns $day --loss 10 | cut -d ' ' -f 3- | sort | cmp - towns
