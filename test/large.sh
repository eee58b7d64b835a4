#!/bin/sh
# Runs each command on a national volume: a file for each of 42,000 barangays, and a 20 MB map.
set -eu

mkdir -p tree/barangays
seq 4200000 | split -l 100 -a 4 - tree/barangays/
seq 2700000 > tree/map
seq 150 > tree/warning
printf 'critical warning\nbackground map\n' > tree/URGENCY

"$PROGRAM" build tree -o tree.air 2>&1 | grep -q '^42,002 files'
slots=$("$PROGRAM" schedule tree | wc -l)
test "$(wc -c < tree.air)" -eq $((12 + 256 * slots))

for path in warning map barangays/aaaa barangays/ckdj; do
  "$PROGRAM" fetch tree.air "$path" --start 12345 --loss 10 | cmp - "tree/$path"
done

# All that doesn't hold up the warning.
"$PROGRAM" report tree > report
test "$(grep -c '^normal' report)" -eq 42000
test "$(awk '$1 == "critical" { print $4 }' report)" -le 50

"$PROGRAM" simulate tree --receivers 20000 --loss 10 > crowd
test "$(awk 'NR > 1 { delivered += $2 } END { print delivered }' crowd)" -eq 20000

# A week's watch of everything, with a check each minute.
test "$("$PROGRAM" watch tree.air . --every 281 --for 2835000 | wc -l)" -eq 42002

# With a limit, each other file arrives in the same slot as without it.
week="watch tree.air . --every 281 --for 2835000"
"$PROGRAM" $week | grep -v ' new map$' > others
"$PROGRAM" $week --max-size $(($(wc -c < tree/map) - 1)) | cmp - others

# The warning still takes seconds if every barangay is urgent.
echo 'urgent barangays' >> tree/URGENCY
"$PROGRAM" report tree > report
test "$(grep -c '^urgent' report)" -eq 42000
test "$(awk '$1 == "critical" { print $4 }' report)" -le 50
