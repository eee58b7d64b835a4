#!/bin/sh
# Broadcasts an awkward tree from a real disk, and checks it against what `find` sees there.
set -eu

not_utf8=$(printf 'Pi\361as')
mkdir -p tree/.git/refs tree/a/b/c/d/e tree/a/URGENCY tree/empty/folder "tree/$not_utf8"
for path in .hidden .git/refs/.x a.txt a/URGENCY/x a/b/URGENCY a/b/c/d/e/deep 'a/ back\slash ' \
  "$not_utf8/$not_utf8"; do
  printf '%s\n' "$path" > "tree/$path"
done
: > tree/a/nothing
echo 'critical a/b/c' > tree/URGENCY

(cd tree && find . -type f ! -path ./URGENCY) | cut -b 3- > paths
"$PROGRAM" build tree -o tree.air 2>&1 | grep -q "^$(($(wc -l < paths))) files"
while IFS= read -r path; do
  "$PROGRAM" fetch tree.air "$path" > got
  cmp got "tree/$path"
done < paths
