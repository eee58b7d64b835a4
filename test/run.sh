#!/bin/sh
# Tests the output and exit codes of the built program, $PROGRAM. It runs in an empty folder.
set -eu

# Runs a command, saves what it prints in the files out and err, and checks its exit code.
expect_exit() {
  expected_code=$1
  shift
  code=0
  "$@" > out 2> err || code=$?
  if [ "$code" != "$expected_code" ]; then
    echo "$*: expected exit code $expected_code, but got $code: $(cat err)"
    exit 1
  fi
}

expect_text() {
  grep -qF -- "$2" "$1" || { echo "expected '$2' in $1, but got: $(cat "$1")"; exit 1; }
}

mkdir -p tree/warnings
echo 'Signal No. 3' > tree/warnings/typhoon.txt
echo 'critical warnings' > tree/URGENCY
expect_exit 0 "$PROGRAM" build tree -o tree.air
expect_text err '1 file in a cycle of 3 slots'

# A cycle that's piped to a transmitter has nothing added to it, and one can be read from a pipe.
"$PROGRAM" build tree -o /dev/stdout | cmp - tree.air
cat tree.air | "$PROGRAM" fetch /dev/stdin warnings/typhoon.txt | cmp - tree/warnings/typhoon.txt

# No link can put the cycle in the folder, whether or not it leads to a file yet.
ln -s tree/URGENCY to-file
ln -s tree/warnings to-folder
ln -s tree/new.air to-nothing
ln -s to-nothing to-link
ln -s to-folder/../new.air by-folder
for link in to-file to-folder/new.air to-nothing to-link by-folder; do
  expect_exit 2 "$PROGRAM" build tree -o "$link"
  expect_text err '--out is inside the folder'
done

# One that leads elsewhere is followed.
ln -s spool.air to-spool
expect_exit 0 "$PROGRAM" build tree -o to-spool
cmp spool.air tree.air

# Neither a link nor a pipe is read.
ln -s ../tree.air tree/odd
expect_exit 2 "$PROGRAM" build tree -o other.air
expect_text err 'tree/odd: only files and folders'
rm tree/odd
mkfifo tree/odd
expect_exit 2 "$PROGRAM" build tree -o other.air
expect_text err 'tree/odd: only files and folders'
rm tree/odd

# A file that's too large is refused without being loaded. These are sparse, and take no room.
mkdir vast
for size in 4G 1T; do
  for name in disk.img URGENCY; do
    truncate -s "$size" "vast/$name"
    expect_exit 2 "$PROGRAM" build vast -o other.air
    expect_text err "vast/$name: a file must be under 4 GiB"
    rm "vast/$name"
  done
done

# So is a cycle file that's larger than its header says, or that has no header.
cp tree.air padded.air
truncate -s 1T padded.air disk.img
for name in padded.air disk.img; do
  expect_exit 2 "$PROGRAM" fetch "$name" warnings/typhoon.txt
  expect_text err "$name: not a whole cycle"
  rm "$name"
done

expect_exit 0 "$PROGRAM" --help
expect_text out usage
