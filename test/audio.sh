#!/bin/sh
# Runs the built program through README.md's round with a studio, and then on what a real disk has.
set -eu
cp "$(dirname "$0")"/../example/*.csv .
mkdir -p audio/en audio/es
for file in $(sed 1d takes.csv | cut -d, -f1); do echo RIFF > "audio/$file"; done

# Takes the summary's last line, and optionally the two folders.
run() {
  "$PROGRAM" --script script.csv --takes takes.csv --cast cast.csv --lists lists.csv \
    --audio "${2:-audio}" --out "${3:-plan}" > summary
  grep -qx "Audio: $1" summary
}

# Send a list, and get the files.
run '0 found, 0 missing, 0 unknown'
mkdir audio/monday
for name in $(sed 1d plan/record-ann-lee.csv | cut -d, -f8); do echo RIFF > "audio/monday/$name"; done
run '3 found, 0 missing, 0 unknown'
grep -qx '14 clips needed: 10 reused, 4 to record' summary

# Review them. The run won't replace the statuses, so they're moved to the log.
sed '/two cows/s/unreviewed/rejected/; s/unreviewed/approved/' plan/new-takes.csv > reviewed.csv
cp reviewed.csv plan/new-takes.csv
if run '3 found, 0 missing, 0 unknown' 2> errors; then exit 1; fi
grep -q '"new-takes.csv"' errors
sed 1d plan/new-takes.csv >> takes.csv
rm plan/new-takes.csv

# Send a retake.
run '0 found, 0 missing, 0 unknown'
retake=ann-lee-6cf86dfd3b319f7f-2.wav
[ "$(sed 1d plan/record-ann-lee.csv)" = ",,Owl,en,,I see two cows.,count,$retake,rejected" ]

# A pipe isn't a take, and nor is a file that the map couldn't name. Some disks refuse such a name.
mkfifo "audio/$retake"
run '0 found, 0 missing, 1 unknown'
rm "audio/$retake"
latin1=$(printf 'audio/d\355a')
if mkdir "$latin1" 2> errors; then
  echo RIFF > "$latin1/$retake"
  run '0 found, 0 missing, 1 unknown'
  rm -r "$latin1"
fi

# A link counts only if it leads to a file in the folder that isn't empty.
mv audio/en/001.wav audio/en/.master
touch audio/en/.empty
ln -s .master audio/en/001.wav
run '0 found, 0 missing, 0 unknown'
for target in .empty nowhere 001.wav ../es ../../cast.csv; do
  rm audio/en/001.wav
  ln -s "$target" audio/en/001.wav
  run '0 found, 1 missing, 0 unknown' 2> errors
  [ ! -s errors ]
done

# The folder itself may be a link, and may hold the reports.
ln -s audio .linked
run '0 found, 1 missing, 0 unknown' .linked
run '0 found, 1 missing, 0 unknown' audio audio/plan
run '0 found, 1 missing, 0 unknown' audio audio/plan

# Reports never take the place of recordings.
if run '0 found, 1 missing, 0 unknown' audio audio/es 2> errors; then exit 1; fi
grep -qx RIFF audio/es/001.wav
