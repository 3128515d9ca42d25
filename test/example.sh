#!/bin/sh
# Runs the built program on the example, and again once the actors have recorded their lists.
set -eu
umask 022
here=$(dirname "$0")
cp "$here"/../example/*.csv .

run() {
  "$PROGRAM" --script script.csv --takes takes.csv --cast cast.csv --lists lists.csv --out plan "$@"
}

run > summary
grep -qx '14 clips needed: 7 reused, 7 to record' summary
diff "$here/expected" plan
ls -l plan/audio-map.csv | grep -q '^-rw-r--r--'  # Others on the team can read the reports.

# As README.md says: copy the lists' whole rows to the log, and fill in the file and the status.
awk 'FNR > 1 { sub(/^[^,]*,[^,]*/, "new-" NR ".wav,approved"); print }' \
  plan/record-*.csv >> takes.csv
run > summary
grep -qx '14 clips needed: 14 reused, 0 to record' summary

# As README.md says: --flat needs one of the example's two 001.wav files to be renamed.
if run --flat 2> errors; then exit 1; fi
grep -q '"en/001.wav" and "es/001.wav" have the same name' errors
sed 's|^es/|es/es-|' "$here/../example/takes.csv" > takes.csv
run --flat > summary
sed 's|,en/|,|; s|,es/|,es-|' "$here/expected/audio-map.csv" | diff - plan/audio-map.csv
