#!/bin/sh
# Checks on a real disk that a link never gets a run to destroy an input or another folder.
set -eu
cp "$(dirname "$0")"/../example/*.csv .

# Takes the exit code to expect, the log and the folder.
run() {
  code=0
  "$PROGRAM" --script script.csv --takes "$2" --cast cast.csv --lists lists.csv --out "$3" \
    > summary 2> errors || code=$?
  [ "$code" -eq "$1" ]
}

run 0 takes.csv plan

ln -s plan/audio-map.csv linked-log.csv
run 2 linked-log.csv plan
grep -q "is an input" errors

ln -s plan linked-plan
run 3 takes.csv linked-plan
grep -q "it's a link" errors
[ -L linked-plan ]

# A link is named as what's in the way, wherever it leads.
for target in .. ../cast.csv ../summary nowhere shortcut; do
  ln -s "$target" plan/shortcut
  run 2 takes.csv plan
  grep -q "\"shortcut\" isn't a report" errors
  [ "$(wc -l < errors)" -eq 1 ]
  rm plan/shortcut
done

ln -s audio-map.csv plan/.DS_Store
run 2 takes.csv plan
grep -q "isn't a report" errors
[ -L plan/.DS_Store ]
