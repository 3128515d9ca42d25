#!/bin/sh
# Runs the built program on far more than an app would have: a template of 100,000 clips, one clip
# that 50,000 lines share, 100,000 takes, and a folder of 100,000 files.
set -eu

printf 'character,language,actor\nOwl,en,Ann\n' > cast.csv
awk 'BEGIN {
  print "list,language,item,text" > "lists.csv"
  for (n = 0; n < 1000; n++) print "number,en," n "," n > "lists.csv"
  for (a = 0; a < 100; a++) print "animal,en," a ",beast" a > "lists.csv"

  print "line,character,language,delivery,text" > "script.csv"
  print "count,Owl,en,,I see {number} {animal} here!" > "script.csv"
  for (n = 0; n < 50000; n++) print "praise" n ",Owl,en,,Well done!" > "script.csv"

  print "file,status,character,language,delivery,text" > "takes.csv"
  for (n = 0; n < 1000; n++) for (a = 0; a < 100; a++) {
    status = n % 2 ? "approved" : "rejected"
    print n "-" a ".wav," status ",Owl,en,,I see " n " beast" a " here." > "takes.csv"
  }
}'

"$PROGRAM" --script script.csv --takes takes.csv --cast cast.csv --lists lists.csv --out plan > summary
diff - summary <<'END'
100,001 clips needed: 50,000 reused, 50,001 to record
  Ann: 50,001
50,000 takes unused
END
[ "$(wc -l < plan/audio-map.csv)" -eq 50001 ]
[ "$(wc -l < plan/record-ann.csv)" -eq 50002 ]
[ "$(wc -l < plan/unused-takes.csv)" -eq 50001 ]

# Half of the 100,000 files are logged, and the other half are the retakes that the list asks for.
mkdir -p audio/retakes
run_with_audio() {
  "$PROGRAM" --script script.csv --takes takes.csv --cast cast.csv --lists lists.csv --out plan \
    --audio audio "$@" > summary
}

awk -F, '$2 == "approved" { file = "audio/" $1; print "RIFF" > file; close(file) }' takes.csv
run_with_audio
awk -F, '$9 == "rejected" { file = "audio/retakes/" $8; print "RIFF" > file; close(file) }' \
  plan/record-ann.csv
run_with_audio
diff - summary <<'END'
100,001 clips needed: 100,000 reused, 1 to record
  Ann: 1
50,000 takes unused
Audio: 50,000 found, 0 missing, 0 unknown
END

# With --flat, only the map's folders go.
mv plan whole-plan
mv summary whole-summary
run_with_audio --flat
diff whole-summary summary
diff -x audio-map.csv whole-plan plan
sed 's|,retakes/|,|' whole-plan/audio-map.csv | diff - plan/audio-map.csv
