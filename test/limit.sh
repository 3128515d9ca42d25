#!/bin/sh
# Runs the built program on scripts that expand to more than 1,000,000 lines, and to exactly that.
set -eu

printf 'character,language,actor\nOwl,en,Ann\n' > cast.csv
echo 'file,status,character,language,delivery,text' > takes.csv
awk 'BEGIN {
  print "list,language,item,text"
  for (n = 1; n <= 100; n++) print "n,en," n "," n
}' > lists.csv

# Takes the exit code to expect, and the text of each row.
run() {
  expected=$1
  shift
  printf '%s\n' "$@" | awk '
    BEGIN { print "line,character,language,delivery,text" }
    { print NR ",Owl,en,," $0 }' > script.csv
  code=0
  "$PROGRAM" --script script.csv --takes takes.csv --cast cast.csv --lists lists.csv --out plan \
    > summary 2> errors || code=$?
  [ "$code" -eq "$expected" ]
}

# Takes the one row that's to be refused, and the text of each row.
refuses() {
  row=$1
  shift
  run 1 "$@"
  grep -q "script.csv: row $row: .*1,000,000" errors
  [ "$(wc -l < errors)" -eq 1 ]
  diff -r last-plan plan
}

run 0 'Hello!'
cp -R plan last-plan

million='{n} plus {n#2} is {n#3}'
refuses 3 "$million" 'Hello!'
refuses 2 '{n} plus {n#2} plus {n#3} is {n#4}' 'Hello!'
refuses 2 "$(awk 'BEGIN { for (tag = 0; tag < 100000; tag++) printf "{n#%d} ", tag }')"

run 0 "$million"
grep -qx '1,000,000 clips needed: 0 reused, 1,000,000 to record' summary
[ "$(wc -l < plan/record-ann.csv)" -eq 1000001 ]
