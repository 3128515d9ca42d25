#!/bin/sh
# Logs a take for each way that a link can be written, and for a second link to each of those. Just
# the ones that stay in the audio folder are reused, and nothing is said of the rest.
set -eu
here=$(pwd -P)
mkdir -p audio/en/deep audio/es audio/links audio2
for file in audio/es/a.wav audio2/a.wav a.wav; do echo RIFF > "$file"; done
ln -s audio alias
ln -s en/deep audio/down
ln -s ../.. audio/en/deep/top
ln -s .. audio/up
ln -s "$here/audio2" audio/away

printf 'character,language,actor\nOwl,en,Ann\n' > cast.csv
echo line,character,language,delivery,text > script.csv
echo file,status,character,language,delivery,text > takes.csv
count=0

# Takes the start of the lines' ids, and the links' targets.
link() {
  id=$1
  shift
  for target; do
    for via in "$target" "$((count + 1)).wav" "$here/audio/links/$((count + 1)).wav"; do
      count=$((count + 1))
      ln -s "$via" "audio/links/$count.wav"
      echo "$id$count,Owl,en,,Say $count" >> script.csv
      echo "links/$count.wav,approved,Owl,en,,Say $count" >> takes.csv
    done
  done
}

for top in .. ./../ "$here/audio" "$here/.//audio" "$here/alias"; do
  link reused "$top/es/a.wav" "$top/en/../es/a.wav" "$top/down/../../es/a.wav" \
    "$top/down/top/es/a.wav"
  link listed "$top" "$top/.." "$top/../a.wav" "$top/../nowhere" "$top/../audio/es/a.wav" \
    "$top/up/a.wav" "$top/away/a.wav" "$top/down/top/../a.wav" "$top/es/nowhere" \
    "$top/es/a.wav/" "$top/es/a.wav/b.wav"
done
link listed / /dev/null "$here/a.wav" "$here/audio2/a.wav" "$here/cast.csv"
link listed "$((count + 2)).wav"

"$PROGRAM" --script script.csv --takes takes.csv --cast cast.csv --audio "$here/alias" --out plan \
  > summary 2> errors
diff /dev/null errors
grep ^reused script.csv | cut -d, -f1 > expected
sed 1d plan/audio-map.csv | cut -d, -f1 | diff expected -
