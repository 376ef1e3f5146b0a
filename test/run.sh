#!/bin/sh
# Takes one episode through the built program, $PROGRAM, on a real disk.
set -eu

mkdir -p audio/ep1
printf 'upload' > audio/ep1/upload.wav
printf 'mix' > audio/ep1/mix.wav
printf 'mp3' > audio/ep1/listen.mp3
cat > record.json <<'END'
{
  "files": {
    "ep1/upload.wav": {"bytes": 6},
    "ep1/mix.wav": {"bytes": 3},
    "ep1/listen.mp3": {"bytes": 3}
  },
  "recipes": [
    {"output": "ep1/mix.wav", "tool": "sox", "inputs": ["ep1/upload.wav"], "seconds": 40},
    {"output": "ep1/listen.mp3", "tool": "lame", "inputs": ["ep1/mix.wav"], "seconds": 20}
  ],
  "available_tools": ["sox", "lame"],
  "feeds": [{"name": "main", "live": true, "files": ["ep1/listen.mp3"]}]
}
END

"$PROGRAM" plan audio --record record.json --limit 1m --out plan.json > out
grep -q '^1 file (3 B) can go' out
test -e audio/ep1/mix.wav

"$PROGRAM" apply audio --record record.json --plan plan.json
test "$(ls audio/ep1 | tr '\n' ' ')" = 'listen.mp3 upload.wav '
grep -q '"ep1/mix.wav"' audio/rebuild-instructions.json

echo 'remake takes a record through a pipe, and changes nothing'
cat record.json | "$PROGRAM" remake audio --record /dev/stdin ep1/ > out
grep -q '^  1. sox: ep1/upload.wav -> ep1/mix.wav (40s)$' out
test ! -e audio/ep1/mix.wav

echo 'plan takes a record through a pipe'
printf 'mix' > audio/ep1/mix.wav
rm audio/rebuild-instructions.json
cat record.json | "$PROGRAM" plan audio --record /dev/stdin --limit 1m > out
grep -q '^1 file (3 B) can go' out

echo 'apply does not, and does not wait for a writer'
mkfifo pipe
for record in /dev/stdin pipe /dev/null; do
  cat record.json | "$PROGRAM" apply audio --record $record --plan plan.json > out 2> err &&
    code=0 || code=$?
  test "$code" = 1
  grep -q 'regular file' err
  test ! -s out
  test -e audio/ep1/mix.wav
  test ! -e audio/rebuild-instructions.json
done

echo 'a link to the record will do'
ln -s record.json current.json
"$PROGRAM" apply audio --record current.json --plan plan.json
test ! -e audio/ep1/mix.wav

if [ -e /dev/full ]; then
  echo 'steps that could not be printed are a failure'
  "$PROGRAM" steps audio > /dev/full 2> err && code=0 || code=$?
  test "$code" = 1
  grep -q 'output was lost' err

  "$PROGRAM" remake audio --record record.json > /dev/full 2> err && code=0 || code=$?
  test "$code" = 1
  grep -q 'output was lost' err
fi
