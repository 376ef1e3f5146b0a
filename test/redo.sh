#!/bin/sh
# Redoes files on a real disk, where a name may be too long to take .old.
set -eu

mkdir audio
long=$(printf "%0$(($(getconf NAME_MAX audio) - 3))d" 0)
printf 'upload' > audio/upload.wav
printf 'm' > audio/mix.wav
printf 'm' > "audio/$long"
cat > record.json <<END
{
  "files": {"upload.wav": {"bytes": 6}, "mix.wav": {"bytes": 3}, "$long": {"bytes": 3}},
  "recipes": [
    {"output": "mix.wav", "tool": "sox", "inputs": ["upload.wav"], "seconds": 1},
    {"output": "$long", "tool": "sox", "inputs": ["upload.wav"], "seconds": 1}
  ],
  "available_tools": ["sox"],
  "feeds": []
}
END

redo() {
  "$PROGRAM" remake audio --record record.json --redo "$@" > out 2> err && code=0 || code=$?
}

echo 'a name that is too long stops only its own file, and remake renames nothing itself'
redo mix.wav "$long"
test "$code" = 1
test "$(cat err)" = "can't remake $long: $long can't be renamed, since the name $long.old is too long"
test "$(cat out)" = 'To remake 1 file (3 B) in 1s, with 3 B free:
  1. rename mix.wav -> mix.wav.old
  2. sox: upload.wav -> mix.wav (1s)'
test -e audio/mix.wav
test ! -e audio/mix.wav.old

echo 'a second redo does not write over the first try'
mv audio/mix.wav audio/mix.wav.old
printf 'mi' > audio/mix.wav
redo mix.wav
test "$code" = 1
grep -q 'mix.wav.old is already there' err
test "$(cat out)" = 'There are no steps to run.'

echo 'once the file is right, its old copy is no obstacle'
printf 'mix' > audio/mix.wav
redo mix.wav
test "$code" = 0
test "$(cat out err)" = 'There are no steps to run.'
