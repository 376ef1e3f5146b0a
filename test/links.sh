#!/bin/sh
# A live feed's file may be a link to a derived file, which then has to stay too.
set -eu

# Makes a library in which ep1/mix.wav can be remade, and feed/mix.wav is live but not there yet.
start() {
  rm -rf audio
  mkdir -p audio/ep1 audio/feed
  printf 'upload' > audio/ep1/upload.wav
  printf 'mix' > audio/ep1/mix.wav
}

prune() {
  "$PROGRAM" plan audio --record record.json --limit 1h --out plan.json 2> err &&
    "$PROGRAM" apply audio --record record.json --plan plan.json
}

expect_feed_survives() {
  prune
  grep -q 'ep1/mix.wav.* is or has a link' err
  test "$(cat audio/feed/mix.wav audio/ep1/mix.wav)" = mixmix

  if "$PROGRAM" remake audio --record record.json > out 2> err; then exit 1; fi
  test "$(cat err)" = "can't remake feed/mix.wav: feed/mix.wav is or has a link"
}

cat > record.json <<'END'
{
  "files": {"ep1/upload.wav": {"bytes": 6}, "ep1/mix.wav": {"bytes": 3}, "feed/mix.wav": {"bytes": 3}},
  "recipes": [{"output": "ep1/mix.wav", "tool": "sox", "inputs": ["ep1/upload.wav"], "seconds": 1}],
  "available_tools": ["sox"],
  "feeds": [{"name": "main", "live": true, "files": ["feed/mix.wav"]}]
}
END

echo 'a plain copy protects nothing else'
start
cp audio/ep1/mix.wav audio/feed/mix.wav
prune
test ! -e audio/ep1/mix.wav

echo 'a symbolic link'
start
ln -s ../ep1/mix.wav audio/feed/mix.wav
expect_feed_survives

echo 'a linked folder'
start
rmdir audio/feed
ln -s ep1 audio/feed
expect_feed_survives

echo 'a hard link'
start
ln audio/ep1/mix.wav audio/feed/mix.wav
expect_feed_survives

echo 'a symbolic link that the record lists before its file'
start
ln -s ../ep1/mix.wav audio/feed/mix.wav
sed -i.bak 's|{\("ep1/upload.*\), \("feed/mix.wav": {"bytes": 3}\)}|{\2, \1}|' record.json
grep -q '"files": {"feed/mix.wav"' record.json
expect_feed_survives

echo 'a link that leaves the library, and comes back'
start
ln -s "$PWD/audio/ep1/mix.wav" outside
ln -s ../../outside audio/feed/mix.wav
if prune; then exit 1; fi
grep -q "can't be followed within the library" err
test -e audio/ep1/mix.wav
