#!/bin/sh
# Whatever is at the other end of a pipe may need the library's lock.
set -eu

mkdir audio
printf 'upload' > audio/up.wav
printf 'mix' > audio/mix.wav
cat > record.json <<'END'
{
  "files": {"up.wav": {"bytes": 6}, "mix.wav": {"bytes": 3}},
  "recipes": [{"output": "mix.wav", "tool": "sox", "inputs": ["up.wav"], "seconds": 45}],
  "available_tools": ["sox"],
  "feeds": []
}
END

pruner() { timeout 30 "$PROGRAM" "$@"; }

echo 'plan takes a record from a host that locks the library'
{ sleep 1; flock audio cat record.json; } | pruner plan audio --record /dev/stdin --limit 1h > out
grep -q '^1 file (3 B) can go' out

echo 'apply takes a plan that is made after it has started'
{
  sleep 1
  pruner plan audio --record record.json --limit 1h --out plan.json >&2
  cat plan.json
} | pruner apply audio --record record.json --plan /dev/stdin > out
grep -q '^Removed 1 file (3 B)' out

echo 'remake takes a record from a host that locks the library'
{ sleep 1; flock audio cat record.json; } | pruner remake audio --record /dev/stdin mix.wav > out
grep -q '^  1. sox: up.wav -> mix.wav (45s)$' out

# Each command below has much more to print than a pipe holds, on both of its outputs.
python3 - <<'END'
import json

numbers = range(5000)
files = {"up.wav": {"bytes": 6}}
for number in numbers:
    files[f"mix{number}.wav"] = files[f"lost{number}.wav"] = {"bytes": 3}
    with open(f"audio/mix{number}.wav", "w") as file:
        file.write("mix")
recipes = [
    {"output": f"mix{number}.wav", "tool": "sox", "inputs": ["up.wav"], "seconds": 1}
    for number in numbers
]
feeds = [{"name": "all", "live": False, "files": list(files)}]
with open("record.json", "w") as file:
    json.dump({"files": files, "recipes": recipes, "available_tools": ["sox"], "feeds": feeds}, file)
END
mkfifo pipe

expect_unlocked() { flock --wait 10 audio true || { echo 'the library is locked'; exit 1; }; }

# Runs a command that reads the pipe, and only feeds it this file once it's waiting.
feed_late() {
  file=$1
  shift
  pruner "$@" > out 2> err &
  exec 3> pipe
  expect_unlocked
  cat "$file" >&3
  exec 3>&-
  wait $!
}

# Runs a command that should end with this code, and stops reading each of its outputs in turn.
read_late() {
  expected=$1
  shift
  for stream in stdout stderr; do
    if [ $stream = stdout ]; then pruner "$@" > pipe 2> err & else pruner "$@" > out 2> pipe & fi
    exec 3< pipe
    head -c 1 <&3 > /dev/null
    expect_unlocked
    cat <&3 > /dev/null
    exec 3<&-
    wait $! && code=0 || code=$?
    test "$code" = "$expected"
  done
}

echo 'the library is free while any command waits to read a pipe, or to write to one'
read_late 0 plan audio --record record.json --limit 1h
read_late 1 plan audio --record record.json --limit 1h --out record.json
feed_late record.json plan audio --record pipe --limit 1h --out plan.json
feed_late plan.json apply audio --record record.json --plan pipe
grep -q '^Removed 5,000 files' out
feed_late record.json remake audio --record pipe mix0.wav
read_late 1 remake audio --record record.json --feed all
