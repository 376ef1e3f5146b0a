#!/bin/sh
# Whatever is at the other end of a pipe may need the library's lock.
set -eu

mkdir audio
printf 'upload' > audio/up.wav
printf 'mix' > audio/mix.wav
cat > record.json <<'END'
{
  "files": {"up.wav": {"bytes": 6}, "mix.wav": {"bytes": 3}},
  "recipes": [{"output": "mix.wav", "tool": "sox", "inputs": ["up.wav"], "seconds": 45}],
  "available_tools": ["sox"],
  "feeds": []
}
END

pruner() { timeout 30 "$PROGRAM" "$@"; }

echo 'plan takes a record from a host that locks the library'
{ sleep 1; flock audio cat record.json; } | pruner plan audio --record /dev/stdin --limit 1h > out
grep -q '^1 file (3 B) can go' out

echo 'apply takes a plan that is made after it has started'
{
  sleep 1
  pruner plan audio --record record.json --limit 1h --out plan.json >&2
  cat plan.json
} | pruner apply audio --record record.json --plan /dev/stdin > out
grep -q '^Removed 1 file (3 B)' out

echo 'remake takes a record from a host that locks the library'
{ sleep 1; flock audio cat record.json; } | pruner remake audio --record /dev/stdin mix.wav > out
grep -q '^  1. sox: up.wav -> mix.wav (45s)$' out
