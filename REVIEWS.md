# Reviews

## 2027-01-07, at 59a7039

**Tried,** in the built program: 6,000 made-up histories of pruning, damage and `remake`, with each
list followed on disk and compared with a separate model; sources replaced in several ways; odd
names and times; links and pipes; instructions cut short; a file rewritten while it's read; a killed
`apply`, and then two rival ones; one library inside another; long chains, a recipe with 10,000
inputs, and 350,000 files. Nothing panicked or took minutes. `--redo` kept both of its ticket's
"must hold" rules, and none of the three bugs needs it.

### Bugs, worst first

Every file below has a `sha256` in the record, unless it says otherwise.

**1. A new take at a removed file's path silently replaces the steps for what was made from the old.**
- Input: up.flac holds `fl`, up.wav `take 1` and mix.wav `mix of 1`. The recipes are up.flac ->
  up.wav (10s) and up.wav -> mix.wav (45s). `plan --limit 1h` and `apply` remove both WAVs. The host
  then writes `second take` to up.wav, records its size and digest, and drops the recipe that made
  it from up.flac. Run `remake mix.wav`, `plan`, `apply` and `steps mix.wav`.
- Right: mix.wav is reported, and keeps its steps from up.flac, as it would be reported and keep its
  steps if up.wav had never been removed. Rule 1 wants a way back to the file that was removed, and
  rule 6 only lets steps be replaced by ones that work. The host followed README.md's advice, and
  neither of its two limits applies.
- Got: `remake` lists `sox: up.wav -> mix.wav`, from the second take, with exit 0 and no warning.
  `plan` only says "The steps change for 1 file removed earlier". `apply` saves those steps and drops
  up.wav's, so nothing says any longer how the first take comes back. `steps` then gives no warning.
  If the mix comes out wrong by its digest, `--redo` lists the same step again.
- The same happens in README.md's own library, to clean.wav and mix.wav, if upload.wav is uploaded
  again. It happens to mix.wav if clean.wav is put back with a recorded edit in place.

**2. `remake` and `plan` hang if the record is piped from a command that takes the library's lock.**
- Input: any library, and
  `flock audio cat record.json | pruner remake audio --record /dev/stdin mix.wav`.
- Right: the list, at once. README.md says that both commands take the record through a pipe, and
  NOTES.md invites a host to take that lock, and says that the commands wait their turn.
- Got: no output until it was killed after 10 s, in 9 of 10 runs, and in 7 of 10 for `plan`. The
  library stays locked meanwhile. The program piped into itself hung too:
  `{ sleep .3; pruner plan audio --record record.json --limit 1h --out p.json >&2; cat p.json; } |
  pruner apply audio --record record.json --plan /dev/stdin`.

**3. `apply` removes a file whose steps can't be followed, and that `remake` then refuses.**
- Input: up.wav and mix.wav are there, and work/clean.wav is listed but missing. `work` is a regular
  file that isn't listed. The recipes are up.wav -> work/clean.wav -> mix.wav, 1s each. Run
  `plan --limit 1h`, `apply`, `steps` and `remake mix.wav`.
- Right: mix.wav stays. Its first step can't write its output unless `work` is moved, and rules 1
  and 5 want steps that can be followed.
- Got: mix.wav is removed, and `steps` gives no warning. `remake` exits with 1: "can't remake
  mix.wav: work/clean.wav would be inside work, which is a file and not a folder".

### For the owner to decide

README.md or NOTES.md names each of these gaps, or the rule behind it. Each was tried, and can hurt.

- **README.md's advice on replacing a source can lose the new take.** With recipes both ways between
  up.wav and up.flac, replace up.wav, record it, and drop up.flac's recipe, as advised. The recipe
  up.flac -> up.wav is still trusted, so `apply` removes the only copy of the new take, with no
  warning. Should the advice also be to drop the recipes that made the replaced file?
- **`--redo` can hide a replaced source.** Remove mix.wav, whose source is clean.wav, made from
  up.wav. Record a new take of both at the same sizes, with no digest for clean.wav. `remake` reports
  mix.wav as stranded. Cut clean.wav short, and `remake --redo clean.wav mix.wav` makes mix.wav from
  the new take, with exit 0. NOTES.md says that a redone source "can't differ from a dropped digest",
  but this one does, and a plain `remake` says so once it's made. Should rule 9 come first?
- **A source that had no digest can be replaced unnoticed,** by a take of the same size, even if the
  record then gives it one. `plan`, `remake` and `steps FILE` are all silent. NOTES.md has this, but
  README.md's "two limits" leave it out.
- **`--redo` refuses a second try while FILE.old is there,** as NOTES.md asks. That loses nothing,
  but leaves the host moving files by hand again.

These were settled earlier, and behave as README.md says:

- A file that's still there when its source is replaced is removed, even by an older plan.
- After a digest is dropped, `apply` removes a file that it could only remake from the new take.
  `remake` then refuses that file, and `steps FILE` gives no warning.
- After a source's whole entry is dropped, `remake` makes the removed file from another take. `apply`
  also replaces its saved steps with those, which README.md doesn't mention.
- A run on an inner folder removes a source that the outer instructions need. `remake` on the outer
  folder is then refused too, since there's a library inside it.
- The first line may round the space down: it asks for 1.2 GB where 1.249 GB is needed.
