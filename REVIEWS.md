# Reviews

## 2027-01-07, at 59a7039

**Tried,** in the built program: 6,000 made-up histories of pruning, damage and `remake`, with each
list followed on disk and compared with a separate model; sources replaced in several ways; odd
names and times; links and pipes; instructions cut short; a file rewritten while it's read; a killed
`apply`, and then two rival ones; one library inside another; long chains, a recipe with 10,000
inputs, and 350,000 files. Nothing panicked or took minutes. `--redo` kept both of its ticket's
"must hold" rules, and none of the three bugs needs it.

### Bugs, worst first

Every file below has a `sha256` in the record, unless it says otherwise.

**1. A new take at a removed file's path silently replaces the steps for what was made from the old.**
- Input: up.flac holds `fl`, up.wav `take 1` and mix.wav `mix of 1`. The recipes are up.flac ->
  up.wav (10s) and up.wav -> mix.wav (45s). `plan --limit 1h` and `apply` remove both WAVs. The host
  then writes `second take` to up.wav, records its size and digest, and drops the recipe that made
  it from up.flac. Run `remake mix.wav`, `plan`, `apply` and `steps mix.wav`.
- Right: mix.wav is reported, and keeps its steps from up.flac, as it would be reported and keep its
  steps if up.wav had never been removed. Rule 1 wants a way back to the file that was removed, and
  rule 6 only lets steps be replaced by ones that work. The host followed README.md's advice, and
  neither of its two limits applies.
- Got: `remake` lists `sox: up.wav -> mix.wav`, from the second take, with exit 0 and no warning.
  `plan` only says "The steps change for 1 file removed earlier". `apply` saves those steps and drops
  up.wav's, so nothing says any longer how the first take comes back. `steps` then gives no warning.
  If the mix comes out wrong by its digest, `--redo` lists the same step again.
- The same happens in README.md's own library, to clean.wav and mix.wav, if upload.wav is uploaded
  again. It happens to mix.wav if clean.wav is put back with a recorded edit in place.

**2. `remake` and `plan` hang if the record is piped from a command that takes the library's lock.**
- Input: any library, and
  `flock audio cat record.json | pruner remake audio --record /dev/stdin mix.wav`.
- Right: the list, at once. README.md says that both commands take the record through a pipe, and
  NOTES.md invites a host to take that lock, and says that the commands wait their turn.
- Got: no output until it was killed after 10 s, in 9 of 10 runs, and in 7 of 10 for `plan`. The
  library stays locked meanwhile. The program piped into itself hung too:
  `{ sleep .3; pruner plan audio --record record.json --limit 1h --out p.json >&2; cat p.json; } |
  pruner apply audio --record record.json --plan /dev/stdin`.

**3. `apply` removes a file whose steps can't be followed, and that `remake` then refuses.**
- Input: up.wav and mix.wav are there, and work/clean.wav is listed but missing. `work` is a regular
  file that isn't listed. The recipes are up.wav -> work/clean.wav -> mix.wav, 1s each. Run
  `plan --limit 1h`, `apply`, `steps` and `remake mix.wav`.
- Right: mix.wav stays. Its first step can't write its output unless `work` is moved, and rules 1
  and 5 want steps that can be followed.
- Got: mix.wav is removed, and `steps` gives no warning. `remake` exits with 1: "can't remake
  mix.wav: work/clean.wav would be inside work, which is a file and not a folder".

### For the owner to decide

README.md or NOTES.md names each of these gaps, or the rule behind it. Each was tried, and can hurt.

- **README.md's advice on replacing a source can lose the new take.** With recipes both ways between
  up.wav and up.flac, replace up.wav, record it, and drop up.flac's recipe, as advised. The recipe
  up.flac -> up.wav is still trusted, so `apply` removes the only copy of the new take, with no
  warning. Should the advice also be to drop the recipes that made the replaced file?
- **`--redo` can hide a replaced source.** Remove mix.wav, whose source is clean.wav, made from
  up.wav. Record a new take of both at the same sizes, with no digest for clean.wav. `remake` reports
  mix.wav as stranded. Cut clean.wav short, and `remake --redo clean.wav mix.wav` makes mix.wav from
  the new take, with exit 0. NOTES.md says that a redone source "can't differ from a dropped digest",
  but this one does, and a plain `remake` says so once it's made. Should rule 9 come first?
- **A source that had no digest can be replaced unnoticed,** by a take of the same size, even if the
  record then gives it one. `plan`, `remake` and `steps FILE` are all silent. NOTES.md has this, but
  README.md's "two limits" leave it out.
- **`--redo` refuses a second try while FILE.old is there,** as NOTES.md asks. That loses nothing,
  but leaves the host moving files by hand again.

These were settled earlier, and behave as README.md says:

- A file that's still there when its source is replaced is removed, even by an older plan.
- After a digest is dropped, `apply` removes a file that it could only remake from the new take.
  `remake` then refuses that file, and `steps FILE` gives no warning.
- After a source's whole entry is dropped, `remake` makes the removed file from another take. `apply`
  also replaces its saved steps with those, which README.md doesn't mention.
- A run on an inner folder removes a source that the outer instructions need. `remake` on the outer
  folder is then refused too, since there's a library inside it.
- The first line may round the space down: it asks for 1.2 GB where 1.249 GB is needed.

## 2027-01-07, at e21f838

The code is the same as in the review above, so its findings stand, and aren't repeated here.

**Tried,** in the built program: 3,000 made-up histories in which each file's contents show which
take it came from, with files restored from a backup, tools retired, old plans applied, and sources
replaced as README.md advises; archives of every episode, and episodes that quote the one before;
2.4 GB of instructions; a 5 GB file's digest; 5,000 fractional times; instructions that can't be
written, or are a link; a full standard output; few file handles; odd spellings of the library, the
feeds, `--limit` and `--out`; absolute and looping links; repeated keys in the record; and the named
gaps that the first review left. Nothing panicked. Permissions weren't tried, since this ran as root.

### Bugs, worst first

Every file below has a `sha256` in the record, unless it says otherwise.

**1. A stranded file that's restored from a backup is removed again, and can't come back.**
- Input: up.wav holds `take 1` and mix.wav `mix of 1`, with the recipe up.wav -> mix.wav (45s).
  `plan --limit 1h` and `apply` remove mix.wav. The host writes `second take` to up.wav and records
  it, and `plan` warns that the steps for mix.wav need up.wav, which has changed. So the host copies
  `mix of 1` back to mix.wav, whose entry in the record hasn't changed. Run `plan` and `apply` again.
- Right: mix.wav stays. The instructions still show that it came from another take of up.wav, so
  nothing that's kept can remake it (rules 1 and 9). README.md does end a stranding once the file is
  back, but doesn't say that it may then be lost. Neither of its two limits applies, and nor does its
  advice, since mix.wav wasn't there when its source was replaced.
- Got: `plan` proposes mix.wav with no warning, and `apply` removes it and saves the second take as
  its source. `steps mix.wav` and `remake mix.wav` then offer the second take, with exit 0 and no
  warning. Applying the first plan again removes it too, though that was refused before the restore.

**2. One archive of every episode makes `plan` take minutes on a large library.**
- Input: 50,000 episodes like README.md's, with no digests and no feeds. Add all.tar, the largest
  file, with one recipe (10m) whose inputs are every listen.mp3. Run `plan --limit 1000h`.
- Right: a few seconds. It takes 3 s without all.tar, and README.md gives 6 s for a larger library.
- Got: a plan after 145 s, and after 174 s in a second run. It takes 39 s with `--limit 1h`, and
  10 s with 10,000 episodes, so only very large libraries will notice.

### For the owner to decide

README.md or NOTES.md names each of these gaps, or the rule behind it. Each was tried, and can hurt.

- **A removed file's second recipe can switch it to a new take.** mix.wav can be made from clean.wav
  by sox (45s), or from up.wav by ffmpeg (5m). Remove it with `--limit 1m`. Replace up.wav, and drop
  clean.wav's recipe, as advised. Once sox is retired, `remake` makes mix.wav from the new take, and
  `apply` saves those steps over the right ones, with no warning. Unlike the first review's bug 1,
  the saved steps never named up.wav. Should the advice cover the recipes of removed files too?
- **The sha256 warning leaves out sources.** If mix.wav has a digest and up.wav has none, a hand edit
  that keeps up.wav's size goes unseen. `plan` gives no warning at all, and `apply` removes mix.wav.
- **A file with no digest counts as back by its size alone.** Remove up.wav in favor of up.flac, make
  it live, and let the decoder leave zeros of the right size. `remake` finds nothing to do, and
  `apply` then removes up.flac, the only good copy. The only sign is the usual sha256 warning.
- **An edit during `apply` is missed if it keeps the size and time,** as a tagger's may, even with a
  digest. The gap lasts from when that file is read until all the others have been. An edited mix.wav
  was removed, and so was one whose source had been edited.
- **`apply --record /dev/stdin < record.json` can remove a live file,** even if the host takes the
  lock, when the host replaces record.json while `apply` waits. Should that be refused like a pipe?
- **Older instructions never gain sizes or digests** while their steps stay the same, however often
  `apply` runs. So a later take of their source is used with no warning, even at another size.
- **A removed file that the record has dropped keeps its sources for good.** `plan` says that nothing
  can be removed, without saying why, and only editing the instructions frees them.
- **An `apply` that removes nothing still makes its folder a library.** After one slip, with
  `audio/ep1` for `audio`, runs on `audio` are refused until the empty instructions are deleted.
- **Instructions can grow very large,** since each file has all its steps. If each of 2,000 episodes
  quotes the mix before it, `--limit 1h` gives a plan of 134 MB. With 1,900 and `--limit 24h`, the
  instructions take 2.4 GB. They still read back, but `apply` needs that space before it frees any.
