# Notes

## Rules that must always hold
1. Every file that's removed can be remade from files that are kept, by recorded recipes whose tools
   are still available. So of files that can only be made from each other, at least one survives.
2. Remaking a removed file takes no longer than the limit, counting the steps in between.
3. A file in a live feed always stays, unless it's renamed and made again under rule 9.
4. No file goes until its rebuilding instructions are saved, in an order that can be followed in the
   library as `apply` leaves it.
5. A run never takes away what an inner library's instructions need. Nor does it take what an earlier
   run's need, unless it replaces them with instructions that work. The one exception is that a run
   can't see instructions in a folder above the one that it's given.
6. A file that no longer matches the record is neither removed nor relied on.
7. No new steps leave out a recorded edit.
8. Once the record shows that a removed file's source, or a file that its steps make on the way, has
   been replaced, no run hides that, remakes the file or builds on it while it's gone. If it's
   restored, no run removes it or drops its instructions.
9. A list from `remake` never overwrites or deletes a file that was there when it was printed. It
   only renames a wanted file that doesn't match the record, with `--redo`, and then makes it again.
10. A list can be followed in order, fits in the space that it gives, and brings back every wanted
    file that isn't reported.
11. No command holds the library's lock while it waits on a pipe. The one exception is the line that
    `apply` prints under the lock once it has waited 10 seconds for a run on an inner folder, which
    has to wait if standard error is a full pipe.

## Other rules that a user would notice

### The record
- A record is refused if it has an unknown field, a path that isn't plain (`..`, `./`, a leading or
  doubled slash), or a recipe or a feed that names an unlisted file.
- Any file with a way back may go, even an upload. A recipe with no inputs is no way back, since it
  describes a recording or an upload.
- Files that the record doesn't list are never touched. Nor are folders, even once they're empty.
- A listed path that goes through a symbolic link is neither removed nor relied on, and nor is a file
  that two listed paths lead to.
- A source in earlier instructions counts as listed, even once the record has dropped it, for links
  and for inner libraries. An inner library counts through a linked folder too, unless that leads
  back to the top.

### Plans
- A file's time is that of its steps, run one after another. A step that two later steps need counts
  once.
- Among files of one size, the one whose path sorts first is tried first.
- A listed file that's missing can be a step on the way to another. It gets a warning, unless an
  earlier run removed it and it isn't live.
- No step may need a blocked folder, so a file then gets another way, or stays, or is reported.
- For `plan` and `apply`, a folder is blocked by a file that stands there, even one that the plan
  removes, by a missing file that the record lists there, and by the name of the instructions. For
  `remake`, a missing file only blocks it if the same list might make that file.
- `--out` only replaces an earlier plan or an empty file. It can't lead to the instructions, or to a
  path that they or the record name, even if nothing is there.

### Files that were removed earlier
- A later run may give such a file new steps, within that run's limit, which may be longer than the
  first. If it finds none, the old steps and their sources stay. `plan` warns if the file is listed
  and those steps no longer work within the limit, as when a tool has gone or they'd leave out an
  edit in place. It's silent about a removed file that the record has dropped.
- Once a removed file is back and matches the record, the next `apply` drops its instructions,
  unless it's held.
- Damaged instructions stop every command, and are never overwritten.

### New takes
- `plan` warns of a stranded file until it's back, even if something else is at its path.
- A digest that the record adds or drops is no change, whether to a source, a file on the way or a
  held file.
- A dropped digest stays saved, even with new steps through that file. `remake` follows links to
  compare it, for a file on the way too, and a file that's missing can't differ.
- New steps don't change what was saved of the removed file itself, or add it to older instructions.
- A new take of a file on the way may go if the record still has a recipe for it, since the saved
  steps don't need it.
- `--redo` doesn't rename the old take that a stranded or held file's steps need, but reports it. To
  tell, it may compare the digest of that file too.

### Changes during a run
- `apply` holds an exclusive `flock` on the library's folder, and `plan` and `remake` a shared one.
  They wait their turn, so a host can rule out races by taking the lock while it publishes, as long
  as `--record` names the file that the host updates.
- When a file's turn comes, `apply` also holds a shared `flock` on each folder above that file, so it
  waits for a run on one.
- `plan` and `remake` take the record through a pipe, and `apply` takes the plan through one, but
  refuses a record that isn't a regular file. A pipe is read to its end before the lock is taken, so
  it may be out of date by then. A regular file that has become a pipe during that wait is refused.
- `plan` and `remake` let go of the lock before they print their warnings and results.
- `remake` prints no list if a wanted file, or one that the list reads, has changed by the time it
  has read the digests.

### Lists
- `remake` takes files and any number of feeds together, live or not. A name that matches nothing is
  refused, but a feed with no files is a match, and wants nothing.
- A wanted file that's there and matches the record needs no steps. A missing one is made from what's
  there now, however long that takes. One that has no way back, or is changed or linked, is reported
  with the tool or the file at fault, and the others still get their steps.
- Digests are only compared for wanted files, and those that a missing one could be made from.
- A made file stays if it's wanted, live or marked `keep`. Any other is deleted after the last step
  that reads it. A list has no step that makes a missing folder.
- The first line gives the number and size of the made files that stay, the time of all the steps,
  and the most space that made files take at once. The totals don't count FILE.old.
- `remake` takes wanted files in order of path, each after the steps for its inputs, in the recipe's
  order. Files that are deleted after the same step go in order of path, and so do the "can't remake"
  lines. It gives none of `plan`'s warnings.
- Ways are chosen as `plan` chooses them. Saved steps are tried too whenever just one wanted file
  gets steps, and used only if they're quicker. Those whose files are back are left out. So only a
  list with steps for several wanted files may be slower than saved steps that still work.
- `remake` prints no list if the times or sizes are too large to add up, which takes 36,000 years or
  9 exabytes.
- With `--redo`, a wanted regular file that doesn't match the record counts as missing, even if it's
  live. It's renamed straight before the step that makes it, and later steps may use the new file.
  It's reported instead if it has no way back, was edited in place or is stranded, or if FILE.old is
  taken. A link, a folder, a pipe or a changed file that isn't wanted is never renamed.
- FILE.old is taken if anything is there, even a dangling link. It's also taken if the record or the
  instructions name it, or a path below it, since the wrong file could pass for that one or block its
  steps. A name that's too long for the disk is reported too.
- A wanted source that can't be redone still strands a file, if it differs from a dropped digest.
