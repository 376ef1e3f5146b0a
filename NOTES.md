# Notes

## Open questions about the spec
- **May `--redo` rename the old take that a held file was made from?** A held file keeps its sources,
  so that take is reported, as a stranded file's is.
- **Should a new take of a file on the way stay, as a stranded file's sources do?** The saved steps
  don't need it, and recipes are trusted, so it may go if the record still has a recipe for it.
- **Is a folder blocked if the record also lists a missing file by its name?** `remake` only finds it
  so if the same list might make that file. Some list might, so `plan` and `apply` always do.

## Rules that must always hold
1. Every file that's removed can be remade from files that are kept, by recorded recipes whose tools
   are still available.
2. Remaking a removed file takes no longer than the limit, counting the steps in between.
3. A file in a live feed always stays, unless it's renamed and made again under rule 13.
4. Of files that can only be made from each other, at least one survives.
5. No file goes until its rebuilding instructions are saved, in an order that can be followed in the
   library as `apply` leaves it.
6. A later run never takes away what an earlier run's instructions need, unless it replaces them with
   instructions that work. The one exception is that a run can't see instructions in a folder above
   the one that it's given.
7. A file that no longer matches the record is neither removed nor relied on.
8. No new steps leave out a recorded edit.
9. Once the record shows that a removed file's source, or a file that its steps make on the way, has
   been replaced, no run hides that, remakes the file or builds on it while it's gone. If it's
   restored, no run removes it or drops its instructions.
10. A run never takes away what an inner library's instructions need.
11. A list from `remake` never overwrites or deletes a file that was there when it was printed.
12. A list can be followed in order, fits in the space that it gives, and brings back every wanted
    file that isn't reported.
13. A list only renames a wanted file that doesn't match the record, and then makes it again.
14. Without `--redo`, a list renames nothing, and no answer depends on what could be redone.
15. No command holds the library's lock while it waits on a pipe.

## Other rules that a user would notice
- The limit is for each file: the sum of all the steps that remake it from kept files, run one after
  another. A step that two later steps need counts once.
- An upload may go if the record has a way back to it, unless it's marked `"keep": true`.
- Recipes are trusted, so a host must not record the reverse of a lossy conversion.
- A file with no recipe is never removed. A recipe with no inputs doesn't count, since it describes a
  recording or an upload.
- Files that the record doesn't list are never touched. Nor are folders, even once they're empty.
- A record is refused if it has an unknown field, a path that isn't plain (`..`, `./`, a leading or
  doubled slash), or a recipe or a feed that names an unlisted file.
- Among files of one size, the one whose path sorts first is tried first.
- A listed file that's missing can be a step on the way to another. It gets a warning, unless an
  earlier run removed it and it isn't live.
- A listed path that goes through a symbolic link is neither removed nor relied on, and nor is a file
  that two listed paths lead to. A listed link that leads out of the library stops the run. A source
  in earlier instructions counts as listed for both, even once the record has dropped it.
- A later run may give a file that was removed earlier new steps, within that run's limit, which may
  be longer than the first. If it finds none, as when a tool has gone or the record has dropped the
  file, the old steps and their sources stay. `plan` warns if the file is listed and those steps no
  longer work within the limit. It's silent about a removed file that the record has dropped.
- If an edit in place is recorded for a file that has gone, saved steps that make it count as no
  longer working.
- `plan` warns of a stranded file until it's back, even if something else is at its path.
- A source, or a file on the way, only counts as changed by what was saved of it with those steps.
  So it never does if older instructions lack that, and nor does a digest that the record adds or
  drops. A dropped one stays saved, even with new steps through that file. `remake` still compares
  it, and so does `steps` for a source. `remake` follows links to do so, and a file that's missing
  can't differ.
- Once a removed file is back and matches the record, the next `apply` drops its instructions,
  unless it's held.
- A held file only counts as made anew by what was saved of it when it went. New steps don't change
  that, or add it to older instructions. A digest that the record adds or drops is no change.
- Damaged instructions stop every command, and are never overwritten.
- `--out` only replaces an earlier plan or an empty file. It can't lead to the instructions, or to a
  path that they or the record name, even if nothing is there.
- `apply` stops if the record has changed by the time it would save the instructions, or when a
  file's turn comes.
- `apply` also stops if a source, or a file that's back, has changed by the time it would save the
  instructions, or if a file or one of its sources has changed when its turn comes.
- At both times, it stops if something has come in the way of a missing file that the steps make.
- Before it saves the instructions, `apply` looks at each listed path and earlier source again, and
  stops if one now leads to a file that would go.
- `apply` holds an exclusive `flock` on the library's folder, and `plan` and `remake` a shared one.
  They wait their turn, so a host can rule out such races by taking the lock while it publishes, as
  long as `--record` names the file that the host updates.
- A record or a plan that isn't a regular file is read to its end before the lock is taken, so it may
  be out of date by then. A regular one that has become a pipe during that wait is refused.
- `plan` and `remake` let go of the lock before they print their warnings and results.
- Inner instructions count above an earlier source too, and through a linked folder, unless that
  leads back to the top. `apply` looks for them again before it saves, and when a file's turn comes.
  It then holds a shared `flock` on each folder above that file, so it waits for a run on one.
- `remake` takes `--feed` more than once. A feed with no files is a match, and wants nothing.
- `remake` takes wanted files in order of path, each after the steps for its inputs, in the recipe's
  order. Files that are deleted after the same step go in order of path.
- Saved steps are tried whenever just one wanted file gets steps, and used only if they're quicker.
  Those whose files are back are left out.
- `remake` doesn't make a file if another stands where one of its folders has to be, or might be
  made there by the same list.
- For new steps, a folder is blocked by a file that stands there, even one that the plan removes. So
  it is by a missing file that the record lists there, and by the name of the instructions.
- `remake` prints no list if a wanted file, or one that the list reads or makes, has changed by the
  time it has read the digests. Nor does it if the times or sizes are too large to add up, which
  takes 36,000 years or 9 exabytes.
- With `--redo`, a wanted regular file that doesn't match the record counts as missing, so nothing is
  made from it as it is. A folder or a pipe at its path is reported as it is without `--redo`.
- FILE.old is taken if anything is there, even a dangling link. It's also taken if the record or the
  instructions name it, or a path below it, since the wrong file could pass for that one or block its
  steps. A name that's too long for the disk is reported too.
- A source that's redone can't differ from a dropped digest. One that can't be redone still can.
- `remake --redo` prints no list if FILE.old has appeared by the time it has read the digests.
- `remake` gives none of `plan`'s warnings. Its "can't remake" lines come in order of path.
