# Notes

## Open questions about the spec
- **Should a source that's replaced before its file goes be noticed too?** It isn't, since recipes
  are trusted. If a host replaces an upload and updates the record, but leaves the old cleaned track
  and its recipe, that track is removed, even by a plan that was made before the change. To notice
  it, each recipe in the record would have to give its inputs' sizes or digests.
- **Should `plan` read a source whose digest the record has dropped?** It doesn't, so it misses a
  take of the same size, and may build on it. `steps` still warns if the file is named.

## Rules that must always hold
1. Every file that's removed can be remade from files that are kept, by recorded recipes whose tools
   are still available.
2. Remaking a removed file takes no longer than the limit, counting the steps in between.
3. A file in a live feed always stays.
4. Of files that can only be made from each other, at least one survives.
5. No file goes until its rebuilding instructions are saved, in an order that can be followed.
6. A later run never takes away what an earlier run's instructions need, unless it replaces them with
   instructions that work. The one exception is that a run can't see instructions in a folder above
   the one that it's given.
7. A file that no longer matches the record is neither removed nor relied on.
8. No new steps leave out a recorded edit.
9. Once a removed file's source has been replaced, no run hides that or builds on that file.
10. A run never takes away what an inner library's instructions need.

## Other rules that a user would notice
- The limit is for each file: the sum of all the steps that remake it from kept files, run one after
  another. A step that two later steps need counts once.
- An upload may go if the record has a way back to it, unless it's marked `"keep": true`.
- Recipes are trusted, so a host must not record the reverse of a lossy conversion.
- A file with no recipe is never removed. A recipe with no inputs doesn't count, since it describes a
  recording or an upload.
- Files that the record doesn't list are never touched. Nor are folders, even once they're empty.
- A record is refused if it has an unknown field, a path that isn't plain (`..`, `./`, a leading or
  doubled slash), or a recipe or a feed that names an unlisted file.
- Among files of one size, the one whose path sorts first is tried first.
- A listed file that's missing can be a step on the way to another. It gets a warning, unless an
  earlier run removed it and it isn't live.
- A listed path that goes through a symbolic link is neither removed nor relied on, and nor is a file
  that two listed paths lead to. A listed link that leads out of the library stops the run. A source
  in earlier instructions counts as listed for both, even once the record has dropped it.
- A later run may give a file that was removed earlier new steps, within that run's limit, which may
  be longer than the first. If it finds none, as when a tool has gone or the record has dropped the
  file, the old steps and their sources stay. `plan` warns if the file is listed and those steps no
  longer work within the limit. It's silent about a removed file that the record has dropped.
- If an edit in place is recorded for a file that has gone, saved steps that make it count as no
  longer working.
- `plan` warns of a stranded file until it's back, even if something else is at its path.
- A source only counts as changed by what was saved of it. So older instructions, which have no
  sizes, never do, and nor does a digest that the record adds or drops. A dropped one stays saved,
  even with new steps from that source, and `steps` still compares it.
- Once a removed file is back and matches the record, the next `apply` drops its instructions.
- Damaged instructions stop every command, and are never overwritten.
- `--out` only replaces an earlier plan or an empty file. It can't lead to the instructions, or to a
  path that they or the record name, even if nothing is there.
- `apply` stops if the record has changed by the time it would save the instructions, or when a
  file's turn comes.
- `apply` also stops if a source, or a file that's back, has changed by the time it would save the
  instructions, or if a file or one of its sources has changed when its turn comes.
- Before it saves the instructions, `apply` looks at each listed path and earlier source again, and
  stops if one now leads to a file that would go.
- `apply` holds an exclusive `flock` on the library's folder, and `plan` a shared one. They wait
  their turn, so a host can rule out such races by taking the lock while it publishes, as long as
  `--record` names the file that the host updates.
- Inner instructions count above an earlier source too, and through a linked folder, unless that
  leads back to the top. `apply` looks for them again before it saves, and when a file's turn comes.
  It then holds a shared `flock` on each folder above that file, so it waits for a run on one.
