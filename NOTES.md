# Notes

## Open questions about the spec
- **Is the time limit for each file, or for all removed files together?** It's taken to be for each
  file: the sum of all the steps that remake it from kept files, run one after another. A step that
  two later steps need counts once.
- **May an upload go?** Yes, if the record has a recipe for it, as when a WAV was converted to FLAC
  and the way back is recorded too. A host that wants an upload to stay marks it `"keep": true`.
- **Does a recipe make the same file again?** The record is trusted on that, since no tool is run.
  A host must not record the reverse of a lossy conversion.

## Rules that must always hold
1. Every file that's removed can be remade from files that are kept, by recorded recipes whose tools
   are still available.
2. Remaking a removed file takes no longer than the limit, counting the steps in between.
3. A file in a live feed always stays.
4. Of files that can only be made from each other, at least one survives.
5. No file goes until its rebuilding instructions are saved, in an order that can be followed.
6. A later run never takes away what an earlier run's instructions need, unless it replaces them
   with instructions that work.
7. A file that no longer matches the record is neither removed nor relied on.
