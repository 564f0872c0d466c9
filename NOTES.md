# Notes

## Open questions about the spec
SPEC.md is a short brief, so these were decided here.

- **What is the "smallest" situation?** The one whose inputs add up to the least, ignoring signs,
  with yes counted as 1. Small questions are preferred to few questions.
- **Does an answer about one formula carry over to another?** No. A designer may well round one way
  for income and another way for scoring, so assuming otherwise would be a guess.
- **May a score be a fraction?** Yes, since some games have half points. A formula whose score has to
  be whole ends with a `round` step.
- **How small is a "small input range"?** The spec gives no number, so there's no limit, only a
  warning before a large formula. A slip such as `0..999999999` therefore runs for a minute or more.
- **Should there be a limit on readings?** There's none, only the same warning, so ten or more lines
  in one `any order` can use up the memory. A limit would refuse such a formula at once.
- **What if only some readings divide by zero?** The formula is refused, with the reading and the
  situation. Dropping those readings would be a guess.
- **Does "shown together" mean every clash?** No. Each answer that takes part in one is shown with
  answers that it clashes with, but two that are already shown aren't paired again. Listing every
  clash could take far more lines than there are answers.
- **Should `--json` carry the whole rule?** It has just the steps and the test cases. The ranges, the
  meaning of each way to round and the note about merged readings are only in the text.
- **Should `skip` bring another situation?** It doesn't, so skipping the only question leaves the
  formula open. `ask` could put the next smallest one that separates the same readings.

## Rules that must always hold
1. Every question separates at least two readings that are still in play.
2. Readings are merged only when they agree on every input in range.
3. Contradictory answers are shown together, and never settled by guessing.
4. A rule is printed only if it fits every answer, and no different reading does.
5. Nothing is rounded unless a step says so, and then just as the step says.
6. Every reading that was rejected fails at least one of the printed test cases.
7. An answer that was given is never lost or changed.

## Other rules that a user would notice
- Between situations with equal totals, the one with fewer negative inputs comes first, then the one
  with fewer inputs that aren't 0, and then the one whose earlier inputs are lower.
- Of readings that were merged, the printed rule is the one whose options were written first. An
  earlier choice counts before a later one, a named rounding counts where it's first used, and
  skipping a `maybe` is its first option. In text, the rule comes with a note that the others may
  differ outside the ranges.
- Readings that come out as the very same steps count as one. An `if` whose steps come to nothing is
  left out, so its condition can't divide by zero.
- An answer that's out of range, or about a formula that the rulebook doesn't have, is refused and
  not skipped, even under `--formula`.
- Every answer that takes part in a contradiction is shown. A majority or a later answer never wins.
- Contradictions and open formulas are reported on standard error, and the other formulas' results
  are still printed. A contradiction's exit code wins over an open formula's.
- `ask` saves a score that no reading in play gives only after the designer confirms it. A skipped
  question comes back in the next run. The end of input counts as `quit`.
- A file of answers counts once, however often it's named. `ask` reads its `--save` file again before
  each question, and the other files only when it starts.
- The test cases are the answered situations, the smallest situation where each two readings differ,
  and the ends of the ranges.
- `round` needs a way to round, and `nearest` isn't one. A condition can't mix `and` with `or`.
- Names are ASCII letters, digits and `_`, and have to be declared above their use.
- Lines end with LF or CR LF. Any other line break is refused, even in a comment.
