# Notes

## Rules that must always hold
1. Every question, also after a skip, is in range and separates two readings that are still in play.
2. Readings are merged only when they agree on every input in range, avoided or not.
3. Contradictory answers, about one formula or several, are shown together. None of them wins.
4. A rule is printed only if it fits every answer, and no different reading does. That includes the
   answers about tied formulas, whose printed rules all hold under one setting that fits every answer.
5. Nothing is rounded unless a step says so, and then just as the step says.
6. Every reading that was rejected fails at least one of the printed test cases. The only exception is
   one that a tied formula's answers ruled out, and that equals the rule on every input in range.
7. Every printed rule has a test case that isn't avoided, if there's any such situation.
8. An answer that was given is never lost or changed.
9. Unless the designer says `next` or quits, `ask` leaves a formula open only when every situation
   of its own that could narrow it has been skipped.
10. If the whole sheet is filled in without contradiction, every formula is settled.
11. A question is marked exactly when its situation is avoided.

## Other rules that a user would notice

### Rulebooks and answer files
- Names are ASCII letters, digits and `_`, and have to be declared above their use. A formula may have
  the same name as a convention or an input, and `avoid` can be a name.
- Lines end with LF or CR LF. Any other line break is refused, even in a comment.
- `round` needs a way to round, and `nearest` isn't one. A condition can't mix `and` with `or`.
- Readings that come out as the very same steps count as one. An `if` whose steps come to nothing is
  left out, so its condition can't divide by zero.
- Every `avoid` line needs a value even where another line holds. Within a line, `and` and `or` stop as
  soon as the result is known, as in `if`. A named rounding is refused there even if it's just one way,
  and so is a choice with one option.
- A formula names a convention wherever the name is written, even in a `rounding` that it never uses.
  A convention that no formula names still counts toward the limit of 1,024. `maybe` can't name one.
- For the warning about a name that links nothing, each place where a name is written counts once, even
  in a `rounding` that's used twice or never. Two choices that both have a named rounding's name are
  linked to each other, and get no warning.
- Toward the limit of 500,000 ways, linked choices count once, a choice inside an option counts only
  where that option is taken, and a named rounding counts only where it's used. The first formula
  that's over the limit is refused before any formula is worked on.
- An answer that's out of range, or about a formula that the rulebook doesn't have, is refused and
  not skipped, even under `--formula`.
- A file of answers counts once, however often it's named.

### Questions
- Between situations with equal totals, the smallest is the one with fewer negative inputs, then the one
  with fewer inputs that aren't 0, and then the one whose earlier inputs are lower.
- Small questions are preferred to few questions. A formula's avoided questions come after its others.
- If an open formula has no question on the sheet, and two of its readings in play differ only where
  it's avoided, its line goes at the end, below all the questions that may settle it.
- `ask` puts the first of the sheet's present questions that hasn't been skipped, even if another
  situation is smaller. Once they all have been, it puts the smallest situation that hasn't been
  skipped in this run and separates two readings in play.
- `ask` goes through that order for the situations that aren't avoided, and only then for those that
  are. While a tied formula in this run has a question left that isn't avoided, it goes on, and comes
  back at the end if it still has to.
- `ask` saves a score that no reading in play gives only after the designer confirms it. Neither `skip`
  nor `next` rules out a reading, so a skipped question comes back in the next run. The end of input
  counts as `quit`.
- `ask` reads its `--save` file again before each question, and the other files only when it starts. If
  a correction there reopens a formula that it has passed, it comes back to that one at the end, unless
  the designer said `next` to it.

### Contradictions
- Every answer that takes part in a contradiction is shown, but not every clash: two answers that are
  already shown aren't paired again.
- A formula whose own answers clash rules out every setting, so it's also shown with any tied formula
  that rules out some. Where a formula's answers allow options only in certain combinations, those are
  listed. A formula that's contradicted only through the others is named too.
- Contradictions and open formulas are reported on standard error, and the other formulas' results
  are still printed. A contradiction's exit code wins over an open formula's.

### Rules and test cases
- Of readings that were merged, the printed rule is the one whose options were written first. An
  earlier choice counts before a later one, a named rounding counts where it's first used, and
  skipping a `maybe` is its first option. In text, the rule comes with a note that the others may
  differ outside the ranges.
- Tied formulas take their rules in the rulebook's order, also under `--formula`. Each takes its first
  reading that one setting in play gives along with the rules before it, word for word.
- An avoided situation that nobody answered is a test case only if a reading that fails there would
  pass all the cases before it.
- The warnings that a rule rests on avoided answers, or that every situation is avoided, come only from
  `rule`, and only for a formula whose rule it prints.
