# Notes

## Open questions about the spec
SPEC.md is a short brief, so these were decided here.

- **What is the "smallest" situation?** The one whose inputs add up to the least, ignoring signs,
  with yes counted as 1. Small questions are preferred to few questions.
- **Does an answer about one formula carry over to another?** No. A designer may well round one way
  for income and another way for scoring, so assuming otherwise would be a guess.
- **May a score be a fraction?** Yes, since some games have half points. A formula whose score has to
  be whole ends with a `round` step.
- **What if only some readings divide by zero?** The formula is refused, with the reading and the
  situation. Dropping those readings would be a guess.

## Rules that must always hold
1. Every question separates at least two readings that are still in play.
2. Readings are merged only when they agree on every input in range.
3. Contradictory answers are shown together, and never settled by guessing.
4. A rule is printed only if it fits every answer, and no different reading does.
5. Nothing is rounded unless a step says so, and then just as the step says.
6. Every reading that was rejected fails at least one of the printed test cases.
7. An answer that was given is never lost or changed.
