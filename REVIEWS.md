# Reviews

## 2027-01-08, of 4bb3d92

**No bug was found in the program.** One piece of advice in README.md was wrong, and is corrected in the
next commit. It's the first item below.

### What was tried
- 2,000 drawn games of one to four formulas, with conventions, `avoid` lines, negative ranges and
  answers that fit or clash, against a separate model that lists every version. So were 60 more, with
  over 16,384 situations in a formula. The sheet, the test cases' scores and coverage, `ask`'s questions
  with random skips, and the exit codes all agreed.
- Saving through a link, a dangling link and a hard link, to a folder, to the rulebook, to a file that
  was replaced during a question, and from 16 runs at once. No answer was lost. Answers from pipes, and
  a file that was cut short in the middle of a line.
- Keywords as names, odd numbers as replies, Unicode in quotes, ranges at the ends of 64 bits, a formula
  with no inputs, and one that's avoided everywhere.
- Size. 100 tied formulas take 2 s for the sheet, and 5 s for all 402 questions of `ask`. A million
  situations, nearly all avoided, take 0.5 s. The slowest was `rule` on 69,120 readings with a table of
  500 answers: 8 s if they fit, and 32 to 42 s to report a clash.

### For the owner to decide
These are gaps that could hurt a user, worst first. All but 4 and 5 are named in README.md, NOTES.md or
an earlier closing note.

1. **An avoided question isn't marked, and a made-up answer to it can decide real scores.**

       formula m
         input players 2..4
         input tied 1..4
         avoid tied > players
         start with 7 / {tied | min(tied, players)}, round {down | up}

   The sheet asks `players=2 tied=2`, and then the impossible `players=2 tied=3`, listing 2, 3 and 4.
   README.md said to "pick any that's listed". Pick 4 and leave the first question as `?`, and `rule`
   exits with 0 and `round up`, which the designer never chose. `ask` does the same once the real
   questions are skipped. Pick 4 and answer the first with 3, and it's a contradiction. Leave it blank,
   and there's no rule, though every real score is known. Should such readings be merged, or the
   question be marked? This is the open question in NOTES.md.
2. **`avoid` can't guard a division.** With `input players 0..4`, `avoid players = 0` and
   `start with prize / players`, the formula is refused: "divides by zero when prize=1 players=0".
   That's a likely use of `avoid`. The step has to be put under an `if`, which the rule then prints.
3. **The message about an open formula can name an impossible situation needlessly.** Let `a` have
   `n 0..1` and `avoid n = 1`, let `b` have `n 0..3`, and let both be `start with n / 2, round u`, for a
   convention `u = {down | up}`. The sheet and `ask` put only `b: n=1`, which settles both. But `rule`
   says that `a`'s smallest open question is `a: n=1 => ?`.
4. **A choice whose name links to nothing gets no warning.** `{bonsu: …}`, for the convention `bonus`, is
   a choice of its own, so the formula isn't tied and its answers can't clash with the others'. Nor does
   `{r: a | b}` follow a `rounding r = {down | up}`, though it would follow a convention `r`.
5. **`quit` at "Save it anyway? (yes/no)" counts as no**, and the same question is put again.
6. **Memory can be large under the limit.** Eight lines in `any order` with two small choices (241,920
   ways) take 1.4 GB, after a warning. A chain of 20 named roundings that each use the one before twice
   takes 671 MB before it's refused.
