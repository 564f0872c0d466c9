# Reviews

## 2027-01-08, of 4bb3d92

**No bug was found in the program.** One piece of advice in README.md was wrong, and is corrected in the
next commit. It's the first item below.

### What was tried
- 2,000 drawn games of one to four formulas, with conventions, `avoid` lines, negative ranges and
  answers that fit or clash, against a separate model that lists every version. So were 60 more, with
  over 16,384 situations in a formula. The sheet, the test cases' scores and coverage, `ask`'s questions
  with random skips, and the exit codes all agreed.
- Saving through a link, a dangling link and a hard link, to a folder, to the rulebook, to a file that
  was replaced during a question, and from 16 runs at once. No answer was lost. Answers from pipes, and
  a file that was cut short in the middle of a line.
- Keywords as names, odd numbers as replies, Unicode in quotes, ranges at the ends of 64 bits, a formula
  with no inputs, and one that's avoided everywhere.
- Size. 100 tied formulas take 2 s for the sheet, and 5 s for all 402 questions of `ask`. A million
  situations, nearly all avoided, take 0.5 s. The slowest was `rule` on 69,120 readings with a table of
  500 answers: 8 s if they fit, and 32 to 42 s to report a clash.

### For the owner to decide
These are gaps that could hurt a user, worst first. All but 4 and 5 are named in README.md, NOTES.md or
an earlier closing note.

1. **An avoided question isn't marked, and a made-up answer to it can decide real scores.**

       formula m
         input players 2..4
         input tied 1..4
         avoid tied > players
         start with 7 / {tied | min(tied, players)}, round {down | up}

   The sheet asks `players=2 tied=2`, and then the impossible `players=2 tied=3`, listing 2, 3 and 4.
   README.md said to "pick any that's listed". Pick 4 and leave the first question as `?`, and `rule`
   exits with 0 and `round up`, which the designer never chose. `ask` does the same once the real
   questions are skipped. Pick 4 and answer the first with 3, and it's a contradiction. Leave it blank,
   and there's no rule, though every real score is known. Should such readings be merged, or the
   question be marked? This is the open question in NOTES.md.
2. **`avoid` can't guard a division.** With `input players 0..4`, `avoid players = 0` and
   `start with prize / players`, the formula is refused: "divides by zero when prize=1 players=0".
   That's a likely use of `avoid`. The step has to be put under an `if`, which the rule then prints.
3. **The message about an open formula can name an impossible situation needlessly.** Let `a` have
   `n 0..1` and `avoid n = 1`, let `b` have `n 0..3`, and let both be `start with n / 2, round u`, for a
   convention `u = {down | up}`. The sheet and `ask` put only `b: n=1`, which settles both. But `rule`
   says that `a`'s smallest open question is `a: n=1 => ?`.
4. **A choice whose name links to nothing gets no warning.** `{bonsu: …}`, for the convention `bonus`, is
   a choice of its own, so the formula isn't tied and its answers can't clash with the others'. Nor does
   `{r: a | b}` follow a `rounding r = {down | up}`, though it would follow a convention `r`.
5. **`quit` at "Save it anyway? (yes/no)" counts as no**, and the same question is put again.
6. **Memory can be large under the limit.** Eight lines in `any order` with two small choices (241,920
   ways) take 1.4 GB, after a warning. A chain of 20 named roundings that each use the one before twice
   takes 671 MB before it's refused.

## 2027-01-08, of cb4e3ef

A second review, which looked where the first didn't. **No bug was found in the program.** One piece of
advice in README.md is still wrong, and this review doesn't change that file.

### A mistake in README.md
For avoided questions, it says to answer the others first, run `questions` again, "and only then pick
any score that's listed". That fails when the sheet has two avoided questions:

    formula m
      input players 2..4
      input tied 1..4
      avoid tied > players
      start with 12 / {tied | min(tied, players) | min(tied, players + 1)}

The sheet has just `players=2 tied=3`, listing 4 and 6, and `players=2 tied=4`, listing 3, 4 and 6. By the
advice, 4 and then 6 should give a rule. But no reading gives both, so `rule` rightly reports a
contradiction and exits with 1.

### What was tried
- 4,050 drawn formulas against a separate model, with nested and linked choices in steps, Xs, conditions
  and HOWs, choices over several lines, small decimals, and keywords as names. The 1,000 that divide by
  zero were refused, except seven that have an `if` with no steps, as NOTES.md allows. For the rest,
  the number of distinct readings, each question's listed scores, the test cases' scores and the answers
  shown in a clash all agreed. Each printed rule, pasted back as a formula, gave the right score everywhere.
- About 12,000 damaged copies of those rulebooks. None panicked or hung.
- The builds from before conventions (f118835) and before `avoid` (b113768). On those 3,050 formulas, all
  four commands print, save and exit just as they did. On four large rulebooks, they take about as long.
- `ask` in a terminal, with Ctrl-C, Ctrl-D, a hangup and typing ahead. Killing it 150 times, and saving
  past a limit on the file's size. No saved answer was lost or cut short, and the file kept its owner and
  permissions.
- A full or closed output, a pipe as `--save`, the program's output as its answers, UTF-16, byte-order
  marks, and scores such as `1 1/2`, `0,5` and `1?`. Nothing was misread.
- Size: 5,000 formulas, 2,000 steps, 24 yes/no inputs (21 s), and skips in eight tied formulas of a
  million situations each. Clashing sheets for seven to nine bonuses in any order took little more time
  than ones that fit. Nine take 70 to 100 s and up to 3.6 GB, after a warning. A table of 10,000 answers
  from a rule that isn't among 1,728 readings takes 28 s, against 5 s for one that fits.

### For the owner to decide
1. **A rule can come with no test cases, and no warning.** Take `input mine 0..6`, `input yours 0..6`,
   `avoid mine + yours != 5` and `start with mine - yours, halve, round down`. Six situations can come
   up, but every end of the ranges is avoided, and is dropped as the ticket asks. `rule --json` exits
   with 0 and `"tests": []`, so a test suite that reads it passes whatever the game does.
2. **`ask` only finds that the `--save` folder is missing after the first answer.** It then exits with 4,
   and shows the line that it couldn't save.
3. **If `--save` is given twice, the first is ignored** without a word. So is the first `--formula`.
