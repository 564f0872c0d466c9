# Rulebook Rounding Questions

`rulebook` finds the smallest game situations in which readings of "halve", "double" and "round"
disagree. You list each scoring formula and mark what the rulebook leaves open. It tries every
reading in every situation, merges those that always agree, and asks the designer just about the
rest. From the answers it prints one exact rule and its test cases.

## Running it

    stet build && cp tmp/main rulebook

    ./rulebook readings examples/harbor.rules                 # lists the readings, merged
    ./rulebook questions examples/harbor.rules > sheet.txt    # writes a sheet for the designer
    ./rulebook ask examples/harbor.rules --save sheet.txt     # or asks one question at a time
    ./rulebook rule examples/harbor.rules examples/harbor.answers

Every command takes any number of answer files after the rulebook, and `--formula NAME` to work on
one formula. Giving `--formula` or `--save` twice is refused, even with the same value.

`rule --json` prints for a test suite, with yes and no as 1 and 0, and scores as text. Each `formula`
comes with its `inputs` and their ranges, its `steps`, what its `roundings` mean, how many other
readings in play it's `merged_with`, the options in play of its `conventions` if it names any, and its
`tests`.

A sheet has enough questions to settle every formula in one round. `ask` usually needs fewer, since
it chooses each one by the answers so far. The designer replaces each `?`:

    # 12. What is the score in this situation?
    #   points:    1
    #   lanterns:  2
    # It could be:
    #   3  start with points → 1, {if lanterns >= 1: double} → 2, {if lanterns >= 2: add points} → 3
    #   4  start with points → 1, {if lanterns >= 1: double} → 2, {if lanterns >= 2: double} → 4
    festival: points=1 lanterns=2 => ?

`ask` also takes three words as a reply, and saves none of them. `skip` brings another situation, for
as long as there's one that could narrow the readings. `next` leaves the formula open and goes on to
the next one, and `quit` ends the run.

A filled-in sheet is an answer file. You can add a line for any situation in range, with a score
such as `3`, `-2.5` or `7/3`. If no reading fits all the answers, the ones that clash are shown
together, and that formula gets no rule until you correct an answer or add the missing reading:

    catch: no reading gives all of these answers together:
      ann.txt:1  catch: fish=1 bonus=0 storm=no => 1  (the readings give 0 or 1)
      bob.txt:1  catch: fish=3 bonus=0 storm=no => 1  (the readings give 1 or 2)

It exits with 1 if answers contradict each other, 2 for a mistake in a file or the command line or
a formula that's refused, 3 if `rule` or `ask` leaves a formula open, and 4 if it couldn't print or
save. A closed pipe, as with `| head`, ends it quietly with 141.

## Writing a rulebook

    formula catch
      says "Score half your fish, plus your lighthouse bonus. A storm doubles your score."
      input fish 0..12 "fish in your hold"
      input bonus 0..3 "lighthouse bonus"
      input storm yes/no "there is a storm"
      rounding usual = {down | up | half_even}

      start with fish
      halve, maybe: round usual  # Is the half rounded at once, or only at the end?
      any order                  # Does the storm double the bonus too?
        add bonus
        if storm: double
      end
      round usual

Steps change a running score, which begins at 0 and is an exact fraction. Put them on separate
lines, or commas between them. Text in quotes is optional, and is shown to the designer.

| | |
|-|-|
| Steps | `start with X`, `add X`, `subtract X`, `multiply by X`, `divide by X`, `halve`, `double`, `round HOW`, `at least X`, `at most X`, `nothing`, and `if CONDITION: STEPS` for the rest of the line or option |
| X | numbers, inputs, `score`, `+ - * /`, parentheses, `halve(X)`, `double(X)`, `min(X, X)`, `max(X, X)`, `round(X, HOW)` |
| CONDITION | `storm`, `not storm`, or two Xs compared by `< <= = != >= >`. Join several with `and`, or with `or` |
| HOW | `down`, `up`, `toward_zero`, `away_from_zero`; to the nearest by `half_up`, `half_down`, `half_away` or `half_even`; or `exact`, which keeps the fraction. `down` takes -2.5 to -3 |

Mark what's uncertain like this:

| Write | It means |
|-|-|
| `{a \| b \| c}` | One of these. The options may be steps, Xs or HOWs |
| `{name: a \| b}` | The same, but all choices with this name take the option in the same position |
| `?` as a HOW | Any of the eight ways to round |
| `rounding name = HOW` | One way to round, which is the same wherever the name is used |
| `maybe: STEPS` | The rest of the line or option happens, or doesn't |
| `any order` … `end` | The lines between happen in some order |

A misspelled name would link nothing. So every command warns on standard error, with the file and the
line, of each choice in the rulebook whose name is neither a convention's nor written on another choice
in its formula. Sharing a named rounding's name doesn't link a choice. The same slip made twice in one
formula goes unnoticed, as those two choices are then linked to each other.

A formula is refused if its choices and orders can be taken in more than 500,000 ways, as ten lines in
one `any order` can. Ways that come out as the same steps each count. To get under the limit, put
fewer lines in an `any order`, settle some choices, or link them with a name. Under `--formula`, only
that formula and those tied to it count.

The time grows with readings times situations: 1,920 readings in 10,000 situations take about three
seconds. Ranges have no limit, but you get a warning first if a formula is much larger than that.
Memory grows with the readings and not the situations: nine lines in `any order` make 362,880
readings, and take nearly 2 GB. If memory runs out, it exits with 102 or the system kills it. A
`skip` may search the ranges again, which can take as long as it did to find the first question.

## Situations that can't come up

    formula majority
      input players 2..4
      input tied 1..4
      input prize 6..9
      avoid tied > players
      start with prize / tied, round {down | up | half_up}

An `avoid` line has a CONDITION, and stands alone, below the inputs that it uses and outside any
`any order`. A situation is *avoided* if any of its formula's lines holds. The sheet, `ask`, the message
about an open formula and the test cases then take the smallest situation that isn't avoided, and an
avoided end of the ranges isn't tested. An answer about an avoided situation still counts, and is a
test case. The printed rule doesn't mention `avoid`, and holds for the whole of the ranges.

If that leaves a rule no test case that isn't avoided, the smallest situation that isn't is added as its
last, with `smallest situation` as its why. If every situation is avoided, nothing is added, and `rule`
warns of that on standard error.

Readings that differ only in avoided situations are still different, and one of those is used as a
last resort:

- The sheet has one if no other situation, in any tied formula, tells two versions apart.
- `ask` puts one when every other that would help, in the formula or a tied one, has been skipped or
  set aside by `next`. Under `--formula`, it and the sheet look at that formula alone.
- A test case has one if a rejected reading would pass without it.

On the sheet, in `ask` and in the message about an open formula, an avoided question is marked:

    This can't come up in play, but an answer here counts like any other.

A made-up score can clash with the real answers, or decide a real question that was left open. So leave
the marked questions blank at first, and go on like this:

1. Run `questions` with all the answers so far, and without `--formula`.
2. If any question isn't marked, have the designer answer just those, and go back to 1.
3. Otherwise give just one marked question any score that it lists, and go back to 1. Scores that are
   listed for two questions on one sheet can clash.

Once the sheet has no questions, every formula is settled, and no made-up score has decided a real one.

`rule` warns on standard error if a rule that it prints rests on answers about avoided situations. That
is, without every formula's answers of that kind, two of its readings in play would differ in a
situation that isn't avoided. The warning has the smallest such situation, and changes neither the
output nor the exit code:

    m: this rule rests on answers about avoided situations. Without them, the smallest open question is:
      m: players=2 tied=2 => ?

The condition can't use `score`, a choice, a `?`, a named rounding or a convention. It needs a value
everywhere in range, or the formula is refused. So does every reading, even where it's avoided.

## Conventions for the whole game

    convention usual = {down | up | toward_zero}
    convention bonus = {before | after}

    formula income
      input coins 0..5
      start with coins, halve, round usual

    formula harvest
      input grain 0..3
      start with grain
      {bonus: add 1, halve | halve, add 1}, round usual

Conventions go above the first formula. The options are different words, and `?` lists the eight ways
to round, in the order above. In any formula, `{NAME: x | y}` takes the position of NAME's option, and
if every option is a way to round or `exact`, NAME can stand as a HOW. The conventions' numbers of
options may multiply to at most 1,024. A formula can't use a convention's name for an input or a
named rounding.

Formulas are *tied* if they name the same convention, or are both tied to a third. A *setting* takes
one option for each of their conventions, and is in play if each of them has a reading under it that
fits its own answers. A reading is in play if it fits its formula's answers and a setting in play
gives it, so an answer can settle another formula, earlier or later. A rule has a line for each
convention that its formula names, such as ``The convention `usual` is down or toward_zero.``

A *version* is a setting in play, with a fitting reading that it gives for each tied formula. For each
two versions, the sheet asks only in the first formula where their scores differ, counting avoided
situations only if they differ in no other. An open formula that's left with no question gets the line
`# NAME: the questions above will settle it.` `ask`, the sheet under `--formula`, and the message about
an open formula choose from all of its readings in play.

If no setting is in play, none of the tied formulas gets a rule. Each one's own clashes are shown, and
if several of them rule out some setting, so are all of their answers:

    income, harvest: no setting of the conventions fits all of these answers together:
      The answers about income allow `usual` to be down or toward_zero:
        ann.txt:1  income: coins=1 => 0
      The answers about harvest allow `usual` to be up, and `bonus` to be after:
        bob.txt:1  harvest: grain=1 => 2

`--formula` prints and asks about one formula. Answers about those tied to it count, their clashes are
shown, and if one of them is refused, so is the run. Twenty tied formulas, each with 256 readings and
1,000 situations, take about a second.

## What's proved and what's tested

The proofs cover the reasoning in the middle. What goes into it is only tested: reading the files,
listing and scoring the readings, and finding which situations are avoided, which formulas are tied and
which settings give a reading. So is each command's part in passing these on, and printing the results.

Below, one situation is *better* than another if its inputs add up to less, ignoring signs. But any that
isn't avoided is better than any that is.

These are proved of the readings and the answers:

- Every situation in range is tried. Readings are merged exactly when they agree in all of them, and no
  reading in play is left out.
- A reading with no score somewhere in range is always found, and so is an `avoid` line with no value.
  Neither is ever reported falsely.
- A formula's own answers are just those that name it.
- A setting is in play exactly when each tied formula has a reading under it that fits its own answers.
- A reading is in play exactly when it fits its formula's answers and a setting in play gives it.
  Without conventions, it only has to fit them.
- Every record of where a formula stands, however it's made, merges just the readings in play that
  always agree, and is open exactly when two of them differ.

These are proved of the questions:

- Every question, also after a skip, is in range, hasn't been answered, and separates two readings
  that are in play when it's chosen.
- Each formula has a list of questions, best first. For each two readings in play that differ, it has a
  best situation that tells them apart. It has an avoided one only for two that differ in no other.
- The sheet's questions come from those lists, and are enough: two versions that give the same scores
  for all of them agree in every tied formula, on every input in range.
- `ask` takes the first on the list that wasn't skipped, or else a best of the other situations that
  would help. It passes over an avoided one until the formula has no other left that would help.
- That a tied formula's question is preferred to an avoided one, on the sheet and in `ask`, is only
  tested.
- `ask` ends only when each formula has no question left or was set aside, unless there's a `quit`, the
  input ends or there's an error.

These are proved of contradictions:

- A formula counts as contradicted exactly when no setting is in play, and then so do all that are tied
  to it. A clash across formulas names exactly those whose answers rule out some setting.
- A conflict is found among a formula's own answers exactly when no reading fits them all.
- A conflict is either all the answers about a situation that was given two scores, or answers that no
  reading fits, with none to spare. Every answer that belongs to such a set is in some conflict.

These are proved of the rule and its test cases:

- A formula gets a rule only if it has readings in play, and they all agree on every input in range.
  The rule is one of them, and one setting in play gives all the rules of tied formulas.
- The rule passes its test cases, and every reading that differs from it in range fails one.
- Every answered situation is a test case. The other cases are in range, and one is avoided only if it
  fails a reading that differs from the rule in avoided situations alone.
- If any situation in range isn't avoided, a rule has a test case that isn't. A formula counts as
  avoided everywhere exactly when there's no such situation.
- The search behind the warning about avoided answers finds a best situation that isn't avoided and
  where two readings in play differ, whenever there is one. That it's run without those answers, for
  each rule that needs it, is only tested.

These are proved of the arithmetic, and of saving:

- Two scores count as the same exactly when their values are equal. The six comparisons, `min` and
  `max` go by value too.
- Each way of rounding does what its name says. A sum, difference, product or quotient is exact, and
  is refused only for a division by zero, or if its lowest terms don't fit in 64 bits.
- Only `ask`'s code for saving can change a file, and it saves an answer only after a reply that's a
  score. The text that it makes is all that the file held, and then one more line. That every score is
  saved, and that the line has the right situation and score, is only tested.

The proofs stop there, and say nothing about a run that panics or runs out of memory.

These are only tested, mostly on drawn rulebooks, against a plain model that shares no code with the
program. The draws have every kind of step, and linked and nested choices in steps, Xs, conditions and
HOWs. Each has from none to seven inputs, any of which may be yes/no, and at most 128 situations and 64
readings.

- Reading a rulebook, listing all of its readings, and carrying out a reading's steps.
- Which situations are avoided, in the half of the draws that have `avoid` lines, and that the test
  cases have just the answers, questions, ends of the ranges and smallest situation that they should.
- That a question is marked exactly when it's avoided.
- That there's a warning for just the names that link nothing, and the formulas avoided everywhere.
- Counting the ways that a formula can be taken, for the limit, also through long chains of named
  roundings.
- That the printed words give the same scores as the settled rule, in text and in JSON. A separate
  reader works them out from the output, along with the test cases and the listed readings.
- That the JSON has the same ranges, ways to round and number of merged readings as the text.
- That the sheet and `ask` put the questions that were chosen, and the order between equal totals.
- That `ask` keeps track of just the situations that were skipped, and rules out no reading for them.
- That a large range, which is searched a half at a time, gives the same questions in a tie.
- That the conflicts are printed whole, against a search of every subset of the answers.

These are tested on drawn games of two to five formulas and three conventions, against a model that
lists every setting and version, or for the first two, on drawn rulebooks:

- Which formulas are tied, and which settings give each reading.
- That a formula alone has the same readings with a convention as with a choice of its own.
- That the sheet has just the smallest situation for each two versions, where they first differ, and
  an avoided one only if they differ in no other.
- That `ask` puts off an avoided question while a tied formula has one that isn't.
- That `rule` warns of just the rules that rest on avoided answers, with the smallest situation.
- That the advice on marked questions settles every formula, with no clash and no such warning.
- That the commands print what was chosen, also under `--formula`: the readings, the questions, the
  rules, the options in play, and the answers in a clash with the options that they allow.

These are tested on chosen cases:

- Reading answer files, the messages for mistakes, the rest of the text, and the exit codes.
- That `ask` keeps the whole file when it saves, and loses no saved answer to a crash, a failing disk
  or a second run.
- That only `next` sets a formula aside, that it goes on to the next one, and that `ask` comes back to
  one that a correction reopens.
- That a million situations take little memory, also after a skip, and 100,000 answers take little time.
- That a million situations, most of them avoided, take little time.
- That twenty tied formulas with 1,024 settings take little time.
- That every command refuses a formula that's over the limit, quickly and in little memory.
- That a chain of 60 named roundings takes little time and memory, whether or not it's used.

Division by zero, and a number that outgrows 64 bits, are checked at run time. The formula is then
refused, with the reading or the `avoid` line, and the situation.
