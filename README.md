# Rulebook Rounding Questions

A board game's rulebook often says "halve" or "double" without saying how to round, or which bonus comes
first. `rulebook` is a command for the developer who has to turn such words into code. You write down
each scoring formula, and mark what the words leave open. It finds the smallest game situations in which
the readings disagree, for you to ask the game's designer about. From the answers, it prints one exact
rule and its test cases.

## A first example

The file examples/income.rules has one formula. Its braces list three ways to round, so it has three
*readings*. A *situation* is a value for each input, such as `fish=2`.

    formula income
      says "Take a third of your fish as coins."
      input fish 0..9
      start with fish / 3, round {down | up | half_up}

Build the program, and have it write a sheet of questions:

    stet build && cp tmp/main rulebook
    ./rulebook questions examples/income.rules > sheet.txt

The file sheet.txt now holds this:

    # Replace the ? after each => with the score, even if it isn't listed, or leave it if unsure.

    # income: 3 distinct readings are in play.
    # The rulebook says: "Take a third of your fish as coins."

    # 1. What is the score in this situation?
    #   fish:  1
    # It could be:
    #   0  start with fish / 3 → 1/3, round down → 0
    #   1  start with fish / 3 → 1/3, round up → 1
    income: fish=1 => ?

    # 2. What is the score in this situation?
    #   fish:  2
    # It could be:
    #   0  start with fish / 3 → 2/3, round down → 0
    #   1  start with fish / 3 → 2/3, round up → 1
    income: fish=2 => ?

The designer replaces each `?` in sheet.txt with a score. Say that the two lines become these:

    income: fish=1 => 0
    income: fish=2 => 1

Now pass the same file back:

    ./rulebook rule examples/income.rules sheet.txt

Only one reading fits both answers, so it's printed as the rule:

    income, for fish 0..9
      The score begins at 0, and keeps its exact fraction unless a step rounds it.
        1. start with fish / 3
        2. round half_up
      `half_up` rounds a number to the nearest whole number, and a half to the one above.

      Test cases:
        fish  score  why
           1      0  answered at sheet.txt:11
           2      1  answered at sheet.txt:18
           0      0  ends of the ranges
           9      3  ends of the ranges

There's a larger game in examples/harbor.rules, and its answers are in examples/harbor.answers.

## The commands

| Command | What it does |
|-|-|
| `readings RULEBOOK` | Lists the readings that are *in play*, which are those that fit the answers so far. It merges any that agree on every input in range |
| `questions RULEBOOK` | Prints a sheet, which has enough questions to settle every formula in one round |
| `ask RULEBOOK --save FILE` | Puts one question at a time, and adds each answer to FILE. It usually needs fewer questions than a sheet, since it chooses each one by the answers so far |
| `rule RULEBOOK` | Prints the rule and the test cases of each formula that's settled, and a question about each that's still open |

Every command takes any number of answer files after the rulebook, and `--formula NAME` to work on
one formula. Giving `--formula` or `--save` twice is refused, even with the same value.

The *smallest* situation is the one whose inputs add up to the least, ignoring signs, with yes counted
as 1. A rule's test cases are the situations that were answered, the smallest one where each two readings
differ, and the ends of the ranges.

`rule --json` prints for a test suite, with yes and no as 1 and 0, and scores as text. Each `formula`
comes with its `inputs` and their ranges, its `steps`, what its `roundings` mean, how many other
readings in play it's `merged_with`, the options in play of its `conventions` if it names any, and its
`tests`.

Besides a score, `ask` takes three words as a reply, and saves none of them. `skip` brings another
situation, for as long as there's one that could narrow the readings. `next` leaves the formula open and
goes on to the next one, and `quit` ends the run.

A filled-in sheet is an answer file. You can add a line for any situation in range, with a score
such as `3`, `-2.5` or `7/3`. If no reading fits all the answers, the ones that clash are shown
together, and that formula gets no rule until you correct an answer or add the missing reading:

    catch: no reading gives all of these answers together:
      ann.txt:1  catch: fish=1 bonus=0 storm=no => 1  (the readings give 0 or 1)
      bob.txt:1  catch: fish=3 bonus=0 storm=no => 1  (the readings give 1 or 2)

A command exits with 1 if answers contradict each other, 2 for a mistake in a file or the command line or
a formula that's refused, 3 if `rule` or `ask` leaves a formula open, and 4 if it couldn't print or
save. A closed pipe, as with `| head`, ends it quietly with 141.

## Writing a rulebook

    formula catch
      says "Score half your fish, plus your lighthouse bonus. A storm doubles your score."
      input fish 0..12 "fish in your hold"
      input bonus 0..3 "lighthouse bonus"
      input storm yes/no "there is a storm"
      rounding usual = {down | up | half_even}

      start with fish
      halve, maybe: round usual  # Is the half rounded at once, or only at the end?
      any order                  # Does the storm double the bonus too?
        add bonus
        if storm: double
      end
      round usual

Steps change a running score, which begins at 0 and is an exact fraction. So a formula whose score has
to be whole ends with a `round` step. Put the steps on separate lines, or put commas between them. Text
in quotes is optional, and is shown to the designer.

| | |
|-|-|
| Steps | `start with X`, `add X`, `subtract X`, `multiply by X`, `divide by X`, `halve`, `double`, `round HOW`, `at least X`, `at most X`, `nothing`, and `if CONDITION: STEPS` for the rest of the line or option |
| X | numbers, inputs, `score`, `+ - * /`, parentheses, `halve(X)`, `double(X)`, `min(X, X)`, `max(X, X)`, `round(X, HOW)` |
| CONDITION | `storm`, `not storm`, or two Xs compared by `< <= = != >= >`. Join several with `and`, or with `or` |
| HOW | `down`, `up`, `toward_zero`, `away_from_zero`; to the nearest by `half_up`, `half_down`, `half_away` or `half_even`; or `exact`, which keeps the fraction. `down` takes -2.5 to -3 |

Mark what's uncertain like this:

| Write | It means |
|-|-|
| `{a \| b \| c}` | One of these. The options may be steps, Xs or HOWs |
| `{name: a \| b}` | The same, but all choices with this name take the option in the same position |
| `?` as a HOW | Any of the eight ways to round |
| `rounding name = HOW` | One way to round, which is the same wherever the name is used |
| `maybe: STEPS` | The rest of the line or option happens, or doesn't |
| `any order` … `end` | The lines between happen in some order |

A misspelled name would link nothing. So every command warns on standard error, with the file and the
line, of each choice in the rulebook whose name is neither a convention's nor written on another choice
in its formula. Sharing a named rounding's name doesn't link a choice. The same slip made twice in one
formula goes unnoticed, as those two choices are then linked to each other.

## Limits

A formula is refused if any of its readings divides by zero, or needs a number that doesn't fit in 64
bits, anywhere in range. The message names the reading and the situation.

It's also refused if its choices and orders can be taken in more than 500,000 ways, as ten lines in
one `any order` can. Ways that come out as the same steps each count. To get under the limit, put
fewer lines in an `any order`, settle some choices, or link them with a name. Under `--formula`, only
that formula and those tied to it count.

The time grows with readings times situations: 1,920 readings in 10,000 situations take about three
seconds. Ranges have no limit, but you get a warning first if a formula is much larger than that.
Memory grows with the readings and not the situations: nine lines in `any order` make 362,880
readings, and take well over 1 GB. If memory runs out, it exits with 102 or the system kills it. A
`skip` may search the ranges again, which can take as long as it did to find the first question.

## Situations that can't come up

    formula majority
      input players 2..4
      input tied 1..4
      input prize 6..9
      avoid tied > players
      start with prize / tied, round {down | up | half_up}

An `avoid` line has a CONDITION, and stands alone, below the inputs that it uses and outside any
`any order`. A situation is *avoided* if any of its formula's lines holds. The sheet, `ask`, the message
about an open formula and the test cases then take the smallest situation that isn't avoided, and an
avoided end of the ranges isn't tested. An answer about an avoided situation still counts, and is a
test case. The printed rule doesn't mention `avoid`, and holds for the whole of the ranges.

If that leaves a rule no test case that isn't avoided, the smallest situation that isn't is added as its
last, with `smallest situation` as its why. If every situation is avoided, nothing is added, and `rule`
warns of that on standard error.

Readings that differ only in avoided situations are still different, and one of those is used as a
last resort:

- The sheet has one if no other situation, in any tied formula, tells two versions apart.
- `ask` puts one when every other that would help, in the formula or a tied one, has been skipped or
  set aside by `next`. Under `--formula`, it and the sheet look at that formula alone.
- A test case has one if a rejected reading would pass without it.

On the sheet, in `ask` and in the message about an open formula, an avoided question is marked:

    This can't come up in play, but an answer here counts like any other.

A made-up score can clash with the other answers, or decide an unmarked question that was left open. So
leave the marked questions blank at first, and go on like this:

1. Run `questions` with all the answers so far, and without `--formula`.
2. If any question isn't marked, have the designer answer just those, and go back to 1.
3. Otherwise give just one marked question any score that it lists, and go back to 1. Scores that are
   listed for two questions on one sheet can clash.

Once the sheet has no questions, every formula is settled, and no made-up score has decided the
score in a situation that can come up.

`rule` warns on standard error if a rule that it prints rests on answers about avoided situations. That
is, without every formula's answers of that kind, two of its readings in play would differ in a
situation that isn't avoided. The warning has the smallest such situation, and changes neither the
output nor the exit code:

    m: this rule rests on answers about avoided situations. Without them, the smallest open question is:
      m: players=2 tied=2 => ?

The condition can't use `score`, a choice, a `?`, a named rounding or a convention. It needs a value
everywhere in range, or the formula is refused. So does every reading, even where it's avoided.

## Conventions for the whole game

    convention usual = {down | up | toward_zero}
    convention bonus = {before | after}

    formula income
      input coins 0..5
      start with coins, halve, round usual

    formula harvest
      input grain 0..3
      start with grain
      {bonus: add 1, halve | halve, add 1}, round usual

Conventions go above the first formula. The options are different words, and `?` lists the eight ways
to round, in the order above. In any formula, `{NAME: x | y}` takes the position of NAME's option, and
if every option is a way to round or `exact`, NAME can stand as a HOW. The conventions' numbers of
options may multiply to at most 1,024. A formula can't use a convention's name for an input or a
named rounding.

Formulas are *tied* if they name the same convention, or are both tied to a third. A *setting* takes
one option for each of their conventions, and is in play if each of them has a reading under it that
fits its own answers. A reading is in play if it fits its formula's answers and a setting in play
gives it, so an answer can settle another formula, earlier or later. A rule has a line for each
convention that its formula names, such as ``The convention `usual` is down or toward_zero.``

A *version* is a setting in play, with a fitting reading that it gives for each tied formula. For each
two versions, the sheet asks only in the first formula where their scores differ, counting avoided
situations only if they differ in no other. An open formula that's left with no question gets the line
`# NAME: the questions above will settle it.` `ask`, the sheet under `--formula`, and the message about
an open formula choose from all of its readings in play.

If no setting is in play, none of the tied formulas gets a rule. Each one's own clashes are shown, and
if several of them rule out some setting, so are all of their answers:

    income, harvest: no setting of the conventions fits all of these answers together:
      The answers about income allow `usual` to be down or toward_zero:
        ann.txt:1  income: coins=1 => 0
      The answers about harvest allow `usual` to be up, and `bonus` to be after:
        bob.txt:1  harvest: grain=1 => 2

`--formula` prints and asks about one formula. Answers about those tied to it count, their clashes are
shown, and if one of them is refused, so is the run. Twenty tied formulas, each with 256 readings and
1,000 situations, take about a second.

## What's proved and what's tested

The reasoning behind the three promises in SPEC.md is proved:

1. **Every question separates at least two readings still in play.** It's also in range, and hasn't been
   answered. This holds on the sheet and in `ask`, even after a skip.
2. **Readings are merged only when they agree on every input in range.** Readings in play that
   always agree are never kept apart, and none is left out.
3. **Contradictory answers are shown together and never settled by guessing.** If no reading fits the
   answers, neither the formula nor any that's tied to it gets a rule. Every answer that takes part in a
   clash within a formula is found, and so is every formula whose answers rule out a setting. Printing
   them together is only tested.

These are proved too:

- The sheet is enough. Two versions that give the same scores for all of its questions agree on every
  input in range.
- For each two readings in play that differ, a formula has a question that tells them apart. It's the one
  with the lowest total among those that aren't avoided, and is avoided only if there's no other.
- A formula gets a rule only if all of its readings in play agree in range. The rule is one of them, and
  one setting gives all the rules of tied formulas.
- The rule passes its test cases, and every reading that differs from it in range fails one. At least
  one case can come up in play, if any situation can.
- Sums, differences, products, quotients and comparisons are exact, and each way of rounding does what
  its name says.
- Only `ask`'s code for saving can change a file, and it saves an answer only after a reply that's a score.

The proofs take the readings and the answers as given, and say nothing about a run that panics or runs
out of memory. All that comes before and after is only tested:

- Reading the files, listing the readings, carrying out their steps, and finding which situations are
  avoided, which formulas are tied and which settings give a reading.
- Passing the results on and printing them, with the marks, the warnings and the exit codes.
- The order between situations with equal totals, preferring a tied formula's question to an avoided
  one, and the advice on marked questions.
- That `ask` saves each answer, and loses none to a crash, a failing disk or a second run.
- The limits, the time and the memory.

The tests in src/command_tests run the commands on chosen cases, and on small random rulebooks, where
they're compared with plain models that share no code with the program. The scripts in test/ try large
inputs. `stet prove --list-claims` lists every claim, and `stet test --scripts` runs the tests. To read
the code, start at src/commands.stet.
