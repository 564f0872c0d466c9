// Runs the real commands on drawn rulebooks, and reads what they print as a person would. Nothing
// here uses the program's own parser or arithmetic.
import json { Json }
import random
import server/scenarios { read_file, run_command, write_file }
import ./by_hand { Ratio }
import ./drawing { Row, everywhere }
import ./main { with_tool }

fn situation_text(situation: [Int]) -> Text {
  [a, b, storm] = situation else panic("there are three inputs")
  "f: a={a} b={b} storm={["no", "yes"][storm]}"
}

fn answer_line(at: Size, score: Ratio) -> Text {
  "{situation_text(everywhere()[at])} => {score.top}/{score.bottom}\n"
}

fn output_of(command: Str) -> Text {
  result = run_command(command)
  expect result.stderr == "" and result.exit_code == 0
  result.stdout
}

// Returns the text after the number, if the line is like "  12. halve".
fn numbered(line: Str) -> Text? {
  (number, rest) = line.trim_start().cut_text(". ")
  _ = try number.to_int()
  try rest
}

test "the listed readings give the model's scores, and are grouped by them" (seed: u64)
    with scenarios {
  var rng = random.new(seed)
  (drawn, rows) = drawing.draw_scored(edit rng)
  with_tool(() => {
    write_file("drawn", drawn.text)
    var groups = List<Row>()
    for line in output_of("readings drawn").lines()[1..] {
      if numbered(line) is some(words) {
        groups.push(by_hand.scores(words, everywhere()))
      } else {
        twin = by_hand.scores(line.trim_start().trim_prefix("= "), everywhere())
        expect (line, twin) == (line, groups[groups.size - 1])
      }
    }

    expect (drawn.text, Set.of(groups), groups.size) == (drawn.text, Set.of(rows), rows.size)
  })
}

// A test case, as a position in `everywhere` and a score.
type Case = (Size, Ratio)

fn case_of(values: List<Int>, score: Str) -> Case {
  (everywhere().find(values) else panic("{values} is out of range"), by_hand.number(score))
}

data PrintedRule { steps: List<Text> = [], cases: List<Case> = [] }

fn read_rule(text: Str) -> PrintedRule {
  (rule, some(cases)) = text.cut_text("  Test cases:\n") else panic("there are no test cases")
  var found = PrintedRule { steps: rule.lines().filter_map(numbered) }
  for line in cases.lines()[1..] {
    [a, b, storm, score, ..] = line.words().list() else panic("`{line}` isn't a test case")
    values = [a.to_int(), b.to_int(), ["no", "yes"].find(storm)]
    found.cases.push(
      case_of(values.map(each => each else panic("`{line}` has a bad value")), score)
    )
  }

  found
}

data JsonCase { inputs: Map<Text, Int>, score: Text }
data JsonRule { formula: Text, steps: List<Text>, tests: List<JsonCase> }
JsonRule is Json

fn read_json_rule(text: Str) -> PrintedRule {
  [rule] = json.decode<List<JsonRule>>(text) else panic("there's one formula")
  cases =
    rule.tests.map(case => case_of(["a", "b", "storm"].map(name => case.inputs[name]), case.score))
  PrintedRule { steps: rule.steps, cases }
}

test "a developer who builds from the printed rule gets the designer's scores" (seed: u64)
    with scenarios {
  var rng = random.new(seed)
  (drawn, rows) = drawing.draw_scored(edit rng)
  secret = rows[rng.below(rows.size)]
  with_tool(() => {
    write_file("drawn", drawn.text)
    var sheet = output_of("questions drawn")
    for at, score in secret {
      sheet = sheet.replace("{situation_text(everywhere()[at])} => ?\n", answer_line(at, score))
    }

    write_file("sheet", sheet)
    text = output_of("rule drawn sheet")
    rule = read_rule(text)
    expect (text, by_hand.scores(rule.steps.join("\n"), everywhere())) == (text, secret)
    expect rows.filter(row => rule.cases.all(((at, score)) => row[at] == score)) == [secret]
    expect read_json_rule(output_of("rule drawn sheet --json")) == rule

    // Just the ways of rounding that the rule uses are explained.
    used = rule.steps.join(" ").split_in(ascii_set(" ,)}")).list()
    expect drawing.roundings.words().filter(way => text.contains("`{way}` rounds"))
      == drawing.roundings.words().filter(way => used.has(way))
  })
}

test "each way of rounding is explained in the words that it's proved to follow" with scenarios {
  with_tool(() => {
    write_file("all", "formula f\n{drawing.roundings.words().map(way => "round {way}\n").join("")}")
    expect output_of("rule all").lines().filter(line => line.contains("` rounds")) == [
      "  `down` rounds a number to the whole number at or below it.",
      "  `up` rounds a number to the whole number at or above it.",
      "  `toward_zero` rounds a number by dropping its fraction.",
      "  `away_from_zero` rounds a number to the next whole number away from zero, unless it's whole.",
      "  `half_up` rounds a number to the nearest whole number, and a half to the one above.",
      "  `half_down` rounds a number to the nearest whole number, and a half to the one below.",
      "  `half_away` rounds a number to the nearest whole number, and a half away from zero.",
      "  `half_even` rounds a number to the nearest whole number, and a half to the even one.",
    ]
  })
}

// For each two rows, this takes the first place where they differ.
fn smallest_questions(rows: [Row]) -> List<Size> {
  positions: List<Size> = List.filled_by(everywhere().size, at => at)
  var places = Set<Size>()
  for first in rows {
    for second in rows {
      if positions.first_where(each => first[each] != second[each]) is some(at) { places.add(at) }
    }
  }

  places.keys().sorted()
}

fn scores_at(rows: [Row], at: Size) -> List<Ratio> {
  var scores = Set.of(rows.map(row => row[at])).keys()
  scores.sort_with((left, right) => by_hand.compare(left, right) < 0)
  scores
}

test "a sheet has the smallest questions, and the scores that are still possible" (seed: u64)
    with scenarios {
  var rng = random.new(seed)
  (drawn, all_rows) = drawing.draw_scored(edit rng)
  known = rng.below(everywhere().size)
  score = all_rows[rng.below(all_rows.size)][known]
  rows = all_rows.filter(row => row[known] == score)
  with_tool(() => {
    write_file("drawn", drawn.text)
    write_file("ann", answer_line(known, score))
    var questions = List<(Text, List<Ratio>)>()
    for question in output_of("questions drawn ann").split_text("# It could be:\n").list()[1..] {
      lines = question.cut_text(" => ?").0.lines()
      offered = lines[..lines.size - 1].map(line => by_hand.number(line.words().list()[1]))
      questions.push((lines[lines.size - 1], offered))
    }

    expected =
      smallest_questions(rows).map(at => (situation_text(everywhere()[at]), scores_at(rows, at)))
    expect (drawn.text, questions) == (drawn.text, expected)
    expect run_command("rule drawn ann").exit_code == if rows.size == 1 { 0 } else { 3 }
  })
}

// Reads a line such as "f: a=1 b=2 storm=no => 3", wherever in the line it is.
fn case_in(line: Str) -> Case {
  at = everywhere().find_where(each => line.contains("{situation_text(each)} => "))
    else panic("`{line}` has no answer")

  (at, by_hand.number((line.cut_text(" => ").1 else "").cut(' ').0))
}

test "ask puts the smallest open question each time, and saves each reply" (seed: u64)
    with scenarios {
  var rng = random.new(seed)
  (drawn, all_rows) = drawing.draw_scored(edit rng)
  secret = all_rows[rng.below(all_rows.size)]
  var rows = copy all_rows, replies = List<Case>()
  while smallest_questions(rows).first() is some(at) {
    replies.push((at, secret[at]))
    rows.retain(row => row[at] == secret[at])
  }

  with_tool(() => {
    write_file("drawn", drawn.text)
    input = replies.map(((_, score)) => "{score.top}/{score.bottom}\n").join("")
    expect run_command("ask drawn --save ann", input: input).exit_code == 0
    expect (drawn.text, (read_file("ann") else "").lines().map(case_in)) == (drawn.text, replies)
  })
}

fn is_possible(rows: [Row], cases: [Case]) -> Bool {
  rows.any(row => cases.all(((at, score)) => row[at] == score))
}

fn is_minimal_clash(rows: [Row], cases: [Case]) -> Bool {
  not is_possible(rows, cases)
    and every at in 0..cases.size { is_possible(rows, cases[..at] + cases[at + 1..]) }
}

fn subsets(items: [Size]) -> List<List<Size>> {
  last = items.last() else return [[]]
  without = subsets(items[..items.size - 1])
  without + without.map(subset => subset + [last])
}

// Most answers are what some reading gives, and a few fit none.
fn draw_answer(edit rng: random.Rng, rows: [Row]) -> Case {
  at: Size = rng.below(rows[0].size)
  (at, if rng.chance(0.03) { by_hand.ratio(1, 7) } else { rows[rng.below(rows.size)][at] })
}

// Answers that are drawn blindly nearly always clash in pairs, so this first looks for three that
// only clash together.
fn draw_answers(edit rng: random.Rng, rows: [Row]) -> List<Case> {
  var given = List.filled_by(rng.between(1, 4), _ => draw_answer(edit rng, rows))
  for _ in 0..1000 {
    three = List.filled_by(3, _ => draw_answer(edit rng, rows))
    if is_minimal_clash(rows, three) {
      given.append(three)
      break
    }
  }

  rng.shuffle(edit given)
  given
}

// `lines` are positions in the file of answers.
data PrintedConflict { is_same_situation: Bool, lines: List<Size> = [] }

fn read_conflicts(text: Str, given: [Case]) -> List<PrintedConflict> {
  var found = List<PrintedConflict>()
  for line in text.lines() {
    if line.starts_with("f: ") and line.contains(" answer") {
      found.push(PrintedConflict { is_same_situation: line.ends_with("the same situation:") })
    } else if line.strip_prefix("  ann:") is some(rest) {
      at = (rest.cut(' ').0.to_int() else panic("`{line}` has no line number")) - 1
      expect case_in(line) == given[at]
      found[found.size - 1].lines.push(at)
    }
  }

  found
}

test "the contradictions printed agree with a search of every subset" (seed: u64) with scenarios {
  var rng = random.new(seed)
  (drawn, rows) = drawing.draw_scored(edit rng)
  given = draw_answers(edit rng, rows)
  positions: List<Size> = List.filled_by(given.size, at => at)
  with_tool(() => {
    // Another formula has the same inputs, and its answers have to be kept apart.
    write_file("drawn", "{drawn.text}{drawing.header.replace("formula f", "formula g")}add 99")
    answers = given.map(((at, score)) => answer_line(at, score)).join("")
    write_file("ann", "{answers}g: a=0 b=1 storm=no => 99")
    result = run_command("rule drawn ann")
    expect (drawn.text, answers, result.exit_code == 1)
      == (drawn.text, answers, not is_possible(rows, given))
    if result.exit_code == 1 { expect result.stdout == output_of("rule drawn ann -f g") }

    found = read_conflicts(result.stderr, given)
    for conflict in found {
      cases = conflict.lines.map(at => given[at])
      if conflict.is_same_situation {
        expect conflict.lines == positions.filter(at => given[at].0 == cases[0].0)
        expect cases.any(case => case != cases[0])
      } else {
        expect is_minimal_clash(rows, cases)
      }
    }

    for subset in subsets(positions) {
      if is_minimal_clash(rows, subset.map(at => given[at])) {
        expect subset.all(at => found.any(conflict => conflict.lines.has(at)))
      }
    }
  })
}

test "the drawn answers often fit, and sometimes clash only three at a time" {
  var rng = random.new(1), fitting = 0, three_way = 0
  for _ in 0..200 {
    (_, rows) = drawing.draw_scored(edit rng)
    given = draw_answers(edit rng, rows)
    if is_possible(rows, given) { fitting += 1 }
    triples = subsets(List.filled_by(given.size, at => at)).filter(subset => subset.size == 3)
    if triples.any(triple => is_minimal_clash(rows, triple.map(at => given[at]))) { three_way += 1 }
  }

  expect fitting >= 40 and three_way >= 10
}
