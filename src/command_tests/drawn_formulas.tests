// Runs the real commands on drawn rulebooks, and reads what they print as a person would. Nothing
// here uses the program's own parser or arithmetic.
import json { Json }
import random
import server/scenarios { read_file, run_command, write_file }
import ../testing/by_hand { Ratio }
import ../testing/drawing { Drawn, Row }
import ../testing/messages {
  all_avoided_warning, mark, no_reading_headings, resting_warning, same_situation_heading,
  unlinked_warning,
}
import ../testing/tool { with_tool }

fn situation_text(drawn: Drawn, at: Size) -> Text {
  var text = "f:"
  for place, input in drawn.inputs {
    text.add(" {input.name}={input.shown(drawn.situations[at][place])}")
  }

  text
}

fn answer_line(drawn: Drawn, at: Size, score: Ratio) -> Text {
  "{situation_text(drawn, at)} => {score.top}/{score.bottom}\n"
}

// A test case, as a position among the drawn situations and a score.
type Case = (Size, Ratio)

// Finds the situation whose values are shown by these words.
fn situation_at(drawn: Drawn, words: [Str]) -> Size {
  drawn.situations.find_where(values => every at in 0..values.size {
    drawn.inputs[at].shown(values[at]) == words[at]
  }) else panic("{words} is out of range")
}

// For each two rows, this takes the first place where they differ.
fn smallest_questions(rows: [Row]) -> List<Size> {
  positions: List<Size> = List.filled_by(rows[0].size, at => at)
  var places = Set<Size>()
  for first in rows {
    for second in rows {
      if positions.first_where(each => first[each] != second[each]) is some(at) { places.add(at) }
    }
  }

  places.keys().sorted()
}

// Works out from a rulebook's text which names link nothing. The draws have just `x` and `y`.
fn unlinked_warnings(file: Str) -> Text {
  text = read_file(file) else panic("the test wrote it")
  formulas = text.split_text("formula ").list()
  var warnings = "", current = 0
  for at, line in text.lines() {
    if line.starts_with("formula ") { current += 1 }
    for rest in line.split('{').list()[1..] {
      name = ["x", "y"].first_where(each => rest.starts_with("{each}:")) else continue
      if not text.contains("convention {name}") and formulas[current].count("\{{name}:") == 1 {
        warnings.add(unlinked_warning("{file}:{at + 1}", name))
      }
    }
  }

  warnings
}

// `warnings` are those that have to follow the ones about the rulebook's names.
fn output_of(command: Str, warnings: Str = "") -> Text {
  result = run_command(command)
  expect result.stderr == unlinked_warnings(command.words().list()[1]) + warnings
  expect result.exit_code == 0
  result.stdout
}

// Names that link nothing.

test "every command warns of just the names that link nothing, in every formula" (seed: u64)
    with scenarios {
  var rng = random.new(seed)
  var text = if rng.chance(0.3) { "convention x = \{p | q}\n" } else { "" }
  for name in ["first", "second", "third"] {
    rounding = if rng.chance(0.3) { "rounding y = \{up | down}\nround y\n" } else { "" }
    text.add(
      drawing.draw_scored(edit rng).0.text.replace("formula f\n", "formula {name}\n") + rounding
    )
  }

  with_tool(() => {
    write_file("drawn", text)
    for command in ["readings", "questions", "ask --save ann", "rule", "rule --json"] {
      option = if rng.chance(0.5) { " -f second" } else { "" }
      lines = run_command("{command} drawn{option}").stderr.lines().map(line => "{line}\n")
      expect (text, lines.filter(line => line.starts_with("drawn:")).join(""))
        == (text, unlinked_warnings("drawn"))
    }
  })
}

// Readings.

// Returns the text after the number, if the line is like "  12. halve".
fn numbered(line: Str) -> Text? {
  (number, rest) = line.trim_start().cut_text(". ")
  _ = try number.to_int()
  try rest
}

test "the listed readings give the model's scores, and are grouped by them" (seed: u64)
    with scenarios {
  var rng = random.new(seed)
  (drawn, rows) = drawing.draw_scored(edit rng)
  with_tool(() => {
    write_file("drawn", drawn.text)
    var groups = List<Row>()
    for line in output_of("readings drawn").lines()[1..] {
      if numbered(line) is some(words) {
        groups.push(drawn.row(words))
      } else {
        twin = drawn.row(line.trim_start().trim_prefix("= "))
        expect (line, twin) == (line, groups[groups.size - 1])
      }
    }

    expect (drawn.text, Set.of(groups), groups.size) == (drawn.text, Set.of(rows), rows.size)
  })
}

// Rules and their test cases.

data PrintedRule { steps: List<Text>, meanings: List<Text>, merged_with: Int, cases: List<Case> }

fn read_rule(drawn: Drawn, text: Str) -> PrintedRule {
  (rule, some(cases)) = text.cut_text("  Test cases:\n") else panic("there are no test cases")
  ranges = drawn.inputs.map(input => input.declared()).join(", ")
  expect rule.lines()[0] == if ranges == "" { "f" } else { "f, for {ranges}" }

  cells = cases.lines().map(line => line.words().list())
  expect cells[0].join(" ") == drawn.inputs.map(input => "{input.name} ").join("") + "score why"
  others = (rule.cut_text("This equals ").1 else "0").cut(' ').0
  PrintedRule {
    steps: rule.lines().filter_map(numbered),
    meanings: rule.lines().filter(line => line.contains("` rounds")).map(line => line.trim()),
    merged_with: others.to_int() else panic("`{others}` isn't a number"),
    cases: cells[1..].map(
      row => (situation_at(drawn, row), by_hand.number(row[drawn.inputs.size]))
    ),
  }
}

data JsonCase { inputs: Map<Text, Int>, score: Text }
data JsonInput { name: Text, low: Int, high: Int }

data JsonRule {
  formula: Text,
  inputs: List<JsonInput>,
  steps: List<Text>,
  roundings: Map<Text, Text>,
  merged_with: Int,
  tests: List<JsonCase>,
}

JsonRule is Json

fn read_json_rule(drawn: Drawn, text: Str) -> PrintedRule {
  [rule] = json.decode<List<JsonRule>>(text) else panic("there's one formula")
  expect rule.inputs.map(input => (input.name, input.low, input.high))
    == drawn.inputs.map(input => (input.name, input.low, input.high))

  cases: List<Case> = rule.tests.map(case => {
    expect case.inputs.keys() == drawn.inputs.map(input => input.name)
    at = drawn.situations.find(case.inputs.values()) else panic("{case.inputs} is out of range")
    (at, by_hand.number(case.score))
  })

  meanings = rule.roundings.map((way, meaning) => "`{way}` rounds a number {meaning}.")
  PrintedRule { steps: rule.steps, meanings, merged_with: rule.merged_with, cases }
}

// The avoided situations come last, so they all are if the first one is.
fn warning_if_all_avoided(drawn: Drawn) -> Text {
  if drawn.is_avoided(0) { all_avoided_warning } else { "" }
}

test "a developer who builds from the printed rule gets the designer's scores" (seed: u64)
    with scenarios {
  var rng = random.new(seed)
  (drawn, rows) = drawing.draw_scored(edit rng)
  secret = rows[rng.below(rows.size)]
  with_tool(() => {
    write_file("drawn", drawn.text)
    var sheet = output_of("questions drawn")
    for at, score in secret {
      sheet = sheet.replace("{situation_text(drawn, at)} => ?\n", answer_line(drawn, at, score))
    }

    write_file("sheet", sheet)
    text = output_of("rule drawn sheet", warning_if_all_avoided(drawn))
    rule = read_rule(drawn, text)
    expect (text, drawn.row(rule.steps.join("\n"))) == (text, secret)
    expect rows.filter(row => rule.cases.all(((at, score)) => row[at] == score)) == [secret]
    exported = output_of("rule drawn sheet --json", warning_if_all_avoided(drawn))
    expect read_json_rule(drawn, exported) == rule
    expect drawn.is_avoided(0) or rule.cases.any(((at, _)) => not drawn.is_avoided(at))
    expect rule.merged_with == output_of("readings drawn sheet").count("\n    = ")

    // Each input is tested alone at its highest, unless that's avoided.
    for place, input in drawn.inputs {
      var values = drawn.inputs.map(each => each.low)
      values[place] = input.high
      end = drawn.situations.find(values) else panic("it's in range")
      expect drawn.is_avoided(end) or rule.cases.any(((at, _)) => at == end)
    }

    // Just the ways of rounding that the rule uses are explained.
    used = rule.steps.join(" ").split_in(ascii_set(" ,)}")).list()
    expect drawing.roundings.words().filter(way => text.contains("`{way}` rounds"))
      == drawing.roundings.words().filter(way => used.has(way))
  })
}

test "the test cases are the answers, and the questions and ends that aren't avoided" (seed: u64)
    with scenarios {
  var rng = random.new(seed)
  (drawn, rows) = drawing.draw_scored(edit rng)
  secret = rows[rng.below(rows.size)]

  // This designer answers about any situations, until just one reading is left.
  var answered = List<Size>()
  while rows.count(row => answered.all(at => row[at] == secret[at])) > 1 {
    _ = answered.push_unique(rng.below(secret.size))
  }

  ends = List.filled_by(secret.size, at => Size(at)).filter(at => drawn.is_range_end(at))
  var expected = answered + (smallest_questions(rows) + ends).filter(at => not drawn.is_avoided(at))
  needs_smallest = not drawn.is_avoided(0) and expected.all(at => drawn.is_avoided(at))
  if needs_smallest { expected.push(0) }

  // There's a warning if the unavoided answers alone would leave an unavoided question.
  left = rows.filter(row => answered.all(at => drawn.is_avoided(at) or row[at] == secret[at]))
  warning = match smallest_questions(left).first() {
    some(at) if not drawn.is_avoided(at) => resting_warning(situation_text(drawn, at))
    else => ""
  }

  with_tool(() => {
    write_file("drawn", drawn.text)
    write_file("ann", answered.map(at => answer_line(drawn, at, secret[at])).join(""))
    text = output_of("rule drawn ann", warning + warning_if_all_avoided(drawn))
    expect text.count("smallest situation") == if needs_smallest { 1 } else { 0 }
    expect text.ends_with("smallest situation\n") == needs_smallest
    cases = read_rule(drawn, text).cases
    expect (drawn.text, Set.of(cases)) == (drawn.text, Set.of(expected.map(at => (at, secret[at]))))
  })
}

test "the draws often avoid some situations, and often need one of those" {
  var rng = random.new(1), moved = 0, mixed = 0, untested = 0, all_avoided = 0
  for _ in 0..200 {
    (drawn, rows) = drawing.draw_scored(edit rng)
    if 0 < drawn.avoided_count < drawn.situations.size { moved += 1 }
    if Set.of(smallest_questions(rows).map(at => drawn.is_avoided(at))).size == 2 { mixed += 1 }
    ends =
      List.filled_by(drawn.situations.size, at => Size(at)).filter(at => drawn.is_range_end(at))
    if drawn.is_avoided(0) {
      all_avoided += 1
    } else if (smallest_questions(rows) + ends).all(at => drawn.is_avoided(at)) {
      untested += 1
    }
  }

  expect moved >= 30 and mixed >= 10
  expect untested >= 5 and all_avoided >= 5
}

// The sheet, and asking.

fn scores_at(rows: [Row], at: Size) -> List<Ratio> {
  var scores = Set.of(rows.map(row => row[at])).keys()
  scores.sort_with((left, right) => by_hand.compare(left, right) < 0)
  scores
}

// Reads the situation that each question shows, on a sheet or in what `ask` prints. Each has to be
// marked exactly when it's avoided.
fn situations_put(drawn: Drawn, text: Str) -> List<Size> {
  text.replace("# ", "").split_text("What is the score").list()[1..].map(question => {
    above = question.cut_text("It could be:").0
    facts = above.trim_suffix("{mark}\n").lines()[1..].map(line => line.words().list())
    expect facts.map(fact => "{fact[0]}") == drawn.inputs.map(input => "{input.name}:")
    at = situation_at(drawn, facts.map(fact => fact[1]))
    expect (drawn.text, question.count(mark))
      == (drawn.text, if drawn.is_avoided(at) { 1 } else { 0 })
    expect above.contains(mark) == drawn.is_avoided(at)
    at
  })
}

test "a sheet has the smallest questions, and the scores of the readings in play" (seed: u64)
    with scenarios {
  var rng = random.new(seed)
  (drawn, all_rows) = drawing.draw_scored(edit rng)
  known = rng.below(drawn.situations.size)
  score = all_rows[rng.below(all_rows.size)][known]
  rows = all_rows.filter(row => row[known] == score)
  with_tool(() => {
    write_file("drawn", drawn.text)
    write_file("ann", answer_line(drawn, known, score))
    var questions = List<(Text, List<Ratio>)>()
    sheet = output_of("questions drawn ann")
    for question in sheet.split_text("# It could be:\n").list()[1..] {
      lines = question.cut_text(" => ?").0.lines()
      offered = lines[..lines.size - 1].map(line => by_hand.number(line.words().list()[1]))
      questions.push((lines[lines.size - 1], offered))
    }

    expected = smallest_questions(rows).map(at => (situation_text(drawn, at), scores_at(rows, at)))
    expect (drawn.text, questions) == (drawn.text, expected)
    expect situations_put(drawn, sheet) == smallest_questions(rows)
    result = run_command("rule drawn ann")
    expect result.exit_code == if rows.size == 1 { 0 } else { 3 }
    if smallest_questions(rows).first() is some(at) {
      expect result.stderr.cut_text("  {situation_text(drawn, at)} => ?\n").1
        == if drawn.is_avoided(at) { "{mark}\n" } else { "" }
    }
  })
}

// Reads a line such as "f: a=1 b=2 storm=no => 3", wherever in the line it is.
fn case_in(drawn: Drawn, line: Str) -> Case {
  (before, some(after)) = line.cut_text(" => ") else panic("`{line}` has no answer")
  at = situation_at(drawn, before.words().filter_map(word => word.cut('=').1))
  expect before.ends_with(situation_text(drawn, at))
  (at, by_hand.number(after.cut(' ').0))
}

test "ask puts the smallest open question each time, and saves each reply" (seed: u64)
    with scenarios {
  var rng = random.new(seed)
  (drawn, all_rows) = drawing.draw_scored(edit rng)
  secret = all_rows[rng.below(all_rows.size)]
  var rows = copy all_rows, replies = List<Case>()
  while smallest_questions(rows).first() is some(at) {
    replies.push((at, secret[at]))
    rows.retain(row => row[at] == secret[at])
  }

  with_tool(() => {
    write_file("drawn", drawn.text)
    input = replies.map(((_, score)) => "{score.top}/{score.bottom}\n").join("")
    result = run_command("ask drawn --save ann", input: input)
    expect result.exit_code == 0
    expect situations_put(drawn, result.stdout) == replies.map(reply => reply.0)
    saved = (read_file("ann") else "").lines().map(line => case_in(drawn, line))
    expect (drawn.text, saved) == (drawn.text, replies)
  })
}

test "ask leaves a formula open only when all that could narrow it is skipped" (seed: u64)
    with scenarios {
  var rng = random.new(seed)
  (drawn, all_rows) = drawing.draw_scored(edit rng)
  secret = all_rows[rng.below(all_rows.size)]
  skip_chance = [0.5, 0.9, 1.0][rng.below(3)]
  var rows = copy all_rows, asked = List<Size>(), input = "", answered = List<Case>()
  loop {
    separating = List
      .filled_by(secret.size, at => Size(at))
      .filter(at => rows.any(row => row[at] != secret[at]))
    in_order = (smallest_questions(rows) + separating).sorted_by(at => drawn.is_avoided(at))
    at = in_order.first_where(each => not asked.has(each)) else break
    asked.push(at)
    if rng.chance(skip_chance) {
      input.add("skip\n")
    } else {
      input.add("{secret[at].top}/{secret[at].bottom}\n")
      answered.push((at, secret[at]))
      rows.retain(row => row[at] == secret[at])
    }
  }

  with_tool(() => {
    write_file("drawn", drawn.text)
    result = run_command("ask drawn --save ann", input: input)
    expect (drawn.text, input, situations_put(drawn, result.stdout)) == (drawn.text, input, asked)
    expect (read_file("ann") else "").lines().map(line => case_in(drawn, line)) == answered
    expect result.exit_code == if rows.size == 1 { 0 } else { 3 }
  })
}

// Contradictions.

fn some_reading_fits(rows: [Row], cases: [Case]) -> Bool {
  rows.any(row => cases.all(((at, score)) => row[at] == score))
}

fn is_minimal_clash(rows: [Row], cases: [Case]) -> Bool {
  not some_reading_fits(rows, cases)
    and every at in 0..cases.size { some_reading_fits(rows, cases[..at] + cases[at + 1..]) }
}

fn subsets(items: [Size]) -> List<List<Size>> {
  last = items.last() else return [[]]
  without = subsets(items[..items.size - 1])
  without + without.map(subset => subset + [last])
}

// Most answers are what some reading gives, and a few fit none.
fn draw_answer(edit rng: random.Rng, rows: [Row]) -> Case {
  at: Size = rng.below(rows[0].size)
  (at, if rng.chance(0.03) { by_hand.ratio(1, 7) } else { rows[rng.below(rows.size)][at] })
}

// Answers that are drawn blindly nearly always clash in pairs, so this first looks for three that
// only clash together.
fn draw_answers(edit rng: random.Rng, rows: [Row]) -> List<Case> {
  var given = List.filled_by(rng.between(1, 4), _ => draw_answer(edit rng, rows))
  for _ in 0..1000 {
    three = List.filled_by(3, _ => draw_answer(edit rng, rows))
    if is_minimal_clash(rows, three) {
      given.append(three)
      break
    }
  }

  rng.shuffle(edit given)
  given
}

// `lines` are positions in the file of answers.
data PrintedConflict { is_same_situation: Bool, lines: List<Size> = [] }

fn read_conflicts(drawn: Drawn, text: Str, given: [Case]) -> List<PrintedConflict> {
  var found = List<PrintedConflict>()
  for line in text.lines() {
    if line == "f: {same_situation_heading}" {
      found.push(PrintedConflict { is_same_situation: true })
    } else if no_reading_headings.any(heading => line == "f: {heading}") {
      found.push(PrintedConflict { is_same_situation: false })
    } else if line.strip_prefix("  ann:") is some(rest) {
      at = (rest.cut(' ').0.to_int() else panic("`{line}` has no line number")) - 1
      expect case_in(drawn, line) == given[at]
      found[found.size - 1].lines.push(at)
    }
  }

  found
}

test "the contradictions printed agree with a search of every subset" (seed: u64) with scenarios {
  var rng = random.new(seed)
  (drawn, rows) = drawing.draw_scored(edit rng)
  given = draw_answers(edit rng, rows)
  positions: List<Size> = List.filled_by(given.size, at => at)
  with_tool(() => {
    // Another formula has the same inputs, and its answers have to be kept apart.
    write_file("drawn", "{drawn.text}{drawing.header("g", drawn.inputs)}add 99")
    answers = given.map(((at, score)) => answer_line(drawn, at, score)).join("")
    write_file("ann", "{answers}{situation_text(drawn, 0).replace("f:", "g:")} => 99")
    result = run_command("rule drawn ann")
    expect (drawn.text, answers, result.exit_code == 1)
      == (drawn.text, answers, not some_reading_fits(rows, given))
    if result.exit_code == 1 { expect result.stdout == output_of("rule drawn ann -f g") }

    found = read_conflicts(drawn, result.stderr, given)
    for conflict in found {
      cases = conflict.lines.map(at => given[at])
      if conflict.is_same_situation {
        expect conflict.lines == positions.filter(at => given[at].0 == cases[0].0)
        expect cases.any(case => case != cases[0])
      } else {
        expect is_minimal_clash(rows, cases)
      }
    }

    for subset in subsets(positions) {
      if is_minimal_clash(rows, subset.map(at => given[at])) {
        expect subset.all(at => found.any(conflict => conflict.lines.has(at)))
      }
    }
  })
}

test "the drawn answers often fit, and sometimes clash only three at a time" {
  var rng = random.new(1), fitting = 0, three_way = 0
  for _ in 0..200 {
    (_, rows) = drawing.draw_scored(edit rng)
    given = draw_answers(edit rng, rows)
    if some_reading_fits(rows, given) { fitting += 1 }
    triples = subsets(List.filled_by(given.size, at => at)).filter(subset => subset.size == 3)
    if triples.any(triple => is_minimal_clash(rows, triple.map(at => given[at]))) { three_way += 1 }
  }

  expect fitting >= 40 and three_way >= 10
}
