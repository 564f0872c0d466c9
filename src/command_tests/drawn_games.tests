// Runs the real commands on drawn games of several formulas that share conventions. The model goes
// by README.md alone: it lists every setting and every version, and compares each two.
import json { Json }
import random
import server/scenarios { read_file, run_command, write_file }
import ../testing/by_hand { Ratio }
import ../testing/drawing {
  Piece, Row, TooManyReadings, between, one_of, plain, separated, written,
}
import ../testing/messages { mark, resting_warning }
import ../testing/tool { blanks_in, with_tool }

const conventions: List<(Text, List<Text>)> = [
  ("usual", ["down", "up", "toward_zero"]),
  ("early", ["on", "off"]),
  ("tiebreak", ["on", "off"]),
]

// There are few steps, and they often agree, so that an answer seldom gives a setting away.
const steps: List<Text> = [
  "nothing", "add 1", "add a", "double", "halve", "at most 1", "at least 1",
]

fn draw_line(edit rng: random.Rng, depth: Int) -> Piece {
  kind = if depth > 0 { rng.below(8) } else { 7 }
  if kind == 7 { return plain(steps[rng.below(steps.size)]) }
  if kind == 6 {
    ways = conventions[0].1.map(way => plain(way))
    return between("halve, round ", one_of("usual", "usual", ways), "")
  }

  link = conventions.get(kind % 4)
  count = if link is some((_, words)) { words.size } else { 2 }
  options =
    List.filled_by(count, _ => draw_line(edit rng, if rng.chance(0.25) { depth - 1 } else { 0 }))
  name: Text? = link.map(each => copy each.0)
  label = if name is some(linked) { "{linked}: " } else { "" }
  one_of("\{{label}{options.map(option => option.text).join(" | ")}}", name, options)
}

data Reading { words: Text, picks: Map<Text, Int>, row: Row }

// Its one input is `a`, whose values are listed smallest first, with the avoided ones last.
data Formula {
  name: Text,
  text: Text,
  values: List<Int>,
  avoided: List<Int>,
  readings: List<Reading>,
}

fn draw_formula(edit rng: random.Rng, name: Str, can_avoid: Bool) -> Formula {
  avoid_chance = if can_avoid { [0.1, 0.5, 0.9][rng.below(3)] } else { 0.0 }
  by_size: List<Int> = [0, 1, -1, 2, -2][..rng.between(1, 5)]
  avoided = by_size.filter(_ => rng.chance(avoid_chance))
  values = by_size.sorted_by(value => avoided.has(value))
  lines = List.filled_by(rng.between(1, 2), _ => draw_line(edit rng, 2))
  all = separated([plain("start with a")] + lines, written("\n", ", "))
  readings = all.readings.map(each => Reading {
    words: each.words.replace(", nothing", ""),
    picks: each.picks,
    row: by_hand.scores(each.words, ["a"], values.map(value => [value])),
  })

  range = "{values.min() else 0}..{values.max() else 0}"
  avoid = avoided.map(value => "avoid a = {value}\n").join("")
  Formula {
    name,
    text: "formula {name}\ninput a {range}\n{avoid}{all.text}\n",
    values,
    avoided,
    readings,
  }
}

fn Formula.names(self) -> List<Text> {
  conventions.map(each => each.0).filter(name => @text.contains(name))
}

// `at` is a position among the formula's values.
data Answer { formula: Size, at: Size, score: Ratio }

data Game { formulas: List<Formula>, answers: List<Answer> = [] }

type Setting = Map<Text, Int>

fn every_setting() -> List<Setting> {
  List.filled_by(12, n => Map.of_pairs([
    ("usual", n / 4),
    ("early", n / 2 % 2),
    ("tiebreak", n % 2),
  ]))
}

fn Game.positions(self) -> List<Size> { List.filled_by(@formulas.size, at => at) }

fn Game.tied_to(self, formula: Size) -> List<Size> {
  var tied: List<Size> = [formula]
  for _ in @formulas {
    names = tied.flat_map(at => @formulas[at].names())
    tied =
      @positions().filter(at => at == formula or @formulas[at].names().any(name => names.has(name)))
  }

  tied
}

// Returns the readings that the setting gives, and that fit the formula's own answers.
fn Game.fitting(self, formula: Size, setting: Setting) -> List<Reading> {
  @formulas[formula].readings.filter(
    reading => reading.picks.all((name, at) => setting[name] == at)
      and @answers.all(each => each.formula != formula or reading.row[each.at] == each.score)
  )
}

fn Game.allowed(self, formulas: [Size]) -> List<Setting> {
  every_setting().filter(setting => formulas.all(at => not @fitting(at, setting).is_empty()))
}

fn Game.settings(self, formula: Size) -> List<Setting> { @allowed(@tied_to(formula)) }

fn Game.in_play(self, formula: Size) -> List<Reading> {
  @settings(formula).flat_map(setting => @fitting(formula, setting))
}

fn Game.rows(self, formula: Size) -> List<Row> {
  Set.of(@in_play(formula).map(each => each.row)).keys()
}

fn Game.exit_code(self) -> Int {
  sizes = @positions().map(at => @rows(at).size)
  if sizes.has(0) { 1 } else if sizes.all(size => size == 1) { 0 } else { 3 }
}

// A version has a row for each of the tied formulas.
fn Game.versions(self, tied: [Size]) -> List<List<Row>> {
  var found = Set<List<Row>>()
  for setting in @allowed(tied) {
    var versions: List<List<Row>> = [[]]
    for at in tied {
      rows = Set.of(@fitting(at, setting).map(each => each.row)).keys()
      versions = versions.flat_map(start => rows.map(row => start + [row]))
    }

    found.extend(versions)
  }

  found.keys()
}

// A formula, and a position among its values.
type Question = (Size, Size)

fn Game.is_avoided(self, question: Question) -> Bool {
  formula = @formulas[question.0]
  formula.avoided.has(formula.values[question.1])
}

fn Game.first_difference(self, tied: [Size], first: [Row], second: [Row]) -> Question? {
  for is_avoided in [false, true] {
    for member, formula in tied {
      for at, score in first[member] {
        if score != second[member][at] and @is_avoided((formula, at)) == is_avoided {
          return (formula, at)
        }
      }
    }
  }

  none
}

fn Game.questions_between(self, tied: [Size], versions: [List<Row>]) -> List<Question> {
  var found = Set<Question>()
  for at, first in versions {
    found.extend(versions[..at].filter_map(second => @first_difference(tied, first, second)))
  }

  found.keys().sorted()
}

fn Game.sheet(self) -> List<Question> {
  ties = Set.of(@positions().map(at => @tied_to(at))).keys()
  ties.flat_map(tied => @questions_between(tied, @versions(tied))).sorted()
}

fn Game.own_questions(self, formula: Size) -> List<Question> {
  @questions_between([formula], @rows(formula).map(row => [row]))
}

// Says whether versions that give the same scores for these questions are the same in the formula.
fn Game.is_settled_by(self, formula: Size, questions: [Question]) -> Bool {
  tied = @tied_to(formula)
  own = tied.find(formula) else panic("it's tied to itself")
  var row_by_scores = Map<List<Ratio>, Row>()
  @versions(tied).all(version => {
    scores = questions.filter_map(((asked, at)) => version[try tied.find(asked)][at])
    row_by_scores.get_or_insert(scores, version[own]) == version[own]
  })
}

fn Game.line(self, question: Question, score: Str) -> Text {
  formula = @formulas[question.0]
  "{formula.name}: a={formula.values[question.1]} => {score}"
}

fn Game.answer_line(self, answer: Answer) -> Text {
  @line((answer.formula, answer.at), "{answer.score.top}/{answer.score.bottom}")
}

// Writes the files `rules` and `ann`, and returns what they hold, for a failure to show.
fn Game.write(self) -> Text {
  rules = conventions
      .map(((name, words)) => "convention {name} = \{{words.join(" | ")}}\n")
      .join("")
    + @formulas.map(each => each.text).join("")
  answers = @answers.map(each => "{@answer_line(each)}\n").join("")
  write_file("rules", rules)
  write_file("ann", answers)
  rules + answers
}

// Each answer is what some reading gives, so most clashes are across formulas.
fn draw_game(edit rng: random.Rng, most_answers: Int) -> Game {
  can_avoid = rng.chance(0.5)
  loop {
    formulas = List.filled_by(
      rng.between(2, 5),
      at => draw_formula(edit rng, "f{at}", can_avoid),
    ) catch TooManyReadings {} {
      continue
    }

    answers = List.filled_by(rng.between(0, most_answers), _ => {
      formula: Size = rng.below(formulas.size)
      row = formulas[formula].readings[rng.below(formulas[formula].readings.size)].row
      at: Size = rng.below(row.size)
      Answer { formula, at, score: row[at] }
    })

    return Game { formulas, answers }
  }
}

// Says whether a tie's first formula leaves a question to a later one, as it does if that's
// avoided.
fn Game.is_spared_a_question(self) -> Bool {
  sheet = @sheet()
  @positions()
    .any(at => @tied_to(at)[0] == at and @own_questions(at).any(each => not sheet.has(each)))
}

// Draws a game with few answers. Few of those are spared a question, so this sometimes looks for
// one.
fn draw_early_game(edit rng: random.Rng) -> Game {
  takes_any = rng.chance(0.9)
  loop {
    game = draw_game(edit rng, 2)
    if takes_any or game.is_spared_a_question() { return game }
  }
}

// Picks the scores of a designer who means one version.
fn Game.draw_secret(self, edit rng: random.Rng) -> List<Row> {
  settings = @allowed(@positions())
  setting = settings[rng.below(settings.size)]
  @positions().map(at => {
    readings = @fitting(at, setting)
    readings[rng.below(readings.size)].row
  })
}

fn draw_fitting_game(edit rng: random.Rng) -> Game {
  loop {
    game = draw_early_game(edit rng)
    if game.exit_code() != 1 { return game }
  }
}

test "the drawn games often have several ties, a shorter sheet, or a clash across formulas" {
  var rng = random.new(1)
  games = List.filled_by(200, _ => draw_early_game(edit rng))
  expect games.count(game => game.tied_to(0).size < game.formulas.size) >= 20
  expect games.count(
    game => game.sheet() != game.positions().flat_map(at => game.own_questions(at))
  ) >= 50

  expect games.count(game => game.sheet().any(each => game.is_avoided(each))) >= 20
  expect games.count(game => game.is_spared_a_question()) >= 10

  answered = List.filled_by(200, _ => draw_game(edit rng, 8))
  expect answered.count(
    game => game.exit_code() == 1 and game.positions().all(at => not game.allowed([at]).is_empty())
  ) >= 10
}

// Readings.

test "the readings listed are those that fit and that a setting in play gives" (seed: u64)
    with scenarios {
  var rng = random.new(seed)
  game = draw_game(edit rng, 4)
  with_tool(() => {
    text = game.write()
    listed = run_command("readings rules ann").stdout.split_text("\n\n").list()
    for at, formula in game.formulas {
      words = listed[at].lines()[1..].map(line => "{line[6..]}")
      expect (text, at, Set.of(words))
        == (text, at, Set.of(game.in_play(at).map(each => each.words)))

      alone = run_command("readings rules ann -f {formula.name}")
      expect alone.stdout.trim_end() == listed[at].trim_end()
      expect alone.exit_code == if words.is_empty() { 1 } else { 0 }
    }
  })
}

// The sheet, and asking.

test "the sheet asks about each two versions where they first differ" (seed: u64) with scenarios {
  var rng = random.new(seed)
  game = draw_early_game(edit rng)
  expected = game.sheet()
  with_tool(() => {
    text = game.write()
    sheet = run_command("questions rules ann").stdout
    expect (text, blanks_in(sheet)) == (text, expected.map(each => game.line(each, "?")))
    marked = sheet.split_text("\n\n").filter(each => each.contains(mark)).flat_map(blanks_in)
    expect (text, marked)
      == (text, expected.filter(each => game.is_avoided(each)).map(each => game.line(each, "?")))

    for at, formula in game.formulas {
      (above, below) = sheet.cut_text("# {formula.name}: the questions above will settle it.\n")
      expect (below is not none) == (game.rows(at).size > 1 and expected.all(each => each.0 != at))
      if below is not none {
        expect game.is_settled_by(at, expected.filter(each => above.contains(game.line(each, "?"))))
      }

      expect blanks_in(run_command("questions rules ann -f {formula.name}").stdout)
        == game.own_questions(at).map(each => game.line(each, "?"))
    }
  })
}

data JsonRule { formula: Text, steps: List<Text>, conventions: Map<Text, List<Text>>? }
JsonRule is Json

fn options_in(settings: [Setting], name: Str) -> List<Text> {
  (_, words) = conventions.first_where(each => each.0 == name) else panic("it's declared")
  words.filter(word => settings.any(setting => words[setting[name]] == word))
}

fn Game.fill_in(edit self, blanks: [Text], secret: [Row]) {
  for formula, row in secret {
    for at, score in row {
      if blanks.has(@line((formula, at), "?")) { @answers.push(Answer { formula, at, score }) }
    }
  }
}

test "a sheet that's filled in settles every formula, under one setting" (seed: u64)
    with scenarios {
  var rng = random.new(seed), game = draw_fitting_game(edit rng)
  secret = game.draw_secret(edit rng)
  with_tool(() => {
    _ = game.write()
    game.fill_in(blanks_in(run_command("questions rules ann").stdout), secret)
    text = game.write()
    result = run_command("rule rules ann --json")
    expect (text, result.exit_code) == (text, 0)
    rules = json.decode<List<JsonRule>>(result.stdout)
    expect every_setting().any(
      setting => game.positions().all(
        at => game.fitting(at, setting)
          .any(each => each.words == rules[at].steps.join(", ") and each.row == secret[at])
      )
    )

    for at, formula in game.formulas {
      options = Map.of(formula.names(), name => (name, options_in(game.settings(at), name)))
      expect rules[at].conventions == if options.is_empty() { none } else { some(options) }
      expect run_command("rule rules ann -f {formula.name}").stdout
          .lines()
          .filter(line => line.contains("convention"))
          .join("")
        == options
          .map((name, words) => "  The convention `{name}` is {words.join(" or ")}.")
          .join("")
    }
  })
}

test "ask puts each formula's smallest open question, given the replies about all" (seed: u64)
    with scenarios {
  var rng = random.new(seed), game = draw_fitting_game(edit rng), input = "", saved = List<Text>()
  secret = game.draw_secret(edit rng)
  with_tool(() => {
    text = game.write()
    while game.exit_code() != 0 {
      for formula, row in secret {
        while game.own_questions(formula).first() is some((_, at)) {
          others = game.tied_to(formula).flat_map(each => game.own_questions(each))
          if game.is_avoided((formula, at)) and others.any(each => not game.is_avoided(each)) {
            break
          }

          game.answers.push(Answer { formula, at, score: row[at] })
          input.add("{row[at].top}/{row[at].bottom}\n")
          saved.push(game.line((formula, at), ""))
        }
      }
    }

    expect (text, run_command("ask rules ann --save bob", input: input).exit_code) == (text, 0)
    expect (read_file("bob") else "").lines().map(line => "{line.cut_text("=> ").0}=> ") == saved
  })
}

// Answers about avoided situations.

// Returns the smallest unavoided question that a settled formula would have without avoided
// answers.
fn Game.resting_question(self, formula: Size) -> Question? {
  if @rows(formula).size != 1 { return none }
  unavoided = @answers.filter(each => not @is_avoided((each.formula, each.at)))
  Game { ..self, answers: unavoided }.own_questions(formula)
    .first_where(each => not @is_avoided(each))
}

// Draws a game with `avoid` lines, whose designer means one version and answers here and there.
fn draw_answered_game(edit rng: random.Rng) -> Game {
  loop {
    var game = draw_game(edit rng, 0)
    if game.formulas.all(each => each.avoided.is_empty()) { continue }
    for formula, row in game.draw_secret(edit rng) {
      chance = [0.0, 0.4, 0.8][rng.below(3)]
      for at, score in row {
        if rng.chance(chance) { game.answers.push(Answer { formula, at, score }) }
      }
    }

    return game
  }
}

fn resting_warnings_in(stderr: Str) -> Text {
  lines = stderr.lines()
  var found = ""
  for at, line in lines {
    if line.contains(" rests on ") { found.add("{line}\n{lines[at + 1]}\n") }
  }

  found
}

test "rule warns of just the rules that the unavoided answers would leave open" (seed: u64)
    with scenarios {
  var rng = random.new(seed)
  game = draw_answered_game(edit rng)
  warnings = game.positions().map(at => match game.resting_question(at) {
    some(question) => resting_warning(game.line(question, "?").trim_suffix(" => ?"))
    none => ""
  })

  with_tool(() => {
    text = game.write()
    for format in ["", " --json"] {
      result = run_command("rule rules ann{format}")
      expect (text, resting_warnings_in(result.stderr)) == (text, warnings.join(""))
      expect result.exit_code == game.exit_code()
    }

    for at, formula in game.formulas {
      alone = run_command("rule rules ann -f {formula.name}")
      expect (text, resting_warnings_in(alone.stderr)) == (text, warnings[at])
    }
  })
}

test "the drawn rules often rest on avoided answers, and some on a tied formula's" {
  var rng = random.new(1), resting = 0, through_tie = 0
  for _ in 0..300 {
    game = draw_answered_game(edit rng)
    warned = game.positions().filter(at => game.resting_question(at) is not none)
    resting += warned.size
    through_tie += warned.count(at => game.answers.all(each => each.formula != at))
  }

  expect resting >= 30 and through_tie >= 5
}

// Fills in a question from the sheet with any of the scores that it lists.
fn made_up_answer(edit rng: random.Rng, question: Str) -> Text {
  lines = (question.cut_text("# It could be:\n").1 else panic("it's a question")).lines()
  score = lines[rng.below(lines.size - 1)].words().list()[1]
  "{lines[lines.size - 1].replace("?", score)}\n"
}

test "README.md's advice on marked questions settles any game, with no warning" (seed: u64)
    with scenarios {
  var rng = random.new(seed), game = Game { ..draw_answered_game(edit rng), answers: [] }
  var made_up = ""
  secret = game.draw_secret(edit rng)
  with_tool(() => {
    loop {
      _ = game.write()
      write_file("bob", made_up)
      sheet = run_command("questions rules ann bob").stdout
      questions = sheet.split_text("\n\n").filter(each => each.contains("What is the score"))
      if questions.is_empty() { break }

      unmarked = questions.filter(each => not each.contains(mark)).flat_map(blanks_in)
      expect unmarked.is_empty() or made_up.is_empty()
      if unmarked.is_empty() {
        made_up.add(made_up_answer(edit rng, questions[rng.below(questions.size)]))
      }

      game.fill_in(unmarked, secret)
    }

    result = run_command("rule rules ann bob")
    text = game.write() + made_up
    expect (text, result.exit_code, resting_warnings_in(result.stderr)) == (text, 0, "")
  })
}

// Contradictions.

// Returns the formulas whose answers have to be shown together with this one's, itself included.
fn Game.clashing(self, formula: Size) -> List<Size> {
  restricting = @tied_to(formula).filter(at => @allowed([at]).size < every_setting().size)
  if @settings(formula).is_empty() and restricting.size >= 2 { restricting } else { [] }
}

test "a clash across formulas shows all of their answers, and leaves them no rule" (seed: u64)
    with scenarios {
  var rng = random.new(seed)
  game = draw_game(edit rng, 8)
  with_tool(() => {
    text = game.write()
    result = run_command("rule rules ann --json")
    expect (text, result.exit_code) == (text, game.exit_code())
    expect json.decode<List<JsonRule>>(result.stdout).map(rule => rule.formula)
      == game.positions().filter(at => game.rows(at).size == 1).map(at => "f{at}")

    for at, formula in game.formulas {
      shown = result.stderr.cut_text("  The answers about {formula.name} allow ").1
      expect (text, shown is not none) == (text, game.clashing(at).has(at))
      lines = (shown else continue).lines()
      allowed = game.allowed([at])
      for name in formula.names() {
        wanted = "`{name}` to be {options_in(allowed, name).join(" or ")}"
        expect allowed.is_empty()
          or lines[0].contains("{wanted},")
          or lines[0].contains("{wanted}:")
      }

      var row = 1
      for line, answer in game.answers {
        if answer.formula != at { continue }
        expect lines[row].starts_with("    ann:{line + 1} ")
          and lines[row].contains(game.line((at, answer.at), ""))
        row += 1
      }
    }
  })
}
