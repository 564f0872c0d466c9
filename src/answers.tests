import ./rulebook

fn formulas() -> List<Formula> {
  rulebook.parse("formula f\ninput a -9..9\ninput boat yes/no\nadd a\nformula g\nadd 1")
}

fn mistake_in(text: Str) -> Text {
  _ = parse(text, "notes", formulas()) catch e { return "{e.line}: {e.message}" }
  "none"
}

test "inputs may come in any order, and open questions are left out" {
  text = "# From Ann\nf: a=0 boat=no => ?\nf: boat=yes a=-3 => -3/2  # by phone\ng: => 1"
  expect parse(text, "notes", formulas()) == [
    Answer {
      formula: "f",
      situation: [-3, 1],
      score: fraction.parse("-1.5") else panic("a number"),
      source: "notes:3",
    },
    Answer { formula: "g", situation: [], score: fraction.whole(1), source: "notes:4" },
  ]
}

type Digit = Int where -9 <= it <= 9

test "a line reads back" (a: Digit, has_boat: Bool, top: Int, bottom: u8) {
  situation: Situation = [a, if has_boat { 1 } else { 0 }]
  score = fraction.whole(top).divided_by(fraction.whole(Int(bottom) + 1))
  expect parse(line_text(formulas()[0], situation, score), "notes", formulas())
    == [Answer { formula: "f", situation, score, source: "notes:1" }]
}

test "an answer that doesn't name exactly one situation and score is refused" {
  expect mistake_in("\nh: => 1") == "2: the rulebook has no formula named `h`"
  expect mistake_in("f: a=1 => 1") == "1: `boat` is missing"
  expect mistake_in("f: a=1 a=2 boat=no => 1") == "1: `a` is given twice"
  expect mistake_in("f: b=1 => 1") == "1: `f` has no input named `b`"
  expect mistake_in("f: a=10 boat=no => ?") == "1: a=10 is outside its range, -9..9"
  expect mistake_in("f: a=1 boat=1 => 1") == "1: boat=1 is outside its range, yes/no"
  expect mistake_in("g: =>") == "1: expected a score or `?`, but found the end of the line"
  expect mistake_in("g: => 1/0") == "1: 1/0 can't be used as a score"
  expect mistake_in("g: => 3 1/2") == "1: expected the end of the line, but found `1`"
  expect mistake_in("g: => ? 3") == "1: expected the end of the line, but found `3`"
}
