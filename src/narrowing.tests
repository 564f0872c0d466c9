// Compares everything from a rulebook's text to the settled rule with a plain model. The model has
// its own arithmetic, in floats, which are exact here because it only ever divides by 2.
import ./fraction
import ./rulebook
import ./ruling

table Move    | text: Str {
  halve       | "halve"
  double      | "double"
  add_bonus   | "add bonus"
  lose_one    | "subtract 1"
  storm       | "if storm: double"
  no_debt     | "at least 0"
  round_usual | "round usual"
}

data Line { move: Move, is_optional: Bool }
type Lines = List<Line> where it.size <= 3
type Way = down | up | toward_zero | half_up

fn rulebook_text(lines: [Line]) -> Text {
  body = lines.map(line => "{if line.is_optional { "maybe: " } else { "" }}{line.move.text}\n")
  """
    formula f
    input fish -2..3
    input bonus 0..1
    input storm yes/no
    rounding usual = \{down | up | toward_zero | half_up}
    start with fish, halve
    any order
    {body.join("")}end
    """
}

fn orders(lines: [Line]) -> List<List<Move>> {
  if lines.is_empty() { return [[]] }
  var found = List<List<Move>>()
  for at, line in lines {
    for rest in orders(lines[..at] + lines[at + 1..]) {
      found.push([line.move] + rest)
      if line.is_optional { found.push(rest) }
    }
  }

  found
}

fn model_score(moves: [Move], way: Way, situation: [Int]) -> F64 {
  var score = F64(situation[0]) / 2.0
  for move in moves {
    score = match move {
      :halve => score / 2.0
      :double => score * 2.0
      :add_bonus => score + F64(situation[1])
      :lose_one => score - 1.0
      :storm => if situation[2] == 1 { score * 2.0 } else { score }
      :no_debt => if score < 0.0 { 0.0 } else { score }
      :round_usual => match way {
        :down => score.floor()
        :up => score.ceil()
        :toward_zero => if score < 0.0 { score.ceil() } else { score.floor() }
        :half_up => (score + 0.5).floor()
      }
    }
  }

  score
}

fn model_situations() -> List<Situation> {
  var found = List<Situation>()
  for fish in -2..=3 {
    for bonus in 0..=1 {
      for storm in 0..=1 { found.push([fish, bonus, storm]) }
    }
  }

  found.sorted_by(each => (each[0].abs() + each[1] + each[2], each[0] < 0, each.count(n => n != 0)))
}

// A reading's score in every situation, in sixteenths of a point.
type Row = List<Int>

fn model_rows(lines: [Line], everywhere: [Situation]) -> List<Row> {
  var rows = Set<Row>()
  for moves in orders(lines) {
    for way in Way.all {
      rows.add(
        everywhere.map(
          each => (model_score(moves, way, each) * 16.0).to_int() else panic("it's small")
        )
      )
    }
  }

  rows.keys()
}

fn row_of(reading: Rule, everywhere: [Situation]) -> Row {
  everywhere.map(each => reading.score(each).times(fraction.whole(16)).numerator)
}

// For each two rows, this takes the first place where they differ.
fn first_differences(rows: [Row]) -> List<Size> {
  var places = Set<Size>()
  for first in rows {
    for second in rows {
      for at, score in first {
        if score != second[at] {
          places.add(at)
          break
        }
      }
    }
  }

  places.keys().sorted()
}

test "a designer's reading is found, by the smallest questions" (lines: Lines, pick: u8) {
  everywhere = model_situations()
  all_rows = model_rows(lines, everywhere)
  secret = all_rows[Int(pick) % all_rows.size]
  surveyed = Frozen.of(Survey.new(rulebook.parse(rulebook_text(lines))[0]))

  var rows = copy all_rows, given = List<Answer>()
  loop {
    standing = narrow(surveyed, given, conventions.all_settings()).standing
    expect standing.groups.map(group => row_of(group[0], everywhere)).sorted() == rows.sorted()
    expect standing.groups.sum(group => group.size) == standing.in_play.size
    places = first_differences(rows)
    expect standing.questions == places.map(at => everywhere[at])

    if standing.verdict == :settled {
      rule = standing.in_play[0]
      expect row_of(rule, everywhere) == secret
      cases = ruling.test_cases(surveyed, given, rule)
      tested = cases.map(case => everywhere.find(case.situation) else panic("it's in range"))
      expect all_rows.filter(row => tested.all(at => row[at] == secret[at])) == [secret]
      return
    }

    asked = places[0]
    score = fraction.whole(secret[asked]).divided_by(fraction.whole(16))
    given.push(Answer { formula: "f", situation: everywhere[asked], score, source: "" })
    rows.retain(row => row[asked] == secret[asked])
  }
}
