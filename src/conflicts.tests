import ./fraction
import ./rulebook

// The readings give every score of 0 or 1 for a = 0, 1 and 2 except that all three can't be 1,
// and they give the same for a = 3 as for a = 0.
fn readings() -> List<Rule> {
  rulebook.parse("""
    formula f
    input a 0..3
    if a = 0 or a = 3: add \{n: 0 | 0 | 0 | 0 | 1 | 1 | 1}
    if a = 1: add \{n: 0 | 0 | 1 | 1 | 0 | 0 | 1}
    if a = 2: add \{n: 0 | 1 | 0 | 1 | 0 | 1 | 0}
    """)[0]
    .readings()
}

type Value = Int where 0 <= it <= 3
type Score = Int where 0 <= it <= 2
type Given = List<(Value, Score)> where it.size <= 7

fn answers_of(given: [(Value, Score)]) -> List<Answer> {
  List.filled_by(given.size, at => Answer {
    formula: "f",
    situation: [given[at].0],
    score: fraction.whole(given[at].1),
    source: "{at}",
  })
}

fn sources(given: [(Value, Score)]) -> List<Text> {
  find(readings(), answers_of(given))
    .map(each => each.answers().map(answer => answer.source).join(" "))
}

test "three answers can clash though any two fit" {
  expect sources([(0, 1), (1, 1)]) == []
  expect sources([(0, 1), (1, 1), (2, 1)]) == ["0 1 2"]
}

test "a majority doesn't settle a situation" {
  expect sources([(1, 1), (2, 0), (1, 1), (1, 0)]) == ["0 2 3"]
}

test "separate contradictions are all shown, without the answers that aren't involved" {
  expect sources([(0, 0), (1, 2), (2, 0), (3, 1)]) == ["0 3", "1"]
}

fn some_reading_fits(all_readings: [Rule], answers: [Answer]) -> Bool {
  all_readings.any(reading => answers.all(each => reading.score(each.situation) == each.score))
}

fn is_least_clash(all_readings: [Rule], answers: [Answer]) -> Bool {
  not some_reading_fits(all_readings, answers)
    and answers.all(
      dropped => some_reading_fits(all_readings, answers.filter(each => each != dropped))
    )
}

test "conflicts agree with a search of every subset" (given: Given) {
  all_readings = readings()
  answers = answers_of(given)
  found = find(all_readings, answers)
  expect found.is_empty() == some_reading_fits(all_readings, answers)

  for conflict in found {
    expect not some_reading_fits(all_readings, conflict.answers())
    if conflict is :no_reading(clash) { expect is_least_clash(all_readings, clash) }
  }

  for bits in 0..1 << answers.size {
    var subset = List<Answer>()
    for at, answer in answers {
      if (bits >> at) % 2 == 1 { subset.push(answer) }
    }

    if is_least_clash(all_readings, subset) {
      expect subset.all(answer => found.any(conflict => conflict.answers().has(answer)))
    }
  }
}

test "a late answer is shown with the earliest one that it contradicts" {
  expect sources([(0, 0), (0, 0), (3, 1)]) == ["0 2", "1 2"]
  expect trimmed([Set.of([0, 1]), Set.of([2])], [0, 1, 2]) == [0, 2]
}
