// Compares the program with a plain model, on drawn rulebooks. Each `expect` has the rulebook's
// text on both sides, so that a failure shows it.
import random
import ./testing/by_hand
import ./testing/drawing { Drawn, Row }
import ./formula { Formula }
import ./rulebook
import ./survey { Survey }
import ./merging { Unscorable }
import ./rule { Rule }

fn formula_of(text: Str) -> Formula { rulebook.parse(text)[0] }

fn readings_of(drawn: Drawn, words: Str) -> List<Rule> {
  formula_of(drawing.header("f", drawn.inputs) + words).readings()
}

test "the readings listed are exactly the ways of filling in the choices, in order" (seed: u64) {
  var rng = random.new(seed)
  for _ in 0..8 {
    drawn = drawing.draw(edit rng)
    listed = formula_of(drawn.text).readings()
    expected = Set.of(drawn.readings.flat_map(words => readings_of(drawn, words)))
    expect (drawn.text, listed) == (drawn.text, expected.keys())
  }
}

test "as conventions, linked choices give each reading under just the settings that pick it" (
  seed: u64,
) {
  var rng = random.new(seed)
  for _ in 0..4 {
    drawn = drawing.draw(edit rng)
    shared = formula_of("convention y = \{p | q | r}\nconvention x = \{p | q}\n{drawn.text}")
    expect (drawn.text, shared.readings()) == (drawn.text, formula_of(drawn.text).readings())

    found = shared.settings_by_reading()
    rules = drawn.readings.map(words => readings_of(drawn, words)[0])
    for setting in 0..6 {
      var expected = Set<Rule>()
      for at, picks in drawn.picks {
        (y, x) = (setting % 3, setting / 3)
        if (picks.get("y") else y) == y and (picks.get("x") else x) == x { expected.add(rules[at]) }
      }

      given = found.keys().filter(reading => found[reading].has(setting))
      expect (drawn.text, Set.of(given)) == (drawn.text, expected)
    }
  }
}

fn row_of(drawn: Drawn, reading: Rule) -> Row {
  drawn.situations.map(situation => by_hand.number("{reading.score(situation)}"))
}

test "each reading scores as its words say, and only a division by zero is refused" (seed: u64) {
  var rng = random.new(seed)
  drawn = drawing.draw(edit rng)
  for words in Set.of(drawn.readings) {
    expected = drawn.row(words) catch e {
      if e == :divides_by_zero {
        expect Survey.new(formula_of(drawn.text)) fails Unscorable { .. }
      }

      return
    }

    expect (words, row_of(drawn, readings_of(drawn, words)[0])) == (words, expected)
  }

  expect Survey.new(formula_of(drawn.text)) succeeds
}
