import ./rulebook

type Named = List<Int> where it.size <= 3
type Game = List<Named> where 1 <= it.size <= 8

fn names(formula: Formula) -> Set<Text> { Set.of(formula.conventions.map(each => each.name)) }

// Each formula names some of six conventions.
fn formulas_of(game: [Named]) -> List<Formula> {
  var text = List.filled_by(6, at => "convention c{at} = \{a | b}\n").join("")
  for at, named in game {
    text.add("formula f{at}\nhalve\n")
    for number in named { text.add("add \{c{number.floor_mod(6)}: 1 | 2}\n") }
  }

  rulebook.parse(text)
}

test "a later formula can join two ties" {
  expect places(formulas_of([[0], [], [1], [2], [1, 0]])).map(each => (each.tie, each.member))
    == [(0, 0), (1, 0), (0, 1), (2, 0), (0, 2)]
}

test "formulas are tied exactly when a chain of shared conventions joins them" (game: Game) {
  formulas = formulas_of(game)
  found = places(formulas)
  for at, formula in formulas {
    var reached = names(formula)
    for _ in formulas {
      for other in formulas {
        if reached.has_any(names(other)) { reached.add_all(names(other)) }
      }
    }

    for other_at, other in formulas {
      expect (found[other_at].tie == found[at].tie)
        == (other_at == at or reached.has_any(names(other)))
    }

    expect found[at].member == found[..at].count(earlier => earlier.tie == found[at].tie)
  }
}
