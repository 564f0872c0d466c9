// The formulas that a run works on, gathered into their ties. Those that it prints and asks about
// are called shown: all of them, or just the one that `--formula` names.
//
// The reasoning goes tie by tie, but the output goes in the rulebook's order. Only this module
// knows how the two line up.
import ./answers { Answer }
import ./narrowing { Inquiry }
import ./survey { Survey }
import ./ties { Place, Tie }

pub type Scope {
  tied: List<List<Frozen<Survey>>>,
  shown: Map<Text, Place>,  // This goes by the formula's name, in the rulebook's order.
}

pub fn Scope.new(take surveys: List<Survey>, only: Text?) -> Scope {
  places = ties.places(surveys.map(survey => survey.formula))
  var scope = Scope { tied: [], shown: Map() }
  for at, survey in take surveys {
    place = places[at]
    if only is none or only == survey.formula.name { scope.shown[survey.formula.name] = place }
    if place.member == 0 { scope.tied.push([]) }
    scope.tied[place.tie].push(Frozen.of(survey))
  }

  scope
}

pub fn Scope.shown_names(self) -> List<Text> { @shown.keys() }

// Returns the surveys of a shown formula and of those that are tied to it.
pub fn Scope.tied_with(self, name: Str) -> [Frozen<Survey>] { @tied[@shown[name].tie] }

// Narrows just one of the shown formulas.
pub fn Scope.inquiry(self, name: Str, given: [Answer]) -> Inquiry {
  tied = @tied_with(name)
  Inquiry.new(tied[@shown[name].member], given, ties.settings_in_play(tied, given))
}

// Where the answers leave the formulas in a scope.
pub type Progress { pub readonly ties: List<Tie>, shown: List<Place> }

pub fn Scope.progress(self, given: [Answer]) -> Progress {
  Progress { ties: @tied.map(surveys => Tie.new(surveys, given)), shown: @shown.values() }
}

fn Progress.inquiry(self, place: Place) -> read Inquiry { @ties[place.tie].inquiries[place.member] }

// Lists the shown formulas, in the rulebook's order.
pub fn Progress.inquiries(self) -> List<read Inquiry> {
  claim result.size == @shown.size
    and every at, place in @shown { identical(result[at], @inquiry(place)) }

  @shown.map(place => @inquiry(place))
}

// The same, each with its own result from a function that gives one for every member of a tie.
pub fn Progress.inquiries_with<T: Copy + Owned>(
  self,
  by_member: fn(Tie) -> List<T>,
) -> List<(read Inquiry, T)> {
  results = @ties.map(tie => by_member(tie))
  @shown.map(place => (@inquiry(place), results[place.tie][place.member]))
}
