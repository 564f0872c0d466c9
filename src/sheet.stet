// Chooses a sheet's questions. Two versions of some tied formulas are only told apart in the first
// formula where their scores differ.
//
// There are far too many versions to list. But a version's readings depend on each other only
// through its setting, so it's enough to track which pairs of settings can still score alike.
import bitset { BitSet }
import ./conventions { Settings, most_settings }
import ./merging
import ./narrowing { Inquiry }
import ./situations { Situation }
import ./ties { Tie }

// For each setting, the settings that it's paired with.
type Pairs = List<Settings>

// Returns the settings that are paired with any of these.
fn partners(pairs: Pairs, settings: Settings) -> Settings {
  var found = BitSet.new()
  for setting in 0..most_settings {
    if settings.has(setting) { found.add_all(pairs[setting]) }
  }

  found
}

// Gathers the settings of each group's readings at its leader.
fn by_leader(leaders: [Size], settings: [Settings]) -> List<Settings> {
  var gathered = List.filled(leaders.size, BitSet.new())
  for at, leader in leaders { gathered[leader].add_all(settings[at]) }
  gathered
}

// Says whether splitting the groups `before` into the groups `after` parts two readings that belong
// to versions which score alike so far.
fn parts_alike_versions(
  before: [Size],
  after: [Size],
  given_by: [Settings],
  alike_to: [Settings],
) -> Bool {
  part_given_by = by_leader(after, given_by)
  part_alike_to = by_leader(after, alike_to)
  var earlier_parts = List.filled(before.size, BitSet.new())
  for at, group in before {
    if part_alike_to[at].has_any(earlier_parts[group]) { return true }
    earlier_parts[group].add_all(part_given_by[at])
  }

  false
}

// Keeps the pairs whose settings both give a reading in the same group.
fn keep_agreeing(edit alike: Pairs, groups: [Settings]) {
  for setting in 0..most_settings {
    var agreeing = BitSet.new()
    for group in groups {
      if group.has(setting) { agreeing.add_all(group) }
    }

    alike[setting].retain_all(agreeing)
  }
}

// Chooses one formula's questions. `alike` pairs the settings that have versions which score the
// same in all the formulas above it, and afterward in this one too.
fn choose(inquiry: Inquiry, edit alike: Pairs) -> List<Situation> {
  positions = narrowing.positions_in_play(inquiry.survey, inquiry.answers, inquiry.settings)
  given_by = positions.map(at => inquiry.survey.given_by[at])
  alike_to = given_by.map(settings => partners(alike, settings))

  var leaders = List.filled(positions.size, Size(0)), chosen = List<Situation>()
  for question in inquiry.standing.questions {
    scores = inquiry.standing.in_play.map(reading => merging.known_score(reading, question))
    after = merging.split(leaders, scores)
    if parts_alike_versions(leaders, after, given_by, alike_to) { chosen.push(question) }
    leaders = after
  }

  keep_agreeing(edit alike, by_leader(leaders, given_by))
  chosen
}

// Returns the questions for each member of the tie, smallest first.
pub fn questions(tie: Tie) -> List<List<Situation>> {
  // This saves going through the readings of a formula that stands alone.
  if tie.inquiries is [only] { return [only.standing.questions] }

  var alike = List.filled_by(most_settings, setting => if tie.settings.has(setting) {
    tie.settings
  } else {
    BitSet.new()
  })

  var chosen = List<List<Situation>>()
  for inquiry in tie.inquiries { chosen.push(choose(inquiry, edit alike)) }
  chosen
}
