// Chooses a sheet's questions. Two versions of some tied formulas are only told apart in the first
// formula where their scores differ. Avoided situations only count if they differ nowhere else.
//
// There are far too many versions to list. But a version's readings depend on each other only
// through its setting, so it's enough to track which pairs of settings can still score alike.
import bitset { BitSet }
import ./conventions { Settings, most_settings }
import ./merging { always_agree }
import ./narrowing { Inquiry, fits_all }
import ./rule { Rule }
import ./situations { Situation }
import ./survey { agree_in_range, gives }
import ./ties { Tie }

spec fn is_in_play_under(inquiry: Inquiry, setting: Int, reading: Rule) -> Bool {
  inquiry.settings.has(setting)
    and gives(inquiry.survey, setting, reading)
    and fits_all(reading, inquiry.answers)
}

// A version is a setting in play, and a reading for each member of the tie.
spec data Version { setting: Int, readings: List<Rule> }

spec fn is_version(tie: Tie, version: Version) -> Bool {
  0 <= version.setting < most_settings
    and tie.settings.has(version.setting)
    and version.readings.size == tie.inquiries.size
    and every at, inquiry in tie.inquiries {
      is_in_play_under(inquiry, version.setting, version.readings[at])
    }
}

// Says that a designer who meant either version would fill in these questions the same way.
spec fn answer_alike(first: Version, second: Version, questions: [List<Situation>]) -> Bool {
  questions.size <= first.readings.size
    and questions.size <= second.readings.size
    and every at, asked in questions {
      always_agree(first.readings[at], second.readings[at], asked)
    }
}

// For each setting, the settings that it's paired with.
type Pairs = List<Settings> where it.size == most_settings

spec fn are_paired(pairs: Pairs, first: Int, second: Int) -> Bool {
  0 <= first < most_settings
    and 0 <= second < most_settings
    and pairs[first].has(second)
    and pairs[second].has(first)
}

// Returns the settings that are paired with any of these.
fn partners(pairs: Pairs, settings: Settings) -> Settings {
  claim every setting in 0..most_settings {
    if settings.has(setting) { result.has_all(pairs[setting]) }
  }

  var found = BitSet.new()
  for setting in 0..most_settings {
    if settings.has(setting) { found.add_all(pairs[setting]) }
  }

  found
}

// Gathers the settings of each group's readings at its leader.
fn by_leader(leaders: [Size], settings: [Settings]) -> List<Settings> {
  claim result.size == leaders.size
  claim every at, leader in leaders {
    leader < result.size and result[leader].has_all(settings[at])
  }

  var gathered = List.filled(leaders.size, BitSet.new())
  for at, leader in leaders { gathered[leader].add_all(settings[at]) }
  gathered
}

// Says whether splitting the groups `before` into the groups `after` parts two readings that belong
// to versions which score alike so far.
fn parts_alike_versions(
  before: [Size],
  after: [Size],
  given_by: [Settings],
  alike_to: [Settings],
) -> Bool {
  proved require before.size == after.size == given_by.size == alike_to.size
  proved require every a in 0..after.size { after[a] <= a and before[after[a]] == before[a] }
  claim every a in 0..after.size {
    every b in 0..after.size {
      if before[a] == before[b] and after[b] < after[a] and alike_to[a].has_any(given_by[b]) {
        result
      }
    }
  }

  part_given_by = by_leader(after, given_by)
  part_alike_to = by_leader(after, alike_to)
  var earlier_parts = List.filled(before.size, BitSet.new())
  for at, group in before {
    invariant every b in 0..at { earlier_parts[before[b]].has_all(part_given_by[b]) }
    invariant every a in 0..at {
      every b in 0..a {
        before[a] != before[b] or not part_alike_to[a].has_any(part_given_by[b])
      }
    }

    if part_alike_to[at].has_any(earlier_parts[group]) { return true }
    earlier_parts[group].add_all(part_given_by[at])
  }

  false
}

// Returns the settings that give a reading in the same group as this setting does.
fn agreeing_with(groups: [Settings], setting: Int) -> Settings {
  claim every group in groups {
    if group.has(setting) { result.has_all(group) }
  }

  var agreeing = BitSet.new()
  for group in groups {
    if group.has(setting) { agreeing.add_all(group) }
  }

  agreeing
}

// Keeps the pairs whose settings both give a reading in the same group.
fn keep_agreeing(edit alike: Pairs, groups: [Settings]) {
  claim every setting in 0..most_settings {
    keeps(groups, setting, (old alike)[setting], alike[setting])
  }

  for setting in 0..most_settings { alike[setting].retain_all(agreeing_with(groups, setting)) }
}

spec fn keeps(groups: [Settings], setting: Int, before: Settings, after: Settings) -> Bool {
  every group in groups {
    every other in 0..most_settings {
      if group.has(setting) and group.has(other) and before.has(other) { after.has(other) }
    }
  }
}

// Splits the readings by each question in turn, and chooses those that part versions which score
// alike so far. Returns them, and the leader of each reading's group in the end.
fn split_by(
  situations: [Situation],
  readings: [Rule],
  given_by: [Settings],
  alike_to: [Settings],
) -> (List<Situation>, List<Size>) {
  proved require readings.size == given_by.size == alike_to.size
  claim result.1.size == readings.size and every each in result.0 { situations.has(each) }
  claim every a in 0..readings.size {
    every b in 0..readings.size {
      if result.1[a] == result.1[b] {
        always_agree(readings[a], readings[b], situations)
      } else if alike_to[a].has_any(given_by[b]) and alike_to[b].has_any(given_by[a]) {
        not always_agree(readings[a], readings[b], result.0)
      }
    }
  }

  var leaders = List.filled(readings.size, Size(0)), chosen = List<Situation>()
  for done, situation in situations {
    invariant every a in 0..readings.size {
      every b in 0..readings.size {
        if leaders[a] == leaders[b] {
          always_agree(readings[a], readings[b], situations[..done])
        } else if alike_to[a].has_any(given_by[b]) and alike_to[b].has_any(given_by[a]) {
          not always_agree(readings[a], readings[b], chosen)
        }
      }
    }

    scores = merging.scores_in(readings, situation) catch _ { panic("the survey has scored these") }
    after = merging.split(leaders, scores)
    if parts_alike_versions(leaders, after, given_by, alike_to) { chosen.push(situation) }
    leaders = after
  }

  (chosen, leaders)
}

// Returns the readings in play, and the settings that give each.
fn in_play(inquiry: Inquiry) -> (List<Rule>, List<Settings>) {
  claim result.0.size == result.1.size
    and every reading in result.0 { inquiry.standing.in_play.has(reading) }
  claim every setting in 0..most_settings {
    every reading: Rule {
      if is_in_play_under(inquiry, setting, reading) {
        any at in 0..result.0.size { result.0[at] == reading and result.1[at].has(setting) }
      }
    }
  }

  positions = narrowing.positions_in_play(inquiry.survey, inquiry.answers, inquiry.settings)
  (
    positions.map(at => inquiry.survey.readings[at]),
    positions.map(at => inquiry.survey.given_by[at]),
  )
}

// Chooses one formula's questions. `alike` pairs the settings that have versions which score the
// same in all the candidates so far, and afterward in these too.
fn choose(inquiry: Inquiry, candidates: [Situation], edit alike: Pairs) -> List<Situation> {
  claim every question in result { candidates.has(question) }
  claim every first_setting in 0..most_settings {
    every second_setting in 0..most_settings {
      every first: Rule {
        every second: Rule {
          if are_paired(old alike, first_setting, second_setting)
              and is_in_play_under(inquiry, first_setting, first)
              and is_in_play_under(inquiry, second_setting, second)
              and always_agree(first, second, result) {
            always_agree(first, second, candidates)
              and are_paired(alike, first_setting, second_setting)
          }
        }
      }
    }
  }

  (readings, given_by) = in_play(inquiry)
  alike_to = given_by.map(settings => partners(alike, settings))
  (chosen, leaders) = split_by(candidates, readings, given_by, alike_to)
  groups = by_leader(leaders, given_by)
  keep_agreeing(edit alike, groups)

  // Alike versions that the chosen questions don't part end in one group, so they stay paired.
  prove every a in 0..readings.size {
    every b in 0..readings.size {
      every s in 0..most_settings {
        every t in 0..most_settings {
          if given_by[a].has(s)
              and given_by[b].has(t)
              and are_paired(old alike, s, t)
              and always_agree(readings[a], readings[b], chosen) {
            always_agree(readings[a], readings[b], candidates) and are_paired(alike, s, t)
          }
        }
      }
    }
  }

  chosen
}

// Goes through the tie's members in order, and chooses among each one's candidates.
fn choose_in_turn(
  tie: Tie,
  candidates: [List<Situation>],
  edit alike: Pairs,
) -> List<List<Situation>> {
  proved require candidates.size == tie.inquiries.size
  claim result.size == candidates.size and every at in 0..result.size {
    every question in result[at] { candidates[at].has(question) }
  }

  claim every first: Version {
    every second: Version {
      if is_version(tie, first)
          and is_version(tie, second)
          and are_paired(old alike, first.setting, second.setting)
          and answer_alike(first, second, result) {
        are_paired(alike, first.setting, second.setting) and answer_alike(first, second, candidates)
      }
    }
  }

  var chosen = List<List<Situation>>()
  for done, inquiry in tie.inquiries {
    invariant chosen.size == done and every at in 0..done {
      every question in chosen[at] { candidates[at].has(question) }
    }

    invariant every first: Version {
      every second: Version {
        if is_version(tie, first)
            and is_version(tie, second)
            and are_paired(old alike, first.setting, second.setting)
            and answer_alike(first, second, chosen) {
          are_paired(alike, first.setting, second.setting) and every at in 0..done {
            always_agree(first.readings[at], second.readings[at], candidates[at])
          }
        }
      }
    }

    chosen.push(choose(inquiry, candidates[done], edit alike))
  }

  chosen
}

// A formula's own questions tell apart any two of its readings that some versions have.
proof fn own_questions_settle(tie: Tie, all: [List<Situation>]) {
  require all.size == tie.inquiries.size
  require every at, inquiry in tie.inquiries { all[at] == inquiry.standing.questions }
  claim every first: Version {
    every second: Version {
      if is_version(tie, first) and is_version(tie, second) and answer_alike(first, second, all) {
        every at, inquiry in tie.inquiries {
          agree_in_range(inquiry.survey.formula.inputs, first.readings[at], second.readings[at])
        }
      }
    }
  }

  prove every inquiry in tie.inquiries {
    narrowing.questions_leave_nothing_open(inquiry.survey.formula, inquiry.standing)
  } by {
    narrowing.promises_follow(inquiry)
  }

  prove every version: Version {
    if is_version(tie, version) {
      every at, inquiry in tie.inquiries { inquiry.standing.in_play.has(version.readings[at]) }
    }
  }
}

// Returns the questions for each member of the tie, in the order of its own questions.
pub fn questions(tie: Tie) -> List<List<Situation>> {
  claim result.size == tie.inquiries.size and every at, inquiry in tie.inquiries {
    every question in result[at] { inquiry.standing.questions.has(question) }
  }

  // Once the sheet is filled in, all the versions that are left are the same in every formula.
  claim every first: Version {
    every second: Version {
      if is_version(tie, first)
          and is_version(tie, second)
          and answer_alike(first, second, result) {
        every at, inquiry in tie.inquiries {
          agree_in_range(inquiry.survey.formula.inputs, first.readings[at], second.readings[at])
        }
      }
    }
  }

  // This saves going through the readings of a formula that stands alone.
  if tie.inquiries is [only] {
    proof narrowing.promises_follow(only)
    prove every setting: Int {
      every reading: Rule {
        if is_in_play_under(only, setting, reading) { only.standing.in_play.has(reading) }
      }
    }

    return [only.standing.questions]
  }

  var alike: Pairs = List.filled_by(most_settings, setting => if tie.settings.has(setting) {
    tie.settings
  } else {
    BitSet.new()
  })

  all = tie.inquiries.map(inquiry => inquiry.standing.questions)
  unavoided = tie.inquiries.map(
    inquiry => inquiry.standing.questions.filter(each => not inquiry.avoids(each))
  )
  proof own_questions_settle(tie, all)
  preferred = choose_in_turn(tie, unavoided, edit alike)
  if unavoided == all { return preferred }

  // The versions that are still alike differ only in avoided situations, if at all.
  remaining = choose_in_turn(tie, all, edit alike)
  chosen = List.filled_by(
    all.size,
    at => all[at].filter(each => preferred[at].has(each) or remaining[at].has(each)),
  )

  prove every at in 0..all.size {
    chosen.size == all.size
      and (every each in preferred[at] { chosen[at].has(each) })
      and every each in remaining[at] { chosen[at].has(each) }
  }

  prove every first: Version {
    every second: Version {
      if is_version(tie, first)
          and is_version(tie, second)
          and answer_alike(first, second, chosen) {
        answer_alike(first, second, all)
      }
    }
  } by {
    prove answer_alike(first, second, preferred)
    prove answer_alike(first, second, remaining)
  }

  chosen
}
