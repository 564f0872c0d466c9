// Formulas that share conventions, and what their answers say together.
import ./answers { Answer }
import ./conventions { Settings, all_settings, most_settings }
import ./formula { Formula }
import ./narrowing { Inquiry, about, allows }
import ./rule { Rule }
import ./survey { Survey, gives }

// Which tie a formula is in, and which of its members it is. Both count in the rulebook's order.
pub data Place { tie: Size, member: Size }

// For each formula, this gives the position of the first one that it's tied to, which may be
// itself.
fn leaders_of(formulas: [Formula]) -> List<Size> {
  var leaders = List<Size>(), first_to_name = Map<Int, Size>()
  for at, formula in formulas {
    leaders.push(at)
    for convention in formula.conventions {
      (own, other) = (leaders[at], leaders[first_to_name.get_or_insert(convention.id, at)])
      for edit leader in leaders {
        if leader == max(own, other) { leader = min(own, other) }
      }
    }
  }

  leaders
}

// A formula that's tied to no other is a tie of its own.
pub fn places(formulas: [Formula]) -> List<Place> {
  var next_places = Map<Size, Place>(), found = List<Place>()
  for leader in leaders_of(formulas) {
    first = Place { tie: next_places.size, member: 0 }
    edit next = next_places.get_or_insert(leader, first)
    found.push(next)
    next.member += 1
  }

  found
}

pub fn settings_in_play(tied: [Frozen<Survey>], all_answers: [Answer]) -> Settings {
  claim every setting: Int {
    result.has(setting)
      == (0 <= setting < most_settings
        and every survey in tied { allows(survey, about(survey, all_answers), setting) })
  }

  var settings = all_settings()
  for survey in tied {
    settings.retain_all(narrowing.allowed(survey, about(survey, all_answers)))
  }

  settings
}

spec fn is_empty(settings: Settings) -> Bool {
  every setting in 0..most_settings { not settings.has(setting) }
}

// Tied formulas, the answers about them, and the settings that those leave in play.
pub type Tie { pub readonly inquiries: List<Inquiry>, pub readonly settings: Settings }
  claim every inquiry in @inquiries { identical(inquiry.settings, @settings) }

  // A setting is in play exactly when each formula has a reading under it that fits its answers.
  claim every setting: Int {
    @settings.has(setting)
      == (0 <= setting < most_settings
        and every inquiry in @inquiries { allows(inquiry.survey, inquiry.answers, setting) })
  }

  // Once answers clash, none of them wins. Until then, no formula is contradicted.
  claim every inquiry in @inquiries {
    (inquiry.standing.verdict == :contradicted) == is_empty(@settings)
  }

  // Without conventions, a formula's own answers are all that count.
  claim if @inquiries is [only] and only.survey.formula.conventions.size == 0 {
    every reading in only.survey.readings {
      only.standing.in_play.has(reading) == narrowing.fits_all(reading, only.answers)
    }
  }

// If a formula allows every setting in play, it has a reading in play exactly when there is one.
proof fn is_contradicted_with_no_setting(inquiry: Inquiry) {
  require every setting: Int {
    if inquiry.settings.has(setting) {
      0 <= setting < most_settings and allows(inquiry.survey, inquiry.answers, setting)
    }
  }

  claim (inquiry.standing.verdict == :contradicted) == is_empty(inquiry.settings)
}

pub fn Tie.new(tied: [Frozen<Survey>], all_answers: [Answer]) -> Tie {
  claim result.inquiries.size == tied.size and every at, inquiry in result.inquiries {
    identical(inquiry.survey, tied[at]) and inquiry.answers == about(tied[at], all_answers)
  }

  settings = settings_in_play(tied, all_answers)

  // With `map` in place of this loop, the proof fails.
  var inquiries = List<Inquiry>()
  for done, survey in tied {
    invariant inquiries.size == done and every at, inquiry in inquiries {
      identical(inquiry.survey, tied[at])
        and identical(inquiry.settings, settings)
        and inquiry.answers == about(tied[at], all_answers)
    }

    inquiries.push(Inquiry.new(survey, all_answers, settings))
  }

  prove every inquiry in inquiries {
    (inquiry.standing.verdict == :contradicted) == is_empty(inquiry.settings)
  } by {
    is_contradicted_with_no_setting(inquiry)
  }

  Tie { inquiries, settings }
}

pub fn Tie.is_contradicted(self) -> Bool {
  claim result == is_empty(@settings)

  not @settings.has_any(all_settings())
}

// Returns the members whose own answers rule out some setting.
pub fn Tie.restricting(self) -> List<Size> {
  claim every member in result { member < @inquiries.size }
  claim every member, inquiry in @inquiries {
    result.has(member)
      == any setting in 0..most_settings { not allows(inquiry.survey, inquiry.answers, setting) }
  }

  members: List<Size> = List.filled_by(@inquiries.size, at => at)
  members.filter(
    at => not narrowing.allowed(@inquiries[at].survey, @inquiries[at].answers)
      .has_all(all_settings())
  )
}

// Chooses the reading to print for each member that's settled. Its readings in play only agree in
// range, so taking each member's first could print `round down` beside `round toward_zero`.
pub fn Tie.rules(self) -> List<Rule?> {
  claim result.size == @inquiries.size
  claim every at, inquiry in @inquiries {
    (result[at] is not none) == (inquiry.standing.verdict == :settled)
      and if result[at] is some(rule) { inquiry.standing.in_play.has(rule) }
  }

  // One setting in play gives them all.
  claim is_empty(@settings) or any setting in 0..most_settings {
    @settings.has(setting) and every at, inquiry in @inquiries {
      if result[at] is some(rule) { gives(inquiry.survey, setting, rule) }
    }
  }

  var settings = copy @settings, rules = List<Rule?>()
  for done, inquiry in @inquiries {
    invariant rules.size == done and every at in 0..done {
      (rules[at] is not none) == (@inquiries[at].standing.verdict == :settled)
        and if rules[at] is some(rule) { @inquiries[at].standing.in_play.has(rule) }
    }

    invariant is_empty(@settings) or not is_empty(settings)
    invariant every setting: Int {
      if settings.has(setting) {
        @settings.has(setting) and every at in 0..done {
          if rules[at] is some(rule) { gives(@inquiries[at].survey, setting, rule) }
        }
      }
    }

    if inquiry.standing.verdict != :settled {
      rules.push(none)
      continue
    }

    // Each setting in play gives some reading that fits, so there's always a first.
    first = narrowing.positions_in_play(inquiry.survey, inquiry.answers, settings)[0]
    settings.retain_all(inquiry.survey.given_by[first])
    rules.push(inquiry.survey.readings[first])
  }

  rules
}
