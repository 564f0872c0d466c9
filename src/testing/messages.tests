// The messages that several tests expect. They're written out here, and not taken from report.stet,
// so that a slip there is noticed.

// What `ask` prints for a question about one input, up to the line end after the reply.
pub fn asked(formula: Str, distinct: Int, fact: Str, options: [Str]) -> Text {
  "{formula}: {distinct} distinct readings are in play.\nWhat is the score in this situation?\n"
    + "  {fact}\nIt could be:\n  {options.join("\n  ")}\nScore, skip, next or quit: \n"
}

pub const mark = "This can't come up in play, but an answer here counts like any other."

// The warning about a rule that rests on avoided answers. `situation` is like "f: a=1".
pub fn resting_warning(situation: Str) -> Text {
  "{situation.cut(':').0}: this rule rests on answers about avoided situations. Without them, the "
    + "smallest open question is:\n  {situation} => ?\n"
}

pub const all_avoided_warning =
  "f: every situation is avoided, so its rule has no test case that can come up.\n"

pub fn unlinked_warning(place: Str, name: Str) -> Text {
  "{place}: the choice `{name}` is linked to nothing, as no convention or other choice in its "
    + "formula has that name.\n"
}

pub fn too_many_ways(name: Str) -> Text {
  "{name}: its choices and orders can be taken in more than 500,000 ways, which is the limit. "
    + "Put fewer lines in an `any order`, settle some choices, or link them with a name"
}

pub const same_situation_heading = "these answers give different scores for the same situation:"

pub const no_reading_headings: List<Text> = [
  "no reading gives this answer:",
  "no reading gives all of these answers together:",
]

pub const advice =
  "Ask the designer, and then correct an answer, or add the reading that the formula lacks.\n"
