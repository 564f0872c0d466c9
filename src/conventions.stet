// Choices that hold for the whole game, which any formula can link to.
import bitset { BitSet }

// The conventions' numbers of options may multiply to no more than this.
pub const most_settings = 1024

// A setting takes an option of each convention. It's a number below `most_settings` that has a
// digit for each, in a base that's its number of options. Numbers that differ only in digits that
// some formulas don't use are the same setting to them, so all formulas can share one numbering.
pub type Settings = BitSet

pub fn all_settings() -> Settings {
  claim every setting: Int { result.has(setting) == (0 <= setting < most_settings) }

  BitSet.new().complement(most_settings)
}

pub data Option { name: Text, taken_by: Settings }

// Every choice that's linked to the convention has its id.
pub data Convention { id: Int, name: Text, options: List<Option> }

// `place_value` is the product of the earlier conventions' numbers of options.
pub fn Convention.new(id: Int, name: Str, words: [Text], place_value: Int) -> Convention {
  var options = words.map(word => Option { name: word, taken_by: BitSet.new() })
  for setting in 0..most_settings {
    options[setting / place_value % words.size].taken_by.add(setting)
  }

  Convention { id, name, options }
}

// Names the options that at least one of these settings takes.
pub fn Convention.options_in(self, settings: Settings) -> List<Text> {
  @options.filter(option => option.taken_by.has_any(settings)).map(option => option.name)
}

// Lists each way that these settings have of taking an option of every convention.
pub fn combinations(named: [Convention], settings: Settings) -> List<List<Text>> {
  if settings.is_empty() { return [] }
  first = named.first() else return [[]]
  first.options.flat_map(option => {
    var taking = copy settings
    taking.retain_all(option.taken_by)
    combinations(named[1..], taking).map(rest => [option.name] + rest)
  })
}
