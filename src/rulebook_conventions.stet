// Reads the conventions above the first formula, and links a formula's choices to them.
part of rulebook

// Reads `?` or `{a | b}`.
fn Reader.option_words(edit self) -> List<Text> {
  if @tokens.eat("?") { return Rounding.all.map(each => "{each.name}") }
  if not @tokens.eat("\{") {
    fail @tokens.unexpected("options, such as `\{before | after}` or `?`")
  }

  var seen = Set<Text>()
  @options(reader => {
    word = reader.tokens.need_kind(:word, "a word")
    if not seen.add(word) {
      fail reader.tokens.mistake("the option `{word}` is listed twice")
    }

    word
  })
}

// Reads the lines that begin with `convention`.
fn Reader.read_conventions(edit self) {
  var setting_count = 1
  while @tokens.eat("convention") {
    line = @tokens.next().line

    // `{maybe: …}` is a step, so no choice could link to this name.
    if @tokens.sees("maybe") { fail @name_taken("maybe") }
    name = @new_name()
    @tokens.need("=")
    options = @option_words()
    @tokens.need_line_end()

    @choice_count += 1
    @conventions.push(Convention.new(@choice_count, name, options, setting_count))
    setting_count *= options.size
    if setting_count > most_settings {
      fail Mistake {
        line,
        message: "with `{name}`, the conventions' numbers of options multiply to "
          + "{setting_count.with_commas()}, and the limit is {most_settings.with_commas()}",
      }
    }
  }
}

// Returns the convention with this name, if there is one, and notes that the formula names it.
fn Reader.use_convention(edit self, name: Str) -> Convention? {
  convention = copy (try @conventions.first_where(each => each.name == name))
  @used_conventions.add(convention.id)
  convention
}

fn Reader.convention_as_rounding(self, convention: Convention) -> OpenRounding {
  options: List<OpenRounding> = convention.options.map(option => {
    word = option.name
    if word == "exact" { return :exact }
    :fixed(
      Rounding.from_name(word) else fail @tokens.mistake(
        "the convention `{convention.name}` can't say how to round, as `{word}` isn't a way to round"
      )
    )
  })

  :choice(Choice { id: convention.id, options })
}
