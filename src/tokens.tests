fn texts(source: Str) -> List<Text> { Tokens.new(source).all.map(token => token.text) }

test "a range isn't a decimal, and long symbols stay whole" {
  expect texts("-2..3 1.5<=x_1=>?").join(" ") == "- 2 .. 3 1.5 <= x_1 => ?  "
}

test "comments, blank lines, a byte-order mark and CR LF are skipped" {
  var input = Tokens.new("\u{feff}# top\r\n\r\n  says \"a # b\" # why\r\n")
  expect input.next().line == 3 and input.eat("says")
  expect input.eat_kind(:quoted) == "a # b"
  input.need_line_end()
  expect input.next().kind == :file_end
}

test "a phrase is consumed whole or not at all" {
  var input = Tokens.new("at most \"end\"")
  expect not input.eat("at least") and input.eat("at most")
  expect not input.eat("end")
  expect input.unexpected("`end`").message == "expected `end`, but found text in quotes"
}

test "text that has no tokens is refused with its line" {
  expect Tokens.new("a\n2 × 3") fails Mistake { line: 2, message: "unexpected character `×`" }
  expect Tokens.new("\"open") fails Mistake { message: "the closing quote is missing", .. }
  expect Tokens.new("\"\u{1b}[2J\"") fails Mistake { line: 1, .. }
}

test "any text is split or refused" (source: Text) {
  input = Tokens.new(source) catch _ { return }
  expect input.all.last()?.kind == :file_end
}

// These are all the breaks at which Unicode says that an editor has to begin a new line.
const line_breaks: List<Text> = [
  "\n",
  "\r\n",
  "\r",
  "\u{b}",
  "\u{c}",
  "\u{85}",
  "\u{2028}",
  "\u{2029}",
]

test "whatever ends a line, the next one is read or the file is refused" {
  line_break = each(line_breaks)
  above = each("", "halve", "says \"a\"", "#", "# \"why", "halve  # é\t")
  below = each("double", "f: a=1 => 2  # sure")
  found = texts("{above}{line_break}{below}") catch _ {
    expect not line_break.ends_with("\n")
    return
  }

  expect found == texts("{above}\n{below}")
}
