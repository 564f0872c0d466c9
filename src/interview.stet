// The ask command, which puts one question at a time to the designer.
part of commands

type Reply = score(Fraction) | skip | next | quit

// Returns none if the input has ended.
fn prompt(text: Str) -> Text? {
  print(text)
  line = io.read_stdin_line(Size.max_items()) catch e { fail bad_input("{e.unquoted()}") }
  (try line).utf8_lossy().trim().lower_ascii()
}

// A score that no reading in play gives may be a slip of the finger, or may be the truth. So the
// designer is asked which.
fn read_reply(inquiry: Inquiry, situation: [Int]) -> Reply {
  loop {
    typed = prompt("Score, skip, next or quit: ") else return :quit
    if typed == "skip" { return :skip }
    if typed == "next" { return :next }
    if typed == "quit" { return :quit }
    score = fraction.parse(typed) else {
      print("Write a number, such as 3, 2.5 or 7/3.\n")
      continue
    }

    if inquiry.standing.in_play.any(each => merging.known_score(each, situation) == score) {
      return :score(score)
    }

    sure = prompt("No reading in play gives {score}. Save it anyway? (yes/no) ") else return :quit
    if sure == "yes" or sure == "y" { return :score(score) }
  }
}

fn with_line(earlier: [u8], line: Str) -> List<u8> {
  // All that was saved is kept, and the new line can't run on from the last one.
  claim result == earlier + line.bytes + ['\n'] or result == earlier + ['\n'] + line.bytes + ['\n']
  claim earlier.size == 0 or result[result.size - line.size - 2] == '\n'

  gap = if earlier.is_empty() or earlier.ends_with("\n") { "" } else { "\n" }
  concat([earlier, "{gap}{line}\n"])
}

// This replaces the whole file and doesn't append to it, since an append that a crash cut short
// could turn a score of 12 into 1.
fn save_answer(path: Path, line: Str) {
  io.update(path, had => with_line(had else [], line)) catch e {
    fail Failure { exit: :write_failed, message: "couldn't save `{line}`: {e.unquoted()}" }
  }
}

// What the designer has put off in this run, for one formula. `next` sets all of it aside.
type PutOff { skipped: Set<Situation> = Set(), is_set_aside: Bool = false }

type Interview {
  scope: Scope,
  formulas: List<Formula>,  // An answer may be about any of the rulebook's formulas.
  earlier: List<Answer>,    // These are from the files other than the one that's saved to.
  save_path: Path,
  save_name: Text,
  put_off: Map<Text, PutOff> = Map(),  // This has each shown formula, by its name.
}

// The file is read each time, so answers that another run has saved there count at once.
fn Interview.answers(self) -> List<Answer> {
  exists = io.exists(@save_path) catch e { fail bad_input("{e.unquoted()}") }
  if exists {
    @earlier + loading.read_answers(@save_path, @save_name, @formulas)
  } else {
    @earlier
  }
}

// Says whether a shown formula that's tied to this one has a question that isn't avoided. Its
// answer may make an avoided question needless.
fn Interview.can_ask_elsewhere(self, name: Str, given: [Answer]) -> Bool {
  tied = @scope.tied_with(name)
  if tied.size == 1 { return false }

  for other in Tie.new(tied, given).inquiries {
    put_off = @put_off.get(other.name()) else continue
    if other.name() == name or put_off.is_set_aside { continue }
    question = choosing.next_question(other, put_off.skipped) else continue
    if not other.avoids(question) { return true }
  }

  false
}

// Asks about one formula until there's nothing to ask for now, or the designer moves on. Returns
// false if they quit.
fn Interview.ask_about(edit self, name: Str) -> Bool {
  // Only the designer can leave a formula that still has a question, unless that can wait.
  claim if succeeds {
    last read_reply returned :next
      or last read_reply returned :quit
      or last choosing.next_question returned none
      or last Interview.can_ask_elsewhere returned true
  }

  claim if succeeds and not result { last read_reply returned :quit }
  claim before save_answer(_, _) { last read_reply returned :score(_) }

  loop {
    given = @answers()
    inquiry = @scope.inquiry(name, given)
    situation = choosing.next_question(inquiry, @put_off[name].skipped) else {
      if inquiry.standing.verdict != :open { print("{report.introduction(inquiry)}\n") }
      return true
    }

    if inquiry.avoids(situation) and @can_ask_elsewhere(name, given) { return true }

    print(report.introduction(inquiry) + report.question(inquiry, situation))
    reply = read_reply(inquiry, situation)
    if reply is :score(score) {
      save_answer(@save_path, answers.line_text(inquiry.survey.formula, situation, score))
    }

    print("\n")
    match reply {
      :score(_) => {}
      :skip => @put_off[name].skipped.add(situation)
      :next => {
        @put_off[name].is_set_aside = true
        return true
      }
      :quit => return false
    }
  }
}

// An earlier run may have failed to get its last answer onto the disk, and this one won't ask
// again.
fn sync_if_present(path: Path) {
  {
    if io.exists(path) { io.update(path, had => copy (had else [])) }
  } catch e {
    fail Failure { exit: :write_failed, message: "can't save answers: {e.unquoted()}" }
  }
}

// Returns the shown formulas that still have a question, and that the designer hasn't set aside.
fn Interview.still_due(self, progress: Progress) -> List<Text> {
  claim every inquiry in progress.inquiries() {
    result.has(inquiry.name())
      or @put_off[inquiry.name()].is_set_aside
      or choosing.next_question(inquiry, @put_off[inquiry.name()].skipped) is none
  }

  due = progress.inquiries().filter(inquiry => {
    put_off = @put_off[inquiry.name()]
    not put_off.is_set_aside and choosing.next_question(inquiry, put_off.skipped) is not none
  })

  due.map(inquiry => inquiry.name())
}

fn Interview.run(edit self) -> Exit {
  // A question that had to wait is never forgotten.
  claim if succeeds {
    last Interview.ask_about returned false or last Interview.still_due returned []
  }

  sync_if_present(@save_path)
  var due = @scope.shown_names()
  @put_off = Map.of(due, name => (name, PutOff {}))
  loop {
    has_quit = not due.all(name => @ask_about(name))
    progress = @scope.progress(@answers())
    if has_quit { return show_unfinished(progress) }

    // A formula that this run has passed may be waiting, or a correction may have reopened it.
    due = @still_due(progress)
    if due.is_empty() { return show_unfinished(progress) }
  }
}
