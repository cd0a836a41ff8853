fn habits_read_from(text: Str) -> List<Text> {
  parse_file(text).map(habit => "{habit.name}={keyboard.spell(habit.keys)}")
}

test habits_read_from {
  "push down: J k\nclose: x\nglance: hl\n"        => ["push down=J k", "close=x", "glance=h l"]
  "# a: q\r\n \r\n\t sink :\tJ\r\n  # b\r\nc:x"   => ["sink=J", "c=x"]
  "settle #2: l"                                  => ["settle #2=l"]
  "close: x\nClose: x"                            => ["close=x", "Close=x"]
  "\u{feff}# mine\n\u{a0}\n\u{a0}à côté\u{a0}: l" => ["à côté=l"]
}

test "a file with only skipped lines has no habits" {
  expect parse_file(each("", "\n", " \t\r\n", "# close: x\n\n  #")) fails NoHabits {}
}

test "the first bad line is named, counting those that are skipped" {
  (line, mistake) = each(
    ("close x", Mistake.no_colon),
    (" : x", Mistake.no_name),
    ("close:  ", Mistake.no_keys),
    ("quit: q", Mistake.unknown_key),
    ("close: x: x", Mistake.unknown_key),
    ("close: x # it", Mistake.unknown_key),
    (" glance : lh", Mistake.repeated_name),
  )
  expect parse_file("# mine\nglance: hl\n\n{line}\nalso bad\n") fails BadLine { number: 4, mistake }
}

test "any text is either read as habits or refused" (text: Text) {
  _ = parse_file(text) catch _ { return }
}

table Line    | content: Str {
  glance      | "glance: hl\n"
  windows     | " push down : J k\r\n"
  accented    | "\u{a0}à côté: l\n"
  comment     | "# close: x\n"
  remark      | "  # mine\r\n"
  blank       | "\n"
  unfinished  | "sink: J"
  unknown_key | "quit: q\n"
  no_name     | ": x\n"
  no_keys     | "close:\n"
}

type Reading = habits(List<Habit>) | bad_line(BadLine) | no_habits

fn reading_of(text: Str) -> Reading {
  habits = parse_file(text) catch e {
    return match e {
      BadLine(line) => :bad_line(line)
      NoHabits(_) => :no_habits
    }
  }

  :habits(habits)
}

test "byte-order marks change neither the habits nor the refusal, wherever they stand" (
  lines: List<Line>,
) {
  text = lines.map(line => line.content).join("")
  wanted = reading_of(text)
  var at = 0, all_marked = ""
  for letter in text.chars {
    expect reading_of("{text[..at]}\u{feff}{text[at..]}") == wanted
    all_marked.add("\u{feff}{letter}\u{feff}")
    at += letter.utf8_size()
  }

  expect reading_of(all_marked) == wanted
  expect reading_of("{text}\u{feff}\u{feff}") == wanted
}
