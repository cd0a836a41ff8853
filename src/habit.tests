fn listed(text: Str) -> List<Text> {
  parse_file(text).map(habit => "{habit.name}={keyboard.spell(habit.keys)}")
}

test listed {
  "push down: J k\nclose: x\nglance: hl\n"        => ["push down=J k", "close=x", "glance=h l"]
  "# a: q\r\n \r\n\t sink :\tJ\r\n  # b\r\nc:x"   => ["sink=J", "c=x"]
  "settle #2: l"                                  => ["settle #2=l"]
  "close: x\nClose: x"                            => ["close=x", "Close=x"]
  "\u{feff}# mine\n\u{a0}\n\u{a0}à côté\u{a0}: l" => ["à côté=l"]
}

test "a file with only skipped lines has no habits" {
  expect parse_file(each("", "\n", " \t\r\n", "# close: x\n\n  #")) fails NoHabits {}
}

test "the first bad line is named, counting those that are skipped" {
  (line, mistake) = each(
    ("close x", Mistake.no_colon),
    (" : x", Mistake.no_name),
    ("close:  ", Mistake.no_keys),
    ("quit: q", Mistake.unknown_key),
    ("close: x: x", Mistake.unknown_key),
    ("close: x # it", Mistake.unknown_key),
    (" glance : lh", Mistake.repeated_name),
  )
  expect parse_file("# mine\nglance: hl\n\n{line}\nalso bad\n") fails BadLine { number: 4, mistake }
}

test "any text is either read or refused" (text: Text) {
  _ = parse_file(text) catch _ { return }
}
