import ./pair { Pair }

// The fair lead-ups of just this length.
fn fair(start: Str, alphabet: Str, length: Size) -> List<Text> {
  var walk = Walk(Pair.after(keyboard.parse(start)).snapshot(), keyboard.parse(alphabet))
  for _ in 0..length { walk.lengthen() }
  walk.latest.filter(tried => tried.verdict is :agreed).map(tried => keyboard.spell(tried.keys))
}

test "lead-ups come in the order of the keys, and reach each state once" {
  expect fair("", "ov", 0) == [""]
  expect fair("", "ov", 2) == ["o o", "o v"]
  expect fair("", "vovo", 2) == ["o v", "o o"]
  expect fair("oo", "hl", 2) == []
}

test "cores that have parted, even visibly, may come together again" {
  expect fair("oosoJ", "kl", each(0, 1)) == []
  expect fair("oosoJ", "kl", 2) == ["k l"]
}
