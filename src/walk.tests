import ./setup { pair_after, usual_extent }

fn walked(start: Str, alphabet: Str, length: Size, aspect: Aspect) -> Walk {
  var walk = Walk(pair_after(start).snapshot(), keyboard.parse(alphabet), aspect)
  for _ in 0..length { walk = walk.lengthened() }
  walk
}

fn Walk.latest_that_were(self, comparison: trial.Comparison) -> List<Text> {
  @latest.filter(tried => tried.comparison == comparison).map(tried => keyboard.spell(tried.keys))
}

// The fair lead-ups of just this length.
fn fair(start: Str, alphabet: Str, length: Size) -> List<Text> {
  walked(start, alphabet, length, :outlines).latest_that_were(:equal)
}

test "lead-ups come in the order of the keys, and reach each state once" {
  expect fair("", "ov", 0) == [""]
  expect fair("", "ov", 2) == ["o o", "o v"]
  expect fair("", "vovo", 2) == ["o v", "o o"]
  expect fair("oo", "hl", 2) == []
}

test "cores that have parted, even visibly, may come together again" {
  expect fair("oosoJ", "kl", each(0, 1)) == []
  expect fair("oosoJ", "kl", 2) == ["k l"]
}

test "cores that part unseen are unequal in their outlines, and equal in their screens" {
  expect walked("ooso", "J", 1, :outlines).latest_that_were(:unequal) == ["J"]
  expect walked("ooso", "J", 1, :screens(usual_extent)).latest_that_were(:equal) == ["J"]
}
