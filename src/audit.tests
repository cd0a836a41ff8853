import ./plain
import ./setup { desktop_after, old_core_after, one_cell, search_of, usual_extent }

// There's a habit for each word.
fn habits_of(words: Str) -> List<Habit> {
  words.words().map(word => Habit { name: word, keys: keyboard.parse(word) })
}

fn ruled(start: Str, keys: Str, depth: Size, letters: Str) -> (Verdict, Text) {
  ruling = judge(search_of(start, keys, depth), habits_of(letters))[0]
  (ruling.verdict, keyboard.spell(ruling.lead_up))
}

test "a longer lead-up that differs outranks a shorter one that parts unseen" {
  expect ruled("", "ost", 3, "J") == (:same, "")
  expect ruled("", "ost", 4, "J") == (:parts_unseen, "o o s o")
  expect ruled("", "ost", 5, "J") == (:differs, "o t o s o")
}

test "of equally short lead-ups, a verdict names the first in the order of the keys" {
  expect ruled("", "ost", 5, "Jk") == (:differs, "o o s o")
  expect ruled("", "tso", 5, "Jk") == (:differs, "o o t o")
}

test "a habit is only compared at its end" { expect ruled("ooso", "", 0, "Jkl") == (:same, "") }

test "judging habits ends when the states run out, or every habit differs" {
  expect ruled("ooo", "hl", 1_000_000_000, "x") == (:same, "")
  expect ruled("", "os", 1_000_000_000, "Jk") == (:differs, "o o s o")
}

test "habits aren't judged if no lead-up has a window, or none is fair" {
  expect ruled("", "hjkl", 8, "to") fails NoWindows {}
  expect ruled("oosoJ", "kl", 1, "hl") fails NoFairLeadUp {}
}

fn has_one_tree(keys: [Keystroke]) -> Bool {
  old_core_after(keys: keys).outline() == desktop_after(keys: keys).outline()
}

fn looks_different(keys: [Keystroke], size: Extent) -> Bool {
  plain.differ(old_core_after(keys: keys).panes(size), plain.panes(desktop_after(keys: keys), size))
}

// Presses every lead-up from an empty screen, without Pair or Screen, and judges each habit alone.
fn expect_as_brute_force(search: Search, habits: [Habit]) {
  var longest: List<List<Keystroke>> = [[]], lead_ups: List<List<Keystroke>> = [[]]
  for _ in 0..search.depth {
    longest = longest.flat_map(keys => search.keys.map(key => keys + [key]))
    lead_ups.extend(longest)
  }

  fair = lead_ups.filter(keys => has_one_tree(search.start + keys))
  if fair.is_empty() {
    expect judge(search, habits) fails NoFairLeadUp {}
    return
  }

  expect judge(search, habits) == habits.map(habit => by_brute_force(search, fair, habit))
}

fn by_brute_force(search: Search, fair: [List<Keystroke>], habit: Habit) -> Ruling {
  for lead_up in fair {
    if looks_different(search.start + lead_up + habit.keys, search.extent) {
      return Ruling { habit, verdict: :differs, lead_up }
    }
  }

  lead_up = fair.first_where(keys => not has_one_tree(search.start + keys + habit.keys))
    else return Ruling { habit }
  Ruling { habit, verdict: :parts_unseen, lead_up }
}

test "habits get the verdicts that trying every lead-up gives" {
  set_time_limit(120s)
  (start, keys, depth) = each(("", "tso", 6), ("oo", "ohsx", 4), ("oosoJ", "klxo", 4))
  size = each(usual_extent, one_cell)
  search = Search { ..search_of(start, keys, depth), extent: size }
  expect_as_brute_force(search, habits_of("x Jk hl xx J soJk Jxolo Jk"))
}

test "verdicts match trying every lead-up, for any start, keys and habits" (
  earlier: List<Keystroke>,
  keys: List<Keystroke>,
  own: (Keystroke, List<Keystroke>),
) {
  start = keyboard.parse(each("oovoto", "oosoJ")) + earlier.first_items(8)
  search = Search { start, keys: keys.first_items(4) + [:open], depth: 2, extent: usual_extent }
  drawn = Habit { name: "drawn", keys: [own.0] + own.1.first_items(6) }
  expect_as_brute_force(search, habits_of("Jk x") + [drawn])
}
