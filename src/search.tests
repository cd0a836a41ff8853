import ./desktop { Desktop }
import ./keyboard
import ./outline { Outline }
import ./plain
import ./setup { desktop_after, old_core_after, one_cell, search_of, usual_extent }

fn shortest_differences(start: Str, keys: Str, depth: Size) -> List<Text> {
  search_of(start, keys, depth).run().shortest.map(sequence => keyboard.spell(sequence))
}

test shortest_differences {
  "ovoso", "hL", 1   => []
  "ovoso", "hL", 2   => ["o v o s o L h"]
  "ovoso", "hLLh", 9 => ["o v o s o L h"]
  "ovosoLh", "o", 0  => ["o v o s o L h"]
  "ovoso", "", 9     => []
}

test "a search ends when it runs out of states" {
  expect search_of("ooo", "hl", 1_000_000_000).run() == Findings { shortest: [], states: 4 }
}

// The search only asks the new core, so this asks the old one.
test "a search is refused just when the old core has no window, and no key gives it one" (
  earlier: List<Keystroke>,
  keys: List<Keystroke>,
) {
  start = keyboard.parse(each("", "oosoJk")) + earlier + keyboard.parse(each("", "xxx"))
  var older = old_core_after(keys: start)
  var had_window = not older.outline().windows().is_empty()
  for key in keys {
    older.press([key])
    if not older.outline().windows().is_empty() { had_window = true }
  }

  search = Search { start, keys, depth: 0, extent: usual_extent }
  if had_window { expect search.run() succeeds } else { expect search.run() fails NoWindows {} }
}

// Presses every sequence from an empty screen, without Pair or Screen. Of the differences that end
// in the same state, it keeps the first.
fn by_brute_force(search: Search) -> List<List<Keystroke>> {
  for length in 0..=search.depth {
    var differing = List<List<Keystroke>>(), ends = Set<(Outline, Desktop)>()
    for number in 0..search.keys.size.pow(length) {
      var keys = copy search.start
      for place in reverse 0..length {
        keys.push(search.keys[number / search.keys.size.pow(place) % search.keys.size])
      }

      var older = old_core_after(keys: keys)
      newer = desktop_after(keys: keys)
      if plain.differ(older.panes(search.extent), plain.panes(newer, search.extent))
          and ends.add((older.outline(), newer)) {
        differing.push(keys)
      }
    }

    if not differing.is_empty() { return differing }
  }

  []
}

fn expect_as_brute_force(search: Search) { expect search.run().shortest == by_brute_force(search) }

test "a search finds what trying every sequence finds" {
  set_time_limit(120s)
  (start, keys, depth) = each(("", "ovLh", 7), ("oov", "otxhK", 5), ("ovosoo", "hjkL", 4))
  expect_as_brute_force(search_of(start, keys, depth))
}

test "a search from any start finds what trying every sequence finds" (keys: List<Keystroke>) {
  start = keyboard.parse("oovoto") + keys.first_items(12)
  expect_as_brute_force(Search { start, keys: Keystroke.all, depth: 2, extent: usual_extent })
}

test "a search finds differences in only focus, visibility, the order of tabs or rectangles" {
  start = keyboard.parse(each("ooso", "otoso", "otosoLxolo", "oosoJxolo"))
  size = each(usual_extent, one_cell)
  expect_as_brute_force(Search { start, keys: Keystroke.all, depth: 2, extent: size })
}

test "a search may start from splits that nest 200 deep" {
  expect shortest_differences("so".repeat(200), "hx", 1) == []
}
