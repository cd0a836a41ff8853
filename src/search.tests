import ./keyboard

const extent = Extent { width: 36, height: 9 }

fn search_of(start: Str, keys: Str, depth: Size) -> Search {
  Search { start: keyboard.parse(start), keys: keyboard.parse(keys), depth, extent }
}

fn found(start: Str, keys: Str, depth: Size) -> List<Text> {
  search_of(start, keys, depth).run().shortest.map(sequence => keyboard.spell(sequence))
}

test found {
  "ovoso", "hL", 1   => []
  "ovoso", "hL", 2   => ["o v o s o L h"]
  "ovoso", "hLLh", 9 => ["o v o s o L h"]
  "ovosoLh", "o", 0  => ["o v o s o L h"]
  "ovoso", "", 9     => []
}

test "a search ends when it runs out of states" {
  expect search_of("ooo", "hl", 1_000_000_000).run() == Findings { shortest: [], states: 4 }
}

// Tries every sequence, with no memory of the states that it has been in.
fn by_brute_force(search: Search) -> List<List<Keystroke>> {
  for length in 0..=search.depth {
    var differing = List<List<Keystroke>>()
    for number in 0..search.keys.size.pow(length) {
      var keys = copy search.start
      for place in reverse 0..length {
        keys.push(search.keys[number / search.keys.size.pow(place) % search.keys.size])
      }

      var cores = Pair.after(keys)
      screens = cores.screens(search.extent)
      if screens.older != screens.newer { differing.push(keys) }
    }

    if not differing.is_empty() { return differing }
  }

  []
}

fn expect_as_brute_force(search: Search) {
  (shortest, expected) = (search.run().shortest, by_brute_force(search))
  expect shortest.first() == expected.first()
  expect shortest.all(keys => expected.has(keys))
  expect shortest.size
    == Set.of(expected.map(keys => {
      cores = Pair.after(keys)
      (cores.outlines(), cores.newer)
    })).size
}

test "it finds what trying every sequence finds" {
  (start, keys, depth) = each(("", "ovLh", 7), ("oov", "otxhK", 5), ("ovosoo", "hjkL", 4))
  expect_as_brute_force(search_of(start, keys, depth))
}

test "it does so from any start" (keys: List<Keystroke>) {
  start = keyboard.parse("oovoto") + keys.first_items(12)
  expect_as_brute_force(Search { start, keys: Keystroke.all, depth: 2, extent })
}

test "splits may nest 200 deep" { expect found("so".repeat(200), "hx", 1) == [] }
