// The search's proof assumes that a pair's state decides all that it does next. These test that.
import ./keyboard
import ./setup { pair_after, usual_extent }

// The last two leave the old core with a faulty memory, which a fork has to keep.
table Start | letters: Str {
  empty     | ""
  dissolved | "otosoL"
  left      | "ovosoo kj L"
}

test "a fork does what the pair that it came from does" (
  start: Start,
  earlier: List<Keystroke>,
  later: List<Keystroke>,
) {
  var pair = pair_after(start.letters, earlier)
  var forked = pair.snapshot().fork()
  expect forked.outlines() == pair.outlines()
  for key in later {
    pair.press([key])
    forked.press([key])
    expect forked.outlines() == pair.outlines() and forked.newer == pair.newer
  }

  expect forked.screens(usual_extent) == pair.screens(usual_extent)
}

test "pairs with the same state have the same trees and memories" {
  start = keyboard.parse(each("oto", "oovoh"))
  var known = Map<Text, (Outline, Desktop)>(), sequences: List<List<Keystroke>> = [start]
  for _ in 0..3 {
    sequences = sequences.flat_map(keys => Keystroke.all.map(key => keys + [key]))
    for keys in sequences {
      pair = Pair.after(keys)
      whole = (pair.older.outline(), pair.newer)
      expect known.get_or_insert(pair.state(), whole) == whole
    }
  }
}

test "a preview shows what pressing the keys does" (
  start: Start,
  earlier: List<Keystroke>,
  later: List<Keystroke>,
  size: Extent,
) {
  var pair = pair_after(start.letters, earlier)
  previewed = pair.snapshot().preview(later, size)
  pair.press(later)
  expect previewed == (pair.outlines(), pair.screens(size))
}
