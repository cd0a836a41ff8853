// Finds the shortest key sequences after which the two cores show different screens.
import ./keyboard { Keystroke }
import ./pair { Pair }
import ./screen { Extent }

// Each sequence is `start`, followed by up to `depth` keys from `keys`.
pub data Search { start: List<Keystroke>, keys: List<Keystroke>, depth: Size, extent: Extent }

pub data Findings {
  // These all have the same length. Of sequences that end in the same state, only the first is
  // here.
  shortest: List<List<Keystroke>>,
  states: Size,
}

// Searches breadth first. The candidates leave out `start`, which is only pressed once.
pub fn Search.run(self) -> Findings {
  origin = Pair.after(@start)
  var seen = Set<Text>(), candidates: List<List<Keystroke>> = [[]], length = 0
  loop {
    var agreeing = List<List<Keystroke>>(), shortest = List<List<Keystroke>>()
    for keys in take candidates {
      var cores = origin.fork()
      cores.press(keys)
      if not seen.add(cores.state()) { continue }
      if cores.screens(@extent).differ() {
        shortest.push(@start + keys)
      } else {
        agreeing.push(keys)
      }
    }

    if not shortest.is_empty() or agreeing.is_empty() or length == @depth {
      return Findings { shortest, states: seen.size }
    }

    candidates = agreeing.flat_map(keys => @keys.map(key => keys + [key]))
    length += 1
  }
}
