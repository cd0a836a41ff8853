// Finds the shortest key sequences after which the two cores show different screens.
import ./keyboard { Keystroke }
import ./pair { Pair, Snapshot }
import ./screen { Extent }
import ./trial { Machine, Trial }
import ./walk { Walk, are_real, explains_trials, misses_nothing, try_keys }

// Each sequence is `start`, followed by up to `depth` keys from `keys`.
pub data Search { start: List<Keystroke>, keys: List<Keystroke>, depth: Size, extent: Extent }

pub data Findings {
  // These all have the same length. Of sequences that end in the same state, only the first is
  // here.
  shortest: List<List<Keystroke>>,
  states: Size,
}

// Such a search would only see the empty screen, so finding no difference would mean nothing.
pub data NoWindows {}

// Walks until some screens differ. The walk's keys leave out `start`, which is only pressed once.
pub fn Search.run(self) -> Findings {
  // Each difference is real: those keys were pressed, and the screens differed.
  claim if succeeds {
    every found in result.shortest {
      any try_keys returned tried {
        tried.comparison is :unequal and found == @start + tried.keys and @allows(tried.keys)
      }
    }
  }

  // If any sequence makes the cores differ, a difference is found, and none that's longer.
  claim if succeeds {
    every cores: Machine, keys: List<Keystroke> {
      if explains_trials(cores) and @allows(keys) and cores.differs_after(keys) {
        not result.shortest.is_empty()
          and every found in result.shortest { found.size <= @start.size + keys.size }
      }
    }
  }

  // It refuses every search that could never have a window, and no other.
  claim (fails NoWindows) == not @can_have_a_window()

  claim before Pair.after(keys) { keys == @start }
  claim before Pair.screens(_, extent) { extent == @extent }
  claim before try_keys(_, _, aspect, _) { aspect == :screens(@extent) }

  var walk = Walk(@origin(), @keys, :screens(@extent))
  while not walk.latest.any(is_difference) and not @is_covered_by(walk) {
    invariant walk.alphabet == @keys and walk.aspect == :screens(@extent) and walk.length <= @depth
    invariant are_real(walk.log)
    invariant every tried in walk.log { tried.keys.size == walk.length or not is_difference(tried) }

    walk = walk.lengthened()
  }

  proof misses_nothing(walk)
  shortest = walk.latest.filter(is_difference).map(tried => @start + tried.keys)
  Findings { shortest, states: walk.states_compared() }
}

fn is_difference(tried: Trial) -> Bool { tried.comparison is :unequal }

// The walk has reached the depth, or has run out of new states.
pub fn Search.is_covered_by(self, walk: Walk) -> Bool {
  walk.length == @depth or walk.latest.is_empty()
}

// The cores as `start` leaves them.
pub fn Search.origin(self) -> Snapshot {
  claim (fails NoWindows) == not @can_have_a_window()

  proof only_opening_gives_a_window(self)
  origin = Pair.after(@start).snapshot()
  if origin.newer.history.is_empty() and not @keys.has(:open) { fail NoWindows {} }
  origin
}

// Some sequence of the keys, of any length, leaves a window open after the start.
pub spec fn Search.can_have_a_window(self) -> Bool {
  any keys: List<Keystroke> {
    keyboard.windows_after(@start + keys) > 0 and every key in keys { @keys.has(key) }
  }
}

proof fn stays_empty(start: [Keystroke], keys: [Keystroke]) {
  claim if keyboard.windows_after(start) == 0 and not keys.has(:open) {
    keyboard.windows_after(start + keys) == 0
  }

  if not keys.is_empty() { stays_empty(start, keys[..keys.size - 1]) }
}

proof fn only_opening_gives_a_window(search: Search) {
  claim search.can_have_a_window()
    == (keyboard.windows_after(search.start) > 0 or search.keys.has(:open))

  prove keyboard.windows_after(search.start + [Keystroke.open]) > 0
  prove every keys: List<Keystroke> {
    if keyboard.windows_after(search.start) == 0 and not keys.has(:open) {
      keyboard.windows_after(search.start + keys) == 0
    }
  } by {
    stays_empty(search.start, keys)
  }
}

pub spec fn Search.allows(self, keys: [Keystroke]) -> Bool {
  keys.size <= @depth and every key in keys { @keys.has(key) }
}
