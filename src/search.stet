// Finds the shortest key sequences after which the two cores show different screens.
import ./keyboard { Keystroke }
import ./pair { Pair, Snapshot }
import ./screen { Extent }
import ./trial { Machine, Trial, Verdict, was_compared, was_tried, is_explored, none_is_missed }

// Each sequence is `start`, followed by up to `depth` keys from `keys`.
pub data Search { start: List<Keystroke>, keys: List<Keystroke>, depth: Size, extent: Extent }

pub data Findings {
  // These all have the same length. Of sequences that end in the same state, only the first is
  // here.
  shortest: List<List<Keystroke>>,
  states: Size,
}

// Such a search would only see the empty screen, so finding no difference would mean nothing.
pub data NoWindows {}

// Searches breadth first. The candidates leave out `start`, which is only pressed once.
pub fn Search.run(self) -> Findings {
  // Each difference is real: those keys were pressed, and the screens differed.
  claim if succeeds {
    every found in result.shortest {
      any Search.try_keys returned tried {
        tried.verdict is :differed and found == @start + tried.keys and @allows(tried.keys)
      }
    }
  }

  // If any sequence makes the cores differ, a difference is found, and none that's longer.
  claim if succeeds {
    every cores: Machine, keys: List<Keystroke> {
      if explains_trials(cores) and @allows(keys) and cores.differs_after(keys) {
        not result.shortest.is_empty()
          and every found in result.shortest { found.size <= @start.size + keys.size }
      }
    }
  }

  // It refuses every search that could never have a window, and no other.
  claim (fails NoWindows) == not @can_have_a_window()

  claim before Pair.after(keys) { keys == @start }
  claim before Pair.screens(_, extent) { extent == @extent }

  origin = @origin()
  var seen = Set<Text>(), candidates: List<List<Keystroke>> = [[]], length = 0
  spec var log: [Trial] = []
  loop {
    invariant 0 <= length <= @depth
    invariant every tried in log { Search.try_keys returned (tried) }
    invariant every state in seen { was_compared(log, state, length) }
    invariant every keys in candidates { keys.size == length and @allows(keys) }
    invariant every tried in log { tried.keys.size < length and tried.verdict is not :differed }

    // The start, and each key from each state that agreed, has been tried or is about to be.
    invariant was_tried(log, []) or candidates.has([])
    invariant every tried in log {
      if tried.verdict is :agreed {
        every key in @keys {
          was_tried(log, tried.keys + [key])
            or any keys in candidates { keys == tried.keys + [key] }
        }
      }
    }

    spec earlier = log
    spec wanted = candidates
    var agreeing = List<List<Keystroke>>(), shortest = List<List<Keystroke>>()
    for at, keys in take candidates {
      invariant every tried in log { Search.try_keys returned (tried) }
      invariant every state in seen { was_compared(log, state, length) }
      invariant earlier.is_prefix_of(log)
      invariant every done in wanted[..at] { was_tried(log, done) }
      invariant every tried in log[earlier.size..] {
        tried.keys.size == length
          and (if tried.verdict is :agreed { agreeing.has(tried.keys) })
          and (if tried.verdict is :differed { not shortest.is_empty() })
      }

      invariant every kept in agreeing { kept.size == length and @allows(kept) }
      invariant every found in shortest {
        any tried in log {
          tried.verdict is :differed
            and found == @start + tried.keys
            and @allows(tried.keys)
            and tried.keys.size == length
        }
      }

      latest = @try_keys(origin, keys, seen)
      spec log = log + [latest]
      match latest.verdict {
        :repeated => continue
        :agreed => agreeing.push(latest.keys)
        :differed => shortest.push(@start + latest.keys)
      }

      seen.add(latest.state)
    }

    if not shortest.is_empty() or agreeing.is_empty() or length == @depth {
      // A search that ran out of new states has covered every depth.
      spec reach = if shortest.is_empty() { @depth } else { length }
      prove is_explored(log, @keys, reach)
      prove every cores: Machine, keys: List<Keystroke> {
        if explains_trials(cores) and @allows(keys) and keys.size <= reach {
          was_compared(log, cores.after(keys), keys.size)
        }
      } by {
        none_is_missed(log, @keys, reach, cores, keys)
      }

      return Findings { shortest, states: seen.size }
    }

    candidates = agreeing.flat_map(keys => @keys.map(key => keys + [key]))
    length += 1
  }
}

// The cores as `start` leaves them.
pub fn Search.origin(self) -> Snapshot {
  claim (fails NoWindows) == not @can_have_a_window()

  proof only_opening_gives_a_window(self)
  origin = Pair.after(@start).snapshot()
  if origin.newer.history.is_empty() and not @keys.has(:open) { fail NoWindows {} }
  origin
}

// Some sequence of the keys, of any length, leaves a window open after the start.
pub spec fn Search.can_have_a_window(self) -> Bool {
  any keys: List<Keystroke> {
    keyboard.windows_after(@start + keys) > 0 and every key in keys { @keys.has(key) }
  }
}

proof fn stays_empty(start: [Keystroke], keys: [Keystroke]) {
  claim if keyboard.windows_after(start) == 0 and not keys.has(:open) {
    keyboard.windows_after(start + keys) == 0
  }

  if not keys.is_empty() { stays_empty(start, keys[..keys.size - 1]) }
}

proof fn only_opening_gives_a_window(search: Search) {
  claim search.can_have_a_window()
    == (keyboard.windows_after(search.start) > 0 or search.keys.has(:open))

  prove keyboard.windows_after(search.start + [Keystroke.open]) > 0
  prove every keys: List<Keystroke> {
    if keyboard.windows_after(search.start) == 0 and not keys.has(:open) {
      keyboard.windows_after(search.start + keys) == 0
    }
  } by {
    stays_empty(search.start, keys)
  }
}

pub spec fn Search.allows(self, keys: [Keystroke]) -> Bool {
  keys.size <= @depth and every key in keys { @keys.has(key) }
}

// Each trial so far went as it would with these cores.
spec fn explains_trials(cores: Machine) -> Bool {
  every Search.try_keys returned tried { cores.explains(tried) }
}

fn Search.try_keys(self, origin: Snapshot, take keys: List<Keystroke>, seen: Set<Text>) -> Trial {
  claim if succeeds {
    result.keys == keys and (result.verdict is :repeated) == seen.has(result.state)
  }

  // The state and the verdict are what one pair of cores gave, once these keys had been pressed.
  claim Snapshot.fork.calls.size <= 1 and Pair.after never called
  claim Pair.press.calls.size <= 1
  claim before Pair.state(_) { Pair.press(keys: keys) called }
  claim before Pair.screens(_, extent) { extent == @extent and Pair.press(keys: keys) called }
  claim if succeeds {
    any Pair.state returned state { state == result.state }
  }

  claim if succeeds and result.verdict is not :repeated {
    any Pair.screens returned both { (result.verdict is :differed) == (both.older != both.newer) }
  }

  var cores = origin.fork()
  cores.press(keys)
  state = cores.state()
  if seen.has(state) { return Trial { keys, state, verdict: :repeated } }
  Trial { keys, state, verdict: if cores.screens(@extent).differ() { :differed } else { :agreed } }
}
