// The breadth-first walk through key sequences that `find` and `habits` share.
//
// It tries the sequences of one length at a time in both cores, and only goes on from those that
// reach a new state. It goes on through cores that have parted too, since later keys may bring them
// together again. Its caller looks at each length's trials, and decides when to stop.
import ./keyboard { Keystroke }
import ./pair { Pair, Snapshot }
import ./screen { Extent }
import ./trial { Machine, Trial, is_explored, none_is_missed, was_compared, was_tried }

// What to compare in the two cores: what the user sees, or the trees and memories behind it.
pub type Aspect = screens(Extent) | outlines

// `latest` has the first sequence of `length` keys to reach each state that no shorter one does,
// in the order of the alphabet. `log` has every trial so far.
pub type Walk {
  pub readonly origin: Snapshot,
  pub readonly alphabet: List<Keystroke>,
  pub readonly aspect: Aspect,
  pub readonly length: Size,
  pub readonly latest: List<Trial>,
  pub readonly log: ProofOnly<List<Trial>>,
  seen: Set<Text>,
}
  claim is_explored(@log, @alphabet, @length)
  claim every state in @seen { was_compared(@log, state, @length) }
  claim every tried in @log {
    tried.keys.size <= @length and every key in tried.keys { @alphabet.has(key) }
  }

  claim every tried in @latest { @log.has(tried) and tried.keys.size == @length }
  claim every tried in @log {
    if tried.comparison is not :skipped and tried.keys.size == @length { @latest.has(tried) }
  }

// Tries the empty sequence.
pub fn Walk.new(take origin: Snapshot, take alphabet: List<Keystroke>, aspect: Aspect) -> Walk {
  claim if succeeds {
    result.origin == origin and result.alphabet == alphabet and result.aspect == aspect
  }

  claim if succeeds { result.length == 0 and are_real(result.log) }

  var seen = Set<Text>()
  first = try_keys(origin, [], aspect, edit seen)
  Walk { origin, alphabet, aspect, length: 0, log: proof_only([first]), latest: [first], seen }
}

// Tries each key after each of the latest sequences. It takes the walk, so that a screen which
// fails its check can't leave one with a length half tried.
pub fn Walk.lengthened(take self) -> Walk {
  claim if succeeds {
    result.origin == @origin and result.alphabet == @alphabet and result.aspect == @aspect
  }

  claim if succeeds {
    result.length == @length + 1
      and @log.is_prefix_of(result.log)
      and are_new_trials(result.log[@log.size..], result.latest, @alphabet, result.length)
  }

  spec earlier = self
  spec var log: [Trial] = @log
  var seen = take @seen, latest = List<Trial>()
  for at, from in @latest {
    invariant earlier.is_continued_by(log, latest, seen)
    invariant every done in earlier.latest[..at] {
      every key in earlier.alphabet { was_tried(log, done.keys + [key]) }
    }

    spec so_far = log
    for position, key in @alphabet {
      invariant earlier.is_continued_by(log, latest, seen) and so_far.is_prefix_of(log)
      invariant every done in earlier.alphabet[..position] { was_tried(log, from.keys + [done]) }

      next = try_keys(@origin, from.keys + [key], @aspect, edit seen)
      spec log = log + [next]
      if next.comparison is not :skipped { latest.push(next) }
    }
  }

  Walk {
    origin: @origin,
    alphabet: @alphabet,
    aspect: @aspect,
    length: @length + 1,
    latest,
    log: proof_only(log),
    seen,
  }
}

pub fn Walk.states_compared(self) -> Size { @seen.size }

// Presses the keys in a copy of both cores, and compares them if that's a new state. It's only pub
// so that the searches' claims can name it.
pub fn try_keys(
  origin: Snapshot,
  take keys: List<Keystroke>,
  aspect: Aspect,
  edit seen: Set<Text>,
) -> Trial {
  claim if succeeds {
    result.keys == keys
      and (result.comparison is :skipped) == (old seen).has(result.state)
      and every state: Text {
        seen.has(state) == ((old seen).has(state) or state == result.state)
      }
  }

  // The state and the comparison are what one pair of cores gave, once these keys had been pressed.
  claim Snapshot.fork.calls.size <= 1 and Pair.after never called
  claim Pair.press.calls.size <= 1
  claim before Pair.state(_) { Pair.press(keys: keys) called }
  claim before Pair.outlines(_) { Pair.press(keys: keys) called }
  claim before Pair.screens(_, extent) {
    aspect == :screens(extent) and Pair.press(keys: keys) called
  }

  claim if succeeds {
    any Pair.state returned state { state == result.state }
  }

  claim if succeeds and result.comparison is not :skipped {
    if aspect is :outlines {
      any Pair.outlines returned both {
        (result.comparison is :equal) == (both.older == both.newer)
      }
    } else {
      any Pair.screens returned both { (result.comparison is :equal) == (both.older == both.newer) }
    }
  }

  var cores = origin.fork()
  cores.press(keys)
  state = cores.state()
  if not seen.add(state) {
    return Trial { keys, state: proof_only(state), comparison: :skipped }
  }

  do_differ = match aspect {
    :screens(extent) => cores.screens(extent).differ()
    :outlines => cores.outlines().differ()
  }

  Trial { keys, state: proof_only(state), comparison: if do_differ { :unequal } else { :equal } }
}

// Each of these came from pressing its keys.
pub spec fn are_real(trials: [Trial]) -> Bool {
  every tried in trials { try_keys returned (tried) }
}

// Each trial so far went as it would with these cores.
pub spec fn explains_trials(cores: Machine) -> Bool {
  every try_keys returned tried { cores.explains(tried) }
}

// What holds of the next length's trials, however many of them have been made.
spec fn Walk.is_continued_by(self, log: [Trial], latest: [Trial], seen: Set<Text>) -> Bool {
  @log.is_prefix_of(log)
    and are_new_trials(log[@log.size..], latest, @alphabet, @length + 1)
    and (every state in seen { was_compared(log, state, @length + 1) })
    and every tried in latest { log.has(tried) and tried.keys.size == @length + 1 }
}

spec fn are_new_trials(
  trials: [Trial],
  latest: [Trial],
  alphabet: [Keystroke],
  length: Int,
) -> Bool {
  every tried in trials {
    try_keys returned (tried)
      and (tried.comparison is :skipped or latest.has(tried))
      and tried.keys.size == length
      and every key in tried.keys { alphabet.has(key) }
  }
}

// Each sequence of up to `length` keys, tried or not, ends in a state that was compared after no
// more keys than it has. A walk that has run out of new states has covered every length.
pub proof fn misses_nothing(walk: Walk) {
  claim every cores: Machine, keys: List<Keystroke> {
    if (every tried in walk.log { cores.explains(tried) })
        and (every key in keys { walk.alphabet.has(key) })
        and (keys.size <= walk.length or walk.latest.is_empty()) {
      was_compared(walk.log, cores.after(keys), keys.size)
    }
  } by {
    none_is_missed(walk.log, walk.alphabet, keys.size, cores, keys)
  }
}
