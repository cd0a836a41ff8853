// Finds the lead-ups that habits are pressed after, one length at a time.
import ./keyboard { Keystroke }
import ./pair { Pair, Snapshot }
import ./trial { Trial, is_explored, was_compared, was_tried }

// A breadth-first walk, which goes on through cores that have parted, since later keys may bring
// them together again.
//
// `latest` has the first sequence of `length` keys to reach each state that no shorter one does,
// in the order of the alphabet. Those that `agreed` are fair. `log` has every trial so far.
pub type Walk {
  pub readonly origin: Snapshot,
  pub readonly alphabet: List<Keystroke>,
  pub readonly length: Size,
  pub readonly latest: List<Trial>,
  pub readonly log: ProofOnly<List<Trial>>,
  seen: Set<Text>,
}
  // So no sequence of up to `length` keys is missed (see `trial.none_is_missed`).
  claim is_explored(@log, @alphabet, @length)
  claim every state in @seen { was_compared(@log, state, @length) }
  claim every tried in @log {
    tried.keys.size <= @length and every key in tried.keys { @alphabet.has(key) }
  }

  claim every tried in @latest { @log.has(tried) and tried.keys.size == @length }
  claim every tried in @log {
    if tried.verdict is not :repeated and tried.keys.size == @length { @latest.has(tried) }
  }

pub fn Walk.new(take origin: Snapshot, take alphabet: List<Keystroke>) -> Walk {
  claim result.origin == origin and result.alphabet == alphabet and result.length == 0
  claim every tried in result.log { try_lead_up returned (tried) }

  var seen = Set<Text>()
  first = try_lead_up(origin, [], seen)
  seen.add(first.state)
  Walk { origin, alphabet, length: 0, log: proof_only([first]), latest: [first], seen }
}

pub fn Walk.lengthen(edit self) {
  claim @origin == old @origin and @alphabet == old @alphabet and @length == old @length + 1
  claim (old @log).is_prefix_of(@log)
  claim every tried in @log[(old @log).size..] {
    tried.keys.size == @length and try_lead_up returned (tried)
  }

  spec earlier = @log
  shorter = replace(edit @latest, [])
  for at, from in shorter {
    invariant earlier.is_prefix_of(@log)
    invariant every state in @seen { was_compared(@log, state, @length + 1) }
    invariant every tried in @latest { @log.has(tried) and tried.keys.size == @length + 1 }
    invariant are_new_trials(@log[earlier.size..], @latest, @alphabet, @length + 1)
    invariant every done in shorter[..at] {
      every key in @alphabet { was_tried(@log, done.keys + [key]) }
    }

    spec so_far = @log
    for position, key in @alphabet {
      invariant earlier.is_prefix_of(@log)
      invariant every state in @seen { was_compared(@log, state, @length + 1) }
      invariant every tried in @latest { @log.has(tried) and tried.keys.size == @length + 1 }
      invariant are_new_trials(@log[earlier.size..], @latest, @alphabet, @length + 1)
      invariant so_far.is_prefix_of(@log)
      invariant every done in @alphabet[..position] { was_tried(@log, from.keys + [done]) }

      next = try_lead_up(@origin, from.keys + [key], @seen)
      @log = proof_only(@log + [next])
      if next.verdict is :repeated { continue }
      @seen.add(next.state)
      @latest.push(next)
    }
  }

  @length += 1
}

spec fn are_new_trials(
  trials: [Trial],
  latest: [Trial],
  alphabet: [Keystroke],
  length: Int,
) -> Bool {
  every tried in trials {
    try_lead_up returned (tried)
      and (tried.verdict is :repeated or latest.has(tried))
      and tried.keys.size == length
      and every key in tried.keys { alphabet.has(key) }
  }
}

fn try_lead_up(origin: Snapshot, take keys: List<Keystroke>, seen: Set<Text>) -> Trial {
  claim result.keys == keys and (result.verdict is :repeated) == seen.has(result.state)

  // The state and the verdict are what one pair of cores gave, once these keys had been pressed.
  claim Snapshot.fork.calls.size <= 1 and Pair.press.calls.size <= 1
  claim before Pair.outlines(_) { Pair.press(keys: keys) called }
  claim any Pair.state returned state { state == result.state }
  claim if result.verdict is not :repeated {
    any Pair.outlines returned both { (result.verdict is :agreed) == (both.older == both.newer) }
  }

  var cores = origin.fork()
  cores.press(keys)
  state = cores.state()
  if seen.has(state) { return Trial { keys, state, verdict: :repeated } }
  Trial { keys, state, verdict: if cores.outlines().differ() { :differed } else { :agreed } }
}
