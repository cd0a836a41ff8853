// Finds the lead-ups that habits are pressed after, one length at a time.
import ./keyboard { Keystroke }
import ./pair { Snapshot }
import ./trial { Trial }

// A breadth-first walk, which goes on through cores that have parted, since later keys may bring
// them together again.
//
// `latest` has the first sequence of `length` keys to reach each state that no shorter one does,
// in the order of the alphabet. Those that `agreed` are fair.
pub type Walk {
  pub readonly origin: Snapshot,
  pub readonly alphabet: List<Keystroke>,
  pub readonly length: Size,
  pub readonly latest: List<Trial>,
  seen: Set<Text>,
}

pub fn Walk.new(take origin: Snapshot, take alphabet: List<Keystroke>) -> Walk {
  var seen = Set<Text>()
  first = try_lead_up(origin, [], seen)
  seen.add(first.state)
  Walk { origin, alphabet, length: 0, latest: [first], seen }
}

pub fn Walk.lengthen(edit self) {
  for shorter in replace(edit @latest, []) {
    for key in @alphabet {
      tried = try_lead_up(@origin, shorter.keys + [key], @seen)
      if tried.verdict is :repeated { continue }
      @seen.add(tried.state)
      @latest.push(tried)
    }
  }

  @length += 1
}

fn try_lead_up(origin: Snapshot, take keys: List<Keystroke>, seen: Set<Text>) -> Trial {
  var cores = origin.fork()
  cores.press(keys)
  state = cores.state()
  if seen.has(state) { return Trial { keys, state, verdict: :repeated } }
  Trial { keys, state, verdict: if cores.outlines().differ() { :differed } else { :agreed } }
}
