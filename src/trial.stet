// What a walk learns from each key sequence, and why the few that it tries speak for the rest.
import ./keyboard { Keystroke }

// Whether the two cores were equal in the aspect that the walk compares. That's `skipped` for a
// state that an earlier sequence reached.
pub type Comparison = skipped | equal | unequal

// Only proofs need a trial's state, and a second copy of each would take a lot of memory.
pub data Trial { keys: List<Keystroke>, state: ProofOnly<Text>, comparison: Comparison }

// Nothing is proved about C, so the searches' claims are about any two cores whose state decides
// whether they differ, and which state each key leads to.
pub spec data Machine {
  start: Text,
  next: SpecMap<(Text, Keystroke), Text>,
  differing: SpecSet<Text>,
}

pub spec fn Machine.after(self, keys: [Keystroke]) -> Text {
  last = keys.last() else return @start
  @next.get((@after(keys[..keys.size - 1]), last)) else @start
}

pub spec fn Machine.differs_after(self, keys: [Keystroke]) -> Bool { @differing.has(@after(keys)) }

pub spec fn Machine.explains(self, trial: Trial) -> Bool {
  trial.state == @after(trial.keys)
    and (trial.comparison is :skipped
      or (trial.comparison is :unequal) == @differing.has(trial.state))
}

// The cores were compared in this state after `length` keys or fewer.
pub spec fn was_compared(trials: [Trial], state: Text, length: Int) -> Bool {
  any trial in trials {
    trial.state == state and trial.comparison is not :skipped and trial.keys.size <= length
  }
}

// These keys were tried, and the state that they lead to was compared, then or earlier.
pub spec fn was_tried(trials: [Trial], keys: [Keystroke]) -> Bool {
  any trial in trials {
    trial.keys == keys and was_compared(trials, trial.state, keys.size)
  }
}

// Each key was tried from each state that was first reached in fewer than `length` keys.
pub spec fn is_explored(trials: [Trial], alphabet: [Keystroke], length: Int) -> Bool {
  was_tried(trials, []) and every trial in trials {
    if trial.comparison is not :skipped and trial.keys.size < length {
      every key in alphabet { was_tried(trials, trial.keys + [key]) }
    }
  }
}

// Every sequence, tried or not, ends in a state that was compared after no more keys than it has.
pub proof fn none_is_missed(
  trials: [Trial],
  alphabet: [Keystroke],
  length: Int,
  cores: Machine,
  keys: [Keystroke],
) {
  require is_explored(trials, alphabet, length), every trial in trials { cores.explains(trial) }
  require keys.size <= length, every key in keys { alphabet.has(key) }
  claim was_compared(trials, cores.after(keys), keys.size)

  if keys.last() is some(last) {
    earlier = keys[..keys.size - 1]
    none_is_missed(trials, alphabet, length, cores, earlier)
  }
}
