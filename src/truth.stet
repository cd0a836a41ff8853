// What it means for a habit's verdict to be true, and why the lead-ups that were tried are enough.
part of audit

// Nothing is proved about C, so the claims are about any two cores whose state decides each habit's
// verdict. A Machine gives the rest, and here the states that differ are the unfair ones.
pub spec data Effects { verdicts: SpecMap<(Text, [Keystroke]), Verdict> }

spec fn Effects.of(self, state: Text, keys: [Keystroke]) -> Verdict {
  @verdicts.get((state, keys)) else :same
}

spec fn explains_habits(effects: Effects) -> Bool {
  every try_habit(_, tried, keys) returned verdict { verdict == effects.of(tried.state, keys) }
}

spec fn is_fair(search: Search, cores: Machine, keys: [Keystroke]) -> Bool {
  search.allows(keys) and not cores.differs_after(keys)
}

// The lead-ups' walk compares outlines, so this is the sign of a fair one among those it tried.
spec fn had_equal_outlines(tried: Trial) -> Bool { tried.comparison is :equal }

// The lead-up that's named is fair and has this verdict. No fair one has a worse verdict, and no
// shorter one has the same.
spec fn Ruling.is_true(self, search: Search, cores: Machine, effects: Effects) -> Bool {
  is_real =
    is_fair(search, cores, @lead_up) and effects.of(cores.after(@lead_up), @habit.keys) == @verdict
  (@verdict is :same or is_real) and every keys: List<Keystroke> {
    if is_fair(search, cores, keys) {
      match effects.of(cores.after(keys), @habit.keys) {
        :differs => @verdict is :differs and @lead_up.size <= keys.size
        :parts_unseen =>
          @verdict is :differs or (@verdict is :parts_unseen and @lead_up.size <= keys.size)
        :same => true
      }
    }
  }
}

// The same, of just the lead-ups that were tried, up to this length.
spec fn Ruling.sums_up(self, log: [Trial], length: Int, effects: Effects) -> Bool {
  is_real = any tried in log {
    had_equal_outlines(tried)
      and tried.keys == @lead_up
      and effects.of(tried.state, @habit.keys) == @verdict
  }

  (if @verdict is :same { @lead_up.is_empty() } else { is_real })
    and every tried in log { tried.keys.size > length or @outranks(tried, effects) }
}

spec fn Ruling.outranks(self, tried: Trial, effects: Effects) -> Bool {
  other = effects.of(tried.state, @habit.keys)
  not had_equal_outlines(tried)
    or other.severity < @verdict.severity
    or (other == @verdict and @lead_up.size <= tried.keys.size)
}

// If `earlier` summed up the shorter lead-ups, this sums up the walk's latest too.
spec fn Ruling.catches_up(self, earlier: Ruling, walk: Walk) -> Bool {
  every effects: Effects {
    if explains_habits(effects) and earlier.sums_up(walk.log, walk.length - 1, effects) {
      @sums_up(walk.log, walk.length, effects)
    }
  }
}

// Each fair lead-up ends in a state that a fair trial reached, in no more keys.
proof fn fair_ones_are_tried(walk: Walk, search: Search, cores: Machine) {
  require walk.alphabet == search.keys, every tried in walk.log { cores.explains(tried) }
  claim every keys: List<Keystroke> {
    if is_fair(search, cores, keys) and (keys.size <= walk.length or walk.latest.is_empty()) {
      any tried in walk.log {
        had_equal_outlines(tried)
          and tried.state == cores.after(keys)
          and tried.keys.size <= keys.size
      }
    }
  }

  misses_nothing(walk)
}

// A ruling is final once there are no more lead-ups, or its habit differs.
proof fn trials_are_enough(
  ruling: Ruling,
  walk: Walk,
  search: Search,
  cores: Machine,
  effects: Effects,
) {
  require walk.alphabet == search.keys, every tried in walk.log { cores.explains(tried) }
  require walk.length <= search.depth, ruling.sums_up(walk.log, walk.length, effects)
  require walk.length == search.depth or walk.latest.is_empty() or ruling.verdict is :differs
  claim ruling.is_true(search, cores, effects)

  fair_ones_are_tried(walk, search, cores)
}
