// Gives each habit a verdict, by pressing it after every fair lead-up.
part truth

import ./habit { Habit }
import ./keyboard { Keystroke }
import ./pair { Pair, Snapshot }
import ./screen { Extent }
import ./search { NoWindows, Search }
import ./trial { Machine, Trial }
import ./walk { Walk, are_real, explains_trials, misses_nothing, try_keys }

// How a habit leaves the two cores after a lead-up. The one that's reported is its worst.
pub table Verdict | severity: Int | words: Str {
  same            | 0             | "same"
  parts_unseen    | 1             | "parts unseen"
  differs         | 2             | "differs"
}

// A habit's worst verdict, and the first lead-up that gave it, which leaves out the search's start.
// A habit that's always the same has no lead-up to name.
pub data Ruling { habit: Habit, verdict: Verdict = :same, lead_up: List<Keystroke> = [] }

// No habit was ever pressed, so calling one the same would mean nothing.
pub data NoFairLeadUp {}

// Walks through the search's sequences, which are the lead-ups, until every habit differs.
pub fn judge(search: Search, habits: [Habit]) -> List<Ruling> {
  claim if succeeds { result.map(ruling => ruling.habit) == habits }

  // Each verdict is true, whatever the other habits are.
  claim if succeeds {
    every cores: Machine, effects: Effects {
      if explains_trials(cores) and explains_habits(effects) {
        every ruling in result { ruling.is_true(search, cores, effects) }
      }
    }
  }

  // It refuses what `find` does, and otherwise just when no lead-up is fair.
  claim (fails NoWindows) == not search.can_have_a_window()
  claim every cores: Machine {
    if explains_trials(cores) and (succeeds or fails NoFairLeadUp) {
      succeeds == any keys: List<Keystroke> { is_fair(search, cores, keys) }
    }
  }

  claim before Pair.after(keys) { keys == search.start }
  claim before Snapshot.preview(_, _, extent) { extent == search.extent }
  claim before try_keys(_, _, aspect, _) { aspect is :outlines }

  var walk = Walk(search.origin(), search.keys, :outlines)
  var rulings = habits.map(habit => Ruling { habit }), was_any_fair = false
  loop {
    invariant walk.alphabet == search.keys
      and walk.aspect is :outlines
      and walk.length <= search.depth
    invariant are_real(walk.log)
    invariant was_any_fair
      == any tried in walk.log { was_fair(tried) and tried.keys.size < walk.length }

    invariant every effects: Effects {
      if explains_habits(effects) {
        every ruling in rulings { ruling.sums_up(walk.log, walk.length - 1, effects) }
      }
    }

    if walk.latest.any(was_fair) { was_any_fair = true }
    revise_all(edit rulings, walk, search.extent)
    if search.is_covered_by(walk) { break }
    if was_any_fair and rulings.all(ruling => ruling.verdict is :differs) { break }
    walk = walk.lengthened()
  }

  prove every cores: Machine {
    if explains_trials(cores) {
      was_any_fair == any keys: List<Keystroke> { is_fair(search, cores, keys) }
    }
  } by {
    fair_ones_are_tried(walk, search, cores)
  }

  prove every cores: Machine, effects: Effects {
    if explains_trials(cores) and explains_habits(effects) {
      every ruling in rulings { ruling.is_true(search, cores, effects) }
    }
  } by {
    prove every ruling in rulings { ruling.is_true(search, cores, effects) } by {
      trials_are_enough(ruling, walk, search, cores, effects)
    }
  }

  if not was_any_fair { fail NoFairLeadUp {} }
  rulings
}

// This lead-up left both cores with the same tree and memory.
fn was_fair(tried: Trial) -> Bool { tried.comparison is :equal }

fn revise_all(edit rulings: List<Ruling>, walk: Walk, extent: Extent) {
  claim rulings.size == (old rulings).size
  claim every at, ruling in rulings { ruling.habit == (old rulings)[at].habit }
  claim if succeeds {
    every at, ruling in rulings { ruling.catches_up((old rulings)[at], walk) }
  }

  for at in 0..rulings.size { rulings[at].revise(walk, extent) }
}

// Presses the habit after each of the walk's latest lead-ups that's fair.
fn Ruling.revise(edit self, walk: Walk, extent: Extent) {
  claim @habit == old @habit
  claim if succeeds { @catches_up(old self, walk) }

  for at, tried in walk.latest {
    invariant every effects: Effects {
      if explains_habits(effects) and (old self).sums_up(walk.log, walk.length - 1, effects) {
        @sums_up(walk.log, walk.length - 1, effects)
          and every done in walk.latest[..at] { @outranks(done, effects) }
      }
    }

    if @verdict is :differs { return }
    if not was_fair(tried) { continue }

    verdict = try_habit(walk.origin, tried, @habit.keys, extent)
    if verdict.severity > @verdict.severity {
      @verdict = verdict
      @lead_up = tried.keys
    }
  }
}

fn try_habit(origin: Snapshot, tried: Trial, keys: [Keystroke], extent: Extent) -> Verdict {
  // The verdict is what the cores showed once the lead-up and the whole habit had been pressed.
  claim before Snapshot.preview(_, pressed, size) {
    pressed == tried.keys + keys and size == extent
  }

  claim if succeeds {
    any Snapshot.preview returned (trees, shown) {
      (result is :differs) == (shown.older != shown.newer)
        and (result is :same) == (shown.older == shown.newer and trees.older == trees.newer)
    }
  }

  (outlines, screens) = origin.preview(tried.keys + keys, extent)
  if screens.differ() { return :differs }
  if outlines.differ() { :parts_unseen } else { :same }
}
