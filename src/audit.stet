// Gives each habit a verdict, by pressing it after every fair lead-up.
import ./habit { Habit }
import ./keyboard { Keystroke }
import ./lead_up { Walk }
import ./pair { Snapshot }
import ./screen { Extent }
import ./search { Search }

// How a habit leaves the two cores.
pub table Outcome | severity: Int | words: Str {
  same            | 0             | "same"
  parts_unseen    | 1             | "parts unseen"
  differs         | 2             | "differs"
}

// A habit's worst outcome, and the first lead-up that gave it, which leaves out the search's start.
// A habit that's always the same has no lead-up to name.
pub data Ruling { habit: Habit, outcome: Outcome = :same, lead_up: List<Keystroke> = [] }

// No habit was ever pressed, so calling one the same would mean nothing.
pub data NoFairLeadUp {}

// The search's sequences are the lead-ups.
pub fn judge(search: Search, habits: [Habit]) -> List<Ruling> {
  var walk = Walk(search.origin(), search.keys)
  var rulings = habits.map(habit => Ruling { habit }), was_any_fair = false
  loop {
    if walk.latest.any(tried => tried.verdict is :agreed) { was_any_fair = true }
    for edit ruling in rulings { ruling.revise(walk, search.extent) }
    if walk.length == search.depth or walk.latest.is_empty() { break }
    if was_any_fair and rulings.all(ruling => ruling.outcome is :differs) { break }
    walk.lengthen()
  }

  if not was_any_fair { fail NoFairLeadUp {} }
  rulings
}

// Presses the habit after each of the walk's latest lead-ups that's fair.
fn Ruling.revise(edit self, walk: Walk, extent: Extent) {
  for lead_up in walk.latest {
    if @outcome is :differs { return }
    if lead_up.verdict is not :agreed { continue }

    outcome = outcome_of(walk.origin, lead_up.keys + copy @habit.keys, extent)
    if outcome.severity > @outcome.severity {
      @outcome = outcome
      @lead_up = lead_up.keys
    }
  }
}

fn outcome_of(origin: Snapshot, keys: [Keystroke], extent: Extent) -> Outcome {
  (outlines, screens) = origin.preview(keys, extent)
  if screens.differ() { return :differs }
  if outlines.differ() { :parts_unseen } else { :same }
}
