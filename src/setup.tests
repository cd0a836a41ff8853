// The setting up that tests share. What they compare the code with is kept apart, as in
// plain.tests. Keys are given as the letters of a start, and then any generated ones.
import ./desktop { Desktop }
import ./keyboard { Keystroke }
import ./legacy { OldCore }
import ./pair { Pair }
import ./screen { Extent }
import ./search { Search }

// The command's default size.
pub const usual_extent = Extent { width: 36, height: 9 }
pub const one_cell = Extent { width: 1, height: 1 }

// A side this short often leaves windows thin, or with no cells.
pub type Cramped = Int where 1 <= it <= 8

pub fn search_of(start: Str, keys: Str, depth: Size) -> Search {
  Search { start: keyboard.parse(start), keys: keyboard.parse(keys), depth, extent: usual_extent }
}

pub fn pair_after(letters: Str, keys: [Keystroke] = []) -> Pair {
  Pair.after(keyboard.parse(letters) + keys)
}

// This and `desktop_after` don't use Pair, so that a slow model can be built on them.
pub fn old_core_after(letters: Str = "", keys: [Keystroke] = []) -> OldCore {
  var core = OldCore.empty()
  core.press(keyboard.parse(letters) + keys)
  core
}

pub fn desktop_after(letters: Str = "", keys: [Keystroke] = []) -> Desktop {
  var desktop = Desktop()
  for key in keyboard.parse(letters) + keys { desktop.press(key) }
  desktop
}

// The new core as each key leaves it.
pub fn desktop_after_each(letters: Str, keys: [Keystroke]) -> List<Desktop> {
  var desktop = Desktop(), steps = List<Desktop>()
  for key in keyboard.parse(letters) + keys {
    desktop.press(key)
    steps.push(desktop)
  }

  steps
}
