// Both cores, at one keyboard.
import ./desktop { Desktop }
import ./keyboard { Keystroke }
import ./legacy { Legacy, OldCore }
import ./outline { Outline }
import ./screen { Extent, Screen }
import ./view { View }

pub type Pair { older: OldCore, pub readonly newer: Desktop }

// What each core has to say about the same thing.
pub data Both<T> { older: T, newer: T }

pub fn Both.differ<T: Equal>(self) -> Bool { @older != @newer }

// Presses these keys on an empty screen.
pub fn Pair.after(keys: [Keystroke]) -> Pair {
  claim result.newer.history.size == keyboard.windows_after(keys)

  var pair = Pair { older: OldCore.empty(), newer: Desktop() }
  pair.press(keys)
  pair
}

pub type Snapshot { older: Outline, pub readonly newer: Desktop }

pub fn Pair.snapshot(self) -> Snapshot { Snapshot { older: @older.outline(), newer: @newer } }

// Makes another pair in the same state.
pub fn Snapshot.fork(self) -> Pair { Pair { older: OldCore.from_outline(@older), newer: @newer } }

// The outlines and screens that a fork would have after these keys, in fewer calls to C.
pub fn Snapshot.preview(self, keys: [Keystroke], extent: Extent) -> (Both<Outline>, Both<Screen>) {
  older = Legacy.preview(@older, keys, extent)
  var newer = copy @newer
  for key in keys { newer.press(key) }
  screens = Both {
    older: Screen.checked(extent, older.panes, older.outline.windows()),
    newer: newer.screen(extent),
  }

  (Both { older: older.outline, newer: newer.outline() }, screens)
}

pub fn Pair.press(edit self, keys: [Keystroke]) {
  claim if (old @newer).history.is_empty() { @newer.history.size == keyboard.windows_after(keys) }

  @older.press(keys)
  for key in keys { @newer.press(key) }
}

pub fn Pair.outlines(self) -> Both<Outline> {
  Both { older: @older.outline(), newer: @newer.outline() }
}

pub fn Pair.screens(edit self, extent: Extent) -> Both<Screen> {
  Both { older: @older.screen(extent), newer: @newer.screen(extent) }
}

pub fn Pair.views(edit self, extent: Extent) -> Both<View> {
  Both { older: View.of_old(edit @older, extent), newer: View.of_new(@newer, extent) }
}

// All that a later key can depend on, hidden memory included, in a form that's small to keep.
pub fn Pair.state(self) -> Text {
  Both { older, newer } = @outlines()
  "{older.describe()}{older.recalled()}{newer.describe()}{@newer.history}"
}
