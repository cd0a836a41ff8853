import ./keyboard
import ./legacy { OldCore }
import ./outline { Member }
import ./plain
import ./screen { Rect }
import ./setup { desktop_after, desktop_after_each }

test "splits and tabs get the old core's rectangles" (extent: Extent) {
  var desktop = Desktop(), core = OldCore.empty()
  for layout in Layout.all {
    desktop.open()
    desktop.split(layout)
    desktop.open()
  }

  core.press([:open, :split_row, :open, :open, :split_column, :open, :open, :split_tabs, :open])
  expect desktop.outline().describe() == "row(1 2 *column(3 4 *tabs(5 *6)))"
  expect desktop.screen(extent) == core.screen(extent)
}

test "focus returns to the window that was last used in a group" {
  var desktop = Desktop()
  for _ in 0..2 { desktop.open() }
  desktop.split(:column)
  for _ in 0..2 { desktop.open() }
  for direction in [Direction.up, :left, :left] { desktop.focus(direction) }
  expect desktop.outline().describe() == "row(*1 column(2 *3 4))"

  desktop.focus(:right)
  expect desktop.focused() == 3
}

test "closing the only window of a group removes the group" {
  var desktop = Desktop()
  for _ in 0..2 { desktop.open() }
  desktop.split(:tabs)
  desktop.close()
  expect desktop.outline().describe() == "row(*1)"

  for _ in 0..2 { desktop.close() }
  expect desktop == Desktop()
}

fn tree_after(letters: Str) -> Text { desktop_after(letters).outline().describe() }

test "in the new core, a moved window swaps, enters a group or leaves one" {
  expect tree_after("H") == "row()"
  expect tree_after("oooH") == "row(1 *3 2)"
  expect tree_after("oooL") == "row(1 2 *3)"
  expect tree_after("oooK") == "column(*3 row(1 *2))"
  expect tree_after("otooL") == "row(tabs(1 *2) *3)"
  expect tree_after("oovokh L") == "column(2 *1 3)"
  expect tree_after("ootohh L") == "tabs(*1 2 3)"
  expect tree_after("oovoo H") == "row(1 *4 column(2 *3))"
}

test "closing keeps focus in the group, though a window outside it was used later" {
  expect tree_after("oovohl x") == "row(1 *2)"
}

test "the new core has neither of the old core's faults" {
  expect tree_after("ovoso Lh") == "row(*column(1 *2) 3)"
  expect tree_after("ovosoo kj Lh") == "row(*column(*1 row(2 *3)) 4)"
}

// Gives the old core this tree with a sound memory, and presses the key in both.
fn expect_same_step(edit desktop: Desktop, key: Keystroke) {
  var core = OldCore.from_outline(desktop.outline())
  core.press([key])
  desktop.press(key)

  (was, now) = (core.outline(), desktop.outline())
  expect now.describe().replace("*", "") == was.describe().replace("*", "")
  expect core.panes(roomy).first_where(pane => pane.has_focus)?.window == desktop.focused()

  // Only moving and closing can upset the old core's memory.
  if key is not :move_left | :move_down | :move_up | :move_right | :close { expect now == was }
}

const roomy = Extent { width: 6000, height: 4000 }

// Random keys close windows as often as they open them, so these also start from larger trees.
table Start | letters: Str {
  empty     | ""
  small     | "oovoto"
  large     | "ooovootoosoovoo hhhhhhhh vootoso kk"
}

test "each key of a random sequence does what it does in the old core" (
  start: Start,
  keys: List<Keystroke>,
) {
  var desktop = Desktop()
  for key in keyboard.parse(start.letters) + keys { expect_same_step(edit desktop, key) }
}

test "each key of every short sequence does what it does in the old core" {
  set_time_limit(120s)
  var desktops = Set.of([Desktop()])
  for _ in 0..7 {
    for desktop in desktops.keys() {
      for key in Keystroke.all {
        var next = copy desktop
        expect_same_step(edit next, key)
        desktops.add(next)
      }
    }
  }
}

fn windows_in(whole: Outline, member: Member) -> List<Window> {
  match member {
    :window(window) => [window]
    :group(at) => whole.groups[at].members.flat_map(inner => windows_in(whole, inner))
  }
}

// `log` has the window that had focus after each key.
fn expect_sound_memory(whole: Outline, log: [Window]) {
  for group in whole.groups {
    last_uses = group.recent.map(at => {
      windows = windows_in(whole, group.members[at])
      log.find_last_where(window => windows.has(window)) else panic("a member was never used")
    })

    expect last_uses.size == group.members.size and last_uses.reversed().is_sorted()
  }
}

fn Desktop.focused_pane(self) -> Pane? { @screen(roomy).panes.first_where(pane => pane.has_focus) }

test "every group remembers the focus that was on the screen" (
  start: Start,
  keys: List<Keystroke>,
) {
  var log = List<Window>()
  for desktop in desktop_after_each(start.letters, keys) {
    if desktop.focused_pane() is some(pane) { log.push(pane.window) }
    expect_sound_memory(desktop.outline(), log)
  }
}

test "every open window is laid out on any screen" (
  start: Start,
  keys: List<Keystroke>,
  extent: Extent,
) {
  for desktop in desktop_after_each(start.letters, keys) {
    expect desktop.screen(extent).panes.map(pane => pane.window).sorted()
      == desktop.history.sorted()
  }
}

// Both cores get their rectangles from the same C, so comparing them can't show a fault in it.
test "groups divide their space evenly, and show their last used tab" (
  start: Start,
  keys: List<Keystroke>,
  extent: Extent,
) {
  for desktop in desktop_after_each(start.letters, keys) {
    expect not plain.differ(desktop.screen(extent).panes, plain.panes(desktop, extent))
  }
}

test "two screens are equal just when nothing that counts has changed" (
  start: Start,
  keys: List<Keystroke>,
  extent: Extent,
) {
  var was = Desktop()
  for now in desktop_after_each(start.letters, keys) {
    expect (now.screen(extent) != was.screen(extent))
      == plain.differ(plain.panes(was, extent), plain.panes(now, extent))
    was = now
  }
}

// A rectangle's back and front edges, as distances in that direction.
fn span(rect: Rect, direction: Direction) -> (Int, Int) {
  match direction {
    :left => (-rect.x - rect.width, -rect.x)
    :right => (rect.x, rect.x + rect.width)
    :up => (-rect.y - rect.height, -rect.y)
    :down => (rect.y, rect.y + rect.height)
  }
}

test "focus goes the way it's sent, or to another tab, and only stops at the screen's edge" (
  start: Start,
  keys: List<Keystroke>,
  direction: Direction,
) {
  var desktop = desktop_after(start.letters, keys)
  from = desktop.focused_pane() else return
  panes = desktop.screen(roomy).panes

  desktop.focus(direction)
  to = panes.first_where(pane => pane.window == desktop.focused()) else panic("focus was lost")
  front = span(from.rect, direction).1
  if to == from {
    expect front == span(Rect { x: 0, y: 0, width: roomy.width, height: roomy.height }, direction).1
  } else if to.is_visible {
    expect span(to.rect, direction).0 >= front
  } else {
    expect direction is :left | :right
  }
}

test "wrong rectangles from C are refused" {
  var desktop = Desktop()
  desktop.open()
  rect = Rect { x: 0, y: 0, width: 9, height: 4 }
  Legacy.arrange.answer_next([Pane { window: 1, rect, is_visible: true, has_focus: true }])
  expect desktop.screen(Extent { width: 10, height: 4 }) fails :gap_or_overlap
}
