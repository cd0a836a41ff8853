import ./keyboard
import ./legacy { OldCore }

test "splits and tabs get the old core's rectangles" (extent: Extent) {
  var desktop = Desktop(), core = OldCore.empty()
  for layout in Layout.all {
    desktop.open()
    desktop.split(layout)
    desktop.open()
  }

  core.press([:open, :split_row, :open, :open, :split_column, :open, :open, :split_tabs, :open])
  expect desktop.outline().describe() == "row(1 2 *column(3 4 *tabs(5 *6)))"
  expect desktop.screen(extent) == core.screen(extent)
}

test "focus returns to the window that was last used in a group" {
  var desktop = Desktop()
  for _ in 0..2 { desktop.open() }
  desktop.split(:column)
  for _ in 0..2 { desktop.open() }
  for direction in [Direction.up, :left, :left] { desktop.focus(direction) }
  expect desktop.outline().describe() == "row(*1 column(2 *3 4))"

  desktop.focus(:right)
  expect desktop.focused() == 3
}

test "closing the only window of a group removes the group" {
  var desktop = Desktop()
  for _ in 0..2 { desktop.open() }
  desktop.split(:tabs)
  desktop.close()
  expect desktop.outline().describe() == "row(*1)"

  for _ in 0..2 { desktop.close() }
  expect desktop == Desktop()
}

fn tree_after(letters: Str) -> Text {
  var desktop = Desktop()
  for key in keyboard.parse(letters) { desktop.press(key) }
  desktop.outline().describe()
}

test "a window swaps, enters a group or leaves one" {
  expect tree_after("H") == "row()"
  expect tree_after("oooH") == "row(1 *3 2)"
  expect tree_after("oooL") == "row(1 2 *3)"
  expect tree_after("oooK") == "column(*3 row(1 *2))"
  expect tree_after("otooL") == "row(tabs(1 *2) *3)"
  expect tree_after("oovokh L") == "column(2 *1 3)"
  expect tree_after("ootohh L") == "tabs(*1 2 3)"
  expect tree_after("oovoo H") == "row(1 *4 column(2 *3))"
}

test "closing stays in the group, though a window outside it was used later" {
  expect tree_after("oovohl x") == "row(1 *2)"
}

test "neither of the old core's faults is here" {
  expect tree_after("ovoso Lh") == "row(*column(1 *2) 3)"
  expect tree_after("ovosoo kj Lh") == "row(*column(*1 row(2 *3)) 4)"
}
