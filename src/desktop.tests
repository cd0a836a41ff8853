import ./legacy { OldCore }

test "splits and tabs get the old core's rectangles" (extent: Extent) {
  var desktop = Desktop(), core = OldCore.empty()
  for layout in Layout.all {
    desktop.open()
    desktop.split(layout)
    desktop.open()
  }

  core.press([:open, :split_row, :open, :open, :split_column, :open, :open, :split_tabs, :open])
  expect desktop.outline().describe() == "row(1 2 *column(3 4 *tabs(5 *6)))"
  expect desktop.screen(extent) == core.screen(extent)
}

test "focus returns to the window that was last used in a group" {
  var desktop = Desktop()
  for _ in 0..2 { desktop.open() }
  desktop.split(:column)
  for _ in 0..2 { desktop.open() }
  for direction in [Direction.up, :left, :left] { desktop.focus(direction) }
  expect desktop.outline().describe() == "row(*1 column(2 *3 4))"

  desktop.focus(:right)
  expect desktop.focused() == 3
}

test "closing the only window of a group removes the group" {
  var desktop = Desktop()
  for _ in 0..2 { desktop.open() }
  desktop.split(:tabs)
  desktop.close()
  expect desktop.outline().describe() == "row(*1)"

  for _ in 0..2 { desktop.close() }
  expect desktop == Desktop()
}
