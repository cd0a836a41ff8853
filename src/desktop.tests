import ./legacy { OldCore }

test "splits and tabs get the old core's rectangles" (extent: Extent) {
  var desktop = Desktop(), core = OldCore.empty()
  for layout in Layout.all {
    desktop.open()
    desktop.split(layout)
    desktop.open()
  }

  core.press([:open, :split_row, :open, :open, :split_column, :open, :open, :split_tabs, :open])
  expect desktop.outline().describe() == "row(1 2 *column(3 4 *tabs(5 *6)))"
  expect desktop.screen(extent) == core.screen(extent)
}
