// These tests call the real C code, and record what it has always done.
import ./setup { old_core_after }

fn old_tree_after(letters: Str) -> Text { old_core_after(letters).outline().describe() }

test old_tree_after {
  ""       => "row()"
  "v"      => "row()"
  "ooo"    => "row(1 2 *3)"
  "ovo"    => "column(1 *2)"
  "oov"    => "row(1 *column(*2))"
  "oovt"   => "row(1 *tabs(*2))"
  "oovoto" => "row(1 *column(2 *tabs(3 *4)))"
}

// Lists the visible windows on a screen whose sides don't divide evenly.
fn old_rectangles_after(letters: Str) -> Text {
  panes = old_core_after(letters).panes(Extent { width: 10, height: 7 })
  panes
    .filter(pane => pane.is_visible)
    .map(pane => {
      rect = pane.rect
      "{pane.window}:{rect.width}x{rect.height}+{rect.x}+{rect.y}"
    })
    .join(" ")
}

test old_rectangles_after {
  ""      => ""
  "o"     => "1:10x7+0+0"
  "ooo"   => "1:3x7+0+0 2:3x7+3+0 3:4x7+6+0"
  "oovo"  => "1:5x7+0+0 2:5x3+5+0 3:5x4+5+3"
  "otoso" => "2:5x7+0+0 3:5x7+5+0"
}

test "in the old core, focus goes to the neighbor, and stops at the edge" {
  expect old_tree_after("oooh") == "row(1 *2 3)"
  expect old_tree_after("oooljk") == "row(1 2 *3)"
  expect old_tree_after("otooh") == "tabs(1 *2 3)"
  expect old_tree_after("oovook hl") == "row(1 *column(2 *3 4))"
}

test "in the old core, a moved window swaps, enters a group or leaves one" {
  expect old_tree_after("oooH") == "row(1 *3 2)"
  expect old_tree_after("oooL") == "row(1 2 *3)"
  expect old_tree_after("oooK") == "column(*3 row(1 *2))"
  expect old_tree_after("oovokh L") == "column(2 *1 3)"
  expect old_tree_after("ootohh L") == "tabs(*1 2 3)"
  expect old_tree_after("oovoo H") == "row(1 *4 column(2 *3))"
}

test "in the old core, closing focuses the nearest window that was used, and cleans up" {
  expect old_tree_after("oxx") == "row()"
  expect old_tree_after("oovx") == "row(*1)"
  expect old_tree_after("oovohl x") == "row(1 *2)"
  expect old_tree_after("oovoh x") == "column(2 *3)"
}

test "the old core keeps its fault: a window is forgotten when its group is dissolved" {
  // Window 2 was used after window 1.
  expect old_tree_after("ovoso L") == "row(column(*1 2) *3)"
}

test "the old core keeps its fault: a group stays recent for a window that has left it" {
  // Window 1 was used after window 3.
  expect old_tree_after("ovosoo kj L") == "row(column(1 *row(2 *3)) *4)"
}

test "the old core covers any screen, and has one focus" (keys: List<Keystroke>, extent: Extent) {
  var core = old_core_after("oovo")
  for key in keys {
    core.press([key])
    expect core.screen(extent).extent == extent
  }
}
