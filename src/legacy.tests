// These tests call the real C code, and record what it has always done.
import ./keyboard

fn core_after(letters: Str) -> OldCore {
  var core = OldCore.empty()
  core.press(keyboard.parse(letters))
  core
}

fn tree_after(letters: Str) -> Text { core_after(letters).outline().describe() }

test tree_after {
  ""       => "row()"
  "v"      => "row()"
  "ooo"    => "row(1 2 *3)"
  "ovo"    => "column(1 *2)"
  "oov"    => "row(1 *column(*2))"
  "oovt"   => "row(1 *tabs(*2))"
  "oovoto" => "row(1 *column(2 *tabs(3 *4)))"
}

// Lists the visible windows on a screen whose sides don't divide evenly.
fn rectangles_after(letters: Str) -> Text {
  panes = core_after(letters).panes(Extent { width: 10, height: 7 })
  panes
    .filter(pane => pane.is_visible)
    .map(pane => {
      rect = pane.rect
      "{pane.window}:{rect.width}x{rect.height}+{rect.x}+{rect.y}"
    })
    .join(" ")
}

test rectangles_after {
  ""      => ""
  "o"     => "1:10x7+0+0"
  "ooo"   => "1:3x7+0+0 2:3x7+3+0 3:4x7+6+0"
  "oovo"  => "1:5x7+0+0 2:5x3+5+0 3:5x4+5+3"
  "otoso" => "2:5x7+0+0 3:5x7+5+0"
}
