import ./desktop { Desktop }
import ./keyboard { Keystroke }
import ./screen { Cells, Extent }

fn lines_after(keys: [Keystroke], width: Cells, height: Cells) -> List<Text> {
  var desktop = Desktop()
  for key in keys { desktop.press(key) }
  screen = desktop.screen(Extent { width, height })
  List.filled_by(height, y => line(screen, y))
}

fn draw(letters: Str, width: Cells, height: Cells) -> Text {
  lines_after(keyboard.parse(letters), width, height).join("\n")
}

test "the focused window has a double frame, and tabs are listed in order" {
  expect draw("oovotooh", 26, 6) == """
    ┌───────────┐┌───────────┐
    │           ││     2     │
    │           │└───────────┘
    │     1     │╔═ 3 [4] 5 ═╗
    │           │║     4     ║
    └───────────┘╚═══════════╝
    """
}

test "windows are drawn from left to right, and only the one with tabs lists them" {
  expect draw("ovoo L to", 18, 6) == """
    ┌───────┐╔ 3 [4] ╗
    │   1   │║       ║
    └───────┘║       ║
    ┌───────┐║   4   ║
    │   2   │║       ║
    └───────┘╚═══════╝
    """
}

test "a crowded tab is listed once" {
  // Both have two tabs, and the first is a split in which window 1 gets no cells.
  expect draw("otoh vooooooooo l", 13, 9).lines()[0] == "╔══ 3 [2] ══╗"
  expect draw("otoh sooooo l", 5, 3).lines()[0] == "╔2/2╗"
}

test "an empty screen, and windows with little or no room" {
  expect draw("", 3, 2) == "···\n···"
  expect draw("otooh", 7, 2) == "╔═2/3═╗\n╚══2══╝"
  expect draw("oo", 6, 1) == "░1░█2█"
  expect draw("oooo", 2, 1) == "24"
  expect draw("o".repeat(11), 11, 1) == "123456789░█"
}

test "every line is as wide as the screen" (keys: List<Keystroke>, width: u8, height: u8) {
  lines = lines_after(keyboard.parse("oovoto") + keys, width, height)
  expect lines.all(text => text.char_count() == width)
}
