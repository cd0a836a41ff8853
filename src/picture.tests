import ./desktop { Desktop }
import ./keyboard { Keystroke }
import ./screen { Cells, Extent }
import ./setup { Cramped, desktop_after, desktop_after_each }
import ./tree { Node }

fn picture_of(desktop: Desktop, width: Cells, height: Cells, style: Style) -> Picture {
  Picture(View.of_new(desktop, Extent { width, height }), style)
}

fn Picture.lines(self) -> List<Text> { List.filled_by(@screen.extent.height, y => @line(y)) }

fn draw(letters: Str, width: Cells, height: Cells, style: Style = :unicode) -> Text {
  picture_of(desktop_after(letters), width, height, style).lines().join("\n")
}

test "the focused window has a double frame, and tabs are listed in order" {
  expect draw("oovotooh", 26, 6) == """
    ┌───────────┐┌───────────┐
    │           ││     2     │
    │           │└───────────┘
    │     1     │╔═ 3 [4] 5 ═╗
    │           │║     4     ║
    └───────────┘╚═══════════╝
    """
}

test "windows are drawn from left to right, and only the one with tabs lists them" {
  expect draw("ovoo L to", 18, 6) == """
    ┌───────┐╔ 3 [4] ╗
    │   1   │║       ║
    └───────┘║       ║
    ┌───────┐║   4   ║
    │   2   │║       ║
    └───────┘╚═══════╝
    """
}

test "a tab whose split leaves some windows no cells is listed once" {
  // Both have two tabs, and the first is a split in which window 1 gets no cells.
  expect draw("otoh vooooooooo l", 13, 9).lines()[0] == "╔══ 3 [2] ══╗"
  expect draw("otoh sooooo l", 5, 3).lines()[0] == "╔2/2╗"
}

test "nested tab groups make one list only if they begin at the same corner" {
  expect draw("oto to", 13, 2).lines()[0] == "╔═ 1 2 [3] ═╗"
  expect draw("otosohhso to", 26, 2).lines()[0] == "┌── [1] 2 ──┐╔══ 4 [5] ══╗"
  expect draw("otosohhso t", 26, 2).lines()[0] == "┌── [1] 2 ──┐╔═══════════╗"
}

test "a tab strip's short form counts only the tabs that are listed" {
  expect draw("otosohhso to", 10, 2).lines()[0] == "┌1/2┐╔2/2╗"
}

test "an empty screen is dotted, and a small window is drawn with as much as fits" {
  expect draw("", 3, 2) == "···\n···"
  expect draw("otooh", 7, 2) == "╔═2/3═╗\n╚══2══╝"
  expect draw("oo", 6, 1) == "░1░█2█"
  expect draw("oooo", 2, 1) == "2█"
  expect draw("o".repeat(11), 11, 1) == "123456789░█"
}

test "a focused window loses its number only if that would fill it" {
  expect draw("oo", 2, 1) == "1█"
  expect draw("ooh", 2, 1) == "█2"
  expect draw("o".repeat(11), 22, 1).ends_with("9░10██")
  expect draw("o".repeat(11), 33, 1).ends_with("10░11█")
  expect draw("o", 2, 1) == "1█"
  expect draw("o", 1, 2) == "█\n1"
}

test "every line of a picture is as wide as the screen" (
  keys: List<Keystroke>,
  width: u8,
  height: u8,
) {
  picture = picture_of(desktop_after("oovoto", keys), width, height, each(Style.all))
  expect picture.lines().all(text => text.char_count() == width)
}

// Any two listed windows are in different tabs of one group, and no tab beside `front` is left out.
fn expect_real_tabs(node: Node, front: Window, listed: [Window]) {
  :group(group) = node else return
  named = group.members.count(member => listed.any(window => member.has(window)))
  if group.layout != :tabs {
    expect named <= 1
  } else if group.members.has(:window(front)) and group.members.size > 1 {
    expect named == group.members.size
  }

  for member in group.members { expect_real_tabs(member, front, listed) }
}

test "a strip lists a window's own tabs, and nothing that isn't a tab" (
  keys: List<Keystroke>,
  width: Cramped,
  height: Cramped,
) {
  for desktop in desktop_after_each(each("oovoto", "otoh vooo l sooo"), keys) {
    picture = picture_of(desktop, width, height, :unicode)
    for pane in picture.screen.panes {
      if not pane.covers(pane.rect.x, pane.rect.y) { continue }
      strip = picture.tab_strip(pane, Int.max_value())
      listed = desktop.history.filter(
        window => strip.contains(" {window} ") or strip.contains("[{window}]")
      )
      expect_real_tabs(:group(desktop.root), pane.window, listed)
    }
  }
}

test "a picture marks the focus, unless it has no cells" (
  keys: List<Keystroke>,
  width: Cramped,
  height: Cramped,
) {
  for desktop in desktop_after_each(each("oovoto", "otoh vooo l sooo", "oooooooooo"), keys) {
    picture = picture_of(desktop, width, height, :unicode)
    drawn = picture.lines().join("\n")
    is_marked = drawn.contains("╔") or drawn.contains("█")
    if picture.unmarked_focus() is some(Unmarked { window, lack: :cells }) {
      expect window == desktop.focused() and not is_marked
    } else {
      expect is_marked == (desktop.focused() is not none)
    }
  }
}

test "in ASCII every frame is alike, and a star marks the focus but not its tab" {
  expect draw("oovotooh", 26, 6, :ascii) == """
    +-----------++-----------+
    |           ||     2     |
    |           |+-----------+
    |     1     |+- 3 [4] 5 -+
    |           ||    *4     |
    +-----------++-----------+
    """
}

test "in ASCII an empty screen is filled with dots, and a thin window with colons" {
  expect draw("", 3, 2, :ascii) == "...\n..."
  expect draw("oo", 13, 1, :ascii) == "::1:::::*2:::"
}

test "in ASCII a window's number gives way to its star, and its frame doesn't" {
  expect draw("oo", 4, 1, :ascii) == "1:*2"
  expect draw("oo", 2, 1, :ascii) == "1*"
  expect draw("oo", 2, 3, :ascii) == "::\n1*\n::"
  expect draw("oo", 8, 2, :ascii) == "+--++--+\n+1-++*2+"
  expect draw("oo", 6, 3, :ascii) == "+-++-+\n|1||*|\n+-++-+"
  expect draw("oo", 4, 3, :ascii) == "++++\n||||\n++++"
  expect draw("o".repeat(11), 33, 1, :ascii).ends_with("10:*11")
  expect draw("o".repeat(11), 22, 1, :ascii).ends_with("9:10*:")
  expect draw("o".repeat(11), 11, 1, :ascii) == "123456789:*"
  expect draw("o".repeat(11), 44, 3, :ascii).lines()[1].ends_with("|10||* |")
}

table in_ascii(cell: Char) -> Char {
  '┌' or '┐' or '└' or '┘' or '╔' or '╗' or '╚' or '╝' => '+'
  '─' or '═' => '-'
  '│' or '║' => '|'
  '░' or '█' => ':'
  '·'        => '.'
  else       => cell
}

test "ASCII and Unicode pictures match cell for cell, but for the focused window's label" (
  keys: List<Keystroke>,
  width: Cramped,
  height: Cramped,
) {
  widened = width * each(1, 5)
  for desktop in desktop_after_each(each("", "oovoto", "oooooooooo"), keys) {
    ascii = picture_of(desktop, widened, height, :ascii)
    unicode = picture_of(desktop, widened, height, :unicode)
    for y in 0..height {
      drawn = ascii.line(y).char_list()
      wanted = unicode.line(y).char_list().map(in_ascii)
      expect drawn.size == wanted.size
      for x, cell in drawn {
        if cell == wanted[x] { continue }
        pane = ascii.screen.panes.first_where(pane => pane.covers(x, y)) else panic("a stray cell")
        expect pane.has_focus and y == pane.rect.y + pane.rect.height / 2
        expect wanted[x] is not '+' | '|'
        expect cell is '*' | '0'..='9' | ' ' | '-' | ':'
      }
    }
  }
}

fn unmarked_focus_after(letters: Str, width: Cells, style: Style) -> Unmarked? {
  picture_of(desktop_after(letters), width, 3, style).unmarked_focus()
}

test unmarked_focus_after {
  "", 2, :ascii      => none
  "o", 1, :ascii     => Unmarked { window: 1, lack: :frame }
  "o", 1, :unicode   => Unmarked { window: 1, lack: :frame }
  "o", 2, :ascii     => Unmarked { window: 1, lack: :room }
  "o", 3, :ascii     => none
  "o", 2, :unicode   => none
  "ooh", 1, :ascii   => Unmarked { window: 1, lack: :cells }
  "ooh", 1, :unicode => Unmarked { window: 1, lack: :cells }
}

test "an ASCII picture has one star, or else its focus is named" (
  keys: List<Keystroke>,
  width: Cramped,
  height: Cramped,
) {
  for desktop in desktop_after_each(each("oovoto", "otoh vooo l sooo", "oooooooooo"), keys) {
    picture = picture_of(desktop, width, height, :ascii)
    stars = picture.lines().sum(line => line.count("*"))
    if picture.unmarked_focus() is some(unmarked) {
      expect unmarked.window == desktop.focused()
      expect stars == if unmarked.lack is :frame { 1 } else { 0 }
    } else {
      expect stars == if desktop.focused() is none { 0 } else { 1 }
    }
  }
}
