import ./plain
import ./screen { Rect }
import ./setup { Cramped, desktop_after, one_cell, pair_after }

fn screen_after(letters: Str) -> Screen {
  desktop_after(letters).screen(Extent { width: 8, height: 4 })
}

fn contrasts_after(was: Str, now: Str) -> List<Text> {
  contrasts(screen_after(was), screen_after(now))
}

test contrasts_after {
  "oo", "oov"   => []
  "oo", "ooh"   => ["Focus used to be on window 2, and now it's on window 1."]
  "oto", "otoH" => ["The tabs are in another order."]
  "o", "otoh"   => ["Window 2 used to be closed, and now it's a hidden 8x4 at 0,0."]
}

test "a window that has moved is described by its old and new rectangles" {
  expect contrasts_after("oo", "ovo")
    .has("Window 2 used to be 4x4 at 4,0, and now it's 8x2 at 0,2.")
}

fn contrasts_in_one_cell(letters: Str) -> List<Text> {
  Both { older, newer } = pair_after(letters).screens(one_cell)
  contrasts(older, newer)
}

test "windows that have no cells aren't called tabs" {
  expect contrasts_in_one_cell(each("oosoJxolo", "ovovoLxojo"))
    == ["Windows that have no cells are in another order."]
}

test "tabs that have a single cell are still called tabs" {
  expect contrasts_in_one_cell("otosoLxolo") == ["The tabs are in another order."]
}

test "memories that differ behind the stars are told apart" {
  outlines = pair_after("otosoL").outlines()
  expect with_memory(outlines.older) == "tabs(1 2 *3), remembering 3 1 2"
  expect with_memory(outlines.newer) == "tabs(1 2 *3), remembering 3 2 1"
}

// One core's picture, and the lines on its focus, each from the window's number on.
data Printed { cells: List<List<Char>>, on_focus: List<Text> }

// Reads back what `play` prints after each key. One picture stands for both cores.
fn printed_by_play(keys: [Keystroke], extent: Extent, style: Style) -> List<Both<Printed>> {
  _ = play(keys, extent, style)
  output = Console.print.calls.map(call => call.args.t).join("\n")
  output.split_text("\n\n").map(step => {
    lines = step.lines()
    if lines[1].starts_with("  old ") {
      Both {
        older: read_back(lines[2..], extent, 2, "  In the old core, window "),
        newer: read_back(lines[2..], extent, extent.width + 6, "  In the new core, window "),
      }
    } else {
      only = read_back(lines[1..], extent, 2, "  Window ")
      Both { older: only, newer: only }
    }
  })
}

fn read_back(lines: [Str], extent: Extent, left: Int, prefix: Str) -> Printed {
  Printed {
    cells: lines[..extent.height].map(line => copy line.char_list()[left..left + extent.width]),
    on_focus: lines[extent.height..].filter_map(line => "{try line.strip_prefix(prefix)}"),
  }
}

fn Printed.rows_of(self, pane: Pane) -> List<Text> {
  Rect { x, y, width, height } = pane.rect
  @cells[y..y + height].map(row => text_of(row[x..x + width]))
}

fn text_of(cells: [Char]) -> Text { cells.map(cell => "{cell}").join("") }

// Goes by what's drawn in the focused window's cells, and not by how many it has.
fn expect_readable_focus(printed: Printed, screen: Screen) {
  focused = screen.panes.first_where(pane => pane.has_focus) else {
    expect printed.on_focus.is_empty()
    return
  }

  drawn = printed.rows_of(focused).join("")
  has_double_frame = drawn.starts_with("╔") and drawn.ends_with("╝")
  has_ascii_frame = drawn.starts_with("+") and drawn.ends_with("+")
  if has_double_frame or (has_ascii_frame and drawn.has('*')) {
    expect printed.on_focus.is_empty()
  } else {
    lack = if drawn.is_empty() {
      "cells"
    } else if has_ascii_frame {
      "room for a star"
    } else {
      "frame"
    }

    expect printed.on_focus == ["{focused.window} has focus, but no {lack}."]
  }
}

test "each core's focus is marked in that window's own frame, or else a line names it" (
  later: List<Keystroke>,
  width: Cramped,
  height: Cramped,
  style: Style,
) {
  keys = keyboard.parse(each("oovoto", "oosoJk", "oooooooooo")) + later
  extent = Extent { width, height }
  var cores = Pair.after([])
  for at, printed in printed_by_play(keys, extent, style) {
    cores.press([keys[at]])
    screens = cores.screens(extent)
    expect_readable_focus(printed.older, screens.older)
    expect_readable_focus(printed.newer, screens.newer)
  }
}

fn corner(rect: Rect) -> (Int, Int) { (rect.x, rect.y) }

fn expect_real_strips(printed: Printed, screen: Screen, outline: Outline) {
  groups = plain.groups(outline, screen.extent)
  for pane in screen.panes {
    if not pane.is_visible or pane.rect.width < 2 or pane.rect.height < 2 { continue }

    here = corner(pane.rect)
    edge = printed.rows_of(pane)[0].char_list()
    strip = text_of(edge.filter(cell => cell is '0'..='9' | '[' | ']' | '/' | ' '))
    expect strip.is_empty()
      or groups.any(
        group => group.layout == :tabs
          and group.windows.has(pane.window)
          and corner(group.rect) == here
      )

    tabs = screen.panes.filter(other => {
      innermost = groups.first_where(
        group => group.windows.has(pane.window) and group.windows.has(other.window)
      ) else panic("the root holds every window")
      other == pane
        or (other.has_cells() and corner(other.rect) == here and corner(innermost.rect) == here)
    })

    expect strip == wanted_strip(pane, tabs)
  }
}

// The long form or else the short one, if either fits.
fn wanted_strip(pane: Pane, tabs: [Pane]) -> Text {
  if tabs.size == 1 { return "" }

  names = tabs.map(tab => if tab == pane { "[{tab.window}]" } else { "{tab.window}" })
  position = tabs.find(pane) else panic("a pane is one of its own tabs")
  forms: List<Text> = [" {names.join(" ")} ", "{position + 1}/{tabs.size}"]
  forms.first_where(form => form.size <= pane.rect.width - 2) else ""
}

// Random keys seldom reach these from an empty screen.
table Start   | letters: Str {
  like_splits | "otosohhso"
  nested      | "otovohvoto"
  crowded     | "otoh vooo l sooo"
  parted      | "otosohhsoJk"
}

test "each core's frames list just the tabs of groups that begin at their corners" (
  start: Start,
  later: List<Keystroke>,
  width: Cramped,
  height: Cramped,
  style: Style,
) {
  keys = keyboard.parse(start.letters) + later
  extent = Extent { width: width * each(1, 7), height }
  var cores = Pair.after([])
  for at, printed in printed_by_play(keys, extent, style) {
    cores.press([keys[at]])
    (screens, outlines) = (cores.screens(extent), cores.outlines())
    expect_real_strips(printed.newer, screens.newer, outlines.newer)
    if screens.differ() {
      expect_real_strips(printed.older, screens.older, outlines.older)
    }
  }
}

// The top line of what's drawn if the old core has the first keys' tree, and the new the second's.
fn top_line(was: Str, now: Str) -> Text {
  (older, newer) = (desktop_after(was), desktop_after(now))
  extent = Extent { width: 10, height: 2 }
  views = Both { older: View.of_new(older, extent), newer: View.of_new(newer, extent) }
  print_screens(views, :ascii)
  top = Console.print.calls.first_where(call => call.args.t.has('+')) else panic("no frame")
  top.args.t.trim()
}

test "each picture follows its own tree, and one that stands for both follows the new one" {
  // Both give the same screen, from tabs(row(1 4) row(2 3)) and row(tabs(1 2) tabs(4 3)).
  (one_group, two_groups) = ("otosohhso h", "ooohhtlH ltoH hh")
  (was, now, top) = each(
    (one_group, two_groups, "+1/2++1/2+"),
    (two_groups, one_group, "+1/2++---+"),
    ("otosohhso", two_groups, "+1/2++---+    +1/2++1/2+"),
    (two_groups, "otosohhso", "+1/2++1/2+    +1/2++---+"),
  )
  expect top_line(was, now) == top
}
