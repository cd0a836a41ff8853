// Draws a screen with one character for each cell. It goes a line at a time, so that a large
// picture is never all in memory.
import ./outline { TabGroup, Window }
import ./screen { Pane, Screen, is_on_screen }
import ./view { View }

// `empty` fills a screen that has no windows.
pub table Style | empty: Str {
  unicode       | "·"
  ascii         | "."
}

// `fill` is for a window that's too thin to have a frame.
table Frame | top: (Str, Str) | bottom: (Str, Str) | across: Str | side: Str | fill: Str {
  plain     | ("┌", "┐")      | ("└", "┘")         | "─"         | "│"       | "░"
  focused   | ("╔", "╗")      | ("╚", "╝")         | "═"         | "║"       | "█"
  ascii     | ("+", "+")      | ("+", "+")         | "-"         | "|"       | ":"
}

table frame_for(style: Style, has_focus: Bool) -> Frame {
  :unicode | false => :plain
  :unicode | true  => :focused
  :ascii   | _     => :ascii
}

// A screen alone doesn't tell tabs from windows that only line up, so this has its tree's groups.
pub type Picture { screen: Screen, tab_groups: List<TabGroup>, style: Style }

pub fn Picture.new(view: View, style: Style) -> Picture {
  Picture { screen: view.screen, tab_groups: view.outline.tab_groups(), style }
}

pub fn Picture.line(self, y: Int) -> Text {
  claim if @style == :ascii { result.bytes.is_ascii() }

  if @screen.panes.is_empty() { return @style.empty.repeat(@screen.extent.width) }

  crossed = @screen.panes.filter(pane => pane.covers(pane.rect.x, y))
  crossed.sorted_by(pane => pane.rect.x).map(pane => @pane_line(pane, y - pane.rect.y)).join("")
}

pub table Lack | words: Str {
  cells        | "no cells"
  frame        | "no frame"
  room         | "no room for a star"
}

pub data Unmarked { window: Window, lack: Lack }

// The focused window, if its frame can't mark it. A mark outside a frame could be a neighbor's.
pub fn Picture.unmarked_focus(self) -> Unmarked? {
  // The focused window is named just when its own frame can't mark it.
  claim every pane in @screen.panes {
    if pane.has_focus {
      if frame_can_mark(pane, @style) { result is none } else { result?.window == pane.window }
    }
  }

  // The reason that's given is the true one, and an empty screen gets none.
  claim if any pane in @screen.panes { pane.has_focus and not is_on_screen(pane, @screen.extent) } {
    result?.lack == :cells
  } else if any pane in @screen.panes { pane.has_focus and is_thin(pane) } {
    result?.lack == :frame
  } else {
    result is none or (@style == :ascii and result?.lack == :room and not @screen.panes.is_empty())
  }

  focused = try @screen.focused()
  if not focused.has_cells() { return Unmarked { window: focused.window, lack: :cells } }
  if not has_frame(focused) { return Unmarked { window: focused.window, lack: :frame } }
  if @style == :unicode or label_room(focused) > 0 { return none }
  Unmarked { window: focused.window, lack: :room }
}

spec fn is_thin(pane: Pane) -> Bool { pane.rect.width == 1 or pane.rect.height == 1 }

// A frame that's two cells wide has nothing between its sides.
spec fn fits_a_star(pane: Pane) -> Bool {
  pane.rect.width > 0 and not (pane.rect.width == 2 and pane.rect.height >= 2)
}

spec fn frame_can_mark(pane: Pane, style: Style) -> Bool {
  pane.rect.width >= 2 and pane.rect.height >= 2 and (style == :unicode or fits_a_star(pane))
}

// This line of a window has a double frame at both ends, or a star between two ends of a frame.
spec fn has_framed_mark(text: Str) -> Bool {
  is_between(text, "║", "║")
    or is_between(text, "╚", "╝")
    or (text.has('*') and (is_between(text, "|", "|") or is_between(text, "+", "+")))
}

spec fn is_between(text: Str, left: Str, right: Str) -> Bool {
  text.starts_with(left) and text.ends_with(right)
}

fn Picture.pane_line(self, pane: Pane, y: Int) -> Text {
  // A focused window that isn't named has a mark that can't be taken for a neighbor's.
  claim if pane.has_focus and frame_can_mark(pane, @style) and y == pane.rect.height / 2 {
    has_framed_mark(result)
  }

  // However small a focused window is, its top right cell marks it.
  claim if @style == :unicode and pane.has_focus and pane.has_cells() and y == 0 {
    result.ends_with("╗") or result.ends_with("█")
  }

  // A window takes the same cells in either style.
  claim result.char_count() == pane.rect.width
  claim if @style == :ascii { result.bytes.is_ascii() }

  // Only the focused window gets a star, and only in ASCII.
  claim result.has('*')
    == (@style == :ascii and pane.has_focus and y == pane.rect.height / 2 and fits_a_star(pane))

  frame = frame_for(@style, pane.has_focus)
  (width, height) = (pane.rect.width, pane.rect.height)
  label = if y == height / 2 { label_of(pane, @style) } else { "" }

  if not has_frame(pane) { return centered(label, width, frame.fill) }
  if y == 0 {
    tabs = @tab_strip(pane, width - 2)
    "{frame.top.0}{centered(tabs, width - 2, frame.across)}{frame.top.1}"
  } else if y == height - 1 {
    "{frame.bottom.0}{centered(label, width - 2, frame.across)}{frame.bottom.1}"
  } else {
    "{frame.side}{centered(label, width - 2, " ")}{frame.side}"
  }
}

fn has_frame(pane: Pane) -> Bool { pane.rect.width >= 2 and pane.rect.height >= 2 }

fn label_room(pane: Pane) -> Int {
  if has_frame(pane) { pane.rect.width - 2 } else { pane.rect.width }
}

// The number gives way if it would leave no cell to mark the focus in.
fn label_of(pane: Pane, style: Style) -> Text {
  claim result.bytes.is_ascii()
  claim result.has('*') == (style == :ascii and pane.has_focus)

  number = "{pane.window}"
  if not pane.has_focus { return number }

  match style {
    :unicode => if pane.rect.height == 1 and pane.rect.width == number.size { "" } else { number }
    :ascii => if number.size < label_room(pane) { "*{number}" } else { "*" }
  }
}

// Lists a window's tabs, as in " 1 [4] 2 ". If there's no room for that, it gives this one's
// position, as in "2/3".
fn Picture.tab_strip(self, pane: Pane, room: Int) -> Text {
  claim result.bytes.is_ascii() and not result.has('*')

  // There's no strip unless the window is in a tab group that begins at its corner.
  claim result.is_empty() or any group in @tab_groups {
    group.windows.has(pane.window) and any first in @screen.panes {
      group.windows.first() == first.window
        and first.rect.x == pane.rect.x
        and first.rect.y == pane.rect.y
    }
  }

  tabs = @tabs_of(pane) else return ""
  if tabs.size == 1 { return "" }

  names = tabs.map(tab => if tab == pane { "[{tab.window}]" } else { "{tab.window}" })
  strip = " {names.join(" ")} "
  position = tabs.find(pane) else panic("a pane is one of its own tabs")
  if strip.size <= room { strip } else { "{position + 1}/{tabs.size}" }
}

// The windows that this one's frame lists, or none if no tab group of its begins at its corner.
//
// NOTES.md keeps each window at this corner if the innermost group that holds it and `pane` begins
// here. Asking just the outermost of `pane`'s tab groups that begins here comes to the same:
// - Two windows with cells at one corner overlap, so their innermost group is a tab group. If that
//   begins here, it's the outermost one or is inside it, so the outermost holds both.
// - If the outermost holds both, their innermost lies between it and `pane`, which both begin here.
//   So the innermost begins here too.
fn Picture.tabs_of(self, pane: Pane) -> List<Pane>? {
  // A group begins where its first window does, even if that one has no cells.
  here = @screen.panes.filter(other => other.rect.x == pane.rect.x and other.rect.y == pane.rect.y)
  outermost = try @tab_groups.last_where(
    group => here.any(other => group.windows.first() == other.window)
      and group.windows.has(pane.window)
  )

  here.filter(other => other.has_cells() and outermost.windows.has(other.window))
}

// A label that doesn't fit is left out, since part of a number would name another window.
fn centered(label: Str, width: Int, fill: Str) -> Text {
  claim if label.bytes.is_ascii() and fill.bytes.is_ascii() { result.bytes.is_ascii() }
  claim if label.bytes.is_ascii() and fill.char_count() == 1 and width >= 0 {
    result.char_count() == width
  }

  claim if not fill.has('*') { result.has('*') == (label.has('*') and label.size <= width) }

  if label.size > width { return fill.repeat(width) }

  spare = width - label.size
  proof ascii_width(label.bytes)
  "{fill.repeat(spare / 2)}{label}{fill.repeat(spare - spare / 2)}"
}

proof fn ascii_width(text: [u8]) {
  claim if every byte in text { byte < 128 } { text.char_count() == text.size }

  if text.size > 0 { ascii_width(text[..text.size - 1]) }
}
