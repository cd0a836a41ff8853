// Draws a screen with one character for each cell. It goes a line at a time, so that a large
// picture is never all in memory.
import ./outline { Window }
import ./screen { Pane, Screen }

// `empty` fills a screen that has no windows.
pub table Style | empty: Str {
  unicode       | "·"
  ascii         | "."
}

// `fill` is for a window that's too thin to have a frame.
table Frame | top: (Str, Str) | bottom: (Str, Str) | across: Str | side: Str | fill: Str {
  plain     | ("┌", "┐")      | ("└", "┘")         | "─"         | "│"       | "░"
  focused   | ("╔", "╗")      | ("╚", "╝")         | "═"         | "║"       | "█"
  ascii     | ("+", "+")      | ("+", "+")         | "-"         | "|"       | ":"
}

table frame_for(style: Style, has_focus: Bool) -> Frame {
  :unicode | false => :plain
  :unicode | true  => :focused
  :ascii   | _     => :ascii
}

pub fn line(screen: Screen, y: Int, style: Style) -> Text {
  if screen.panes.is_empty() { return style.empty.repeat(screen.extent.width) }

  crossed = screen.panes.filter(pane => pane.covers(pane.rect.x, y))
  crossed
    .sorted_by(pane => pane.rect.x)
    .map(pane => pane_line(screen, pane, y - pane.rect.y, style))
    .join("")
}

pub table Lack | words: Str {
  cells        | "no cells"
  room         | "no room for a star"
}

pub data Unmarked { window: Window, lack: Lack }

// The focused window, if its picture can't mark it.
pub fn unmarked_focus(screen: Screen, style: Style) -> Unmarked? {
  if screen.unseen_focus() is some(window) { return Unmarked { window, lack: :cells } }

  focused = try screen.panes.first_where(pane => pane.has_focus)
  if style == :unicode or label_room(focused) > 0 { return none }
  Unmarked { window: focused.window, lack: :room }
}

fn pane_line(screen: Screen, pane: Pane, y: Int, style: Style) -> Text {
  // However small a focused window is, its top right cell marks it.
  claim if style == :unicode and pane.has_focus and pane.has_cells() and y == 0 {
    result.ends_with("╗") or result.ends_with("█")
  }

  frame = frame_for(style, pane.has_focus)
  (width, height) = (pane.rect.width, pane.rect.height)
  label = if y == height / 2 { label_of(pane, style) } else { "" }

  if not has_frame(pane) { return centered(label, width, frame.fill) }
  if y == 0 {
    tabs = tab_strip(screen, pane, width - 2)
    "{frame.top.0}{centered(tabs, width - 2, frame.across)}{frame.top.1}"
  } else if y == height - 1 {
    "{frame.bottom.0}{centered(label, width - 2, frame.across)}{frame.bottom.1}"
  } else {
    "{frame.side}{centered(label, width - 2, " ")}{frame.side}"
  }
}

fn has_frame(pane: Pane) -> Bool { pane.rect.width >= 2 and pane.rect.height >= 2 }

fn label_room(pane: Pane) -> Int {
  if has_frame(pane) { pane.rect.width - 2 } else { pane.rect.width }
}

// The number gives way if it would leave no cell to mark the focus in.
fn label_of(pane: Pane, style: Style) -> Text {
  number = "{pane.window}"
  if not pane.has_focus { return number }

  match style {
    :unicode => if pane.rect.height == 1 and pane.rect.width == number.size { "" } else { number }
    :ascii => if number.size < label_room(pane) { "*{number}" } else { "*" }
  }
}

// Lists the windows that share this one's corner, as in " 1 [4] 2 ". If there's no room for that,
// it gives this one's position, as in "2/3".
fn tab_strip(screen: Screen, pane: Pane, room: Int) -> Text {
  tabs = screen.panes.filter(
    other => other.has_cells() and other.rect.x == pane.rect.x and other.rect.y == pane.rect.y
  )
  if tabs.size == 1 { return "" }

  names = tabs.map(tab => if tab == pane { "[{tab.window}]" } else { "{tab.window}" })
  strip = " {names.join(" ")} "
  position = tabs.find(pane) else panic("a pane is one of its own tabs")
  if strip.size <= room { strip } else { "{position + 1}/{tabs.size}" }
}

// A label that doesn't fit is left out, since part of a number would name another window.
fn centered(label: Str, width: Int, fill: Str) -> Text {
  if label.size > width { return fill.repeat(width) }

  spare = width - label.size
  "{fill.repeat(spare / 2)}{label}{fill.repeat(spare - spare / 2)}"
}
