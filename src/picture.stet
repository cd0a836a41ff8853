// Draws a screen with one character for each cell. It goes a line at a time, so that a large
// picture is never all in memory.
import ./screen { Pane, Screen }

// `fill` is for a window that's too thin to have a frame.
table Frame | top: (Str, Str) | bottom: (Str, Str) | across: Str | side: Str | fill: Str {
  plain     | ("┌", "┐")      | ("└", "┘")         | "─"         | "│"       | "░"
  focused   | ("╔", "╗")      | ("╚", "╝")         | "═"         | "║"       | "█"
}

pub fn line(screen: Screen, y: Int) -> Text {
  if screen.panes.is_empty() { return "·".repeat(screen.extent.width) }

  crossed = screen.panes.filter(pane => pane.covers(pane.rect.x, y))
  crossed
    .sorted_by(pane => pane.rect.x)
    .map(pane => pane_line(screen, pane, y - pane.rect.y))
    .join("")
}

fn pane_line(screen: Screen, pane: Pane, y: Int) -> Text {
  // However small a focused window is, its top right cell marks it.
  claim if pane.has_focus and pane.has_cells() and y == 0 {
    result.ends_with("╗") or result.ends_with("█")
  }

  frame = if pane.has_focus { Frame.focused } else { Frame.plain }
  (width, height) = (pane.rect.width, pane.rect.height)
  number = if y == height / 2 { "{pane.window}" } else { "" }

  // The number gives way if it would leave no cell to mark the focus in.
  if pane.has_focus and height == 1 and width == number.size { return frame.fill.repeat(width) }
  if width < 2 or height < 2 { return centered(number, width, frame.fill) }
  if y == 0 {
    tabs = tab_strip(screen, pane, width - 2)
    "{frame.top.0}{centered(tabs, width - 2, frame.across)}{frame.top.1}"
  } else if y == height - 1 {
    "{frame.bottom.0}{centered(number, width - 2, frame.across)}{frame.bottom.1}"
  } else {
    "{frame.side}{centered(number, width - 2, " ")}{frame.side}"
  }
}

// Lists the windows that share this one's corner, as in " 1 [4] 2 ". If there's no room for that,
// it gives this one's position, as in "2/3".
fn tab_strip(screen: Screen, pane: Pane, room: Int) -> Text {
  tabs = screen.panes.filter(
    other => other.has_cells() and other.rect.x == pane.rect.x and other.rect.y == pane.rect.y
  )
  if tabs.size == 1 { return "" }

  names = tabs.map(tab => if tab == pane { "[{tab.window}]" } else { "{tab.window}" })
  strip = " {names.join(" ")} "
  position = tabs.find(pane) else panic("a pane is one of its own tabs")
  if strip.size <= room { strip } else { "{position + 1}/{tabs.size}" }
}

// A label that doesn't fit is left out, since part of a number would name another window.
fn centered(label: Str, width: Int, fill: Str) -> Text {
  if label.size > width { return fill.repeat(width) }

  spare = width - label.size
  "{fill.repeat(spare / 2)}{label}{fill.repeat(spare - spare / 2)}"
}
