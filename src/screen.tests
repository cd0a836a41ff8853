const extent = Extent { width: 10, height: 4 }

// A window of the screen's full height. Window 1 has focus.
fn strip(window: Window, x: Cells, width: Cells) -> Pane {
  Pane {
    window,
    rect: Rect { x, y: 0, width, height: 4 },
    is_visible: true,
    has_focus: window == 1,
  }
}

fn hidden(pane: Pane) -> Pane { Pane { ..pane, is_visible: false } }

test "a gap, an overlap and an overhang are refused" {
  (x, width) = each((6, 4), (5, 4), (4, 6), (4, 5), (5, 6))
  expect Screen.checked(extent, [strip(1, 0, 5), strip(2, x, width)]) fails :gap_or_overlap
}

test "a hidden window doesn't fill a gap" {
  expect Screen.checked(extent, [strip(1, 0, 5), hidden(strip(2, 5, 5))]) fails :gap_or_overlap
}

test "no focus, two and a hidden one are refused" {
  expect Screen.checked(extent, [strip(2, 0, 10)]) fails :wrong_focus
  expect Screen.checked(extent, [strip(1, 0, 5), strip(1, 5, 5)]) fails :wrong_focus
  expect Screen.checked(extent, [hidden(strip(1, 0, 10)), strip(2, 0, 10)]) fails :wrong_focus
}

test "a screen may be empty" { expect Screen.checked(extent, []).panes.is_empty() }

test "the order of tabs can be seen, and the order of the tree can't" {
  (left, right) = (strip(1, 0, 5), strip(2, 5, 5))
  tab = hidden(strip(3, 5, 5))
  expect Screen.checked(extent, [left, right, tab]) == Screen.checked(extent, [right, tab, left])
  expect Screen.checked(extent, [left, right, tab]) != Screen.checked(extent, [left, tab, right])
}
