const extent = Extent { width: 10, height: 4 }

// A window of the screen's full height. Window 1 has focus.
fn strip(window: Window, x: Cells, width: Cells) -> Pane {
  Pane {
    window,
    rect: Rect { x, y: 0, width, height: 4 },
    is_visible: true,
    has_focus: window == 1,
  }
}

fn hidden(pane: Pane) -> Pane { Pane { ..pane, is_visible: false } }

// Takes the panes' own windows to be the open ones.
fn checked(panes: [Pane]) -> Screen {
  Screen.checked(extent, panes, panes.map(pane => pane.window))
}

test "a gap, an overlap and an overhang are refused" {
  (x, width) = each((6, 4), (5, 4), (4, 6), (4, 5), (5, 6))
  expect checked([strip(1, 0, 5), strip(2, x, width)]) fails :gap_or_overlap
}

test "a hidden window doesn't fill a gap" {
  expect checked([strip(1, 0, 5), hidden(strip(2, 5, 5))]) fails :gap_or_overlap
}

test "a screen is refused if focus is on no window, on two or on a hidden one" {
  expect checked([strip(2, 0, 10)]) fails :wrong_focus
  expect checked([strip(1, 0, 5), Pane { ..strip(2, 5, 5), has_focus: true }]) fails :wrong_focus
  expect checked([hidden(strip(1, 0, 10)), strip(2, 0, 10)]) fails :wrong_focus
}

test "a screen may be empty, but only if no window is open" {
  expect checked([]).panes.is_empty()
  expect Screen.checked(extent, [], [1]) fails :wrong_windows
}

test "a window that's dropped, repeated or made up is refused, even behind a tab" {
  (front, second, third) = (strip(1, 0, 10), hidden(strip(2, 0, 10)), hidden(strip(3, 0, 10)))
  expect Screen.checked(extent, [front, second, third], [3, 1, 2]) succeeds
  expect Screen.checked(extent, [front, second], [1, 2, 3]) fails :wrong_windows
  expect Screen.checked(extent, [front, second, second], [1, 2]) fails :wrong_windows
  expect Screen.checked(extent, [front, second, second], [1, 2, 3]) fails :wrong_windows
  expect Screen.checked(extent, [front, second, third], [1, 2]) fails :wrong_windows
  expect Screen.checked(extent, [front], []) fails :wrong_windows
  expect checked([strip(1, 0, 5), strip(1, 5, 5)]) fails :wrong_windows
}

test "screens differ by the order of their tabs, and not by the order of their trees" {
  (left, right) = (strip(1, 0, 5), strip(2, 5, 5))
  tab = hidden(strip(3, 5, 5))
  expect checked([left, right, tab]) == checked([right, tab, left])
  expect checked([left, right, tab]) != checked([left, tab, right])
}

test "screens don't differ by the tree's order of windows that are one above the other" {
  top = Pane { ..strip(1, 0, 10), rect: Rect { x: 0, y: 0, width: 10, height: 2 } }
  bottom = Pane { ..strip(2, 0, 10), rect: Rect { ..top.rect, y: 2 } }
  expect checked([top, bottom]) == checked([bottom, top])
}
