// What the user sees: where each window is, and which one has focus.
import ./outline { Window }

// A terminal gives its size in 16 bits.
pub const max_cells = 65_535

pub type Cells = Int where 0 <= it <= max_cells
pub data Extent { width: Cells, height: Cells }
pub data Rect { x: Cells, y: Cells, width: Cells, height: Cells }

// A window that's behind another tab isn't visible, and has the rectangle that it would be shown
// in.
pub data Pane { window: Window, rect: Rect, is_visible: Bool, has_focus: Bool }

fn Extent.rect(self) -> Rect { Rect { x: 0, y: 0, width: @width, height: @height } }

fn Rect.has(self, x: Int, y: Int) -> Bool { @x <= x < @x + @width and @y <= y < @y + @height }

pub fn Pane.covers(self, x: Int, y: Int) -> Bool { @is_visible and @rect.has(x, y) }

// Windows with no cells can share a corner without being tabs.
pub fn Pane.has_cells(self) -> Bool { @rect.width > 0 and @rect.height > 0 }

// Panes come from C, about which nothing is proved, so a Screen is only made by checking them.
//
// They're in order of their top left corners, and those that share a corner are in the order of
// their tabs. So two Screens are equal if their windows are placed alike, whichever trees they came
// from.
pub type Screen { pub readonly extent: Extent, pub readonly panes: List<Pane> }
  claim @panes.is_empty() or tiles(@panes, @extent)
  claim @panes.is_empty() or shows_one_focus(@panes)

// One visible window covers each cell of the screen, and none covers a cell outside it.
spec fn tiles(panes: [Pane], extent: Extent) -> Bool {
  every x: Int, y: Int { layers(panes, x, y) == layers_wanted(extent, x, y) }
}

spec fn layers(panes: [Pane], x: Int, y: Int) -> Int {
  panes.count(
    pane => pane.is_visible
      and 0 <= x - pane.rect.x < pane.rect.width
      and 0 <= y - pane.rect.y < pane.rect.height
  )
}

spec fn layers_wanted(extent: Extent, x: Int, y: Int) -> Int {
  if 0 <= x < extent.width and 0 <= y < extent.height { 1 } else { 0 }
}

spec fn shows_one_focus(panes: [Pane]) -> Bool {
  panes.count(pane => pane.has_focus) == 1
    and any pane in panes { pane.has_focus and pane.is_visible }
}

fn has_one_focus(panes: [Pane]) -> Bool {
  panes.is_empty()
    or (panes.count(pane => pane.has_focus) == 1
      and panes.any(pane => pane.has_focus and pane.is_visible))
}

// Each open window has one pane, even if it's hidden, and no other window has any.
pub spec fn shows_exactly(panes: [Pane], open: [Window]) -> Bool {
  (every window in open { panes.count(pane => pane.window == window) == 1 })
    and every pane in panes { open.has(pane.window) }
}

fn has_each_once(panes: [Pane], open: [Window]) -> Bool {
  claim result == shows_exactly(panes, open)

  open.all(window => panes.count(pane => pane.window == window) == 1)
    and panes.all(pane => open.has(pane.window))
}

pub table Flaw   | message: LogLine {
  wrong_windows  | "the windows that are laid out aren't exactly the open ones"
  gap_or_overlap | "the windows don't cover the screen exactly"
  wrong_focus    | "focus isn't on exactly one visible window"
}

// `panes` are in the order of their tree.
pub fn Screen.checked(extent: Extent, panes: [Pane], open: [Window]) -> Screen {
  claim if succeeds {
    result.extent == extent
      and is_permutation(result.panes, panes)
      and shows_exactly(result.panes, open)
  }

  // Panes that keep the rules are never refused.
  claim succeeds
    == (shows_exactly(panes, open)
      and (open.is_empty() or (tiles(panes, extent) and shows_one_focus(panes))))

  sorted = panes.sorted_by(pane => (pane.rect.y, pane.rect.x))
  if not has_each_once(sorted, open) { fail Flaw.wrong_windows }
  if not sorted.is_empty() and not is_tiled(sorted, extent) { fail Flaw.gap_or_overlap }
  if not has_one_focus(sorted) { fail Flaw.wrong_focus }
  Screen { extent, panes: sorted }
}

pub fn Screen.focused(self) -> Pane? {
  claim every pane in @panes {
    if pane.has_focus { result == pane }
  }

  claim (result is none) == @panes.is_empty()

  // The focused window is somewhere on the screen just when it has cells.
  claim if result is some(pane) { is_on_screen(pane, @extent) == pane.has_cells() }

  focused = try @panes.first_where(pane => pane.has_focus)
  prove layers(@panes, focused.rect.x, focused.rect.y)
    == layers_wanted(@extent, focused.rect.x, focused.rect.y)
  focused
}

pub spec fn is_on_screen(pane: Pane, extent: Extent) -> Bool {
  any x: Int, y: Int {
    layers_wanted(extent, x, y) == 1 and layers([pane], x, y) == 1
  }
}

// Only looks where two edges cross, so a large screen costs no more than a small one.
fn is_tiled(panes: [Pane], extent: Extent) -> Bool {
  claim result == tiles(panes, extent)

  grid = Grid.along_edges(panes, extent)
  if not grid.xs.all(x => grid.ys.all(y => is_cell_right(panes, extent, x, y))) { return false }

  prove every x: Int, y: Int { layers(panes, x, y) == layers_wanted(extent, x, y) } by {
    crossings_are_enough(panes, extent, grid, x, y)
  }

  true
}

fn is_cell_right(panes: [Pane], extent: Extent, x: Int, y: Int) -> Bool {
  claim result == (layers(panes, x, y) == layers_wanted(extent, x, y))

  panes.count(pane => pane.covers(x, y)) == if extent.rect().has(x, y) { 1 } else { 0 }
}

data Grid { xs: List<Int>, ys: List<Int> }

fn Grid.along_edges(panes: [Pane], extent: Extent) -> Grid {
  claim result.has_edges(extent.rect()) and every pane in panes { result.has_edges(pane.rect) }

  var grid = Grid { xs: [0, extent.width], ys: [0, extent.height] }
  for pane in panes {
    rect = pane.rect
    grid.xs.push_unique(rect.x)
    grid.xs.push_unique(rect.x + rect.width)
    grid.ys.push_unique(rect.y)
    grid.ys.push_unique(rect.y + rect.height)
  }

  grid
}

spec fn Grid.has_edges(self, rect: Rect) -> Bool {
  @xs.has(rect.x)
    and @xs.has(rect.x + rect.width)
    and @ys.has(rect.y)
    and @ys.has(rect.y + rect.height)
}

// A cell that isn't on an edge is covered just as the one before it is.
proof fn crossings_are_enough(panes: [Pane], extent: Extent, grid: Grid, x: Int, y: Int) {
  require grid.has_edges(extent.rect()) and every pane in panes { grid.has_edges(pane.rect) }
  require every a in grid.xs {
    every b in grid.ys { layers(panes, a, b) == layers_wanted(extent, a, b) }
  }

  claim layers(panes, x, y) == layers_wanted(extent, x, y)
  decreases max(x + y + 1, 0)

  if x < 0 or y < 0 {
    // No rectangle reaches here, so the induction ends.
    prove layers(panes, x, y) == 0
  } else if not grid.xs.has(x) {
    crossings_are_enough(panes, extent, grid, x - 1, y)
  } else if not grid.ys.has(y) {
    crossings_are_enough(panes, extent, grid, x, y - 1)
  }
}
