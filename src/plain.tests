// Slow, plain versions of rules in NOTES.md, for tests to compare the real code with. They use
// neither C nor the code that makes and compares screens.
import ./desktop { Desktop }
import ./outline { Layout, Member, Outline, Window }
import ./screen { Extent, Pane, Rect }
import ./tree { Node }

// Lays out the new core's windows, in the order of its tree.
pub fn panes(desktop: Desktop, extent: Extent) -> List<Pane> {
  whole = Rect { x: 0, y: 0, width: extent.width, height: extent.height }
  panes_in(:group(desktop.root), whole, true, desktop.history)
}

fn panes_in(node: Node, rect: Rect, is_visible: Bool, history: [Window]) -> List<Pane> {
  group = match node {
    :window(window) =>
      return [Pane { window, rect, is_visible, has_focus: window == history.last() }]
    :group(inner) => inner
  }

  var found = List<Pane>()
  for at, member in group.members {
    part = part_of(rect, group.layout, at, group.members.size)
    is_in_front = group.layout != :tabs or latest(member, history) == latest(node, history)
    found.append(panes_in(member, part, is_visible and is_in_front, history))
  }

  found
}

fn part_of(rect: Rect, layout: Layout, at: Int, count: Int) -> Rect {
  (x, width) = share(rect.x, rect.width, at, count)
  (y, height) = share(rect.y, rect.height, at, count)
  match layout {
    :row => Rect { ..rect, x, width }
    :column => Rect { ..rect, y, height }
    :tabs => rect
  }
}

// Where one of `count` even parts starts, and its length.
fn share(start: Int, length: Int, at: Int, count: Int) -> (Int, Int) {
  (from, to) = (length * at / count, length * (at + 1) / count)
  (start + from, to - from)
}

fn latest(node: Node, history: [Window]) -> Int? {
  match node {
    :window(window) => history.find(window)
    :group(group) => group.members.filter_map(member => latest(member, history)).max()
  }
}

// Screens differ if any window's rectangle, visibility or focus does, or the order of two windows
// that share a corner, as tabs do.
pub fn differ(was: [Pane], now: [Pane]) -> Bool {
  if was.size != now.size or was.any(pane => not now.has(pane)) { return true }

  for at, first in was {
    for second in was[at + 1..] {
      if first.rect.x == second.rect.x
          and first.rect.y == second.rect.y
          and now.first_where(pane => pane == first or pane == second) != first {
        return true
      }
    }
  }

  false
}

pub data PlacedGroup { layout: Layout, rect: Rect, windows: List<Window> }

// Lays out either core's groups. Each comes after those inside it.
pub fn groups(outline: Outline, extent: Extent) -> List<PlacedGroup> {
  var placed = List<PlacedGroup>()
  whole = Rect { x: 0, y: 0, width: extent.width, height: extent.height }
  _ = place(outline, :group(outline.groups.size - 1), whole, edit placed)
  placed
}

// Returns the member's windows.
fn place(
  outline: Outline,
  member: Member,
  rect: Rect,
  edit placed: List<PlacedGroup>,
) -> List<Window> {
  group = match member {
    :window(window) => return [window]
    :group(position) => outline.groups[position]
  }

  var windows = List<Window>()
  for at, inner in group.members {
    part = part_of(rect, group.layout, at, group.members.size)
    windows.append(place(outline, inner, part, edit placed))
  }

  placed.push(PlacedGroup { layout: group.layout, rect, windows })
  windows
}
