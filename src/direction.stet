import ./outline { Layout }

// `split` is the layout that divides the screen in this direction, and `is_forward` says whether it
// points to the end of a group's members.
pub table Direction | split: Layout | is_forward: Bool {
  left              | :row          | false
  down              | :column       | true
  up                | :column       | false
  right             | :row          | true
}

// How far this direction goes along the members of a group with that layout.
pub spec fn Direction.step(self, layout: Layout) -> Int {
  match (self, layout) {
    (:left, :row | :tabs) | (:up, :column) => -1
    (:right, :row | :tabs) | (:down, :column) => 1
    else => 0
  }
}

// Tabs run from left to right, like a row.
pub fn Direction.runs_along(self, layout: Layout) -> Bool {
  @split == match layout {
    :row | :tabs => Layout.row
    :column => Layout.column
  }
}
