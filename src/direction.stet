import ./outline { Layout }

// `split` is the layout that divides the screen in this direction, and `is_forward` says whether it
// points to the end of a group's members.
pub table Direction | split: Layout | is_forward: Bool {
  left              | :row          | false
  down              | :column       | true
  up                | :column       | false
  right             | :row          | true
}

// Tabs run from left to right, like a row.
pub fn Direction.runs_along(self, layout: Layout) -> Bool {
  @split == match layout {
    :row | :tabs => Layout.row
    :column => Layout.column
  }
}
