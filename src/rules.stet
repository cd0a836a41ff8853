// What each key has to do. These are the terms of the claims on `Desktop.press`, and never run.
// Each says whether a desktop is right, given the one that there `was` before the key.
part of desktop

pub spec fn Desktop.follows(self, was: Desktop, key: Keystroke) -> Bool {
  match key {
    :open => @follows_open(was)
    :split_row => @follows_split(was, :row)
    :split_column => @follows_split(was, :column)
    :split_tabs => @follows_split(was, :tabs)
    :focus_left => @follows_focus(was, :left)
    :focus_down => @follows_focus(was, :down)
    :focus_up => @follows_focus(was, :up)
    :focus_right => @follows_focus(was, :right)
    :move_left => @follows_move(was, :left)
    :move_down => @follows_move(was, :down)
    :move_up => @follows_move(was, :up)
    :move_right => @follows_move(was, :right)
    :close => @follows_close(was)
  }
}

// One window opens, with the lowest number that's free, and takes focus.
spec fn Desktop.follows_open(self, was: Desktop) -> Bool {
  opened = @history.last() else return false
  is_in_place = match was.history.last() {
    some(anchor) => @root.shape() == was.root.shape().opened(anchor, opened)
    none =>
      @root.layout == was.root.layout and @root.members == was.root.members + [:window(opened)]
  }

  is_in_place
    and @history == was.history + [opened]
    and not was.history.has(opened)
    and every lower: Window {
      if lower < opened { was.history.has(lower) }
    }
}

spec fn Desktop.follows_split(self, was: Desktop, layout: Layout) -> Bool {
  window = was.history.last() else return self == was
  @history == was.history and @root.shape() == was.root.shape().split(window, layout)
}

// Focus goes to the window that was last used in the neighbor. With no neighbor, it stays.
spec fn Desktop.follows_focus(self, was: Desktop, direction: Direction) -> Bool {
  from = was.history.last() else return self == was
  neighbor = was.root.beside(from, direction).first() else return self == was
  to = @history.last() else return false
  to != from
    and neighbor.was_last_used(to, was.history)
    and @history == was.history.filter(window => window != to) + [to]
    and @root == was.root
}

// The same windows are open, and the one that moved still has focus.
spec fn Desktop.follows_move(self, was: Desktop, direction: Direction) -> Bool {
  window = was.history.last() else return self == was
  @history == was.history
    and @root.shape() == was.root.shape().moved(window, direction, was.history).cleaned()
    and @root.is_clean()
}

// The focused window closes, and no other. Focus goes to its heir.
spec fn Desktop.follows_close(self, was: Desktop) -> Bool {
  closed = was.history.last() else return self == was
  others = was.history[..was.history.size - 1]
  @root.shape() == was.root.shape().without(closed).cleaned()
    and @root.is_clean()
    and match @history.last() {
      some(to) => was.root.is_heir(to, closed, others)
        and @history == others.filter(window => window != to) + [to]
      none => others.is_empty()
    }
}
