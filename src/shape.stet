// A plain model of the tree, which says where each command leaves the windows. It's only for
// claims, and never runs. It shares no code with tree.stet, so that one slip can't change both.
import ./direction { Direction }
import ./outline { Layout, Window }

pub spec type Shape = window(Int) | group(Layout, [Shape])

pub spec fn Shape.has(self, window: Int) -> Bool {
  match self {
    :window(own) => own == window
    :group(_, members) => any member in members { member.has(window) }
  }
}

pub spec fn holder(members: [Shape], window: Int) -> Int? {
  members.find_where(member => member.has(window))
}

spec fn inserted(members: [Shape], at: Int, window: Int) -> [Shape] {
  require 0 <= at <= members.size

  members[..at] + [Shape.window(window)] + members[at..]
}

// A new window goes just after the anchor, in the same group.
pub spec fn Shape.opened(self, anchor: Int, window: Int) -> Shape {
  :group(layout, members) = self else return self
  at = holder(members, anchor) else return self
  if members[at] is :window(_) { return :group(layout, inserted(members, at + 1, window)) }
  :group(layout, members.with_item_at(at, members[at].opened(anchor, window)))
}

// The window gets a group of its own. If it has one already, that takes the new layout.
pub spec fn Shape.split(self, window: Int, wanted: Layout) -> Shape {
  :group(layout, members) = self else return :group(wanted, [self])
  at = holder(members, window) else return self
  if members is [:window(_)] { return :group(wanted, members) }
  :group(layout, members.with_item_at(at, members[at].split(window, wanted)))
}

pub spec fn Shape.without(self, window: Int) -> Shape {
  :group(layout, members) = self else return self
  at = holder(members, window) else return self
  if members[at] is :window(_) { return :group(layout, members.without(at)) }
  :group(layout, members.with_item_at(at, members[at].without(window)))
}

// A window that no group has a place for takes that whole edge of the screen.
pub spec fn Shape.moved(self, window: Int, direction: Direction, history: [Window]) -> Shape {
  if @moved_inside(window, direction, history) is some(moved) { return moved }

  across: Layout = if direction is :left | :right { :row } else { :column }
  rest = @without(window)
  others: [Shape] = if rest is :group(layout, members) and layout == across {
    members
  } else {
    [rest]
  }

  :group(across, inserted(others, if direction is :left | :up { 0 } else { others.size }, window))
}

// This is none if the window has to leave the group.
pub spec fn Shape.moved_inside(
  self,
  window: Int,
  direction: Direction,
  history: [Window],
) -> Shape? {
  :group(layout, members) = self else return none
  at = try holder(members, window)
  step = direction.step(layout)

  if members[at] is :group(_, _) {
    if members[at].moved_inside(window, direction, history) is some(moved) {
      return Shape.group(layout, members.with_item_at(at, moved))
    }

    // It steps out to the nearest group that runs that way, and lands beside the one that it left.
    if step == 0 { return none }
    rest = members.with_item_at(at, members[at].without(window))
    return Shape.group(layout, inserted(rest, max(at, at + step), window))
  }

  // It swaps with a window, and enters a group.
  next = at + step
  if step == 0 or next < 0 or next >= members.size { return none }
  Shape.group(layout, match members[next] {
    :window(_) => members.with_item_at(at, members[next]).with_item_at(next, members[at])
    :group(_, _) =>
      members.with_item_at(next, members[next].entered(window, direction, history)).without(at)
  })
}

// A window enters a group at the near end, or from the side, after the member that was last used.
pub spec fn Shape.entered(self, window: Int, direction: Direction, history: [Window]) -> Shape {
  :group(layout, members) = self else return self
  step = direction.step(layout)
  if step > 0 { return :group(layout, inserted(members, 0, window)) }
  if step < 0 {
    return :group(layout, inserted(members, members.size, window))
  }

  latest = history.last_where(other => @has(other)) else return self
  at = holder(members, latest) else return self
  :group(layout, inserted(members, at + 1, window))
}

// What's left of a member after cleanup: a group of fewer than two gives way to what it holds.
pub spec fn Shape.remains(self) -> [Shape] {
  :group(layout, members) = self else return [self]
  left = members.flat_map(member => member.remains())
  if left.size < 2 { left } else { [Shape.group(layout, left)] }
}

// The outermost group stays, unless all that's left in it is another group.
pub spec fn Shape.cleaned(self) -> Shape {
  :group(layout, members) = self else return self
  left = members.flat_map(member => member.remains())
  if left is [:group(_, _)] { left[0] } else { :group(layout, left) }
}
