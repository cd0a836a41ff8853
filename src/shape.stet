// A plain model of the tree, which says where each command leaves the windows. It's only for
// claims, and never runs. It shares no code with tree.stet, so that one slip can't change both.
import ./direction { Direction }
import ./outline { Layout, Window }

pub spec type Shape = window(Int) | group(Layout, [Shape])

pub spec fn Shape.has(self, window: Int) -> Bool {
  match self {
    :window(own) => own == window
    :group(_, members) => any member in members { member.has(window) }
  }
}

// All the windows but this one, from the first in the tree to the last.
pub spec fn Shape.others(self, window: Int) -> [Int] {
  match self {
    :window(own) => if own == window { [] } else { [own] }
    :group(_, members) => members.flat_map(member => member.others(window))
  }
}

spec fn others_in(members: [Shape], window: Int) -> [Int] {
  members.flat_map(member => member.others(window))
}

pub spec fn holder(members: [Shape], window: Int) -> Int? {
  members.find_where(member => member.has(window))
}

spec fn inserted(members: [Shape], at: Int, window: Int) -> [Shape] {
  require 0 <= at <= members.size

  members[..at] + [Shape.window(window)] + members[at..]
}

// A new window goes just after the anchor, in the same group.
pub spec fn Shape.opened(self, anchor: Int, window: Int) -> Shape {
  claim result.others(window) == @others(window)

  :group(layout, members) = self else return self
  at = holder(members, anchor) else return self
  if members[at] is :window(_) { return :group(layout, inserted(members, at + 1, window)) }
  :group(layout, members.with_item_at(at, members[at].opened(anchor, window)))
}

// The window gets a group of its own. If it has one already, that takes the new layout.
pub spec fn Shape.split(self, window: Int, wanted: Layout) -> Shape {
  claim result.others(window) == @others(window)

  :group(layout, members) = self else return :group(wanted, [self])
  at = holder(members, window) else return self
  if members is [:window(_)] { return :group(wanted, members) }
  :group(layout, members.with_item_at(at, members[at].split(window, wanted)))
}

pub spec fn Shape.without(self, window: Int) -> Shape {
  claim result.others(window) == @others(window)

  :group(layout, members) = self else return self
  at = holder(members, window) else return self
  if members[at] is :window(_) { return :group(layout, members.without(at)) }
  :group(layout, members.with_item_at(at, members[at].without(window)))
}

// A window that no group has a place for takes that whole edge of the screen.
pub spec fn Shape.moved(self, window: Int, direction: Direction, history: [Window]) -> Shape {
  claim result.others(window) == @others(window)

  if @moved_inside(window, direction, history) is some(moved) { return moved }

  across: Layout = if direction is :left | :right { :row } else { :column }
  rest = @without(window)
  others: [Shape] = if rest is :group(layout, members) and layout == across {
    members
  } else {
    [rest]
  }

  :group(across, inserted(others, if direction is :left | :up { 0 } else { others.size }, window))
}

// This is none if the window has to leave the group.
pub spec fn Shape.moved_inside(
  self,
  window: Int,
  direction: Direction,
  history: [Window],
) -> Shape? {
  claim if result is some(after) { after.others(window) == @others(window) }

  :group(layout, members) = self else return none
  at = try holder(members, window)
  step = direction.step(layout)

  if members[at] is :group(_, _) {
    if members[at].moved_inside(window, direction, history) is some(moved) {
      return Shape.group(layout, members.with_item_at(at, moved))
    }

    // It steps out to the nearest group that runs that way, and lands beside the one that it left.
    if step == 0 { return none }
    rest = members.with_item_at(at, members[at].without(window))
    return Shape.group(layout, inserted(rest, max(at, at + step), window))
  }

  // It swaps with a window, and enters a group.
  next = at + step
  if step == 0 or next < 0 or next >= members.size { return none }
  if members[next] is :window(_) {
    return Shape.group(
      layout,
      members.with_item_at(at, members[next]).with_item_at(next, members[at]),
    )
  }

  entered = members.with_item_at(next, members[next].entered(window, direction, history))
  prove others_in(entered, window) == others_in(members, window)
  prove entered[at].others(window) == []
  prove others_in(entered.without(at), window) == others_in(entered, window)
  Shape.group(layout, entered.without(at))
}

// A window enters a group at the near end, or from the side, after the member that was last used.
pub spec fn Shape.entered(self, window: Int, direction: Direction, history: [Window]) -> Shape {
  claim result.others(window) == @others(window)

  :group(layout, members) = self else return self
  step = direction.step(layout)
  if step > 0 { return :group(layout, inserted(members, 0, window)) }
  if step < 0 {
    return :group(layout, inserted(members, members.size, window))
  }

  latest = history.last_where(other => @has(other)) else return self
  at = holder(members, latest) else return self
  :group(layout, inserted(members, at + 1, window))
}

// What's left of these members after cleanup: a group of fewer than two gives way to what it holds.
pub spec fn remains_of(members: [Shape]) -> [Shape] {
  claim every window: Int { others_in(result, window) == others_in(members, window) }

  last = members.last() else return []
  earlier = remains_of(members[..members.size - 1])
  :group(layout, inner) = last else return earlier + [last]
  left = remains_of(inner)
  if left.size < 2 { earlier + left } else { earlier + [Shape.group(layout, left)] }
}

// The outermost group stays, unless all that's left in it is another group.
pub spec fn Shape.cleaned(self) -> Shape {
  claim every window: Int { result.others(window) == @others(window) }

  :group(layout, members) = self else return self
  left = remains_of(members)
  if left is [:group(_, _)] { left[0] } else { :group(layout, left) }
}
