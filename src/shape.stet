// A plain model of the tree, which says where each command leaves the windows. It's only for
// claims, and never runs. It shares no code with tree.stet, so that one slip can't change both.
import ./outline { Layout, Window }

pub spec type Shape = window(Int) | group(Layout, [Shape])

pub spec fn Shape.has(self, window: Int) -> Bool {
  match self {
    :window(own) => own == window
    :group(_, members) => any member in members { member.has(window) }
  }
}

pub spec fn holder(members: [Shape], window: Int) -> Int? {
  members.find_where(member => member.has(window))
}

spec fn inserted(members: [Shape], at: Int, window: Int) -> [Shape] {
  require 0 <= at <= members.size

  members[..at] + [Shape.window(window)] + members[at..]
}

// A new window goes just after the anchor, in the same group.
pub spec fn Shape.opened(self, anchor: Int, window: Int) -> Shape {
  :group(layout, members) = self else return self
  at = holder(members, anchor) else return self
  if members[at] is :window(_) { return :group(layout, inserted(members, at + 1, window)) }
  :group(layout, members.with_item_at(at, members[at].opened(anchor, window)))
}

// The window gets a group of its own. If it has one already, that takes the new layout.
pub spec fn Shape.split(self, window: Int, wanted: Layout) -> Shape {
  :group(layout, members) = self else return :group(wanted, [self])
  at = holder(members, window) else return self
  if members is [:window(_)] { return :group(wanted, members) }
  :group(layout, members.with_item_at(at, members[at].split(window, wanted)))
}

pub spec fn Shape.without(self, window: Int) -> Shape {
  :group(layout, members) = self else return self
  at = holder(members, window) else return self
  if members[at] is :window(_) { return :group(layout, members.without(at)) }
  :group(layout, members.with_item_at(at, members[at].without(window)))
}

// What's left of a member after cleanup: a group of fewer than two gives way to what it holds.
pub spec fn Shape.remains(self) -> [Shape] {
  :group(layout, members) = self else return [self]
  left = members.flat_map(member => member.remains())
  if left.size < 2 { left } else { [Shape.group(layout, left)] }
}

// The outermost group stays, unless all that's left in it is another group.
pub spec fn Shape.cleaned(self) -> Shape {
  :group(layout, members) = self else return self
  left = members.flat_map(member => member.remains())
  if left is [:group(_, _)] { left[0] } else { :group(layout, left) }
}
