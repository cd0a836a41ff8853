// The new core's tree of splits and tab groups.
//
// The tree doesn't know about focus. Where that matters, a function takes a `history`, which lists
// the open windows in the order that they were last used, ending with the latest.
import ./direction { Direction }
import ./outline { Entry, Layout, Member, Outline, Window }
import ./shape { Shape }

pub type Node = window(Window) | group(Group)
pub data Group { layout: Layout, members: List<Node> }

// How many places in the tree have this window.
pub spec fn Node.places(self, window: Int) -> Int {
  claim result >= 0

  match self {
    :window(own) => if own == window { 1 } else { 0 }
    :group(group) => group.members.sum(member => member.places(window))
  }
}

pub spec fn Group.places(self, window: Int) -> Int { @members.sum(member => member.places(window)) }

pub spec fn Group.is_listed_in(self, history: [Window]) -> Bool {
  every window: Window {
    if @places(window) > 0 { history.has(window) }
  }
}

pub spec fn Node.shape(self) -> Shape {
  claim every window: Int { result.has(window) == (@places(window) > 0) }

  match self {
    :window(window) => :window(window)
    :group(group) => :group(group.layout, group.members.map(member => member.shape()))
  }
}

spec fn Group.shapes(self) -> [Shape] { @members.map(member => member.shape()) }

pub spec fn Group.shape(self) -> Shape { :group(@layout, @shapes()) }

pub fn Node.has(self, window: Window) -> Bool {
  claim result == (@places(window) > 0)

  match self {
    :window(own) => own == window
    :group(group) => group.members.any(member => member.has(window))
  }
}

fn Group.has(self, window: Window) -> Bool { @members.any(member => member.has(window)) }

// Returns none if none of the node's windows is in the history.
pub fn Node.last_used(self, history: [Window]) -> Window? {
  claim if result is some(window) { @was_last_used(window, history) }
  claim if result is none {
    every window in history { @places(window) == 0 }
  }

  history[try history.find_last_where(window => @has(window))]
}

// The window is in this node, and none that has been used since is.
pub spec fn Node.was_last_used(self, window: Window, history: [Window]) -> Bool {
  @places(window) > 0 and any at in 0..history.size {
    history[at] == window and every later in at + 1..history.size { @places(history[later]) == 0 }
  }
}

// Finds the member that is the window, or that holds it.
fn Group.position_of(self, window: Window) -> Size {
  proved require @places(window) > 0
  claim result < @members.size and @members[result].places(window) > 0
  claim shape.holder(@shapes(), window) == result

  @members.find_where(member => member.has(window)) else panic("the window is in this group")
}

// The position of the member that's next to the one at `at`, in that direction.
fn Group.sibling(self, at: Size, direction: Direction) -> Size? {
  next = if direction.is_forward { at + 1 } else { at - 1 }
  if direction.runs_along(@layout) and 0 <= next < @members.size { next } else { none }
}

// What's next to the window that way, in each group around it that has something there, starting
// with the innermost.
pub spec fn Group.beside(self, window: Int, direction: Direction) -> [Node] {
  at = @members.find_where(member => member.places(window) > 0) else return []
  next = at + direction.step(@layout)
  here: [Node] = if next != at and 0 <= next < @members.size { [@members[next]] } else { [] }
  if @members[at] is :group(inner) { inner.beside(window, direction) + here } else { here }
}

// The window or group that's next to this window, in the innermost group that has one that way.
pub fn Group.neighbor(self, window: Window, direction: Direction) -> read Node? {
  claim result == @beside(window, direction).first()
  claim if @has_no_empty_group() and result is some(found) { found.is_filled() }

  // It's a part of this tree, and not the part that the window is in.
  claim if result is some(found) {
    every id: Int {
      found.places(id) <= @places(id) - if id == window { 1 } else { 0 }
    }
  }

  at = try @members.find_where(member => member.has(window))
  if @members[at] is :group(inner) and inner.neighbor(window, direction) is some(found) {
    return found
  }

  @members[try @sibling(at, direction)]
}

pub fn Group.insert_after(edit self, anchor: Window, window: Window) {
  proved require @places(anchor) > 0
  claim if (old self).has_no_empty_group() { @has_no_empty_group() }
  claim @shape() == (old self).shape().opened(anchor, window)
  claim every id: Int {
    @places(id) == (old self).places(id) + if id == window { 1 } else { 0 }
  }

  at = @position_of(anchor)
  if edit @members[at] is :group(inner) { return inner.insert_after(anchor, window) }
  @members.insert(at + 1, :window(window))
}

// Gives the window a group of its own with this layout, unless it has one to reuse.
pub fn Group.split(edit self, window: Window, layout: Layout) {
  proved require @places(window) > 0
  claim if (old self).has_no_empty_group() { @has_no_empty_group() }
  claim @shape() == (old self).shape().split(window, layout)
  claim every id: Int { @places(id) == (old self).places(id) }

  at = @position_of(window)
  if edit @members[at] is :group(inner) { return inner.split(window, layout) }
  if @members.size == 1 {
    @layout = layout
  } else {
    @members[at] = :group(Group { layout, members: [:window(window)] })
  }
}

// How many of the groups around the window also hold the other one.
pub spec fn Group.closeness(self, window: Int, other: Int) -> Int {
  claim result >= 0 and (result > 0) == (@places(other) > 0)

  if @places(other) == 0 { return 0 }
  match @members.first_where(member => member.places(window) > 0) {
    some(:group(inner)) => 1 + inner.closeness(window, other)
    else => 1
  }
}

// Of the other windows, none is closer to this one than `heir`, or as close and used later.
pub spec fn Group.is_heir(self, heir: Window, window: Window, history: [Window]) -> Bool {
  heir != window and any at in 0..history.size {
    history[at] == heir and every used, other in history {
      other == window
        or @closeness(window, other) < @closeness(window, heir)
        or (@closeness(window, other) == @closeness(window, heir) and used <= at)
    }
  }
}

// The window that gets focus when this one closes: the last used in the innermost group that has
// another.
pub fn Group.heir(self, window: Window, history: [Window]) -> Window? {
  claim if result is some(heir) { heir != window and history.has(heir) }
  claim if result is some(heir) { @places(heir) > 0 and @is_heir(heir, window, history) }

  // Focus is only left with nowhere to go if no other window is open.
  claim if result is none {
    every other in history { other == window or @places(other) == 0 }
  }

  if @members.first_where(member => member.has(window)) is some(:group(inner))
      and inner.heir(window, history) is some(heir) {
    return heir
  }

  history.last_where(other => other != window and @has(other))
}

// This may leave an empty group, for `clean_up` to find.
pub fn Group.remove(edit self, window: Window) {
  proved require @places(window) > 0
  claim @shape() == (old self).shape().without(window)
  claim every id: Int {
    @places(id) == (old self).places(id) - if id == window { 1 } else { 0 }
  }

  at = @position_of(window)
  if edit @members[at] is :group(inner) { return inner.remove(window) }
  _ = @members.remove(at)
}

// Moves a window one step in a whole tree. This may leave an empty group, for `clean_up` to find.
pub fn Group.move(edit self, window: Window, direction: Direction, history: [Window]) {
  proved require @places(window) > 0
  proved require @has_no_empty_group()
  proved require @is_listed_in(history)
  claim @shape() == (old self).shape().moved(window, direction, history)
  claim every id: Int { @places(id) == (old self).places(id) }

  if @move_within(window, direction, history) is :stayed { return }

  // It has gone past the edge of the screen, so it takes all of that edge.
  if @layout != direction.split {
    self = Group { layout: direction.split, members: [:group(self)] }
  }

  @members.insert(if direction.is_forward { @members.size } else { 0 }, :window(window))
}

// A window that has `escaped` a group is out of the tree, and the caller has to put it somewhere.
type Moved = stayed | escaped

fn Group.move_within(edit self, window: Window, direction: Direction, history: [Window]) -> Moved {
  proved require @places(window) > 0
  proved require @has_no_empty_group()
  proved require @is_listed_in(history)
  claim match (old self).shape().moved_inside(window, direction, history) {
    some(moved) => result is :stayed and @shape() == moved
    none => result is :escaped and @shape() == (old self).shape().without(window)
  }

  claim every id: Int {
    @places(id) == (old self).places(id) - if id == window and result is :escaped { 1 } else { 0 }
  }

  at = @position_of(window)
  if edit @members[at] is :group(inner) {
    if inner.move_within(window, direction, history) is :stayed { return :stayed }
    if not direction.runs_along(@layout) { return :escaped }
    @members.insert(if direction.is_forward { at + 1 } else { at }, :window(window))
    return :stayed
  }

  next = @sibling(at, direction) else {
    _ = @members.remove(at)
    return :escaped
  }

  if edit @members[next] is :group(target) {
    target.receive(window, direction, history)
    _ = @members.remove(at)
  } else {
    @members.swap(at, next)
  }

  :stayed
}

// A window that arrives end on goes at the near end. One that arrives from the side goes after the
// member that was last used.
fn Group.receive(edit self, window: Window, direction: Direction, history: [Window]) {
  proved require @members.size >= 1 and @has_no_empty_group()
  proved require @is_listed_in(history)
  claim @shape() == (old self).shape().entered(window, direction, history)
  claim every id: Int {
    @places(id) == (old self).places(id) + if id == window { 1 } else { 0 }
  }

  at = if direction.runs_along(@layout) {
    if direction.is_forward { 0 } else { @members.size }
  } else {
    proof holds_a_window(@members[0])
    last_used = history.last_where(other => @has(other)) else panic("only the root can be empty")
    @position_of(last_used) + 1
  }

  @members.insert(at, :window(window))
}

pub spec fn Node.is_filled(self) -> Bool {
  if self is :group(group) { group.members.size >= 1 and group.has_no_empty_group() }
}

pub spec fn Group.has_no_empty_group(self) -> Bool {
  every member in @members {
    if member is :group(inner) { inner.members.size >= 1 and inner.has_no_empty_group() }
  }
}

pub proof fn holds_a_window(node: Node) {
  require node.is_filled()
  claim any window: Window { node.places(window) > 0 }

  match node {
    :window(own) => {
      prove node.places(own) > 0  // This is the window that the claim asks for.
    }
    :group(group) => holds_a_window(group.members[0])
  }
}

// Every group inside this one has at least two members.
pub spec fn Group.is_clean(self) -> Bool {
  claim if result { @has_no_empty_group() }

  every member in @members {
    if member is :group(inner) { inner.members.size >= 2 and inner.is_clean() }
  }
}

// Cleans up a whole tree. The root stays, unless all that it holds is another group.
pub fn Group.clean_up(edit self) {
  claim @shape() == (old self).shape().cleaned()
  claim @is_clean()
  claim every id: Int { @places(id) == (old self).places(id) }

  @prune()
  if @members is [:group(only)] { self = copy only }
}

// Drops the empty groups inside this one, and replaces each group of one by its member.
fn Group.prune(edit self) {
  claim @layout == old @layout and @shapes() == shape.remains_of((old self).shapes())
  claim @is_clean()
  claim every id: Int { @places(id) == (old self).places(id) }

  members = replace(edit @members, [])
  for at, member in members {
    invariant every id: Int { @places(id) == members[..at].sum(done => done.places(id)) }

    match member {
      :window(_) => @members.push(member)
      :group(group) => {
        var inner = group
        inner.prune()
        if inner.members.size >= 2 {
          @members.push(:group(inner))
        } else {
          @members.append(inner.members)
        }
      }
    }
  }
}

pub fn Group.outline(self, history: [Window]) -> Outline {
  var groups = List<Entry>()
  _ = @add_entries(edit groups, history)
  Outline { groups }
}

// Returns the latest place in the history of any of the group's windows.
fn Group.add_entries(self, edit groups: List<Entry>, history: [Window]) -> Size? {
  var members = List<Member>(), uses = List<(Size, Size)>()
  for at, node in @members {
    (member, last_use) = match node {
      :window(window) => (Member.window(window), history.find(window))
      :group(inner) => {
        latest = inner.add_entries(edit groups, history)
        (Member.group(groups.size - 1), latest)
      }
    }

    members.push(member)
    uses.push((last_use else panic("each member has a window that's been used"), at))
  }

  uses.sort_by(((last_use, _)) => -last_use)
  groups.push(Entry { layout: @layout, members, recent: uses.map(((_, at)) => at) })
  uses.first()?.0
}
