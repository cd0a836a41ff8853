// A core's tree and its memory of focus, in the form that passes between C and Stet.
//
// It's a flat list, because there's a limit on how deeply a value that crosses can nest, and none
// on how deeply splits can.

pub type Window = Int where it >= 1
pub type Layout = row | column | tabs

// A group is given by its position in the outline.
pub type Member = window(Window) | group(Size)

// `recent` has the position of each member, starting with the one that was used last.
pub data Entry { layout: Layout, members: List<Member>, recent: List<Size> }
  where every at in recent { at < members.size }

// Each group comes after those inside it, so the root is last.
pub data Outline { groups: List<Entry> }
  where groups.size > 0,
    every at, group in groups {
      every member in group.members {
        if member is :group(inner) { inner < at }
      }
    }

fn Outline.root(self) -> Member { :group(@groups.size - 1) }

pub fn Outline.windows(self) -> List<Window> {
  @groups.flat_map(group => group.members.filter_map(member => if member is :window(window) {
    window
  } else {
    none
  }))
}

// All the windows in a tab group, however deeply they're nested, in the order of the tree.
pub data TabGroup { windows: List<Window> }

// Each comes after those inside it.
pub fn Outline.tab_groups(self) -> List<TabGroup> {
  var held = List<List<Window>>(), found = List<TabGroup>()
  for group in @groups {
    var windows = List<Window>()
    for member in group.members {
      match member {
        :window(window) => windows.push(window)
        :group(inner) => windows.extend(held[inner])
      }
    }

    if group.layout is :tabs { found.push(TabGroup { windows }) }
    held.push(windows)
  }

  found
}

// Writes a tree such as "row(1 *tabs(*2 3))", with a star on the member that each group would
// return to.
pub fn Outline.describe(self) -> Text { @describe_member(@root()) }

fn Outline.describe_member(self, member: Member) -> Text {
  match member {
    :window(window) => "{window}"
    :group(position) => {
      group = @groups[position]
      var parts = group.members.map(inner => @describe_member(inner))
      if group.recent.first() is some(latest) { parts[latest].insert(0, "*") }
      "{group.layout.name}({parts.join(" ")})"
    }
  }
}

// Lists the windows, taking each group's members from the most recent to the least.
pub fn Outline.recalled(self) -> List<Window> { @recalled_in(@root()) }

fn Outline.recalled_in(self, member: Member) -> List<Window> {
  match member {
    :window(window) => [window]
    :group(position) => {
      group = @groups[position]
      group.recent.flat_map(at => @recalled_in(group.members[at]))
    }
  }
}
