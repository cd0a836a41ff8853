// A core's tree and its memory of focus, in the form that passes between C and Stet.

pub type Window = Int where it >= 1
pub type Layout = row | column | tabs
pub type Member = window(Window) | group(Outline)

// `recent` has the position of each member, starting with the one that was used last.
pub data Outline { layout: Layout, members: List<Member>, recent: List<Size> }
  where every at in recent { at < members.size }

// Writes a tree such as "row(1 *tabs(*2 3))", with a star on the member that each group would
// return to.
pub fn Outline.describe(self) -> Text {
  var parts = List<Text>()
  for at, member in @members {
    star = if @recent.first() == at { "*" } else { "" }
    parts.push(match member {
      :window(window) => "{star}{window}"
      :group(inner) => "{star}{inner.describe()}"
    })
  }

  "{@layout.name}({parts.join(" ")})"
}

// Lists the windows, taking each group's members from the most recent to the least.
pub fn Outline.recalled(self) -> List<Window> {
  @recent.flat_map(at => match @members[at] {
    :window(window) => [window]
    :group(inner) => inner.recalled()
  })
}
