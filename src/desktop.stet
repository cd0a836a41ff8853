// The new core. It decides where windows and focus go, and leaves their rectangles to the old one.
//
// The old core keeps a list of recent members in each group, and has to mend those lists whenever
// the tree changes. This one keeps a single history of windows, which no change of shape can upset.
part rules

import ./direction { Direction }
import ./keyboard { Keystroke }
import ./legacy { Legacy }
import ./outline { Layout, Outline, Window }
import ./screen { Extent, Pane, Screen }
import ./tree { Group }

// `history` has the open windows in the order that they were last used.
pub type Desktop { pub readonly root: Group, pub readonly history: List<Window> }
  // Each open window is in the tree once and in the history once, and no other is in either.
  claim every window: Window { @root.places(window) == @history.count_of(window) <= 1 }

  // An empty group would take up room, and leave a gap on the screen.
  claim @root.has_no_empty_group()

pub fn Desktop.new() -> Desktop {
  Desktop { root: Group { layout: :row, members: [] }, history: [] }
}

pub fn Desktop.focused(self) -> Window? {
  claim result == @history.last()  // The rules in rules.stet take this to be the focus.

  // An open window has focus whenever any are open.
  claim match result {
    some(window) => @root.places(window) == 1
    none => every window: Window { @root.places(window) == 0 }
  }

  @history.last()
}

pub fn Desktop.press(edit self, key: Keystroke) {
  // Only the key for closing loses a window, and only the key for opening adds one.
  claim every window in old @history {
    @history.has(window) or (key == :close and window == (old self).focused())
  }

  claim key == :open or every window in @history { (old @history).has(window) }
  claim @history.size == key.leaves_open((old @history).size)

  // No key shuffles the windows that it isn't about.
  claim if (if key == :open { @focused() } else { (old self).focused() }) is some(window) {
    @root.shape().others(window) == (old @root).shape().others(window)
  }

  // Each key does its own job, as rules.stet describes it.
  claim @follows(old self, key)

  // So that those cover every key press, unless it runs out of stack or memory.
  claim never panics except ["deep recursion"]
  claim terminates

  match key {
    :open => @open()
    :split_row => @split(:row)
    :split_column => @split(:column)
    :split_tabs => @split(:tabs)
    :focus_left => @focus(:left)
    :focus_down => @focus(:down)
    :focus_up => @focus(:up)
    :focus_right => @focus(:right)
    :move_left => @move(:left)
    :move_down => @move(:down)
    :move_up => @move(:up)
    :move_right => @move(:right)
    :close => @close()
  }
}

// The new window takes the lowest number that's free, and goes after the focused one.
fn Desktop.open(edit self) {
  claim @follows_open(old self)

  var window: Window = 1
  while @history.has(window) {
    // So the loop stops at the lowest number that's free.
    invariant every lower in 1..window { @history.has(lower) }
    decreases @history.size + 1 - window

    // Every number so far is taken, so there are at least that many windows.
    proof pigeonhole(range_list(1, window + 1), number => number, @history.map(open => Int(open)))
    window += 1
  }

  match @focused() {
    some(anchor) => @root.insert_after(anchor, window)
    none => @root.members.push(:window(window))
  }

  @history.push(window)
}

fn Desktop.split(edit self, layout: Layout) {
  claim @follows_split(old self, layout)

  window = @focused() else return
  @root.split(window, layout)
}

fn Desktop.focus(edit self, direction: Direction) {
  claim @follows_focus(old self, direction)
  claim @history.size == (old @history).size

  from = @focused() else return
  neighbor = @root.neighbor(from, direction) else return
  proof tree.holds_a_window(neighbor)
  @use(neighbor.last_used(@history) else panic("only the root can be empty"))
}

fn Desktop.move(edit self, direction: Direction) {
  claim @follows_move(old self, direction)

  window = @focused() else return
  @root.move(window, direction, @history)
  @root.clean_up()
}

fn Desktop.close(edit self) {
  claim @follows_close(old self)
  claim @history.size == max((old @history).size - 1, 0)

  window = @history.pop() else return
  heir = @root.heir(window, @history)
  @root.remove(window)
  @root.clean_up()
  if heir is some(next) { @use(next) }
}

// Focuses a window, and keeps the order of the others.
fn Desktop.use(edit self, window: Window) {
  claim @root == old @root
  claim @history == (old @history).filter(other => other != window) + [window]
  claim @history.size == (old @history).size
  proved require @history.has(window)

  proof others_are_the_rest(@history, window)
  @history.retain(other => other != window)
  @history.push(window)
}

proof fn others_are_the_rest(windows: [Window], window: Window) {
  claim windows.filter(other => other != window).size == windows.size - windows.count_of(window)

  if not windows.is_empty() { others_are_the_rest(windows[..windows.size - 1], window) }
}

pub fn Desktop.outline(self) -> Outline { @root.outline(@history) }

pub fn Desktop.screen(self, extent: Extent) -> Screen {
  // Whatever C answers, the screen has this desktop's windows and its focus.
  claim if succeeds {
    result.extent == extent
      and screen.shows_exactly(result.panes, @history)
      and every pane in result.panes { pane.has_focus == (pane.window == @focused()) }
  }

  arranged = Legacy.arrange(@outline(), extent)
  panes = arranged.map(pane => Pane { ..pane, has_focus: pane.window == @focused() })
  Screen.checked(extent, panes, @history)
}
