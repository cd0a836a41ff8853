// Prints what some keys do in the two cores, in pictures and in words.
import ./audit { Ruling }
import ./keyboard { Keystroke }
import ./outline { Outline }
import ./pair { Both, Pair }
import ./picture { Style, Unmarked }
import ./screen { Extent, Pane, Screen }
import ./search { Findings, Search }

// Draws the screen after each key. Returns whether the cores ever differed.
pub fn play(keys: [Keystroke], extent: Extent, style: Style) -> Bool {
  var cores = Pair.after([]), have_differed = false
  for at, key in keys {
    cores.press([key])
    (screens, outlines) = (cores.screens(extent), cores.outlines())
    if at > 0 { Console.print("") }
    Console.print("After {key_name(keys, at)}:")
    print_screens(screens, outlines, style)
    print_outlines(outlines)
    if screens.differ() { have_differed = true }
  }

  have_differed
}

// Prints what a search found, and draws the first few differences.
pub fn findings(search: Search, found: Findings, to_draw: Size, style: Style) {
  compared = "Compared {found.states.with_noun("state", "states")}."
  first = found.shortest.first() else {
    within = keys_after(search.depth, search.start)
    return Console.print("{compared} Nothing differs within {within}.")
  }

  length = keys_after(first.size - search.start.size, search.start)
  Console.print("{compared} The shortest difference takes {length}.")
  for at, keys in found.shortest.first_items(to_draw) {
    Console.print("")
    Console.print("Difference {at + 1} of {found.shortest.size}: {keyboard.spell(keys)}")
    explain(keys, search.extent, style)
  }
}

// Prints each habit's verdict, and draws the first few that differ.
pub fn habits(search: Search, rulings: [Ruling], to_draw: Size, style: Style) {
  for ruling in rulings {
    Console.print("{ruling.habit.name}: {verdict(search, ruling)}")
  }

  differing = rulings.filter(ruling => ruling.outcome is :differs)
  for ruling in differing.first_items(to_draw) {
    keys = copy search.start + ruling.lead_up + ruling.habit.keys
    Console.print("")
    Console.print("Habit {ruling.habit.name}: {keyboard.spell(keys)}")
    explain(keys, search.extent, style)
  }
}

fn verdict(search: Search, ruling: Ruling) -> Text {
  words = ruling.outcome.words
  if ruling.outcome is :same {
    return "{words} within {keys_after(search.depth, search.start)}"
  }

  lead_up = search.start + ruling.lead_up
  if lead_up.is_empty() { return "{words} from an empty screen" }
  "{words} after {keyboard.spell(lead_up)}"
}

// Writes "6 keys", or with a start, "1 key after o o".
fn keys_after(count: Int, start: [Keystroke]) -> Text {
  keys = count.with_noun("key", "keys")
  if start.is_empty() { keys } else { "{keys} after {keyboard.spell(start)}" }
}

// Shows the key at which the cores parted unseen, and the screens before and after the last key.
fn explain(keys: [Keystroke], extent: Extent, style: Style) {
  last = keys.size - 1
  var cores = Pair.after([]), parting: (Int, Both<Outline>)? = none
  for at, key in keys[..last] {
    cores.press([key])
    outlines = cores.outlines()
    if not outlines.differ() { parting = none } else if parting is none { parting = (at, outlines) }
  }

  if parting is some((at, outlines)) {
    Console.print("The cores' hidden states part at {key_name(keys, at)}:")
    print_outlines(outlines)
  }

  Console.print("Before the last key:")
  print_screens(cores.screens(extent), cores.outlines(), style)
  cores.press([keys[last]])
  Console.print("After {key_name(keys, last)}:")
  print_screens(cores.screens(extent), cores.outlines(), style)
  print_outlines(cores.outlines())
}

fn key_name(keys: [Keystroke], at: Int) -> Text {
  "key {at + 1}, {keys[at].letter} ({keys[at].meaning})"
}

// Draws the new core's picture if the screens are the same, and otherwise both, side by side.
fn print_screens(screens: Both<Screen>, outlines: Both<Outline>, style: Style) {
  extent = screens.older.extent
  new_tabs = outlines.newer.tab_groups()
  if not screens.differ() {
    for y in 0..extent.height {
      Console.print("  {picture.line(screens.newer, new_tabs, y, style)}")
    }

    if picture.unmarked_focus(screens.newer, style) is some(unmarked) {
      Console.print("  Window {unmarked.window} has focus, but {unmarked.lack.words}.")
    }

    return
  }

  old_tabs = outlines.older.tab_groups()
  Console.print("  {"old".pad_end(extent.width + 4)}new")
  for y in 0..extent.height {
    left = picture.line(screens.older, old_tabs, y, style)
    right = picture.line(screens.newer, new_tabs, y, style)
    Console.print("  {left}    {right}")
  }

  print_unmarked_focus("old", screens.older, style)
  print_unmarked_focus("new", screens.newer, style)
  for sentence in contrasts(screens) { Console.print("  {sentence}") }
}

fn print_unmarked_focus(core: Str, screen: Screen, style: Style) {
  Unmarked { window, lack } = picture.unmarked_focus(screen, style) else return
  Console.print("  In the {core} core, window {window} has focus, but {lack.words}.")
}

fn print_outlines(outlines: Both<Outline>) {
  if outlines.differ() {
    Console.print("  old: {with_memory(outlines.older)}")
    Console.print("  new: {with_memory(outlines.newer)}")
  } else {
    Console.print("  {outlines.newer.describe()}")
  }
}

// The stars only show each group's latest member, and two memories may differ further back.
fn with_memory(outline: Outline) -> Text {
  "{outline.describe()}, remembering {outline.recalled().map(window => "{window}").join(" ")}"
}

// Says how two screens differ, which the pictures can't show for a window that's hidden or tiny.
fn contrasts(screens: Both<Screen>) -> List<Text> {
  var sentences = List<Text>()
  (old_focus, new_focus) = (focus_of(screens.older), focus_of(screens.newer))
  if old_focus != new_focus {
    sentences.push("Focus used to be on {old_focus}, and now it's on {new_focus}.")
  }

  windows = Set.of((screens.older.panes + screens.newer.panes).map(pane => pane.window))
  for window in windows.keys().sorted() {
    was = place_of(screens.older.panes.first_where(pane => pane.window == window))
    now = place_of(screens.newer.panes.first_where(pane => pane.window == window))
    if was != now {
      sentences.push("Window {window} used to be {was}, and now it's {now}.")
    }
  }

  if sentences.is_empty() and screens.differ() {
    sentences.push(
      if with_cells(screens.older) != with_cells(screens.newer) {
        "The tabs are in another order."
      } else {
        "Windows that have no cells are in another order."
      }
    )
  }

  sentences
}

fn with_cells(screen: Screen) -> List<Pane> { screen.panes.filter(pane => pane.has_cells()) }

fn focus_of(screen: Screen) -> Text {
  focused = screen.focused() else return "nothing"
  "window {focused.window}"
}

fn place_of(pane: Pane?) -> Text {
  Pane { rect, is_visible, .. } = pane else return "closed"
  "{if is_visible { "" } else { "a hidden " }}{rect.width}x{rect.height} at {rect.x},{rect.y}"
}
