// Prints what some keys do in the two cores, in pictures and in words.
import ./audit { Ruling }
import ./keyboard { Keystroke }
import ./outline { Outline }
import ./pair { Both, Pair }
import ./picture { Picture, Style, Unmarked }
import ./screen { Extent, Pane, Screen }
import ./search { Findings, Search }
import ./view { View }

// Draws the screen after each key. Returns whether the cores ever differed.
pub fn play(keys: [Keystroke], extent: Extent, style: Style) -> Bool {
  var cores = Pair.after([]), have_differed = false
  for at, key in keys {
    cores.press([key])
    views = cores.views(extent)
    if at > 0 { Console.print("") }
    Console.print("After {key_name(keys, at)}:")
    print_screens(views, style)
    print_outlines(views.older.outline, views.newer.outline)
    if look_different(views) { have_differed = true }
  }

  have_differed
}

// Prints what a search found, and draws the first few differences.
pub fn findings(search: Search, found: Findings, to_draw: Size, style: Style) {
  compared = "Compared {found.states.with_noun("state", "states")}."
  first = found.shortest.first() else {
    within = keys_after(search.depth, search.start)
    return Console.print("{compared} Nothing differs within {within}.")
  }

  length = keys_after(first.size - search.start.size, search.start)
  Console.print("{compared} The shortest difference takes {length}.")
  for at, keys in found.shortest.first_items(to_draw) {
    Console.print("")
    Console.print("Difference {at + 1} of {found.shortest.size}: {keyboard.spell(keys)}")
    explain(keys, search.extent, style)
  }
}

// Prints each habit's verdict, and draws the first few that differ.
pub fn habits(search: Search, rulings: [Ruling], to_draw: Size, style: Style) {
  for ruling in rulings {
    Console.print("{ruling.habit.name}: {describe_ruling(search, ruling)}")
  }

  differing = rulings.filter(ruling => ruling.verdict is :differs)
  for ruling in differing.first_items(to_draw) {
    keys = copy search.start + ruling.lead_up + ruling.habit.keys
    Console.print("")
    Console.print("Habit {ruling.habit.name}: {keyboard.spell(keys)}")
    explain(keys, search.extent, style)
  }
}

fn describe_ruling(search: Search, ruling: Ruling) -> Text {
  words = ruling.verdict.words
  if ruling.verdict is :same {
    return "{words} within {keys_after(search.depth, search.start)}"
  }

  lead_up = search.start + ruling.lead_up
  if lead_up.is_empty() { return "{words} from an empty screen" }
  "{words} after {keyboard.spell(lead_up)}"
}

// Writes "6 keys", or with a start, "1 key after o o".
fn keys_after(count: Int, start: [Keystroke]) -> Text {
  keys = count.with_noun("key", "keys")
  if start.is_empty() { keys } else { "{keys} after {keyboard.spell(start)}" }
}

// Shows the key at which the cores parted unseen, and the screens before and after the last key.
fn explain(keys: [Keystroke], extent: Extent, style: Style) {
  last = keys.size - 1
  var cores = Pair.after([]), parting: (Int, Both<Outline>)? = none
  for at, key in keys[..last] {
    cores.press([key])
    outlines = cores.outlines()
    if not outlines.differ() { parting = none } else if parting is none { parting = (at, outlines) }
  }

  if parting is some((at, outlines)) {
    Console.print("The cores' hidden states part at {key_name(keys, at)}:")
    print_outlines(outlines.older, outlines.newer)
  }

  Console.print("Before the last key:")
  print_screens(cores.views(extent), style)
  cores.press([keys[last]])
  Console.print("After {key_name(keys, last)}:")
  views = cores.views(extent)
  print_screens(views, style)
  print_outlines(views.older.outline, views.newer.outline)
}

fn key_name(keys: [Keystroke], at: Int) -> Text {
  "key {at + 1}, {keys[at].letter} ({keys[at].meaning})"
}

fn look_different(views: Both<View>) -> Bool { views.older.screen != views.newer.screen }

// A picture in a report. `subject` is how a line under it begins to name one of its windows.
data Panel { picture: Picture, subject: Str }

// Draws both cores' pictures if their screens differ, and otherwise just the new core's.
fn print_screens(views: Both<View>, style: Style) {
  Both { older, newer } = views
  Extent { width, height } = newer.screen.extent
  if not look_different(views) {
    return print_panels([Panel { picture: Picture(newer, style), subject: "Window" }], height)
  }

  left = Panel { picture: Picture(older, style), subject: "In the old core, window" }
  right = Panel { picture: Picture(newer, style), subject: "In the new core, window" }
  Console.print("  {"old".pad_end(width + gap.size)}new")
  print_panels([left, right], height)
  for sentence in contrasts(older.screen, newer.screen) { Console.print("  {sentence}") }
}

const gap = "    "

// Draws the pictures side by side, and then names each focused window that its frame can't mark.
fn print_panels(panels: [Panel], height: Int) {
  var line = ""
  for y in 0..height {
    line.clear()
    for at, panel in panels {
      line.add(if at == 0 { "  " } else { gap })
      line.add(panel.picture.line(y))
    }

    Console.print(line)
  }

  for panel in panels {
    Unmarked { window, lack } = panel.picture.unmarked_focus() else continue
    Console.print("  {panel.subject} {window} has focus, but {lack.words}.")
  }
}

fn print_outlines(older: Outline, newer: Outline) {
  if older != newer {
    Console.print("  old: {with_memory(older)}")
    Console.print("  new: {with_memory(newer)}")
  } else {
    Console.print("  {newer.describe()}")
  }
}

// The stars only show each group's latest member, and two memories may differ further back.
fn with_memory(outline: Outline) -> Text {
  "{outline.describe()}, remembering {outline.recalled().map(window => "{window}").join(" ")}"
}

// Says how two screens differ, which the pictures can't show for a window that's hidden or tiny.
fn contrasts(older: Screen, newer: Screen) -> List<Text> {
  var sentences = List<Text>()
  (old_focus, new_focus) = (focus_of(older), focus_of(newer))
  if old_focus != new_focus {
    sentences.push("Focus used to be on {old_focus}, and now it's on {new_focus}.")
  }

  windows = Set.of((older.panes + newer.panes).map(pane => pane.window))
  for window in windows.keys().sorted() {
    was = place_of(older.panes.first_where(pane => pane.window == window))
    now = place_of(newer.panes.first_where(pane => pane.window == window))
    if was != now {
      sentences.push("Window {window} used to be {was}, and now it's {now}.")
    }
  }

  if sentences.is_empty() and older != newer {
    sentences.push(
      if with_cells(older) != with_cells(newer) {
        "The tabs are in another order."
      } else {
        "Windows that have no cells are in another order."
      }
    )
  }

  sentences
}

fn with_cells(screen: Screen) -> List<Pane> { screen.panes.filter(pane => pane.has_cells()) }

fn focus_of(screen: Screen) -> Text {
  focused = screen.focused() else return "nothing"
  "window {focused.window}"
}

fn place_of(pane: Pane?) -> Text {
  Pane { rect, is_visible, .. } = pane else return "closed"
  "{if is_visible { "" } else { "a hidden " }}{rect.width}x{rect.height} at {rect.x},{rect.y}"
}
