// These tests run the real main, and the real C core, on a simulated machine.
import server/scenarios { CommandResult, run_command, write_file }
import ./legacy { Legacy, OldCore, Preview }
import ./pair { Pair }
import ./screen { Pane, Rect }

fn with_tool(scene: fn()) { scenarios.run(main, autostart: false, scene) }

test "play draws the screen after each key" with scenarios {
  stdout = """
    After key 1, o (open a window):
      ╔════════╗
      ║   1    ║
      ╚════════╝
      row(*1)

    After key 2, o (open a window):
      ┌───┐╔═══╗
      │ 1 │║ 2 ║
      └───┘╚═══╝
      row(1 *2)

    """
  with_tool(() => {
    expect run_command("play oo --width 10 --height 3") == CommandResult { stdout }
  })
}

test "play exits with 1 for a difference, even if a later key mends it" with scenarios {
  with_tool(() => {
    played = run_command("play 'ovoso Lh l'")
    expect played.exit_code == 1
    expect played.stdout.count("Focus used to be on window 1, and now it's on window 2.") == 1
  })
}

test "play shows memories that differ unseen, and doesn't count them" with scenarios {
  with_tool(() => {
    played = run_command("play otosoL --width 5 --height 1")
    expect played.exit_code == 0
    expect played.stdout.lines().last_items(5) == [
      "After key 6, L (move right):",
      "  ██3██",
      "  Window 3 has focus, but no frame.",
      "  old: tabs(1 2 *3), remembering 3 1 2",
      "  new: tabs(1 2 *3), remembering 3 2 1",
    ]
  })
}

test "play draws and counts a difference that leaves focus alone" with scenarios {
  with_tool(() => {
    played = run_command("play otosoJ --width 5 --height 2")
    expect played.exit_code == 1
    expect played.stdout.lines().last_items(10).first_items(6) == [
      "After key 6, J (move down):",
      "  old      new",
      "  ░░1░░    ░░2░░",
      "  ██3██    ██3██",
      "  In the old core, window 3 has focus, but no frame.",
      "  In the new core, window 3 has focus, but no frame.",
    ]
  })
}

test "a wrong command line exits with 2" with scenarios {
  with_tool(() => {
    for arguments in ["", "play oq", "play o --width 0", "play o --height 65536"] {
      refused = run_command(arguments)
      expect refused.exit_code == 2 and refused.stdout == "" and refused.stderr != ""
    }
  })
}

test "find draws the earliest layouts that differ" with scenarios {
  stdout = """
    Compared 1,068 states. The shortest difference takes 6 keys.

    Difference 1 of 6: o o s o J k
    The cores' hidden states part at key 5, J (move down):
      old: column(row(*1 2) *3), remembering 3 1 2
      new: column(row(1 *2) *3), remembering 3 2 1
    Before the last key:
      ┌───┐┌───┐
      │ 1 ││ 2 │
      └───┘└───┘
      ╔════════╗
      ║   3    ║
      ╚════════╝
    After key 6, k (focus up):
      old           new
      ╔═══╗┌───┐    ┌───┐╔═══╗
      ║ 1 ║│ 2 │    │ 1 │║ 2 ║
      ╚═══╝└───┘    └───┘╚═══╝
      ┌────────┐    ┌────────┐
      │   3    │    │   3    │
      └────────┘    └────────┘
      Focus used to be on window 1, and now it's on window 2.
      old: column(*row(*1 2) 3), remembering 1 2 3
      new: column(*row(1 *2) 3), remembering 2 1 3

    """
  with_tool(() => {
    expect run_command("find --show 1 --width 10 --height 6")
      == CommandResult { exit_code: 1, stdout }
  })
}

test "find says how far it looked" with scenarios {
  (arguments, exit_code, verdict) = each(
    ("--depth 5", 0, "Nothing differs within 5 keys."),
    ("--depth 0", 0, "Nothing differs within 0 keys."),
    ("--keys ovhl", 0, "Nothing differs within 8 keys."),
    ("--after ooso --depth 1", 0, "Nothing differs within 1 key after o o s o."),
    ("--after ooso", 1, "The shortest difference takes 2 keys after o o s o."),
    ("--after oosoJk", 1, "The shortest difference takes 0 keys after o o s o J k."),
    ("--show 0", 1, "The shortest difference takes 6 keys."),
  )
  with_tool(() => {
    searched = run_command("find {arguments}")
    expect searched.exit_code == exit_code and searched.stdout.lines()[0].ends_with(verdict)
  })
}

test "find refuses a search that could never have a window" with scenarios {
  arguments = each(
    "--keys hjklHJKLx",
    "--keys svthl --after ooxx --depth 0",
    "--keys ''",
    "--keys '' --after '' --show 0",
    "--keys x --after svt --depth 1000000000",
    "--keys hjkl --after 'oosoJk xxx'",  // The cores differ along the way.
  )
  stderr = "samekeys: no window would ever be open, so add o to --keys or open one with --after"
    + " (see --help)\n"
  with_tool(() => {
    expect run_command("find {arguments}") == CommandResult { exit_code: 2, stderr }
  })
}

test "find runs if a window is open at the start, or a key could open one" with scenarios {
  (arguments, exit_code, verdict) = each(
    ("--keys '' --after oox", 0, "1 state. Nothing differs within 8 keys after o o x."),
    ("--keys x --after xxo", 0, "2 states. Nothing differs within 8 keys after x x o."),
    ("--keys ho --depth 0", 0, "1 state. Nothing differs within 0 keys."),
    ("--keys o --after ox --depth 1", 0, "2 states. Nothing differs within 1 key after o x."),
    (
      "--keys hjklHJKLx --after ooso --show 0",
      1,
      "27 states. The shortest difference takes 2 keys after o o s o.",
    ),
  )
  with_tool(() => {
    expect run_command("find {arguments}")
      == CommandResult { exit_code, stdout: "Compared {verdict}\n" }
  })
}

test "play accepts keys that open no window" with scenarios {
  stdout = "After key 1, h (focus left):\n  ··\n  row()\n"
  with_tool(() => {
    expect run_command("play h --width 2 --height 1") == CommandResult { stdout }
  })
}

test "find compares screens of the size that's asked for" with scenarios {
  with_tool(() => {
    arguments = "find --after oosoJkttslo --depth 0"
    expect run_command(arguments).exit_code == 1
    expect run_command("{arguments} --width 1 --height 1").exit_code == 0
  })
}

// The rest of each printed line that has this prefix.
fn lines_starting(prefix: Str, ran: CommandResult) -> List<Text> {
  ran.stdout.lines().filter_map(line => "{try line.strip_prefix(prefix)}")
}

test "play says what each key does" with scenarios {
  with_tool(() => {
    expect lines_starting("After key ", run_command("play osvthjklHJKLx")) == [
      "1, o (open a window):",
      "2, s (split side by side):",
      "3, v (split top to bottom):",
      "4, t (start a tab group):",
      "5, h (focus left):",
      "6, j (focus down):",
      "7, k (focus up):",
      "8, l (focus right):",
      "9, H (move left):",
      "10, J (move down):",
      "11, K (move up):",
      "12, L (move right):",
      "13, x (close the window):",
    ]
  })
}

test "find draws as many differences as --show says, in the order of the keys" with scenarios {
  headings: List<Text> = [
    "1 of 6: o o s o J k",
    "2 of 6: o o s o J K",
    "3 of 6: o o s o J x",
    "4 of 6: o o s o K j",
    "5 of 6: o t o s o J",
    "6 of 6: o t o s o K",
  ]
  (option, drawn) = each(("--show 0", 0), ("--show 2", 2), ("", 3), ("--show 7", 6))
  with_tool(() => {
    searched = run_command("find --keys ostjkJKx {option}")
    expect lines_starting("Difference ", searched) == headings[..drawn]
    expect lines_starting("After key 6", searched).size == drawn
  })
}

test "--keys sets the order of the differences" with scenarios {
  with_tool(() => {
    expect lines_starting("Difference ", run_command("find --after oosoJ --keys xk"))
      == ["1 of 2: o o s o J x", "2 of 2: o o s o J k"]
  })
}

fn partings(letters: Str) -> List<Text> {
  searched = run_command("find --after '{letters}' --depth 0")
  expect searched.exit_code == 1
  lines_starting("The cores' hidden states part at ", searched)
}

test "find names the key since which the hidden states have stayed apart" with scenarios {
  with_tool(() => {
    expect partings("oosoJ vokk") == ["key 5, J (move down):"]

    // This parting is further back in the memories than the stars show.
    expect partings("otosoL Jx") == ["key 6, L (move right):"]

    // Closing every window mends the parting at key 5.
    expect partings("oosoJ xxx oosoJk") == ["key 13, J (move down):"]

    // These are together until the last key, whose effect can be seen.
    expect partings("otosoJ") == []
    expect partings("oosoJ xxx otosoJ") == []
  })
}

test "cores that have closed different windows differ, and neither is broken" with scenarios {
  with_tool(() => {
    played = run_command("play oosoJkx")
    expect played.exit_code == 1
    expect lines_starting("  Window ", played) == [
      "1 used to be closed, and now it's 36x4 at 0,0.",
      "2 used to be 36x4 at 0,0, and now it's closed.",
    ]
  })
}

test "play says which window has focus while it has no cells" with scenarios {
  stdout = """
    After key 1, o (open a window):
      █
      Window 1 has focus, but no frame.
      row(*1)

    After key 2, o (open a window):
      █
      Window 2 has focus, but no frame.
      row(1 *2)

    After key 3, h (focus left):
      2
      Window 1 has focus, but no cells.
      row(*1 2)

    After key 4, x (close the window):
      █
      Window 2 has focus, but no frame.
      row(*2)

    After key 5, x (close the window):
      ·
      row()

    """
  with_tool(() => {
    expect run_command("play oohxx --width 1 --height 1") == CommandResult { stdout }
  })
}

test "find says so of just the core that it's true of" with scenarios {
  stdout = """
    Compared 2 states. The shortest difference takes 1 key after o o s o J.

    Difference 1 of 1: o o s o J k
    The cores' hidden states part at key 5, J (move down):
      old: column(row(*1 2) *3), remembering 3 1 2
      new: column(row(1 *2) *3), remembering 3 2 1
    Before the last key:
      2
      █
      Window 3 has focus, but no frame.
    After key 6, k (focus up):
      old  new
      2    █
      3    3
      In the old core, window 1 has focus, but no cells.
      In the new core, window 2 has focus, but no frame.
      Focus used to be on window 1, and now it's on window 2.
      old: column(*row(*1 2) 3), remembering 1 2 3
      new: column(*row(1 *2) 3), remembering 2 1 3

    """
  with_tool(() => {
    expect run_command("find --after oosoJ --keys k --width 1 --height 2")
      == CommandResult { exit_code: 1, stdout }
  })
}

test "or of both, the old one first" with scenarios {
  stdout = """
    Compared 2 states. The shortest difference takes 1 key after o o s o J.

    Difference 1 of 1: o o s o J k
    The cores' hidden states part at key 5, J (move down):
      old: column(row(*1 2) *3), remembering 3 1 2
      new: column(row(1 *2) *3), remembering 3 2 1
    Before the last key:
      █
      Window 3 has focus, but no frame.
    After key 6, k (focus up):
      old  new
      3    3
      In the old core, window 1 has focus, but no cells.
      In the new core, window 2 has focus, but no cells.
      Focus used to be on window 1, and now it's on window 2.
      old: column(*row(*1 2) 3), remembering 1 2 3
      new: column(*row(1 *2) 3), remembering 2 1 3

    """
  with_tool(() => {
    expect run_command("find --after oosoJ --keys k --width 1 --height 1")
      == CommandResult { exit_code: 1, stdout }
  })
}

test "or of the new one alone" with scenarios {
  with_tool(() => {
    searched = run_command("find --after oosoJlkHx --depth 0 --width 1 --height 1")
    expect searched.stdout.lines().last_items(8).first_items(4) == [
      "  █    3",
      "  In the old core, window 3 has focus, but no frame.",
      "  In the new core, window 1 has focus, but no cells.",
      "  Focus used to be on window 3, and now it's on window 1.",
    ]
  })
}

test "find says where an unseen focus is before the last key too" with scenarios {
  with_tool(() => {
    searched = run_command("find --after oosoK --keys j --width 1 --height 1")
    expect searched.stdout.contains(
      "Before the last key:\n  2\n  Window 3 has focus, but no cells.\nAfter key 6"
    )
  })
}

test "both cores may name one window, and the sentence about order stays" with scenarios {
  (letters, window, sentence) = each(
    ("otosoLxolooK", 5, "The tabs are in another order."),
    ("ovosoLHK", 3, "Windows that have no cells are in another order."),
  )
  with_tool(() => {
    played = run_command("play {letters} --width 1 --height 1")
    expect played.stdout.lines().last_items(5).first_items(3).join("\n") == """
        In the old core, window {window} has focus, but no cells.
        In the new core, window {window} has focus, but no cells.
        {sentence}
      """
  })
}

test "a window that's only too small for its number lacks a frame, and not cells" with scenarios {
  with_tool(() => {
    played = run_command("play oooooooooo --width 10 --height 1")
    expect played.stdout.lines().last_items(3)
      == ["  123456789█", "  Window 10 has focus, but no frame.", "  row(1 2 3 4 5 6 7 8 9 *10)"]
  })
}

test "a core that leaves a gap stops the command with 3" with scenarios {
  rect = Rect { x: 0, y: 0, width: 1, height: 1 }
  Legacy.arrange.answer_next([Pane { window: 1, rect, is_visible: true, has_focus: true }])
  stderr = "samekeys: a core is broken: the windows don't cover the screen exactly\n"
  with_tool(() => {
    expect run_command("play o") == CommandResult { exit_code: 3, stderr }
  })
}

test "so does either core if it lays out no windows, or drops or repeats a hidden one"
    with scenarios {
  rect = Rect { x: 0, y: 0, width: 36, height: 9 }
  behind = Pane { window: 1, rect, is_visible: false, has_focus: false }
  front = Pane { window: 2, rect, is_visible: true, has_focus: true }
  answers: List<List<Pane>> = [[], [front], [behind, behind, front]]
  panes = answers[each(0..answers.size)]
  if each(true, false) {
    Legacy.arrange.answer_next(panes)
  } else {
    OldCore.panes.answer_next(panes)
  }

  stderr =
    "samekeys: a core is broken: the windows that are laid out aren't exactly the open ones\n"
  with_tool(() => {
    expect run_command("find --after oto --depth 0") == CommandResult { exit_code: 3, stderr }
  })
}

fn run_habits(habits: Str, options: Str) -> CommandResult {
  write_file("mine.txt", habits)
  run_command("habits mine.txt {options}")
}

test "habits gives each a verdict, and draws the first that differ" with scenarios {
  habits = "close: x\npush down: J k\nglance: hl\nclose two: xx\nsink: J\n"
  stdout = """
    close: parts unseen after o o o s h o
    push down: differs after o o s o
    glance: same within 6 keys
    close two: differs after o o o s h o
    sink: differs after o t o s o

    Habit push down: o o s o J k
    The cores' hidden states part at key 5, J (move down):
      old: column(row(*1 2) *3), remembering 3 1 2
      new: column(row(1 *2) *3), remembering 3 2 1
    Before the last key:
      ┌───────┐┌───────┐
      │   1   ││   2   │
      └───────┘└───────┘
      ╔════════════════╗
      ║       3        ║
      ╚════════════════╝
    After key 6, k (focus up):
      old                   new
      ╔═══════╗┌───────┐    ┌───────┐╔═══════╗
      ║   1   ║│   2   │    │   1   │║   2   ║
      ╚═══════╝└───────┘    └───────┘╚═══════╝
      ┌────────────────┐    ┌────────────────┐
      │       3        │    │       3        │
      └────────────────┘    └────────────────┘
      Focus used to be on window 1, and now it's on window 2.
      old: column(*row(*1 2) 3), remembering 1 2 3
      new: column(*row(1 *2) 3), remembering 2 1 3

    """
  with_tool(() => {
    expect run_habits(habits, "--depth 6 --show 1 --width 18 --height 6")
      == CommandResult { exit_code: 1, stdout }
  })
}

test "habits that only part unseen exit with 0" with scenarios {
  habits = "# after a push\r\n\r\n  sink : J\r\n  # and then\r\npeek: J k j\r\nsettle #2: J k l"
  stdout = """
    sink: parts unseen after o o s o
    peek: parts unseen after o o s o
    settle #2: same within 0 keys after o o s o

    """
  with_tool(() => {
    expect run_habits(habits, "--after ooso --depth 0") == CommandResult { stdout }
  })
}

test "a lead-up may have no keys at all" with scenarios {
  habits = "morning: oosoJkx\nlunch: oosoJ\nevening: oooshoxx\nnight: ox\n"
  stdout = """
    morning: differs from an empty screen
    lunch: parts unseen from an empty screen
    evening: differs from an empty screen
    night: same within 0 keys

    Habit morning: o o s o J k x
    The cores' hidden states part at key 5, J (move down):
      old: column(row(*1 2) *3), remembering 3 1 2
      new: column(row(1 *2) *3), remembering 3 2 1
    Before the last key:
      old             new
      ╔════╗┌────┐    ┌────┐╔════╗
      ╚═1══╝└─2──┘    └─1──┘╚═2══╝
      ┌──────────┐    ┌──────────┐
      └────3─────┘    └────3─────┘
      Focus used to be on window 1, and now it's on window 2.
    After key 7, x (close the window):
      old             new
      ╔══════════╗    ╔══════════╗
      ╚════2═════╝    ╚════1═════╝
      ┌──────────┐    ┌──────────┐
      └────3─────┘    └────3─────┘
      Focus used to be on window 2, and now it's on window 1.
      Window 1 used to be closed, and now it's 12x2 at 0,0.
      Window 2 used to be 12x2 at 0,0, and now it's closed.
      old: column(*2 3), remembering 2 3
      new: column(*1 3), remembering 1 3

    Habit evening: o o o s h o x x
    The cores' hidden states part at key 7, x (close the window):
      old: row(1 *2 3), remembering 2 1 3
      new: row(1 *2 3), remembering 2 3 1
    Before the last key:
      ┌──┐╔══╗┌──┐
      │  │║  ║│  │
      │1 │║2 ║│3 │
      └──┘╚══╝└──┘
    After key 8, x (close the window):
      old             new
      ╔════╗┌────┐    ┌────┐╔════╗
      ║    ║│    │    │    │║    ║
      ║ 1  ║│ 3  │    │ 1  │║ 3  ║
      ╚════╝└────┘    └────┘╚════╝
      Focus used to be on window 1, and now it's on window 3.
      old: row(*1 3), remembering 1 3
      new: row(1 *3), remembering 3 1

    """
  with_tool(() => {
    expect run_habits(habits, "--depth 0 --width 12 --height 4")
      == CommandResult { exit_code: 1, stdout }
  })
}

test "--keys sets the order of the lead-ups, and doesn't limit a habit's own keys" with scenarios {
  habits = "push down: Jk\npush right: Lh\nsink: J\nnew tab: to\n"
  stdout = """
    push down: differs after o o t o
    push right: differs after o v o t o
    sink: differs after o t o t o
    new tab: same within 5 keys

    """
  with_tool(() => {
    expect run_habits(habits, "--keys tvso --depth 5 --show 0")
      == CommandResult { exit_code: 1, stdout }
  })
}

test "habits are only pressed once the cores have come together again" with scenarios {
  habits = "push down: Jk\nlift: K\nglance: hl\nnest and push: soJk\n"
  stdout = """
    push down: same within 2 keys after o o s o J
    lift: same within 2 keys after o o s o J
    glance: same within 2 keys after o o s o J
    nest and push: differs after o o s o J k l

    """
  with_tool(() => {
    expect run_habits(habits, "--after oosoJ --keys kl --depth 2 --show 0")
      == CommandResult { exit_code: 1, stdout }
  })
}

test "habits has find's defaults, and draws what find does" with scenarios {
  with_tool(() => {
    judged = run_habits("a: h\nb: Jk\nc: Jk\nd: Jk\ne: Jk\n", "--after ooso --keys ''")
    expect lines_starting("a: ", judged) == ["same within 8 keys after o o s o"]
    expect lines_starting("Habit ", judged) == ["b", "c", "d"].map(name => "{name}: o o s o J k")

    searched = run_command("find --after oosoJk")
    (_, some(drawn)) = searched.stdout.cut_text("1 of 1: ") else panic("find draws its difference")
    expect judged.stdout.ends_with("\n\nHabit d: {drawn}")
  })
}

test "habits refuses for the first reason that applies" with scenarios {
  (habits, options, reason) = each(
    ("# mine\n\n", "--keys hl", "the file has no habits"),
    ("# mine\nglance: hl\n\n glance : lh\nquit: q\n", "--keys hl", "line 4: an earlier habit"),
    ("new tab: to\n", "--keys hjkl", "no window would ever be open"),
    ("glance: hl\n", "--after oosoJ --keys kl --depth 1", "no fair lead-up"),
  )
  with_tool(() => {
    refused = run_habits(habits, options)
    expect refused.exit_code == 2 and refused.stdout == "" and refused.stderr.contains(reason)
  })
}

test "a comment that follows a byte-order mark in joined files isn't a habit" with scenarios {
  habits = "\u{feff}glance: hl\r\n\u{feff}# push down: J k\r\n\u{feff}\r\n"
    + "\u{feff}\u{feff}# my keys\r\n\u{feff}open: o\u{feff}"
  stdout = "glance: same within 6 keys\nopen: same within 6 keys\n"
  with_tool(() => {
    expect run_habits(habits, "--depth 6") == CommandResult { stdout }
  })
}

test "a byte-order mark doesn't hide a repeated name" with scenarios {
  habits = "\u{feff}glance: hl\r\n\u{feff}\r\n\u{feff}glance: hl\r\n"
  stderr = "samekeys: line 3: an earlier habit has the same name\n"
  with_tool(() => {
    expect run_habits(habits, "--depth 3") == CommandResult { exit_code: 2, stderr }
  })
}

test "habits refuses a file that it can't read" with scenarios {
  with_tool(() => {
    write_file("latin.txt", concat(["caf", [0xe9], ": x"]))
    refused = run_command("habits {each("missing.txt", "latin.txt", ".")} --keys hl")
    expect refused.exit_code == 2 and refused.stdout == ""
    expect refused.stderr.starts_with("samekeys: couldn't read the habits: ")
  })
}

test "a broken core stops habits with 3, even if the trees agree" with scenarios {
  if each(true, false) {
    Legacy.arrange.answer_next([])
  } else {
    Legacy.preview.answer_next(Preview { outline: Pair.after([:open]).outlines().older, panes: [] })
  }

  stderr =
    "samekeys: a core is broken: the windows that are laid out aren't exactly the open ones\n"
  with_tool(() => {
    expect run_habits("open: o", "--depth 0") == CommandResult { exit_code: 3, stderr }
  })
}

test "play draws in ASCII with --ascii" with scenarios {
  stdout = """
    After key 1, o (open a window):
      +----------------+
      |                |
      |                |
      |       *1       |
      |                |
      +----------------+
      row(*1)

    After key 2, o (open a window):
      +-------++-------+
      |       ||       |
      |       ||       |
      |   1   ||  *2   |
      |       ||       |
      +-------++-------+
      row(1 *2)

    After key 3, v (split top to bottom):
      +-------++-------+
      |       ||       |
      |       ||       |
      |   1   ||  *2   |
      |       ||       |
      +-------++-------+
      row(1 *column(*2))

    After key 4, o (open a window):
      +-------++-------+
      |       ||   2   |
      |       |+-------+
      |   1   |+-------+
      |       ||  *3   |
      +-------++-------+
      row(1 *column(2 *3))

    """
  with_tool(() => {
    expect run_command("play oovo --ascii --width 18 --height 6") == CommandResult { stdout }
  })
}

test "--ascii may come before the command, and lists tabs with no star" with scenarios {
  stdout = """
    After key 1, o (open a window):
      +-------------+
      |     *1      |
      +-------------+
      row(*1)

    After key 2, t (start a tab group):
      +-------------+
      |     *1      |
      +-------------+
      tabs(*1)

    After key 3, o (open a window):
      +--- 1 [2] ---+
      |     *2      |
      +-------------+
      tabs(1 *2)

    After key 4, h (focus left):
      +--- [1] 2 ---+
      |     *1      |
      +-------------+
      tabs(*1 2)

    """
  with_tool(() => {
    expect run_command("--ascii play otoh --width 15 --height 3") == CommandResult { stdout }
  })
}

test "--ascii fills thin windows with colons, and an empty screen with dots" with scenarios {
  stdout = """
    After key 1, o (open a window):
      :::::*1::::::
      Window 1 has focus, but no frame.
      row(*1)

    After key 2, o (open a window):
      ::1:::::*2:::
      Window 2 has focus, but no frame.
      row(1 *2)

    After key 3, x (close the window):
      :::::*1::::::
      Window 1 has focus, but no frame.
      row(*1)

    After key 4, x (close the window):
      .............
      row()

    """
  with_tool(() => {
    expect run_command("play ooxx --width 13 --height 1 --ascii") == CommandResult { stdout }
  })
}

test "--ascii puts a low frame's star in its bottom edge" with scenarios {
  stdout = """
    After key 1, o (open a window):
      +-------+
      |       |
      |  *1   |
      +-------+
      row(*1)

    After key 2, v (split top to bottom):
      +-------+
      |       |
      |  *1   |
      +-------+
      column(*1)

    After key 3, o (open a window):
      +-------+
      +---1---+
      +-------+
      +--*2---+
      column(1 *2)

    After key 4, t (start a tab group):
      +-------+
      +---1---+
      +-------+
      +--*2---+
      column(1 *tabs(*2))

    After key 5, o (open a window):
      +-------+
      +---1---+
      + 2 [3] +
      +--*3---+
      column(1 *tabs(2 *3))

    After key 6, o (open a window):
      +-------+
      +---1---+
      +--3/3--+
      +--*4---+
      column(1 *tabs(2 3 *4))

    """
  with_tool(() => {
    expect run_command("play ovotoo --ascii --width 9 --height 4") == CommandResult { stdout }
  })
}

test "find draws in ASCII with --ascii" with scenarios {
  stdout = """
    Compared 1,068 states. The shortest difference takes 6 keys.

    Difference 1 of 6: o o s o J k
    The cores' hidden states part at key 5, J (move down):
      old: column(row(*1 2) *3), remembering 3 1 2
      new: column(row(1 *2) *3), remembering 3 2 1
    Before the last key:
      +-------++-------+
      |   1   ||   2   |
      +-------++-------+
      +----------------+
      |       *3       |
      +----------------+
    After key 6, k (focus up):
      old                   new
      +-------++-------+    +-------++-------+
      |  *1   ||   2   |    |   1   ||  *2   |
      +-------++-------+    +-------++-------+
      +----------------+    +----------------+
      |       3        |    |       3        |
      +----------------+    +----------------+
      Focus used to be on window 1, and now it's on window 2.
      old: column(*row(*1 2) 3), remembering 1 2 3
      new: column(*row(1 *2) 3), remembering 2 1 3

    """
  with_tool(() => {
    expect run_command("find --ascii --show 1 --width 18 --height 6")
      == CommandResult { exit_code: 1, stdout }
  })
}

test "habits draws in ASCII with --ascii, and leaves the names alone" with scenarios {
  stdout = """
    déplacer: differs after o o s o
    close: parts unseen after o o o s h o
    glance: same within 6 keys

    Habit déplacer: o o s o J k
    The cores' hidden states part at key 5, J (move down):
      old: column(row(*1 2) *3), remembering 3 1 2
      new: column(row(1 *2) *3), remembering 3 2 1
    Before the last key:
      +--------++--------+
      |   1    ||   2    |
      +--------++--------+
      +------------------+
      |        *3        |
      +------------------+
    After key 6, k (focus up):
      old                     new
      +--------++--------+    +--------++--------+
      |   *1   ||   2    |    |   1    ||   *2   |
      +--------++--------+    +--------++--------+
      +------------------+    +------------------+
      |        3         |    |        3         |
      +------------------+    +------------------+
      Focus used to be on window 1, and now it's on window 2.
      old: column(*row(*1 2) 3), remembering 1 2 3
      new: column(*row(1 *2) 3), remembering 2 1 3

    """
  with_tool(() => {
    expect run_habits(
      "déplacer: J k\nclose: x\nglance: hl\n",
      "--ascii --depth 6 --width 20 --height 6",
    ) == CommandResult { exit_code: 1, stdout }
  })
}

test "--ascii shows tabs that differ away from the focus" with scenarios {
  stdout = """
    Compared 2 states. The shortest difference takes 1 key after o o o J t o s k.

    Difference 1 of 1: o o o J t o s k x
    Before the last key:
      +----------------++----------------+
      |                ||                |
      |       1        ||       *2       |
      +----------------++----------------+
      +------------- 3 [4] --------------+
      |                                  |
      |                4                 |
      |                                  |
      +----------------------------------+
    After key 9, x (close the window):
      old                                     new
      +----------------------------------+    +----------------------------------+
      |                                  |    |                                  |
      |                *1                |    |                *1                |
      +----------------------------------+    +----------------------------------+
      +------------- [3] 4 --------------+    +------------- 3 [4] --------------+
      |                                  |    |                                  |
      |                3                 |    |                4                 |
      |                                  |    |                                  |
      +----------------------------------+    +----------------------------------+
      Window 3 used to be 36x5 at 0,4, and now it's a hidden 36x5 at 0,4.
      Window 4 used to be a hidden 36x5 at 0,4, and now it's 36x5 at 0,4.
      old: column(*1 tabs(*3 4)), remembering 1 3 4
      new: column(*1 tabs(3 *4)), remembering 1 4 3

    """
  with_tool(() => {
    expect run_command("find --ascii --after oooJtosk --keys x --depth 1")
      == CommandResult { exit_code: 1, stdout }
  })
}

test "--ascii changes nothing if there's no picture" with scenarios {
  stdout = "Compared 123 states. Nothing differs within 5 keys.\n"
  with_tool(() => {
    expect run_command("find --ascii --keys osvthjkl --depth 5") == CommandResult { stdout }
  })
}

test "a line under an ASCII picture names a focused window that has no star" with scenarios {
  with_tool(() => {
    expect run_command("play oo --ascii --width 4 --height 2").stdout.lines().last_items(4)
      == ["  ++++", "  ++++", "  Window 2 has focus, but no room for a star.", "  row(1 *2)"]
    expect run_command("play ooh --ascii --width 1 --height 1").stdout.lines().last_items(3)
      == ["  2", "  Window 1 has focus, but no cells.", "  row(*1 2)"]
  })
}

test "two ASCII pictures get that line for each core that needs it" with scenarios {
  arguments = "find --ascii --after oosoJk --height 4"
  thin = "old core, window 1 has focus, but no frame."
  older = "old core, window 1 has focus, but no room for a star."
  newer = "new core, window 2 has focus, but no room for a star."
  with_tool(() => {
    expect lines_starting("  In the ", run_command("{arguments} --width 3")) == [thin, newer]
    expect lines_starting("  In the ", run_command("{arguments} --width 4")) == [older, newer]
    expect lines_starting("  In the ", run_command("{arguments} --width 5")) == [older]
    expect lines_starting("  In the ", run_command("{arguments} --width 6")) == []
  })
}

// No line of a picture has a letter.
fn lines_of_words(ran: CommandResult) -> List<Text> {
  lines_starting("", ran).filter(line => line.bytes.any(byte => byte.is_letter()))
}

test "--ascii makes a whole report ASCII, and keeps its words and its exit code" with scenarios {
  command = each("play hosvthjklHJKLxotosoJkx", "find --after ooso", "habits mine.txt --depth 0")
  size = each("", "--width 1 --height 1", "--width 4 --height 4", "--width 13 --height 1")
  with_tool(() => {
    write_file("mine.txt", "morning: oosoJkx\nlunch: oosoJ\nnight: ox\n")
    usual = run_command("{command} {size}")
    ascii = run_command("{command} {size} --ascii")
    expect ascii.stdout.bytes.is_ascii()
    expect ascii.exit_code == 1 and usual.exit_code == 1
    expect lines_of_words(ascii).filter(line => not line.ends_with("no room for a star."))
      == lines_of_words(usual)
  })
}

test "a line names a thin window whose star stands before its neighbor's number" with scenarios {
  ending = """
    After key 9, o (open a window):
      +----------++----------++-++-++-+:++
      |          ||          || || || |:||
      |          ||          || || || |:||
      |          ||          || || || |:||
      |    1     ||    2     ||3||4||5|6||
      |          ||          || || || |:||
      |          ||          || || || |:||
      |          ||          || || || |:||
      +----------++----------++-++-++-+:++
      Window 7 has focus, but no room for a star.
      row(1 2 *row(3 4 5 *row(6 *7)))

    After key 10, o (open a window):
      +----------++----------++-++-++-+:::
      |          ||          || || || |:::
      |          ||          || || || |:::
      |          ||          || || || |:::
      |    1     ||    2     ||3||4||5|67*
      |          ||          || || || |:::
      |          ||          || || || |:::
      |          ||          || || || |:::
      +----------++----------++-++-++-+:::
      Window 8 has focus, but no frame.
      row(1 2 *row(3 4 5 *row(6 7 *8)))

    After key 11, h (focus left):
      +----------++----------++-++-++-+:::
      |          ||          || || || |:::
      |          ||          || || || |:::
      |          ||          || || || |:::
      |    1     ||    2     ||3||4||5|6*8
      |          ||          || || || |:::
      |          ||          || || || |:::
      |          ||          || || || |:::
      +----------++----------++-++-++-+:::
      Window 7 has focus, but no frame.
      row(1 2 *row(3 4 5 *row(6 *7 8)))

    """
  with_tool(() => {
    played = run_command("play ooosooosooh --ascii")
    expect played.exit_code == 0 and played.stdout.ends_with(ending)
    expect lines_starting("  Window ", played).size == 3
  })
}

test "or whose starred number runs into the next one" with scenarios {
  ending = """
    After key 22, h (focus left):
      1:*23:4:5:6:7:8:9:101112
      Window 2 has focus, but no frame.
      row(1 *2 3 4 5 6 7 8 9 10 11 12)

    After key 23, h (focus left):
      *12:3:4:5:6:7:8:9:101112
      Window 1 has focus, but no frame.
      row(*1 2 3 4 5 6 7 8 9 10 11 12)

    """
  focused = [1, 2, 3, 4, 5, 6, 7, 8, 9, 10, 11, 12, 11, 10, 9, 8, 7, 6, 5, 4, 3, 2, 1]
  with_tool(() => {
    played = run_command("play oooooooooooohhhhhhhhhhh --ascii --width 24 --height 1")
    expect played.exit_code == 0 and played.stdout.ends_with(ending)
    expect lines_starting("  Window ", played)
      == focused.map(window => "{window} has focus, but no frame.")
  })
}

test "or whose block could be its neighbor's, without --ascii" with scenarios {
  stdout = """
    After key 1, o (open a window):
      1█
      Window 1 has focus, but no frame.
      row(*1)

    After key 2, o (open a window):
      1█
      Window 2 has focus, but no frame.
      row(1 *2)

    """
  with_tool(() => {
    expect run_command("play oo --width 2 --height 1") == CommandResult { stdout }
  })
}

test "windows that only line up in two tabs aren't listed as each other's tabs" with scenarios {
  ending = """
    After key 8, s (split side by side):
      ╔═══════ [1] 2 ════════╗
      ║          1           ║
      ╚══════════════════════╝
      tabs(*row(*1) row(*2 3))

    After key 9, o (open a window):
      ┌─ [1] 2 ──┐╔══════════╗
      │    1     │║    4     ║
      └──────────┘╚══════════╝
      tabs(*row(1 *4) row(*2 3))

    After key 10, l (focus right):
      ╔═ 1 [2] ══╗┌──────────┐
      ║    2     ║│    3     │
      ╚══════════╝└──────────┘
      tabs(row(1 *4) *row(*2 3))

    """
  with_tool(() => {
    played = run_command("play otosohhsol --width 24 --height 3")
    expect played.exit_code == 0 and played.stdout.ends_with(ending)
  })
}

test "a tab group inside a tab lists just its own windows" with scenarios {
  ending = """
    After key 8, o (open a window):
      +--- [1] 2 ----+
      |      1       |
      +--------------+
      +--------------+
      |      *4      |
      +--------------+
      tabs(*column(1 *4) column(2 *3))

    After key 9, t (start a tab group):
      +--- [1] 2 ----+
      |      1       |
      +--------------+
      +--------------+
      |      *4      |
      +--------------+
      tabs(*column(1 *tabs(*4)) column(2 *3))

    After key 10, o (open a window):
      +--- [1] 2 ----+
      |      1       |
      +--------------+
      +--- 4 [5] ----+
      |      *5      |
      +--------------+
      tabs(*column(1 *tabs(4 *5)) column(2 *3))

    After key 11, l (focus right):
      +--- 1 [2] ----+
      |      2       |
      +--------------+
      +--------------+
      |      *3      |
      +--------------+
      tabs(column(1 *tabs(4 *5)) *column(2 *3))

    """
  with_tool(() => {
    played = run_command("play otovohvotol --ascii --width 16 --height 6")
    expect played.exit_code == 0 and played.stdout.ends_with(ending)
  })
}

test "find draws only real tabs too" with scenarios {
  stdout = """
    Compared 12 states. The shortest difference takes 1 key after o t o s o h h s o.

    Difference 1 of 2: o t o s o h h s o J
    Before the last key:
      ┌─ [1] 2 ──┐╔══════════╗
      │          │║          ║
      │          │║          ║
      │    1     │║    4     ║
      │          │║          ║
      └──────────┘╚══════════╝
    After key 10, J (move down):
      old                         new
      ┌─ 1 [2] ──┐┌──────────┐    ┌─────── [1] 2 ────────┐
      │    2     ││    3     │    │          1           │
      └──────────┘└──────────┘    └──────────────────────┘
      ╔══════════════════════╗    ╔══════════════════════╗
      ║          4           ║    ║          4           ║
      ╚══════════════════════╝    ╚══════════════════════╝
      Window 1 used to be a hidden 24x3 at 0,0, and now it's 24x3 at 0,0.
      Window 2 used to be 12x3 at 0,0, and now it's a hidden 12x3 at 0,0.
      Window 3 used to be 12x3 at 12,0, and now it's a hidden 12x3 at 12,0.
      old: column(tabs(1 *row(*2 3)) *4), remembering 4 2 3 1
      new: column(tabs(*1 row(*2 3)) *4), remembering 4 1 2 3

    """
  with_tool(() => {
    expect run_command("find --after otosohhso --show 1 --width 24 --height 6")
      == CommandResult { exit_code: 1, stdout }
  })
}
