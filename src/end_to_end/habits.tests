// The verdicts that `habits` gives, and the files and searches that it refuses.
import server/scenarios { CommandResult, run_command, write_file }
import ./tool { lines_starting, run_habits, with_tool }

test "habits gives each a verdict, and draws the first that differ" with scenarios {
  habits = "close: x\npush down: J k\nglance: hl\nclose two: xx\nsink: J\n"
  stdout = """
    close: parts unseen after o o o s h o
    push down: differs after o o s o
    glance: same within 6 keys
    close two: differs after o o o s h o
    sink: differs after o t o s o

    Habit push down: o o s o J k
    The cores' hidden states part at key 5, J (move down):
      old: column(row(*1 2) *3), remembering 3 1 2
      new: column(row(1 *2) *3), remembering 3 2 1
    Before the last key:
      ┌───────┐┌───────┐
      │   1   ││   2   │
      └───────┘└───────┘
      ╔════════════════╗
      ║       3        ║
      ╚════════════════╝
    After key 6, k (focus up):
      old                   new
      ╔═══════╗┌───────┐    ┌───────┐╔═══════╗
      ║   1   ║│   2   │    │   1   │║   2   ║
      ╚═══════╝└───────┘    └───────┘╚═══════╝
      ┌────────────────┐    ┌────────────────┐
      │       3        │    │       3        │
      └────────────────┘    └────────────────┘
      Focus used to be on window 1, and now it's on window 2.
      old: column(*row(*1 2) 3), remembering 1 2 3
      new: column(*row(1 *2) 3), remembering 2 1 3

    """
  with_tool(() => {
    expect run_habits(habits, "--depth 6 --show 1 --width 18 --height 6")
      == CommandResult { exit_code: 1, stdout }
  })
}

test "habits that only part unseen exit with 0" with scenarios {
  habits = "# after a push\r\n\r\n  sink : J\r\n  # and then\r\npeek: J k j\r\nsettle #2: J k l"
  stdout = """
    sink: parts unseen after o o s o
    peek: parts unseen after o o s o
    settle #2: same within 0 keys after o o s o

    """
  with_tool(() => {
    expect run_habits(habits, "--after ooso --depth 0") == CommandResult { stdout }
  })
}

test "a lead-up may have no keys at all" with scenarios {
  habits = "morning: oosoJkx\nlunch: oosoJ\nevening: oooshoxx\nnight: ox\n"
  stdout = """
    morning: differs from an empty screen
    lunch: parts unseen from an empty screen
    evening: differs from an empty screen
    night: same within 0 keys

    Habit morning: o o s o J k x
    The cores' hidden states part at key 5, J (move down):
      old: column(row(*1 2) *3), remembering 3 1 2
      new: column(row(1 *2) *3), remembering 3 2 1
    Before the last key:
      old             new
      ╔════╗┌────┐    ┌────┐╔════╗
      ╚═1══╝└─2──┘    └─1──┘╚═2══╝
      ┌──────────┐    ┌──────────┐
      └────3─────┘    └────3─────┘
      Focus used to be on window 1, and now it's on window 2.
    After key 7, x (close the window):
      old             new
      ╔══════════╗    ╔══════════╗
      ╚════2═════╝    ╚════1═════╝
      ┌──────────┐    ┌──────────┐
      └────3─────┘    └────3─────┘
      Focus used to be on window 2, and now it's on window 1.
      Window 1 used to be closed, and now it's 12x2 at 0,0.
      Window 2 used to be 12x2 at 0,0, and now it's closed.
      old: column(*2 3), remembering 2 3
      new: column(*1 3), remembering 1 3

    Habit evening: o o o s h o x x
    The cores' hidden states part at key 7, x (close the window):
      old: row(1 *2 3), remembering 2 1 3
      new: row(1 *2 3), remembering 2 3 1
    Before the last key:
      ┌──┐╔══╗┌──┐
      │  │║  ║│  │
      │1 │║2 ║│3 │
      └──┘╚══╝└──┘
    After key 8, x (close the window):
      old             new
      ╔════╗┌────┐    ┌────┐╔════╗
      ║    ║│    │    │    │║    ║
      ║ 1  ║│ 3  │    │ 1  │║ 3  ║
      ╚════╝└────┘    └────┘╚════╝
      Focus used to be on window 1, and now it's on window 3.
      old: row(*1 3), remembering 1 3
      new: row(1 *3), remembering 3 1

    """
  with_tool(() => {
    expect run_habits(habits, "--depth 0 --width 12 --height 4")
      == CommandResult { exit_code: 1, stdout }
  })
}

test "--keys sets the order of the lead-ups, and doesn't limit a habit's own keys" with scenarios {
  habits = "push down: Jk\npush right: Lh\nsink: J\nnew tab: to\n"
  stdout = """
    push down: differs after o o t o
    push right: differs after o v o t o
    sink: differs after o t o t o
    new tab: same within 5 keys

    """
  with_tool(() => {
    expect run_habits(habits, "--keys tvso --depth 5 --show 0")
      == CommandResult { exit_code: 1, stdout }
  })
}

test "habits are only pressed once the cores have come together again" with scenarios {
  habits = "push down: Jk\nlift: K\nglance: hl\nnest and push: soJk\n"
  stdout = """
    push down: same within 2 keys after o o s o J
    lift: same within 2 keys after o o s o J
    glance: same within 2 keys after o o s o J
    nest and push: differs after o o s o J k l

    """
  with_tool(() => {
    expect run_habits(habits, "--after oosoJ --keys kl --depth 2 --show 0")
      == CommandResult { exit_code: 1, stdout }
  })
}

test "habits has find's defaults, and draws what find does" with scenarios {
  with_tool(() => {
    judged = run_habits("a: h\nb: Jk\nc: Jk\nd: Jk\ne: Jk\n", "--after ooso --keys ''")
    expect lines_starting("a: ", judged) == ["same within 8 keys after o o s o"]
    expect lines_starting("Habit ", judged) == ["b", "c", "d"].map(name => "{name}: o o s o J k")

    searched = run_command("find --after oosoJk")
    (_, some(drawn)) = searched.stdout.cut_text("1 of 1: ") else panic("find draws its difference")
    expect judged.stdout.ends_with("\n\nHabit d: {drawn}")
  })
}

test "habits refuses for the first reason that applies" with scenarios {
  (habits, options, reason) = each(
    ("# mine\n\n", "--keys hl", "the file has no habits"),
    ("# mine\nglance: hl\n\n glance : lh\nquit: q\n", "--keys hl", "line 4: an earlier habit"),
    ("new tab: to\n", "--keys hjkl", "no window would ever be open"),
    ("glance: hl\n", "--after oosoJ --keys kl --depth 1", "no fair lead-up"),
  )
  with_tool(() => {
    refused = run_habits(habits, options)
    expect refused.exit_code == 2 and refused.stdout == "" and refused.stderr.contains(reason)
  })
}

test "habits names the line that has a wrong letter, and lists the right ones" with scenarios {
  habits = "glance: hl\n\nquit: q\nno colon\n"
  stderr = "samekeys: line 3: keys must be letters from osvthjklHJKLx\n"
  with_tool(() => {
    expect run_habits(habits, "") == CommandResult { exit_code: 2, stderr }
  })
}

test "habits refuses a wrong letter in --keys before it reads the file" with scenarios {
  with_tool(() => {
    refused = run_command("habits missing.txt --keys q")
    expect refused.exit_code == 2 and refused.stdout == ""
    expect refused.stderr.contains("--keys must be letters from osvthjklHJKLx")
  })
}

test "habits refuses a file that it can't read" with scenarios {
  with_tool(() => {
    write_file("latin.txt", concat(["caf", [0xe9], ": x"]))
    refused = run_command("habits {each("missing.txt", "latin.txt", ".")} --keys hl")
    expect refused.exit_code == 2 and refused.stdout == ""
    expect refused.stderr.starts_with("samekeys: couldn't read the habits: ")
  })
}

test "a comment that follows a byte-order mark in joined files isn't a habit" with scenarios {
  habits = "\u{feff}glance: hl\r\n\u{feff}# push down: J k\r\n\u{feff}\r\n"
    + "\u{feff}\u{feff}# my keys\r\n\u{feff}open: o\u{feff}"
  stdout = "glance: same within 6 keys\nopen: same within 6 keys\n"
  with_tool(() => {
    expect run_habits(habits, "--depth 6") == CommandResult { stdout }
  })
}

test "a byte-order mark doesn't hide a repeated name" with scenarios {
  habits = "\u{feff}glance: hl\r\n\u{feff}\r\n\u{feff}glance: hl\r\n"
  stderr = "samekeys: line 3: an earlier habit has the same name\n"
  with_tool(() => {
    expect run_habits(habits, "--depth 3") == CommandResult { exit_code: 2, stderr }
  })
}
