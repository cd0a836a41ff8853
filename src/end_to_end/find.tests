// What `find` searches, how it reports a difference, and which searches it refuses.
import server/scenarios { CommandResult, run_command }
import ./tool { lines_starting, with_tool }

test "find draws the earliest layouts that differ" with scenarios {
  stdout = """
    Compared 1,068 states. The shortest difference takes 6 keys.

    Difference 1 of 6: o o s o J k
    The cores' hidden states part at key 5, J (move down):
      old: column(row(*1 2) *3), remembering 3 1 2
      new: column(row(1 *2) *3), remembering 3 2 1
    Before the last key:
      ┌───┐┌───┐
      │ 1 ││ 2 │
      └───┘└───┘
      ╔════════╗
      ║   3    ║
      ╚════════╝
    After key 6, k (focus up):
      old           new
      ╔═══╗┌───┐    ┌───┐╔═══╗
      ║ 1 ║│ 2 │    │ 1 │║ 2 ║
      ╚═══╝└───┘    └───┘╚═══╝
      ┌────────┐    ┌────────┐
      │   3    │    │   3    │
      └────────┘    └────────┘
      Focus used to be on window 1, and now it's on window 2.
      old: column(*row(*1 2) 3), remembering 1 2 3
      new: column(*row(1 *2) 3), remembering 2 1 3

    """
  with_tool(() => {
    expect run_command("find --show 1 --width 10 --height 6")
      == CommandResult { exit_code: 1, stdout }
  })
}

test "find says how far it looked" with scenarios {
  (arguments, exit_code, summary) = each(
    ("--depth 5", 0, "Nothing differs within 5 keys."),
    ("--depth 0", 0, "Nothing differs within 0 keys."),
    ("--keys ovhl", 0, "Nothing differs within 8 keys."),
    ("--after ooso --depth 1", 0, "Nothing differs within 1 key after o o s o."),
    ("--after ooso", 1, "The shortest difference takes 2 keys after o o s o."),
    ("--after oosoJk", 1, "The shortest difference takes 0 keys after o o s o J k."),
    ("--show 0", 1, "The shortest difference takes 6 keys."),
  )
  with_tool(() => {
    searched = run_command("find {arguments}")
    expect searched.exit_code == exit_code and searched.stdout.lines()[0].ends_with(summary)
  })
}

test "find covers any depth once it runs out of states" with scenarios {
  stdout = "Compared 4 states. Nothing differs within 1,000 keys after o o o.\n"
  with_tool(() => {
    expect run_command("find --after ooo --keys hlh --depth 1000") == CommandResult { stdout }
  })
}

test "find compares screens of the size that's asked for" with scenarios {
  with_tool(() => {
    arguments = "find --after oosoJkttslo --depth 0"
    expect run_command(arguments).exit_code == 1
    expect run_command("{arguments} --width 1 --height 1").exit_code == 0
  })
}

test "find draws as many differences as --show says, in the order of the keys" with scenarios {
  headings: List<Text> = [
    "1 of 6: o o s o J k",
    "2 of 6: o o s o J K",
    "3 of 6: o o s o J x",
    "4 of 6: o o s o K j",
    "5 of 6: o t o s o J",
    "6 of 6: o t o s o K",
  ]
  (option, drawn) = each(("--show 0", 0), ("--show 2", 2), ("", 3), ("--show 7", 6))
  with_tool(() => {
    searched = run_command("find --keys ostjkJKx {option}")
    expect lines_starting("Difference ", searched) == headings[..drawn]
    expect lines_starting("After key 6", searched).size == drawn
  })
}

test "--keys sets the order of the differences" with scenarios {
  with_tool(() => {
    expect lines_starting("Difference ", run_command("find --after oosoJ --keys xk"))
      == ["1 of 2: o o s o J x", "2 of 2: o o s o J k"]
  })
}

fn partings(letters: Str) -> List<Text> {
  searched = run_command("find --after '{letters}' --depth 0")
  expect searched.exit_code == 1
  lines_starting("The cores' hidden states part at ", searched)
}

test "find names the key since which the hidden states have stayed apart" with scenarios {
  with_tool(() => {
    expect partings("oosoJ vokk") == ["key 5, J (move down):"]

    // This parting is further back in the memories than the stars show.
    expect partings("otosoL Jx") == ["key 6, L (move right):"]

    // Closing every window mends the parting at key 5.
    expect partings("oosoJ xxx oosoJk") == ["key 13, J (move down):"]

    // These are together until the last key, whose effect can be seen.
    expect partings("otosoJ") == []
    expect partings("oosoJ xxx otosoJ") == []
  })
}

test "each difference names the latest parting, if an earlier one was mended" with scenarios {
  stdout = """
    Compared 3 states. The shortest difference takes 1 key after o o s o J x x x o o s o J.

    Difference 1 of 2: o o s o J x x x o o s o J x
    The cores' hidden states part at key 13, J (move down):
      old: column(row(*1 2) *3), remembering 3 1 2
      new: column(row(1 *2) *3), remembering 3 2 1
    Before the last key:
      ┌────┐┌────┐
      └─1──┘└─2──┘
      ╔══════════╗
      ╚════3═════╝
    After key 14, x (close the window):
      old             new
      ╔════╗┌────┐    ┌────┐╔════╗
      ║    ║│    │    │    │║    ║
      ║ 1  ║│ 2  │    │ 1  │║ 2  ║
      ╚════╝└────┘    └────┘╚════╝
      Focus used to be on window 1, and now it's on window 2.
      old: row(*1 2), remembering 1 2
      new: row(1 *2), remembering 2 1

    Difference 2 of 2: o o s o J x x x o o s o J k
    The cores' hidden states part at key 13, J (move down):
      old: column(row(*1 2) *3), remembering 3 1 2
      new: column(row(1 *2) *3), remembering 3 2 1
    Before the last key:
      ┌────┐┌────┐
      └─1──┘└─2──┘
      ╔══════════╗
      ╚════3═════╝
    After key 14, k (focus up):
      old             new
      ╔════╗┌────┐    ┌────┐╔════╗
      ╚═1══╝└─2──┘    └─1──┘╚═2══╝
      ┌──────────┐    ┌──────────┐
      └────3─────┘    └────3─────┘
      Focus used to be on window 1, and now it's on window 2.
      old: column(*row(*1 2) 3), remembering 1 2 3
      new: column(*row(1 *2) 3), remembering 2 1 3

    """
  with_tool(() => {
    expect run_command("find --after 'oosoJ xxx oosoJ' --keys xk --width 12 --height 4")
      == CommandResult { exit_code: 1, stdout }
  })
}

test "find says when only the order of tabs differs" with scenarios {
  stdout = """
    Compared 1 state. The shortest difference takes 0 keys after o t o s o L x o l o.

    Difference 1 of 1: o t o s o L x o l o
    The cores' hidden states part at key 6, L (move right):
      old: tabs(1 2 *3), remembering 3 1 2
      new: tabs(1 2 *3), remembering 3 2 1
    Before the last key:
      old                     new
      ╔════ 1 3 [2] ═════╗    ╔════ 1 2 [3] ═════╗
      ║        2         ║    ║        3         ║
      ╚══════════════════╝    ╚══════════════════╝
      Focus used to be on window 2, and now it's on window 3.
      Window 2 used to be 20x3 at 0,0, and now it's a hidden 20x3 at 0,0.
      Window 3 used to be a hidden 20x3 at 0,0, and now it's 20x3 at 0,0.
    After key 10, o (open a window):
      old                     new
      ╔═══ 1 3 2 [4] ════╗    ╔═══ 1 2 3 [4] ════╗
      ║        4         ║    ║        4         ║
      ╚══════════════════╝    ╚══════════════════╝
      The tabs are in another order.
      old: tabs(1 3 2 *4), remembering 4 2 3 1
      new: tabs(1 2 3 *4), remembering 4 3 2 1

    """
  with_tool(() => {
    expect run_command("find --after otosoLxolo --width 20 --height 3")
      == CommandResult { exit_code: 1, stdout }
  })
}

test "find says when only the order of windows with no cells differs" with scenarios {
  stdout = """
    Compared 1 state. The shortest difference takes 0 keys after o o s o J x o l o.

    Difference 1 of 1: o o s o J x o l o
    The cores' hidden states part at key 5, J (move down):
      old: column(row(*1 2) *3), remembering 3 1 2
      new: column(row(1 *2) *3), remembering 3 2 1
    Before the last key:
      old  new
      █    █
      In the old core, window 2 has focus, but no frame.
      In the new core, window 3 has focus, but no frame.
      Focus used to be on window 2, and now it's on window 3.
      Window 2 used to be 1x1 at 0,0, and now it's 0x1 at 0,0.
      Window 3 used to be 0x1 at 0,0, and now it's 1x1 at 0,0.
    After key 9, o (open a window):
      old  new
      █    █
      In the old core, window 4 has focus, but no frame.
      In the new core, window 4 has focus, but no frame.
      Windows that have no cells are in another order.
      old: row(1 3 2 *4), remembering 4 2 3 1
      new: row(1 2 3 *4), remembering 4 3 2 1

    """
  with_tool(() => {
    expect run_command("find --after oosoJxolo --width 1 --height 1")
      == CommandResult { exit_code: 1, stdout }
  })
}

test "find refuses a search that could never have a window" with scenarios {
  arguments = each(
    "--keys hjklHJKLx",
    "--keys svthl --after ooxx --depth 0",
    "--keys ''",
    "--keys '' --after '' --show 0",
    "--keys x --after svt --depth 1000000000",
    "--keys hjkl --after 'oosoJk xxx'",  // The cores differ along the way.
  )
  stderr = "samekeys: no window would ever be open, so add o to --keys or open one with --after"
    + " (see --help)\n"
  with_tool(() => {
    expect run_command("find {arguments}") == CommandResult { exit_code: 2, stderr }
  })
}

test "find runs if a window is open at the start, or a key could open one" with scenarios {
  (arguments, exit_code, summary) = each(
    ("--keys '' --after oox", 0, "1 state. Nothing differs within 8 keys after o o x."),
    ("--keys x --after xxo", 0, "2 states. Nothing differs within 8 keys after x x o."),
    ("--keys ho --depth 0", 0, "1 state. Nothing differs within 0 keys."),
    ("--keys o --after ox --depth 1", 0, "2 states. Nothing differs within 1 key after o x."),
    (
      "--keys hjklHJKLx --after ooso --show 0",
      1,
      "27 states. The shortest difference takes 2 keys after o o s o.",
    ),
  )
  with_tool(() => {
    expect run_command("find {arguments}")
      == CommandResult { exit_code, stdout: "Compared {summary}\n" }
  })
}
