// What `play` prints after each key, and how it exits.
import server/scenarios { CommandResult, run_command }
import ./tool { lines_starting, with_tool }

test "play draws the screen after each key" with scenarios {
  stdout = """
    After key 1, o (open a window):
      ╔════════╗
      ║   1    ║
      ╚════════╝
      row(*1)

    After key 2, o (open a window):
      ┌───┐╔═══╗
      │ 1 │║ 2 ║
      └───┘╚═══╝
      row(1 *2)

    """
  with_tool(() => {
    expect run_command("play oo --width 10 --height 3") == CommandResult { stdout }
  })
}

test "play says what each key does" with scenarios {
  with_tool(() => {
    expect lines_starting("After key ", run_command("play osvthjklHJKLx")) == [
      "1, o (open a window):",
      "2, s (split side by side):",
      "3, v (split top to bottom):",
      "4, t (start a tab group):",
      "5, h (focus left):",
      "6, j (focus down):",
      "7, k (focus up):",
      "8, l (focus right):",
      "9, H (move left):",
      "10, J (move down):",
      "11, K (move up):",
      "12, L (move right):",
      "13, x (close the window):",
    ]
  })
}

test "play accepts keys that open no window" with scenarios {
  stdout = "After key 1, h (focus left):\n  ··\n  row()\n"
  with_tool(() => {
    expect run_command("play h --width 2 --height 1") == CommandResult { stdout }
  })
}

test "play exits with 1 for a difference, even if a later key mends it" with scenarios {
  with_tool(() => {
    played = run_command("play 'ovoso Lh l'")
    expect played.exit_code == 1
    expect played.stdout.count("Focus used to be on window 1, and now it's on window 2.") == 1
  })
}

test "play draws and counts a difference that leaves focus alone" with scenarios {
  with_tool(() => {
    played = run_command("play otosoJ --width 5 --height 2")
    expect played.exit_code == 1
    expect played.stdout.lines().last_items(10).first_items(6) == [
      "After key 6, J (move down):",
      "  old      new",
      "  ░░1░░    ░░2░░",
      "  ██3██    ██3██",
      "  In the old core, window 3 has focus, but no frame.",
      "  In the new core, window 3 has focus, but no frame.",
    ]
  })
}

test "play shows memories that differ unseen, and doesn't count them" with scenarios {
  with_tool(() => {
    played = run_command("play otosoL --width 5 --height 1")
    expect played.exit_code == 0
    expect played.stdout.lines().last_items(5) == [
      "After key 6, L (move right):",
      "  ██3██",
      "  Window 3 has focus, but no frame.",
      "  old: tabs(1 2 *3), remembering 3 1 2",
      "  new: tabs(1 2 *3), remembering 3 2 1",
    ]
  })
}

test "play prints one tree after each key, until the memories part unseen" with scenarios {
  stdout = """
    After key 1, h (focus left):
      ··············
      ··············
      ··············
      row()

    After key 2, o (open a window):
      ╔════════════╗
      ║     1      ║
      ╚════════════╝
      row(*1)

    After key 3, t (start a tab group):
      ╔════════════╗
      ║     1      ║
      ╚════════════╝
      tabs(*1)

    After key 4, o (open a window):
      ╔══ 1 [2] ═══╗
      ║     2      ║
      ╚════════════╝
      tabs(1 *2)

    After key 5, s (split side by side):
      ╔══ 1 [2] ═══╗
      ║     2      ║
      ╚════════════╝
      tabs(1 *row(*2))

    After key 6, o (open a window):
      ┌─2/2─┐╔═════╗
      │  2  │║  3  ║
      └─────┘╚═════╝
      tabs(1 *row(2 *3))

    After key 7, L (move right):
      ╔═ 1 2 [3] ══╗
      ║     3      ║
      ╚════════════╝
      old: tabs(1 2 *3), remembering 3 1 2
      new: tabs(1 2 *3), remembering 3 2 1

    """
  with_tool(() => {
    expect run_command("play hotosoL --width 14 --height 3") == CommandResult { stdout }
  })
}

test "cores that have closed different windows differ, and neither is broken" with scenarios {
  with_tool(() => {
    played = run_command("play oosoJkx")
    expect played.exit_code == 1
    expect lines_starting("  Window ", played) == [
      "1 used to be closed, and now it's 36x4 at 0,0.",
      "2 used to be 36x4 at 0,0, and now it's closed.",
    ]
  })
}
