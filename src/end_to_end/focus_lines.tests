// The lines under a picture that name a focused window which its own frame can't mark.
import server/scenarios { CommandResult, run_command }
import ./tool { lines_starting, with_tool }

test "play says which window has focus while it has no cells" with scenarios {
  stdout = """
    After key 1, o (open a window):
      █
      Window 1 has focus, but no frame.
      row(*1)

    After key 2, o (open a window):
      █
      Window 2 has focus, but no frame.
      row(1 *2)

    After key 3, h (focus left):
      2
      Window 1 has focus, but no cells.
      row(*1 2)

    After key 4, x (close the window):
      █
      Window 2 has focus, but no frame.
      row(*2)

    After key 5, x (close the window):
      ·
      row()

    """
  with_tool(() => {
    expect run_command("play oohxx --width 1 --height 1") == CommandResult { stdout }
  })
}

test "find names a focused window that has no cells before the last key" with scenarios {
  with_tool(() => {
    searched = run_command("find --after oosoK --keys j --width 1 --height 1")
    expect searched.stdout.contains(
      "Before the last key:\n  2\n  Window 3 has focus, but no cells.\nAfter key 6"
    )
  })
}

test "find says that focus has no cells in the old core alone, if it has some in the new"
    with scenarios {
  stdout = """
    Compared 2 states. The shortest difference takes 1 key after o o s o J.

    Difference 1 of 1: o o s o J k
    The cores' hidden states part at key 5, J (move down):
      old: column(row(*1 2) *3), remembering 3 1 2
      new: column(row(1 *2) *3), remembering 3 2 1
    Before the last key:
      2
      █
      Window 3 has focus, but no frame.
    After key 6, k (focus up):
      old  new
      2    █
      3    3
      In the old core, window 1 has focus, but no cells.
      In the new core, window 2 has focus, but no frame.
      Focus used to be on window 1, and now it's on window 2.
      old: column(*row(*1 2) 3), remembering 1 2 3
      new: column(*row(1 *2) 3), remembering 2 1 3

    """
  with_tool(() => {
    expect run_command("find --after oosoJ --keys k --width 1 --height 2")
      == CommandResult { exit_code: 1, stdout }
  })
}

test "find says that focus has no cells in the new core alone, if it has some in the old"
    with scenarios {
  with_tool(() => {
    searched = run_command("find --after oosoJlkHx --depth 0 --width 1 --height 1")
    expect searched.stdout.lines().last_items(8).first_items(4) == [
      "  █    3",
      "  In the old core, window 3 has focus, but no frame.",
      "  In the new core, window 1 has focus, but no cells.",
      "  Focus used to be on window 3, and now it's on window 1.",
    ]
  })
}

test "find says that focus has no cells in both cores, the old one first" with scenarios {
  stdout = """
    Compared 2 states. The shortest difference takes 1 key after o o s o J.

    Difference 1 of 1: o o s o J k
    The cores' hidden states part at key 5, J (move down):
      old: column(row(*1 2) *3), remembering 3 1 2
      new: column(row(1 *2) *3), remembering 3 2 1
    Before the last key:
      █
      Window 3 has focus, but no frame.
    After key 6, k (focus up):
      old  new
      3    3
      In the old core, window 1 has focus, but no cells.
      In the new core, window 2 has focus, but no cells.
      Focus used to be on window 1, and now it's on window 2.
      old: column(*row(*1 2) 3), remembering 1 2 3
      new: column(*row(1 *2) 3), remembering 2 1 3

    """
  with_tool(() => {
    expect run_command("find --after oosoJ --keys k --width 1 --height 1")
      == CommandResult { exit_code: 1, stdout }
  })
}

test "both lines on focus may name one window, and the sentence on order follows them"
    with scenarios {
  (letters, window, sentence) = each(
    ("otosoLxolooK", 5, "The tabs are in another order."),
    ("ovosoLHK", 3, "Windows that have no cells are in another order."),
  )
  with_tool(() => {
    played = run_command("play {letters} --width 1 --height 1")
    expect played.stdout.lines().last_items(5).first_items(3).join("\n") == """
        In the old core, window {window} has focus, but no cells.
        In the new core, window {window} has focus, but no cells.
        {sentence}
      """
  })
}

test "a window that's only too small for its number lacks a frame, and not cells" with scenarios {
  with_tool(() => {
    played = run_command("play oooooooooo --width 10 --height 1")
    expect played.stdout.lines().last_items(3)
      == ["  123456789█", "  Window 10 has focus, but no frame.", "  row(1 2 3 4 5 6 7 8 9 *10)"]
  })
}

test "a line names a thin window whose block could be its neighbor's" with scenarios {
  stdout = """
    After key 1, o (open a window):
      1█
      Window 1 has focus, but no frame.
      row(*1)

    After key 2, o (open a window):
      1█
      Window 2 has focus, but no frame.
      row(1 *2)

    """
  with_tool(() => {
    expect run_command("play oo --width 2 --height 1") == CommandResult { stdout }
  })
}

test "a line names a thin window whose star stands before its neighbor's number" with scenarios {
  ending = """
    After key 9, o (open a window):
      +----------++----------++-++-++-+:++
      |          ||          || || || |:||
      |          ||          || || || |:||
      |          ||          || || || |:||
      |    1     ||    2     ||3||4||5|6||
      |          ||          || || || |:||
      |          ||          || || || |:||
      |          ||          || || || |:||
      +----------++----------++-++-++-+:++
      Window 7 has focus, but no room for a star.
      row(1 2 *row(3 4 5 *row(6 *7)))

    After key 10, o (open a window):
      +----------++----------++-++-++-+:::
      |          ||          || || || |:::
      |          ||          || || || |:::
      |          ||          || || || |:::
      |    1     ||    2     ||3||4||5|67*
      |          ||          || || || |:::
      |          ||          || || || |:::
      |          ||          || || || |:::
      +----------++----------++-++-++-+:::
      Window 8 has focus, but no frame.
      row(1 2 *row(3 4 5 *row(6 7 *8)))

    After key 11, h (focus left):
      +----------++----------++-++-++-+:::
      |          ||          || || || |:::
      |          ||          || || || |:::
      |          ||          || || || |:::
      |    1     ||    2     ||3||4||5|6*8
      |          ||          || || || |:::
      |          ||          || || || |:::
      |          ||          || || || |:::
      +----------++----------++-++-++-+:::
      Window 7 has focus, but no frame.
      row(1 2 *row(3 4 5 *row(6 *7 8)))

    """
  with_tool(() => {
    played = run_command("play ooosooosooh --ascii")
    expect played.exit_code == 0 and played.stdout.ends_with(ending)
    expect lines_starting("  Window ", played).size == 3
  })
}

test "a line names a thin window whose starred number runs into the next one" with scenarios {
  ending = """
    After key 22, h (focus left):
      1:*23:4:5:6:7:8:9:101112
      Window 2 has focus, but no frame.
      row(1 *2 3 4 5 6 7 8 9 10 11 12)

    After key 23, h (focus left):
      *12:3:4:5:6:7:8:9:101112
      Window 1 has focus, but no frame.
      row(*1 2 3 4 5 6 7 8 9 10 11 12)

    """
  focused = [1, 2, 3, 4, 5, 6, 7, 8, 9, 10, 11, 12, 11, 10, 9, 8, 7, 6, 5, 4, 3, 2, 1]
  with_tool(() => {
    played = run_command("play oooooooooooohhhhhhhhhhh --ascii --width 24 --height 1")
    expect played.exit_code == 0 and played.stdout.ends_with(ending)
    expect lines_starting("  Window ", played)
      == focused.map(window => "{window} has focus, but no frame.")
  })
}

test "a line under an ASCII picture names a focused window that has no star" with scenarios {
  with_tool(() => {
    expect run_command("play oo --ascii --width 4 --height 2").stdout.lines().last_items(4)
      == ["  ++++", "  ++++", "  Window 2 has focus, but no room for a star.", "  row(1 *2)"]
    expect run_command("play ooh --ascii --width 1 --height 1").stdout.lines().last_items(3)
      == ["  2", "  Window 1 has focus, but no cells.", "  row(*1 2)"]
  })
}

test "two ASCII pictures get a line on focus for each core that needs one" with scenarios {
  arguments = "find --ascii --after oosoJk --height 4"
  thin = "old core, window 1 has focus, but no frame."
  older = "old core, window 1 has focus, but no room for a star."
  newer = "new core, window 2 has focus, but no room for a star."
  with_tool(() => {
    expect lines_starting("  In the ", run_command("{arguments} --width 3")) == [thin, newer]
    expect lines_starting("  In the ", run_command("{arguments} --width 4")) == [older, newer]
    expect lines_starting("  In the ", run_command("{arguments} --width 5")) == [older]
    expect lines_starting("  In the ", run_command("{arguments} --width 6")) == []
  })
}

test "each core's line on focus gives its own reason" with scenarios {
  stdout = """
    Compared 1 state. The shortest difference takes 0 keys after o o s o J k.

    Difference 1 of 1: o o s o J k
    The cores' hidden states part at key 5, J (move down):
      old: column(row(*1 2) *3), remembering 3 1 2
      new: column(row(1 *2) *3), remembering 3 2 1
    Before the last key:
      :++
      1++
      +-+
      +*+
    After key 6, k (focus up):
      old    new
      :++    :++
      *++    1++
      +-+    +-+
      +3+    +3+
      In the old core, window 1 has focus, but no frame.
      In the new core, window 2 has focus, but no room for a star.
      Focus used to be on window 1, and now it's on window 2.
      old: column(*row(*1 2) 3), remembering 1 2 3
      new: column(*row(1 *2) 3), remembering 2 1 3

    """
  with_tool(() => {
    expect run_command("find --ascii --after oosoJk --width 3 --height 4")
      == CommandResult { exit_code: 1, stdout }
  })
}
