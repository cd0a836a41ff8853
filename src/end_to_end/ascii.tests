// What `--ascii` draws, and what it leaves alone. Its lines on focus are in focus_lines.tests.
import server/scenarios { CommandResult, run_command, write_file }
import ./tool { lines_starting, run_habits, with_tool }

test "play draws in ASCII with --ascii" with scenarios {
  stdout = """
    After key 1, o (open a window):
      +----------------+
      |                |
      |                |
      |       *1       |
      |                |
      +----------------+
      row(*1)

    After key 2, o (open a window):
      +-------++-------+
      |       ||       |
      |       ||       |
      |   1   ||  *2   |
      |       ||       |
      +-------++-------+
      row(1 *2)

    After key 3, v (split top to bottom):
      +-------++-------+
      |       ||       |
      |       ||       |
      |   1   ||  *2   |
      |       ||       |
      +-------++-------+
      row(1 *column(*2))

    After key 4, o (open a window):
      +-------++-------+
      |       ||   2   |
      |       |+-------+
      |   1   |+-------+
      |       ||  *3   |
      +-------++-------+
      row(1 *column(2 *3))

    """
  with_tool(() => {
    expect run_command("play oovo --ascii --width 18 --height 6") == CommandResult { stdout }
  })
}

test "find draws in ASCII with --ascii" with scenarios {
  stdout = """
    Compared 1,068 states. The shortest difference takes 6 keys.

    Difference 1 of 6: o o s o J k
    The cores' hidden states part at key 5, J (move down):
      old: column(row(*1 2) *3), remembering 3 1 2
      new: column(row(1 *2) *3), remembering 3 2 1
    Before the last key:
      +-------++-------+
      |   1   ||   2   |
      +-------++-------+
      +----------------+
      |       *3       |
      +----------------+
    After key 6, k (focus up):
      old                   new
      +-------++-------+    +-------++-------+
      |  *1   ||   2   |    |   1   ||  *2   |
      +-------++-------+    +-------++-------+
      +----------------+    +----------------+
      |       3        |    |       3        |
      +----------------+    +----------------+
      Focus used to be on window 1, and now it's on window 2.
      old: column(*row(*1 2) 3), remembering 1 2 3
      new: column(*row(1 *2) 3), remembering 2 1 3

    """
  with_tool(() => {
    expect run_command("find --ascii --show 1 --width 18 --height 6")
      == CommandResult { exit_code: 1, stdout }
  })
}

test "habits draws in ASCII with --ascii, and leaves the names alone" with scenarios {
  stdout = """
    déplacer: differs after o o s o
    close: parts unseen after o o o s h o
    glance: same within 6 keys

    Habit déplacer: o o s o J k
    The cores' hidden states part at key 5, J (move down):
      old: column(row(*1 2) *3), remembering 3 1 2
      new: column(row(1 *2) *3), remembering 3 2 1
    Before the last key:
      +--------++--------+
      |   1    ||   2    |
      +--------++--------+
      +------------------+
      |        *3        |
      +------------------+
    After key 6, k (focus up):
      old                     new
      +--------++--------+    +--------++--------+
      |   *1   ||   2    |    |   1    ||   *2   |
      +--------++--------+    +--------++--------+
      +------------------+    +------------------+
      |        3         |    |        3         |
      +------------------+    +------------------+
      Focus used to be on window 1, and now it's on window 2.
      old: column(*row(*1 2) 3), remembering 1 2 3
      new: column(*row(1 *2) 3), remembering 2 1 3

    """
  with_tool(() => {
    expect run_habits(
      "déplacer: J k\nclose: x\nglance: hl\n",
      "--ascii --depth 6 --width 20 --height 6",
    ) == CommandResult { exit_code: 1, stdout }
  })
}

test "--ascii may come before the command, and lists tabs with no star" with scenarios {
  stdout = """
    After key 1, o (open a window):
      +-------------+
      |     *1      |
      +-------------+
      row(*1)

    After key 2, t (start a tab group):
      +-------------+
      |     *1      |
      +-------------+
      tabs(*1)

    After key 3, o (open a window):
      +--- 1 [2] ---+
      |     *2      |
      +-------------+
      tabs(1 *2)

    After key 4, h (focus left):
      +--- [1] 2 ---+
      |     *1      |
      +-------------+
      tabs(*1 2)

    """
  with_tool(() => {
    expect run_command("--ascii play otoh --width 15 --height 3") == CommandResult { stdout }
  })
}

test "--ascii fills thin windows with colons, and an empty screen with dots" with scenarios {
  stdout = """
    After key 1, o (open a window):
      :::::*1::::::
      Window 1 has focus, but no frame.
      row(*1)

    After key 2, o (open a window):
      ::1:::::*2:::
      Window 2 has focus, but no frame.
      row(1 *2)

    After key 3, x (close the window):
      :::::*1::::::
      Window 1 has focus, but no frame.
      row(*1)

    After key 4, x (close the window):
      .............
      row()

    """
  with_tool(() => {
    expect run_command("play ooxx --width 13 --height 1 --ascii") == CommandResult { stdout }
  })
}

test "--ascii puts a low frame's star in its bottom edge" with scenarios {
  stdout = """
    After key 1, o (open a window):
      +-------+
      |       |
      |  *1   |
      +-------+
      row(*1)

    After key 2, v (split top to bottom):
      +-------+
      |       |
      |  *1   |
      +-------+
      column(*1)

    After key 3, o (open a window):
      +-------+
      +---1---+
      +-------+
      +--*2---+
      column(1 *2)

    After key 4, t (start a tab group):
      +-------+
      +---1---+
      +-------+
      +--*2---+
      column(1 *tabs(*2))

    After key 5, o (open a window):
      +-------+
      +---1---+
      + 2 [3] +
      +--*3---+
      column(1 *tabs(2 *3))

    After key 6, o (open a window):
      +-------+
      +---1---+
      +--3/3--+
      +--*4---+
      column(1 *tabs(2 3 *4))

    """
  with_tool(() => {
    expect run_command("play ovotoo --ascii --width 9 --height 4") == CommandResult { stdout }
  })
}

test "--ascii shows tabs that differ away from the focus" with scenarios {
  stdout = """
    Compared 2 states. The shortest difference takes 1 key after o o o J t o s k.

    Difference 1 of 1: o o o J t o s k x
    Before the last key:
      +----------------++----------------+
      |                ||                |
      |       1        ||       *2       |
      +----------------++----------------+
      +------------- 3 [4] --------------+
      |                                  |
      |                4                 |
      |                                  |
      +----------------------------------+
    After key 9, x (close the window):
      old                                     new
      +----------------------------------+    +----------------------------------+
      |                                  |    |                                  |
      |                *1                |    |                *1                |
      +----------------------------------+    +----------------------------------+
      +------------- [3] 4 --------------+    +------------- 3 [4] --------------+
      |                                  |    |                                  |
      |                3                 |    |                4                 |
      |                                  |    |                                  |
      +----------------------------------+    +----------------------------------+
      Window 3 used to be 36x5 at 0,4, and now it's a hidden 36x5 at 0,4.
      Window 4 used to be a hidden 36x5 at 0,4, and now it's 36x5 at 0,4.
      old: column(*1 tabs(*3 4)), remembering 1 3 4
      new: column(*1 tabs(3 *4)), remembering 1 4 3

    """
  with_tool(() => {
    expect run_command("find --ascii --after oooJtosk --keys x --depth 1")
      == CommandResult { exit_code: 1, stdout }
  })
}

test "--ascii changes nothing if there's no picture" with scenarios {
  stdout = "Compared 123 states. Nothing differs within 5 keys.\n"
  with_tool(() => {
    expect run_command("find --ascii --keys osvthjkl --depth 5") == CommandResult { stdout }
  })
}

// No line of a picture has a letter.
fn lines_of_words(ran: CommandResult) -> List<Text> {
  lines_starting("", ran).filter(line => line.bytes.any(byte => byte.is_letter()))
}

test "--ascii makes a whole report ASCII, and keeps its words and its exit code" with scenarios {
  command = each("play hosvthjklHJKLxotosoJkx", "find --after ooso", "habits mine.txt --depth 0")
  size = each("", "--width 1 --height 1", "--width 4 --height 4", "--width 13 --height 1")
  with_tool(() => {
    write_file("mine.txt", "morning: oosoJkx\nlunch: oosoJ\nnight: ox\n")
    usual = run_command("{command} {size}")
    ascii = run_command("{command} {size} --ascii")
    expect ascii.stdout.bytes.is_ascii()
    expect ascii.exit_code == 1 and usual.exit_code == 1
    expect lines_of_words(ascii).filter(line => not line.ends_with("no room for a star."))
      == lines_of_words(usual)
  })
}
