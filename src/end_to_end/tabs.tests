// The tabs that a frame lists in its top edge.
import server/scenarios { CommandResult, run_command }
import ./tool { with_tool }

test "windows that only line up in two tabs aren't listed as each other's tabs" with scenarios {
  ending = """
    After key 8, s (split side by side):
      ╔═══════ [1] 2 ════════╗
      ║          1           ║
      ╚══════════════════════╝
      tabs(*row(*1) row(*2 3))

    After key 9, o (open a window):
      ┌─ [1] 2 ──┐╔══════════╗
      │    1     │║    4     ║
      └──────────┘╚══════════╝
      tabs(*row(1 *4) row(*2 3))

    After key 10, l (focus right):
      ╔═ 1 [2] ══╗┌──────────┐
      ║    2     ║│    3     │
      ╚══════════╝└──────────┘
      tabs(row(1 *4) *row(*2 3))

    """
  with_tool(() => {
    played = run_command("play otosohhsol --width 24 --height 3")
    expect played.exit_code == 0 and played.stdout.ends_with(ending)
  })
}

test "a tab group inside a tab lists just its own windows" with scenarios {
  ending = """
    After key 8, o (open a window):
      +--- [1] 2 ----+
      |      1       |
      +--------------+
      +--------------+
      |      *4      |
      +--------------+
      tabs(*column(1 *4) column(2 *3))

    After key 9, t (start a tab group):
      +--- [1] 2 ----+
      |      1       |
      +--------------+
      +--------------+
      |      *4      |
      +--------------+
      tabs(*column(1 *tabs(*4)) column(2 *3))

    After key 10, o (open a window):
      +--- [1] 2 ----+
      |      1       |
      +--------------+
      +--- 4 [5] ----+
      |      *5      |
      +--------------+
      tabs(*column(1 *tabs(4 *5)) column(2 *3))

    After key 11, l (focus right):
      +--- 1 [2] ----+
      |      2       |
      +--------------+
      +--------------+
      |      *3      |
      +--------------+
      tabs(column(1 *tabs(4 *5)) *column(2 *3))

    """
  with_tool(() => {
    played = run_command("play otovohvotol --ascii --width 16 --height 6")
    expect played.exit_code == 0 and played.stdout.ends_with(ending)
  })
}

test "find's pictures list only real tabs" with scenarios {
  stdout = """
    Compared 12 states. The shortest difference takes 1 key after o t o s o h h s o.

    Difference 1 of 2: o t o s o h h s o J
    Before the last key:
      ┌─ [1] 2 ──┐╔══════════╗
      │          │║          ║
      │          │║          ║
      │    1     │║    4     ║
      │          │║          ║
      └──────────┘╚══════════╝
    After key 10, J (move down):
      old                         new
      ┌─ 1 [2] ──┐┌──────────┐    ┌─────── [1] 2 ────────┐
      │    2     ││    3     │    │          1           │
      └──────────┘└──────────┘    └──────────────────────┘
      ╔══════════════════════╗    ╔══════════════════════╗
      ║          4           ║    ║          4           ║
      ╚══════════════════════╝    ╚══════════════════════╝
      Window 1 used to be a hidden 24x3 at 0,0, and now it's 24x3 at 0,0.
      Window 2 used to be 12x3 at 0,0, and now it's a hidden 12x3 at 0,0.
      Window 3 used to be 12x3 at 12,0, and now it's a hidden 12x3 at 12,0.
      old: column(tabs(1 *row(*2 3)) *4), remembering 4 2 3 1
      new: column(tabs(*1 row(*2 3)) *4), remembering 4 1 2 3

    """
  with_tool(() => {
    expect run_command("find --after otosohhso --show 1 --width 24 --height 6")
      == CommandResult { exit_code: 1, stdout }
  })
}
