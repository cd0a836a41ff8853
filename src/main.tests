// How the command stops for a wrong command line or a broken core. Its reports are tested in
// end_to_end/.
import server/scenarios { CommandResult, run_command }
import ./end_to_end/tool { run_habits, with_tool }
import ./legacy { Legacy, OldCore, Preview }
import ./pair { Pair }
import ./screen { Pane, Rect }

test "a wrong command line exits with 2" with scenarios {
  with_tool(() => {
    for arguments in ["", "play oq", "play o --width 0", "play o --height 65536"] {
      refused = run_command(arguments)
      expect refused.exit_code == 2 and refused.stdout == "" and refused.stderr != ""
    }
  })
}

test "a core that leaves a gap stops the command with 3" with scenarios {
  rect = Rect { x: 0, y: 0, width: 1, height: 1 }
  Legacy.arrange.answer_next([Pane { window: 1, rect, is_visible: true, has_focus: true }])
  stderr = "samekeys: a core is broken: the windows don't cover the screen exactly\n"
  with_tool(() => {
    expect run_command("play o") == CommandResult { exit_code: 3, stderr }
  })
}

test "a core that lays out no windows, or drops or repeats a hidden one, stops find with 3"
    with scenarios {
  rect = Rect { x: 0, y: 0, width: 36, height: 9 }
  behind = Pane { window: 1, rect, is_visible: false, has_focus: false }
  front = Pane { window: 2, rect, is_visible: true, has_focus: true }
  answers: List<List<Pane>> = [[], [front], [behind, behind, front]]
  panes = answers[each(0..answers.size)]
  if each(true, false) {
    Legacy.arrange.answer_next(panes)
  } else {
    OldCore.panes.answer_next(panes)
  }

  stderr =
    "samekeys: a core is broken: the windows that are laid out aren't exactly the open ones\n"
  with_tool(() => {
    expect run_command("find --after oto --depth 0") == CommandResult { exit_code: 3, stderr }
  })
}

test "a broken core stops habits with 3, even if the trees agree" with scenarios {
  if each(true, false) {
    Legacy.arrange.answer_next([])
  } else {
    Legacy.preview.answer_next(Preview { outline: Pair.after([:open]).outlines().older, panes: [] })
  }

  stderr =
    "samekeys: a core is broken: the windows that are laid out aren't exactly the open ones\n"
  with_tool(() => {
    expect run_habits("open: o", "--depth 0") == CommandResult { exit_code: 3, stderr }
  })
}
