// These tests run the real main, and the real C core, on a simulated machine.
import server/scenarios { CommandResult, run_command }

fn with_tool(scene: fn()) { scenarios.run(main, autostart: false, scene) }

test "play draws the screen after each key" with scenarios {
  stdout = """
    After key 1, o (open a window):
      ╔════════╗
      ║   1    ║
      ╚════════╝
      row(*1)

    After key 2, o (open a window):
      ┌───┐╔═══╗
      │ 1 │║ 2 ║
      └───┘╚═══╝
      row(1 *2)

    """
  with_tool(() => {
    expect run_command("play oo --width 10 --height 3") == CommandResult { stdout }
  })
}

test "play exits with 1 for a difference, even if a later key mends it" with scenarios {
  with_tool(() => {
    played = run_command("play 'ovoso Lh l'")
    expect played.exit_code == 1
    expect played.stdout.count("Focus used to be on window 1, and now it's on window 2.") == 1
  })
}

test "a wrong command line exits with 2" with scenarios {
  with_tool(() => {
    for arguments in ["", "play oq", "play o --width 0", "play o --height 65536"] {
      refused = run_command(arguments)
      expect refused.exit_code == 2 and refused.stdout == "" and refused.stderr != ""
    }
  })
}
