// The command line.
import cli
import io
import ./keyboard { Keystroke }
import ./report
import ./screen { Extent, Flaw }
import ./search { NoWindows, Search }

// Shows where the same keys leave windows or focus in different places in two tiling cores.
//
// Each key is a letter:
//   o  x        open a window, close it
//   s  v  t     split side by side, top to bottom, into tabs
//   h  j  k  l  focus left, down, up, right
//   H  J  K  L  move the window left, down, up, right
//
// Exits with 0 if the cores agree, and 1 if they differ.
data Options {
  width: Length = 36,  // the screen's width in characters
  height: Length = 9,  // the screen's height in lines
  command: Command,
}

type Command =
  | find(Find)        // find the shortest key sequences that end differently
  | play(keys: Keys)  // draw the screen after each of these keys

data Find {
  depth: Size = 8,  // try sequences of up to N keys
  keys: Keys?,      // try only these keys
  after: Keys?,     // press these keys first
  show: Size = 3,   // draw up to N of the differences
}

Find is cli.Cli { keys as "--keys KEYS", after as "--after KEYS" }

type Length = Int where 1 <= it <= screen.max_cells

data Keys { list: List<Keystroke> }

Keys is Shown {
  fn text(self) -> Text { keyboard.spell(@list) }
}

Keys is FromText {
  misfit = "must be letters from osvthjklHJKLx"
  fn read(text: Str) -> Keys? {
    Keys { list: keyboard.parse(text) catch _ { return none } }
  }
}

Options is cli.Cli { command as "COMMAND" }

fn main() -> u8 {
  // Exit codes 0 and 1 are the comparison's verdict, and mean that all of its report was written.
  claim every run returned differed { result > 1 or (result == 1) == differed }
  claim result > 1
    or run never called
    or after Console.print returned _ { Stdout.flush returned :done }

  // Nothing is reported of a search that could never have a window, and it exits with 2.
  claim before report.findings(searched, _, _) { searched.can_have_a_window() }
  claim result == 2 or not (Search.run failed NoWindows)

  options = cli.read<Options>("samekeys") catch e { return cli.report(e) }
  extent = Extent { width: options.width, height: options.height }
  have_differed = run(options.command, extent) catch e {
    return match e {
      NoWindows(_) => cli.report(
        cli.invalid(
          "samekeys",
          "no window would ever be open, so add o to --keys or open one with --after",
        )
      )
      Flaw(flaw) => io.report(3, "samekeys: a core is broken: {flaw.message}")
    }
  }

  // The runtime would exit with 101 for lost output too, but only in place of 0.
  if Stdout.flush() is :failed(reason) {
    return io.report(101, "samekeys: couldn't write the report: {reason}")
  }

  if have_differed { 1 } else { 0 }
}

fn run(command: Command, extent: Extent) -> Bool {
  match command {
    :find(find) => {
      wanted = Search {
        start: find.after?.list else [],
        keys: find.keys?.list else Keystroke.all,
        depth: find.depth,
        extent,
      }

      found = wanted.run()
      report.findings(wanted, found, find.show)
      not found.shortest.is_empty()
    }
    :play(keys) => report.play(keys.list, extent)
  }
}
