// The command line.
import cli
import io
import ./audit { NoFairLeadUp }
import ./habit { BadLine, NoHabits }
import ./keyboard { Keystroke }
import ./picture { Style }
import ./report
import ./screen { Extent, Flaw }
import ./search { NoWindows, Search }

// Shows where the same keys leave windows or focus in different places in two tiling cores.
//
// Each key is a letter:
//   o  x        open a window, close it
//   s  v  t     split side by side, top to bottom, into tabs
//   h  j  k  l  focus left, down, up, right
//   H  J  K  L  move the window left, down, up, right
//
// A file of habits has a name and some keys on each line, as in "push down: J k". Blank lines and
// those that begin with # are skipped. Each habit is pressed after every lead-up (--after, and then
// up to --depth of the --keys) that leaves both cores with the same tree and memory. It "differs"
// if it ever leaves different screens, or else "parts unseen" if it ever leaves different trees or
// memories, or else is the "same".
//
// Exits with 0 if the cores agree, and 1 if they differ.
data Options {
  width: Length = 36,  // the screen's width in characters
  height: Length = 9,  // the screen's height in lines
  ascii: Bool,         // draw pictures in plain ASCII, with a star on the focused window
  command: Command,
}

type Command =
  | find(SearchOptions)                    // find the shortest key sequences that end differently
  | habits(file: cli.File, SearchOptions)  // say which of the habits in this file will break
  | play(keys: Keys)                       // draw the screen after each of these keys

data SearchOptions {
  depth: Size = 8,  // try sequences of up to N keys
  keys: Keys?,      // try only these keys
  after: Keys?,     // press these keys first
  show: Size = 3,   // draw up to N of the differences
}

SearchOptions is cli.Cli { keys as "--keys KEYS", after as "--after KEYS" }

fn SearchOptions.search(self, extent: Extent) -> Search {
  Search {
    start: @after?.list else [],
    keys: @keys?.list else Keystroke.all,
    depth: @depth,
    extent,
  }
}

type Length = Int where 1 <= it <= screen.max_cells

data Keys { list: List<Keystroke> }

Keys is Shown {
  fn text(self) -> Text { keyboard.spell(@list) }
}

Keys is FromText {
  misfit = "must be letters from {keyboard.all_letters}"
  fn read(text: Str) -> Keys? {
    Keys { list: keyboard.parse(text) catch _ { return none } }
  }
}

Options is cli.Cli { command as "COMMAND" }

fn main() -> u8 {
  // Exit codes 0 and 1 say whether the cores differed, and mean that the whole report was written.
  claim every run returned differed { result > 1 or (result == 1) == differed }
  claim result > 1
    or run never called
    or after Console.print returned _ { Stdout.flush returned :done }

  // Nothing is reported of a search that could never have a window, and it exits with 2.
  claim before report.findings(searched, _, _, _) { searched.can_have_a_window() }
  claim result == 2 or not (Search.run failed NoWindows)

  // The same goes for habits, and for each other reason that they're refused.
  claim before report.habits(searched, _, _, _) { searched.can_have_a_window() }
  claim (result == 2 and report.habits never called)
    or not (io.read_text failed _
      or habit.parse_file failed _
      or audit.judge failed NoWindows
      or audit.judge failed NoFairLeadUp)

  options = cli.read<Options>("samekeys") catch e { return cli.report(e) }
  extent = Extent { width: options.width, height: options.height }
  style = if options.ascii { Style.ascii } else { Style.unicode }
  have_differed = run(options.command, extent, style) catch e {
    return match e {
      NoWindows(_) => cli.report(
        cli.invalid(
          "samekeys",
          "no window would ever be open, so add o to --keys or open one with --after",
        )
      )
      io.Error(reason) => io.report(2, "samekeys: couldn't read the habits: {reason}")
      NoHabits(_) => io.report(2, "samekeys: the file has no habits")
      BadLine(line) => io.report(2, "samekeys: line {line.number}: {line.mistake.message}")
      NoFairLeadUp(_) => io.report(
        2,
        "samekeys: no fair lead-up: --after parts the cores, and they stay apart within --depth",
      )
      Flaw(flaw) => io.report(3, "samekeys: a core is broken: {flaw.message}")
    }
  }

  // The runtime would exit with 101 for lost output too, but only in place of 0.
  if Stdout.flush() is :failed(reason) {
    return io.report(101, "samekeys: couldn't write the report: {reason}")
  }

  if have_differed { 1 } else { 0 }
}

fn run(command: Command, extent: Extent, style: Style) -> Bool {
  match command {
    :find(options) => {
      wanted = options.search(extent)
      found = wanted.run()
      report.findings(wanted, found, options.show, style)
      not found.shortest.is_empty()
    }
    :habits(file, options) => {
      habits = habit.parse_file(io.read_text(file.path()))
      wanted = options.search(extent)
      rulings = audit.judge(wanted, habits)
      report.habits(wanted, rulings, options.show, style)
      rulings.any(ruling => ruling.verdict is :differs)
    }
    :play(keys) => report.play(keys.list, extent, style)
  }
}
