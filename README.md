# Same Keys, Same Windows

`samekeys` is for people who run a tiling window manager from the keyboard, and have years of habits in their fingers. If the code that arranges your windows is replaced, will the same keys still give you the same windows? This command finds the shortest runs of keys that won't, draws what changes, and tells you which of your own habits would break.

The code that arranges windows in nested splits and tab groups is called a *core*, and `samekeys` holds two. The old core is written in C. The new one keeps the old rectangle calculation, and replaces directional focus, moving, closing and the cleanup of empty groups. The command presses the same keys in both, and compares the results. It draws them as text, and never touches your real windows.

## Building it and finding a difference

You need Stet and a C compiler. Run this at the top of the project:

    stet build -o tmp/samekeys

That also makes the folder tmp/samekeys.foreign, which has to stay beside the program. Now ask for the shortest difference:

    $ tmp/samekeys find --show 1 --width 18 --height 6
    Compared 1,068 states. The shortest difference takes 6 keys.

    Difference 1 of 6: o o s o J k
    The cores' hidden states part at key 5, J (move down):
      old: column(row(*1 2) *3), remembering 3 1 2
      new: column(row(1 *2) *3), remembering 3 2 1
    Before the last key:
      ┌───────┐┌───────┐
      │   1   ││   2   │
      └───────┘└───────┘
      ╔════════════════╗
      ║       3        ║
      ╚════════════════╝
    After key 6, k (focus up):
      old                   new
      ╔═══════╗┌───────┐    ┌───────┐╔═══════╗
      ║   1   ║│   2   │    │   1   │║   2   ║
      ╚═══════╝└───────┘    └───────┘╚═══════╝
      ┌────────────────┐    ┌────────────────┐
      │       3        │    │       3        │
      └────────────────┘    └────────────────┘
      Focus used to be on window 1, and now it's on window 2.
      old: column(*row(*1 2) 3), remembering 1 2 3
      new: column(*row(1 *2) 3), remembering 2 1 3

So after the keys `o o s o J k`, the old core has focus on window 1, and the new one has it on window 2. Each key is a letter:

| Keys | What they do |
|-|-|
| `o` `x` | Open a window after the focused one, or close that one |
| `s` `v` `t` | Split the focused window, so that the next opens beside it, below it or as a tab |
| `h` `j` `k` `l` | Focus left, down, up or right |
| `H` `J` `K` `L` | Move the focused window that way |

Here are some more things to try:

    tmp/samekeys play oosoJk              # draw the screen after each key
    tmp/samekeys find --after oovoto      # start from a layout of your own
    tmp/samekeys find --keys osvthjkl     # with only these keys, nothing differs

## Checking your habits

`habits FILE` gives a verdict on each short run of keys that you press in any layout. The file has a name, a colon and some keys on each line. Blank lines are skipped, as are those that begin with `#`, and byte-order marks (U+FEFF) are ignored wherever they stand.

    $ printf 'push down: J k\nclose: x\nglance: hl\n' > tmp/mine.txt
    $ tmp/samekeys habits tmp/mine.txt --depth 6 --show 0
    push down: differs after o o s o
    close: parts unseen after o o o s h o
    glance: same within 6 keys

A lead-up is any `--after`, followed by up to `--depth` of the `--keys`. It's fair if it ends with the same tree and memory in both cores. Each habit is pressed after every fair lead-up, and gets the first of these verdicts that applies, with the shortest lead-up that earns it:

- **differs:** it leaves different screens.
- **parts unseen:** it leaves different trees or memories, which a later key may show.
- **same:** it does neither.

The first `--show` habits that differ are then drawn as `find` would draw them.

## Options

| Option | Default | Commands | What it does |
|-|-|-|-|
| `--depth N` | 8 | `find`, `habits` | Tries sequences of up to N keys |
| `--keys KEYS` | `osvthjklHJKLx` | `find`, `habits` | Tries only these keys, in this order |
| `--after KEYS` | none | `find`, `habits` | Presses these keys first |
| `--show N` | 3 | `find`, `habits` | Draws up to N of the differences |
| `--width N`, `--height N` | 36, 9 | all | Sets the screen's size in cells, which are drawn as one character each |
| `--ascii` | off | all | Draws pictures that you can paste anywhere |

## How long a search takes

A search that can't stop early takes several times as much time and memory for each key of `--depth`. In `find`, 1.5 million states take about 45 seconds and 350 MB.

From an empty screen, twenty short habits take about 9 seconds at the default depth, or less if some of them differ. **With `--after`, use a smaller `--depth`,** since the same keys lead to many more layouts once windows are open. The one habit `hl` after `oovoto` takes 3 to 8 seconds at depth 6, but over two minutes and 800 MB at depth 8. Nothing is printed until the search ends.

## Reading a report

A double frame has focus. A frame at the top left corner of a tab group lists the tabs in its top edge, as in `1 [2] 3`. A window that's too thin for a frame has `█` around its number if it has focus, or in place of a number that would fill it.

With `--ascii`, the report has only ASCII characters, apart from the names of your habits, so it survives mail, bug trackers and serial consoles. The focused window has a star before its number, or just the star if both won't fit. A window that's too thin for a frame is filled with `:`, and an empty screen with `.`. Tabs are listed as usual, with no star.

    +-------++-------+
    |       ||   2   |
    |       |+-------+
    |   1   |+-------+
    |       ||  *3   |
    +-------++-------+

If the focused window's own frame can't mark it, a line under the picture says why:

| The line | When you see it |
|-|-|
| Window 1 has focus, but no cells. | The screen is so crowded that the window gets none of it. |
| Window 1 has focus, but no frame. | The window has cells, but is only one cell wide or high, so its mark could be taken for a neighbor's. |
| Window 1 has focus, but no room for a star. | You asked for `--ascii`, and the frame is two cells wide. |

Under a picture is the core's tree, such as `row(1 *tabs(*2 3))`. There a star marks the member that its group would return to. "Remembering" lists the windows, taking each group's members from the most recent to the least.

## Exit codes

| Code | What it means |
|-|-|
| 0 | No screens differed. Habits may still have parted unseen. |
| 1 | Some screens differed. |
| 2 | The command was refused, so there's no report. |
| 3 | A core gave a screen that failed the check described below. |
| 101 | A core crashed, or the report couldn't be written. |

A command is refused if its command line is wrong, if samekeys.foreign is missing, or if its search could never have a window. `habits` is also refused if the file can't be read, has no habits or has a bad line (which it names), or if no lead-up is fair.

## Why the cores differ

The old core (legacy/) keeps a hidden list of recent members in each group. It has two faults, which were written in on purpose. When cleanup dissolves a group, its last member counts as the least recently used. And a group stays recent on account of a window that has left it. The new core (src/desktop.stet and src/tree.stet) keeps one history of windows, and has neither.

## What's proved

**Every key press in the new core** keeps these rules (`Desktop.press`, in the terms of src/rules.stet):
- Each open window is in the tree exactly once. `o` opens exactly one, with the lowest free number, and focuses it. `x` closes the focused one. No other key adds or removes any.
- Exactly one open window has focus whenever any are open. It's last in the history, where the others keep their order.
- A focus key goes to the neighbor that way, in the innermost group that has one, and lands on the window that was last used there. With no neighbor it does nothing, and it never changes the tree.
- Closing focuses the last used window of the innermost group that has another.
- Opening, splitting, moving and closing leave the tree that a plain model of NOTES.md's rules gives (src/shape.stet), and never change the order of the other windows.
- Only the outermost group is ever empty. After a move or a close, every other has at least two members.
- The press finishes without a panic, unless stack or memory runs out.

**The two searches' proofs rest on an assumption.** Both skip a state of the cores that they've seen before. So the proofs assume that two sequences which reach the same state look the same, and behave alike from then on. Given that, these hold of a search that finishes (`Search.run`, and `audit.judge` in the terms of src/truth.stet):
- Each difference that `find` finds is within `--keys` and `--depth`. It pressed those keys, and got different screens.
- If any sequence within those limits makes the screens differ, it finds a difference. All that it finds are as short as can be.
- Each habit gets one verdict, in order.
- The lead-up that's named is within `--keys` and `--depth`. It's fair and earns that verdict, and no shorter fair one does.
- No fair lead-up within those limits earns a worse verdict.
- A search that could have a window is refused for "no fair lead-up" just when it has none.

**The command** ends as it should (`main`):
- Once it has compared the cores, it exits with 0 or 1 only if all that it printed was written.
- A search is refused for having no window just when no sequence of the `--keys`, of any length, would leave one open in the new core after `--after`.
- If it refuses a search or a file of habits, it exits with 2 and no report.

**A picture** keeps these rules (src/picture.stet):
- Each line of a window is as wide as the window, with or without `--ascii`.
- The focus is marked in that window's own frame, or else a line that names it is chosen.
- The "no cells" line is chosen just when the focused window covers no cell, and the "no frame" line just when it has cells but is one cell wide or high.
- Without `--ascii`, a focused window that has any cells has `╗` or `█` at its top right. No window gets a star, or a line about one.
- A frame lists no tabs unless it's in one of the tab groups that were found, and that group's first window has the same top left corner.
- With `--ascii`, a picture has only ASCII characters.
- With `--ascii`, a focused window that has any cells has a star in one of them, and no other window does. If its frame is two cells wide, the "no room for a star" line is chosen instead.

**A screen passes its check** if and only if it keeps these rules (`Screen.checked`). Every screen that either core gives is checked as the program runs.
- Each open window is laid out once, even behind a tab, and no other is. The old core's open windows are taken from its own tree.
- If any are open, the visible ones cover the screen exactly, with no gaps or overlaps.
- If any are open, exactly one has focus. That one isn't behind a tab, though a crowded screen can leave it no cells.

Whatever C answers, a screen of the new core that passes has that core's own windows and focus (`Desktop.screen`).

## What's only tested

Nothing is proved about the C code, and the proofs of the new core's keys stop at its tree and its history. Tests cover the following.

**The cores:**
- Their screens pass the check, and nothing outside the new core's key presses panics.
- Each group's memory is worked out rightly from the new core's history, and its tree is passed to C for its rectangles.
- Groups divide their space evenly and show their last used tab, and two screens differ just when NOTES.md says. Both are compared with plain versions (src/plain.tests).
- From the same tree and memory, each key gives both cores the same tree and focus. That's tried for every sequence of up to 7 keys, and for longer random ones.

**The searches:**
- The assumption that their proofs rest on is true of these cores.
- The cores are copied, their keys pressed and their screens fetched faithfully (src/pair.stet).
- A search is refused for having no window just when the old core would have none either.
- `find` lists all the shortest differences, in order. It's compared with trying every sequence from an empty screen, and judging each by those plain versions.
- Of equally short lead-ups, a habit names the first in the order of `--keys`, whatever the other habits are. The verdicts are compared with pressing each habit alone after every lead-up.

**The pictures and reports:**
- A picture puts each window in its place, with the right number. Only the focused window gets a double frame or `█`.
- The tab groups are found in each core's tree, each begins where its first window does, and a frame lists the right tabs. They're compared with a plain layout of that core's tree.
- `--ascii` leaves the rest of a report as it was, and the rest is ASCII, apart from the names of habits.
- The reports are printed with their pictures and the lines under them, and exit codes 0 and 1 match what was found.

**The input:**
- The command line and the file of habits are read as described, and each letter is the right key.
- Byte-order marks change nothing, wherever they stand in a file of habits.

## Working on it

NOTES.md has the rules that a change must keep. Run `stet prove --thorough` for the proofs, and `stet test --thorough --scripts` for the tests.

- To follow a search, read src/walk.stet first. Then src/search.stet shows what `find` does with that walk, and src/audit.stet what `habits` does.
- To follow a drawing, read src/view.stet, src/picture.stet and src/report.stet.
- Each module's tests are beside it, and share their setting up in src/setup.tests. The tests of whole commands are in src/end_to_end, by subject.
- The spec functions and slow models, such as src/shape.stet and src/plain.tests, repeat the code's work on purpose. Keep them apart from the code that they check.
