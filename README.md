# Same Keys, Same Windows

`samekeys` has two tiling layout cores, with nested splits and tab groups. The old one is in C. The new one keeps the old rectangle calculation, and replaces directional focus, moving, closing and the cleanup of empty groups. The command presses keys in both, finds the shortest sequences that leave windows or focus in different places, and draws them.

## Running it

It needs a C compiler to build, and the folder tmp/samekeys.foreign beside it to run.

    stet build -o tmp/samekeys
    tmp/samekeys find                         # the shortest differences, within 8 keys
    tmp/samekeys find --keys osvthjkl         # with only these keys, there are none
    tmp/samekeys find --after oovoto          # start from a layout of your own
    tmp/samekeys habits mine.txt              # a verdict on each of your habits
    tmp/samekeys play oosoJk                  # draw the screen after each key
    tmp/samekeys find --ascii                 # pictures that you can paste anywhere

It exits with 0 if the cores agree, 1 if they differ, 2 for a wrong command line or file of habits, a search that could never have a window or has no fair lead-up, or a missing samekeys.foreign, 3 if a core fails the checks below, and 101 if one crashes or the report can't be written. `--depth N` searches further. A search that finds nothing takes several times as much time and memory for each key of depth: 1.5 million states take about 45 seconds and 450 MB.

    $ tmp/samekeys find --show 1 --width 18 --height 6
    Compared 1,068 states. The shortest difference takes 6 keys.

    Difference 1 of 6: o o s o J k
    The cores' hidden states part at key 5, J (move down):
      old: column(row(*1 2) *3), remembering 3 1 2
      new: column(row(1 *2) *3), remembering 3 2 1
    Before the last key:
      ┌───────┐┌───────┐
      │   1   ││   2   │
      └───────┘└───────┘
      ╔════════════════╗
      ║       3        ║
      ╚════════════════╝
    After key 6, k (focus up):
      old                   new
      ╔═══════╗┌───────┐    ┌───────┐╔═══════╗
      ║   1   ║│   2   │    │   1   │║   2   ║
      ╚═══════╝└───────┘    └───────┘╚═══════╝
      ┌────────────────┐    ┌────────────────┐
      │       3        │    │       3        │
      └────────────────┘    └────────────────┘
      Focus used to be on window 1, and now it's on window 2.
      old: column(*row(*1 2) 3), remembering 1 2 3
      new: column(*row(1 *2) 3), remembering 2 1 3

A double frame has focus, and a frame at the top left corner of a tab group lists the tabs in its top edge, as in `1 [2] 3`. A window that's too thin for a frame has `█` around its number if it has focus, or in place of a number that would fill it. That could be taken for a neighbor's mark, so whenever the focused window is one cell wide or high, a line under the picture says "Window 7 has focus, but no frame." If it has no cells at all, the line is "Window 1 has focus, but no cells." In a tree, a star marks the member that its group would return to. "Remembering" lists the windows, taking each group's members from the most recent to the least.

| Keys | What they do |
|-|-|
| `o` `x` | Open a window after the focused one, or close that one |
| `s` `v` `t` | Split the focused window, so that the next opens beside it, below it or as a tab |
| `h` `j` `k` `l` | Focus left, down, up or right |
| `H` `J` `K` `L` | Move the focused window that way |

## Pictures in ASCII

`find`, `habits` and `play` all take `--ascii`, wherever `--width` may go. The report then has only ASCII characters, apart from the names of your habits, so it survives mail, bug trackers and serial consoles. Each picture keeps its size and each window its place, and no verdict, count, sequence of keys, tree or exit code changes.

    +-------++-------+
    |       ||   2   |
    |       |+-------+
    |   1   |+-------+
    |       ||  *3   |
    +-------++-------+

The focused window has a star before its number, or just the star if both won't fit. A frame that's two cells wide has room for neither, so a line under the picture says "Window 3 has focus, but no room for a star." A window that's too thin for a frame is filled with `:`, and gets the "no frame" line if it has focus. An empty screen is filled with `.`. Tabs are listed as usual, with no star.

## Checking your habits

`habits FILE` gives a verdict on each short run of keys that you press in any layout. It takes `find`'s options, with the same defaults. The file has a name, a colon and some keys on each line. Blank lines are skipped, as are those that begin with `#`. The file is read as if every byte-order mark (U+FEFF) had been taken out, and its lines keep their numbers.

    $ cat mine.txt
    push down: J k
    close: x
    glance: hl
    $ tmp/samekeys habits mine.txt --depth 6 --show 0
    push down: differs after o o s o
    close: parts unseen after o o o s h o
    glance: same within 6 keys

A lead-up is any `--after`, followed by up to `--depth` of the `--keys`. It's fair if it ends with the same tree and memory in both cores. Each habit is pressed after every fair lead-up, and gets the first of these verdicts that applies, with the shortest lead-up that earns it:

- **differs:** it leaves different screens.
- **parts unseen:** it leaves different trees or memories, which a later key may show.
- **same:** it does neither.

The first `--show` habits that differ are then drawn as `find` would draw them. The command exits with 1 if any differs, and with 0 if they only part unseen or stay the same. It prints nothing and exits with 2 if the file can't be read, has no habits or has a bad line (which it names), if `find` would refuse the options, or if no lead-up is fair. Twenty short habits at the default depth take about 9 seconds, or less if some of them differ.

## Why the cores differ

The old core (legacy/) keeps a hidden list of recent members in each group. It has two faults, which were written in on purpose. When cleanup dissolves a group, its last member counts as the least recently used. And a group stays recent on account of a window that has left it. The new core (src/desktop.stet and src/tree.stet) keeps one history of windows, and has neither.

## What's proved, checked and tested

**Proved of every key press** in the new core. The claims are on `Desktop.press`, in the terms of src/rules.stet.
- Each open window is in the tree exactly once. `o` opens exactly one, with the lowest free number, and focuses it. `x` closes the focused one. No other key adds or removes any.
- Exactly one open window has focus whenever any are open. It's last in the history, where the others keep their order.
- A focus key goes to the neighbor that way, in the innermost group that has one, and lands on the window that was last used there. With no neighbor it does nothing, and it never changes the tree.
- Closing focuses the last used window of the innermost group that has another.
- Opening, splitting, moving and closing leave the tree that a plain model of NOTES.md's rules gives (src/shape.stet), and never change the order of the other windows.
- Only the outermost group is ever empty. After a move or a close, every other has at least two members.
- The press finishes without a panic, unless stack or memory runs out.

These proofs stop at the tree and the history. Working out each group's memory from the history, and passing the tree to C for its rectangles, are only tested.

**Proved of `find`'s search,** if it finishes (`Search.run`):
- Each difference that it finds is within `--keys` and `--depth`. It pressed those keys, and got different screens.
- If any sequence within those limits makes the screens differ, it finds a difference. All that it finds are as short as can be.

**Proved of the verdicts on habits,** if their search finishes (`audit.judge`, in the terms of src/truth.stet):
- Each habit gets one verdict, in order.
- The lead-up that's named is within `--keys` and `--depth`. It's fair and earns that verdict, and no shorter fair one does.
- No fair lead-up within those limits earns a worse verdict.
- A search that could have a window is refused for "no fair lead-up" just when it has none.

Both searches skip a state of the cores that they've seen before. So their proofs assume that two sequences which reach the same state look the same, and behave alike from then on. That's only tested, since nothing is proved about C. So is the code that copies the cores, presses their keys and fetches their screens (src/pair.stet).

**Proved of the command:**
- Once it has compared the cores, it exits with 0 or 1 only if all that it printed was written.
- A search is refused for having no window just when no sequence of the `--keys`, of any length, would leave one open after `--after`. That counts the new core's windows. That the old core agrees is only tested.
- If it refuses a search or a file of habits, it exits with 2 and no report.

**Proved of a picture** (`Screen.unseen_focus` and src/picture.stet):
- Each line of a window is as wide as the window, with or without `--ascii`.
- The focus is marked in that window's own frame, or else a line that names it is chosen.
- The "no cells" line is chosen just when the focused window covers no cell, and the "no frame" line just when it has cells but is one cell wide or high.
- Without `--ascii`, a focused window that has any cells has `╗` or `█` at its top right. No window gets a star, or a line about one.
- A frame lists no tabs unless it's in one of the tab groups that were found, and that group's first window has the same top left corner. Finding the groups in each core's tree is only tested, and so is that a group begins where its first window does.
- With `--ascii`, a picture has only ASCII characters.
- With `--ascii`, a focused window that has any cells has a star in one of them, and no other window does. If its frame is two cells wide, the "no room for a star" line is chosen instead.

**Checked on every screen** that either core gives: each open window is laid out once, even behind a tab, and no other is. If any are open, the visible ones cover the screen exactly, with no gaps or overlaps, and exactly one window has focus. That one isn't behind a tab, though a crowded screen can leave it no cells. It's proved that a screen passes the check if and only if it keeps those rules, and that the new core's screens have its own windows and focus. The old core's open windows are taken from its own tree.

**Only tested:**
- Those checks pass, and nothing outside the new core's key presses panics.
- Groups divide their space evenly and show their last used tab, and two screens differ just when NOTES.md says. Both are compared with plain versions (src/plain.tests).
- From the same tree and memory, each key gives both cores the same tree and focus. That's tried for every sequence of up to 7 keys, and for longer random ones.
- The search lists all the shortest differences, in order. It's compared with trying every sequence from an empty screen, and judging each by those plain versions.
- Of equally short lead-ups, a habit names the first in the order of `--keys`, whatever the other habits are. The verdicts are compared with pressing each habit alone after every lead-up.
- A picture puts each window in its place, with the right number and tabs. The tabs are compared with a plain layout of that core's tree. Only the focused window gets a double frame or `█`.
- `--ascii` leaves the rest of a report as it was, and the rest is ASCII, apart from the names of habits.
- Reading the command line and the file of habits, and which letter is which key.
- Byte-order marks change nothing, wherever they stand in a file of habits.
- Printing the reports, with their pictures and the lines under them, and that exit codes 0 and 1 match what was found.
