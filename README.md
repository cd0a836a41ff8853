# Same Keys, Same Windows

`samekeys` has two tiling layout cores, with nested splits and tab groups. The old one is in C. The new one keeps the old rectangle calculation, and replaces directional focus, moving, closing and the cleanup of empty groups. The command presses keys in both, finds the shortest sequences that leave windows or focus in different places, and draws them.

## Running it

It needs a C compiler to build, and the folder tmp/samekeys.foreign beside it to run.

    stet build -o tmp/samekeys
    tmp/samekeys find                         # the shortest differences, within 8 keys
    tmp/samekeys find --keys osvthjkl         # with only these keys, there are none
    tmp/samekeys find --after oovoto          # start from a layout of your own
    tmp/samekeys play oosoJk                  # draw the screen after each key

It exits with 0 if the cores agree, 1 if they differ, 2 for a wrong command line, and 3 if a core fails the checks below. `--depth N` searches further. A search that finds nothing takes several times as much time and memory for each key of depth: 1.5 million states take about 45 seconds and 450 MB.

    $ tmp/samekeys find --show 1 --width 18 --height 6
    Compared 1,068 states. The shortest difference takes 6 keys.

    Difference 1 of 6: o o s o J k
    The cores' hidden states part at key 5, J (move down):
      old: column(row(*1 2) *3), remembering 3 1 2
      new: column(row(1 *2) *3), remembering 3 2 1
    Before the last key:
      ┌───────┐┌───────┐
      │   1   ││   2   │
      └───────┘└───────┘
      ╔════════════════╗
      ║       3        ║
      ╚════════════════╝
    After key 6, k (focus up):
      old                   new
      ╔═══════╗┌───────┐    ┌───────┐╔═══════╗
      ║   1   ║│   2   │    │   1   │║   2   ║
      ╚═══════╝└───────┘    └───────┘╚═══════╝
      ┌────────────────┐    ┌────────────────┐
      │       3        │    │       3        │
      └────────────────┘    └────────────────┘
      Focus used to be on window 1, and now it's on window 2.
      old: column(*row(*1 2) 3), remembering 1 2 3
      new: column(*row(1 *2) 3), remembering 2 1 3

A double frame has focus, and tabs are listed in a frame's top edge, as in `1 [2] 3`. In a tree, a star marks the member that its group would return to. "Remembering" lists the windows, taking each group's members from the most recent to the least.

| Keys | What they do |
|-|-|
| `o` `x` | Open a window after the focused one, or close that one |
| `s` `v` `t` | Split the focused window, so that the next opens beside it, below it or as a tab |
| `h` `j` `k` `l` | Focus left, down, up or right |
| `H` `J` `K` `L` | Move the focused window that way |

## Why the cores differ

The old core (legacy/) keeps a hidden list of recent members in each group. It has two faults, which were written in on purpose. When cleanup dissolves a group, its last member counts as the least recently used. And a group stays recent on account of a window that has left it. The new core (src/desktop.stet and src/tree.stet) keeps one history of windows, and has neither.

## What's proved, checked and tested

**Proved** of the new core, for every key press that finishes:
- Each open window is in the tree exactly once. Only `o` adds one, and only `x` removes one, which is the focused one.
- Exactly one open window has focus whenever any are open.
- Moving focus into a group lands on its latest window in the history, and leaves the tree alone. Finding the group in that direction is only tested, and so is that the history matches the focus that was shown.
- After a move or a close, every group but the outermost has at least two members.

**Checked on every screen** that either core gives, since nothing is proved about C: its visible windows cover it exactly, with no gaps or overlaps, and exactly one has focus, unless it has no windows. It's proved that no screen that breaks those rules passes the check.

**Only tested:**
- Those checks pass, every open window gets a rectangle, and nothing panics.
- From the same tree and memory, each key gives both cores the same tree and focus. That's tried for every sequence of up to 7 keys, and for longer random ones.
- The search finds the same shortest differences as trying every sequence does.
- That each key runs the right command, and the pictures, the reports and the command line.
