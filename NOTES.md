# Notes

## Open questions
None.

## Rules that must always hold
1. The windows that I can see cover the screen exactly, with no gaps or overlaps.
2. Exactly one window has focus whenever any are open.
3. Moving focus into a group returns me to the window that I last used there, if it still exists.
4. No key loses or duplicates a window, and closing takes only the focused one.
5. My keys do what they always did, unless the old core had misremembered where I'd been.
6. A difference that I'm shown is real, and no shorter sequence of the same keys makes one.
7. I'm never told that nothing differs for a start and keys that could never put a window on the screen.
8. Whenever a window is open, the focus is marked in that window's own frame, or a line under the picture names it.
9. A habit's verdict is true: the lead-up that's named is fair and really has that result, and no shorter one does. No habit gets a milder verdict than a fair lead-up within the depth would give it.
10. A habit's line doesn't depend on what else is in the file.
11. With `--ascii`, a report has only ASCII characters, apart from the names of my habits.
12. A picture is the same size with and without `--ascii`, and each window is in the same place. The option changes no verdict, count, sequence of keys, tree or exit code.
13. Nothing that `--ascii` draws or says appears in a report without it.
14. A frame never lists tabs unless a tab group really begins at its top left corner.
15. Adding byte-order marks to a file of habits, or taking them out, changes no report or exit code.

## Other rules
- Where the old core breaks a rule, the new one follows the rule, and the command reports the difference. Everywhere else the old core's behavior is kept.
- A group's "last used" window is the most recently used of those that are in it now, however deeply they're nested.
- Two screens differ if focus, the order of windows that share a corner (as tabs do), or any window's rectangle or visibility does. That includes the rectangle of a window behind a tab, and the order of windows with no cells that share a corner, which the report says have no cells. Trees or memories that differ unseen don't count until a key shows it.
- Differences of one length are listed in the order of `--keys`, which is `osvthjklHJKLx` by default. Sequences that leave both cores in the same state count once.
- `--after` is compared at its end and not along the way, and its keys don't count toward `--depth`. Spaces between keys are ignored.
- `find` refuses a search if `--keys` has no `o` and no window is open at the end of any `--after`, whatever `--depth` and `--show` are. It prints nothing, says on standard error how to get a window, and exits with 2. Every other search runs, even at `--depth 0`.
- `habits` presses each habit after every fair lead-up, and compares only at its end. A lead-up is fair if it ends with the same tree and memory in both cores, even if they parted on the way. `--keys` and `--depth` don't limit a habit's own keys. Of the shortest lead-ups that earn a verdict, the first in the order of `--keys` is named.
- `habits` refuses, in this order: a file that can't be read or has no habits, the first bad line, a search that `find` would refuse even if a habit opens a window, and a search with no fair lead-up. A command line that can't be parsed, such as `--keys q`, is refused before the file is read.
- A file of habits that isn't UTF-8 can't be read. Any Unicode white space counts as a space. Names are compared exactly, so `Close` and `close` are two habits. A `#` only begins a comment at the start of a line.
- Without `--ascii`, a focused window whose number would fill all of its cells is drawn wholly in `█`, without its number.
- With `--ascii`, a focused window that has no room for both its star and its number gets the star alone. A frame that's two cells wide has room for neither, and stays whole. To keep rule 8, a line then says "Window 2 has focus, but no room for a star.", placed like the one for a window with no cells.
- A group divides its space evenly, and its tab strip takes none. On a small screen a window can get no cells, and isn't drawn. A side is 1 to 65,535 cells, as a terminal's is.
- Focus can rest on a window with no cells, since the keys mustn't depend on the screen's size. A line directly under the picture then names that window, before any other sentence and in place of none. Two pictures side by side get a line for each core that it's true of, the old one first. An empty screen gets none.
- A focused window that has cells but is one cell wide or high gets the line "Window 7 has focus, but no frame.", with or without `--ascii`, placed like the one for a window with no cells. A frame that's only too small for its number gets no line.
- A frame lists as its tabs the windows that have cells and share its top left corner, but leaves one out if the innermost group that holds them both begins elsewhere. With no other left, it has no strip, and the short form, as in `2/3`, counts only those that are listed. So a tab that holds a split is named by one of its windows, and nested tab groups with the same corner make one list.
- Each core's picture takes its tabs from its own tree, and one picture that stands for both takes the new core's. Strips alone never make two screens differ.
- The screen starts as an empty row, and only `o` does anything while it's empty. A new window takes the lowest free number.
- Splitting a window that's alone in its group changes that group's layout.
- Tabs run from left to right. Focus doesn't wrap around.
- A moved window swaps with a neighboring window. It enters a neighboring group at the near end, or from the side, after the member that was last used.
- With no neighbor in its group, a moved window steps out to the nearest enclosing group that runs that way, or else takes that whole edge of the screen. That makes the outermost group a row or a column, even if no other window is open.
- Closing focuses the last used window of the innermost group that has another.
- A move or a close cleans up the whole tree, so it also cancels a split that nothing has been opened in. Cleanup keeps the outermost group's layout, even with one window or none. But if all that it holds is another group, that one takes its place.
