# Notes

## Open questions
None.

## Rules that must always hold
1. The windows that I can see cover the screen exactly, with no gaps or overlaps.
2. Exactly one window has focus whenever any are open.
3. Moving focus into a group returns me to the window that I last used there, if it still exists. That's the most recently used of those that are in it now, however deeply they're nested.
4. No key loses or duplicates a window, and closing takes only the focused one.
5. My keys do what they always did, unless the old core had misremembered where I'd been. Where the old core breaks a rule, the new one follows the rule, and the command reports the difference.
6. A difference that I'm shown is real, and no shorter sequence of the same keys makes one.
7. I'm never told that nothing differs for a start and keys that could never put a window on the screen.
8. Whenever a window is open, the focus is marked in that window's own frame, or else a line names it. That line is directly under the picture, before any other sentence and in place of none. Two pictures side by side get one for each core that needs it, the old one first.
9. A habit's verdict is true, and its line doesn't depend on what else is in the file. The lead-up that's named is fair and really has that result, and no shorter one does. No habit gets a milder verdict than a fair lead-up within the depth would give it.
10. With `--ascii`, a report has only ASCII characters, apart from the names of my habits. The option changes no picture's size, window's place, verdict, count, sequence of keys, tree or exit code. Nothing that it draws or says appears in a report without it.
11. A frame never lists tabs unless a tab group really begins at its top left corner.
12. Adding byte-order marks to a file of habits, or taking them out, changes no report or exit code.

## Other rules

### Keys and layout
- The screen starts as an empty row, and only `o` does anything while it's empty.
- A group divides its space evenly, and its tab strip takes none. On a small screen a window can get no cells, and isn't drawn. Focus can still rest on it, since the keys mustn't depend on the screen's size.
- Splitting a window that's alone in its group changes that group's layout.
- Tabs run from left to right. Focus doesn't wrap around.
- A moved window swaps with a neighboring window. It enters a neighboring group at the near end, or from the side, after the member that was last used.
- With no neighbor in its group, a moved window steps out to the nearest enclosing group that runs that way, or else takes that whole edge of the screen. That makes the outermost group a row or a column, even if no other window is open.
- A move or a close cleans up the whole tree, so it also cancels a split that nothing has been opened in. Cleanup keeps the outermost group's layout, even with one window or none. But if all that it holds is another group, that one takes its place.

### Differences
- Two screens differ if focus, the order of windows that share a corner (as tabs do), or any window's rectangle or visibility does. That includes the rectangle of a window behind a tab, and the order of windows with no cells that share a corner, which the report says have no cells. Tab strips alone don't count, and nor do trees or memories that differ unseen, until a key shows it.
- Differences of one length are listed in the order of `--keys`, and sequences that leave both cores in the same state count once. Of the shortest lead-ups that earn a habit's verdict, the first in that order is named.
- `--after`, a lead-up and a habit are each compared only at their end. So a lead-up can be fair even if the cores parted on the way.
- `--keys` and `--depth` limit neither the keys of `--after` nor a habit's own.

### Pictures
- A frame lists as its tabs the windows that have cells and share its top left corner, but leaves one out if the innermost group that holds them both begins elsewhere. With no other left, it has no strip, and the short form, as in `2/3`, counts only those that are listed. So a tab that holds a split is named by one of its windows, and nested tab groups with the same corner make one list.
- Each core's picture takes its tabs from its own tree, and one picture that stands for both takes the new core's.
- A frame stays whole even if it has no room for a number or a star. One that's only too small for its number gets no line about focus, and nor does an empty screen.

### Input
- Spaces between keys are ignored. A side of the screen is 1 to 65,535 cells, as a terminal's is.
- `find` refuses a search if `--keys` has no `o` and no window is open at the end of any `--after`, whatever `--depth` and `--show` are. It prints nothing, and says on standard error how to get a window. Every other search runs, even at `--depth 0`.
- `habits` refuses, in this order: a command line that can't be parsed, such as `--keys q`, a file that can't be read or has no habits, the first bad line, a search that `find` would refuse even if a habit opens a window, and a search with no fair lead-up.
- A file of habits that isn't UTF-8 can't be read. Any Unicode white space counts as a space. Names are compared exactly, so `Close` and `close` are two habits. A `#` only begins a comment at the start of a line.
