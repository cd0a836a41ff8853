# Notes

## Open questions
- **Should the new core copy the old one where the old one breaks a rule?** It doesn't. The rule wins, and the command reports the difference. Everywhere else the old core's behavior is kept.
- **Which window was "last used" in a group, once that one has closed or moved out?** The most recently used of those that are in the group now, however deeply they're nested.
- **Does it count as a difference if windows that a small screen leaves no cells are in another order?** It does, if they share a corner, as it does for tabs. The report says that they have no cells.
- **Should focus be able to rest on a window that has no cells?** It can, as in the old core, so the picture then shows no focus. On the default screen, that's the top window of a column of ten. Skipping such windows would make the keys depend on the screen's size.
- **Should `find` refuse keys that can never open a window,** such as `--keys hjkl` or `--keys ''` with no `--after`? It doesn't. It compares the empty screen, says that nothing differs, and exits with 0.

## Rules that must always hold
1. The windows that I can see cover the screen exactly, with no gaps or overlaps.
2. Exactly one window has focus whenever any are open.
3. Moving focus into a group returns me to the window that I last used there, if it still exists.
4. No key loses or duplicates a window, and closing takes only the focused one.
5. My keys do what they always did, unless the old core had misremembered where I'd been.
6. A difference that I'm shown is real, and no shorter sequence of the same keys makes one.

## Other rules
- Two screens differ if focus, the order of windows that share a corner (as tabs do), or any window's rectangle or visibility does. That includes the rectangle of a window behind a tab. Trees or memories that differ unseen don't count until a key shows it.
- Differences of one length are listed in the order of `--keys`, which is `osvthjklHJKLx` by default. Sequences that leave both cores in the same state count once.
- `--after` is compared at its end and not along the way, and its keys don't count toward `--depth`. Spaces between keys are ignored.
- A group divides its space evenly, and its tab strip takes none. On a small screen a window can get no cells, and isn't drawn. A side is 1 to 65,535 cells, as a terminal's is.
- A frame lists as its tabs the windows that have cells and share its top left corner. So a tab that holds a split is named by one of its windows, and nested tab groups with the same corner make one list.
- The screen starts as an empty row, and only `o` does anything while it's empty. A new window takes the lowest free number.
- Splitting a window that's alone in its group changes that group's layout.
- Tabs run from left to right. Focus doesn't wrap around.
- A moved window swaps with a neighboring window. It enters a neighboring group at the near end, or from the side, after the member that was last used.
- With no neighbor in its group, a moved window steps out to the nearest enclosing group that runs that way, or else takes that whole edge of the screen. That makes the outermost group a row or a column, even if no other window is open.
- Closing focuses the last used window of the innermost group that has another.
- A move or a close cleans up the whole tree, so it also cancels a split that nothing has been opened in. Cleanup keeps the outermost group's layout, even with one window or none. But if all that it holds is another group, that one takes its place.
