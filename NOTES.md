# Notes

## Open questions
- **Should the new core copy the old one where the old one breaks a rule?** It doesn't. The rule wins, and the command reports the difference. Everywhere else the old core's behavior is kept.
- **Which window was "last used" in a group, once that one has closed or moved out?** The most recently used of those that are in the group now, however deeply they're nested.

## Rules that must always hold
1. The windows that I can see cover the screen exactly, with no gaps or overlaps.
2. Exactly one window has focus whenever any are open.
3. Moving focus into a group returns me to the window that I last used there, if it still exists.
4. No key loses or duplicates a window, and closing takes only the focused one.
5. My keys do what they always did, unless the old core had misremembered where I'd been.
6. A difference that I'm shown is real, and no shorter sequence of the same keys makes one.
