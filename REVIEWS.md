# Reviews

## 2027-01-08, at bdcc33c

### Bug: with `--ascii`, the star can stand before another window's number

At the default size, `samekeys play ooosooosooh --ascii` ends with:

    +----------++----------++-++-++-+:::
    |          ||          || || || |:::
    |          ||          || || || |:::
    |          ||          || || || |:::
    |    1     ||    2     ||3||4||5|6*8
    |          ||          || || || |:::
    |          ||          || || || |:::
    |          ||          || || || |:::
    +----------++----------++-++-++-+:::
    row(1 2 *row(3 4 5 *row(6 *7 8)))

**Right answer:** window 7 has focus, so the picture must show that, or a line under it must say so (NOTES.md, rule 8). The ticket says that the focused window has a star before its number, so `*8` means window 8.

**What it did:** the picture reads `*8`, and no line names window 7. NOTES.md allows a star alone, but here that points to the wrong window. The tree and the exit code are right, and so is the picture without `--ascii`.

A reader can't always work it out from the picture. With `--ascii --width 3 --height 1`, `play ooh` (focus on 1) and `play oohx` (focus on 2) both end in the same one, `*2:`.

### For the owner to decide

- **Should `habits --after` warn of a long search, or use a smaller depth?** With the one habit `a: hl`, the default depth takes 0.8 seconds and 13 MB from an empty screen. With `--after oovoto`, README.md's own layout of four windows, it takes 138 seconds and 1.5 GB, and prints nothing until the end. `--depth 6` takes 4 seconds. README.md's "about 9 seconds" for twenty habits doesn't say that it's for an empty screen.
- **Should `--depth 0` be refused on an empty screen?** `find --depth 0` says "Nothing differs within 0 keys", and `habits --depth 0` calls `J k` "same within 0 keys". Both exit with 0 without ever having had a window. NOTES.md allows it, but it's the empty assurance that rule 7 guards against.

### What I tried, with no other bug found

- A separate model in Python of both cores, both searches and the pictures agreed on 2,000 random runs each of `play`, `find` and `habits`. They covered both styles, screens up to 80 x 24 with many tiny ones, up to 100 keys, and repeated and shuffled `--keys`. I compared trees, pictures, the lines on focus, counts of states, the order of differences, verdicts, lead-ups and exit codes.
- Files of habits with CRLF, a byte-order mark, Unicode spaces, control characters, repeated names, stray `#` and `:`, and bad UTF-8. Also an empty file, a folder, links, pipes, and the command's own report as its input.
- Options out of range or given twice, a full disk, a closed output, a missing foreign folder, and running the program through a link.
- Large inputs: 10,000 habits, a habit of 100 keys, 1.5 million states, and `play` with 1,000 windows or 600 nested groups (3 seconds or less). A single state with 5,000 windows or 3,000 nested groups takes over a minute, but no user would have one.
