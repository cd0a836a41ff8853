# Reviews

## 2027-01-08, at bdcc33c

### Bug: with `--ascii`, the star can stand before another window's number

At the default size, `samekeys play ooosooosooh --ascii` ends with:

    +----------++----------++-++-++-+:::
    |          ||          || || || |:::
    |          ||          || || || |:::
    |          ||          || || || |:::
    |    1     ||    2     ||3||4||5|6*8
    |          ||          || || || |:::
    |          ||          || || || |:::
    |          ||          || || || |:::
    +----------++----------++-++-++-+:::
    row(1 2 *row(3 4 5 *row(6 *7 8)))

**Right answer:** window 7 has focus, so the picture must show that, or a line under it must say so (NOTES.md, rule 8). The ticket says that the focused window has a star before its number, so `*8` means window 8.

**What it did:** the picture reads `*8`, and no line names window 7. NOTES.md allows a star alone, but here that points to the wrong window. The tree and the exit code are right, and so is the picture without `--ascii`.

A reader can't always work it out from the picture. With `--ascii --width 3 --height 1`, `play ooh` (focus on 1) and `play oohx` (focus on 2) both end in the same one, `*2:`.

### For the owner to decide

- **Should `habits --after` warn of a long search, or use a smaller depth?** With the one habit `a: hl`, the default depth takes 0.8 seconds and 13 MB from an empty screen. With `--after oovoto`, README.md's own layout of four windows, it takes 138 seconds and 1.5 GB, and prints nothing until the end. `--depth 6` takes 4 seconds. README.md's "about 9 seconds" for twenty habits doesn't say that it's for an empty screen.
- **Should `--depth 0` be refused on an empty screen?** `find --depth 0` says "Nothing differs within 0 keys", and `habits --depth 0` calls `J k` "same within 0 keys". Both exit with 0 without ever having had a window. NOTES.md allows it, but it's the empty assurance that rule 7 guards against.

### What I tried, with no other bug found

- A separate model in Python of both cores, both searches and the pictures agreed on 2,000 random runs each of `play`, `find` and `habits`. They covered both styles, screens up to 80 x 24 with many tiny ones, up to 100 keys, and repeated and shuffled `--keys`. I compared trees, pictures, the lines on focus, counts of states, the order of differences, verdicts, lead-ups and exit codes.
- Files of habits with CRLF, a byte-order mark, Unicode spaces, control characters, repeated names, stray `#` and `:`, and bad UTF-8. Also an empty file, a folder, links, pipes, and the command's own report as its input.
- Options out of range or given twice, a full disk, a closed output, a missing foreign folder, and running the program through a link.
- Large inputs: 10,000 habits, a habit of 100 keys, 1.5 million states, and `play` with 1,000 windows or 600 nested groups (3 seconds or less). A single state with 5,000 windows or 3,000 nested groups takes over a minute, but no user would have one.

## 2027-01-08, a second review, at 7b15417

The code hasn't changed since the review above. Both of these bugs are minor.

### Bug: with `--ascii`, a starred number can run into the next one, and name another window

This is akin to the bug above, but here the window has room for both its star and its number. At the default size, `samekeys play ovooookkkksoooooooooooooohhhhhhhhhhhhhh --ascii` ends with a picture whose top line is:

    *16::7:8::9:101112:1314:151617:1819:

**Right answer:** window 1 has focus, as the tree says: `column(*row(*1 6 7 …`. The picture must show that, or a line under it must say so (NOTES.md, rule 8).

**What it did:** the picture reads `*16`, window 16 is open in the same row, and no line names window 1. Likewise, `play oooooooooooohhhhhhhhhhh --ascii --width 24 --height 1` reads `*12` with focus on window 1. The trees and exit codes are right.

### Bug: in two files of habits that are joined, a comment can be judged as a habit

Both files begin with a byte-order mark, as some Windows editors save them:

    printf '\357\273\277glance: hl\r\n' > a.txt
    printf '\357\273\277# push down: J k\r\nopen: o\r\n' > b.txt
    cat a.txt b.txt > both.txt
    samekeys habits both.txt --show 0

**Right answer:** `glance` and `open` are the same, and it exits with 0, as it does for each file alone. NOTES.md says that a byte-order mark is ignored, and README.md that lines which begin with `#` are skipped.

**What it did:** it also printed `# push down: differs after o o s o`, with the invisible mark before it, and exited with 1. A comment with no colon in that place is refused as a bad line. If NOTES.md means only a mark at the very start of the file, then this is no bug, and it should say so.

### For the owner to decide

- **Should windows be listed as each other's tabs just because they line up?** `play otosohhso` has one tab group, `tabs(*row(1 *4) row(*2 3))`, but draws two strips, `[1] 2` and `[4] 3`. From window 4, `l` looks as if it'll go to 3. It goes to 2, on the other side of the screen. NOTES.md allows these strips.
- **Should a line name a focused window whose number gives way to `█`?** That can seem to mark a neighbor too, so misread focus isn't only a matter of `--ascii`. With `--width 2 --height 1`, `play o` (focus on 1) and `play oo` (focus on 2) both end in `1█`. The ticket for habits asked for that drawing.

### What I tried, with no other bug found

- The sentences under the pictures. In 3,000 random runs of `play`, I worked out the rectangles from the printed trees, and checked the sentences on focus and places under 4,059 differences. For the 400 runs that ended in a difference, `find --after` drew the same ending and named the right key for the parting. Wherever the trees or memories differed, a screen of 200 x 60 would have given the same verdict.
- Whether the screen's size changes a habit's verdict: all 182 habits of one or two keys at `--depth 6`, on four screens from 1 x 1 to 1,920 x 1,080.
- Whether a reused number can hide that the cores closed different windows: 94,297 habits that begin `J k x` and then open a window, after `ooso`. All were reported as differing.
- Deep searches with few keys, up to `--depth 1000000000` for one that runs out of states. Each took under 3 seconds.
- Killing the C core's process during a search (exit code 101), suspending it for 35 seconds, and signaling the command. Replacing the file of habits or removing the program during a run, twelve runs at once, one processor, and an empty environment.
- Odd file names, such as `-x`, `find` and one that isn't UTF-8, and keys pasted from a report without quotes.
- The old core alone, under the address and undefined-behavior sanitizers, for 4 million random keys.
