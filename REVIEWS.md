# Reviews

## 2027-01-08, at 498f972
One minor bug, which refuses a drill. I found no direction, warning or reprint list that breaks the rules.

### What I tried
- 4,000 random drills with ranks, holds, mirrored pairs and sets that are sat out, each with a random revision, on all three fields at six fractions. A separate reader checked the printed words, holds, pairs, counts, step sizes, shared spots in a set, and both `--since` commands. The other commands were only run on these, to look for a crash.
- 4,000 sets of up to 500 marchers in turned blocks, spokes and linked ranks, for time. The slowest took 0.1 s. A 100-set show of them takes about 1 s, and one with all 500 on one spot up to 6 s.
- Odd files: a byte order mark, other line endings and encodings, repeated and unknown columns, stray quotes, short rows, the same drill twice, odd numbers and names, and the largest positions at the finest fraction.
- A PRINTED that's missing, empty, a folder or not text, the program piped into itself, and a full disk.

### Bug
**1. A name with an invisible text-direction mark is refused (minor).** Such marks can come with a name that's pasted from a roster or a contact list.

    printf 'set,performer,x,y\n1,Ann,0,8\n2,Ann\342\200\216,4,8\n' > drill.csv
    tmp/main sheets drill.csv

- Right answer: one sheet for Ann, with sets 1 and 2. NOTES.md says that names that differ only in invisible characters are one name, "in the drill and after `--performer`". The same mark, U+200E, is accepted after `--performer`, and U+200B is accepted in the drill.
- What it did: exit 2, with `performer: must be one line of text, and not blank, on line 3`, of a cell that looks like "Ann". U+200F, U+061C, U+202A, U+202C and U+2066 do the same.

### For the owner to decide
I ran each of these, and each exits with 0 and no warning. All but 3 are in README.md or NOTES.md already. Rows are `set,performer,x,y`, and then `counts` where there's a fifth cell.

1. **A forgotten row at the end puts other people's sheets out of order.** Take `1,A,0,8,` `3,A,16,8,8` `1,C,0,24,` `2,C,8,24,8` `3,C,16,24,` and add `2,A,8,8,`. C's sheet now runs 1, 3, 2, with "4 to 5" for a move that's 8 to 5. Should that get a warning?
2. **Where the rows leave the order open, the counts can be wrong.** With `1,A,0,8,` `3,A,16,8,8` `1,B,0,16,` `2,B,8,16,8`, the show runs 1, 3, 2. So A gets 8 counts to reach set 3 and B gets 16 to reach set 2, where the director would mean the reverse. Should that get a warning too?
3. **A mistyped `rank` or `counts` heading is ignored.** That includes `ranks`, `count`, and either name followed by a no-break space, which looks right. A rank at x = 1.4, 3.5 and 5.6 is then sent to 1, 4 and 6 at whole steps, in place of 1, 3 and 5, and `distortion` lists no uneven rank. Should unknown columns be named?
4. **`--since` trusts that the field and fraction are those that were printed.** Print x = 1.4 with `--fraction 1`, move it to 1.6, and forget the option. Nobody is listed, though the sheet says 1 step and a new one says 1.5. Should sheets show their field and fraction?
5. **Collisions are only looked for in a set and halfway to one.** With `1,A,-8,8,` `1,B,0,16,` `2,B,0,8,8` `3,A,8,8,8` `3,B,0,0,`, A sits out set 2 and walks through B on count 8. `--halfway` says nothing. Nor does it for two who meet a quarter of the way along a move.
6. **Someone who stands still through a set that they sit out can be told to move.** A rank sends x = 5.6 to 5 at whole steps. After a missed set, the same position is sent to 6, at "128 to 5" in place of "Hold".
7. **`--since` doesn't list a halfway line that comes or goes.** Remove a set that A sits out, and keep A's counts the same. A's new `--halfway` sheet gains a line, but A isn't listed.
8. **`--since` lists marchers who weren't edited,** which is the open question in NOTES.md. Moving the last of the rank in 3 to x = 9 also lists the middle one, whose spot goes from 3 to 4. I'd keep this, since their printed sheet is out of date.

## 2027-01-08, second review, at f5e5c57
One more minor bug, which also refuses a drill. Bug 1 above is still there. I found no wrong figure, warning or list.

### What I tried
- What the first review only ran for crashes. For 3,000 random drills on all three fields at seven fractions, a separate model worked out every cell of `compare`, `distortion`, `reprints` and `strides`, who `sheets --reprints` picks, the halfway lines, and the warnings with their order and exit code. It had its own version of the older module's words. All agreed.
- In the same drills, which ranks come out even on each axis, against a full search with holds, mirrored pairs and the priorities in NOTES.md. All agreed.
- Other shapes of show, for time, with each command: 20,000 sets, 50,000 performers, and 1,000 performers in 200 sets. Also 500 blocks of up to 2,025 marchers with rows, files, diagonals and holders, and 1,500 sets of ranks that share depths. The slowest took 3.4 s.
- Odd, empty and repeated options, drills through pipes and links, the program through a link or without main.foreign, and closed standard streams.
- Cells that look blank, wide characters, the lines that errors name, and slips in the names of sets, performers and ranks.

### Bug
**2. A `rank` cell that holds only a no-break space is refused (minor).** Empty cells in a table that's pasted from a web page often have one.

    printf 'set,performer,x,y,rank\n1,A,0,8,\302\240\n' > drill.csv
    tmp/main sheets drill.csv

- Right answer: A's sheet, with A in no rank. A rank is optional, and NOTES.md says that the kind of space in a name makes no difference. A cell with a plain space is accepted, and so is `r;` followed by a no-break space.
- What it did: exit 2, with `rank: must be one line of text, and not blank, on line 2`, though a rank may be blank and the cell looks empty. U+200B does the same. A no-break space in a `counts` cell is refused too, with "must be a whole number".

### For the owner to decide
These follow on from the eight above. I ran each, and each exits with 0 and no warning. Rows are `set,performer,x,y`, and then `counts` where there's a fifth cell.

9. **A slip in a name makes another performer or set.** With `1,T1,0,8,` `2,t1,16,8,8` `3,T1,0,8,8`, T1 is told to hold for 16 counts, and `strides` misses two moves of 4 to 5. With `2,A,0,8` `02,B,0,8`, two marchers on one spot aren't reported, nor are they with sets `1a` and `1A`. Should names that differ only in case or leading zeros get a warning?
10. **Marchers who are inches apart aren't reported if they get neighboring marks.** `1,A,0.12,8` `1,B,0.13,8` are a quarter of an inch apart in the drill, and under 6 inches on the sheets. With `1,A,-8,8,` `1,B,0.25,0,` `2,A,8,8,8` `2,B,0,16,`, they're 3 inches apart halfway, and `--halfway` says nothing. Should there be a least distance, whatever the fraction?
11. **A slip in a `rank` cell leaves the rank uneven, and `distortion` shows nothing.** At whole steps, x = 1.4, 3.5 and 5.6 with the ranks `Row 1`, `row 1` and `row 1` go to 1, 4 and 6, with "0 of 2" ranks made uneven. It shows nothing either with a comma for the semicolon, as in `"row 1, file 3"`, or with the rank on its first row alone, as counts may be. Should ranks of one or two be named?
12. **Sorting the file by set as text reorders the show.** `1,A,0,8,` `10,A,24,8,8` `2,A,8,8,8` prints sets 1, 10 and 2, with step sizes to match. Should numbered sets that are out of order get a warning?
13. **Someone who stands still far away can cost a rank its evenness.** Two people hold in front of the sideline on side 1, at x = -1.4 and -5.6. At whole steps, a rank that forms on side 2 at 1.4, 3.5 and 5.6 is then left uneven, though neither is anyone's partner. Only `distortion` shows it. Should only true partners be tied together?
14. **A position far off the field is printed like any other.** An x of 125, typed for 12.5, gives "45 steps outside the goal line". Should that get a warning?
