# Reviews

## 2027-01-08, at 498f972
One minor bug, which refuses a drill. I found no direction, warning or reprint list that breaks the rules.

### What I tried
- 4,000 random drills with ranks, holds, mirrored pairs and sets that are sat out, each with a random revision, on all three fields at six fractions. A separate reader checked the printed words, holds, pairs, counts, step sizes, shared spots in a set, and both `--since` commands. The other commands were only run on these, to look for a crash.
- 4,000 sets of up to 500 marchers in turned blocks, spokes and linked ranks, for time. The slowest took 0.1 s. A 100-set show of them takes about 1 s, and one with all 500 on one spot up to 6 s.
- Odd files: a byte order mark, other line endings and encodings, repeated and unknown columns, stray quotes, short rows, the same drill twice, odd numbers and names, and the largest positions at the finest fraction.
- A PRINTED that's missing, empty, a folder or not text, the program piped into itself, and a full disk.

### Bug
**1. A name with an invisible text-direction mark is refused (minor).** Such marks can come with a name that's pasted from a roster or a contact list.

    printf 'set,performer,x,y\n1,Ann,0,8\n2,Ann\342\200\216,4,8\n' > drill.csv
    tmp/main sheets drill.csv

- Right answer: one sheet for Ann, with sets 1 and 2. NOTES.md says that names that differ only in invisible characters are one name, "in the drill and after `--performer`". The same mark, U+200E, is accepted after `--performer`, and U+200B is accepted in the drill.
- What it did: exit 2, with `performer: must be one line of text, and not blank, on line 3`, of a cell that looks like "Ann". U+200F, U+061C, U+202A, U+202C and U+2066 do the same.

### For the owner to decide
I ran each of these, and each exits with 0 and no warning. All but 3 are in README.md or NOTES.md already. Rows are `set,performer,x,y`, and then `counts` where there's a fifth cell.

1. **A forgotten row at the end puts other people's sheets out of order.** Take `1,A,0,8,` `3,A,16,8,8` `1,C,0,24,` `2,C,8,24,8` `3,C,16,24,` and add `2,A,8,8,`. C's sheet now runs 1, 3, 2, with "4 to 5" for a move that's 8 to 5. Should that get a warning?
2. **Where the rows leave the order open, the counts can be wrong.** With `1,A,0,8,` `3,A,16,8,8` `1,B,0,16,` `2,B,8,16,8`, the show runs 1, 3, 2. So A gets 8 counts to reach set 3 and B gets 16 to reach set 2, where the director would mean the reverse. Should that get a warning too?
3. **A mistyped `rank` or `counts` heading is ignored.** That includes `ranks`, `count`, and either name followed by a no-break space, which looks right. A rank at x = 1.4, 3.5 and 5.6 is then sent to 1, 4 and 6 at whole steps, in place of 1, 3 and 5, and `distortion` lists no uneven rank. Should unknown columns be named?
4. **`--since` trusts that the field and fraction are those that were printed.** Print x = 1.4 with `--fraction 1`, move it to 1.6, and forget the option. Nobody is listed, though the sheet says 1 step and a new one says 1.5. Should sheets show their field and fraction?
5. **Collisions are only looked for in a set and halfway to one.** With `1,A,-8,8,` `1,B,0,16,` `2,B,0,8,8` `3,A,8,8,8` `3,B,0,0,`, A sits out set 2 and walks through B on count 8. `--halfway` says nothing. Nor does it for two who meet a quarter of the way along a move.
6. **Someone who stands still through a set that they sit out can be told to move.** A rank sends x = 5.6 to 5 at whole steps. After a missed set, the same position is sent to 6, at "128 to 5" in place of "Hold".
7. **`--since` doesn't list a halfway line that comes or goes.** Remove a set that A sits out, and keep A's counts the same. A's new `--halfway` sheet gains a line, but A isn't listed.
8. **`--since` lists marchers who weren't edited,** which is the open question in NOTES.md. Moving the last of the rank in 3 to x = 9 also lists the middle one, whose spot goes from 3 to 4. I'd keep this, since their printed sheet is out of date.
