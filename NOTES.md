# Notes

## Open questions
None.

## Rules that must always hold
1. Following my printed direction puts me within the chosen fraction of a step of my position, on each axis.
2. My partner across midfield has the same distances as I do, on the opposite side. If they mirror me at both ends of a move, we get the same step size, and mirrored halfway directions.
3. If the sheets put two of us on one spot, halfway included, the director is told.
4. I count from my nearest yard line. I never count across one hash or sideline to reach another, or from one that's more than 8 steps farther from me than my nearest.
5. In a set, an evenly spaced rank stays evenly spaced where the other rules allow it, and the director can see where they didn't.
6. If I hold my position from one set to the next, my sheet doesn't tell me to move.
7. If my old sheet sends me anywhere but where the new one does, I'm on the reprint list. With `--since`, my old sheet is the one from the printed drill, and a drill that's compared with itself lists nobody.
8. If some order of the sets agrees with everyone's rows, my sheet lists my sets as the file does. Whenever it doesn't list them so, the director is warned.
9. My step size, to the nearest tenth, takes me from one printed direction to the next in the printed counts. I'm told "Hold" exactly when both lead to the same spot.
10. A warning of a slip never changes standard output or the exit code.
11. Odd spaces and invisible characters around a value or heading never change what's printed, or whether my drill is accepted.

## Other rules

### Reading a drill
- Case, odd spaces and invisible characters make no difference in a heading. Two columns whose headings are then the same are refused, even if both would be ignored. Blank headings may repeat.
- Spaces of any kind, tabs and invisible characters are ignored around a value, on both sides of its quotes, so a cell with nothing else is empty. Inside a number they're refused.
- A row whose cells all look empty is skipped whatever their number, even above the header, and still counts in line numbers. Any other row needs its set, performer and position. A cell with a line break or another control character doesn't count as empty, and a name with one is refused.
- Names that differ only in their spaces' kind or number, in invisible characters, which include all text-direction marks, or in how an accent is encoded are one name, in the drill and after `--performer`. They're printed with single spaces and nothing invisible. Case counts, so 1a and 1A are two sets.
- Positions have up to six decimal places, and may be up to 10,000 steps on each axis. Off the field, they count from the goal line or the sideline.
- Performers go in the order in which the file first names them. One who's missing from a set has no line for it, and one who's in a set twice is refused. Sheets, holds, reports and warnings all follow the show's order of the sets.
- Counts are whole numbers from 0 to 9999, and may have a sign or zero decimals, so 8.0 is 8. One of a set's rows can give them, and the others be blank. Every command refuses a bad value, or two different ones in a set.
- If any row gives counts, every set but the first in the show's order needs at least 1, or the drill is refused. The first set's value isn't used, but is checked like any other, and is enough to make the drill one with counts. `strides` and `--halfway` refuse a drill that has none.

### Slips
Every command warns of these, and of no others, once the drill has been read and before any other message. A drill that's refused gets its error alone. They come in this order, each after the file's name, as in `coords: drill.csv: column 5 is ignored: count`.

| Warning | When |
|-|-|
| `column 5 is ignored: count` | A heading isn't blank, and isn't one of the six. Columns count from 1, and go from left to right |
| `sets look alike: 2, 02` | Names differ only in the case of A to Z, or in zeros that lead a run of digits. Each group gets a line, with groups and names in the order first named |
| `performers look alike: T1, t1` | The same, for performers |
| `ranks look alike in set 3: Row 1, row 1` | The same, for the ranks within one set |
| `sets go as first named, though C has 2 before 3` | No order agrees with everyone. It's given once, for the first row whose set goes before that of its performer's previous row |

- A run of digits is any run of 0 to 9, so 1.05 looks like 1.5. A run of only zeros counts as 0, so T00 looks like T0, and not like T.
- In a warning, a heading's tabs and line breaks become spaces, and its other control characters are left out. A heading with nothing else counts as blank.

### Rounding and ranks
- A fraction has to divide a step into exact decimals of up to six places, so 1/3 is refused. Distances are multiples of it, which are the marks.
- Halfway between two marks, a marcher goes outward or back. Halfway between two lines, they count from the one toward midfield or the front.
- To keep a rank even, its members may go to their second-nearest mark, or count from their second-nearest hash or sideline. Rule 4's 8 steps go by their position in the drill, so whoever stands exactly on such a line is told "on" it.
- A rank is even in the drill if its gaps differ by at most 0.02 step on each axis, which allows for a drill written to two places. On a sheet, its gaps have to be equal.
- Each axis is evened separately. So a diagonal may come out even on one axis and not the other, and another rank may give way to it even so.
- In a set, everyone at the same distance from midfield is rounded alike, and so is everyone at the same depth. So evening a rank can adjust a marcher who isn't in it, for as long as someone holds there. Other sets aren't tied, so at whole steps a rank can send 1.4 to 2 steps outside the 50, while -1.4 in another set goes to 1.
- A hold may cost a rank its evenness, if whoever holds shares a depth or a distance from midfield with a member, even on the other side and far away. Sets are planned in order, with no looking ahead.
- When ranks can't all be even, those that plain rounding keeps even come first, then longer ones, then the file's order. Holds and mirrored pairs come before any rank.
- Of the ways to even a rank, the best has the fewest of its members counting from a farther landmark, and then the least total error. A rank may settle for another to make room for a hold or another rank.

### Moves
- A move goes straight between the spots that two printed directions lead to, and its counts include those of any sets that the performer sits out.
- Its step size is "N to 5", where N is 8 times the counts divided by the length in steps, and a half of a tenth goes up. Spots that are an inch apart make a move with a very large step size, and a move of more than 160 steps a count is "0 to 5".
- A halfway line is for the middle of the two printed spots. It goes to the nearest mark from the nearest lines, and ranks aren't evened there. A hold gets none, nor does a move across a set that the performer sits out. Partners who sit out different sets between two ends don't make the same move.
- `strides` goes by the printed step size. Its limit is above 0, with at most one decimal place, and its total doesn't count holds.

### Marchers on one spot
- Two marchers are on one spot if their directions lead to less than the fraction apart on both axes, even if evening a rank put them there. Spots that are counted from different landmarks can be an inch apart without being equal.
- A warning names one marcher and everyone who's on one spot with them, unless another warning has them all. Warnings cover the whole band, whichever sheets are printed.
- A halfway warning comes before that of the set that its marchers are going to, and names them in the order of their rows there. Holders are at their printed spots, so two who hold on one spot are reported halfway too.

### Reprints
- Other words for the same spot never need a reprint.
- The older module's sheets are taken to be from the same drill, field and fraction. An old direction that leads to another spot than the new one is *wrong* if it's off by the fraction or more, and otherwise only *adjusted*.
- With `--since`, a set has changed for a performer if their direction leads to another spot, if they weren't in it, if they come to it from another set or it has become or stopped being their first, or if the counts on their line differ. A drill without counts has "-" on every line. Step sizes aren't compared, so moving someone in one set doesn't list the next.
- A renamed set is one that's dropped and one that's new. Changed sets go in the revised drill's order, and dropped ones in the printed drill's. Someone who isn't in the revised drill is neither listed nor counted.
- A marcher who wasn't edited can be listed, since editing a rank or one of its members can round others to another spot.
- With `--since`, the older module's directions play no part, and `--reprints` makes no difference. `--performer` narrows the sheets that either picks.
- The printed drill is read like any other, and is named if it's missing or bad. Warnings, exit code 1 and the counts that `--halfway` needs concern the revised drill alone.

### Distortion
- A mirrored pair counts as split if its distances differ, even where they lead to mirrored spots.
- The old sheets' shared spots are counted, but only the new sheets' get a warning.
- Each uneven rank is shown with how much its gaps differ. Errors and gaps have three places, so at a fraction finer than 1/1000 a small one shows as 0.000.
