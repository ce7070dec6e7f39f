# Notes

## Open questions
None.

## Rules that must always hold
1. Following my printed direction puts me within the chosen fraction of a step of my position, on each axis.
2. My partner across midfield has the same distances as I do, on the opposite side. If they mirror me at both ends of a move, we get the same step size, and mirrored halfway directions.
3. If the sheets put two of us on one spot, halfway included, the director is told.
4. I count from my nearest yard line. I never count across one hash or sideline to reach another, or from one that's more than 8 steps farther from me than my nearest.
5. In a set, an evenly spaced rank stays evenly spaced where the other rules allow it, and the director can see where they didn't.
6. If I hold my position from one set to the next, my sheet doesn't tell me to move.
7. If my old sheet sends me anywhere but where the new one does, I'm on the reprint list. With `--since`, my old sheet is the one from the printed drill, and a drill that's compared with itself lists nobody.
8. If some order of the sets agrees with everyone's rows, my sheet lists my sets as the file does. Whenever it doesn't list them so, the director is warned.
9. My step size, to the nearest tenth, takes me from one printed direction to the next in the printed counts. I'm told "Hold" exactly when both lead to the same spot.
10. A warning of a slip never changes standard output or the exit code.
11. Odd spaces and invisible characters around a value or heading never change what's printed, or whether my drill is accepted.

## Other rules
- "Within the fraction" means the whole fraction. Distances are multiples of it, and go to the nearest one unless the other neighbor keeps a rank even.
- Mirrored pairs are within one set. So at whole steps, a rank can send 1.4 to 2 steps outside the 50, while -1.4 in another set goes to 1.
- Without `--since`, a performer needs a reprint if the older module's sheet leads to a different spot than the new one in some set, even if the old spot was close enough. Other words for the same spot need none. The old sheets are taken to be from the same drill, field and fraction.
- With `--since`, other words for the same spot aren't a change. A renamed set is one that's dropped and one that's new.
- Step sizes and halfway lines aren't compared by `--since`. So moving someone in one set doesn't list the next, and a halfway line that comes or goes with a set that they sit out lists nothing, if their counts stay the same.
- A hold doesn't last across a set that the performer misses. When they return they're rounded anew, so they can get another direction for the same position, and then a step size in place of "Hold".
- Evening a rank may put two marchers on one spot, and they're reported.
- Two marchers are on one spot if their directions lead to less than the fraction apart on both axes. Spots that are counted from different landmarks can be an inch apart without being equal. A warning names one marcher and everyone who's on one spot with them, unless another warning has them all.
- `distortion` counts a mirrored pair as split if its distances differ, even where they lead to mirrored spots.
- Errors and gaps are shown to three places, so at a fraction finer than 1/1000 a small one shows as 0.000.
- Only the new sheets' shared spots get a warning. The old sheets' are counted by `distortion`.
- A rank is even in the drill if its gaps differ by at most 0.02 step on each axis, which allows for a drill written to two places. On a sheet, its gaps have to be equal.
- Each axis is evened separately. So a diagonal may come out even on one axis and not the other, and another rank may give way to it even so.
- A hold may cost a rank its evenness, if whoever holds shares a depth or a distance from midfield with a member. Sets are planned in order, with no looking ahead.
- When ranks can't all be even, those that plain rounding keeps even come first, then longer ones, then the file's order. Holds and mirrored pairs come before any rank.
- Of the ways to even a rank, the best has the fewest of its members counting from a farther landmark, and then the least total error. A rank may settle for another to make room for a hold or another rank.
- In a set, everyone at the same distance from midfield is rounded alike, and so is everyone at the same depth. So evening a rank can adjust a marcher who isn't in it.
- Halfway between two marks, a marcher goes outward or back. Halfway between two lines, they count from the one toward midfield or the front.
- Positions may be off the field, up to 10,000 steps on each axis. They count from the goal line or the sideline.
- A fraction has to be an exact decimal of up to six places, so 1/3 is refused.
- Performers are in the order in which the file first names them. A performer who's missing from a set has no line for it, and one who's in a set twice is refused.
- Names that differ only in their spaces' kind or number, in invisible characters, which include all text-direction marks, or in how an accent is encoded are one name, in the drill and after `--performer`. They're printed with single spaces and nothing invisible. Case counts, so sets 1a and 1A are two sets, though they get a warning.
- In names that look alike, a run of digits is any run of 0 to 9, so 1.05 looks like 1.5. A run of only zeros counts as 0, so T00 looks like T0, and not like T.
- Spaces of any kind, tabs and invisible characters are ignored on both sides of a cell's quotes. Inside a number they're refused.
- A row that looks empty is skipped whatever its number of cells, even above the header, and still counts in line numbers. A cell with a line break or another control character doesn't count as empty.
- Two columns whose headings look the same, or differ only in the case of A to Z, are refused, even if both would be ignored. Blank headings may repeat.
- In a warning, a heading's tabs and line breaks become spaces, and its other control characters are left out. A heading with nothing else counts as blank.
- A drill that's refused gets its error alone, and no warnings of slips.
- Counts may be written with a sign or zero decimals, so 8.0 is 8.
- The set that needs no counts is the first in the show's order, which may not be the first in the file. Its value isn't used, but is checked like any other, and is enough to make the drill one with counts.
- "Hold" needs the very same spot, in any words. Spots that are an inch apart make a move with a very large step size, and a move of more than 160 steps a count is "0 to 5".
- A halfway point is the middle of the two printed spots, and not of the drill's positions. Partners who sit out different sets between two ends don't make the same move.
- A halfway warning names its marchers in the order of their rows in the set that they're going to. Two who hold on one spot are reported halfway too. Marchers who meet anywhere else along a move aren't looked for.
