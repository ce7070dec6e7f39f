# Notes

## Open questions
- **Does "within the chosen fraction" mean the whole fraction, or half of it?** The whole. Distances are multiples of the fraction, and go to the nearest one unless the other neighbor keeps a rank even. That slack is what makes even ranks possible.
- **Are mirrored positions in different sets a pair?** No. The rule is kept within each set, since tying sets together would let a rank in one set bend a rank in another.
- **Who needs a reprint?** Anyone whose old sheet leads to a different spot than the new one in some set, even if the old spot was close enough. The old sheets are taken to be from the same drill, field and fraction.

## Rules that must always hold
1. Following my printed direction puts me within the chosen fraction of a step of my position, on each axis.
2. My partner across midfield has the same distances as I do, on the opposite side.
3. If the sheets put two of us on one spot, the director is told.
4. I count from my nearest yard line, and never across one hash or sideline to reach another.
5. An evenly spaced rank stays evenly spaced where the other rules allow it, and the director can see where they didn't.
6. If I hold my position from one set to the next, my sheet doesn't tell me to move.
7. If my old sheet sends me anywhere but where the new one does, I'm on the reprint list.
