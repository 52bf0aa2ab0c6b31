# Notes

## Open questions about the spec

- **What does settling a gap involve?** Here staff record a note on it. No money or energy is added to
  a statement, whose total stays the sum of its window pieces.
- **Is a month ever closed?** Here it isn't, since late readings have to give the same bill as prompt
  ones. So a late reading, or an edit to a past calendar, changes a statement that was already
  downloaded.
- **What if a meter reports two values for one instant?** Keeping the first would make the bill depend
  on their order. Here the lowest is billed, and the highest is shown beside it. So whoever holds a
  meter's key can lower its past readings, though not unseen.
- **Do members export power, and can a price be negative?** Here both are refused.

## Rules that must always hold

1. Splitting at tariff windows never gains or loses energy: an interval's pieces add up to the
   interval, to the milliwatt-second.
2. No piece crosses a window boundary, so I pay the price that was in force when I used the energy.
3. I'm never billed for energy inside a flagged gap, and every gap is shown to me.
4. My bill is the same whatever order my readings arrive in, and however often they're resent.
5. My statement's total is the sum of its lines.
6. Only my meter's own current key can add to its readings, and a reading that was acknowledged is kept.
7. Only staff and I can see my readings and bills, and only staff can change tariffs, register meters
   or settle gaps.
