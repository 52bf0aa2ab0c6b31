# Notes

## Open questions about the spec

REVIEWS.md has figures for most of these.

- **Is whoever holds a meter's key trusted?** Here they are. They can lower or raise any past bill by
  adding readings between the real ones, and nothing flags that.
- **Should a meter that has gone silent be flagged?** Here it isn't. A gap needs a reading on each side,
  so until it reports again, its statement is low and shows nothing as unbilled.
- **Does a meter have dates of service?** Here it doesn't. One that's registered again counts as a second
  meter: time between their readings isn't flagged, and any overlap is billed on both.
- **What does settling a gap involve?** Here staff record a note on it. No money or energy is added to
  a statement, whose total stays the sum of its window pieces. A settlement that's superseded stays on
  the staff's list for good.
- **Is a month ever closed?** Here it isn't, since late readings have to give the same bill as prompt
  ones. So a late reading, or an edit to a past calendar, changes a statement that was already
  downloaded.
- **What if a meter reports two values for one instant?** Keeping the first would make the bill depend
  on their order. Here the lowest is billed, and the highest is shown beside it in the meter's
  readings. Neither the statement nor the staff's list mentions it.
- **How does someone stop being staff?** Here they can't, and no password can be changed.
- **May staff undo a slip?** Here a meter stays with the member that it was registered to, and a
  member's tariff for a month can be replaced but not removed.
- **How many readings will a month have?** The staff's list of open gaps may read them all, and would
  time out at a little over a billion.
- **Do members export power, and can a price be negative?** Here both are refused.

## Rules that must always hold

1. Splitting at tariff windows never gains or loses energy: an interval's pieces add up to the
   interval, to the milliwatt-second.
2. No piece crosses a window boundary, so I pay the price that was in force when I used the energy.
3. I'm never billed for energy inside a flagged gap, and every gap is shown to me.
4. My bill is the same whatever order my readings arrive in, and however often they're resent.
5. My statement's total is the sum of its lines.
6. Only my meter's own current key can add to its readings, and a reading that was acknowledged is kept.
7. Only staff and I can see my readings and bills, and only staff can change tariffs, register meters
   or settle gaps.

## Other rules

- Power is taken to change in a straight line between two readings that aren't a gap.
- Readings exactly the gap limit apart are billed.
- A meter's gap limit is 60 seconds to a day, and can't be changed, since raising it would bill time
  that had been flagged. To change it, register the meter again and revoke the old key.
- A reading's time is a whole second, from the year 2000 until five minutes from now. Its power is 0 to
  1,000,000 watts, with up to three decimals. One bad reading refuses its whole batch.
- A meter's receipt counts the readings that were `added`, `repeated` or `conflicting`.
- A window includes `from` and not `to`, which are whole minutes. If `to` isn't later than `from`, it
  runs into the next day, so the end of a day is written 00:00. Its `days` are those on which it starts.
- A calendar has up to 200 windows, which can't overlap. Time outside them is the window "base".
- Windows follow the local clock, so one in a repeated hour applies twice, and one in a skipped hour
  doesn't apply. Changing `TIME_ZONE` restates every month.
- A calendar takes over at local midnight, even in the middle of an overnight window.
- A price is per kWh, from 0 to 100,000 with up to five decimals, in a currency that has two.
- A statement has one line for each window name and price in force that month, across all the member's
  meters. Each line is rounded once, with half a cent going up. Its kWh figure is rounded for display.
- A statement gets 409 unless the member has a tariff for the month, and that has a calendar in force on
  the month's first day.
- A gap that crosses months is listed whole in each. A statement counts only its own month's seconds.
- A settlement names both ends of a current gap, and is final. A late reading inside that gap is billed
  as usual: the settlement then shows as `superseded`, and any gap that's left is open again.
- Anyone may sign up, but has no meter until staff register one. Accounts and meters are never deleted.
- A member has at most 20 meters, and a meter's label at most 100 bytes.
- Staff send their password to issue a key, unless they logged in during the last ten minutes.
- A request's body may take 2 MiB for readings, 512 KiB for a calendar, and otherwise 64 KiB. That's
  room for the largest of each, even indented. A larger one gets 413.
