# Notes

## Open questions about the spec

- **Should a leaver's meter keys be replaced?** They stay, as the owner asked. So someone who kept a copy
  of a key that they issued can still alter that meter's bills, until staff issue a new one.
- **Should a meter on the wrong member be hidden from them?** Ending it before its first reading clears
  their bill, but they can still list its readings, including any that come until its key is revoked.
- **Should a meter that has ended count towards a member's 20?** Here it does, since its end can be removed.

## Rules that must always hold

1. Splitting at tariff windows never gains or loses energy: an interval's pieces add up to the
   interval, or to as much of it as came before the meter's end, to the milliwatt-second.
2. No piece crosses a window boundary, so I pay the price that was in force when I used the energy.
3. I'm never billed for energy inside a flagged gap, and every gap is shown to me.
4. My bill is the same whatever order my readings arrive in, and however often they're resent.
5. My statement's total is the sum of its lines.
6. Only my meter's own current key can add to its readings, and a reading that was acknowledged is kept.
7. Only staff and I can see my readings and bills, and only staff can change tariffs, register meters,
   end their service or settle gaps.
8. From my meter's first reading until its end of service, or until now, every second is either billed or
   shown as a gap, and never both. Only a last stretch no longer than its gap limit may be neither.
9. I'm never billed for time after my meter's service ended.
10. Only current staff can do what staff do.

## Other rules

The owner's answers to the review's questions:

- A meter's key is trusted. Its holder can alter past bills, and nothing flags that.
- The lowest of two values for an instant is billed. The highest is shown only in the meter's readings.
- Exports and negative prices are refused.
- The staff's list may read the whole month.
- For now, settling a gap is just a note, which adds no money or energy to a statement.
- For now, months stay open. So a late reading, or a change to a calendar, a tariff or a meter's end,
  changes a statement that was already downloaded.

Silence and the end of service:

- A meter with no end is `silent` from its last reading until the time of the request, rounded down to a
  second, once that's more than its gap limit. That's shown and counted as a gap, but settling it gets
  409 `not_a_gap`. A meter that has never reported shows nothing.
- An end follows the rules for a reading's time, and may come before the first reading. One that's too
  far ahead gets 400 `future_end`.
- Time from the end onwards is neither billed nor flagged. Later readings are accepted, kept and listed.
- An interval that spans the end is split there. A gap that spans it stops there, however little is left.
- If the last reading is more than the limit before the end, the stretch between them is an ordinary gap.
- A settlement is `superseded` if setting, moving or removing the end changes its gap, even if it then lies
  wholly after the end. It's `settled` again if the same gap comes back.

Accounts:

- `FORMER_STAFF` makes that person an ordinary member for good, even under a token that they hold, and
  even if `STAFF_NAME` names them too or they're the last of the staff. Their settlements and the meter
  keys that they issued stay. A name that isn't staff changes nothing.
- Changing a password ends all of that person's sessions, and no meter's key. A wrong password gets 403,
  and a new one that joining would refuse gets 400. Neither changes anything.

The rest:

- Power is taken to change in a straight line between two readings that aren't a gap.
- Readings exactly the gap limit apart are billed.
- A meter's gap limit is 60 seconds to a day, and can't be changed, since raising it would bill time
  that had been flagged. To change it, register the meter again, end the old one and revoke its key.
- A reading's time is a whole second, from the year 2000 until five minutes from now. Its power is 0 to
  1,000,000 watts, with up to three decimals. One bad reading refuses its whole batch.
- A meter's receipt counts the readings that were `added`, `repeated` or `conflicting`.
- A window includes `from` and not `to`, which are whole minutes. If `to` isn't later than `from`, it
  runs into the next day, so the end of a day is written 00:00. Its `days` are those on which it starts.
- A calendar has up to 200 windows, which can't overlap. Time outside them is the window "base".
- Windows follow the local clock, so one in a repeated hour applies twice, and one in a skipped hour
  doesn't apply. Changing `TIME_ZONE` restates every month.
- A calendar takes over at local midnight, even in the middle of an overnight window.
- A price is per kWh, from 0 to 100,000 with up to five decimals, in a currency that has two.
- A statement has one line for each window name and price in force that month, across all the member's
  meters. Each line is rounded once, with half a cent going up. Its kWh figure is rounded for display.
- A statement gets 409 unless the member has a tariff for the month, and that has a calendar in force on
  the month's first day.
- Once a member's tariff for a month is removed, the entry before it applies, if there is one.
- A gap that crosses months is listed whole in each. A statement counts only its own month's seconds.
- A settlement names both ends of a current gap, and is final. A late reading inside that gap is billed
  as usual: the settlement then shows as `superseded`, and any gap that's left is open again.
  A superseded settlement keeps its meter on the staff's list.
- Anyone may sign up, but has no meter until staff register one. Accounts and meters are never deleted.
- A member has at most 20 meters, and a meter's label at most 100 bytes.
- Staff send their password to issue a key, unless they logged in during the last ten minutes.
- A request's body may take 2 MiB for readings, 512 KiB for a calendar, and otherwise 64 KiB. That's
  room for the largest of each, even indented. A larger one gets 413.
