# Notes

There are no open questions about the spec.

## Rules that must always hold

For a closed month, the rules about my bill apply to its statement together with its corrections.
Wherever energy or gaps are concerned, "reading" means one that hasn't been discarded.

Energy and gaps:

1. Splitting at tariff windows never gains or loses energy: an interval's pieces add up to the
   interval, or to as much of it as came before the meter's end, to the milliwatt-second.
2. No piece crosses a window boundary, so I pay the price that was in force when I used the energy.
3. From my meter's first reading until its end of service, or until now, every second is either billed or
   shown to me as a gap, and never both. Only a last stretch no longer than its gap limit may be neither.
4. I'm never billed for energy inside a flagged gap, or for time after my meter's service ended.
5. My bill is the same whatever order my readings arrive in, and however often they're resent.
6. Once a reading is discarded, my meter's energy and gaps are as if it had never been sent, and no other
   meter's change.

Statements and closed months:

7. My statement's total is the sum of its lines.
8. No member with something to pay for an open month is missing from its download.
9. Any month within README.md's limits can be closed, however many old calendars are stored.
10. A closed statement never changes.
11. After each close, the dues on my closed statements add up to exactly what the closed months cost me,
    by everything known at that moment. Nothing is lost or billed twice.
12. Counting corrections, I never pay both a gap's charge and for energy inside that gap.

Access:

13. Only my meter's own current key can add to its readings, and a reading that was acknowledged is kept.
14. Only staff and I can see my readings and bills.
15. Only current staff can do what staff do, such as change tariffs, register meters, end their service,
    discard readings, settle gaps, withdraw settlements, close a month or reset a password.
16. Nobody can reset the password of current staff.

## Other rules

These are the ones that neither SPEC.md nor README.md gives.

### Accounts

- Accounts and meters are never deleted.
- `FORMER_STAFF` applies even if `STAFF_NAME` names the same person, or they're the last of the staff. A
  leaver's settlements stay, and their password can be reset.
- Changing a password gets 403 if the current one is wrong, and 400 if joining would refuse the new one.
- Staff send their own password to issue a key or reset a password, unless they logged in during the last ten
  minutes.
- Once that's confirmed, a reset gets 400 for a password that joining would refuse, 404 for an unknown member,
  or 403 for any current staff, in that order.
- A change or a reset that's refused changes nothing.

### Meters and their end of service

- A member's 20 meters include those that have ended. A meter's label has at most 100 bytes.
- A meter's gap limit is 60 seconds to a day, and can't be changed, since raising it would bill time
  that had been flagged. To change it, register the meter again, end the old one and revoke its key.
- An end follows the rules for a reading's time, and may come before the first reading. One that's too
  far ahead gets 400 `future_end`.
- An interval that spans the end is split there. A gap that spans it stops there, however little is left.
- Readings after the end are accepted, kept and listed. The member can list them even if the meter was
  registered to them by mistake.

### Readings

- A reading's time is a whole second, from the year 2000 until five minutes from now. Its power is 0 to
  1,000,000 watts, with up to three decimals, so exports are refused. One bad reading refuses its whole batch.
- A meter's receipt counts the readings that were `added`, `repeated` or `conflicting`.
- The lowest of an instant's values is billed. The highest is shown only in the meter's readings.
- Power is taken to change in a straight line between two readings that aren't a gap. Readings exactly the
  gap limit apart are billed.

### Discards

- A discard gets 404 unless the meter has a reading at exactly `at` that isn't yet discarded. An `at` with no
  zone, with a fraction of a second or before 2000 gets 400.
- It works on an ended meter, and in a closed month, which gets a correction. It doesn't record who made it
  or why.
- Values that are sent later for that instant are still accepted, counted in the receipt as usual, and listed.
  After a slip, staff can only settle the gap, if it leaves one.
- A meter with no readings left shows nothing but its superseded settlements.

### Gaps, settlements and charges

- A gap that crosses months is listed whole in each. A statement counts only its own month's seconds.
- A silence runs until the time of the request, rounded down to a second. It's shown and counted as a gap,
  but settling it gets 409 `not_a_gap`.
- A settlement names both ends of a current gap. Its `amount` is 0 to 1,000,000 with up to two decimals, and
  is 0 if it's left out. It can be withdrawn, but not edited.
- While its gap is `settled`, an amount above 0 is a charge in the month that holds the gap's last second.
  Charges are in order of `from` and then `meter`. They add no energy, and the gap is still shown.
- A settlement is `superseded` once its gap is changed by a late reading, by a discard, or by setting, moving
  or removing the end, even if it then lies wholly after the end. The readings are billed as usual, and any
  gap that's left is open. It's `settled` again if the same gap comes back.
- A superseded settlement still shows its amount, but charges nothing. It keeps its meter on the staff's list
  until it's withdrawn.
- A meter's `closed_months` has each closed month whose own list counts a superseded settlement for it, oldest
  first. A meter with any is listed, even if its three counts are 0. It's empty on every list but that of the
  month after the last closed one.

### Tariffs

- A price is per kWh, from 0 to 100,000 with up to five decimals, in a currency that has two.
- A calendar has up to 200 windows, which can't overlap. Time outside them is the window "base".
- A window includes `from` and not `to`, which are whole minutes. If `to` isn't later than `from`, it
  runs into the next day, so the end of a day is written 00:00. Its `days` are those on which it starts.
- Windows follow the local clock, so one in a repeated hour applies twice, and one in a skipped hour
  doesn't apply. Changing `TIME_ZONE` restates every open month, and corrects the closed ones.
- A calendar takes over at local midnight, even in the middle of an overnight window.

### Statements and downloads

- A month can be priced if the member has a tariff for it, and that has a calendar in force on the month's
  first day. Otherwise an open month's statement gets 409.
- A statement has one line for each window name and price in force that month, across all the member's
  meters. Each line is rounded once, with half a cent going up. Its kWh figure is rounded for display.
- A download ends with its `charge` rows, its `correction` rows and `due`. A correction has no kWh figure.
- The download of all members ignores case in its order of names. An `unpriced` row has only `member`, `month`
  and its kind. It's for a member who has energy, a charge or a correction in an open month that can't be
  priced. Anyone else who has no statement is left out.
- A closed month that can't be priced has no correction until it can. So a member who has nothing else to pay
  gets no `unpriced` row, though the next close still refuses, and names them.

### Closing a month

- The first close may be of any month. Earlier ones stay open, and are never corrected. Later ones close in
  order, so after a slip such as 2016-01 for 2026-01, staff close every month in between.
- Gaps don't prevent a close, and gap lists stay live after it.
- A member who had no statement then, or joined later, gets 409 `not_issued`, and counts as billed nothing.
- A refusal is 409, with the first that applies of `already_closed`, `not_ended` (by the local clock),
  `out_of_order` and `unpriced`. A month that's both unpriced and past a limit may get either refusal.
- `unpriced` means that this month or a closed one can't be priced, though it has energy, a charge, a
  correction or anything already billed. Its `member`, `member_id` and `month` give the first such member by
  name, and their oldest such month.
- "Anything already billed" is what's left after corrections. So a month that was wholly refunded needs no
  tariff, and nor does a closed month whose statement only carried corrections for other months.

### Corrections

- Only the statement for the month after the last closed one has new corrections, oldest first. Each is what
  a closed month's total and charges would come to now, less what closed statements have billed for it.
- A refund can make `due` negative.

### The size of a request

- A request's body may take 2 MiB for readings, 512 KiB for a calendar, and otherwise 64 KiB. That's
  room for the largest of each, even indented. A larger one gets 413.
