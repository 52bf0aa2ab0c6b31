# Notes

## Open questions about the spec

- **Should the download of all members flag a closed month that can't be priced?** Here it doesn't. Such a
  month has no correction until it's priced, so a member who has nothing else to pay gets no `unpriced` row.
  The next close still refuses, and names them.

## Rules that must always hold

1. Splitting at tariff windows never gains or loses energy: an interval's pieces add up to the
   interval, or to as much of it as came before the meter's end, to the milliwatt-second.
2. No piece crosses a window boundary, so I pay the price that was in force when I used the energy.
3. I'm never billed for energy inside a flagged gap, and every gap is shown to me.
4. My bill is the same whatever order my readings arrive in, and however often they're resent.
5. My statement's total is the sum of its lines.
6. Only my meter's own current key can add to its readings, and a reading that was acknowledged is kept.
7. Only staff and I can see my readings and bills, and only staff can change tariffs, register meters,
   end their service, discard readings, settle gaps, withdraw settlements or close a month.
8. From my meter's first reading until its end of service, or until now, every second is either billed or
   shown as a gap, and never both. Only a last stretch no longer than its gap limit may be neither.
9. I'm never billed for time after my meter's service ended.
10. Only current staff can do what staff do.
11. A closed statement never changes.
12. After each close, the dues on my closed statements add up to exactly what the closed months cost me,
    by everything known at that moment. Nothing is lost or billed twice.
13. Counting corrections, I never pay both a gap's charge and for energy inside that gap.
14. Once a reading is discarded, my meter's energy and gaps are as if it had never been sent.
15. Discarding a reading changes no other meter's energy or gaps.
16. Any month within README.md's limits can be closed, however many old calendars are stored.
17. Only staff can reset a password, and never that of current staff.
18. No member with something to pay for an open month is missing from its download.

For a closed month, the rules about my bill apply to its statement together with its corrections.
Wherever energy or gaps are concerned, "reading" means one that hasn't been discarded.

## Other rules

The owner's answers to the review's questions:

- A meter's key is trusted. Its holder can alter past bills, and nothing flags that.
- The lowest of two values for an instant is billed. The highest is shown only in the meter's readings.
- Exports and negative prices are refused.
- The staff's list may read the whole month.

The owner's answers to later questions:

- A leaver's meter keys stay, so whoever kept a copy can alter that meter's bills until it's replaced.
- A meter on the wrong member isn't hidden from them. They can list its readings even once it has ended.
- A meter that has ended counts towards a member's 20.
- "Anything already billed" is what's left after corrections. So a month that was wholly refunded needs no
  tariff, and nor does a closed month whose statement only carried corrections for other months.
- The first close isn't confirmed. After a slip such as 2016-01 for 2026-01, staff close every month in between.
- Nothing that's sent for a discarded instant counts, so a discard can't be undone. After a slip, staff can
  only settle the gap, if it leaves one.
- A discarded reading is still listed, with `"discarded": true`.
- A discard doesn't record who made it or why.
- Late readings may hold up a very large close, as README.md says.
- Names may look alike, so staff get a member's `id` from that person.
- If a name that's meant for new staff is taken, staff choose another.

Discarding a reading:

- It takes every value for that instant, including any that's sent later. Those are still accepted, counted
  in the receipt as usual, and listed.
- Its neighbors are billed or flagged as any two readings are. A meter with none left shows nothing, like
  one that has never reported, apart from its superseded settlements.
- It supersedes a settlement whose gap it changes. If it brings a settled gap back, that's `settled` again.
- It works on an ended meter, and in a closed month, which gets a correction.
- It gets 404 unless the meter has a reading at exactly `at` that isn't yet discarded. An `at` with no zone,
  with a fraction of a second or before 2000 gets 400.

Closing a month:

- A close freezes every member's statement, or none, for good. Gaps don't prevent it, and gap lists stay live.
- A member who had no statement then, or joined later, gets 409 `not_issued`, and counts as billed nothing.
- What's saved before a close takes effect is on its statements, even if the close had already been asked for.
- The first close may be of any month. Earlier ones stay open, and are never corrected. Later ones close in order.
- A refusal is 409, with the first that applies of `already_closed`, `not_ended` (by the local clock),
  `out_of_order` and `unpriced`. A month that's both unpriced and past a limit may get either refusal.
- `unpriced` means that this month or a closed one lacks a tariff or a calendar, though it has energy, a
  charge, a correction or anything already billed. Its `member`, `member_id` and `month` give the first
  such member by name, and their oldest such month.

Charges, corrections and what's due:

- A settlement's `amount` is 0 to 1,000,000 with up to two decimals, and is 0 if it's left out.
- While its gap is `settled`, an amount above 0 is a charge in the month that holds the gap's last second.
  Charges are in order of `from` and then `meter`. They add no energy, and the gap is still shown.
- A superseded settlement still shows its amount, but charges nothing.
- Only the statement for the month after the last closed one has new corrections, oldest first. Each is what
  a closed month's total and charges would come to now, less what closed statements have billed for it.
  It's left out if its energy and its amount are both zero, or while that month can't be priced.
- `due` is the total's amount plus the charges and corrections, and may be negative.
- A download ends with its `charge` rows, its `correction` rows and `due`. A correction has no kWh figure.
- The download of all members is in order of name, ignoring case. In an open month, a member who has energy,
  a charge or a correction, but no tariff or no calendar, has one row, with only `member`, `month` and the
  kind `unpriced`. Anyone else who has no statement is left out.
- On the staff's list for the month after the last closed one, a meter's `closed_months` has each closed month
  whose own list counts a superseded settlement for it, oldest first. A meter with any is listed, even if its
  three counts are 0. On every other list it's empty.

Silence and the end of service:

- A meter with no end is `silent` from its last reading until the time of the request, rounded down to a
  second, once that's more than its gap limit. That's shown and counted as a gap, but settling it gets
  409 `not_a_gap`. A meter that has never reported shows nothing.
- An end follows the rules for a reading's time, and may come before the first reading. One that's too
  far ahead gets 400 `future_end`.
- Time from the end onwards is neither billed nor flagged. Later readings are accepted, kept and listed.
- An interval that spans the end is split there. A gap that spans it stops there, however little is left.
- If the last reading is more than the limit before the end, the stretch between them is an ordinary gap.
- A settlement is `superseded` if setting, moving or removing the end changes its gap, even if it then lies
  wholly after the end. It's `settled` again if the same gap comes back.

Accounts:

- `FORMER_STAFF` makes that person an ordinary member for good, even under a token that they hold, and
  even if `STAFF_NAME` names them too or they're the last of the staff. Their settlements and the meter
  keys that they issued stay. A name that isn't staff changes nothing.
- Changing a password ends all of that person's sessions, and no meter's key. A wrong password gets 403,
  and a new one that joining would refuse gets 400. Neither changes anything.
- A reset by staff ends all of that member's sessions, and no meter's key. After the caller's own password has
  been confirmed, it gets 400 for a password that joining would refuse, 404 for an unknown member, or 403 for
  any current staff, in that order. A refusal changes nothing. A leaver's password can be reset.

The rest:

- Power is taken to change in a straight line between two readings that aren't a gap.
- Readings exactly the gap limit apart are billed.
- A meter's gap limit is 60 seconds to a day, and can't be changed, since raising it would bill time
  that had been flagged. To change it, register the meter again, end the old one and revoke its key.
- A reading's time is a whole second, from the year 2000 until five minutes from now. Its power is 0 to
  1,000,000 watts, with up to three decimals. One bad reading refuses its whole batch.
- A meter's receipt counts the readings that were `added`, `repeated` or `conflicting`.
- A window includes `from` and not `to`, which are whole minutes. If `to` isn't later than `from`, it
  runs into the next day, so the end of a day is written 00:00. Its `days` are those on which it starts.
- A calendar has up to 200 windows, which can't overlap. Time outside them is the window "base".
- Windows follow the local clock, so one in a repeated hour applies twice, and one in a skipped hour
  doesn't apply. Changing `TIME_ZONE` restates every open month, and corrects the closed ones.
- A calendar takes over at local midnight, even in the middle of an overnight window.
- A price is per kWh, from 0 to 100,000 with up to five decimals, in a currency that has two.
- A statement has one line for each window name and price in force that month, across all the member's
  meters. Each line is rounded once, with half a cent going up. Its kWh figure is rounded for display.
- An open month's statement gets 409 unless the member has a tariff for the month, and that has a calendar
  in force on the month's first day.
- Once a member's tariff for a month is removed, the entry before it applies, if there is one.
- A gap that crosses months is listed whole in each. A statement counts only its own month's seconds.
- A settlement names both ends of a current gap. It can be withdrawn, but not edited. A late reading inside
  that gap is billed as usual: the settlement then shows as `superseded`, and any gap that's left is open
  again. A superseded settlement keeps its meter on the staff's list until it's withdrawn.
- Anyone may sign up, but has no meter until staff register one. Accounts and meters are never deleted.
- A member has at most 20 meters, and a meter's label at most 100 bytes.
- Staff send their password to issue a key or reset a password, unless they logged in during the last ten
  minutes.
- A request's body may take 2 MiB for readings, 512 KiB for a calendar, and otherwise 64 KiB. That's
  room for the largest of each, even indented. A larger one gets 413.
