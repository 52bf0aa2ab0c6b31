# Reviews

## 2027-01-07: independent review

One bug was found, and is fixed. No bill was found that breaks a rule in SPEC.md.

### What was tried

On the built server:

- Odd times, numbers, months, labels, paths and cursors, including another meter's cursor.
- Statements against a separate model, in months when the clocks change, in nine time zones.
- Keys issued at once, repeated and replaced 130 times, and four kills while readings were arriving.
- The largest member, with 20 meters and a reading every second: 54 million readings. The statement
  took 14 s. The largest gap list, of 878,000 rows, took 2 s. With 40 of those statements asked for at
  once, all got 503, and other members and meters were still served.
- Each gap that README.md or NOTES.md names, and each sentence that README.md calls proved.

### The bug

**A full calendar or batch was refused for how its JSON was written.** A calendar of 200 windows got 413
if it was indented by four spaces, or had long names in escaped Cyrillic. So did 10,000 readings,
indented, with times to the microsecond. Both are within the documented limits, so both should be saved.

### For the owner to decide

The owner has since decided these, and NOTES.md has the rules as they are now. What follows is as the
review found it, with the costliest first. The figures are for a steady 2 kW, read every 15 minutes, which comes to 204.00 for the month.

1. **Whoever holds a meter's key can erase its bill, and nothing is flagged.** Adding a 0 W reading one
   second either side of each real one took the bill to 0.22. No reading conflicts, so the receipt, the
   statement and the staff's list all look normal. Resending the same instants as 0 W took it to 0.00,
   which shows only in the receipt and the list of readings. NOTES.md had said that this couldn't go unseen.
   It could be limited by refusing readings that are very late, or shown by listing them for staff.
2. **A meter that stops reporting isn't flagged.** One that stopped after a day gave a statement of 7.20
   with nothing unbilled, and wasn't on the staff's list. Silence for longer than the limit could be listed.
3. **A meter that's registered again is a second meter.** Nine days between the two weren't flagged, and
   a day that was sent under both keys was billed twice. Meters could be given dates of service.
4. **A downloaded statement can change without notice.** Late readings inside a gap that staff had settled
   as "waived" were billed, 7.20 for the day. Had staff charged for that gap, the member would have paid
   twice. The staff's list does show it, but then for good, since nothing marks it as dealt with.
5. **Nobody can lose the staff role or change a password.** Someone who leaves can still read every bill,
   change prices and issue keys.
6. **Staff can't undo a slip.** A meter that's registered to the wrong member stays theirs, with its
   readings. A tariff that's entered for the wrong month can be replaced but not removed, so it still
   takes over in that month.
7. **The staff's list of open gaps reads all of the month's readings,** until it has filled a page. It took
   12 s for 54 million, even with `?limit=1`. At that rate, about 500 meters that report every second would
   pass its limit of five minutes. A page could cover a set number of meters, but might then be empty.

One oddity needs no decision. Where the clocks went back across the start of a month, as in St John's on
2009-11-01, the 59 minutes that show October again are billed in November, by November's calendar.
