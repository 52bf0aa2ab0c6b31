# Reviews

## 2027-01-07: third review, of what the second didn't try

One new bug was found, and is fixed. No wrong bill, lost data or breach of access was found. The owner has
since decided the questions below, and NOTES.md has the rules as they are now.

### What was tried

On the built server:

- Data written by three earlier builds, after a clean stop and after a kill. The energy and money were the
  same, and discards, closes and corrections then worked on it. The earlier builds refused the newer data.
- Each data file cut short, removed or with a byte changed. The server refused to start, answered 500
  `damaged`, or gave the right bills. Also a linked folder, a second server on it, files that couldn't
  grow (507, and nothing lost), and 256 MB of memory.
- A key revoked or replaced, a logout and a new password, each while a write was half sent. All got 401.
- Control characters, formulas and look-alikes in names, labels and notes, through a close, a kill and both
  kinds of download. Also 17 ways of writing `TIME_ZONE`, and two meters with one idempotency key.
- A close of 5,000 members on 168 windows a week (48 s), with a stop (nothing saved), a hang-up (it
  finished), and 32 callers posting readings throughout (119 s, and none waited over 0.6 s).
- Batches scattered over 31 million stored readings, 200,000 settlements, and years of daily calendars.

### The bug

**Once enough old calendars are stored, no month can be closed, even for one member on a flat tariff.**

- **Input:** Set up Ann as in TICKET.md, so that January comes to 4.80. Give each of seven other tariffs a
  calendar for every day of 2021 to 2025, with 96 windows of 15 minutes, named "00:00" to "23:45". That's
  12,782 calendars, and nobody is on any of them. Then `POST /months/2026-01/close`.
- **The right answer** is 201, with 4.80 due from Ann. Every calendar was accepted, none has any bearing on
  her bill, and neither README.md nor NOTES.md limits how many there may be.
- **What it did:** 500 `unsure`, "this needs more than a request's memory limit", in under a second, on every
  try and after a restart. The month stayed open, though its statements download at once. It closed only
  after 700 of the calendars had been deleted, and the reply gives no hint of that. Staff can't safely
  delete those that closed months were priced by, since those months would be corrected or left unpriced.
- **It comes sooner with more members.** Take 500 of the second review's members, where 800 could be closed.
  Their month closed beside three such tariffs, and got 413 `over_memory` beside four. So a cooperative
  that can close today can lose that just by entering each day's prices.

### For the owner to decide

1. **One late reading can refund a whole gap's charge, and the month being closed doesn't show that it needs
   settling again.** A gap of ten days in January was settled for 48.00, and January was closed. One reading
   then came for 15 minutes into the gap. February got a correction of -47.95 and closed, with nothing
   unbilled and an empty staff's list. That follows NOTES.md, but the gap that's left is only on January's
   list, so staff have to check every closed month's list before each close.
2. **A forgotten password can't be reset.** Changing it takes the old one, and a meter can't be moved. So
   that member can never see their own bills again, except by asking staff for them.
3. **A stranger can join under a name that looks like a member's,** such as "ann" with a Cyrillic "а". The
   list of members gives staff nothing else to tell them apart by, and a meter that's put on the wrong one
   can't be hidden from them.
4. **A stranger can take a name that's meant for new staff.** The server then only logs a warning, and adds
   nobody. With `FORMER_STAFF` in the same start, that left no staff, and it takes another start to add some.

## 2027-01-07: second review, after ends, closing and discards

One bug was found, and is fixed. No wrong bill, lost data or breach of access was found. The owner has since
decided the questions below, and NOTES.md has the rules as they are now.

### What was tried

On the built server:

- 15,600 random steps against a separate model, clustered at the ends of months, in seven time zones. They
  had 2,900 discards, 365 closes and 160 restarts in a random zone, among readings, ends, settlements and
  new prices. Every correction, due and gap matched, and no closed statement changed.
- Two closes at once while six callers posted, discarded and changed prices, with five kills. Each close was
  all or none, all 10,560 acknowledged discards lasted, and the dues added up to the cent.
- Odd times, ids and months, repeats with an idempotency key, and the largest bill and its refund. A
  stranger, a member, a meter and a leaver each tried to discard and to close.
- A close of 54 million readings (19 s), 86,400 discards in a row (a statement then took 0.8 s), and five
  years of hourly prices for 300 members (the last close took 13 s).
- The gaps that README.md and NOTES.md name for closing and discarding, and each sentence that README.md
  calls proved.

### The bug

**A month can't be closed for 900 members whose price changes every quarter of an hour.**

- **Input:** Give one tariff a calendar for each day of 2026-01. Each has 96 windows of 15 minutes, named
  "00:00" to "23:45", at 0.11 on the 1st, 0.12 on the 2nd and so on. Put 900 members on it from 2026-01, so
  that each statement has 2,976 lines. They need no meters. Then `POST /months/2026-01/close`.
- **The right answer** is 201. The calendars are within their limit, and README.md says that a close may
  take an hour and save 64 MiB of statements. These come to about 49 MiB, going by the 44 MiB that 800 took.
- **What it did:** 413 `over_memory`, "nothing was saved, so ask for less at once", on every try and after a
  restart. Staff can't ask for less, and months close in order, so billing stops there. It did the same
  with 1,000 members who had a reading every 15 minutes, though all their statements download in 16 s.
  It closed 800 such members, and 1,000 on half-hourly prices.

### For the owner to decide

1. **A discard also blocks the right value for that instant.** This is the first open question in NOTES.md.
   In the ticket's day of 4.80, the noon reading came as 1,000,000 W and was discarded, and the meter then
   sent 2,000 W for noon. It got 200, and the bill stayed at 4.70, with a gap for staff to settle.
   Discarding the wrong reading is just as final.
2. **Nothing records who discarded a reading, when or why,** as a settlement does. The log has the caller
   and the meter, but not which reading. So a disputed discard can be hard to trace.
3. **One meter's late readings can hold up everyone's close,** as README.md warns. For a member with 54
   million readings, one late reading every two seconds made each close fail after a minute, and made other
   meters wait 10 s. The reply is 503 "it can't be done now", which doesn't say whose meter to stop.
4. **The download of all members leaves out, without a word, a member who has energy but no tariff.** A
   close does catch that, but only for a month that gets closed. The download could have a row for them.

## 2027-01-07: independent review

One bug was found, and is fixed. No bill was found that breaks a rule in SPEC.md.

### What was tried

On the built server:

- Odd times, numbers, months, labels, paths and cursors, including another meter's cursor.
- Statements against a separate model, in months when the clocks change, in nine time zones.
- Keys issued at once, repeated and replaced 130 times, and four kills while readings were arriving.
- The largest member, with 20 meters and a reading every second: 54 million readings. The statement
  took 14 s. The largest gap list, of 878,000 rows, took 2 s. With 40 of those statements asked for at
  once, all got 503, and other members and meters were still served.
- Each gap that README.md or NOTES.md names, and each sentence that README.md calls proved.

### The bug

**A full calendar or batch was refused for how its JSON was written.** A calendar of 200 windows got 413
if it was indented by four spaces, or had long names in escaped Cyrillic. So did 10,000 readings,
indented, with times to the microsecond. Both are within the documented limits, so both should be saved.

### For the owner to decide

The owner has since decided these, and NOTES.md has the rules as they are now. What follows is as the
review found it, with the costliest first. The figures are for a steady 2 kW, read every 15 minutes, which comes to 204.00 for the month.

1. **Whoever holds a meter's key can erase its bill, and nothing is flagged.** Adding a 0 W reading one
   second either side of each real one took the bill to 0.22. No reading conflicts, so the receipt, the
   statement and the staff's list all look normal. Resending the same instants as 0 W took it to 0.00,
   which shows only in the receipt and the list of readings. NOTES.md had said that this couldn't go unseen.
   It could be limited by refusing readings that are very late, or shown by listing them for staff.
2. **A meter that stops reporting isn't flagged.** One that stopped after a day gave a statement of 7.20
   with nothing unbilled, and wasn't on the staff's list. Silence for longer than the limit could be listed.
3. **A meter that's registered again is a second meter.** Nine days between the two weren't flagged, and
   a day that was sent under both keys was billed twice. Meters could be given dates of service.
4. **A downloaded statement can change without notice.** Late readings inside a gap that staff had settled
   as "waived" were billed, 7.20 for the day. Had staff charged for that gap, the member would have paid
   twice. The staff's list does show it, but then for good, since nothing marks it as dealt with.
5. **Nobody can lose the staff role or change a password.** Someone who leaves can still read every bill,
   change prices and issue keys.
6. **Staff can't undo a slip.** A meter that's registered to the wrong member stays theirs, with its
   readings. A tariff that's entered for the wrong month can be replaced but not removed, so it still
   takes over in that month.
7. **The staff's list of open gaps reads all of the month's readings,** until it has filled a page. It took
   12 s for 54 million, even with `?limit=1`. At that rate, about 500 meters that report every second would
   pass its limit of five minutes. A page could cover a set number of meters, but might then be empty.

One oddity needs no decision. Where the clocks went back across the start of a month, as in St John's on
2009-11-01, the 59 minutes that show October again are billed in November, by November's calendar.
