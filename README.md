# Meter energy billing

This is an HTTP service that bills the members of a small energy cooperative by time-of-use tariffs.
Each member's meter posts timestamped watt readings under its own key. The service turns them into energy,
splits that exactly where a tariff window starts or ends, and gives each member a monthly statement.

It never guesses. Where two readings are too far apart, the time between them is flagged as a gap, left
unbilled, and listed for staff to settle. Staff close each month once it has ended, so that its statements
can go out as bills.

## Billing a first month

Build the server and start it. This makes "clerk" the first member of staff.

```sh
stet build
TIME_ZONE=Europe/Berlin STAFF_NAME=clerk STAFF_PASSWORD='a long password' tmp/main
```

Once it's listening, run this in another shell. It needs bash, curl and Python. It puts Ann on a tariff, posts
three readings from her meter, settles a gap and closes the month. A close is for good, so try it on data
that you won't keep.

```sh
call() { curl -s -X "$2" "127.0.0.1:8080$3" ${1:+-H "Authorization: Bearer $1"} ${4:+--json "$4"}; echo; }
field() { python3 -c "import json, sys; print(json.load(sys.stdin)['$1'])"; }

staff=$(call '' POST /login '{"name": "clerk", "password": "a long password"}' | field token)
ann=$(call '' POST /join '{"name": "ann", "password": "another password"}' | field id)

call $staff PUT /tariffs/home/calendars/2026-01-01 '{"base_price": 0.10, "windows": [
  {"name": "evening", "days": ["mon", "tue", "wed", "thu", "fri"],
   "from": "17:00", "to": "21:00", "price": 0.40}]}'
call $staff PUT /members/$ann/tariffs/2026-01 '{"tariff": "home"}'
meter=$(call $staff POST /members/$ann/meters '{"label": "house", "gap_limit_seconds": 900}' | field id)
key=$(call $staff POST /meters/$meter/key '{"password": "a long password"}' | field key)

call $key POST /readings '{"readings": [
  {"at": "2026-01-05T16:55:00+01:00", "watts": 6000},
  {"at": "2026-01-05T17:10:00+01:00", "watts": 6000},
  {"at": "2026-01-05T19:00:00+01:00", "watts": 500}]}'

# 0.5 kWh at 0.10 and 1 kWh at 0.40 come to 0.45. From 17:10 to 19:00 is a gap,
# and the meter has been silent since.
call $staff GET /members/$ann/statements/2026-01/csv
call $staff POST /meters/$meter/settlements \
  '{"from": "2026-01-05T17:10:00+01:00", "to": "2026-01-05T19:00:00+01:00", "note": "Estimated", "amount": 1.50}'
call $staff GET /members/$ann/gaps/2026-01/csv

# Check everyone's statements, and then close the month. Ann's has 1.95 due.
call $staff GET /statements/2026-01/csv
call $staff POST /months/2026-01/close
```

The rest of this page says [what's proved and what's tested](#whats-proved-and-whats-tested), and then
covers [running the server](#running-the-server), [what staff need to know](#what-staff-need-to-know),
[the routes](#routes) and [the limits](#how-large-a-month-can-be-closed). NOTES.md has the finer rules.

## What's proved, and what's tested

A month's energy and what it costs are proved, going by the stored readings. No energy is gained or lost at a
window's boundary, none is billed inside a gap, and the order in which readings arrive makes no difference.
Reading requests, writing JSON and CSV, and the work of closing a month are only tested. To check it all, run
`stet prove --thorough` and then `stet test --thorough --scripts`.

Below, energy and gaps go only by the readings that haven't been discarded.

### Proved of a statement

These hold for a statement as it's worked out, whatever is stored.

- Each line has the energy of just those seconds of the month in which its window and price applied,
  going by the stored readings of all the member's meters and no others, each until its end of service.
  It's priced to the nearest cent, and no two lines have the same window and price.
- The total has all of that energy, and its money and milliwatt-seconds are the sums of the lines.
- The tariff is the one that was entered for that month, or else for the nearest month before it. Each
  day has the calendar that took effect most recently. Each minute has the price of a window that's open
  then by the local clock, or the base price if none is.
- The check for overlapping windows finds every overlap, and nothing else.
- Each meter that has a gap or is silent in the month is listed once, with the month's seconds that lie
  in its gaps or its silence.
- It has one charge for each of the member's gaps that's settled for more than 0 and has its last second
  in the month, and no others. No second of such a gap has any energy to bill, in any month. Copying the
  agreed amount and the gap's times onto the statement is only tested.
- `due` is the total's amount plus the charges and the corrections.
- Given where the month begins and ends, it's refused only if there's no tariff or no calendar.

### Proved of closed months

- No route can reopen a month, or add, alter or remove one of its stored statements once it's closed.
  This is checked on every change too.
- The arithmetic of corrections is right. A month's correction is what it costs now less what has been
  billed for it, in energy and in money, and is left out if both are zero. If every closed month gets its
  correction, a member's dues add up to what those months cost.

That every closed month does get its correction is only tested. That takes noticing that the month has
changed, as by a late reading or a discard, looking up what it costs and what was billed, and saving the
result at the next close. So it's tested, and not proved, that dues add up across closes, and that nobody
ends up paying for both a gap and its energy.

### Proved of readings and gaps

- An interval's energy is its mean power times its length, rounded down to a milliwatt-second. Its
  pieces add up to exactly that, apart from any that belong to another month or follow the meter's end,
  and none is negative.
- A month is cut into periods with no holes or overlaps, the rate is the same in every minute of a
  period, and each period gets just the energy between its own two ends.
- A meter's gap list has each gap that reaches into the month once, as open or settled. A gap lies
  between two consecutive stored readings that are over the limit apart, and stops at the meter's end,
  or it runs from the last reading to an end that's over the limit later. A meter with no end is listed as
  silent just when its last reading is over the limit ago. All else on the list is a superseded settlement.
- The check behind `closed_months` says yes just when a settlement that reaches into the month is no longer
  one of the meter's gaps. Asking it about the right months, on the right list, is only tested.
- From a meter's first reading until its end, or until now, every second is either billed or in a gap
  or a silence, and never both. Only a last stretch that's no longer than the limit is neither.
- No second from a meter's end onwards is billed, or is in a gap or a silence.
- Saving a batch leaves each instant with the lowest power that has been reported for it, unless it was
  discarded. So the same readings give the same energy and gaps, however they're ordered, split into
  batches or repeated.
- After a discard, the meter's energy and unbilled time are as if it had never sent anything for that
  instant, whatever it sent before or sends afterwards. Every other meter's energy, gaps and silence stay
  as they were.
- Once its caller and its time are accepted, a discard is refused just when the meter has no reading at
  that time, or it's already discarded. That refusal changes nothing.

### Proved of access

- No route can remove a meter or change anything of it but its end, alter a settlement, remove a reading,
  bring back a discarded one, raise an instant's lowest power or lower its highest. Only a meter's own key
  adds to its readings, and only staff register meters, change their ends, discard readings, settle gaps,
  withdraw settlements, close months, or change calendars and members' tariffs. These are checked on every
  change too. That only staff issue or revoke a meter's key is only tested.
- The check that guards an account or a meter lets in its member and staff, and nobody else. To a member,
  it answers for someone else's meter exactly as for one that doesn't exist.

### Where the proofs stop

The proofs run from a batch that has been parsed to the stored rows, and from those to the figures of a
statement or a gap list. They cover calls that return, so they don't rule out a panic or a timeout. They
take the store's word for its tables, the server library's for who the caller is and whether they're still
staff, and the time zone library's for the local clock. Its rules are built in, so rebuild with newer ones
if your clocks' dates change. Nothing shows that a meter's readings are true or complete.

Two more rules are checked at run time and tested, but aren't proved. A member has at most 20 meters, and
readings and calendars come out of the store in order of time.

### Only tested

- The routes around the proved code are tested. They read a request, pass on the right member, meter, month
  and time of the request, save an end, remove a tariff, refuse a bad calendar, end or settlement, and write
  JSON and CSV. src/scenes/against_model.tests compares statements and gap lists, in both forms, with an
  independent model after random edits, readings, discards, ends, settlements and closes.
- Closing is tested, along with its refusals. It freezes each statement as it then stood, and shows that from
  then on. It's all or none despite crashes and disk faults, and a change made during it is billed once.
- Tests check where a month begins and ends, including when the clocks change. There's no statement for
  9999-12.
- Tests check the kWh figures, a statement's count of gaps, its lines that have no energy, and the order of
  lines, gaps, charges and corrections. They also check a receipt's three counts, the highest power shown for
  an instant, the mark on a discarded one, the staff's list, and the download of all members, with its
  `unpriced` rows.
- Readings that are sent at the same time give the same bill as those sent in order.
- Every route makes its access check, and no reply to another member, a meter or a stranger changes with a
  member's meters, readings, ends, settlements or tariffs. How long a reply takes isn't tested.
- A leaver loses the staff's access, even if the server crashes or its disk fails as it starts, and a new
  password ends every session. Meter keys outlast both.
- Only staff reset a password, and never that of current staff. A reset ends the member's sessions and no
  meter's key.
- A revoked key stops working, and acknowledged readings and discards survive crashes and disk faults.
- The largest calendar and batch are accepted, even indented. test/run.stet bills one meter's month with a
  reading every second, which takes about a second. A report takes longer for each such meter. The script also
  closes that month, checks that later statements and the staff's list don't read it again, and discards a
  reading.
- A month within the limits closes, and one past them is refused by name. The scripts in test/ close
  900 members on quarter-hourly prices, the most lines, and a month beside 12,782 old calendars.
  src/drafts.tests tries the other counts, and that a close depends only on the calendars that price its
  months. slow/largest_close.stet reaches all of the counts at once, and has to be run by hand. The refusal
  for time was only tried by hand, with a shorter limit.

## Running the server

`TIME_ZONE` is required, and its clocks decide when windows and months begin. The server listens on `HOST` and
`PORT`, which are 127.0.0.1 and 8080 by default. It keeps its data in the folder that `DATA` names, or else
in data/.

`STAFF_NAME` and `STAFF_PASSWORD` add a member of staff, so start it again with a new name to add another. If
that name is taken, the log says so and nobody is added, so choose another.

When one of the staff leaves, start it with `FORMER_STAFF` set to their name. They become an ordinary
member for good, even under a token that they already hold. If the name isn't staff, the log says so and
nothing changes. The meter keys that they issued keep working until they're replaced or revoked.

## What staff need to know

**A meter's key is trusted: whoever holds it can alter that meter's past bills,** by adding readings or
lowering them, and nothing flags that. Issue a new key if someone else may have a copy.

**Get a member's `id` from that person before you register a meter or reset a password.** Anyone may join,
and two names can look alike. They're given their `id` when they join or log in, so ask them to keep it.

A meter that has stopped reporting for longer than its gap limit is shown as `silent` from its last
reading until now, wherever gaps are shown. A meter that has never reported shows nothing: it has no gap, and
isn't on the staff's list.

When a meter is replaced, or was registered to the wrong member, staff end its service. Time from then on
is neither billed nor flagged.

When a meter sends nonsense, staff discard that reading, and its energy and gaps are then worked out as if
it had never been sent. It stays in the meter's list of readings, with `"discarded": true`. **A discard
can't be undone, and nothing that the meter sends for that instant counts again.**

Closing a month freezes its statements. Whatever changes afterwards, such as a late reading or a new price,
is carried forward as a correction on the next open statement. A statement's `due` is its total, plus any
charges that staff agreed for gaps, plus those corrections.
**A close can't be undone, and the first one decides where billing starts.**

A late reading in a settled gap supersedes the settlement, and so refunds its charge. Before each close, look
at `closed_months` on the staff's list. In each month that it names, settle what's left of the gap, and
withdraw the old settlement.

## Routes

"Member" means the member concerned, or staff. A `:month` is written as 2026-01. The lists marked
"paged" take `?limit=`, and `?cursor=` with the last reply's `next`.

| Route | Who | What it does |
|-|-|-|
| `POST /join`, `POST /login` | Anyone | Returns an `id` and a `token` for a `name` and `password` |
| `POST /logout` | Signed in | Ends the session |
| `POST /password` | Signed in | Replaces their `password` with `new_password`, ends all their sessions, and answers as logging in does |
| `GET /members` | Staff | Lists the members, paged |
| `POST /members/:member/password` | Staff | Resets a member's password to `new_password`, and ends their sessions. Staff confirm their own `password` as for a key. It's refused for current staff |
| `GET /tariffs` | Signed in | Lists every tariff's calendars, paged |
| `PUT`, `DELETE /tariffs/:tariff/calendars/:date` | Staff | Sets or removes the calendar that takes effect on that date |
| `PUT`, `DELETE /members/:member/tariffs/:month` | Staff | Puts a member on a tariff from that month, until any later month that has its own, or removes that entry |
| `GET /members/:member/tariffs` | Member | Lists their tariffs |
| `POST /members/:member/meters` | Staff | Registers a meter. Its gap limit is 900 seconds unless one is given |
| `GET /members/:member/meters` | Member | Lists their meters |
| `POST`, `DELETE /meters/:meter/key` | Staff | Issues a key in place of the old one, or revokes it |
| `PUT`, `DELETE /meters/:meter/end` | Staff | Sets or moves the end of its service to the time `at`, or removes it |
| `POST /readings` | A meter's key | Adds up to 10,000 readings, in any order |
| `GET /meters/:meter/readings` | Member | Lists its readings, paged, from `?since=` if that's given |
| `POST /meters/:meter/readings/discard` | Staff | Discards the reading whose time is `at`, with every value that was sent for it |
| `GET /members/:member/statements/:month` | Member | The statement. Add `/csv` to download it |
| `GET /statements/:month/csv` | Staff | Downloads every member's statement, in order of name, whether or not the month is closed. In an open month, someone who has something to pay but no tariff or no calendar gets one `unpriced` row |
| `POST /months/:month/close` | Staff | Freezes every member's statement for that month, or none |
| `GET /meters/:meter/gaps/:month` | Member | Lists the meter's gaps |
| `GET /members/:member/gaps/:month/csv` | Member | Downloads the gaps of all their meters |
| `GET /gaps/:month` | Staff | Lists the meters that are silent, or have open gaps or superseded settlements, paged. For the month after the last closed one, each row's `closed_months` names the closed months that have a superseded settlement |
| `POST /meters/:meter/settlements` | Staff | Settles the gap `from` one time `to` another, with a `note` and any `amount` to charge |
| `POST /meters/:meter/settlements/withdraw` | Staff | Removes the settlement with that `from` and `to` |
| `GET /healthz` | Anyone | Says whether the server is ready |

The staff's list, `GET /gaps/:month`, may read all of the month's readings, however small the page. That
took 12 seconds for 54 million. At that rate it would pass its limit of five minutes at a little over a
billion, which is about 500 meters that report every second. For `closed_months` it reads only a few
readings for each settlement, however many those months have.

## How large a month can be closed

Any month within all of these limits can be closed. Past one, the close gets 413 `over_limit`, whose message
names the limit and says that nothing was saved.

| A close may have | At most | How to count them |
|-|-|-|
| Members | 50,000 | Those who have a meter, or a tariff for any month. Other accounts don't count |
| Meters | 100,000 | All that have been registered, ended or not |
| Statement lines | 5,000,000 | The `window` rows in the download of all members. A line counts once more for each 30 bytes, or part of that, by which its window's name is over 30 bytes |
| Charges | 250,000 | The `charge` rows in that download |
| Changes to closed months | 500,000 | One for each member and closed month whose readings, charges, prices, end of service or time zone have changed since the last close, even if that makes no correction |
| Hours of work | 24 | That's enough for the other limits, and for about 300 billion readings in the months that are closed or corrected |

A price that's new every quarter of an hour gives a member 2,976 lines in a month of 31 days, so 1,680 such
members can be closed. Calendars don't count towards any limit, so old ones can be kept.

The server also needs the memory. A million lines take about 250 MB while they're closed, and all of the
limits at once took 3.5 GB, so give it 8 GB for that. With too little, a close gets `over_memory` and saves
nothing.

A close first works out the statements, while **meters and everyone else carry on.** Then it saves them
in one step, and only for that do meters and other writes wait. These were measured on four cores:

| What was closed | The close took | Meters waited at most |
|-|-|-|
| One member's 54 million readings (20 meters, every second) | 12 s | 0.01 s |
| The month after that, which had almost none | 0.01 s | 0.01 s |
| 10,000 members, each with a meter that's read daily | 20 s | 0.2 s |
| 1,000 such members, after five years of closed months | 4 s | 0.03 s |
| The same, when a new price had changed all five years | 2 minutes | 0.7 s |
| 900 members on quarter-hourly prices | 8 s | 0.6 s |
| 1,680 of them, which is 5 million lines | 15 s | 1.6 s |
| The most members, meters, lines, charges and changes, all at once | 8 minutes | 9 s |

Just after a close of that last size, one batch of readings got 500 `unsure` while the store tidied its files.
Sending a batch again is always safe. Such a close also needs nearly all of the 10 seconds that its last step
may take. On another machine with four cores, meters waited 9 to 11 seconds, and one close in four got 503
and saved nothing.

A close counts a closed month's readings only if that month has changed for that member since the last
close. The same goes for the next open statement, which reads a changed month each time until it's closed. A
statement, or the download of all of them, may take five minutes.

Whatever changes while a close is being worked out is still included: the last step redoes the members
concerned, which for a calendar is those whose closing or closed months it prices. Meters wait 10 seconds at
most for that. If it needs longer, as when late readings keep coming for a member with 40 million in the
month, the close fails and saves nothing. Try it again once they've stopped.
