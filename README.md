# Meter energy billing

An HTTP service for a small energy cooperative. Meters post timestamped watt readings, each under its
own key. The service turns them into energy, splits that exactly where a tariff window starts or ends,
and gives each member a monthly statement. Where two readings are too far apart, the time between them
is flagged as a gap, left unbilled, and listed for staff to settle. NOTES.md has the finer rules and
the open questions.

## Running it

    stet build
    TIME_ZONE=Europe/Berlin STAFF_NAME=clerk STAFF_PASSWORD='a long password' tmp/main

`TIME_ZONE` is required, and its clocks decide when windows and months begin. `STAFF_NAME` and
`STAFF_PASSWORD` add a member of staff, so start it again with a new name to add another. It listens on
`HOST` and `PORT` (127.0.0.1:8080), and keeps its data in the folder `DATA` (data).

In another shell:

```sh
call() { curl -s -X "$2" "127.0.0.1:8080$3" ${1:+-H "Authorization: Bearer $1"} ${4:+--json "$4"}; echo; }
field() { python3 -c "import json, sys; print(json.load(sys.stdin)['$1'])"; }

staff=$(call '' POST /login '{"name": "clerk", "password": "a long password"}' | field token)
ann=$(call '' POST /join '{"name": "ann", "password": "another password"}' | field id)

call $staff PUT /tariffs/home/calendars/2026-01-01 '{"base_price": 0.10, "windows": [
  {"name": "evening", "days": ["mon", "tue", "wed", "thu", "fri"],
   "from": "17:00", "to": "21:00", "price": 0.40}]}'
call $staff PUT /members/$ann/tariffs/2026-01 '{"tariff": "home"}'
meter=$(call $staff POST /members/$ann/meters '{"label": "house", "gap_limit_seconds": 900}' | field id)
key=$(call $staff POST /meters/$meter/key '{"password": "a long password"}' | field key)

call $key POST /readings '{"readings": [
  {"at": "2026-01-05T16:55:00+01:00", "watts": 6000},
  {"at": "2026-01-05T17:10:00+01:00", "watts": 6000},
  {"at": "2026-01-05T19:00:00+01:00", "watts": 500}]}'

# 0.5 kWh at 0.10 and 1 kWh at 0.40 come to 0.45. From 17:10 to 19:00 is a gap.
call $staff GET /members/$ann/statements/2026-01/csv
call $staff POST /meters/$meter/settlements \
  '{"from": "2026-01-05T17:10:00+01:00", "to": "2026-01-05T19:00:00+01:00", "note": "Power cut, waived"}'
call $staff GET /members/$ann/gaps/2026-01/csv
```

## Routes

"Member" means the member concerned, or staff. A `:month` is written as 2026-01. The lists marked
"paged" take `?limit=`, and `?cursor=` with the last reply's `next`.

| Route | Who | What it does |
|-|-|-|
| `POST /join`, `POST /login` | Anyone | Returns an `id` and a `token` for a `name` and `password` |
| `POST /logout` | Signed in | Ends the session |
| `GET /members` | Staff | Lists the members, paged |
| `GET /tariffs` | Signed in | Lists every tariff's calendars, paged |
| `PUT`, `DELETE /tariffs/:tariff/calendars/:date` | Staff | Sets or removes the calendar that takes effect on that date |
| `PUT /members/:member/tariffs/:month` | Staff | Puts a member on a tariff from that month on |
| `GET /members/:member/tariffs` | Member | Lists their tariffs |
| `POST /members/:member/meters` | Staff | Registers a meter. Its gap limit is 900 seconds unless one is given |
| `GET /members/:member/meters` | Member | Lists their meters |
| `POST`, `DELETE /meters/:meter/key` | Staff | Issues a key in place of the old one, or revokes it |
| `POST /readings` | A meter's key | Adds up to 10,000 readings, in any order |
| `GET /meters/:meter/readings` | Member | Lists its readings, paged, from `?since=` if that's given |
| `GET /members/:member/statements/:month` | Member | The statement. Add `/csv` to download it |
| `GET /meters/:meter/gaps/:month` | Member | Lists the meter's gaps |
| `GET /members/:member/gaps/:month/csv` | Member | Downloads the gaps of all their meters |
| `GET /gaps/:month` | Staff | Lists the meters with open gaps or superseded settlements, paged |
| `POST /meters/:meter/settlements` | Staff | Settles a gap with a note |
| `GET /healthz` | Anyone | Says whether the server is ready |

## What's proved, and what's tested

Proved, for every input:

- An interval's energy is its mean power times its length, rounded down to a milliwatt-second. Its
  pieces add up to exactly that, apart from any that belong to another month, and none is negative.
- A month is cut into periods with no holes or overlaps, the rate is the same in every minute of a
  period, and each period gets just the energy between its own two ends.
- Every two consecutive readings that are over the limit apart are flagged as a gap, no others are, and
  no time inside a gap has any energy to bill.
- Saving two readings leaves the same rows in either order, and saving one again changes nothing.
- Each line of a bill has all the energy used at its rate, priced to the nearest cent. A statement's
  total money and milliwatt-seconds are the sums of its lines.
- The check that guards an account or a meter lets in only its member and staff.

Checked on every change to the data: only a meter's own key adds to its readings, no reading or
settlement is removed, a meter keeps its member and its gap limit, and only staff change meters,
calendars, members' tariffs and settlements.

Only tested:

- Which rate a calendar gives for a minute, and where a month begins, including when the clocks change.
- Finding a member's meters, readings, tariff and calendars for the month, and passing them to the
  proved code. So is the whole path from shuffled, repeated and simultaneous requests to the same bill.
- Gap lists, settling, the kWh figures and the CSV files.
- That every route makes its access check, that a revoked key stops working, and that acknowledged
  readings survive crashes and disk faults.
- Size. test/run.stet bills a month with a reading every second, which takes about a second.
