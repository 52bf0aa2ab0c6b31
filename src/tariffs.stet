// The routes for tariffs. A tariff is a named series of calendars. Each takes effect at local
// midnight on its date, and lasts until the next one does.
import error
import json { Json }
import time { Date, YearMonth }
import server/http { MaybeStaff, Request, Response, SignedIn, Staff }
import server/verbs { Verbs }
import ./access
import ./calendar { Calendar }
import ./paging { Paging }
import ./state { database, TariffName }

pub fn add_routes(edit router: http.Router<Text>) {
  router.read("GET /tariffs", list_calendars)

  // The largest calendar takes about 220 KB, if it's indented and its names are escaped.
  router.with(http.Options { max_body: 512 << 10 }, group => {
    // allow(mass-assignment): staff set every field of a calendar
    group.write("PUT /tariffs/:tariff/calendars/:starts", put_calendar)
  })

  router.write("DELETE /tariffs/:tariff/calendars/:starts", delete_calendar)
  router.read("GET /members/:member/tariffs", list_enrollments)
  router.write("PUT /members/:member/tariffs/:month", enroll)
  router.write("DELETE /members/:member/tariffs/:month", delete_enrollment)
}

data CalendarView is Json { tariff: Text, starts: Date, calendar: Calendar }
data CalendarList is Json { calendars: List<CalendarView>, next: Text? }

fn list_calendars(_: SignedIn<Text>, request: Request, paging: Paging) -> CalendarList {
  database.read(request, state => {
    page = state.calendars.all().page(paging.cursor, paging.limit, ((tariff, starts), calendar) => {
      CalendarView { tariff, starts, calendar }
    })

    CalendarList { calendars: page.items, next: page.next }
  })
}

fn put_calendar(
  staff: Staff<Text>,
  request: Request,
  tariff: TariffName,
  starts: Date,
  calendar: Calendar,
) -> Response {
  if calendar.has_overlap() {
    fail error.bad_request("two windows cover the same time", code: "windows_overlap")
  }

  database.write(request, staff, (state, _) => {
    state.calendars.put((tariff, starts), calendar)
    http.json_of(200, CalendarView { tariff, starts, calendar })
  })
}

fn delete_calendar(staff: Staff<Text>, request: Request, tariff: Str, starts: Date) -> Response {
  database.write(request, staff, (state, _) => {
    if not state.calendars.has((tariff, starts)) { fail error.not_found() }
    state.calendars.remove((tariff, starts))
    http.empty(204)
  })
}

data Choice is Json { tariff: TariffName }
data Enrollment is Json { starts: YearMonth, tariff: Text }
data EnrollmentList is Json { tariffs: List<Enrollment> }

fn list_enrollments(who: MaybeStaff<Text>, request: Request, member: Str) -> EnrollmentList {
  account = access.account(who, member)
  database.read(request, state => {
    rows = state.enrollments.all().under(account.member_id).to_list()
    EnrollmentList { tariffs: rows.map((((_, starts), tariff)) => Enrollment { starts, tariff }) }
  })
}

// Puts a member on a tariff, from this month until their next enrollment.
fn enroll(
  staff: Staff<Text>,
  request: Request,
  member: Str,
  month: YearMonth,
  choice: Choice,
) -> Response {
  database.write(request, staff, (state, tx) => {
    _ = error.found(tx.members.get(member))
    if state.calendars.count_under(choice.tariff) == 0 {
      fail error.conflict("that tariff has no calendars", code: "unknown_tariff")
    }

    state.enrollments.put((member, month), choice.tariff)
    http.json_of(200, Enrollment { starts: month, tariff: choice.tariff })
  })
}

fn delete_enrollment(
  staff: Staff<Text>,
  request: Request,
  member: Str,
  month: YearMonth,
) -> Response {
  database.write(request, staff, (state, _) => {
    if not state.enrollments.has((member, month)) { fail error.not_found() }
    state.enrollments.remove((member, month))
    http.empty(204)
  })
}
