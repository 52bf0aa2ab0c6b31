// The routes that show and download statements.
import error
import time { YearMonth }
import server/http { MaybeStaff, Request, Response, Staff }
import server/sheets
import server/verbs { Verbs }
import ./access { Holder }
import ./dues
import ./limits
import ./reports
import ./state { database }
import ./statement_data { Statement }
import ./statement_sheet

pub fn add_routes(edit router: http.Router<Text>) {
  router.with(reports.options, group => {
    group.read("GET /members/:member/statements/:month", show)
    group.read("GET /members/:member/statements/:month/csv", download)
  })

  // This has a row for each of the lines that a close may have.
  router.with(http.Options { ..reports.options, memory: limits.memory }, group => {
    group.read("GET /statements/:month/csv", download_all)
  })
}

fn show(who: MaybeStaff<Text>, request: Request, member: Str, month: YearMonth) -> Statement {
  account = access.account(who, member)
  holder = Holder { account, name: error.found(database.members().get(account.member_id)).name }
  (local_zone, now) = (reports.local_zone(), reports.now())
  database.read(request, state => match dues.standing(state, holder, month, local_zone, now) {
    :stated(statement) => statement
    :no_price(:no_tariff) =>
      fail error.conflict("the member has no tariff for that month", code: "no_tariff")
    :no_price(:no_calendar) =>
      fail error.conflict("the tariff has no calendar as the month begins", code: "no_calendar")
    :not_issued =>
      fail error.conflict("that month was closed without this statement", code: "not_issued")
  })
}

fn download(who: MaybeStaff<Text>, request: Request, member: Str, month: YearMonth) -> Response {
  var sheet = statement_sheet.new()
  statement_sheet.add_rows(edit sheet, show(who, request, member, month))
  sheets.download("statement-{month}-{member}.csv", sheet)
}

fn download_all(staff: Staff<Text>, request: Request, month: YearMonth) -> Response {
  holders = access.all_holders(staff, database.members())
  (local_zone, now) = (reports.local_zone(), reports.now())
  database.read(request, state => {
    var sheet = statement_sheet.new()
    for holder in holders {
      match dues.standing(state, holder, month, local_zone, now) {
        :stated(statement) => statement_sheet.add_rows(edit sheet, statement)
        :no_price(_) => if dues.owes_for(state, holder, month, local_zone, now) {
          statement_sheet.add_unpriced(edit sheet, holder.name, month)
        }
        :not_issued => {}
      }
    }

    sheets.download("statements-{month}.csv", sheet)
  })
}
