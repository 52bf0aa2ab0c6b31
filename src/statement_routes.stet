// The routes that show and download statements.
import error
import time { YearMonth }
import server/http { MaybeStaff, Request, Response, Staff }
import server/sheets
import server/verbs { Verbs }
import ./access { Holder }
import ./dues
import ./limits
import ./reports
import ./state { database }
import ./statement_data { Statement }
import ./statement_sheet

pub fn add_routes(edit router: http.Router<Text>) {
  router.with(reports.options, group => {
    group.read("GET /members/:member/statements/:month", show)
    group.read("GET /members/:member/statements/:month/csv", download)
  })

  // This has a row for each of the lines that a close may have.
  router.with(http.Options { ..reports.options, memory: limits.memory }, group => {
    group.read("GET /statements/:month/csv", download_all)
  })
}

fn show(who: MaybeStaff<Text>, request: Request, member: Str, month: YearMonth) -> Statement {
  account = access.account(who, member)
  name = error.found(database.members().get(account.member_id)).name
  (local_zone, now) = (reports.local_zone(), reports.now())
  database.read(
    request,
    state => dues.shown_to(state, Holder { account, name }, month, local_zone, now),
  )
}

fn download(who: MaybeStaff<Text>, request: Request, member: Str, month: YearMonth) -> Response {
  var sheet = statement_sheet.new()
  statement_sheet.add_rows(edit sheet, show(who, request, member, month))
  sheets.download("statement-{month}-{member}.csv", sheet)
}

fn download_all(staff: Staff<Text>, request: Request, month: YearMonth) -> Response {
  holders = access.all_holders(staff, database.members())
  (local_zone, now) = (reports.local_zone(), reports.now())
  database.read(request, state => {
    var sheet = statement_sheet.new()
    for holder in holders {
      shown = dues.shown_to(
        state, holder, month, local_zone, now,
      ) catch error.Error { status: 409, .. } {
        // They have no statement for that month.
        if dues.owes_for_open_month(state, holder, month, local_zone, now) {
          statement_sheet.add_unpriced(edit sheet, holder.name, month)
        }

        continue
      }

      statement_sheet.add_rows(edit sheet, shown)
    }

    sheets.download("statements-{month}.csv", sheet)
  })
}
