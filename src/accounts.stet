// Signing up, logging in and out, changing or resetting a password, and leaving the staff. Accounts
// are never deleted, since bills refer to them.
import json { Json }
import server/account
import server/http { Anyone, NoLimit, Request, Response, SignedIn, Staff }
import server/members
import server/rules
import server/verbs { Verbs }
import ./paging { Paging }
import ./state { database, staff_role }

// For this long after logging in, staff needn't send their password to issue a key or reset
// another's.
pub const password_grace = 10m

pub fn add_routes(edit router: http.Router<Text>) {
  router.write("POST /logout", log_out)
  router.read("GET /members", list)

  // These hash a password, so they get a longer time limit.
  router.with(members.slow, group => {
    group.write("POST /join", join)
    group.write("POST /login", log_in)
    group.write("POST /password", change_password)
    group.write("POST /members/:member/password", reset_password)
  })
}

// server/members limits the rate of these two itself.
fn join(_: Anyone<NoLimit>, request: Request) -> Response {
  members.sign_up_by_name(request, database)
}

fn log_in(_: Anyone<NoLimit>, request: Request) -> Response {
  members.log_in_by_name(request, database)
}

fn log_out(caller: SignedIn<Text>, request: Request) -> Response {
  members.log_out(request, caller, database)
}

// This ends all of the caller's sessions, and the library adds a new one's token to the reply.
fn change_password(caller: SignedIn<Text>, request: Request) -> Response {
  (current, new) = (account.password_in(request), account.password_in(request, "new_password"))
  members.new_password(request, caller, current, new, database, (_, member) => member.to_response())
}

// Setting the password ends the member's sessions. `as_staff` only covers lower roles, so it
// refuses the caller's own account and those of other staff.
fn reset_password(staff: Staff<Text>, request: Request, member: Str) -> Response {
  own = account.password_if_sent(request)
  members.confirm_caller(request, http.caller_of_staff(staff), own, database, password_grace)
  hash = members.hash_password(account.text_in(request, "new_password"), database)
  database.write(request, staff, (_, tx) => {
    members.set_password(edit tx, member, hash, members.as_staff(staff), database)
    http.empty(204)
  })
}

// Makes one of the staff an ordinary member. Their tokens need no attention, since each request
// reads the role again. Only main calls this, on the word of whoever starts the server.
pub fn remove_from_staff(name: Str) {
  database.change(rules.no_caller(), (_, tx) => {
    if tx.members.by_name(name) is some(leaver) and leaver.role >= staff_role {
      tx.allow_when_full()
      members.set_role(edit tx, leaver.id, 0, members.allowed_by_app(), database)
    } else {
      tx.log_after_commit("FORMER_STAFF names nobody on the staff, so nothing was changed")
    }
  })
}

data MemberList is Json { members: List<members.Member>, next: Text? }

fn list(_: Staff<Text>, paging: Paging) -> MemberList {
  page = database.members().list(paging.cursor, paging.limit)
  MemberList { members: page.items, next: page.next }
}
