// Who may see what. Routes for staff alone say so by taking `http.Staff`, and the rest ask here.
import error
import server/http { MaybeStaff }
import ./state { Meter, State }

// A member's account, which the caller has been allowed to see.
pub check Account { pub readonly member_id: Text }

// Someone else's account gets 404, as if it didn't exist.
pub fn account(who: MaybeStaff<Text>, member_id: Str) -> Account {
  claim succeeds == (who.staff is not none or who.caller.id == member_id)
  claim if succeeds { result.member_id == member_id }

  if who.staff is none and who.caller.id != member_id { fail error.not_found() }
  Account { member_id }
}

// Returns the account's meters with their ids.
pub fn Account.meters(self, state: State) -> List<(Text, Meter)> {
  state.meters.all_with_key(it => it.member, @member_id).to_list()
}
