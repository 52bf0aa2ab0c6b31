// Who may see what. Routes for staff alone say so by taking `http.Staff`, and the rest ask here.
import error
import unicode
import server/api_keys
import server/http { MaybeStaff, SignedIn, Staff }
import server/members { Member, Members }
import server/saved_state { Tx }
import ./state { Meter, State }

// A member's account, which the caller has been allowed to see.
pub check Account { pub readonly member_id: Text }

// Someone else's account gets 404, as if it didn't exist.
pub fn account(who: MaybeStaff<Text>, member_id: Str) -> Account {
  claim succeeds == (who.staff is not none or who.caller.id == member_id)
  claim if succeeds { result.member_id == member_id }

  if who.staff is none and who.caller.id != member_id { fail error.not_found() }
  Account { member_id }
}

// An account, and the name that its statements show.
pub data Holder { account: Account, name: Text }

// Returns every member, in order of name.
pub fn all_holders(_: Staff<Text>, members: Members) -> List<Holder> {
  holders_of(members.list().items)
}

// Returns those who have a tariff or a meter, in order of name. Nobody else has anything to be
// billed for, and anyone may sign up, so the other accounts mustn't add to the work of a close.
pub fn billed_holders(_: Staff<Text>, state: State, members: Members) -> List<Holder> {
  var ids = Set<Text>()
  for row in state.enrollments.all() { ids.add(row.key().0) }
  for row in state.meters.all() { ids.add(row.value().member_id) }
  holders_of(ids.filter_map(id => members.get(id)))
}

fn holders_of(members: [Member]) -> List<Holder> {
  by_name = members.sorted_by(member => unicode.name_key(member.name))
  by_name.map(member => Holder { account: Account { member_id: member.id }, name: member.name })
}

// Returns the account's meters with their ids.
pub fn Account.meters(self, state: State) -> List<(Text, Meter)> {
  claim every (id, meter) in result {
    state.meters.row(id) == meter and meter.member_id == @member_id
  }

  claim every id: Text {
    if state.meters.row(id) is some(meter) and meter.member_id == @member_id {
      result.has((id, meter))
    }
  }

  claim result.all_distinct(((id, _)) => id)

  state.meters.all_with_key(it => it.member, @member_id).to_list()
}

// Someone else's meter gets 404 too.
pub fn meter(state: State, who: MaybeStaff<Text>, meter_id: Str) -> Meter {
  claim succeeds
    == (state.meters.row(meter_id) is some(stored)
      and (who.staff is not none or who.caller.id == stored.member_id))
  claim if succeeds { state.meters.row(meter_id) == result }
  claim if succeeds { who.staff is not none or who.caller.id == result.member_id }

  found = error.found(state.meters.get(meter_id))
  _ = account(who, found.member_id)
  found
}

// Returns the id of the meter whose key signed this request in.
pub fn calling_meter(tx: Tx, caller: SignedIn<Text>) -> Text {
  claim if succeeds {
    api_keys.list(tx.members, :team(result)).any(key => "key:{key.id}" == tx.caller_id)
  }

  meter_id = api_keys.team_of(tx.members, caller) else fail error.forbidden(code: "not_a_meter")

  // `team_of` claims nothing about its answer, so the proof of `State.rules` rests on this test.
  is_own_key = api_keys.list(tx.members, :team(meter_id)).any(key => "key:{key.id}" == tx.caller_id)
  if not is_own_key { fail error.forbidden(code: "not_a_meter") }
  meter_id
}
