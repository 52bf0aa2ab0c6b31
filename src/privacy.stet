// Proves that the checks in access.stet give nothing away when they refuse. Nothing calls this
// code.
import error
import server/http { MaybeStaff }
import ./access
import ./state { Meter, State }

type Answer = allowed(Meter) | refused(error.Error)

fn answer_to(state: State, who: MaybeStaff<Text>, meter_id: Str) -> Answer {
  :allowed(access.meter(state, who, meter_id) catch refusal { return :refused(refusal) })
}

// Adding someone else's meter makes no difference to the answer that a member gets for any id. So
// its refusal is the one for a meter that doesn't exist, and doesn't depend on its readings or its
// settlements. `fails nothing` makes sure that refusals are compared too.
pub fn hidden_meter_changes_no_answer(
  edit state: State,
  who: MaybeStaff<Text>,
  asked_id: Str,
  hidden_id: Str,
  hidden: Meter,
) -> ProofOnly<Bool> fails nothing {
  claim result

  if who.staff is not none or who.caller.id == hidden.member_id or state.meters.has(hidden_id) {
    return proof_only(true)
  }

  before = answer_to(state, who, asked_id)
  state.meters.insert(hidden_id, hidden)
  after = answer_to(state, who, asked_id)
  proof_only(identical(before, after))
}
