// The routes for members' meters.
import error
import json { Json }
import server/http { Created, MaybeStaff, Reply, Request, Response, Staff }
import server/verbs { Verbs }
import ./access
import ./energy { GapLimit }
import ./state { database, Label, Meter }

pub fn add_routes(edit router: http.Router<Text>) {
  router.write("POST /members/:member/meters", register)
  router.read("GET /members/:member/meters", list)
}

data NewMeter is Json { label: Label, gap_limit_seconds: GapLimit = 900 }
data MeterView is Json { id: Text, label: Text, gap_limit_seconds: Int }

fn view(id: Str, meter: Meter) -> MeterView {
  MeterView { id, label: meter.label, gap_limit_seconds: meter.gap_limit }
}

fn register(staff: Staff<Text>, request: Request, member: Str, new: NewMeter) -> Response {
  database.write(request, staff, (state, tx) => {
    _ = error.found(tx.members.get(member))
    id = tx.new_id()
    meter = Meter { member_id: member, label: new.label, gap_limit: new.gap_limit_seconds }
    state.meters.insert(id, meter)
    Created(view(id, meter)).respond()
  })
}

data MeterList is Json { meters: List<MeterView> }

fn list(who: MaybeStaff<Text>, request: Request, member: Str) -> MeterList {
  account = access.account(who, member)
  database.read(request, state => {
    MeterList { meters: account.meters(state).map(((id, meter)) => view(id, meter)) }
  })
}
