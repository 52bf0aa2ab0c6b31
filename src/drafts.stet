// Works out what closing a month would save. That's slow, so it's done before the change that saves
// it, which then only has to redo the members for whom something has changed in between.
import error
import time { YearMonth }
import zone { Zone }
import ./access { Account, Holder }
import ./bill { Money }
import ./corrections
import ./dues
import ./energy { Reading, Second }
import ./fingerprints
import ./history
import ./ledger
import ./limits { Tally }
import ./revisions
import ./schedules { NoPrice, tariff_in }
import ./state { Fingerprint, Meter, State, TariffName }
import ./statement_data { Statement }
import ./statements
import ./timeline { month_span }

// A month that lacks a tariff or a calendar, though the member has something to pay for it.
pub data Unpriced { member: Text, member_id: Text, month: YearMonth }

// What a close saves for one member. It has no statement if they have none and need none.
pub data Draft {
  member_id: Text,
  statement: Statement?,
  fingerprint: Fingerprint?,                        // of the month that's closing
  changed_months: List<(YearMonth, Fingerprint?)>,  // closed ones, with their new fingerprints
}

fn Draft.count_in(self, edit tally: Tally) {
  tally.add(:changed_months, @changed_months.size)
  statement = @statement else return
  tally.add(:lines, statement.lines.sum(line => limits.lines_for(line.window)))
  tally.add(:charges, statement.charges.size)
}

fn draft_for(
  state: State,
  holder: Holder,
  month: YearMonth,
  local_zone: Zone,
  now: Second,
) -> Draft {
  (name, member_id) = (holder.name, holder.account.member_id)
  review = corrections.review(state, holder, local_zone, now)
  if review.unpriced.first() is some(oldest) {
    fail Unpriced { member: name, member_id, month: oldest }
  }

  priced = statements.if_priced(state, holder, month, local_zone, now)
  if priced is none and dues.owes_for(state, holder, month, local_zone, now, review.corrections) {
    fail Unpriced { member: name, member_id, month }
  }

  meters = holder.account.meters(state)
  Draft {
    member_id,
    statement: priced.map(it => ledger.with_corrections(it, review.corrections)),
    fingerprint: fingerprints.of_month(state, member_id, meters, month, local_zone),
    changed_months: review.changed,
  }
}

// Everything of a member's own that can change their draft. Unlike fingerprints, it takes just one
// reading for each meter, however many months are closed.
data Sources { enrollments: List<((Text, YearMonth), TariffName)>, meters: List<MeterSources> }

// `changes` covers the readings before the month's end, and `next` is the only later one that
// counts.
data MeterSources {
  id: Text,
  meter: Meter,
  changes: Int,
  next: Reading?,
  settlements: List<(Second, Second, Money)>,  // without their notes, which may be long
}

fn sources_of(state: State, account: Account, until: Second) -> Sources {
  meters = account.meters(state).map(((id, meter)) => MeterSources {
    id,
    meter,
    changes: revisions.changes_between(state, id, Int.min_value(), until),
    next: history.first_from(state, id, until),
    settlements: state.settlements.all()
      .under(id)
      .map(row => (row.key().1, row.key().2, row.value().amount)),
  })

  Sources { enrollments: state.enrollments.all().under(account.member_id).to_list(), meters }
}

type DraftsByMember = Map<Text, (Sources, Frozen<Draft>)>  // Frozen, so that reuse doesn't copy

// Each member's draft for one month, and what they were worked out from.
pub type Drafts {
  month: YearMonth,
  last_closed: YearMonth? = none,
  calendar_edits: Int = 0,  // how many there had been
  by_member: DraftsByMember = Map(),
}

pub fn Drafts.new(month: YearMonth) -> Drafts { Drafts { month } }

pub fn Drafts.list(self) -> List<Frozen<Draft>> { @by_member.map((_, (_, draft)) => draft) }

// Returns the drafts that this state gives, reusing each one that's still right. It fails as soon
// as they're over one of a close's limits, before they can take too much memory.
pub fn Drafts.updated(
  self,
  state: State,
  holders: [Holder],
  local_zone: Zone,
  now: Second,
) -> Drafts {
  var tally = Tally(members: holders.size, meters: state.meters.size())
  span = error.found(month_span(@month, local_zone))
  reusable = @reusable(state)
  var by_member: DraftsByMember = Map()
  for holder in holders {
    (id, sources) = (holder.account.member_id, sources_of(state, holder.account, span.to))
    draft = reusable?.draft_of(state, id, sources)
      else Frozen.of(draft_for(state, holder, @month, local_zone, now))
    draft.count_in(edit tally)
    by_member[id] = (sources, draft)
  }

  Drafts {
    month: @month,
    last_closed: state.last_closed(),
    calendar_edits: state.calendar_edits.size(),
    by_member,
  }
}

// Earlier drafts, each of which is still right unless its member's sources or prices have changed.
type Reusable { by_member: read DraftsByMember, repriced: Map<Text, Set<YearMonth>> }

// Returns none if every draft has to be worked out afresh.
fn Drafts.reusable(self, state: State) -> Reusable? {
  // A draft's corrections go by what has been billed, which `Sources` leaves out. If another month
  // has closed since, any member may need a correction for it, even with the same sources.
  if state.last_closed() != @last_closed { return none }

  // On the first pass there's nothing to reuse, and `repriced` would go through every edit to a
  // calendar since the server started.
  if @by_member.is_empty() { return none }

  Reusable { by_member: @by_member, repriced: @repriced(state) }
}

// For each tariff, the months being closed or corrected that it prices differently since these
// drafts were worked out.
fn Drafts.repriced(self, state: State) -> Map<Text, Set<YearMonth>> {
  months = state.closings.all().keys() + [@month]
  var found = Map<Text, Set<YearMonth>>()
  for (tariff, starts) in state.calendar_edits.all().from(@calendar_edits).values() {
    found.get_or_insert(tariff, Set())
      .extend(schedules.months_priced(state, tariff, starts, months))
  }

  found
}

// Returns the member's earlier draft, if it's still right now that these are their sources.
fn Reusable.draft_of(self, state: State, member_id: Str, sources: Sources) -> Frozen<Draft>? {
  (earlier_sources, draft) = try @by_member.get(member_id)
  if sources != earlier_sources or @is_repriced(state, member_id, sources) { return none }
  draft
}

fn Reusable.is_repriced(self, state: State, member_id: Str, sources: Sources) -> Bool {
  sources.enrollments.any(((_, tariff)) => {
    months = @repriced.get(tariff) else return false
    months.any(month => is_on(state, member_id, month, tariff))
  })
}

fn is_on(state: State, member_id: Str, month: YearMonth, tariff: Str) -> Bool {
  chosen = tariff_in(state, member_id, month) catch NoPrice(_) { return false }
  chosen == tariff
}
