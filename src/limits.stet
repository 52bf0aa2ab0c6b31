// How large a month can be closed. The limits are on things that staff can count, and a close is
// given enough memory and time for all of them at once, which slow/largest_close.stet checks.
import error

pub table Limit  | most: Int | counted: error.Sentence {
  members        | 50_000    | "members who have a tariff or a meter"
  meters         | 100_000   | "meters"
  lines          | 5_000_000 | "statement lines"
  charges        | 250_000   | "charges"
  changed_months | 500_000   | "changes to members' closed months"
}

// These leave room to spare, so that it's always one of the limits above that refuses a close.
pub const memory = 4 << 30
pub const saved_bytes = 1 << 30
pub const hours = 24

// A long name takes more room, so a line counts once for each 30 bytes of its window's name.
pub fn lines_for(window: Str) -> Int { window.size.ceil_div(30) }

expect [1, 30, 31, 240].map(bytes => lines_for("w".repeat(bytes))) == [1, 1, 2, 8]

pub fn refusal(most: Int, counted: error.Sentence) -> error.Error {
  message: error.Sentence = "a close may have at most {most} {counted}, so nothing was saved"
  error.new(413, message, code: "over_limit")
}

// How much of each limit a close has used so far.
pub type Tally { used: Map<Limit, Int> = Map() }

// These two are known before any statement is worked out.
pub fn Tally.new(members: Int, meters: Int) -> Tally {
  var tally = Tally {}
  tally.add(:members, members)
  tally.add(:meters, meters)
  tally
}

pub fn Tally.add(edit self, limit: Limit, count: Int) {
  edit used = @used.get_or_insert(limit, 0)
  used += count
  if used > limit.most { fail refusal(limit.most, limit.counted) }
}
