// Something that nobody promises, but that a promise may wait for, such as the harvest.
import time { Date }
import ./entries { Statement }
import ./evidence { Evidence }
import ./quantity { Amount }
import ./words { refusal }

pub type Event {
  pub readonly what: Text,
  // There's no need to ask about it before this day. The date alone never makes it count.
  pub readonly expected: Date?,
  pub readonly evidence: Evidence,
}

pub fn Event.new(what: Str, expected: Date?) -> Event {
  Event { what, expected, evidence: Evidence() }
}

pub fn Event.hear(edit self, party: Str, on: Date, says: Statement) {
  @evidence.hear(party, on, total_of(says))
}

pub fn Event.resolve(edit self, paralegal: Str, on: Date, finds: Statement) {
  @evidence.resolve(paralegal, on, total_of(finds))
}

pub fn Event.counts_against(self, party: Str) -> Bool {
  @evidence.established_on(1, party) is not none
}

fn total_of(statement: Statement) -> Amount {
  if statement is :so_far(_) { fail refusal("that's an event, so use --done or --not-yet") }
  statement.total()
}
