// One promise, from one party to another, and how much of it has been kept.
import time { Date }
import ./entries { Days, Obligation, Statement, Terms }
import ./evidence { Evidence, is_established }
import ./quantity { Amount, unit_key }
import ./words { Phrase, name_key, refusal }

// What's owed in one unit. An act has no unit, and 1 of it is owed.
pub data Part { unit: Text?, owed: Amount, evidence: Evidence = Evidence() }

pub type Promise {
  pub readonly by: Text,
  pub readonly to: Text,
  pub readonly obligation: Obligation,
  pub readonly parts: List<Part>,
  pub readonly conditions: List<Int>,
  // The date that was agreed last, and the ones that it has extended.
  pub readonly due: Date?,
  pub readonly earlier_dates: List<Date> = [],
  pub readonly within: Days?,
  // The day on which what's owed was last agreed.
  pub readonly agreed_on: Date,
}

// By that day, the receiver or a paralegal had confirmed all that's owed, and none of it is
// disputed.
pub spec fn is_kept(promise: Promise, day: Date) -> Bool {
  promise.agreed_on <= day and every part in promise.parts {
    not part.evidence.is_disputed
      and (part.owed == 0 or is_established(part.evidence, part.owed, promise.to, day))
  }
}

// `by` and `to` are the parties' names as the agreement spells them.
pub fn Promise.new(by: Str, to: Str, terms: Terms, agreed_on: Date) -> Promise {
  Terms { obligation, conditions, due, within, .. } = terms
  part = match obligation {
    :give(quantity) => Part { unit: quantity.unit, owed: quantity.amount }
    :act(_) => Part { unit: none, owed: 1 }
  }

  Promise { by, to, obligation, parts: [part], conditions, due, within, agreed_on }
}

pub fn Promise.hear(edit self, party: Str, on: Date, says: Statement) {
  claim if (old self).is_disputed() { @is_disputed() }

  edit part = @parts[@position_of(says.unit())]
  part.evidence.hear(party, on, says.total())
}

pub fn Promise.resolve(edit self, paralegal: Str, on: Date, finds: Statement) {
  edit part = @parts[@position_of(finds.unit())]
  part.evidence.resolve(paralegal, on, finds.total())
}

pub fn Promise.extend(edit self, until: Date) {
  if @due is some(due) {
    if until <= due {
      fail refusal("an extension has to go past the date that's agreed now, {due}")
    }

    @earlier_dates.push(due)
  }

  @due = until
}

// Whether both the maker and the receiver are among these names.
pub fn Promise.is_agreed_by(self, names: [Phrase]) -> Bool {
  names.any(name => name_key(name) == name_key(@by))
    and names.any(name => name_key(name) == name_key(@to))
}

// Returns the position of the part that's counted in this unit.
fn Promise.position_of(self, unit: Str?) -> Size {
  if @find_part(unit) is some(position) { return position }
  if @obligation is :act(_) {
    fail refusal("that promise is an act, so use --done or --not-yet")
  }

  units = @parts.filter_map(part => part.unit).join(" and ")
  fail refusal(match unit {
    none => "that promise is counted in {units}, so give the total with --so-far"
    some(other) =>
      "that promise is counted in {units}, and it hasn't been agreed that {other} will do instead"
  })
}

fn Promise.find_part(self, unit: Str?) -> Size? {
  key = unit.map(name => unit_key(name))
  @parts.find_where(part => part.unit.map(name => unit_key(name)) == key)
}

pub fn Promise.is_disputed(self) -> Bool { @parts.any(part => part.evidence.is_disputed) }

// The first day on which the promise was known to be kept.
pub fn Promise.kept_on(self) -> Date? {
  claim every day: Date {
    is_kept(self, day) == (result is some(first) and first <= day)
  }

  var latest = @agreed_on
  for part in @parts {
    if part.evidence.is_disputed { return none }
    if part.owed == 0 { continue }
    established = try part.evidence.established_on(part.owed, @to)
    if established > latest { latest = established }
  }

  latest
}

// Whether someone says that all of it has been done, even if the receiver hasn't confirmed that.
pub fn Promise.is_claimed(self) -> Bool {
  @parts.all(part => {
    part.owed == 0 or part.evidence.accounts.any(account => account.total >= part.owed)
  })
}
