// One promise, from one party to another, and how much of it has been kept.
//
// An amount is reported once anyone says that it was handed over. It's confirmed once its receiver
// or a paralegal does.
import time { Date }
import ./entries { Days, Obligation, Plan, Statement, Terms }
import ./evidence { Account, Evidence, has_conflict, is_confirmed, is_established, upheld_by }
import ./installments {
  Installment, adds_up_to, divide, exceeds, first_unpaid, is_divided, is_put_on, is_taken_off,
  put_on, take_off, total_before, total_by,
}
import ./quantity { Amount, Quantity, amount_text }
import ./recorded { promised_in }
import ./spellings { part_id, party_id }
import ./words { refusal }

// What's owed in one unit. An act has no unit, and 1 of it is owed.
pub data Part {
  unit: Text?,
  owed: Amount,
  evidence: Evidence = Evidence(),
  installments: List<Installment> = [],  // There are none without a plan.
}

pub type Promise {
  pub readonly by: Text,
  pub readonly to: Text,
  pub readonly obligation: Obligation,
  pub readonly parts: List<Part>,
  pub readonly conditions: List<Int>,
  // The date that was agreed last, and the ones that it has extended.
  pub readonly due: Date?,
  pub readonly earlier_dates: List<Date> = [],
  pub readonly within: Days?,
  // The day on which what's owed was last agreed.
  pub readonly agreed_on: Date,
  // The latest plan for paying by installments.
  pub readonly plan: Plan? = none,
}
  // Its sides are two people, and each unit is counted in one place.
  claim party_id(@by) != party_id(@to)
  claim every i in 0..@parts.size {
    every j in 0..i { part_id(@parts[i].unit) != part_id(@parts[j].unit) }
  }
  // A plan's installments come to just what's owed, in each unit.
  claim every part in @parts {
    if @plan is none {
      part.installments.is_empty()
    } else {
      adds_up_to(part.installments, part.owed)
    }
  }

// By that day, the receiver or a paralegal had confirmed all that's owed, and none of it is
// disputed.
pub spec fn is_kept(promise: Promise, day: Date) -> Bool {
  promise.agreed_on <= day and every part in promise.parts {
    not part.evidence.is_disputed
      and (part.owed == 0 or is_established(part.evidence, part.owed, promise.to, day))
  }
}

// In each unit, all that's owed has been reported.
pub spec fn is_reported_kept(promise: Promise) -> Bool {
  every part in promise.parts {
    part.owed == 0 or any account in part.evidence.accounts { account.total >= part.owed }
  }
}

// An installment that's dated before that day isn't fully paid.
pub spec fn is_behind(promise: Promise, day: Date) -> Bool {
  any part in promise.parts {
    any each in part.installments {
      each.on < day and each.total > part.evidence.confirmed(promise.to)
    }
  }
}

// One of the installments before that day hasn't been reported.
pub spec fn has_unreported(promise: Promise, day: Date) -> Bool {
  any part in promise.parts {
    any each in part.installments {
      each.on < day
        and each.total > 0
        and every account in part.evidence.accounts { account.total < each.total }
    }
  }
}

// The plan's own unit is divided, and each other unit is one installment on the first date.
pub spec fn is_planned(promise: Promise, plan: Plan, on: Date) -> Bool {
  opaque
  every part in promise.parts {
    if part_id(part.unit) == part_id(plan.each.unit) {
      not part.evidence.is_disputed
        and is_divided(
          part.installments,
          plan,
          part.owed,
          part.evidence.confirmed_by(promise.to, on),
        )
    } else {
      part.installments == [Installment { on: plan.first, total: part.owed }]
    }
  }
}

// The earliest unpaid amounts in one unit have given way to one installment in the other, which has
// the date of the first of them.
pub spec fn is_replanned(was: Promise, now: Promise, removed: Quantity, added: Quantity) -> Bool {
  opaque
  any from in was.parts {
    paid = from.evidence.confirmed(was.to)
    part_id(from.unit) == part_id(removed.unit)
      and first_unpaid(from.installments, paid) is some(date)
      and every at, part in now.parts {
        before: [Installment] = if at < was.parts.size { was.parts[at].installments } else { [] }
        if part_id(part.unit) == part_id(removed.unit) {
          is_taken_off(before, part.installments, removed.amount, paid)
        } else if part_id(part.unit) == part_id(added.unit) {
          is_put_on(before, part.installments, added.amount, date)
        } else {
          part.installments == before
        }
      }
  }
}

// In its unit, that's just the total that was confirmed, and it isn't disputed.
pub spec fn is_borne_out(promise: Promise, finds: Statement) -> Bool {
  opaque
  every part in promise.parts {
    part_id(part.unit) != part_id(finds.unit())
      or is_confirmed(part.evidence, finds.total(), promise.to)
  }
}

pub spec fn owes_the_same(a: Promise, b: Promise) -> Bool {
  a.parts.size == b.parts.size and every at in 0..a.parts.size {
    a.parts[at].unit == b.parts[at].unit and a.parts[at].owed == b.parts[at].owed
  }
}

// In hundredths, what's owed in the unit that has this id.
pub spec fn owed_in(promise: Promise, id: Text?) -> Int {
  opaque
  promise.parts.sum(part => if part_id(part.unit) == id { part.owed.units } else { 0 })
}

pub spec fn accounts_in(promise: Promise, id: Text?) -> [Account] {
  opaque
  part = promise.parts.first_where(each => part_id(each.unit) == id) else return []
  part.evidence.accounts
}

pub spec fn upheld_in(promise: Promise, id: Text?) -> [Account] {
  opaque
  part = promise.parts.first_where(each => part_id(each.unit) == id) else return []
  part.evidence.upheld
}

pub spec fn amount_in(quantity: Quantity, id: Text?) -> Int {
  if part_id(quantity.unit) == id { quantity.amount.units } else { 0 }
}

// Something takes the place of an undisputed amount, in another unit, that hasn't been received.
pub spec fn may_replace(promise: Promise, removed: Quantity, added: Quantity) -> Bool {
  opaque
  promise.obligation is :give(_)
    and removed.amount > 0
    and added.amount > 0
    and part_id(removed.unit) != part_id(added.unit)
    and any part in promise.parts {
      part_id(part.unit) == part_id(removed.unit)
        and not part.evidence.is_disputed
        and removed.amount.units + part.evidence.confirmed(promise.to).units <= part.owed.units
    }
}

// `by` and `to` are the parties' names as the agreement spells them.
pub fn Promise.new(by: Str, to: Str, terms: Terms, agreed_on: Date) -> Promise {
  proved require party_id(by) != party_id(to)
  claim every id: Text? { owed_in(result, id) == promised_in(terms, id) }

  Terms { obligation, conditions, due, within, .. } = terms
  part = match obligation {
    :give(quantity) => Part { unit: quantity.unit, owed: quantity.amount }
    :act(_) => Part { unit: none, owed: 1 }
  }

  Promise { by, to, obligation, parts: [part], conditions, due, within, agreed_on }
}

pub fn Promise.hear(edit self, party: Str, on: Date, says: Statement) {
  claim if (old self).is_disputed() { @is_disputed() }
  claim owes_the_same(old self, self)
  claim every at, part in old @parts { @parts[at].installments == part.installments }

  // What's said in one unit never counts in another.
  claim every at, part in old @parts { is_same_unit(part.unit, says.unit()) or @parts[at] == part }
  claim if succeeds {
    every id: Text? {
      accounts_in(self, id)
        == if id == part_id(says.unit()) {
          accounts_in(old self, id) + [Account { source: :party(party), on, total: says.total() }]
        } else {
          accounts_in(old self, id)
        }
    }
  }

  claim every id: Text? { owed_in(self, id) == owed_in(old self, id) }
  claim every id: Text? { upheld_in(self, id) == upheld_in(old self, id) }

  edit part = @parts[@position_of(says.unit())]
  part.evidence.hear(party, on, says.total())
}

pub fn Promise.resolve(edit self, paralegal: Str, on: Date, finds: Statement) {
  claim every at, part in old @parts { is_same_unit(part.unit, finds.unit()) or @parts[at] == part }
  claim if succeeds {
    every id: Text? {
      accounts_in(self, id)
        == if id == part_id(finds.unit()) {
          [Account { source: :paralegal(paralegal), on, total: finds.total() }]
        } else {
          accounts_in(old self, id)
        }
    }
  }

  claim if succeeds {
    every id: Text? {
      upheld_in(self, id)
        == if id == part_id(finds.unit()) {
          upheld_by(finds.total(), upheld_in(old self, id), accounts_in(old self, id))
        } else {
          upheld_in(old self, id)
        }
    }
  }

  claim every id: Text? { owed_in(self, id) == owed_in(old self, id) }
  claim if succeeds and is_borne_out(old self, finds) {
    every day: Date { is_kept(self, day) == is_kept(old self, day) }
  }

  edit part = @parts[@position_of(finds.unit())]
  part.evidence.resolve(paralegal, on, finds.total())
}

pub fn Promise.extend(edit self, until: Date) {
  if @due is some(due) {
    if until <= due {
      fail refusal("an extension has to go past the date that's agreed now, {due}")
    }

    @earlier_dates.push(due)
  }

  @due = until
}

// A plan takes the place of any earlier one, and is also an extension to its first date.
pub fn Promise.start_plan(edit self, on: Date, plan: Plan) {
  claim if fails { self == old self }
  claim if succeeds { is_planned(self, plan, on) }
  claim if succeeds { @plan == plan and @due == plan.first }
  claim if succeeds and old @due is some(due) { due <= plan.first }
  claim if succeeds { not (old self).is_disputed() }

  // It changes nothing that's owed, or that has been said.
  claim owes_the_same(old self, self)
  claim every id: Text? { owed_in(self, id) == owed_in(old self, id) }
  claim every id: Text? { accounts_in(self, id) == accounts_in(old self, id) }
  claim every id: Text? { upheld_in(self, id) == upheld_in(old self, id) }

  unit = plan.each.unit
  if @obligation is :act(_) {
    fail refusal("only money or goods can be paid by installments")
  }

  if @is_disputed() {
    fail refusal("resolve the dispute first, to know what's still owed")
  }

  if plan.each.amount == 0 { fail refusal("an installment has to be more than nothing") }

  divided = @find_part(unit) else fail refusal("that promise isn't counted in {unit}")
  if @parts[divided].outstanding(@to) == 0 { fail refusal("nothing is still owed in {unit}") }
  if @due is some(due) and plan.first < due {
    fail refusal("a plan can't start before the date that's agreed now, {due}")
  }

  paid = @parts[divided].evidence.confirmed_by(@to, on)
  installments = divide(plan, @parts[divided].owed, paid)
  if @due != plan.first { @extend(plan.first) }
  for edit part in @parts {
    part.installments = [Installment { on: plan.first, total: part.owed }]
  }

  @parts[divided].installments = installments
  @plan = plan
}

// Only what's still owed can be replaced.
pub fn Promise.replace(edit self, on: Date, removed: Quantity, added: Quantity) {
  // Exactly the agreed amounts come off one unit and go onto the other.
  claim if succeeds {
    every id: Text? {
      owed_in(self, id) == owed_in(old self, id) - amount_in(removed, id) + amount_in(added, id)
    }
  }

  // It's refused unless it's allowed, and then only if the new amount is too large to count.
  claim if fails { self == old self }
  claim if succeeds { may_replace(old self, removed, added) }
  claim if may_replace(old self, removed, added)
      and owed_in(old self, part_id(added.unit)) + added.amount.units <= Int.max_value() {
    succeeds
  }

  claim if succeeds {
    every id: Text? { accounts_in(self, id) == accounts_in(old self, id) }
  }

  claim if succeeds {
    every id: Text? { upheld_in(self, id) == upheld_in(old self, id) }
  }

  claim if succeeds and @plan is not none { is_replanned(old self, self, removed, added) }

  // Goods don't keep a promise before they were accepted in place of the money.
  claim if succeeds {
    @agreed_on == (if on > old @agreed_on { on } else { old @agreed_on })
  }

  if @obligation is :act(_) { fail refusal("only money or goods can be replaced") }
  if removed.amount == 0 or added.amount == 0 {
    fail refusal("both amounts have to be more than nothing")
  }

  if is_same_unit(removed.unit, added.unit) {
    fail refusal("a replacement has to be in another unit")
  }

  from = @find_part(removed.unit) else fail refusal("that promise isn't counted in {removed.unit}")
  if @parts[from].evidence.is_disputed {
    fail refusal("resolve the dispute over the {removed.unit} first, to know what's still owed")
  }

  outstanding = @parts[from].outstanding(@to)
  if removed.amount > outstanding {
    fail refusal(
      "that's more than is still owed, which is {amount_text(outstanding)} {removed.unit}"
    )
  }

  into = @find_part(added.unit) else @parts.size
  if into < @parts.size {
    @parts[into].owed = @parts[into].owed.checked_add(added.amount)
      else fail refusal("that's too many {added.unit} to count")
  } else {
    @parts.push(Part { unit: added.unit, owed: added.amount })
  }

  @parts[from].owed -= removed.amount
  paid = @parts[from].evidence.confirmed(@to)
  if first_unpaid(@parts[from].installments, paid) is some(date) {
    take_off(edit @parts[from].installments, removed.amount, paid)
    put_on(edit @parts[into].installments, added.amount, date)
  }

  if on > @agreed_on { @agreed_on = on }
}

// Nothing is outstanding once more than enough has been received.
pub fn Part.outstanding(self, receiver: Str) -> Amount {
  claim result.units == max(@owed.units - @evidence.confirmed(receiver).units, 0)

  received = @evidence.confirmed(receiver)
  if received < @owed { @owed - received } else { 0 }
}

// What's unpaid of the installments up to that day.
pub fn Part.unpaid_by(self, day: Date, receiver: Str) -> Amount {
  (total, received) = (total_by(@installments, day), @evidence.confirmed(receiver))
  if received < total { total - received } else { 0 }
}

// The date of the earliest installment, in any unit, that isn't fully paid.
pub fn Promise.next_installment(self) -> Date? {
  claim every day: Date {
    is_behind(self, day) == (result is some(first) and first < day)
  }

  claim if @plan is not none and not is_reported_kept(self) { result is not none }

  if @plan is none { return none }
  @parts.filter_map(part => first_unpaid(part.installments, part.evidence.confirmed(@to))).min()
}

// Returns the position of the part that's counted in this unit.
fn Promise.position_of(self, unit: Str?) -> Size {
  if @find_part(unit) is some(position) { return position }
  if @obligation is :act(_) {
    fail refusal("that promise is an act, so use --done or --not-yet")
  }

  units = @parts.filter_map(part => part.unit).join(" and ")
  fail refusal(match unit {
    none => "that promise is counted in {units}, so give the total with --so-far"
    some(other) =>
      "that promise is counted in {units}, and it hasn't been agreed that {other} will do instead"
  })
}

fn Promise.find_part(self, unit: Str?) -> Size? {
  @parts.find_where(part => is_same_unit(part.unit, unit))
}

fn is_same_unit(a: Str?, b: Str?) -> Bool { part_id(a) == part_id(b) }

pub fn Promise.is_disputed(self) -> Bool {
  claim result == any part in @parts { has_conflict(part.evidence.accounts) }
  claim result == any id: Text? { has_conflict(accounts_in(self, id)) }

  @parts.any(part => part.evidence.is_disputed)
}

// The first day on which the promise was known to be kept.
pub fn Promise.kept_on(self) -> Date? {
  claim every day: Date {
    is_kept(self, day) == (result is some(first) and first <= day)
  }

  var latest = @agreed_on
  for part in @parts {
    if part.evidence.is_disputed { return none }
    if part.owed == 0 { continue }
    established = try part.evidence.established_on(part.owed, @to)
    if established > latest { latest = established }
  }

  latest
}

// Whether all of it has been reported, even if it isn't confirmed.
pub fn Promise.is_all_reported(self) -> Bool {
  claim result == is_reported_kept(self)

  @parts.all(part => part.is_reported(part.owed))
}

// Whether it has a plan, and every installment before that day has been reported.
pub fn Promise.is_all_reported_before(self, day: Date) -> Bool {
  claim result == (@plan is not none and not has_unreported(self, day))

  @plan is not none and @parts.all(part => part.is_reported(total_before(part.installments, day)))
}

fn Part.is_reported(self, total: Amount) -> Bool {
  total == 0 or @evidence.accounts.any(account => account.total >= total)
}
