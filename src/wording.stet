// The wording that `status`, `visits`, `history` and the replies to commands share.
import time { Date }
import ./agreement { Agreement, Remark }
import ./entries { Obligation, Plan, Replacement }
import ./event { Event }
import ./evidence { Account, Evidence }
import ./layout { paragraph }
import ./promise { Promise }
import ./quantity { amount_text }
import ./standing { Standing, grace, is_late, standing }

pub fn heading(number: Int, agreement: Agreement) -> Text {
  parties = agreement.parties.map(party => "{party.name} of {party.village}").join(", ")
  paragraph("", "Agreement {number}: {agreement.title}")
    + paragraph("  ", "Made on {agreement.made_on} by {parties}")
}

pub fn next_visit_line(party: Str, date: Date) -> Text {
  paragraph("  ", "Next visit to {party}: {date}")
}

pub fn promise_text(promise: Promise) -> Text {
  "{promise.by} promised {promise.to}: {obligation_text(promise.obligation)}"
}

pub fn obligation_text(obligation: Obligation) -> Text {
  match obligation {
    :give(quantity) => "{quantity}"
    :act(act) => act
  }
}

// The time that's allowed for a promise whose turn hasn't come.
pub fn timing_text(due: Date?, within: Int?) -> Text {
  days = within.map(count => count.with_noun("day", "days"))
  match (due, days) {
    (none, none) => "with no date set"
    (some(day), none) => "by {day}"
    (none, some(span)) => "within {span}"
    (some(day), some(span)) => "within {span} or by {day}, whichever is later"
  }
}

const disputed = "DISPUTED until a paralegal resolves it"

spec fn word_for(stands: Standing) -> Str {
  match stands {
    :disputed => "DISPUTED"
    :kept(_) => "KEPT"
    :to_confirm => "TO CONFIRM"
    :waiting => "WAITING"
    :due(_, _) => "DUE"
    :late(_) => "LATE"
  }
}

pub fn standing_text(agreement: Agreement, promise: Promise, today: Date) -> Text {
  claim result.starts_with("LATE") == is_late(agreement, promise, today)
  claim result.starts_with("DISPUTED") == promise.is_disputed()
  claim result.starts_with(word_for(standing(agreement, promise, today)))

  match standing(agreement, promise, today) {
    :disputed => disputed
    :kept(day) => "KEPT, as confirmed on {day}"
    :to_confirm => "TO CONFIRM with {promise.to}"
    :waiting => "WAITING for its conditions, and then due {waiting_timing(promise, today)}"
    :due(_, none) => "DUE: it's {promise.by}'s turn, and no date was set"
    :due(_, some(deadline)) => "DUE: it's {promise.by}'s turn, by {deadline}"
    :late(deadline) => {
      days = time.days_between(deadline, today).with_noun("day", "days")
      "LATE by {days}: it's {promise.by}'s turn, and was due by {deadline}"
    }
  }
}

// Nobody knows yet when a waiting promise's turn will begin, so this is the time that its maker
// would have if it began today. A date that has already passed is then shown as the days that take
// its place.
fn waiting_timing(promise: Promise, today: Date) -> Text {
  match grace(promise, since: today) {
    some(days) => timing_text(none, days)
    none => timing_text(promise.due, promise.within)
  }
}

// Where a promise stands, and then its plan if it has one.
pub fn standing_lines(agreement: Agreement, promise: Promise, today: Date) -> List<Text> {
  var lines: List<Text> = [standing_text(agreement, promise, today)]
  plan = promise.plan else return lines
  lines.push("Plan: {plan_text(plan)}")
  match standing(agreement, promise, today) {
    :late(_) => {
      yesterday = today.plus_days(-1) else panic("a deadline has passed")
      lines + unpaid_lines("Overdue", promise, yesterday)
    }
    :due(_, deadline) => lines + unpaid_lines("Next", promise, deadline)
    :disputed | :kept(_) | :to_confirm | :waiting => lines
  }
}

// What's unpaid in each unit of the installments up to `last`, or of all of them if that's none.
fn unpaid_lines(label: Str, promise: Promise, last: Date?) -> List<Text> {
  promise.parts.filter_map(part => {
    unpaid = if last is some(day) {
      part.unpaid_by(day, promise.to)
    } else {
      part.outstanding(promise.to)
    }

    if unpaid == 0 { return none }
    "{label}: {amount_text(unpaid)} of {amount_text(part.owed)} {try part.unit}"
  })
}

pub fn plan_text(plan: Plan) -> Text {
  "{plan.each.as_typed(plan.typed_unit)} every {plan.interval.name} from {plan.first}"
}

pub fn replacement_text(replacement: Replacement) -> Text {
  "{replacement.added.as_typed(replacement.typed_added)} in place of {replacement.removed.as_typed(replacement.typed_removed)}"
}

pub fn event_lines(event: Event) -> List<Text> {
  var lines = List<Text>()
  if event.evidence.is_disputed { lines.push(disputed) }
  if event.expected is some(day) { lines.push("Expected from {day}") }
  lines + accounts(event.evidence, none)
}

// How much has been received in each unit, and what's said beyond that.
pub fn progress(promise: Promise) -> List<Text> {
  var lines = List<Text>()
  for part in promise.parts {
    evidence = part.evidence
    if evidence.is_disputed {
      lines.append(accounts(evidence, part.unit))
      continue
    }

    received = evidence.confirmed(promise.to)
    if part.unit is some(unit) and (part.owed > 0 or received > 0) {
      lines.push("Received {amount_text(received)} of {amount_text(part.owed)} {unit}")
    }

    if evidence.unconfirmed(promise.to) is some(account) {
      lines.push("Not confirmed: {account_text(account, part.unit)}")
    }
  }

  lines
}

fn accounts(evidence: Evidence, unit: Str?) -> List<Text> {
  evidence.accounts.sorted_by(account => account.on).map(account => account_text(account, unit))
}

fn account_text(account: Account, unit: Str?) -> Text {
  who = match account.source {
    :party(name) => "{name} said"
    :paralegal(name) => "Paralegal {name} found"
  }

  what = match unit {
    some(name) => "{amount_text(account.total)} {name} so far"
    none => if account.total == 0 { "not yet" } else { "done" }
  }

  "{who} on {account.on}: {what}"
}

pub fn remarks(agreement: Agreement, entry: Int) -> List<Text> {
  about_it = agreement.remarks.get(entry) else return []
  about_it.sorted_by(remark => remark.on).map(remark => remark_text(remark))
}

fn remark_text(remark: Remark) -> Text { "{remark.party} on {remark.on}: \"{remark.text}\"" }
