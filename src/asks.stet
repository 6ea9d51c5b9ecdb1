// Decides who has to be asked about what.
import time { Date }
import ./agreement { Agreement, Hearing, differs_only_in_next_visits }
import ./entries { Party }
import ./event { Event }
import ./promise { Promise, has_unreported }
import ./standing {
  Standing, is_past_next_deadline, is_late, is_past_own_deadline, is_unconfirmed_overdue, standing,
}

pub type Reason =
  | dispute
  | late     // They're late with their promise.
  | turn     // Their promise is due.
  | receipt  // They may have received something.
  | event    // A promise of theirs, or to them, waits for it.

pub data Ask { party: Text, about: Int, reason: Reason }

// Those who must never be left off the visit list.
pub spec fn needs_visit(agreement: Agreement, party: Party, about: Int, today: Date) -> Bool {
  opaque
  (agreement.events.get(about) is some(event) and event.evidence.is_disputed)
    or (agreement.promises.get(about) is some(promise)
      and must_be_asked(agreement, about, promise, party.name, today))
}

// Every reason why a party has to be asked about a promise, whatever their next visit.
spec fn must_be_asked(
  agreement: Agreement,
  about: Int,
  promise: Promise,
  party: Str,
  today: Date,
) -> Bool {
  opaque
  is_side = party == promise.by or party == promise.to
  (is_side and (is_late(agreement, promise, today) or promise.is_disputed()))
    or has_disputed_account(promise, party)
    or (party == promise.to and is_unconfirmed_overdue(agreement, promise, today))
    or (party == promise.by and must_be_told(agreement, about, promise, today))
}

// Its conditions have been met since its maker was last heard on it, and its deadline is today, or
// no later than their next visit.
spec fn must_be_told(agreement: Agreement, about: Int, promise: Promise, today: Date) -> Bool {
  opaque
  standing(agreement, promise, today) is :due(since, some(deadline))
    and not promise.conditions.is_empty()
    and not (agreement.last_heard.get(about) is some(heard)
      and (heard.on > since or (heard.on == since and heard.was_turn)))
    and (deadline == today
      or (agreement.next_visits.get(promise.by) is some(visit) and deadline <= visit))
}

spec fn has_disputed_account(promise: Promise, party: Str) -> Bool {
  any part in promise.parts {
    part.evidence.is_disputed
      and any account in part.evidence.accounts { account.source is :party(name) and name == party }
  }
}

// Only the maker of a late promise is asked why it's late, and only of a due one to take their
// turn.
spec fn is_fair(ask: Ask, agreement: Agreement, today: Date) -> Bool {
  ask.reason is not :late | :turn
    or (agreement.promises.get(ask.about) is some(promise)
      and is_fair_for(ask, promise, standing(agreement, promise, today)))
}

spec fn is_fair_for(ask: Ask, promise: Promise, stands: Standing) -> Bool {
  match ask.reason {
    :late => ask.party == promise.by and stands is :late(_)
    :turn => ask.party == promise.by and stands is :due(_, _)
    else => true
  }
}

// That party's next visit is set for a later day.
spec fn is_put_off(agreement: Agreement, party: Str, today: Date) -> Bool {
  agreement.next_visits.get(party) is some(date) and today < date
}

// There's something to ask that party about it, and their visit isn't put off.
pub spec fn has_question_not_put_off(
  agreement: Agreement,
  party: Party,
  about: Int,
  today: Date,
  ahead: Int,
) -> Bool {
  opaque
  not is_put_off(agreement, party.name, today)
    and asks(agreement, today, ahead) returns _
    and is_asked(asks(agreement, today, ahead), party.name, about)
}

// Before a party's next visit, they're only asked about what's late or disputed, to confirm
// what's overdue, or to take a turn that they have to be told of.
pub spec fn respects_next_visit(ask: Ask, agreement: Agreement, today: Date) -> Bool {
  opaque
  not is_put_off(agreement, ask.party, today)
    or agreement.is_disputed(ask.about)
    or (agreement.promises.get(ask.about) is some(promise)
      and (is_late(agreement, promise, today)
        or (ask.party == promise.to and is_unconfirmed_overdue(agreement, promise, today))
        or (ask.party == promise.by and must_be_told(agreement, ask.about, promise, today))))
}

// Leaves out the questions that can wait for a party's next visit.
pub fn asks_now(agreement: Agreement, today: Date, ahead: Int) -> List<Ask> {
  // No next visit hides either side of a promise that's late or disputed.
  claim every about, promise in agreement.promises {
    if is_late(agreement, promise, today) or promise.is_disputed() {
      is_asked(result, promise.by, about) and is_asked(result, promise.to, about)
    }
  }

  // Nor either side of a promise with an overdue installment that nobody says was paid.
  claim every about, promise in agreement.promises {
    if is_past_own_deadline(agreement, promise, today) and has_unreported(promise, today) {
      is_asked(result, promise.by, about) and is_asked(result, promise.to, about)
    }
  }

  // Nor the receiver of one that's overdue and unconfirmed.
  claim every about, promise in agreement.promises {
    if is_unconfirmed_overdue(agreement, promise, today) { is_asked(result, promise.to, about) }
  }

  // Nor anyone else who is in a dispute, or about to be late with no word of their turn.
  claim every party in agreement.parties {
    every about: Int {
      not needs_visit(agreement, party, about, today) or is_asked(result, party.name, about)
    }
  }

  // A party only loses a question to their own next visit, and only before its date.
  claim every party in agreement.parties {
    every about: Int {
      not has_question_not_put_off(agreement, party, about, today, ahead)
        or is_asked(result, party.name, about)
    }
  }

  claim every ask in asks(agreement, today, ahead) {
    is_put_off(agreement, ask.party, today) or result.has(ask)
  }

  // What's left can't wait, or isn't put off, and is asked of the right party.
  claim every ask in result {
    respects_next_visit(ask, agreement, today) and is_fair(ask, agreement, today)
  }

  asks(agreement, today, ahead).filter(ask => {
    visit = agreement.next_visit(ask.party, today) else return true
    is_pressing(agreement, ask, visit, today)
  })
}

// Whether a question can't wait for that party's next visit.
fn is_pressing(agreement: Agreement, ask: Ask, visit: Date, today: Date) -> Bool {
  proved require agreement.next_visits.get(ask.party) == visit and today < visit
  claim if agreement.promises.get(ask.about) is some(promise)
      and must_be_asked(agreement, ask.about, promise, ask.party, today) {
    result
  }

  promise = agreement.promises.get(ask.about) else return agreement.is_disputed(ask.about)
  match standing(agreement, promise, today) {
    :disputed | :late(_) => true
    :to_confirm => ask.party == promise.to and is_past_next_deadline(agreement, promise, today)
    :due(since, some(deadline)) => ask.party == promise.by
      and deadline <= visit
      and is_news(agreement, ask.about, promise, since)
    :due(_, none) | :waiting | :kept(_) => false
  }
}

// All that there is to ask, before `asks_now` leaves out what can wait. `ahead` is how many days
// before a deadline its promise needs a visit.
pub fn asks(agreement: Agreement, today: Date, ahead: Int) -> List<Ask> {
  // Everyone who must never be left off the list is asked.
  claim every party in agreement.parties {
    every about: Int {
      not needs_visit(agreement, party, about, today) or is_asked(result, party.name, about)
    }
  }

  // A report that stops a promise from being late is put to its receiver.
  claim every about, promise in agreement.promises {
    if standing(agreement, promise, today) is :to_confirm { is_asked(result, promise.to, about) }
  }

  claim every ask in result { is_fair(ask, agreement, today) }

  var found = List<Ask>()
  for about, promise in agreement.promises {
    invariant every done, other in agreement.promises {
      _rest.has(done) or follows_up(found, agreement, done, other, today)
    }

    found.append(promise_asks(agreement, about, promise, today, ahead))
  }

  for about, event in agreement.events {
    invariant every done, other in agreement.promises {
      follows_up(found, agreement, done, other, today)
    }

    invariant every done, other in agreement.events {
      _rest.has(done)
        or not other.evidence.is_disputed
        or every party in agreement.parties { is_asked(found, party.name, done) }
    }

    found.append(event_asks(agreement, about, event, today))
  }

  found
}

// What there is to ask doesn't depend on anyone's next visit.
pub proof fn ignores_next_visits(before: Agreement, after: Agreement, today: Date, ahead: Int) {
  require differs_only_in_next_visits(before, after)
  claim asks(after, today, ahead) == asks(before, today, ahead)
}

pub spec fn is_asked(found: [Ask], party: Str, about: Int) -> Bool {
  any ask in found { ask.party == party and ask.about == about }
}

// Everyone who has to be asked about this promise is.
spec fn follows_up(
  found: [Ask],
  agreement: Agreement,
  about: Int,
  promise: Promise,
  today: Date,
) -> Bool {
  (every party: Text {
    not must_be_asked(agreement, about, promise, party, today) or is_asked(found, party, about)
  })
    and (standing(agreement, promise, today) is not :to_confirm
      or is_asked(found, promise.to, about))
}

fn promise_asks(
  agreement: Agreement,
  about: Int,
  promise: Promise,
  today: Date,
  ahead: Int,
) -> List<Ask> {
  claim follows_up(result, agreement, about, promise, today)
  claim every ask in result {
    ask.about == about and is_fair_for(ask, promise, standing(agreement, promise, today))
  }

  receipt = Ask { party: promise.to, about, reason: :receipt }
  match standing(agreement, promise, today) {
    :kept(_) => []
    :disputed => disputants(promise).map(party => Ask { party, about, reason: :dispute })
    :late(_) => [Ask { party: promise.by, about, reason: :late }, receipt]
    :to_confirm => [receipt]
    :due(since, deadline)
        if is_near(deadline, today, ahead) or is_news(agreement, about, promise, since) => {
      [Ask { party: promise.by, about, reason: :turn }, receipt]
    }
    :due(_, _) | :waiting => {
      is_ahead_of_receiver =
        promise.parts.any(part => part.evidence.unconfirmed(promise.to) is not none)
      if is_ahead_of_receiver { [receipt] } else { [] }
    }
  }
}

// The two sides, and any other party who has given an account of what's disputed.
fn disputants(promise: Promise) -> List<Text> {
  claim result.has(promise.by) and result.has(promise.to)
  claim every party: Text {
    not has_disputed_account(promise, party) or result.has(party)
  }

  var parties: List<Text> = [promise.by, promise.to]
  for part in promise.parts {
    if not part.evidence.is_disputed { continue }
    for account in part.evidence.accounts {
      if account.source is :party(name) { parties.push_unique(name) }
    }
  }

  parties
}

// A promise with no date is followed up at once, or it never would be.
fn is_near(deadline: Date?, today: Date, ahead: Int) -> Bool {
  day = deadline else return true
  time.days_between(today, day) <= ahead
}

// Whether the maker may not know that their conditions have been met.
fn is_news(agreement: Agreement, about: Int, promise: Promise, since: Date) -> Bool {
  if promise.conditions.is_empty() { return false }
  heard = agreement.last_heard.get(about) else return true
  heard < Hearing { on: since, was_turn: true }
}

fn event_asks(agreement: Agreement, about: Int, event: Event, today: Date) -> List<Ask> {
  claim if event.evidence.is_disputed {
    every party in agreement.parties { is_asked(result, party.name, about) }
  }

  claim every ask in result { ask.reason is :dispute | :event }

  if event.evidence.is_disputed {
    return agreement.parties.map(party => Ask { party: party.name, about, reason: :dispute })
  }

  is_reported = event.evidence.accounts.any(account => account.total > 0)
  if not is_reported and event.expected is some(day) and today < day { return [] }

  var parties = Set<Text>()
  for _, promise in agreement.promises {
    if not promise.conditions.has(about) or event.counts_against(promise.by) { continue }
    if standing(agreement, promise, today) is not :waiting { continue }
    parties.add(promise.by)
    if not event.counts_against(promise.to) { parties.add(promise.to) }
  }

  parties.map(party => Ask { party, about, reason: :event })
}
