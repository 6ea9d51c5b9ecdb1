// Decides who has to be asked about what.
import time { Date }
import ./agreement { Agreement }
import ./event { Event }
import ./promise { Promise }
import ./standing { Standing, standing }

pub type Reason =
  | dispute
  | late     // They're late with their promise.
  | turn     // Their promise is due.
  | receipt  // They may have received something.
  | event    // A promise of theirs, or to them, waits for it.

pub data Ask { party: Text, about: Int, reason: Reason }

// `ahead` is how many days before a deadline its promise needs a visit.
pub fn asks(agreement: Agreement, today: Date, ahead: Int) -> List<Ask> {
  // Both sides are asked about every promise that's late or disputed.
  claim every about, promise in agreement.promises {
    if standing(agreement, promise, today) is :late(_) | :disputed {
      is_asked(result, promise.by, about) and is_asked(result, promise.to, about)
    }
  }

  var found = List<Ask>()
  for about, promise in agreement.promises {
    found.append(promise_asks(agreement, about, promise, today, ahead))
  }

  for about, event in agreement.events { found.append(event_asks(agreement, about, event, today)) }
  found
}

spec fn is_asked(found: [Ask], party: Str, about: Int) -> Bool {
  any ask in found { ask.party == party and ask.about == about }
}

fn promise_asks(
  agreement: Agreement,
  about: Int,
  promise: Promise,
  today: Date,
  ahead: Int,
) -> List<Ask> {
  claim if standing(agreement, promise, today) is :late(_) | :disputed {
    is_asked(result, promise.by, about) and is_asked(result, promise.to, about)
  }

  receipt = Ask { party: promise.to, about, reason: :receipt }
  match standing(agreement, promise, today) {
    :kept(_) => []
    :disputed => disputants(promise).map(party => Ask { party, about, reason: :dispute })
    :late(_) => [Ask { party: promise.by, about, reason: :late }, receipt]
    :to_confirm => [receipt]
    :due(since, deadline)
        if is_near(deadline, today, ahead) or is_news(agreement, about, promise, since) => {
      [Ask { party: promise.by, about, reason: :turn }, receipt]
    }
    :due(_, _) | :waiting => {
      is_ahead_of_receiver =
        promise.parts.any(part => part.evidence.unconfirmed(promise.to) is not none)
      if is_ahead_of_receiver { [receipt] } else { [] }
    }
  }
}

// The two sides, and any other party who has given an account of what's disputed.
fn disputants(promise: Promise) -> List<Text> {
  claim result.has(promise.by) and result.has(promise.to)

  var parties: List<Text> = [promise.by, promise.to]
  for part in promise.parts {
    if not part.evidence.is_disputed { continue }
    for account in part.evidence.accounts {
      if account.source is :party(name) { parties.push_unique(name) }
    }
  }

  parties
}

// A promise with no date is followed up at once, or it never would be.
fn is_near(deadline: Date?, today: Date, ahead: Int) -> Bool {
  day = deadline else return true
  time.days_between(today, day) <= ahead
}

// Whether the maker may not know that their conditions have been met.
fn is_news(agreement: Agreement, about: Int, promise: Promise, since: Date) -> Bool {
  if promise.conditions.is_empty() { return false }
  heard = agreement.last_heard.get((about, promise.by)) else return true
  heard < since
}

fn event_asks(agreement: Agreement, about: Int, event: Event, today: Date) -> List<Ask> {
  if event.evidence.is_disputed {
    return agreement.parties.map(party => Ask { party: party.name, about, reason: :dispute })
  }

  is_reported = event.evidence.accounts.any(account => account.total > 0)
  if not is_reported and event.expected is some(day) and today < day { return [] }

  var parties = Set<Text>()
  for _, promise in agreement.promises {
    if not promise.conditions.has(about) or event.counts_against(promise.by) { continue }
    if standing(agreement, promise, today) is not :waiting { continue }
    parties.add(promise.by)
    if not event.counts_against(promise.to) { parties.add(promise.to) }
  }

  parties.map(party => Ask { party, about, reason: :event })
}
