// How an Agreement has to match its record, and why applying the entries in turn keeps that so.
// Nothing here is built.
import ./agreement { Agreement }
import ./entries { Entry, Record, Terms }
import ./evidence { Account }
import ./promise { Promise, accounts_in, owed_in, upheld_in }
import ./recorded {
  accounts_after, agreed_after, due_after, entry_at, has_consent, is_event_at, is_named, names_of,
  next_visit_after, recorded_next_visit, owed_change, plan_after, promised_in, recorded_accounts,
  recorded_agreed_on, recorded_due, recorded_owed, recorded_plan, recorded_upheld, recorded_village,
  spelling, terms_at, upheld_after, village_after,
}
import ./words { Phrase }

// The agreement is just what the first `count` entries say, less those that are struck out.
pub spec fn matches(agreement: Agreement, record: Record, count: Int) -> Bool {
  opaque
  has_recorded_parties(agreement, record, count)
    and has_recorded_subjects(agreement, record, count)
    and has_recorded_terms(agreement, record)
    and has_recorded_dates(agreement, record, count)
    and has_recorded_debts(agreement, record, count)
    and has_recorded_accounts(agreement, record, count)
    and has_recorded_upheld(agreement, record, count)
    and has_recorded_next_visits(agreement, record, count)
    and every number in 1..=count { has_consent(record, number) }
}

// The accounts that are held about an event, or about a promise in one unit.
pub spec fn accounts_of(agreement: Agreement, about: Int, id: Text?) -> [Account] {
  if agreement.promises.get(about) is some(promise) { return accounts_in(promise, id) }
  if id is none and agreement.events.get(about) is some(event) {
    event.evidence.accounts
  } else {
    []
  }
}

spec fn upheld_of(agreement: Agreement, about: Int, id: Text?) -> [Account] {
  if agreement.promises.get(about) is some(promise) { return upheld_in(promise, id) }
  if id is none and agreement.events.get(about) is some(event) { event.evidence.upheld } else { [] }
}

// It has just the events and promises of the first `count` entries, less those that are struck out.
spec fn has_recorded_subjects(agreement: Agreement, record: Record, count: Int) -> Bool {
  every number: Int {
    agreement.events.has(number) == (number <= count and is_event_at(record, number))
      and agreement.promises.has(number)
        == (number <= count and terms_at(record, number) is not none)
  }
}

// The parts of a promise that never change.
pub spec fn has_terms(promise: Promise, terms: Terms, names: [Text]) -> Bool {
  promise.by == spelling(names, terms.by)
    and promise.to == spelling(names, terms.to)
    and promise.conditions == terms.conditions
    and promise.within == terms.within
}

spec fn has_recorded_terms(agreement: Agreement, record: Record) -> Bool {
  every about, promise in agreement.promises {
    terms_at(record, about) is some(terms) and has_terms(promise, terms, names_of(record.parties))
  }
}

spec fn has_recorded_dates(agreement: Agreement, record: Record, count: Int) -> Bool {
  agreement.made_on == record.made_on and every about, promise in agreement.promises {
    promise.due == recorded_due(record, count, about)
      and promise.agreed_on == recorded_agreed_on(record, count, about)
      and promise.plan == recorded_plan(record, count, about)
  }
}

spec fn has_recorded_debts(agreement: Agreement, record: Record, count: Int) -> Bool {
  every about, promise in agreement.promises {
    every id: Text? {
      owed_in(promise, id) == recorded_owed(record, count, about, id)
    }
  }
}

spec fn has_recorded_parties(agreement: Agreement, record: Record, count: Int) -> Bool {
  names_of(agreement.parties) == names_of(record.parties)
    and agreement.parties.size == record.parties.size
    and every at, party in agreement.parties {
      party.village == recorded_village(record, count, record.parties[at])
    }
}

spec fn has_recorded_accounts(agreement: Agreement, record: Record, count: Int) -> Bool {
  every about: Int {
    every id: Text? {
      accounts_of(agreement, about, id) == recorded_accounts(record, count, about, id)
    }
  }
}

spec fn has_recorded_upheld(agreement: Agreement, record: Record, count: Int) -> Bool {
  every about: Int {
    every id: Text? {
      upheld_of(agreement, about, id) == recorded_upheld(record, count, about, id)
    }
  }
}

spec fn has_recorded_next_visits(agreement: Agreement, record: Record, count: Int) -> Bool {
  every name: Text {
    agreement.next_visits.get(name) == recorded_next_visit(record, count, name)
  }
}

// The entry did what it says to the parties, the earlier promises and the accounts, and no more.
pub spec fn has_effect(before: Agreement, after: Agreement, entry: Entry) -> Bool {
  opaque
  after.made_on == before.made_on
    and changes_parties(before, after, entry)
    and changes_promises(before, after, entry)
    and changes_accounts(before, after, entry)
    and changes_upheld(before, after, entry)
    and changes_next_visits(before, after, entry)
}

spec fn changes_parties(before: Agreement, after: Agreement, entry: Entry) -> Bool {
  names_of(after.parties) == names_of(before.parties)
    and after.parties.size == before.parties.size
    and every at, was in before.parties {
      after.parties[at].village
        == village_after(was.village, entry, names_of(before.parties), was.name)
    }
}

spec fn changes_promises(before: Agreement, after: Agreement, entry: Entry) -> Bool {
  every about, was in before.promises {
    after.promises.get(about) is some(now)
      and now.by == was.by
      and now.to == was.to
      and now.conditions == was.conditions
      and now.within == was.within
      and now.due == due_after(was.due, entry, about)
      and now.plan == plan_after(was.plan, entry, about)
      and now.agreed_on == agreed_after(was.agreed_on, entry, about)
      and every id: Text? {
        owed_in(now, id) == owed_in(was, id) + owed_change(entry, about, id)
      }
  }
}

spec fn changes_accounts(before: Agreement, after: Agreement, entry: Entry) -> Bool {
  every about: Int {
    every id: Text? {
      accounts_of(after, about, id) == accounts_after(
        accounts_of(before, about, id),
        entry,
        names_of(before.parties),
        about,
        id,
      )
    }
  }
}

spec fn changes_upheld(before: Agreement, after: Agreement, entry: Entry) -> Bool {
  every about: Int {
    every id: Text? {
      upheld_of(after, about, id) == upheld_after(
        upheld_of(before, about, id),
        accounts_of(before, about, id),
        entry,
        about,
        id,
      )
    }
  }
}

spec fn changes_next_visits(before: Agreement, after: Agreement, entry: Entry) -> Bool {
  every name: Text {
    after.next_visits.get(name)
      == next_visit_after(before.next_visits.get(name), entry, names_of(before.parties), name)
  }
}

// If the entry is an event or a promise, it has been added under that number. Nothing else has.
pub spec fn adds_subject(before: Agreement, after: Agreement, number: Int, entry: Entry) -> Bool {
  opaque
  (every about: Int {
    after.events.has(about)
        == (before.events.has(about) or (about == number and entry.change is :event(_)))
      and after.promises.has(about)
        == (before.promises.has(about) or (about == number and entry.change is :promise(_)))
  })
    and if entry.change is :promise(terms) {
      after.promises.get(number) is some(made) and is_made_from(made, terms, before)
    } else {
      true
    }
}

pub spec fn is_made_from(promise: Promise, terms: Terms, agreement: Agreement) -> Bool {
  has_terms(promise, terms, names_of(agreement.parties))
    and promise.due == terms.due
    and promise.agreed_on == agreement.made_on
    and promise.plan is none
    and every id: Text? { owed_in(promise, id) == promised_in(terms, id) }
}

// If the entry changes a promise, it names both of its sides.
pub spec fn is_consented(agreement: Agreement, entry: Entry) -> Bool {
  opaque
  match entry.change {
    :extension(change) => has_both_sides(agreement, change.about, change.agreed_by)
    :replacement(change) => has_both_sides(agreement, change.about, change.agreed_by)
    :plan(change) => has_both_sides(agreement, change.about, change.agreed_by)
    else => true
  }
}

pub spec fn has_both_sides(agreement: Agreement, about: Int, typed: [Phrase]) -> Bool {
  agreement.promises.get(about) is some(promise)
    and is_named(names_of(agreement.parties), promise.by, typed)
    and is_named(names_of(agreement.parties), promise.to, typed)
}

pub proof fn matches_past_struck(agreement: Agreement, record: Record, count: Int) {
  require 0 <= count < record.entries.size, matches(agreement, record, count)
  require entry_at(record, count + 1) is none
  claim matches(agreement, record, count + 1)
}

pub proof fn matches_after_entry(
  before: Agreement,
  after: Agreement,
  record: Record,
  count: Int,
  entry: Entry,
) {
  require 0 <= count < record.entries.size, matches(before, record, count)
  require entry_at(record, count + 1) == entry
  require has_effect(before, after, entry),
    adds_subject(before, after, count + 1, entry),
    is_consented(before, entry)
  claim matches(after, record, count + 1)

  prove has_recorded_parties(after, record, count + 1)
  prove has_recorded_subjects(after, record, count + 1)
  prove has_recorded_terms(after, record)
  prove has_recorded_dates(after, record, count + 1)
  prove has_recorded_debts(after, record, count + 1)
  prove has_recorded_accounts(after, record, count + 1)
  prove has_recorded_upheld(after, record, count + 1)
  prove has_recorded_next_visits(after, record, count + 1)
  prove has_consent(record, count + 1)
}
