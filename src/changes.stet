// How a command may change the book. Nothing here is built.
import ./entries { Book, Entry, Record }
import ./evidence { has_conflict }
import ./recorded { entry_at, is_in_dispute, is_struck, recorded_accounts }
import ./spellings { name_match_key }

// Every agreement is still there, under the same number.
pub spec fn may_follow(was: Book, now: Book) -> Bool {
  was.agreements.size <= now.agreements.size and every at, record in was.agreements {
    loses_nothing(record, now.agreements[at]) and keeps_disputes(record, now.agreements[at])
  }
}

// Every entry that's new, in any agreement, is impartial.
pub spec fn adds_only_impartial(was: Book, now: Book) -> Bool {
  every at, record in now.agreements {
    every place in (was.agreements.get(at)?.entries.size else 0)..record.entries.size {
      is_impartial(record, record.entries[place])
    }
  }
}

// It isn't a finding or a strike in the name of a party to that agreement.
pub spec fn is_impartial(record: Record, entry: Entry) -> Bool {
  paralegal = match entry.change {
    :finding(finding) => finding.paralegal
    :strike(strike) => strike.paralegal
    else => return true
  }

  every party in record.parties { name_match_key(party.name) != name_match_key(paralegal) }
}

// No plan that's new, in any agreement, takes the place of one that was agreed later.
pub spec fn keeps_later_plans(was: Book, now: Book) -> Bool {
  every at, record in now.agreements {
    every place in (was.agreements.get(at)?.entries.size else 0)..record.entries.size {
      not is_outdated(record, record.entries[place])
    }
  }
}

// It's a plan, and another that counts for the same promise has a later date.
pub spec fn is_outdated(record: Record, entry: Entry) -> Bool {
  entry.change is :plan(plan) and any at, other in record.entries {
    other.change is :plan(rival)
      and rival.about == plan.about
      and other.on > entry.on
      and not is_struck(record, at + 1)
  }
}

// All that differs is that entries have been added at the end.
pub spec fn loses_nothing(was: Record, now: Record) -> Bool {
  now.title == was.title
    and now.made_on == was.made_on
    and now.parties == was.parties
    and was.entries.is_prefix_of(now.entries)
}

// What was disputed still is, unless a finding on that very thing has been added.
pub spec fn keeps_disputes(was: Record, now: Record) -> Bool {
  opaque
  every about: Int {
    not is_in_dispute(was, about)
      or is_in_dispute(now, about)
      or any at in was.entries.size..now.entries.size { is_finding_on(now.entries[at], about) }
  }
}

spec fn is_finding_on(entry: Entry, about: Int) -> Bool {
  entry.change is :finding(finding) and finding.about == about
}

// The entry strikes out an account or a finding about that.
pub spec fn strikes_account(record: Record, entry: Entry, about: Int) -> Bool {
  entry.change is :strike(strike)
    and record.entries.get(strike.entry - 1) is some(mistake)
    and mistake.change.account_of() == about
}

pub spec fn spares_disputes(record: Record, entry: Entry) -> Bool {
  every about: Int {
    not (is_in_dispute(record, about) and strikes_account(record, entry, about))
  }
}

pub proof fn entry_keeps_disputes(was: Record, now: Record, entry: Entry) {
  require now.parties == was.parties, now.entries == was.entries + [entry]
  require spares_disputes(was, entry)
  claim keeps_disputes(was, now)

  prove every about: Int {
    every id: Text? {
      if has_conflict(recorded_accounts(was, was.entries.size, about, id))
          and not is_finding_on(entry, about) {
        has_conflict(recorded_accounts(now, now.entries.size, about, id))
      }
    }
  } by {
    earlier_accounts_stay(was, now, entry, was.entries.size, about, id)
  }
}

proof fn earlier_accounts_stay(
  was: Record,
  now: Record,
  entry: Entry,
  count: Int,
  about: Int,
  id: Text?,
) {
  require now.parties == was.parties, now.entries == was.entries + [entry]
  require count <= was.entries.size, not strikes_account(was, entry, about)
  claim recorded_accounts(now, count, about, id) == recorded_accounts(was, count, about, id)

  if count > 0 { earlier_accounts_stay(was, now, entry, count - 1, about, id) }
}
