// What people say about one thing that's meant to happen, and how much of that can be relied on.
//
// Each account is a running total, so hearing of one delivery twice doesn't count it twice. For
// something that's simply done or not, the total is 1 or 0.
import time { Date }
import ./quantity { Amount }
import ./words { refusal }

pub type Source = party(Text) | paralegal(Text)

pub data Account { source: Source, on: Date, total: Amount }

// The paralegal's latest finding, if there is one, and the accounts that were recorded since.
pub type Evidence {
  pub readonly accounts: List<Account> = [],
  pub readonly is_disputed: Bool = false,
  // The accounts from before that finding, each cut down to what it bears out. They conflict with
  // nothing, and only tell from when a total has counted.
  pub readonly upheld: List<Account> = [],
}
  claim every earlier in @upheld {
    @accounts.first() is some(finding)
      and finding.source is :paralegal(_)
      and earlier.on <= finding.on
      and earlier.total <= finding.total
  }
  claim @is_disputed == has_conflict(@accounts)
  // A total that falls from one day to another is never passed over.
  claim @is_disputed or every a in @accounts {
    every b in @accounts { a.on >= b.on or a.total <= b.total }
  }
  // Nor is one that falls within a day.
  claim @is_disputed or never_falls_in_a_day(@accounts)

spec fn never_falls_in_a_day(accounts: [Account]) -> Bool {
  every at, a in accounts {
    every before in 0..at {
      accounts[before].on != a.on or accounts[before].total <= a.total
    }
  }
}

// Whether any account contradicts those that were recorded before it.
pub spec fn has_conflict(accounts: [Account]) -> Bool {
  last = accounts.last() else return false
  earlier = accounts[..accounts.size - 1]
  has_conflict(earlier) or shrinks(earlier, last) or outbids(earlier, last)
}

// What has been handed over stays handed over. Within a day, accounts count in the order recorded.
spec fn shrinks(earlier: [Account], new: Account) -> Bool {
  any other in earlier {
    (other.on <= new.on and other.total > new.total)
      or (new.on < other.on and new.total > other.total)
  }
}

// A larger total than another party gave that day contradicts them. But from someone who had agreed
// with that total, it's news of a further delivery.
spec fn outbids(earlier: [Account], new: Account) -> Bool {
  earlier.last_where(other => other.on == new.on) is some(previous)
    and previous.source is :party(_)
    and previous.total < new.total
    and not earlier.has(Account { source: new.source, on: new.on, total: previous.total })
}

// Nothing conflicts, and by that day the witness or a paralegal had said that the total was
// reached.
pub spec fn is_established(evidence: Evidence, total: Amount, witness: Str, day: Date) -> Bool {
  not has_conflict(evidence.accounts) and any account in evidence.upheld + evidence.accounts {
    account.total >= total and account.on <= day and is_reliable(account, witness)
  }
}

// Nothing conflicts, and that's just the total that the witness or a paralegal gave last.
pub spec fn is_confirmed(evidence: Evidence, total: Amount, witness: Str) -> Bool {
  not evidence.is_disputed and evidence.confirmed(witness) == total
}

spec fn is_reliable(account: Account, witness: Str) -> Bool {
  match account.source {
    :party(name) => name == witness
    :paralegal(_) => true
  }
}

// What's left of the earlier accounts after a finding of that total.
pub spec fn upheld_by(total: Amount, upheld: [Account], accounts: [Account]) -> [Account] {
  opaque
  if has_conflict(accounts) { return [] }
  (upheld + accounts).map(account => if account.total > total {
    Account { ..account, total }
  } else {
    account
  })
}

pub fn Evidence.new() -> Evidence { Evidence {} }

pub fn Evidence.hear(edit self, party: Str, on: Date, total: Amount) {
  // No party's account ends a dispute, even one that agrees with the other side.
  claim if old @is_disputed { @is_disputed }
  claim @accounts == old @accounts + [Account { source: :party(party), on, total }]

  account = Account { source: :party(party), on, total }
  @is_disputed = @is_disputed or contradicts(@accounts, account)
  @accounts.push(account)
}

fn contradicts(earlier: [Account], new: Account) -> Bool {
  claim result == (shrinks(earlier, new) or outbids(earlier, new))

  var previous: read Account? = none
  for at, other in earlier {
    invariant not shrinks(earlier[..at], new)
    invariant previous == earlier[..at].last_where(account => account.on == new.on)

    if other.on <= new.on and other.total > new.total { return true }
    if other.on > new.on and other.total < new.total { return true }
    if other.on == new.on { previous = other }
  }

  previous is some(last)
    and last.source is :party(_)
    and last.total < new.total
    and not earlier.has(Account { ..new, total: last.total })
}

// A finding takes the place of all that was said before it, but keeps the dates of what it bears
// out, unless it ends a dispute.
pub fn Evidence.resolve(edit self, paralegal: Str, on: Date, total: Amount) {
  claim fails == any account in old @accounts { account.on > on }
  claim if fails { @accounts == old @accounts }
  claim if succeeds {
    @accounts == [Account { source: :paralegal(paralegal), on, total }]
  }

  claim @upheld == if succeeds { upheld_by(total, old @upheld, old @accounts) } else { old @upheld }

  // Up to its total, what already counted keeps its date, and the rest counts from the finding's.
  // Nothing counted during a dispute.
  claim if succeeds {
    every amount: Amount {
      every witness: Text {
        every day: Date {
          is_established(self, amount, witness, day)
            == (amount <= total and (on <= day or is_established(old self, amount, witness, day)))
        }
      }
    }
  }

  // So finding just what was confirmed changes no date.
  claim every witness: Text {
    if succeeds and is_confirmed(old self, total, witness) {
      every amount: Amount {
        every day: Date {
          amount == 0
            or is_established(self, amount, witness, day)
              == is_established(old self, amount, witness, day)
        }
      }
    }
  }

  if @accounts.first_where(account => account.on > on) is some(later) {
    fail refusal("a finding can't be dated before the account of {later.on} that it would settle")
  }

  if @is_disputed { @upheld.clear() } else { @upheld.extend(@accounts) }
  for edit account in @upheld {
    if account.total > total { account.total = total }
  }

  @accounts = [Account { source: :paralegal(paralegal), on, total }]
  @is_disputed = false
}

// The witness is the party who would lose by saying yes, and so the only one whose word is enough.
fn Account.counts(self, witness: Str) -> Bool {
  match @source {
    :party(name) => name == witness
    :paralegal(_) => true
  }
}

fn Account.confirms(self, total: Amount, witness: Str) -> Bool {
  @counts(witness) and @total >= total
}

// The first day on which the total was known to be reached. It's none during a dispute.
pub fn Evidence.established_on(self, total: Amount, witness: Str) -> Date? {
  claim every day: Date {
    is_established(self, total, witness, day) == (result is some(first) and first <= day)
  }

  if @is_disputed { return none }
  enough = @upheld.filter(account => account.confirms(total, witness))
    + @accounts.filter(account => account.confirms(total, witness))
  enough.min_by(account => account.on)?.on
}

// The total that the witness or a paralegal gave last.
pub fn Evidence.confirmed(self, witness: Str) -> Amount {
  // It's their word from the last day on which they spoke, and nobody else's.
  claim if any account in @accounts { is_reliable(account, witness) } {
    any last in @accounts {
      is_reliable(last, witness)
        and result == last.total
        and every other in @accounts { not is_reliable(other, witness) or other.on <= last.on }
    }
  } else {
    result == 0
  }

  // Outside a dispute, nothing that they've admitted receiving is forgotten.
  claim @is_disputed
    or every account in @accounts { not is_reliable(account, witness) or account.total <= result }

  prove @is_disputed or never_falls_in_a_day(@accounts.filter(account => account.counts(witness)))
  latest(@accounts.filter(account => account.counts(witness)))?.total else 0
}

// The largest total that was known to be reached by that day.
pub fn Evidence.confirmed_by(self, witness: Str, day: Date) -> Amount {
  require not @is_disputed
  claim every total: Amount {
    total == 0 or is_established(self, total, witness, day) == (total <= result)
  }

  known = (@upheld + @accounts).filter(account => account.counts(witness) and account.on <= day)
  known.map(account => account.total).max() else 0
}

// The latest account, if it reports more than is confirmed.
pub fn Evidence.unconfirmed(self, witness: Str) -> Account? {
  account = try latest(@accounts)
  if account.total > @confirmed(witness) { account } else { none }
}

// Of those from the last day, returns the one that was recorded last.
fn latest(accounts: [Account]) -> Account? {
  claim if result is some(last) and never_falls_in_a_day(accounts) {
    every other in accounts { other.on != last.on or other.total <= last.total }
  }

  accounts.reversed().max_by(account => account.on)
}
