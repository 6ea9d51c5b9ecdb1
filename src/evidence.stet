// What people say about one thing that's meant to happen, and how much of that can be relied on.
//
// Each account is a running total, so hearing of one delivery twice doesn't count it twice. For
// something that's simply done or not, the total is 1 or 0.
import time { Date }
import ./quantity { Amount }
import ./words { refusal }

pub type Source = party(Text) | paralegal(Text)

pub data Account { source: Source, on: Date, total: Amount }

// The paralegal's latest finding, if there is one, and the accounts that were recorded since.
pub type Evidence {
  pub readonly accounts: List<Account> = [],
  pub readonly is_disputed: Bool = false,
}
  claim @is_disputed == has_conflict(@accounts)

// What has been handed over stays handed over. So the accounts can't all be true if one gives a
// larger total than another that's from the same day or a later one.
pub spec fn has_conflict(accounts: [Account]) -> Bool {
  any a in accounts {
    any b in accounts { a.on <= b.on and a.total > b.total }
  }
}

// Nothing conflicts, and by that day the witness or a paralegal had said that the total was
// reached.
pub spec fn is_established(evidence: Evidence, total: Amount, witness: Str, day: Date) -> Bool {
  not has_conflict(evidence.accounts) and any account in evidence.accounts {
    account.total >= total and account.on <= day and match account.source {
      :party(name) => name == witness
      :paralegal(_) => true
    }
  }
}

pub fn Evidence.new() -> Evidence { Evidence {} }

pub fn Evidence.hear(edit self, party: Str, on: Date, total: Amount) {
  // No party's account ends a dispute, even one that agrees with the other side.
  claim if old @is_disputed { @is_disputed }
  claim @accounts == old @accounts + [Account { source: :party(party), on, total }]

  conflicts = @accounts.any(other => {
    (other.on <= on and other.total > total) or (on <= other.on and total > other.total)
  })

  @is_disputed = @is_disputed or conflicts
  @accounts.push(Account { source: :party(party), on, total })
}

// A finding takes the place of all that was said before it.
pub fn Evidence.resolve(edit self, paralegal: Str, on: Date, total: Amount) {
  claim fails == any account in old @accounts { account.on > on }
  claim if fails { @accounts == old @accounts }
  claim if succeeds {
    @accounts == [Account { source: :paralegal(paralegal), on, total }]
  }

  if @accounts.first_where(account => account.on > on) is some(later) {
    fail refusal("a finding can't be dated before the account of {later.on} that it would settle")
  }

  @accounts = [Account { source: :paralegal(paralegal), on, total }]
  @is_disputed = false
}

// The witness is the party who would lose by saying yes, and so the only one whose word is enough.
fn Account.counts(self, witness: Str) -> Bool {
  match @source {
    :party(name) => name == witness
    :paralegal(_) => true
  }
}

// The first day on which the total was known to be reached. It's none during a dispute.
pub fn Evidence.established_on(self, total: Amount, witness: Str) -> Date? {
  claim every day: Date {
    is_established(self, total, witness, day) == (result is some(first) and first <= day)
  }

  if @is_disputed { return none }
  @accounts
    .filter(account => account.counts(witness) and account.total >= total)
    .min_by(account => account.on)?.on
}

// The total that the witness or a paralegal gave last.
pub fn Evidence.confirmed(self, witness: Str) -> Amount {
  latest(@accounts.filter(account => account.counts(witness)))?.total else 0
}

// The latest account, if it claims more than is confirmed.
pub fn Evidence.unconfirmed(self, witness: Str) -> Account? {
  account = try latest(@accounts)
  if account.total > @confirmed(witness) { account } else { none }
}

// Of those from the last day, returns the one that was recorded last.
fn latest(accounts: [Account]) -> Account? { accounts.reversed().max_by(account => account.on) }
