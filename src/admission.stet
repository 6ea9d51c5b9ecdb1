// The rules that only what's new has to meet. A book that already breaks one still opens, and its
// entries count. The rules for every book are in `Agreement.replay`, which runs on each read, so a
// rule that an older book could break belongs here and not there.
//
// Add such a rule to `check_entry`, which every new entry has to pass. The checks above it are of
// what was typed. A command calls those while it makes its entry, so their refusals come first,
// even if the agreement is damaged.
import time { Date }
import ./agreement { Agreement, namesakes }
import ./changes { is_impartial, is_outdated, spares_disputes }
import ./entries { Entry, Party, Record, Statement, Strike }
import ./quantity { Quantity, is_mixed }
import ./recorded { is_in_dispute }
import ./reference { Reference }
import ./spellings { name_match_key }
import ./words { Phrase, refusal }

// A date in the future is a typing mistake.
pub fn check_not_future(on: Date, today: Date) {
  if on > today {
    fail refusal("{on} is in the future, since today is {today}")
  }
}

pub fn check_names_differ(parties: [Party]) {
  var names = Set<Text>()
  for party in parties {
    if not names.add(name_match_key(party.name)) { fail namesakes(party.name) }
  }
}

pub fn check_one_kind(goods: Quantity) {
  if is_mixed(goods.unit) {
    fail refusal("'{goods}' is more than one kind of goods, so record each separately")
  }
}

pub fn check_says_something(says: Statement?, remark: Phrase?) {
  if says is none and remark is none {
    fail refusal("a note needs --so-far, --done, --not-yet or --text")
  }
}

pub fn check_paralegal(record: Record, name: Str) {
  if record.parties.first_where(party => name_match_key(party.name) == name_match_key(name))
      is some(party) {
    fail refusal(
      "{party.name} is a party to this agreement, so can't be its paralegal. A paralegal who shares that name can add a surname"
    )
  }
}

// Checks an entry against what agreement `number` already holds.
pub fn check_entry(number: Int, record: Record, agreement: Agreement, entry: Entry) {
  proved require every about: Int { agreement.is_disputed(about) == is_in_dispute(record, about) }
  claim if succeeds {
    not is_outdated(record, entry) and spares_disputes(record, entry)
  }

  claim if succeeds and entry.change is :strike(_) { is_impartial(record, entry) }

  // A plan is only refused for a later one.
  claim if entry.change is not :strike(_) { fails == is_outdated(record, entry) }

  match entry.change {
    :plan(plan) => check_no_later_plan(number, record, plan.about, entry.on)
    :strike(strike) => check_strike(number, record, agreement, strike)
    :event(_) | :promise(_) | :note(_) | :finding(_) | :extension(_) => {}
    :replacement(_) | :move(_) | :revisit(_) => {}
  }
}

fn check_no_later_plan(number: Int, record: Record, about: Int, agreed_on: Date) {
  struck = record.struck()
  for at, other in record.entries {
    :plan(rival) = other.change else continue
    if rival.about == about and other.on > agreed_on and not struck.has(at + 1) {
      fail refusal(
        "the plan in {number}.{at + 1} was agreed later, on {other.on}, so this one can't take its place"
      )
    }
  }
}

fn check_strike(number: Int, record: Record, agreement: Agreement, strike: Strike) {
  check_paralegal(record, strike.paralegal)
  mistake = Reference { agreement: number, entry: strike.entry }
  if not 1 <= strike.entry <= record.entries.size { fail refusal("there's no entry {mistake}") }
  if record.struck().has(strike.entry) { fail refusal("{mistake} is already struck out") }

  change = record.entries[strike.entry - 1].change
  if change is :strike(_) {
    fail refusal("a strike can't be undone, so record the entry again")
  }

  // Otherwise a dispute could vanish with no finding.
  if change.account_of() is some(about) and agreement.is_disputed(about) {
    fail refusal("{number}.{about} is disputed, so use resolve to say what's true")
  }
}
