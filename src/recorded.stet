// What an agreement's entries say, once those that were struck out are left out. Claims compare the
// code with this, so nothing here is built. `count` is how many entries to read, and `id` is a
// unit's id, which is none for an event or an act.
import time { Date }
import ./entries { Change, Entry, Party, Plan, Record, Terms }
import ./evidence { Account, has_conflict, upheld_by }
import ./promise { amount_in }
import ./spellings { name_match_key, part_id, party_id }
import ./words { Phrase }

pub spec fn is_struck(record: Record, number: Int) -> Bool {
  opaque
  any entry in record.entries { entry.change is :strike(strike) and strike.entry == number }
}

// The entry with that number, if it counts.
pub spec fn entry_at(record: Record, number: Int) -> Entry? {
  if is_struck(record, number) { none } else { record.entries.get(number - 1) }
}

pub spec fn names_of(parties: [Party]) -> [Text] { parties.map(party => party.name) }

// The name as the agreement spells it. Of two that match, it's the one that's spaced the same way.
pub spec fn spelling(names: [Text], typed: Str) -> Text {
  names.first_where(name => party_id(name) == party_id(typed))
    else names.first_where(name => name_match_key(name) == name_match_key(typed))
    else ""
}

// One of the names that were typed means that party.
pub spec fn is_named(names: [Text], party: Str, typed: [Phrase]) -> Bool {
  opaque
  any name in typed { spelling(names, name) == party }
}

// A note adds an account of its own subject and unit, and a finding replaces those.
pub spec fn accounts_after(
  earlier: [Account],
  entry: Entry,
  names: [Text],
  about: Int,
  id: Text?,
) -> [Account] {
  match entry.change {
    :note(note)
        if note.about == about and note.says is some(says) and part_id(says.unit()) == id => {
      earlier + [
        Account { source: :party(spelling(names, note.from)), on: entry.on, total: says.total() },
      ]
    }
    :finding(finding) if finding.about == about and part_id(finding.finds.unit()) == id => {
      [
        Account {
          source: :paralegal(finding.paralegal),
          on: entry.on,
          total: finding.finds.total(),
        },
      ]
    }
    else => earlier
  }
}

pub spec fn recorded_accounts(record: Record, count: Int, about: Int, id: Text?) -> [Account] {
  if count <= 0 { return [] }
  earlier = recorded_accounts(record, count - 1, about, id)
  entry = entry_at(record, count) else return earlier
  accounts_after(earlier, entry, names_of(record.parties), about, id)
}

// Only a finding changes what's upheld, and only in its own subject and unit.
pub spec fn upheld_after(
  earlier: [Account],
  accounts: [Account],
  entry: Entry,
  about: Int,
  id: Text?,
) -> [Account] {
  if entry.change is :finding(finding)
      and finding.about == about
      and part_id(finding.finds.unit()) == id {
    upheld_by(finding.finds.total(), earlier, accounts)
  } else {
    earlier
  }
}

pub spec fn recorded_upheld(record: Record, count: Int, about: Int, id: Text?) -> [Account] {
  if count <= 0 { return [] }
  earlier = recorded_upheld(record, count - 1, about, id)
  entry = entry_at(record, count) else return earlier
  upheld_after(earlier, recorded_accounts(record, count - 1, about, id), entry, about, id)
}

pub spec fn is_in_dispute(record: Record, about: Int) -> Bool {
  any id: Text? {
    has_conflict(recorded_accounts(record, record.entries.size, about, id))
  }
}

pub spec fn terms_at(record: Record, number: Int) -> Terms? {
  if entry_at(record, number) is some(entry) and entry.change is :promise(terms) {
    terms
  } else {
    none
  }
}

pub spec fn is_event_at(record: Record, number: Int) -> Bool {
  entry_at(record, number) is some(entry) and entry.change is :event(_)
}

// In hundredths. An act counts as one of something with no unit.
pub spec fn promised_in(terms: Terms, id: Text?) -> Int {
  match terms.obligation {
    :give(quantity) => amount_in(quantity, id)
    :act(_) => if id is none { 100 } else { 0 }
  }
}

// How much an entry adds to what's owed on an earlier promise.
pub spec fn owed_change(entry: Entry, about: Int, id: Text?) -> Int {
  if entry.change is :replacement(replacement) and replacement.about == about {
    amount_in(replacement.added, id) - amount_in(replacement.removed, id)
  } else {
    0
  }
}

pub spec fn recorded_owed(record: Record, count: Int, about: Int, id: Text?) -> Int {
  if count <= 0 { return 0 }
  if count == about and terms_at(record, about) is some(terms) { return promised_in(terms, id) }
  earlier = recorded_owed(record, count - 1, about, id)
  entry = entry_at(record, count) else return earlier
  earlier + owed_change(entry, about, id)
}

pub spec fn due_after(earlier: Date?, entry: Entry, about: Int) -> Date? {
  match entry.change {
    :extension(extension) if extension.about == about => extension.until
    :plan(plan) if plan.about == about => plan.first
    else => earlier
  }
}

pub spec fn recorded_due(record: Record, count: Int, about: Int) -> Date? {
  if count <= 0 { return none }
  if count == about and terms_at(record, about) is some(terms) { return terms.due }
  earlier = recorded_due(record, count - 1, about)
  entry = entry_at(record, count) else return earlier
  due_after(earlier, entry, about)
}

pub spec fn plan_after(earlier: Plan?, entry: Entry, about: Int) -> Plan? {
  if entry.change is :plan(plan) and plan.about == about { plan } else { earlier }
}

pub spec fn recorded_plan(record: Record, count: Int, about: Int) -> Plan? {
  if count <= 0 or count == about { return none }
  earlier = recorded_plan(record, count - 1, about)
  entry = entry_at(record, count) else return earlier
  plan_after(earlier, entry, about)
}

pub spec fn agreed_after(earlier: Date, entry: Entry, about: Int) -> Date {
  if entry.change is :replacement(replacement)
      and replacement.about == about
      and entry.on > earlier {
    entry.on
  } else {
    earlier
  }
}

// The first day on which a promise can count as kept: its agreement's, or its latest replacement's.
pub spec fn recorded_agreed_on(record: Record, count: Int, about: Int) -> Date {
  if count <= 0 or count == about { return record.made_on }
  earlier = recorded_agreed_on(record, count - 1, about)
  entry = entry_at(record, count) else return earlier
  agreed_after(earlier, entry, about)
}

// If this entry changes a promise, it names both of the people in that promise's own entry.
pub spec fn has_consent(record: Record, number: Int) -> Bool {
  entry = entry_at(record, number) else return true
  match entry.change {
    :extension(change) => names_both_sides(record, change.about, change.agreed_by)
    :replacement(change) => names_both_sides(record, change.about, change.agreed_by)
    :plan(change) => names_both_sides(record, change.about, change.agreed_by)
    else => true
  }
}

spec fn names_both_sides(record: Record, about: Int, typed: [Phrase]) -> Bool {
  names = names_of(record.parties)
  terms_at(record, about) is some(terms)
    and is_named(names, spelling(names, terms.by), typed)
    and is_named(names, spelling(names, terms.to), typed)
}

// Where the party lives, after any moves.
pub spec fn recorded_village(record: Record, count: Int, party: Party) -> Text {
  if count <= 0 { return party.village }
  earlier = recorded_village(record, count - 1, party)
  entry = entry_at(record, count) else return earlier
  village_after(earlier, entry, names_of(record.parties), party.name)
}

pub spec fn village_after(earlier: Text, entry: Entry, names: [Text], name: Str) -> Text {
  if entry.change is :move(moved) and spelling(names, moved.name) == name {
    moved.village
  } else {
    earlier
  }
}

// The date that was last set for visiting the party whose name is spelled that way.
pub spec fn recorded_next_visit(record: Record, count: Int, name: Str) -> Date? {
  if count <= 0 { return none }
  earlier = recorded_next_visit(record, count - 1, name)
  entry = entry_at(record, count) else return earlier
  next_visit_after(earlier, entry, names_of(record.parties), name)
}

pub spec fn next_visit_after(earlier: Date?, entry: Entry, names: [Text], name: Str) -> Date? {
  if entry.change is :revisit(revisit) and spelling(names, revisit.party) == name {
    revisit.date
  } else {
    earlier
  }
}
