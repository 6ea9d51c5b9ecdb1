// What an agreement's entries say, once those that were struck out are left out. Claims compare the
// code with this, so nothing here is built. `count` is how many entries to read, and `key` is a
// unit's key, or none for an event or an act.
import ./entries { Change, Entry, Party, Record, Terms }
import ./evidence { Account, has_conflict }
import ./promise { amount_in, key_of }
import ./words { name_key }

pub spec fn is_struck(record: Record, number: Int) -> Bool {
  any entry in record.entries { entry.change is :strike(strike) and strike.entry == number }
}

// The entry with that number, if it counts.
pub spec fn entry_at(record: Record, number: Int) -> Entry? {
  if is_struck(record, number) { none } else { record.entries.get(number - 1) }
}

pub spec fn names_of(parties: [Party]) -> [Text] { parties.map(party => party.name) }

// The name as the agreement spells it.
pub spec fn spelling(names: [Text], typed: Str) -> Text {
  names.first_where(name => name_key(name) == name_key(typed)) else ""
}

// A note adds an account of its own subject and unit, and a finding replaces those.
pub spec fn accounts_after(
  earlier: [Account],
  entry: Entry,
  names: [Text],
  about: Int,
  key: Text?,
) -> [Account] {
  match entry.change {
    :note(note)
        if note.about == about and note.says is some(says) and key_of(says.unit()) == key => {
      earlier + [
        Account { source: :party(spelling(names, note.from)), on: entry.on, total: says.total() },
      ]
    }
    :finding(finding) if finding.about == about and key_of(finding.finds.unit()) == key => {
      [
        Account {
          source: :paralegal(finding.paralegal),
          on: entry.on,
          total: finding.finds.total(),
        },
      ]
    }
    else => earlier
  }
}

pub spec fn recorded_accounts(record: Record, count: Int, about: Int, key: Text?) -> [Account] {
  if count <= 0 { return [] }
  earlier = recorded_accounts(record, count - 1, about, key)
  entry = entry_at(record, count) else return earlier
  accounts_after(earlier, entry, names_of(record.parties), about, key)
}

pub spec fn is_in_dispute(record: Record, about: Int) -> Bool {
  any key: Text? {
    has_conflict(recorded_accounts(record, record.entries.size, about, key))
  }
}
