// What's saved: each agreement as the paralegals wrote it down. Everything else is worked out from
// this on each run.
import json { Json }
import time { Date }
import ./quantity { Amount, Quantity }
import ./recorded { is_struck }
import ./spellings { unit_id }
import ./words { Phrase, refusal }

pub data Book { agreements: List<Record> = [] }
pub Book is Json { is_saved = true }

pub data Record { title: Phrase, made_on: Date, parties: List<Party>, entries: List<Entry> = [] }

pub data Party { name: Phrase, village: Phrase }

// An agreement's entries are numbered from 1, and are only ever added to. A promise or an event is
// known by the number of the entry that made it.
pub data Entry { on: Date, change: Change }

pub type Change =
  | event(Expectation)
  | promise(Terms)
  | note(Note)
  | finding(Finding)
  | extension(Extension)
  | replacement(Replacement)
  | move(Party)  // A party now lives in this village.
  | strike(Strike)
  | plan(Plan)
  | revisit(Revisit)

pub data Expectation { what: Phrase, expected: Date? = none }

pub data Terms {
  by: Phrase,
  to: Phrase,
  obligation: Obligation,
  conditions: List<Int> = [],  // Earlier events and promises, so there can't be a cycle.
  due: Date? = none,
  within: Days? = none,  // This counts from when the last condition is met.
}

pub type Days = Int where it >= 0

pub type Obligation = give(Quantity) | act(Phrase)

// What a party said on a visit. The remark is only for people to read.
//
// Here and below, a quantity's unit has the `unit_id` of its promise's. If what was typed doesn't,
// that's kept in a `typed_` field, which is only for printing.
pub data Note {
  about: Int,
  from: Phrase,
  says: Statement? = none,
  remark: Phrase? = none,
  typed_unit: Phrase? = none,
}

// What a paralegal has decided is true. It's the only thing that ends a dispute.
pub data Finding {
  about: Int,
  paralegal: Phrase,
  finds: Statement,
  why: Phrase,
  typed_unit: Phrase? = none,
}

pub data Extension { about: Int, until: Date, agreed_by: List<Phrase> }

// `added` is owed from now on in place of `removed`. It sets no rate for anything else.
pub data Replacement {
  about: Int,
  removed: Quantity,
  added: Quantity,
  agreed_by: List<Phrase>,
  typed_removed: Phrase? = none,
  typed_added: Phrase? = none,
}

// What's still owed in the unit of `each` is to be paid in installments of that much.
pub data Plan {
  about: Int,
  each: Quantity,
  interval: Interval,
  first: Date,
  agreed_by: List<Phrase>,
  typed_unit: Phrase? = none,
}

pub type Interval = week | month | year

// The date of the next visit to a party about this agreement.
pub data Revisit { party: Phrase, date: Date }

// An earlier entry was a mistake. It stays in the history, and no longer counts.
pub data Strike { entry: Int, paralegal: Phrase, why: Phrase }

pub type Statement = so_far(Quantity) | done | not_yet

pub fn Statement.unit(self) -> Str? {
  if self is :so_far(quantity) { quantity.unit } else { none }
}

pub fn Statement.total(self) -> Amount {
  match self {
    :so_far(quantity) => quantity.amount
    :done => 1
    :not_yet => 0
  }
}

// The event or promise that this gives an account of, if it does.
pub fn Change.account_of(self) -> Int? {
  match self {
    :note(note) if note.says is not none => note.about
    :finding(finding) => finding.about
    else => none
  }
}

// Agreements are numbered from 1.
pub fn Book.position_of(self, number: Int) -> Size {
  if not 1 <= number <= @agreements.size { fail refusal("there's no agreement {number}") }
  number - 1
}

// The numbers of the entries that have been struck out.
pub fn Record.struck(self) -> Set<Int> {
  claim every number: Int { result.has(number) == is_struck(self, number) }

  Set.of(@entries.filter_map(entry => if entry.change is :strike(strike) {
    strike.entry
  } else {
    none
  }))
}

// The units that a promise is counted in, as it first spells them.
pub fn Record.units_of(self, about: Int) -> List<Text> {
  struck = @struck()
  var by_id = Map<Text, Text>()
  for at, entry in @entries {
    unit = match entry.change {
      :promise(terms) if at + 1 == about and terms.obligation is :give(goods) => goods.unit
      :replacement(replacement) if replacement.about == about => replacement.added.unit
      else => continue
    }

    if not struck.has(at + 1) { _ = by_id.get_or_insert(unit_id(unit), unit) }
  }

  by_id.values()
}
