// Turns each command into a change to the book, and returns what to tell the paralegal.
import time { Date }
import unicode
import ./admission
import ./agreement { Agreement, BadEntry }
import ./changes { adds_only_impartial, is_impartial, keeps_later_plans, may_follow }
import ./entries {
  Book, Change, Entry, Expectation, Extension, Finding, Note, Obligation, Party, Plan, Record,
  Replacement, Revisit, Strike, Terms,
}
import ./options {
  New, NewEvent, NewExtension, NewFinding, NewNote, NewPlan, NewPromise, NewReplacement, NewStrike,
  statements,
}
import ./quantity { Quantity }
import ./reference { Reference }
import ./spellings { unit_meant }
import ./status
import ./storage
import ./wording
import ./words { Phrase, refusal }

pub fn new_agreement(edit book: Book, title: Phrase, new: New, today: Date) -> Text {
  parties = new.parties.map(typed => read_party(typed, new.village))
  record = Record { title, made_on: date_of(new.on, today), parties }
  admission.check_names_differ(parties)
  agreement = Agreement.replay(record) catch BadEntry(_) { panic("it has no entries yet") }
  book.agreements.push(record)
  "Recorded agreement {book.agreements.size}.\n" + wording.heading(book.agreements.size, agreement)
}

pub fn add_event(
  edit book: Book,
  agreement: Int,
  what: Phrase,
  new: NewEvent,
  today: Date,
) -> Text {
  add_term(edit book, agreement, :event(Expectation { what, expected: new.expected }), today)
}

pub fn add_promise(edit book: Book, agreement: Int, new: NewPromise, today: Date) -> Text {
  if new.give is some(goods) { admission.check_one_kind(goods) }

  obligation: Obligation = match (new.give, new.act) {
    (some(quantity), _) => :give(quantity)
    (_, some(act)) => :act(act)
    else => panic("the command line has one of them")
  }

  if new.after.first_where(condition => condition.agreement != agreement) is some(stray) {
    fail refusal("{stray} isn't part of agreement {agreement}")
  }

  conditions = Set.of(new.after.map(condition => condition.entry)).keys()
  terms = Terms { by: new.by, to: new.to, obligation, conditions, due: new.due, within: new.within }
  add_term(edit book, agreement, :promise(terms), today)
}

// Promises and events are part of their agreement, so they have its date, whenever they're typed
// in.
fn add_term(edit book: Book, agreement: Int, change: Change, today: Date) -> Text {
  proved require change is :event(_) | :promise(_)

  on = book.agreements[book.position_of(agreement)].made_on
  add_entry(edit book, agreement, Entry { on, change }, today)
}

pub fn add_note(edit book: Book, about: Reference, new: NewNote, today: Date) -> Text {
  so_far = new.so_far.map(typed => counted(book, about, typed))
  says = statements(so_far?.quantity, new.done, new.not_yet).first()
  admission.check_says_something(says, new.text)
  note = Note {
    about: about.entry,
    from: new.from,
    says,
    remark: new.text,
    typed_unit: so_far?.typed_unit,
  }

  add_entry(
    edit book,
    about.agreement,
    Entry { on: date_of(new.on, today), change: :note(note) },
    today,
  )
}

pub fn resolve(edit book: Book, about: Reference, new: NewFinding, today: Date) -> Text {
  admission.check_paralegal(book.agreements[book.position_of(about.agreement)], new.paralegal)
  so_far = new.so_far.map(typed => counted(book, about, typed))
  [finds] =
    statements(so_far?.quantity, new.done, new.not_yet) else panic("the command line has one")
  finding = Finding {
    about: about.entry,
    paralegal: new.paralegal,
    finds,
    why: new.why,
    typed_unit: so_far?.typed_unit,
  }

  entry = Entry { on: date_of(new.on, today), change: :finding(finding) }
  add_entry(edit book, about.agreement, entry, today)
}

pub fn extend(edit book: Book, about: Reference, new: NewExtension, today: Date) -> Text {
  extension = Extension { about: about.entry, until: new.until, agreed_by: new.agreed_by }
  entry = Entry { on: date_of(new.on, today), change: :extension(extension) }
  add_entry(edit book, about.agreement, entry, today)
}

pub fn add_plan(edit book: Book, about: Reference, new: NewPlan, today: Date) -> Text {
  NewPlan { each, interval, first, agreed_by, on } = new
  Counted { quantity, typed_unit } = counted(book, about, each)
  plan = Plan { about: about.entry, each: quantity, interval, first, agreed_by, typed_unit }
  add_entry(
    edit book,
    about.agreement,
    Entry { on: date_of(on, today), change: :plan(plan) },
    today,
  )
}

pub fn replace_goods(
  edit book: Book,
  about: Reference,
  removed: Quantity,
  new: NewReplacement,
  today: Date,
) -> Text {
  admission.check_one_kind(new.goods)
  (from, into) = (counted(book, about, removed), counted(book, about, new.goods))
  replacement = Replacement {
    about: about.entry,
    removed: from.quantity,
    added: into.quantity,
    agreed_by: new.agreed_by,
    typed_removed: from.typed_unit,
    typed_added: into.typed_unit,
  }

  entry = Entry { on: date_of(new.on, today), change: :replacement(replacement) }
  add_entry(edit book, about.agreement, entry, today)
}

pub fn move_party(edit book: Book, agreement: Int, moved: Party, today: Date) -> Text {
  add_entry(edit book, agreement, Entry { on: today, change: :move(moved) }, today)
    + wording.heading(agreement, storage.agreement(book, agreement))
}

// The name is saved as the agreement spells it, which is how the history prints it.
pub fn revisit(edit book: Book, agreement: Int, name: Phrase, date: Date, today: Date) -> Text {
  party = storage.agreement(book, agreement).party(name).name
  entry = Entry { on: today, change: :revisit(Revisit { party, date }) }
  add_entry(edit book, agreement, entry, today) + wording.next_visit_line(party, date)
}

pub fn strike(edit book: Book, mistake: Reference, new: NewStrike, today: Date) -> Text {
  striking = Strike { entry: mistake.entry, paralegal: new.paralegal, why: new.why }
  add_entry(edit book, mistake.agreement, Entry { on: today, change: :strike(striking) }, today)
}

data Counted { quantity: Quantity, typed_unit: Phrase? = none }

// Which of a promise's units is meant is settled here, and saved. `replay` can't do it, since it
// couldn't tell a new replacement from an older one whose unit has to stay apart.
fn counted(book: Book, about: Reference, typed: Quantity) -> Counted {
  units = book.agreements[book.position_of(about.agreement)].units_of(about.entry)
  unit = match unit_meant(units, typed.unit) {
    :own(_) | :unknown => return Counted { quantity: typed }
    :only(at) => units[at]
    :either(one, other) => fail refusal(
      "{typed.unit} could be {units[one]} or {units[other]}, so use that unit's own spelling"
    )
  }

  typed_unit = Phrase.of(typed.unit) else panic("a unit is one line")
  Counted { quantity: Quantity { amount: typed.amount, unit }, typed_unit }
}

// Adds an entry if it meets the rules for new ones and then those for every book, and says what has
// changed as a result.
fn add_entry(edit book: Book, number: Int, entry: Entry, today: Date) -> Text {
  proved require if 1 <= number <= book.agreements.size and entry.change is :finding(_) {
    is_impartial(book.agreements[number - 1], entry)
  }

  claim may_follow(old book, book)
  claim adds_only_impartial(old book, book)
  claim keeps_later_plans(old book, book)

  // What the paralegal is told was recorded is in the book.
  claim if succeeds {
    1 <= number <= (old book).agreements.size
      and book.agreements[number - 1].entries == (old book).agreements[number - 1].entries + [entry]
  }

  before = storage.agreement(book, number)
  edit record = book.agreements[number - 1]
  admission.check_entry(number, record, before, entry)
  record.entries.push(entry)
  proof changes.entry_keeps_disputes((old book).agreements[number - 1], record, entry)
  after = Agreement.replay(record) catch BadEntry(bad) {
    if bad.number == record.entries.size { fail refusal(bad.reason) }
    fail refusal("{number}.{bad.number} depends on it, so strike that out first")
  }

  "Recorded as {number}.{record.entries.size}.\n" + status.changes(number, before, after, today)
}

// Reads NAME or NAME@VILLAGE.
fn read_party(typed: Str, home: Str) -> Party {
  (name, village) = typed.cut('@')
  problem = refusal("write a party as NAME or NAME@VILLAGE")
  Party {
    name: Phrase.of(Text(unicode.trim(name))) else fail problem,
    village: Phrase.of(Text(unicode.trim(village else home))) else fail problem,
  }
}

fn date_of(given: Date?, today: Date) -> Date {
  on = given else today
  admission.check_not_future(on, today)
  on
}
