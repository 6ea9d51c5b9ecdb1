// Takes each step in both the real commands and the model, and compares what they report.
import json
import sim
import time { Date }
import ./commands
import ./drawing { is_heads }
import ./entries { Book, Interval, Party }
import ./model { Person, Step, Unit, Verdict, last_day, made_on }
import ./options {
  New, NewEvent, NewExtension, NewFinding, NewNote, NewPlan, NewPromise, NewReplacement, NewStrike,
}
import ./quantity { Amount, Quantity }
import ./reference { Reference }
import ./standing { Standing, standing }
import ./status
import ./storage
import ./totals
import ./visits
import ./wording
import ./words { Phrase, Refusal }

const day_zero = Date { year: 2027, month: 2, day: 28 }

pub fn date(day: Int) -> Date { day_zero.plus_days(day) else panic("that's in the calendar") }

fn day_of(on: Date) -> Int { time.days_between(day_zero, on) }

pub fn phrase(text: Str) -> Phrase { Phrase.of(Text(text)) else panic("that's one line") }

// Names and units are typed in any of the ways that mean the same.
fn typed(person: Person) -> Phrase { phrase(spaced(sim.one_of([person.text, person.name]))) }

// Now and then there's a space somewhere in it.
fn spaced(word: Str) -> Text {
  if Sim.below(4) < 3 { return word }
  at = 1 + Sim.below(word.size - 1)
  word[..at] + sim.one_of([" ", "  ", "\u{a0}"]) + word[at..]
}

fn quantity(count: Int, unit: Unit) -> Quantity {
  name = if is_heads() { with_space(unit.name) } else { Text(unit.name) }
  spelling = sim.one_of([name, name.upper_ascii(), Text(name.trim_suffix("s"))])
  Quantity { amount: Amount.units(100 * count), unit: spelling }
}

fn with_space(word: Str) -> Text { "{word[..1]} {word[1..]}" }

// In small letters, and without the space that `quantity` may have put in a unit.
fn plain(printed: Str) -> Text {
  var text = printed.lower_ascii()
  for unit in Unit.all {
    singular = unit.name.trim_suffix("s")
    text = text.replace(with_space(singular), singular)
  }

  text
}

pub fn run_step(edit book: Book, agreement: Int, step: Step) -> Text {
  today = date(last_day)
  match step {
    :event(expected) => {
      new = NewEvent { expected: expected.map(day => date(day)) }
      commands.add_event(edit book, agreement, "the harvest", new, today)
    }
    :promise(deal) => {
      new = NewPromise {
        by: typed(deal.by),
        to: typed(deal.to),
        give: deal.unit.map(unit => quantity(deal.amount, unit)),
        act: if deal.unit is none { phrase("the field") } else { none },
        after: deal.after.map(entry => Reference { agreement, entry }),
        due: deal.due.map(day => date(day)),
        within: deal.within,
      }

      commands.add_promise(edit book, agreement, new, today)
    }
    :say(said) => {
      about = Reference { agreement, entry: said.about }
      so_far = said.unit.map(unit => quantity(said.total, unit))
      (done, not_yet) = (so_far is none and said.total > 0, so_far is none and said.total == 0)
      on = date(said.day)
      if said.by is some(person) {
        new = NewNote { from: typed(person), so_far, done, not_yet, text: none, on }
        return commands.add_note(edit book, about, new, today)
      }

      new = NewFinding { so_far, done, not_yet, paralegal: "Aminata", why: "Seen", on }
      commands.resolve(edit book, about, new, today)
    }
    :remark(entry, by, day) => {
      new = NewNote {
        from: typed(by),
        so_far: none,
        done: false,
        not_yet: false,
        text: "Soon",
        on: date(day),
      }

      commands.add_note(edit book, Reference { agreement, entry }, new, today)
    }
    :extend(consent, until) => {
      agreed_by = consent.by.map(person => typed(person))
      new = NewExtension { until: date(until), agreed_by, on: date(consent.day) }
      commands.extend(edit book, Reference { agreement, entry: consent.about }, new, today)
    }
    :replace(consent, trade) => {
      agreed_by = consent.by.map(person => typed(person))
      goods = quantity(trade.added, trade.into)
      new = NewReplacement { goods, agreed_by, on: date(consent.day) }
      about = Reference { agreement, entry: consent.about }
      commands.replace_goods(edit book, about, quantity(trade.removed, trade.from), new, today)
    }
    :plan(consent, scheme) => {
      new = NewPlan {
        each: quantity(scheme.each, scheme.unit),
        interval: Interval.from_name(scheme.period.name) else panic("they have the same names"),
        first: date(scheme.first),
        agreed_by: consent.by.map(person => typed(person)),
        on: date(consent.day),
      }

      commands.add_plan(edit book, Reference { agreement, entry: consent.about }, new, today)
    }
    :move(person, to) => {
      village = phrase(sim.one_of([Text(to.name), to.name.upper_ascii()]))
      commands.move_party(edit book, agreement, Party { name: typed(person), village }, today)
    }
    :revisit(person, day) => commands.revisit(edit book, agreement, typed(person), date(day), today)
    :strike(entry) => {
      new = NewStrike { paralegal: "Aminata", why: "Mistyped" }
      commands.strike(edit book, Reference { agreement, entry }, new, today)
    }
    :struck => panic("that isn't a command")
  }
}

// The real book, and the model's steps for each of its agreements.
pub data Pair { book: Book = Book {}, agreements: List<List<Step>> = [] }

pub fn Pair.start_agreement(edit self) {
  new = New { village: "Mabang", parties: ["Musa", "Fatu@Rokel", "Sorie"], on: date(made_on) }
  _ = commands.new_agreement(edit @book, "The field", new, date(last_day))
  @agreements.push([])
}

// Keeps the change only if the command succeeds, as saving does.
pub fn Pair.take_step(edit self, number: Int, step: Step) {
  edit steps = @agreements[number - 1]
  var changed = copy @book, is_recorded = true
  _ = run_step(edit changed, number, step) catch Refusal(_) { is_recorded = false }
  expect (step, is_recorded) == (step, model.is_allowed(steps, step))
  if not is_recorded { return }

  @book = json.decode_saved<Book>(json.encode(changed))
  expect @book == changed
  steps = model.after_step(steps, step)
}

pub fn Pair.expect_same(self, today: Int) {
  real = List.filled_by(@agreements.size, at => (at + 1, storage.agreement(@book, at + 1)))
  for (number, agreement) in real {
    steps = @agreements[number - 1]
    expect (agreement.events.keys() + agreement.promises.keys()).sorted() == model.subjects(steps)
    for about, promise in agreement.promises {
      expected = model.verdict(steps, about, today)
      expect verdict_of(standing(agreement, promise, date(today))) == expected
      expect wording.standing_text(agreement, promise, date(today)).starts_with(label(expected))

      lines = wording.standing_lines(agreement, promise, date(today))
      expect (lines.size > 1) == (model.scheme_of(steps, about) is not none)
      expect lines[min(2, lines.size)..].map(line => plain(line).trim_suffix("s") + "s")
        == model.installment_lines(steps, about, today)
    }

    next_visits = Person.all.filter_map(person => {
      "  Next visit to {person.text}: {date(try model.next_visit(steps, person, today))}\n"
    })

    shown = status.report(number, agreement, date(today))
    expect shown.ends_with(next_visits.join("")) and shown.count("Next visit") == next_visits.size
  }

  ahead = Sim.below(4)
  expect outline(visits.report(real, date(today), ahead, none))
    == model.visits(@agreements, today, ahead)

  printed = plain(totals.report(real))
  rows = printed.lines().map(line => line.words().list())
  expect rows[1..].map(row => "{row[0].trim_suffix("s")}s {row[1..].join(" ")}")
    == model.totals(@agreements)
}

// Reduces a printed visit list to the model's outline. An item's last question tells its reason.
pub fn outline(list: Str) -> List<Text> {
  var lines = List<Text>()
  for line in list.lower_ascii().lines()[1..] {
    words = line.words().list()
    if line.starts_with("see ") {
      lines.push(line.cut(':').0)
    } else if not line.is_empty() and not line.starts_with(" ") {
      lines.push(line)
    } else if not line.is_empty() and not line.starts_with("   ") {
      lines.push(words[0])
    } else if words.first() == "ask:" {
      item = lines.pop() else panic("a question is part of an item")
      lines.push("{item.cut(' ').0} {reason_for(words[1..4].join(" "))}")
    }
  }

  lines
}

table reason_for(question: Str) -> Str {
  "the accounts differ." => "dispute"
  "what's holding it"    => "late"
  "it's your turn."      => "turn"
  "has it happened"      => "event"
  else                   => "receipt"
}

table label(verdict: Verdict) -> Str {
  :disputed   => "DISPUTED"
  :kept(_)    => "KEPT"
  :to_confirm => "TO CONFIRM"
  :waiting    => "WAITING"
  :due(_, _)  => "DUE"
  :late(_)    => "LATE"
}

fn verdict_of(real: Standing) -> Verdict {
  match real {
    :disputed => :disputed
    :kept(on) => :kept(day_of(on))
    :to_confirm => :to_confirm
    :waiting => :waiting
    :due(since, last) => :due(day_of(since), last.map(on => day_of(on)))
    :late(last) => :late(day_of(last))
  }
}
