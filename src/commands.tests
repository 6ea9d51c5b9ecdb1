// Compares the commands with the model, on the spec's example and on agreements that are drawn.
import json
import sim
import ./model {
  Consent, Deal, Period, Person, Said, Scheme, Step, Trade, Unit, Verdict, Village, last_day,
  made_on,
}
import ./entries { Interval }
import ./quantity { Amount }
import ./standing { Standing, standing, turn_began }
import ./totals
import ./visits

const day_zero = Date { year: 2027, month: 2, day: 28 }

fn date(day: Int) -> Date { day_zero.plus_days(day) else panic("that's in the calendar") }

fn day_of(on: Date) -> Int { time.days_between(day_zero, on) }

fn phrase(text: Str) -> Phrase { Phrase.of(Text(text)) else panic("that's one line") }

// Names and units are typed in any of the ways that mean the same.
fn typed(person: Person) -> Phrase { phrase(spaced(sim.one_of([person.text, person.name]))) }

// Now and then there's a space somewhere in it.
fn spaced(word: Str) -> Text {
  if Sim.below(4) < 3 { return word }
  at = 1 + Sim.below(word.size - 1)
  word[..at] + sim.one_of([" ", "  ", "\u{a0}"]) + word[at..]
}

fn quantity(count: Int, unit: Unit) -> Quantity {
  name = if is_heads() { with_space(unit.name) } else { Text(unit.name) }
  spelling = sim.one_of([name, name.upper_ascii(), Text(name.trim_suffix("s"))])
  Quantity { amount: Amount.units(100 * count), unit: spelling }
}

fn with_space(word: Str) -> Text { "{word[..1]} {word[1..]}" }

// In small letters, and without the space that `quantity` may have put in a unit.
fn plain(printed: Str) -> Text {
  var text = printed.lower_ascii()
  for unit in Unit.all {
    singular = unit.name.trim_suffix("s")
    text = text.replace(with_space(singular), singular)
  }

  text
}

fn run_step(edit book: Book, agreement: Int, step: Step) -> Text {
  today = date(last_day)
  match step {
    :event(expected) => {
      new = NewEvent { expected: expected.map(day => date(day)) }
      add_event(edit book, agreement, "the harvest", new, today)
    }
    :promise(deal) => {
      new = NewPromise {
        by: typed(deal.by),
        to: typed(deal.to),
        give: deal.unit.map(unit => quantity(deal.amount, unit)),
        act: if deal.unit is none { phrase("the field") } else { none },
        after: deal.after.map(entry => Reference { agreement, entry }),
        due: deal.due.map(day => date(day)),
        within: deal.within,
      }

      add_promise(edit book, agreement, new, today)
    }
    :say(said) => {
      about = Reference { agreement, entry: said.about }
      so_far = said.unit.map(unit => quantity(said.total, unit))
      (done, not_yet) = (so_far is none and said.total > 0, so_far is none and said.total == 0)
      on = date(said.day)
      if said.by is some(person) {
        new = NewNote { from: typed(person), so_far, done, not_yet, text: none, on }
        return add_note(edit book, about, new, today)
      }

      new = NewFinding { so_far, done, not_yet, paralegal: "Aminata", why: "Seen", on }
      resolve(edit book, about, new, today)
    }
    :remark(entry, by, day) => {
      new = NewNote {
        from: typed(by),
        so_far: none,
        done: false,
        not_yet: false,
        text: "Soon",
        on: date(day),
      }

      add_note(edit book, Reference { agreement, entry }, new, today)
    }
    :extend(consent, until) => {
      agreed_by = consent.by.map(person => typed(person))
      new = NewExtension { until: date(until), agreed_by, on: date(consent.day) }
      extend(edit book, Reference { agreement, entry: consent.about }, new, today)
    }
    :replace(consent, trade) => {
      agreed_by = consent.by.map(person => typed(person))
      goods = quantity(trade.added, trade.into)
      new = NewReplacement { goods, agreed_by, on: date(consent.day) }
      about = Reference { agreement, entry: consent.about }
      replace_goods(edit book, about, quantity(trade.removed, trade.from), new, today)
    }
    :plan(consent, scheme) => {
      new = NewPlan {
        each: quantity(scheme.each, scheme.unit),
        interval: Interval.from_name(scheme.period.name) else panic("they have the same names"),
        first: date(scheme.first),
        agreed_by: consent.by.map(person => typed(person)),
        on: date(consent.day),
      }

      add_plan(edit book, Reference { agreement, entry: consent.about }, new, today)
    }
    :move(person, to) => {
      village = phrase(sim.one_of([Text(to.name), to.name.upper_ascii()]))
      move_party(edit book, agreement, Party { name: typed(person), village }, today)
    }
    :revisit(person, day) => revisit(edit book, agreement, typed(person), date(day), today)
    :strike(entry) => {
      new = NewStrike { paralegal: "Aminata", why: "Mistyped" }
      strike(edit book, Reference { agreement, entry }, new, today)
    }
    :struck => panic("that isn't a command")
  }
}

// Most of what's drawn fits the agreement so far, or hardly any step would be accepted.
fn is_rare() -> Bool { Sim.below(12) == 11 }

fn is_heads() -> Bool { Sim.below(2) == 1 }

fn draw_day() -> Int {
  if is_rare() { 1 + Sim.below(last_day + 1) } else { made_on + Sim.below(last_day - made_on + 1) }
}

fn draw_count() -> Int {
  if is_rare() { 0 } else { 1 + Sim.below(3) }
}

fn draw_subject(steps: [Step]) -> Int {
  all = model.subjects(steps)
  if all.is_empty() or is_rare() { Sim.below(steps.size + 2) } else { sim.one_of(all) }
}

fn draw_unit(steps: [Step], about: Int) -> Unit? {
  all = model.units(steps, about)
  if not all.is_empty() and not is_rare() { return sim.one_of(all) }
  if is_heads() { sim.one_of(Unit.all) } else { none }
}

fn draw_term(steps: [Step]) -> Step {
  if Sim.below(4) == 3 {
    return :event(if is_heads() { draw_day() } else { none })
  }

  by = sim.one_of(Person.all)
  unit: Unit? = if Sim.below(3) < 2 { sim.one_of(Unit.all) } else { none }

  // It often waits for the term before it, which makes long chains.
  var after = List<Int>()
  if is_heads() and model.subjects(steps).last() is some(previous) { after.push(previous) }
  if Sim.below(4) == 3 { after.push(draw_subject(steps)) }
  :promise(Deal {
    by,
    to: if is_rare() { by } else { sim.one_of(Person.all.filter(other => other != by)) },
    unit,
    amount: if unit is none { 1 } else { draw_count() },
    after,
    due: if is_heads() { draw_day() } else { none },
    within: if is_heads() and (not after.is_empty() or is_rare()) { Sim.below(4) } else { none },
  })
}

fn draw_consent(steps: [Step]) -> Consent {
  about = draw_subject(steps)
  by: List<Person> = match model.deal_at(steps, about) {
    some(deal) if Sim.below(3) < 2 => [deal.to, deal.by]
    else => List.filled_by(Sim.below(4), _ => sim.one_of(Person.all))
  }

  Consent { about, day: draw_day(), by }
}

fn draw_scheme(steps: [Step], about: Int) -> Scheme {
  Scheme {
    unit: draw_unit(steps, about) else :leones,
    each: if is_heads() { 1 } else { draw_count() },
    period: if is_heads() { sim.one_of(Period.all) } else { :week },
    first: if is_rare() { 29 + Sim.below(3) } else { 1 + Sim.below(12) },
  }
}

type Kind = term | confirm | say | find | remark | extend | replace | plan | move | revisit | strike

fn draw_step(steps: [Step], kind: Kind) -> Step {
  match kind {
    :term => draw_term(steps)
    :confirm | :say | :find => {
      about = draw_subject(steps)
      unit = draw_unit(steps, about)
      var by: Person? = if kind is :find { none } else { sim.one_of(Person.all) }
      var total = Sim.below(if unit is none { 2 } else { 4 })
      if kind is :confirm {
        if model.deal_at(steps, about) is some(deal) { by = deal.to }
        total = if unit is none { 1 } else { model.owed(steps, about, unit) }
      }

      :say(Said { about, by, unit, day: draw_day(), total })
    }
    :remark => :remark(draw_subject(steps), sim.one_of(Person.all), draw_day())
    :extend => :extend(draw_consent(steps), 1 + Sim.below(12))
    :replace => {
      consent = draw_consent(steps)
      from = draw_unit(steps, consent.about) else :leones
      into = if is_rare() { from } else { sim.one_of(Unit.all.filter(other => other != from)) }
      removed = if is_heads() { 1 } else { draw_count() }
      :replace(consent, Trade { from, removed, into, added: draw_count() })
    }
    :plan => {
      consent = draw_consent(steps)
      :plan(consent, draw_scheme(steps, consent.about))
    }
    :move => :move(sim.one_of(Person.all), sim.one_of(Village.all))
    :revisit => :revisit(sim.one_of(Person.all), last_day - 1 + Sim.below(10))
    :strike => :strike(Sim.below(steps.size + 2))
  }
}

// The real book, and the model's steps for each of its agreements.
type Pair { book: Book = Book {}, agreements: List<List<Step>> = [] }

fn Pair.start_agreement(edit self) {
  new = New { village: "Mabang", parties: ["Musa", "Fatu@Rokel", "Sorie"], on: date(made_on) }
  _ = new_agreement(edit @book, "The field", new, date(last_day))
  @agreements.push([])
}

// Keeps the change only if the command succeeds, as saving does.
fn Pair.take_step(edit self, number: Int, step: Step) {
  edit steps = @agreements[number - 1]
  var changed = copy @book, is_recorded = true
  _ = run_step(edit changed, number, step) catch words.Refusal(_) { is_recorded = false }
  expect (step, is_recorded) == (step, model.is_allowed(steps, step))
  if not is_recorded { return }

  @book = json.decode_saved<Book>(json.encode(changed))
  expect @book == changed
  steps = model.after_step(steps, step)
}

fn Pair.expect_same(self, today: Int) {
  real = List.filled_by(@agreements.size, at => (at + 1, storage.agreement(@book, at + 1)))
  for (number, agreement) in real {
    steps = @agreements[number - 1]
    expect (agreement.events.keys() + agreement.promises.keys()).sorted() == model.subjects(steps)
    for about, promise in agreement.promises {
      expected = model.verdict(steps, about, today)
      expect verdict_of(standing(agreement, promise, date(today))) == expected
      expect status.standing_text(agreement, promise, date(today)).starts_with(label(expected))

      lines = status.standing_lines(agreement, promise, date(today))
      expect (lines.size > 1) == (model.scheme_of(steps, about) is not none)
      expect lines[min(2, lines.size)..].map(line => plain(line).trim_suffix("s") + "s")
        == model.installment_lines(steps, about, today)
    }

    next_visits = Person.all.filter_map(person => {
      "  Next visit to {person.text}: {date(try model.next_visit(steps, person, today))}\n"
    })

    shown = status.report(number, agreement, date(today))
    expect shown.ends_with(next_visits.join("")) and shown.count("Next visit") == next_visits.size
  }

  ahead = Sim.below(4)
  expect outline(visits.report(real, date(today), ahead, none))
    == model.visits(@agreements, today, ahead)

  printed = plain(totals.report(real))
  rows = printed.lines().map(line => line.words().list())
  expect rows[1..].map(row => "{row[0].trim_suffix("s")}s {row[1..].join(" ")}")
    == model.totals(@agreements)
}

// Reduces a printed visit list to the model's outline. An item's last question tells its reason.
fn outline(list: Str) -> List<Text> {
  var lines = List<Text>()
  for line in list.lower_ascii().lines()[1..] {
    words = line.words().list()
    if line.starts_with("see ") {
      lines.push(line.cut(':').0)
    } else if not line.is_empty() and not line.starts_with(" ") {
      lines.push(line)
    } else if not line.is_empty() and not line.starts_with("   ") {
      lines.push(words[0])
    } else if words.first() == "ask:" {
      item = lines.pop() else panic("a question is part of an item")
      lines.push("{item.cut(' ').0} {reason_for(words[1..4].join(" "))}")
    }
  }

  lines
}

table reason_for(question: Str) -> Str {
  "the accounts differ." => "dispute"
  "what's holding it"    => "late"
  "it's your turn."      => "turn"
  "has it happened"      => "event"
  else                   => "receipt"
}

table label(verdict: Verdict) -> Str {
  :disputed   => "DISPUTED"
  :kept(_)    => "KEPT"
  :to_confirm => "TO CONFIRM"
  :waiting    => "WAITING"
  :due(_, _)  => "DUE"
  :late(_)    => "LATE"
}

fn verdict_of(real: Standing) -> Verdict {
  match real {
    :disputed => :disputed
    :kept(on) => :kept(day_of(on))
    :to_confirm => :to_confirm
    :waiting => :waiting
    :due(since, last) => :due(day_of(since), last.map(on => day_of(on)))
    :late(last) => :late(day_of(last))
  }
}

type Kinds = List<Kind> where it.size <= 24

// Few random runs would meet both conditions, so half of them start that way.
test "the spec's example agrees with the model" (starts_met: Bool, kinds: Kinds) {
  var pair = Pair {}
  pair.start_agreement()
  pair.take_step(1, :event(none))
  pair.take_step(1, :promise(Deal { by: :musa, to: :fatu, unit: :leones, amount: 3, due: 4 }))
  field = Deal { by: :fatu, to: :musa, unit: none, amount: 1, after: [1, 2], due: 5, within: 2 }
  pair.take_step(1, :promise(field))
  if starts_met {
    pair.take_step(1, :say(Said { about: 1, by: :fatu, unit: none, day: 2, total: 1 }))
    pair.take_step(1, :say(Said { about: 2, by: :fatu, unit: :leones, day: 6, total: 3 }))
  }

  for kind in kinds {
    pair.take_step(1, draw_step(pair.agreements[0], kind))
    for today in 1..=13 { pair.expect_same(today) }
  }
}

test "agreements of any shape agree with the model" (first: Kinds, second: Kinds) {
  var pair = Pair {}
  for at, kinds in [first, second] {
    pair.start_agreement()
    for kind in List.filled(1 + Sim.below(5), Kind.term) + kinds {
      pair.take_step(at + 1, draw_step(pair.agreements[at], kind))
      pair.expect_same(1 + Sim.below(13))
    }
  }

  for today in 1..=last_day + 15 { pair.expect_same(today) }
}

// Musa owes 12 leones, as step 2, which may wait for the harvest.
fn pair_with_debt() -> Pair {
  var pair = Pair {}
  pair.start_agreement()
  pair.take_step(1, :event(none))
  after: List<Int> = if is_heads() { [1] } else { [] }
  within: Int? = if is_heads() and not after.is_empty() { Sim.below(20) } else { none }
  pair.take_step(1, :promise(Deal {
    by: :musa,
    to: :fatu,
    unit: :leones,
    amount: 12,
    after,
    within,
  }))

  pair.take_step(1, :say(Said { about: 1, by: :musa, unit: none, day: draw_day(), total: 1 }))
  pair
}

type Dealing = plan | receipt | report | finding | extension | replacement | revisit | strike
type Dealings = List<Dealing> where it.size <= 16

// Totals mostly grow, since a dispute would hide the installments.
fn draw_dealing(steps: [Step], dealing: Dealing, day: Int) -> Step {
  consent = Consent { about: 2, day: if is_heads() { draw_day() } else { day }, by: [:musa, :fatu] }
  unit = sim.one_of(model.units(steps, 2))
  total = model.most_said(steps, 2, unit) + Sim.below(3)
  match dealing {
    :plan => :plan(consent, Scheme { ..draw_scheme(steps, 2), first: day + Sim.below(23) })
    :receipt => :say(Said { about: 2, by: :fatu, unit, day, total })
    :report => :say(Said { about: 2, by: :musa, unit, day, total })
    :finding => :say(Said { about: 2, by: none, unit, day, total: Sim.below(total + 1) })
    :extension => :extend(consent, day + Sim.below(50))
    :replacement => {
      from = unit else panic("it isn't an act")
      into = sim.one_of(Unit.all.filter(other => other != from))
      :replace(consent, Trade { from, removed: 1 + Sim.below(4), into, added: draw_count() })
    }
    :revisit => :revisit(sim.one_of([Person.musa, Person.fatu]), last_day + Sim.below(60))
    :strike => :strike(3 + Sim.below(steps.size - 2))
  }
}

// Few of the runs above have a plan that's then paid, changed and overdue.
test "a debt that's paid by installments agrees with the model" (dealings: Dealings) {
  var pair = pair_with_debt()
  earlier = List.filled_by(Sim.below(4), _ => sim.one_of(Dealing.all))
  for at, dealing in earlier + [Dealing.plan] + dealings {
    pair.take_step(1, draw_dealing(pair.agreements[0], dealing, min(made_on + at, last_day)))
    pair.expect_same(1 + Sim.below(70))
  }

  for today in 1..=70 { pair.expect_same(today) }
  pair.expect_same(Sim.below(1500))
}

// The first three are about a waiting promise, and the others are about its condition.
type Talk = remark | not_yet | extension | account | finding
type Talks = List<Talk> where it.size <= 24

// Nobody can have been told of their turn before it came, whatever they said while they waited, and
// however little time has passed since. So this needs no rule for who has been heard.
test "whoever's turn has just come is asked to take it" (talks: Talks) {
  var pair = Pair {}
  pair.start_agreement()
  unit: Unit? = if is_heads() { :leones } else { none }
  debt = Deal { by: :musa, to: :sorie, unit, amount: 1 }
  pair.take_step(1, if unit is none and is_heads() { :event(none) } else { :promise(debt) })
  field = Deal { by: :fatu, to: :musa, unit: none, amount: 1, after: [1], within: 30 }
  pair.take_step(1, :promise(field))

  day = 5
  for talk in talks {
    by = sim.one_of(Person.all)
    pair.take_step(1, match talk {
      :remark => :remark(2, by, day)
      :not_yet => :say(Said { about: 2, by, unit: none, day, total: 0 })
      :extension => :extend(Consent { about: 2, day, by: [:fatu, :musa] }, 20 + Sim.below(12))
      :account => :say(Said { about: 1, by, unit, day, total: Sim.below(2) })
      :finding => :say(Said { about: 1, by: none, unit, day, total: Sim.below(2) })
    })

    if model.verdict(pair.agreements[0], 2, day) is :waiting { continue }
    list = visits.report([(1, storage.agreement(pair.book, 1))], date(day), 0, "Rokel")
    expect outline(list).has("1.2 turn")
    return
  }
}

// Fatu's promise waits for Musa's, and nobody speaks to her of it. This needs no rule for which
// questions wait.
test "whatever their next visit, nobody becomes late without being listed first" {
  var pair = Pair {}
  pair.start_agreement()
  pair.take_step(1, :promise(Deal { by: :musa, to: :sorie, unit: none, amount: 1 }))
  (due, within) = each((some(12), none), (some(4), none), (none, some(0)), (some(12), some(9)))
  pair.take_step(1, :promise(Deal {
    by: :fatu,
    to: :musa,
    unit: :mats,
    amount: 3,
    after: [1],
    due,
    within,
  }))

  if each(false, true) {
    consent = Consent { about: 2, day: made_on, by: [:fatu, :musa] }
    pair.take_step(1, :plan(consent, Scheme { unit: :mats, each: 1, period: :week, first: 14 }))
  }

  pair.take_step(1, :revisit(:fatu, last_day + each(0..20)))
  pair.take_step(1, :say(Said { about: 1, by: :sorie, unit: none, day: last_day, total: 1 }))

  real = [(1, storage.agreement(pair.book, 1))]
  var was_listed = false, today = last_day
  while model.verdict(pair.agreements[0], 2, today) is not :late(_) {
    if outline(visits.report(real, date(today), 0, "Rokel")).has("1.2 turn") { was_listed = true }
    today += 1
  }

  expect was_listed
}

// Each speaks on the day after the last. A paralegal is none.
type Speakers = List<Person?> where it.size <= 8

// Few of the runs above have a finding that follows an account which nobody disputes.
test "accounts and findings on one condition agree with the model" (speakers: Speakers) {
  var pair = Pair {}
  pair.start_agreement()
  unit: Unit? = if is_heads() { :leones } else { none }
  debt = Deal { by: :musa, to: :fatu, unit, amount: if unit is none { 1 } else { 2 } }
  pair.take_step(1, if unit is none and is_heads() { :event(none) } else { :promise(debt) })
  field = Deal { by: :fatu, to: :musa, unit: none, amount: 1, after: [1], within: 2 }
  pair.take_step(1, :promise(field))
  pair.take_step(1, :promise(Deal { ..field, by: :sorie, due: 4, within: none }))

  for at, by in speakers {
    total = if is_heads() {
      Sim.below(if unit is none { 2 } else { 4 })
    } else {
      debt.amount
    }

    pair.take_step(1, :say(Said { about: 1, by, unit, day: made_on + at, total }))
    pair.expect_same(last_day)
  }

  for today in 1..=last_day + 15 { pair.expect_same(today) }
}

// Whatever has gone before, a paralegal checks each undisputed total, and finds just what its
// receiver had confirmed. This needs no rule for which date is kept.
test "a finding that only bears out what was confirmed moves no deadline" (kinds: Kinds) {
  var pair = Pair {}
  pair.start_agreement()
  for kind in List.filled(2 + Sim.below(3), Kind.term) + [Kind.confirm] + kinds {
    pair.take_step(1, draw_step(pair.agreements[0], kind))
  }

  before = storage.agreement(pair.book, 1)
  for about, promise in before.promises {
    for part in promise.parts {
      if part.evidence.is_disputed { continue }
      amount = part.evidence.confirmed(promise.to)
      so_far = part.unit.map(unit => Quantity { amount, unit })
      (done, not_yet) = (so_far is none and amount > 0, so_far is none and amount == 0)
      new = NewFinding { so_far, done, not_yet, paralegal: "Aminata", why: "Seen", on: none }
      _ = resolve(edit pair.book, Reference { agreement: 1, entry: about }, new, date(20))
    }
  }

  after = storage.agreement(pair.book, 1)
  for about, promise in before.promises {
    expect turn_began(after, after.promises[about]) == turn_began(before, promise)
  }
}

// The same goes for a finding that's typed in before a plan, whatever date the plan has.
test "a finding that only bears out what was confirmed moves no installment" (dealings: Dealings) {
  var pair = pair_with_debt()
  for at, dealing in [Dealing.receipt] + dealings {
    pair.take_step(1, draw_dealing(pair.agreements[0], dealing, min(made_on + at, last_day)))
  }

  var checked = copy pair
  promise = storage.agreement(pair.book, 1).promises[2]
  if promise.is_disputed() { return }
  total = promise.parts[0].evidence.confirmed("Fatu").units / 100
  checked.take_step(1, :say(Said { about: 2, by: none, unit: :leones, day: last_day, total }))

  consent = Consent { about: 2, day: draw_day(), by: [:musa, :fatu] }
  plan = Step.plan(consent, Scheme { unit: :leones, each: 1, period: :week, first: 31 })
  pair.take_step(1, plan)
  checked.take_step(1, plan)
  expect storage.agreement(checked.book, 1).promises[2].parts.map(part => part.installments)
    == storage.agreement(pair.book, 1).promises[2].parts.map(part => part.installments)
}

// Each visit as it's printed, in no village's order, but for those whose heading starts that way.
fn visits_except(agreements: [(Int, Agreement)], today: Date, heading: Str) -> List<Text> {
  list = visits.report(agreements, today, 7, none)
  blocks = list.split_text("\n\n").map(block => Text(block.trim()))
  blocks.filter(block => block.starts_with("See ") and not block.starts_with(heading)).sorted()
}

// The same people are parties to both agreements. This needs no rule for who is visited.
test "setting the next visit changes no standing, no total and no other visit" (
  kinds: Kinds,
  person: Person,
) {
  var pair = Pair {}
  for at in 0..2 {
    pair.start_agreement()
    for kind in List.filled(1 + Sim.below(5), Kind.term) + kinds {
      pair.take_step(at + 1, draw_step(pair.agreements[at], kind))
    }
  }

  before = List.filled_by(2, at => (at + 1, storage.agreement(pair.book, at + 1)))
  pair.take_step(1, :revisit(person, last_day + Sim.below(20)))
  after = List.filled_by(2, at => (at + 1, storage.agreement(pair.book, at + 1)))

  expect totals.report(after) == totals.report(before)
  theirs = "See {person.text} about agreement 1:"
  for day in 1..=last_day + 20 {
    expect status.changes(1, before[0].1, after[0].1, date(day)) == ""
    expect visits_except(after, date(day), theirs) == visits_except(before, date(day), theirs)
  }
}

type Role = joining_word | letter | sign | comma | space | digit | other

table Piece      | text: Str | role: Role {
  and_word       | "and"     | :joining_word
  or_word        | "OR"      | :joining_word
  plus_word      | "Plus"    | :joining_word
  letter         | "ɔ"       | :letter
  ampersand      | "&"       | :sign
  plus_sign      | "+"       | :sign
  comma          | ","       | :comma
  space          | " "       | :space
  no_break_space | "\u{a0}"  | :space
  digit          | "2"       | :digit
  bracket        | "("       | :other
}

// Whether these pieces, which follow a letter, begin a second count.
fn has_second_count(pieces: [Piece]) -> Bool {
  var previous = Role.letter, joiner: Role? = none
  for piece in pieces {
    if piece.role is :digit
        and joiner is some(role)
        and (role is not :comma or previous is :space) {
      return true
    }

    joiner = match piece.role {
      :space => joiner
      :sign | :comma => piece.role
      :joining_word if previous is not :letter | :joining_word => piece.role
      else => none
    }

    previous = piece.role
  }

  false
}

test "goods are refused just if their unit begins a second count" {
  var pair = Pair {}
  pair.start_agreement()
  pair.take_step(1, :promise(Deal { by: :musa, to: :fatu, unit: :leones, amount: 3 }))
  is_replacement = each(false, true)

  var endings: List<List<Piece>> = [[]]
  for _ in 0..4 {
    endings = endings.flat_map(start => Piece.all.map(piece => start + [piece]))
  }

  for pieces in endings {
    goods = Quantity { amount: 6, unit: "hoes{pieces.map(piece => piece.text).join("")} axes" }
    var book = copy pair.book, is_refused = false
    _ = (if is_replacement {
      new = NewReplacement { goods, agreed_by: ["Musa", "Fatu"], on: none }
      leone = Quantity { amount: 1, unit: "leone" }
      replace_goods(edit book, Reference { agreement: 1, entry: 1 }, leone, new, date(last_day))
    } else {
      new = NewPromise {
        by: "Musa",
        to: "Fatu",
        give: goods,
        act: none,
        after: [],
        due: none,
        within: none,
      }

      add_promise(edit book, 1, new, date(last_day))
    }) catch words.Refusal(_) {
      is_refused = true
    }

    expect (goods.unit, is_refused) == (goods.unit, has_second_count(pieces))
  }
}

// Each way to put spaces between the letters of a word.
fn spacings(word: Str) -> List<Text> {
  var all: List<Text> = [word[..1]]
  for at in 1..word.size {
    all = all.flat_map(start => ["", " "].map(gap => start + gap + word[at..at + 1]))
  }

  all
}

test "any two spacings of a name are one person, and one village" {
  (name, other) = (phrase(each(spacings("Abuk"))), phrase(each(spacings("abuk"))))
  today = date(last_day)
  var book = Book {}
  twins = New { village: "Rokel", parties: [name, "Fatu", other], on: none }
  expect new_agreement(edit book, "Twins", twins, today) fails words.Refusal { .. }

  for village in [name, other] {
    _ = new_agreement(edit book, "Field", New { village, parties: [name, "Fatu"], on: none }, today)
    _ = run_step(edit book, book.agreements.size, :event(none))
  }

  about = Reference { agreement: 1, entry: 1 }
  finding = NewFinding {
    so_far: none,
    done: true,
    not_yet: false,
    paralegal: other,
    why: "Me",
    on: none,
  }

  expect resolve(edit book, about, finding, today) fails words.Refusal { .. }
  expect strike(
    edit book,
    about,
    NewStrike { paralegal: other, why: "Me" },
    today,
  ) fails words.Refusal { .. }

  real = List.filled_by(2, at => (at + 1, storage.agreement(book, at + 1)))
  for only in [none, some(other[..])] {
    expect visits.report(real, today, 7, only).ends_with("\nNo visit needed: {name}\n")
  }
}
