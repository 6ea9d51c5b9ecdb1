// Compares the commands with the model, on the spec's example and on agreements that are drawn.
import sim
import ./drawing { Dealing, Dealings, Kind, Kinds, draw_day, draw_dealing, draw_step, is_heads }
import ./driver { Pair, date, outline }
import ./model { Consent, Deal, Person, Said, Scheme, Step, Unit, last_day, made_on }
import ./standing { turn_began }
import ./totals
import ./visits

// Few random runs would meet both conditions, so half of them start that way.
test "the spec's example agrees with the model" (starts_met: Bool, kinds: Kinds) {
  var pair = Pair {}
  pair.start_agreement()
  pair.take_step(1, :event(none))
  pair.take_step(1, :promise(Deal { by: :musa, to: :fatu, unit: :leones, amount: 3, due: 4 }))
  field = Deal { by: :fatu, to: :musa, unit: none, amount: 1, after: [1, 2], due: 5, within: 2 }
  pair.take_step(1, :promise(field))
  if starts_met {
    pair.take_step(1, :say(Said { about: 1, by: :fatu, unit: none, day: 2, total: 1 }))
    pair.take_step(1, :say(Said { about: 2, by: :fatu, unit: :leones, day: 6, total: 3 }))
  }

  for kind in kinds {
    pair.take_step(1, draw_step(pair.agreements[0], kind))
    for today in 1..=13 { pair.expect_same(today) }
  }
}

test "agreements of any shape agree with the model" (first: Kinds, second: Kinds) {
  var pair = Pair {}
  for at, kinds in [first, second] {
    pair.start_agreement()
    for kind in List.filled(1 + Sim.below(5), Kind.term) + kinds {
      pair.take_step(at + 1, draw_step(pair.agreements[at], kind))
      pair.expect_same(1 + Sim.below(13))
    }
  }

  for today in 1..=last_day + 15 { pair.expect_same(today) }
}

// Musa owes 12 leones, as step 2, which may wait for the harvest.
fn pair_with_debt() -> Pair {
  var pair = Pair {}
  pair.start_agreement()
  pair.take_step(1, :event(none))
  after: List<Int> = if is_heads() { [1] } else { [] }
  within: Int? = if is_heads() and not after.is_empty() { Sim.below(20) } else { none }
  pair.take_step(1, :promise(Deal {
    by: :musa,
    to: :fatu,
    unit: :leones,
    amount: 12,
    after,
    within,
  }))

  pair.take_step(1, :say(Said { about: 1, by: :musa, unit: none, day: draw_day(), total: 1 }))
  pair
}

// Few of the runs above have a plan that's then paid, changed and overdue.
test "a debt that's paid by installments agrees with the model" (dealings: Dealings) {
  var pair = pair_with_debt()
  earlier = List.filled_by(Sim.below(4), _ => sim.one_of(Dealing.all))
  for at, dealing in earlier + [Dealing.plan] + dealings {
    pair.take_step(1, draw_dealing(pair.agreements[0], dealing, min(made_on + at, last_day)))
    pair.expect_same(1 + Sim.below(70))
  }

  for today in 1..=70 { pair.expect_same(today) }
  pair.expect_same(Sim.below(1500))
}

// The first three are about a waiting promise, and the others are about its condition.
type Talk = remark | not_yet | extension | account | finding
type Talks = List<Talk> where it.size <= 24

// Nobody can have been told of their turn before it came, whatever they said while they waited, and
// however little time has passed since. So this needs no rule for who has been heard.
test "whoever's turn has just come is asked to take it" (talks: Talks) {
  var pair = Pair {}
  pair.start_agreement()
  unit: Unit? = if is_heads() { :leones } else { none }
  debt = Deal { by: :musa, to: :sorie, unit, amount: 1 }
  pair.take_step(1, if unit is none and is_heads() { :event(none) } else { :promise(debt) })
  field = Deal { by: :fatu, to: :musa, unit: none, amount: 1, after: [1], within: 30 }
  pair.take_step(1, :promise(field))

  day = 5
  for talk in talks {
    by = sim.one_of(Person.all)
    pair.take_step(1, match talk {
      :remark => :remark(2, by, day)
      :not_yet => :say(Said { about: 2, by, unit: none, day, total: 0 })
      :extension => :extend(Consent { about: 2, day, by: [:fatu, :musa] }, 20 + Sim.below(12))
      :account => :say(Said { about: 1, by, unit, day, total: Sim.below(2) })
      :finding => :say(Said { about: 1, by: none, unit, day, total: Sim.below(2) })
    })

    if model.verdict(pair.agreements[0], 2, day) is :waiting { continue }
    list = visits.report([(1, storage.agreement(pair.book, 1))], date(day), 0, "Rokel")
    expect outline(list).has("1.2 turn")
    return
  }
}

// Fatu's promise waits for Musa's, and nobody speaks to her of it. This needs no rule for which
// questions wait.
test "whatever their next visit, nobody becomes late without being listed first" {
  var pair = Pair {}
  pair.start_agreement()
  pair.take_step(1, :promise(Deal { by: :musa, to: :sorie, unit: none, amount: 1 }))
  (due, within) = each((some(12), none), (some(4), none), (none, some(0)), (some(12), some(9)))
  pair.take_step(1, :promise(Deal {
    by: :fatu,
    to: :musa,
    unit: :mats,
    amount: 3,
    after: [1],
    due,
    within,
  }))

  if each(false, true) {
    consent = Consent { about: 2, day: made_on, by: [:fatu, :musa] }
    pair.take_step(1, :plan(consent, Scheme { unit: :mats, each: 1, period: :week, first: 14 }))
  }

  pair.take_step(1, :revisit(:fatu, last_day + each(0..20)))
  pair.take_step(1, :say(Said { about: 1, by: :sorie, unit: none, day: last_day, total: 1 }))

  real = [(1, storage.agreement(pair.book, 1))]
  var was_listed = false, today = last_day
  while model.verdict(pair.agreements[0], 2, today) is not :late(_) {
    if outline(visits.report(real, date(today), 0, "Rokel")).has("1.2 turn") { was_listed = true }
    today += 1
  }

  expect was_listed
}

// Each speaks on the day after the last. A paralegal is none.
type Speakers = List<Person?> where it.size <= 8

// Few of the runs above have a finding that follows an account which nobody disputes.
test "accounts and findings on one condition agree with the model" (speakers: Speakers) {
  var pair = Pair {}
  pair.start_agreement()
  unit: Unit? = if is_heads() { :leones } else { none }
  debt = Deal { by: :musa, to: :fatu, unit, amount: if unit is none { 1 } else { 2 } }
  pair.take_step(1, if unit is none and is_heads() { :event(none) } else { :promise(debt) })
  field = Deal { by: :fatu, to: :musa, unit: none, amount: 1, after: [1], within: 2 }
  pair.take_step(1, :promise(field))
  pair.take_step(1, :promise(Deal { ..field, by: :sorie, due: 4, within: none }))

  for at, by in speakers {
    total = if is_heads() {
      Sim.below(if unit is none { 2 } else { 4 })
    } else {
      debt.amount
    }

    pair.take_step(1, :say(Said { about: 1, by, unit, day: made_on + at, total }))
    pair.expect_same(last_day)
  }

  for today in 1..=last_day + 15 { pair.expect_same(today) }
}

// Whatever has gone before, a paralegal checks each undisputed total, and finds just what its
// receiver had confirmed. This needs no rule for which date is kept.
test "a finding that only bears out what was confirmed moves no deadline" (kinds: Kinds) {
  var pair = Pair {}
  pair.start_agreement()
  for kind in List.filled(2 + Sim.below(3), Kind.term) + [Kind.confirm] + kinds {
    pair.take_step(1, draw_step(pair.agreements[0], kind))
  }

  before = storage.agreement(pair.book, 1)
  for about, promise in before.promises {
    for part in promise.parts {
      if part.evidence.is_disputed { continue }
      amount = part.evidence.confirmed(promise.to)
      so_far = part.unit.map(unit => Quantity { amount, unit })
      (done, not_yet) = (so_far is none and amount > 0, so_far is none and amount == 0)
      new = NewFinding { so_far, done, not_yet, paralegal: "Aminata", why: "Seen", on: none }
      _ = resolve(edit pair.book, Reference { agreement: 1, entry: about }, new, date(20))
    }
  }

  after = storage.agreement(pair.book, 1)
  for about, promise in before.promises {
    expect turn_began(after, after.promises[about]) == turn_began(before, promise)
  }
}

// The same goes for a finding that's typed in before a plan, whatever date the plan has.
test "a finding that only bears out what was confirmed moves no installment" (dealings: Dealings) {
  var pair = pair_with_debt()
  for at, dealing in [Dealing.receipt] + dealings {
    pair.take_step(1, draw_dealing(pair.agreements[0], dealing, min(made_on + at, last_day)))
  }

  var checked = copy pair
  promise = storage.agreement(pair.book, 1).promises[2]
  if promise.is_disputed() { return }
  total = promise.parts[0].evidence.confirmed("Fatu").units / 100
  checked.take_step(1, :say(Said { about: 2, by: none, unit: :leones, day: last_day, total }))

  consent = Consent { about: 2, day: draw_day(), by: [:musa, :fatu] }
  plan = Step.plan(consent, Scheme { unit: :leones, each: 1, period: :week, first: 31 })
  pair.take_step(1, plan)
  checked.take_step(1, plan)
  expect storage.agreement(checked.book, 1).promises[2].parts.map(part => part.installments)
    == storage.agreement(pair.book, 1).promises[2].parts.map(part => part.installments)
}

// Each visit as it's printed, in no village's order, but for those whose heading starts that way.
fn visits_except(agreements: [(Int, Agreement)], today: Date, heading: Str) -> List<Text> {
  list = visits.report(agreements, today, 7, none)
  blocks = list.split_text("\n\n").map(block => Text(block.trim()))
  blocks.filter(block => block.starts_with("See ") and not block.starts_with(heading)).sorted()
}

// The same people are parties to both agreements. This needs no rule for who is visited.
test "setting the next visit changes no standing, no total and no other visit" (
  kinds: Kinds,
  person: Person,
) {
  var pair = Pair {}
  for at in 0..2 {
    pair.start_agreement()
    for kind in List.filled(1 + Sim.below(5), Kind.term) + kinds {
      pair.take_step(at + 1, draw_step(pair.agreements[at], kind))
    }
  }

  before = List.filled_by(2, at => (at + 1, storage.agreement(pair.book, at + 1)))
  pair.take_step(1, :revisit(person, last_day + Sim.below(20)))
  after = List.filled_by(2, at => (at + 1, storage.agreement(pair.book, at + 1)))

  expect totals.report(after) == totals.report(before)
  theirs = "See {person.text} about agreement 1:"
  for day in 1..=last_day + 20 {
    expect status.changes(1, before[0].1, after[0].1, date(day)) == ""
    expect visits_except(after, date(day), theirs) == visits_except(before, date(day), theirs)
  }
}
