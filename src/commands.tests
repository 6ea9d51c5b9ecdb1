// Compares the commands with a slow model of the spec's example, which calls none of their code.
//
// 1.1 is the harvest. In 1.2, Musa owes Fatu 3 leones by the 4th, and a goat may replace each of
// them. In 1.3, Fatu returns the field after both, by the 5th or within 2 days.
import ./quantity { Amount }
import ./standing { Standing, standing }
import ./totals
import ./visits

type Day = Int where 1 <= it <= 9
type Count = Int where 0 <= it <= 3
type Person = musa | fatu

table Topic | about: Int {
  harvest   | 1
  leones    | 2
  goats     | 2
  field     | 3
}

type Step =
  | say(Person, Topic, Day, Count)
  | find(Topic, Day, Count)
  | extend(is_field: Bool, until: Day)
  | replace(Day)
  | strike(u8)

type Steps = List<Step> where it.size <= 14

data Said { by: Person?, day: Int, total: Int }

fn total_for(topic: Topic, count: Int) -> Int {
  if topic is :harvest | :field { min(count, 1) } else { count }
}

fn said(steps: [Step], topic: Topic) -> List<Said> {
  var all = List<Said>()
  for step in steps {
    match step {
      :say(by, of, day, count) if of == topic =>
        all.push(Said { by, day, total: total_for(topic, count) })
      :find(of, day, count) if of == topic =>
        all = [Said { by: none, day, total: total_for(topic, count) }]
      else => {}
    }
  }

  all
}

fn conflicts(steps: [Step], topic: Topic) -> Bool {
  all = said(steps, topic)
  if all.any(a => all.any(b => a.day < b.day and b.total < a.total)) { return true }

  for _, that_day in all.group_by(one => one.day) {
    for at in 1..that_day.size {
      (previous, next) = (that_day[at - 1], that_day[at])
      had_agreed = that_day[..at].any(one => one.by == next.by and one.total == previous.total)
      if next.total < previous.total { return true }
      if next.total > previous.total and previous.by is not none and not had_agreed { return true }
    }
  }

  false
}

fn topics(about: Int) -> List<Topic> { Topic.all.filter(topic => topic.about == about) }

fn is_in_dispute(steps: [Step], about: Int) -> Bool {
  topics(about).any(topic => conflicts(steps, topic))
}

fn owed(steps: [Step], topic: Topic) -> Int {
  replaced = steps.count(step => step is :replace(_))
  match topic {
    :leones => 3 - replaced
    :goats => replaced
    :harvest | :field => 1
  }
}

// The most that the side who'd rather say less, or a paralegal, had admitted by that day.
fn admitted(steps: [Step], topic: Topic, day: Int) -> Int {
  self_serving: Person = if topic is :field { :fatu } else { :musa }
  said(steps, topic)
      .filter(one => one.by != self_serving and one.day <= day)
      .map(one => one.total)
      .max()
    else 0
}

fn is_done(steps: [Step], about: Int, day: Int) -> Bool {
  if about == 2 and steps.any(step => step is :replace(on) and on > day) { return false }
  not is_in_dispute(steps, about)
    and topics(about).all(topic => admitted(steps, topic, day) >= owed(steps, topic))
}

fn agreed_date(steps: [Step], about: Int) -> Int {
  var date = about + 2
  for step in steps {
    if step is :extend(is_field, until) and is_field == (about == 3) { date = until }
  }

  date
}

fn model_standing(steps: [Step], about: Int, today: Int) -> Standing {
  if is_in_dispute(steps, about) { return :disputed }
  for day in 1..10 {
    if is_done(steps, about, day) { return :kept(date(day)) }
  }

  is_claimed = topics(about)
    .all(topic => (said(steps, topic).map(one => one.total).max() else 0) >= owed(steps, topic))
  if is_claimed { return :to_confirm }

  for day in 1..10 {
    if about == 3 and not (is_done(steps, 1, day) and is_done(steps, 2, day)) { continue }
    last = max(agreed_date(steps, about), if about == 3 { day + 2 } else { day })
    return if today > last { :late(date(last)) } else { :due(date(day), date(last)) }
  }

  :waiting
}

fn is_allowed(before: [Step], step: Step) -> Bool {
  match step {
    :say(_, topic, _, _) => topic is not :goats or owed(before, :goats) > 0
    :find(topic, day, _) => (topic is not :goats or owed(before, :goats) > 0)
      and said(before, topic).all(one => one.day <= day)
    :extend(is_field, until) => until > agreed_date(before, if is_field { 3 } else { 2 })
    :replace(_) =>
      not conflicts(before, :leones) and admitted(before, :leones, 9) < owed(before, :leones)
    :strike(_) => panic("the model removes a struck step")
  }
}

fn may_strike(steps: [Step], at: Int) -> Bool {
  match steps[at] {
    :say(_, topic, _, _) | :find(topic, _, _) => if is_in_dispute(steps, topic.about) {
      return false
    }
    else => {}
  }

  rest = steps[..at] + steps[at + 1..]
  for index, step in rest {
    if not is_allowed(rest[..index], step) { return false }
  }

  true
}

fn date(day: Int) -> Date { Date.of(2027, 3, day) else panic("that's a day in March") }

fn example_book() -> Book {
  leones = Quantity { amount: 3, unit: "leones" }
  changes: List<Change> = [
    :event(Expectation { what: "the harvest" }),
    :promise(Terms { by: "Musa", to: "Fatu", obligation: :give(leones), due: date(4) }),
    :promise(Terms {
      by: "Fatu",
      to: "Musa",
      obligation: :act("the field"),
      conditions: [1, 2],
      due: date(5),
      within: 2,
    }),
  ]

  parties: List<Party> = [
    Party { name: "Musa", village: "Mabang" },
    Party { name: "Fatu", village: "Rokel" },
  ]
  entries = changes.map(change => Entry { on: date(1), change })
  Book { agreements: [Record { title: "The field", made_on: date(1), parties, entries }] }
}

// Runs the command for a step other than a strike.
fn run_step(edit book: Book, step: Step) -> Text {
  today = date(9)
  agreed_by: List<Phrase> = ["Musa", "Fatu"]
  match step {
    :say(by, topic, day, count) => {
      (so_far, done, not_yet) = flags(topic, count)
      note = NewNote { from: Text(by.name), so_far, done, not_yet, text: none, on: date(day) }
      add_note(edit book, numbered(topic.about), note, today)
    }
    :find(topic, day, count) => {
      (so_far, done, not_yet) = flags(topic, count)
      finding = NewFinding {
        so_far,
        done,
        not_yet,
        paralegal: "Aminata",
        why: "Seen",
        on: date(day),
      }

      resolve(edit book, numbered(topic.about), finding, today)
    }
    :extend(is_field, until) => {
      extension = NewExtension { until: date(until), agreed_by, on: date(1) }
      extend(edit book, numbered(if is_field { 3 } else { 2 }), extension, today)
    }
    :replace(day) => {
      goat = NewReplacement {
        goods: Quantity { amount: 1, unit: "goats" },
        agreed_by,
        on: date(day),
      }

      replace_goods(edit book, numbered(2), Quantity { amount: 1, unit: "leone" }, goat, today)
    }
    :strike(_) => panic("a strike needs its entry's number")
  }
}

fn numbered(entry: Int) -> Reference { Reference { agreement: 1, entry } }

fn flags(topic: Topic, count: Count) -> (Quantity?, Bool, Bool) {
  if topic is :harvest | :field { return (none, count > 0, count == 0) }
  (Quantity { amount: Amount.units(100 * count), unit: topic.name }, false, false)
}

// Keeps the change only if the command succeeds, as saving does.
fn attempt<E>(edit book: Book, command: fn(edit Book) -> Text fails E) -> Bool {
  var changed = copy book
  _ = command(edit changed) catch _ { return false }
  book = changed
  true
}

fn expect_same(book: Book, steps: [Step]) {
  agreement = storage.agreement(book, 1)
  for today in 1..13 {
    list = visits.report([(1, agreement)], date(today), 0, none)
    for about in [2, 3] {
      expected = model_standing(steps, about, today)
      expect standing(agreement, agreement.promises[about], date(today)) == expected
      if expected is :late(_) | :disputed { expect list.count("\n  1.{about}  ") == 2 }
    }

    if is_in_dispute(steps, 1) { expect list.count("\n  1.1  ") == 2 }
  }

  if is_in_dispute(steps, 2) { return }
  rows = totals.report([(1, agreement)]).lines().map(line => line.words().list().join(" "))
  for topic in [Topic.leones, :goats] {
    (promised, received) = (owed(steps, topic), admitted(steps, topic, 9))
    if topic is :leones or promised > 0 {
      expect rows.has("{topic.name} {promised} {received} {max(promised - received, 0)}")
    }
  }
}

// Few random runs would meet both conditions, so half of them start that way.
test "the commands agree with a model of the spec" (starts_met: Bool, drawn: Steps) {
  met: List<Step> = [:say(:fatu, :harvest, 2, 1), :say(:fatu, :leones, 6, 3)]
  var book = example_book(), steps = List<Step>(), numbers = List<Int>()
  for step in if starts_met { met + drawn } else { drawn } {
    if step is :strike(choice) {
      if steps.is_empty() { continue }
      at = Int(choice) % steps.size
      why = NewStrike { paralegal: "Aminata", why: "Mistyped" }
      is_struck = attempt(
        edit book,
        (edit changed) => strike(edit changed, numbered(numbers[at]), why, date(9)),
      )
      expect is_struck == may_strike(steps, at)
      if is_struck {
        _ = steps.remove(at)
        _ = numbers.remove(at)
      }
    } else {
      is_recorded = attempt(edit book, (edit changed) => run_step(edit changed, step))
      expect is_recorded == is_allowed(steps, step)
      if is_recorded {
        steps.push(step)
        numbers.push(book.agreements[0].entries.size)
      }
    }

    expect_same(book, steps)
  }
}
