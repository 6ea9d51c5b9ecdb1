// A slow model of SPEC.md and NOTES.md, which calls none of the program's code. An agreement is
// just its list of steps, numbered from 1, and day 1 is the 1st of March 2027.

pub const made_on = 2
pub const last_day = 9  // Nothing is recorded after this day.

pub type Village = gbendembu | mabang | rokel

pub table Person | text: Str | home: Village {
  musa           | "Musa"    | :mabang
  fatu           | "Fatu"    | :rokel
  sorie          | "Sorie"   | :mabang
}

pub type Unit = goats | leones | mats

// An act has no unit, and an amount of 1.
pub data Deal {
  by: Person,
  to: Person,
  unit: Unit?,
  amount: Int,
  after: List<Int> = [],
  due: Int? = none,
  within: Int? = none,
}

// It's a paralegal's finding if `by` is none.
pub data Said { about: Int, by: Person?, unit: Unit?, day: Int, total: Int }

pub data Consent { about: Int, day: Int, by: List<Person> }

pub data Trade { from: Unit, removed: Int, into: Unit, added: Int }

pub type Period = week | month | year

pub data Scheme { unit: Unit, each: Int, period: Period, first: Int }

pub type Step =
  | event(expected: Int?)
  | promise(Deal)
  | say(Said)
  | remark(about: Int, by: Person, day: Int)
  | extend(Consent, until: Int)
  | replace(Consent, Trade)
  | plan(Consent, Scheme)
  | move(Person, Village)
  | revisit(Person, day: Int)  // It's typed in on the last day.
  | strike(Int)
  | struck  // This takes the place of a step that was struck out.

pub type Verdict =
  | disputed
  | kept(day: Int)
  | to_confirm
  | waiting
  | due(since: Int, last: Int?)
  | late(last: Int)

pub fn deal_at(steps: [Step], number: Int) -> Deal? {
  if steps.get(number - 1) is some(:promise(deal)) { deal } else { none }
}

fn is_event(steps: [Step], number: Int) -> Bool { steps.get(number - 1) is some(:event(_)) }

// The numbers of the events and promises.
pub fn subjects(steps: [Step]) -> List<Int> {
  List
    .filled_by(steps.size, at => at + 1)
    .filter(number => is_event(steps, number) or deal_at(steps, number) is not none)
}

// The units that it's counted in. An event or an act has just one, which is none.
pub fn units(steps: [Step], about: Int) -> List<Unit?> {
  var all = List<Unit?>()
  if is_event(steps, about) { all.push(none) }
  if deal_at(steps, about) is some(deal) { all.push(deal.unit) }
  for step in steps {
    if step is :replace(consent, trade) and consent.about == about { all.push_unique(trade.into) }
  }

  all
}

pub fn owed(steps: [Step], about: Int, unit: Unit?) -> Int {
  deal = deal_at(steps, about) else return 1
  var amount = if deal.unit == unit { deal.amount } else { 0 }
  for step in steps {
    :replace(consent, trade) = step else continue
    if consent.about == about and unit == trade.from { amount -= trade.removed }
    if consent.about == about and unit == trade.into { amount += trade.added }
  }

  amount
}

fn said(steps: [Step], about: Int, unit: Unit?) -> List<Said> {
  var all = List<Said>()
  for step in steps {
    if step is :say(one) and one.about == about and one.unit == unit {
      if one.by is none { all.clear() }
      all.push(one)
    }
  }

  all
}

fn conflicts(steps: [Step], about: Int, unit: Unit?) -> Bool {
  all = said(steps, about, unit)
  if all.any(a => all.any(b => a.day < b.day and b.total < a.total)) { return true }

  for _, that_day in all.group_by(one => one.day) {
    for at in 1..that_day.size {
      (previous, next) = (that_day[at - 1], that_day[at])
      had_agreed = that_day[..at].any(one => one.by == next.by and one.total == previous.total)
      if next.total < previous.total { return true }
      if next.total > previous.total and previous.by is not none and not had_agreed { return true }
    }
  }

  false
}

fn is_in_dispute(steps: [Step], about: Int) -> Bool {
  units(steps, about).any(unit => conflicts(steps, about, unit))
}

// The last word that the witness or a paralegal had given by that day.
fn admitted(steps: [Step], about: Int, unit: Unit?, witness: Person, day: Int) -> Int {
  said(steps, about, unit)
      .filter(one => (one.by is none or one.by == witness) and one.day <= day)
      .sorted_by(one => one.day)
      .last()?.total
    else 0
}

// The total that counts as of that day. A finding that ends no dispute leaves as much of the total
// that counted before it as it finds.
fn counted(steps: [Step], about: Int, unit: Unit?, witness: Person, day: Int) -> Int {
  since_finding = admitted(steps, about, unit, witness, day)
  for at, step in reverse steps {
    if step is :say(one) and one.by is none and one.about == about and one.unit == unit {
      if conflicts(steps[..at], about, unit) { break }
      return max(since_finding, min(one.total, counted(steps[..at], about, unit, witness, day)))
    }
  }

  since_finding
}

pub fn most_said(steps: [Step], about: Int, unit: Unit?) -> Int {
  said(steps, about, unit).map(one => one.total).max() else 0
}

// Whether it was known to have happened by that day. An event is known on the word of `asker`.
fn is_done(steps: [Step], about: Int, asker: Person, day: Int) -> Bool {
  witness = deal_at(steps, about)?.to else asker
  not is_in_dispute(steps, about)
    and not steps.any(step => step is :replace(it, _) and it.about == about and it.day > day)
    and units(steps, about)
      .all(unit => counted(steps, about, unit, witness, day) >= owed(steps, about, unit))
}

fn agreed_date(steps: [Step], about: Int) -> Int? {
  var date = deal_at(steps, about)?.due
  for step in steps {
    if step is :extend(consent, until) and consent.about == about { date = until }
    if step is :plan(consent, scheme) and consent.about == about { date = scheme.first }
  }

  date
}

pub fn scheme_of(steps: [Step], about: Int) -> Scheme? {
  for step in reverse steps {
    if step is :plan(consent, scheme) and consent.about == about { return scheme }
  }

  none
}

// Month 0 is March 2027.
fn days_in(month: Int) -> Int {
  if month % 48 == 11 { 29 } else { [31, 30, 31, 30, 31, 31, 30, 31, 30, 31, 31, 28][month % 12] }
}

// The date of the installment that has `earlier` ones before it. The first is in March 2027.
fn installment_date(scheme: Scheme, earlier: Int) -> Int {
  if scheme.period is :week { return scheme.first + 7 * earlier }
  months = if scheme.period is :year { 12 * earlier } else { earlier }
  List.filled_by(months, month => days_in(month)).sum() + min(scheme.first, days_in(months))
}

// The date of each single goat, leone or mat that's owed on a plan, in order.
fn dates(steps: [Step], about: Int, unit: Unit?) -> List<Int> {
  step = steps.last() else return []
  before = steps[..steps.size - 1]
  deal = deal_at(before, about) else return []
  match step {
    :plan(consent, scheme) if consent.about == about => {
      all = owed(before, about, unit)
      divided = if unit == scheme.unit {
        all - counted(before, about, unit, deal.to, consent.day)
      } else {
        0
      }

      List.filled(all - divided, scheme.first)
        + List.filled_by(divided, at => installment_date(scheme, at / scheme.each))
    }
    :replace(consent, trade) if consent.about == about and scheme_of(before, about) is not none => {
      paid = admitted(before, about, trade.from, deal.to, last_day)
      var all = dates(before, about, unit)
      if unit == trade.from { all.remove_range(paid, paid + trade.removed) }
      if unit == trade.into {
        all.grow_by(trade.added, dates(before, about, trade.from)[paid])
      }

      all.sorted()
    }
    else => dates(before, about, unit)
  }
}

// The promise's own deadline, for a turn that began on that day.
fn deadline(steps: [Step], about: Int, since: Int) -> Int? {
  within = deal_at(steps, about)?.within
  date = agreed_date(steps, about)
  if date is none and within is none { return none }
  is_held_past_date = within is none and date is some(agreed) and since > agreed
  if is_held_past_date { since + 14 } else { max(date else since, since + (within else 0)) }
}

fn turn_day(steps: [Step], deal: Deal) -> Int? {
  for day in made_on..=last_day {
    if deal.after.all(condition => is_done(steps, condition, deal.by, day)) { return day }
  }

  none
}

// The deadline of each single thing that's unpaid on a plan, once it's the maker's turn.
fn unpaid(steps: [Step], about: Int, unit: Unit?) -> List<Int> {
  deal = deal_at(steps, about) else panic("it's a promise")
  since = turn_day(steps, deal) else panic("its turn has come")
  last = deadline(steps, about, since) else panic("a plan gives it a date")
  all = dates(steps, about, unit)
  paid = admitted(steps, about, unit, deal.to, last_day)
  all.last_items(max(all.size - paid, 0)).map(date => max(date, last))
}

// The "Overdue" or "Next" lines, in small letters.
pub fn installment_lines(steps: [Step], about: Int, today: Int) -> List<Text> {
  if scheme_of(steps, about) is none { return [] }
  stands = verdict(steps, about, today)
  units(steps, about).filter_map(unit => {
    (word, count) = match stands {
      :late(_) => ("overdue", unpaid(steps, about, unit).count(last => last < today))
      :due(_, shown) => ("next", unpaid(steps, about, unit).count(last => last == shown))
      else => return none
    }

    if count == 0 { return none }
    "{word}: {count} of {owed(steps, about, unit)} {(try unit).name}"
  })
}

pub fn verdict(steps: [Step], about: Int, today: Int) -> Verdict {
  deal = deal_at(steps, about) else panic("it's a promise")
  if is_in_dispute(steps, about) { return :disputed }
  for day in made_on..=last_day {
    if is_done(steps, about, deal.by, day) { return :kept(day) }
  }

  if units(steps, about).all(unit => most_said(steps, about, unit) >= owed(steps, about, unit)) {
    return :to_confirm
  }

  since = turn_day(steps, deal) else return :waiting
  last = deadline(steps, about, since) else return :due(since, none)
  if scheme_of(steps, about) is none {
    return if today > last { :late(last) } else { :due(since, last) }
  }

  next = units(steps, about).flat_map(unit => unpaid(steps, about, unit)).min()
    else panic("it isn't kept")
  if today <= next { return :due(since, next) }
  is_covered = units(steps, about).all(unit => {
    overdue = unpaid(steps, about, unit).count(day => day < today)
    most_said(steps, about, unit) - admitted(steps, about, unit, deal.to, last_day) >= overdue
  })

  if is_covered { :to_confirm } else { :late(next) }
}

pub fn is_allowed(before: [Step], step: Step) -> Bool {
  match step {
    :event(_) | :move(_, _) | :struck => true
    :promise(deal) => deal.by != deal.to
      and deal.amount > 0
      and (deal.due else made_on) >= made_on
      and deal.after.all(condition => subjects(before).has(condition))
      and (deal.within is none or not deal.after.is_empty())
    :say(new) => is_in_time(new.day)
      and units(before, new.about).has(new.unit)
      and (new.by is not none or said(before, new.about, new.unit).all(one => one.day <= new.day))
    :remark(about, _, day) => is_in_time(day) and subjects(before).has(about)
    :extend(consent, until) => is_agreed(before, consent)
      and until >= consent.day
      and until > (agreed_date(before, consent.about) else 0)
    :replace(consent, trade) => {
      about = consent.about
      deal = deal_at(before, about) else return false
      received = admitted(before, about, trade.from, deal.to, last_day)
      is_agreed(before, consent)
        and trade.from != trade.into
        and trade.added > 0
        and 0 < trade.removed <= owed(before, about, trade.from) - received
        and not conflicts(before, about, trade.from)
    }
    :plan(consent, scheme) => {
      about = consent.about
      deal = deal_at(before, about) else return false
      is_agreed(before, consent)
        and not is_in_dispute(before, about)
        and scheme.each > 0
        and owed(before, about, scheme.unit)
          > admitted(before, about, scheme.unit, deal.to, last_day)
        and scheme.first >= consent.day
        and scheme.first >= (agreed_date(before, about) else 0)
        and not before.any(
          other => other is :plan(it, _) and it.about == about and it.day > consent.day
        )
    }
    :revisit(_, day) => day >= last_day
    :strike(number) => may_strike(before, number)
  }
}

fn is_in_time(day: Int) -> Bool { made_on <= day <= last_day }

fn is_agreed(steps: [Step], consent: Consent) -> Bool {
  deal = deal_at(steps, consent.about) else return false
  is_in_time(consent.day) and consent.by.has(deal.by) and consent.by.has(deal.to)
}

fn may_strike(steps: [Step], number: Int) -> Bool {
  mistake = steps.get(number - 1) else return false
  if mistake is :strike(_) | :struck { return false }
  if mistake is :say(one) and is_in_dispute(steps, one.about) { return false }

  rest = after_step(steps, :strike(number))
  for at, step in rest {
    if step is not :strike(_) and not is_allowed(rest[..at], step) { return false }
  }

  true
}

pub fn after_step(before: [Step], step: Step) -> List<Step> {
  var steps = before + [step]
  if step is :strike(number) { steps[number - 1] = :struck }
  steps
}

// The rows of the totals, with one space between words.
pub fn totals(agreements: [List<Step>]) -> List<Text> {
  var rows = List<Text>()
  for unit in Unit.all {
    var promises = 0, promised = 0, received = 0, left = 0, disputes = 0
    for steps in agreements {
      for about in subjects(steps) {
        deal = deal_at(steps, about) else continue
        if not units(steps, about).has(unit) { continue }
        (amount, got) = (owed(steps, about, unit), admitted(steps, about, unit, deal.to, last_day))
        promises += 1
        promised += amount
        received += got
        left += max(amount - got, 0)
        if conflicts(steps, about, unit) { disputes += 1 }
      }
    }

    mark = if disputes > 0 { " {disputes.with_noun("promise", "promises")} disputed" } else { "" }
    if promises > 0 { rows.push("{unit.name} {promised} {received} {left}{mark}") }
  }

  rows
}

type Reason = dispute | late | turn | receipt | event

// Why this person has to be asked about a promise, if they do.
fn promise_reason(steps: [Step], about: Int, person: Person, today: Int, ahead: Int) -> Reason? {
  deal = deal_at(steps, about) else panic("it's a promise")
  stands = verdict(steps, about, today)
  if stands is :disputed {
    has_spoken = units(steps, about).any(unit => {
      conflicts(steps, about, unit) and said(steps, about, unit).any(one => one.by == person)
    })

    return if person == deal.by or person == deal.to or has_spoken { :dispute } else { none }
  }

  is_pressing = stands is :due(since, last)
    and ((last else today) <= today + ahead
      or (not deal.after.is_empty() and not has_been_heard(steps, about, deal.by, since)))
  if person == deal.by and stands is :late(_) { return :late }
  if person == deal.by and is_pressing { return :turn }
  if person != deal.to or stands is :kept(_) { return none }

  has_more_to_confirm = units(steps, about)
    .any(unit => most_said(steps, about, unit) > admitted(steps, about, unit, person, last_day))
  if stands is :late(_) or is_pressing or has_more_to_confirm { :receipt } else { none }
}

fn has_been_heard(steps: [Step], about: Int, maker: Person, since: Int) -> Bool {
  deal = deal_at(steps, about) else panic("it's a promise")
  for at, step in steps {
    day = match step {
      :say(one) if one.about == about and one.by == maker => one.day
      :remark(of, by, on) if of == about and by == maker => on
      :extend(consent, _) | :replace(consent, _) | :plan(consent, _) if consent.about == about =>
        consent.day
      else => continue
    }

    was_met = deal.after.all(condition => is_done(steps[..at], condition, maker, day))
    if day > since or (day == since and was_met) { return true }
  }

  false
}

// Why this person has to be asked about an event, if they do.
fn event_reason(steps: [Step], about: Int, person: Person, today: Int) -> Reason? {
  :event(expected) = steps[about - 1] else panic("it's an event")
  if is_in_dispute(steps, about) { return :dispute }
  if today < (expected else today) and most_said(steps, about, none) == 0 { return none }
  if is_done(steps, about, person, last_day) { return none }

  is_held_up = subjects(steps).any(other => {
    deal_at(steps, other) is some(deal)
      and (person == deal.by or person == deal.to)
      and deal.after.has(about)
      and verdict(steps, other, today) is :waiting
      and not is_done(steps, about, deal.by, last_day)
  })

  if is_held_up { :event } else { none }
}

fn home(steps: [Step], person: Person) -> Village {
  var village = person.home
  for step in steps {
    if step is :move(who, to) and who == person { village = to }
  }

  village
}

// The day that was last set for visiting this person, if it's after today.
pub fn next_visit(steps: [Step], person: Person, today: Int) -> Int? {
  for step in reverse steps {
    if step is :revisit(who, day) and who == person {
      return if day > today { day } else { none }
    }
  }

  none
}

// Whether this person's next visit puts off a question about something that isn't disputed.
fn can_wait(steps: [Step], about: Int, person: Person, today: Int) -> Bool {
  visit = next_visit(steps, person, today) else return false
  deal = deal_at(steps, about) else return true
  match verdict(steps, about, today) {
    :late(_) => false
    :to_confirm => {
      since = turn_day(steps, deal) else return true
      last = if scheme_of(steps, about) is none {
        deadline(steps, about, since)
      } else {
        units(steps, about).flat_map(unit => unpaid(steps, about, unit)).min()
      }

      today <= (last else today)
    }
    :due(since, some(last)) if person == deal.by and not deal.after.is_empty() =>
      last > visit or has_been_heard(steps, about, person, since)
    else => true
  }
}

// An outline of the visit list: each village, each person to see there, and each thing to ask them
// about, with the reason.
pub fn visits(agreements: [List<Step>], today: Int, ahead: Int) -> List<Text> {
  var busy = List<(Int, List<Text>)>(), quiet = List<Text>()
  for village in Village.all {
    var lines = List<Text>(), urgent = 0
    for at, steps in agreements {
      for person in Person.all.filter(one => home(steps, one) == village) {
        var asked = List<Text>()
        for about in subjects(steps) {
          reason = (if is_event(steps, about) {
            event_reason(steps, about, person, today)
          } else {
            promise_reason(steps, about, person, today, ahead)
          }) else continue

          if reason is not :dispute and can_wait(steps, about, person, today) { continue }

          asked.push("{at + 1}.{about} {reason.name}")
          if reason is :late | :dispute { urgent += 1 }
        }

        if not asked.is_empty() {
          lines.push("see {person.name} about agreement {at + 1}")
          lines.append(asked)
        }
      }
    }

    if not lines.is_empty() {
      busy.push((urgent, ["== {village.name} =="] + lines))
    } else if agreements.any(steps => Person.all.any(one => home(steps, one) == village)) {
      quiet.push(village.name)
    }
  }

  var outline = busy.sorted_by(one => -one.0).flat_map(one => one.1)
  if not quiet.is_empty() { outline.push("no visit needed: {quiet.join(", ")}") }
  outline
}
