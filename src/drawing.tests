// Draws steps of the model at random.
import sim
import ./model {
  Consent, Deal, Period, Person, Said, Scheme, Step, Trade, Unit, Village, last_day, made_on,
}

// Most of what's drawn fits the agreement so far, or hardly any step would be accepted.
fn is_rare() -> Bool { Sim.below(12) == 11 }

pub fn is_heads() -> Bool { Sim.below(2) == 1 }

pub fn draw_day() -> Int {
  if is_rare() { 1 + Sim.below(last_day + 1) } else { made_on + Sim.below(last_day - made_on + 1) }
}

fn draw_count() -> Int {
  if is_rare() { 0 } else { 1 + Sim.below(3) }
}

fn draw_subject(steps: [Step]) -> Int {
  all = model.subjects(steps)
  if all.is_empty() or is_rare() { Sim.below(steps.size + 2) } else { sim.one_of(all) }
}

fn draw_unit(steps: [Step], about: Int) -> Unit? {
  all = model.units(steps, about)
  if not all.is_empty() and not is_rare() { return sim.one_of(all) }
  if is_heads() { sim.one_of(Unit.all) } else { none }
}

fn draw_term(steps: [Step]) -> Step {
  if Sim.below(4) == 3 {
    return :event(if is_heads() { draw_day() } else { none })
  }

  by = sim.one_of(Person.all)
  unit: Unit? = if Sim.below(3) < 2 { sim.one_of(Unit.all) } else { none }

  // It often waits for the term before it, which makes long chains.
  var after = List<Int>()
  if is_heads() and model.subjects(steps).last() is some(previous) { after.push(previous) }
  if Sim.below(4) == 3 { after.push(draw_subject(steps)) }
  :promise(Deal {
    by,
    to: if is_rare() { by } else { sim.one_of(Person.all.filter(other => other != by)) },
    unit,
    amount: if unit is none { 1 } else { draw_count() },
    after,
    due: if is_heads() { draw_day() } else { none },
    within: if is_heads() and (not after.is_empty() or is_rare()) { Sim.below(4) } else { none },
  })
}

fn draw_consent(steps: [Step]) -> Consent {
  about = draw_subject(steps)
  by: List<Person> = match model.deal_at(steps, about) {
    some(deal) if Sim.below(3) < 2 => [deal.to, deal.by]
    else => List.filled_by(Sim.below(4), _ => sim.one_of(Person.all))
  }

  Consent { about, day: draw_day(), by }
}

fn draw_scheme(steps: [Step], about: Int) -> Scheme {
  Scheme {
    unit: draw_unit(steps, about) else :leones,
    each: if is_heads() { 1 } else { draw_count() },
    period: if is_heads() { sim.one_of(Period.all) } else { :week },
    first: if is_rare() { 29 + Sim.below(3) } else { 1 + Sim.below(12) },
  }
}

pub type Kind =
  | term
  | confirm
  | say
  | find
  | remark
  | extend
  | replace
  | plan
  | move
  | revisit
  | strike

pub type Kinds = List<Kind> where it.size <= 24

pub fn draw_step(steps: [Step], kind: Kind) -> Step {
  match kind {
    :term => draw_term(steps)
    :confirm | :say | :find => {
      about = draw_subject(steps)
      unit = draw_unit(steps, about)
      var by: Person? = if kind is :find { none } else { sim.one_of(Person.all) }
      var total = Sim.below(if unit is none { 2 } else { 4 })
      if kind is :confirm {
        if model.deal_at(steps, about) is some(deal) { by = deal.to }
        total = if unit is none { 1 } else { model.owed(steps, about, unit) }
      }

      :say(Said { about, by, unit, day: draw_day(), total })
    }
    :remark => :remark(draw_subject(steps), sim.one_of(Person.all), draw_day())
    :extend => :extend(draw_consent(steps), 1 + Sim.below(12))
    :replace => {
      consent = draw_consent(steps)
      from = draw_unit(steps, consent.about) else :leones
      into = if is_rare() { from } else { sim.one_of(Unit.all.filter(other => other != from)) }
      removed = if is_heads() { 1 } else { draw_count() }
      :replace(consent, Trade { from, removed, into, added: draw_count() })
    }
    :plan => {
      consent = draw_consent(steps)
      :plan(consent, draw_scheme(steps, consent.about))
    }
    :move => :move(sim.one_of(Person.all), sim.one_of(Village.all))
    :revisit => :revisit(sim.one_of(Person.all), last_day - 1 + Sim.below(10))
    :strike => :strike(Sim.below(steps.size + 2))
  }
}

pub type Dealing = plan | receipt | report | finding | extension | replacement | revisit | strike
pub type Dealings = List<Dealing> where it.size <= 16

// Totals mostly grow, since a dispute would hide the installments.
pub fn draw_dealing(steps: [Step], dealing: Dealing, day: Int) -> Step {
  consent = Consent { about: 2, day: if is_heads() { draw_day() } else { day }, by: [:musa, :fatu] }
  unit = sim.one_of(model.units(steps, 2))
  total = model.most_said(steps, 2, unit) + Sim.below(3)
  match dealing {
    :plan => :plan(consent, Scheme { ..draw_scheme(steps, 2), first: day + Sim.below(23) })
    :receipt => :say(Said { about: 2, by: :fatu, unit, day, total })
    :report => :say(Said { about: 2, by: :musa, unit, day, total })
    :finding => :say(Said { about: 2, by: none, unit, day, total: Sim.below(total + 1) })
    :extension => :extend(consent, day + Sim.below(50))
    :replacement => {
      from = unit else panic("it isn't an act")
      into = sim.one_of(Unit.all.filter(other => other != from))
      :replace(consent, Trade { from, removed: 1 + Sim.below(4), into, added: draw_count() })
    }
    :revisit => :revisit(sim.one_of([Person.musa, Person.fatu]), last_day + Sim.below(60))
    :strike => :strike(3 + Sim.below(steps.size - 2))
  }
}
