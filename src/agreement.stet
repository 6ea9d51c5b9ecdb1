// The state of one agreement, and the rules that its entries have to meet in every book. Those that
// only a new entry has to meet are in admission.stet.
import time { Date }
import ./entries {
  Entry, Extension, Finding, Note, Party, Plan, Record, Replacement, Revisit, Terms,
}
import ./event { Event }
import ./evidence { Account, has_conflict, is_confirmed }
import ./promise {
  Promise, accounts_in, amount_in, is_borne_out, is_planned, is_replanned, may_replace, owed_in,
  owes_the_same, upheld_in,
}
import ./recorded { is_in_dispute, names_of, promised_in, spelling }
import ./replayed {
  accounts_of, adds_subject, has_both_sides, has_effect, is_consented, is_made_from, matches,
}
import ./spellings { party_id, party_meant }
import ./standing { is_turn, turn_began }
import ./words { Phrase, Refusal, refusal }

pub type Agreement {
  pub readonly title: Text,
  pub readonly made_on: Date,
  pub readonly parties: List<Party>,
  pub readonly events: Map<Int, Event> = Map(),
  pub readonly promises: Map<Int, Promise> = Map(),
  // By the number of what they're about.
  pub readonly remarks: Map<Int, List<Remark>> = Map(),
  // What has been agreed in place of what, by the number of its promise.
  pub readonly replacements: Map<Int, List<DatedReplacement>> = Map(),
  // When each promise's maker last spoke of it, or agreed to change it.
  pub readonly last_heard: Map<Int, Hearing> = Map(),
  // The date that was last set for visiting each party, by their name.
  pub readonly next_visits: Map<Text, Date> = Map(),
}
  // Each party has a spelling of their own, and both sides of a promise are parties.
  claim are_distinct(@parties)
  claim every _, promise in @promises {
    has_party(@parties, promise.by) and has_party(@parties, promise.to)
  }
  claim every number, _ in @promises { not @events.has(number) }

spec fn are_distinct(parties: [Party]) -> Bool {
  every i in 0..parties.size {
    every j in 0..i { party_id(parties[i].name) != party_id(parties[j].name) }
  }
}

pub spec fn has_party(parties: [Party], name: Str) -> Bool {
  any party in parties { party.name == name }
}

pub data Remark { party: Text, on: Date, text: Text }

pub data DatedReplacement { on: Date, replacement: Replacement }

// `was_turn` puts a day's hearings before or after the entry that met the promise's conditions.
pub data Hearing { on: Date, was_turn: Bool }
pub Hearing is Ordered

pub data BadEntry { number: Int, reason: Text }

const no_such_thing = "there's no such promise or event"

pub fn namesakes(name: Str) -> Refusal {
  refusal("two parties are called {name}, so give their fuller names")
}

// Works out where an agreement stands. Fails if its record breaks a rule.
pub fn Agreement.replay(record: Record) -> Agreement {
  // Its parties, promises, dates, amounts and accounts are those of the entries that count.
  claim if succeeds { matches(result, record, record.entries.size) }

  claim if succeeds {
    every about: Int { result.is_disputed(about) == is_in_dispute(record, about) }
  }

  // Nothing is struck out before it's recorded.
  claim if succeeds {
    every at, entry in record.entries {
      if entry.change is :strike(strike) { strike.entry <= at }
    }
  }

  if record.parties.size < 2 { fail refusal("an agreement needs at least two parties") }

  var names = Set<Text>()
  for at, party in record.parties {
    // So a name that is new to `names` differs from all the earlier ones.
    invariant every earlier in record.parties[..at] { names.has(party_id(earlier.name)) }

    if not names.add(party_id(party.name)) { fail namesakes(party.name) }
  }

  var agreement = Agreement {
    title: record.title,
    made_on: record.made_on,
    parties: record.parties,
  }

  struck = record.struck()
  for at, entry in record.entries {
    invariant matches(agreement, record, at)

    if entry.change is :strike(strike) and not may_be_struck(record.entries[..at], strike.entry) {
      fail BadEntry {
        number: at + 1,
        reason: "only an earlier entry that isn't a strike can be struck out",
      }
    }

    if struck.has(at + 1) {
      proof replayed.matches_past_struck(agreement, record, at)
      continue
    }

    spec before = agreement
    agreement.apply(at + 1, entry) catch refused {
      fail BadEntry { number: at + 1, reason: refused.reason }
    }

    proof replayed.matches_after_entry(before, agreement, record, at, entry)
  }

  agreement
}

fn may_be_struck(earlier: [Entry], number: Int) -> Bool {
  1 <= number <= earlier.size and earlier[number - 1].change is not :strike(_)
}

fn Agreement.apply(edit self, number: Int, entry: Entry) {
  require not @events.has(number) and not @promises.has(number)

  // First, exactly what an entry does, which is what `replay` relies on.
  claim if succeeds { has_effect(old self, self, entry) }
  claim if succeeds { adds_subject(old self, self, number, entry) }
  claim if succeeds { is_consented(old self, entry) }

  // Second, what must always hold. A dispute outlasts every entry but a paralegal's finding on that
  // very thing.
  claim every about: Int {
    if (old self).is_disputed(about) and not @is_disputed(about) {
      entry.change is :finding(finding) and finding.about == about
    }
  }

  // What's owed only changes by a replacement that both sides agreed to.
  claim every about, was in old @promises {
    @promises.get(about) is some(now)
      and (owes_the_same(was, now)
        or (entry.change is :replacement(replacement)
          and replacement.about == about
          and has_both_sides(old self, about, replacement.agreed_by)))
  }

  // An agreed date only ever moves later, and only by an extension or a plan that both sides agreed
  // to.
  claim every about, was in old @promises {
    @promises.get(about) is some(now)
      and (now.due == was.due
        or (entry.change is :extension(extension)
          and extension.about == about
          and has_both_sides(old self, about, extension.agreed_by)
          and (was.due is none or (was.due is some(due) and due < extension.until))
          and now.due == extension.until)
        or (entry.change is :plan(plan)
          and plan.about == about
          and has_both_sides(old self, about, plan.agreed_by)
          and (was.due is none or (was.due is some(due) and due < plan.first))
          and now.due == plan.first))
  }

  // Once an extension is accepted, its date is the one that holds.
  claim if succeeds and entry.change is :extension(extension) {
    @promises.get(extension.about) is some(now) and now.due == extension.until
  }

  // A promise never loses a condition, or the days that were agreed.
  claim every about, was in old @promises {
    @promises.get(about) is some(now)
      and now.conditions == was.conditions
      and now.within == was.within
  }

  // Setting the next visit changes nothing else.
  claim if entry.change is :revisit(_) { differs_only_in_next_visits(old self, self) }

  // Third, the amounts. Only something that's known to be still owed is replaced.
  claim if succeeds and entry.change is :replacement(replacement) {
    (old @promises).get(replacement.about) is some(was)
      and may_replace(was, replacement.removed, replacement.added)
  }

  // A plan divides what was still owed on its own date.
  claim if succeeds and entry.change is :plan(plan) {
    @promises.get(plan.about) is some(now) and is_planned(now, plan, entry.on)
  }

  if entry.on < @made_on {
    fail refusal("{entry.on} is before the agreement was made, on {@made_on}")
  }

  match entry.change {
    :event(event) => @events[number] = Event(event.what, event.expected)
    :promise(terms) => @add_promise(number, terms)
    :note(note) => @add_note(entry.on, note)
    :finding(finding) => @add_finding(entry.on, finding)
    :extension(extension) => @extend(entry.on, extension)
    :plan(plan) => @add_plan(entry.on, plan)
    :replacement(replacement) => @replace(entry.on, replacement)
    :move(moved) => @parties[@position_of(moved.name)].village = moved.village
    :revisit(revisit) => @set_next_visit(entry.on, revisit)
    :strike(_) => {}  // `replay` has already left out its entry.
  }
}

fn Agreement.add_promise(edit self, number: Int, terms: Terms) {
  proved require not @events.has(number) and not @promises.has(number)
  claim if succeeds {
    has_effect(old self, self, Entry { on: @made_on, change: :promise(terms) })
  }

  claim if succeeds {
    @promises.get(number) is some(made) and is_made_from(made, terms, old self)
  }

  claim every about, was in old @promises { @promises.get(about) == was }

  by = @party(terms.by).name
  to = @party(terms.to).name
  if by == to { fail refusal("a promise is made by one party to another") }
  if terms.obligation is :give(quantity) and quantity.amount == 0 {
    fail refusal("a promise has to be for more than nothing")
  }

  if terms.due is some(due) and due < @made_on {
    fail refusal("{due} is before the agreement was made, on {@made_on}")
  }

  if not terms.conditions.all(condition => @events.has(condition) or @promises.has(condition)) {
    fail refusal("a condition has to be an event or a promise that's already recorded")
  }

  if terms.within is not none and terms.conditions.is_empty() {
    fail refusal("--within counts from when the conditions are met, so add --after or use --due")
  }

  @promises[number] = Promise(by, to, terms, @made_on)
  prove by == spelling(names_of(@parties), terms.by)
    and to == spelling(names_of(@parties), terms.to)
  prove every id: Text? { owed_in(@promises[number], id) == promised_in(terms, id) }
  prove is_made_from(@promises[number], terms, old self)
  prove every id: Text? {
    accounts_in(@promises[number], id).is_empty() and upheld_in(@promises[number], id).is_empty()
  }
}

// What people say, or a paralegal finds, never changes what was agreed.
spec fn keeps_terms(before: Agreement, after: Agreement) -> Bool {
  every about, was in before.promises {
    after.promises.get(about) is some(now)
      and owes_the_same(was, now)
      and (every at, part in was.parts { now.parts[at].installments == part.installments })
      and now.due == was.due
      and now.conditions == was.conditions
      and now.within == was.within
  }
}

fn Agreement.add_note(edit self, on: Date, note: Note) {
  claim if succeeds {
    has_effect(old self, self, Entry { on, change: :note(note) })
  }

  claim keeps_terms(old self, self)
  claim every about: Int {
    if (old self).is_disputed(about) { @is_disputed(about) }
  }

  party = @party(note.from).name
  if edit @events.get(note.about) is some(event) {
    if note.says is some(says) { event.hear(party, on, says) }
  } else {
    edit promise = @promises.get(note.about) else fail refusal(no_such_thing)
    if note.says is some(says) { promise.hear(party, on, says) }
  }

  if note.remark is some(text) {
    @remarks.get_or_insert(note.about, []).push(Remark { party, on, text })
  }

  @heard_from(party, note.about, on)
}

fn Agreement.heard_from(edit self, party: Str, about: Int, on: Date) {
  promise = @promises.get(about) else return
  if party != promise.by { return }

  hearing = Hearing { on, was_turn: turn_began(self, promise) is some(since) and since <= on }
  edit last = @last_heard.get_or_insert(about, hearing)
  if hearing > last { last = hearing }
}

// As far as this maker is concerned, it finds just what was confirmed and undisputed.
spec fn only_bears_out(agreement: Agreement, finding: Finding, maker: Str) -> Bool {
  match agreement.events.get(finding.about) {
    some(event) => is_confirmed(event.evidence, finding.finds.total(), maker)
    none => agreement.promises.get(finding.about) is some(promise)
      and is_borne_out(promise, finding.finds)
  }
}

fn Agreement.add_finding(edit self, on: Date, finding: Finding) {
  claim if succeeds {
    has_effect(old self, self, Entry { on, change: :finding(finding) })
  }

  claim keeps_terms(old self, self)

  // Checking what was already confirmed moves nobody's turn, and so no deadline.
  claim every _, promise in old @promises {
    if succeeds and only_bears_out(old self, finding, promise.by) {
      every day: Date {
        is_turn(self, promise, day) == is_turn(old self, promise, day)
      }
    }
  }

  if edit @events.get(finding.about) is some(event) {
    event.resolve(finding.paralegal, on, finding.finds)
  } else {
    edit promise = @promises.get(finding.about) else fail refusal(no_such_thing)
    promise.resolve(finding.paralegal, on, finding.finds)
  }
}

fn Agreement.extend(edit self, on: Date, extension: Extension) {
  claim if succeeds {
    has_effect(old self, self, Entry { on, change: :extension(extension) })
  }

  claim if succeeds {
    is_consented(old self, Entry { on, change: :extension(extension) })
  }

  @check_consent(extension.about, extension.agreed_by)
  if extension.until < on { fail refusal("{extension.until} had already passed on {on}") }
  @promises[extension.about].extend(extension.until)
  @heard_from(@promises[extension.about].by, extension.about, on)
}

fn Agreement.add_plan(edit self, on: Date, plan: Plan) {
  claim if succeeds {
    has_effect(old self, self, Entry { on, change: :plan(plan) })
  }

  claim if succeeds { is_consented(old self, Entry { on, change: :plan(plan) }) }
  claim if succeeds {
    @promises.get(plan.about) is some(now) and is_planned(now, plan, on)
  }

  @check_consent(plan.about, plan.agreed_by)
  if plan.first < on { fail refusal("{plan.first} had already passed on {on}") }
  @promises[plan.about].start_plan(on, plan)
  @heard_from(@promises[plan.about].by, plan.about, on)
}

fn Agreement.replace(edit self, on: Date, replacement: Replacement) {
  claim if succeeds {
    has_effect(old self, self, Entry { on, change: :replacement(replacement) })
  }

  claim if succeeds {
    is_consented(old self, Entry { on, change: :replacement(replacement) })
  }

  claim if succeeds
      and (old @promises).get(replacement.about) is some(was)
      and was.plan is not none {
    @promises.get(replacement.about) is some(now)
      and is_replanned(was, now, replacement.removed, replacement.added)
  }

  @check_consent(replacement.about, replacement.agreed_by)
  @promises[replacement.about].replace(on, replacement.removed, replacement.added)
  @replacements.get_or_insert(replacement.about, []).push(DatedReplacement { on, replacement })
  @heard_from(@promises[replacement.about].by, replacement.about, on)
}

pub spec fn differs_only_in_next_visits(before: Agreement, after: Agreement) -> Bool {
  identical(after, Agreement { ..before, next_visits: after.next_visits })
}

fn Agreement.set_next_visit(edit self, on: Date, revisit: Revisit) {
  claim if succeeds {
    has_effect(old self, self, Entry { on, change: :revisit(revisit) })
  }

  party = @party(revisit.party).name
  if revisit.date < on { fail refusal("{revisit.date} had already passed on {on}") }
  @next_visits[party] = revisit.date
}

// The date of the next visit to that party, if it's still to come.
pub fn Agreement.next_visit(self, party: Str, today: Date) -> Date? {
  date = try @next_visits.get(party)
  if date > today { date } else { none }
}

// A promise can only be changed by both of its sides.
fn Agreement.check_consent(self, about: Int, agreed_by: [Phrase]) {
  claim if succeeds { has_both_sides(self, about, agreed_by) }

  // Nobody can agree alone, however often or in whatever spelling they're named.
  claim if succeeds {
    any one in agreed_by {
      any other in agreed_by {
        spelling(names_of(@parties), one) != spelling(names_of(@parties), other)
      }
    }
  }

  promise = @promises.get(about) else fail refusal("there's no such promise")
  names = agreed_by.map(name => Text(@party(name).name))
  if not names.has(promise.by) or not names.has(promise.to) {
    fail refusal("both {promise.by} and {promise.to} have to agree, so give --agreed-by for each")
  }
}

pub fn Agreement.is_disputed(self, about: Int) -> Bool {
  claim result == any id: Text? { has_conflict(accounts_of(self, about, id)) }

  prove if @events.get(about) is some(event) {
    accounts_of(self, about, none) == event.evidence.accounts
  }

  (@events.get(about) is some(event) and event.evidence.is_disputed)
    or (@promises.get(about) is some(promise) and promise.is_disputed())
}

pub fn Agreement.party(self, name: Str) -> Party {
  claim if succeeds { result.name == spelling(names_of(@parties), name) }

  @parties[@position_of(name)]
}

fn Agreement.position_of(self, name: Str) -> Size {
  claim if succeeds {
    result < @parties.size and @parties[result].name == spelling(names_of(@parties), name)
  }

  match party_meant(@parties, name) {
    :own(at) | :only(at) => at
    :either(one, other) => fail refusal(
      "{name} could be {@parties[one].name} or {@parties[other].name}, so use their own spelling"
    )
    :unknown => {
      names = @parties.map(party => party.name).join(", ")
      fail refusal("{name} isn't a party to this agreement, which is between {names}")
    }
  }
}
