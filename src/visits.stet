// The visit list: each village, the people to see there, and what to ask them.
import time { Date }
import ./agreement { Agreement }
import ./asks {
  Ask, asks_now, is_asked, respects_next_visit, needs_visit, has_question_not_put_off,
}
import ./entries { Party }
import ./layout
import ./promise { Promise }
import ./spellings { folded, name_match_key }
import ./wording
import ./words { refusal }

// One party, and what to ask them about the agreement that's at `place` in the list of agreements.
data Visit { place: Size, party: Party, asks: List<Ask> }

// `urgent` counts the questions that are to a late maker, or about a dispute.
data Village { name: Text, urgent: Int = 0, visits: List<Visit> = [] }

spec fn has_match_key(village: Str, key: Str) -> Bool {
  name_match_key(village) returns _ and name_match_key(village) == key
}

// Each visit is to a party who lives in this village, with questions that are for them, and
// that needn't wait for their next visit.
spec fn is_sound(village: Village, key: Str, agreements: [(Int, Agreement)], today: Date) -> Bool {
  has_match_key(village.name, key) and every visit in village.visits {
    visit.place < agreements.size
      and agreements[visit.place].1.parties.has(visit.party)
      and has_match_key(visit.party.village, key)
      and every ask in visit.asks {
        ask.party == visit.party.name and respects_next_visit(ask, agreements[visit.place].1, today)
      }
  }
}

spec fn lists(village: Village, place: Int, party: Party, about: Int) -> Bool {
  any visit in village.visits {
    visit.place == place and visit.party == party and is_asked(visit.asks, party.name, about)
  }
}

// `by_key` has this party under their own village, with all that they must be asked about.
spec fn covers(
  by_key: Map<Text, Village>,
  agreement: Agreement,
  place: Int,
  party: Party,
  today: Date,
  ahead: Int,
) -> Bool {
  every about: Int {
    not (needs_visit(agreement, party, about, today)
        or has_question_not_put_off(agreement, party, about, today, ahead))
      or is_listed(by_key, place, party, about)
  }
}

spec fn is_listed(by_key: Map<Text, Village>, place: Int, party: Party, about: Int) -> Bool {
  opaque
  any key, village in by_key {
    has_match_key(party.village, key) and lists(village, place, party, about)
  }
}

// `only` keeps the list to one village.
pub fn report(agreements: [(Int, Agreement)], today: Date, ahead: Int, only: Str?) -> Text {
  claim if only is none { succeeds }
  claim if succeeds { last listing returned text and text == result }

  // Nobody is listed under a village where they don't live, or sent back before their next visit
  // about anything that can wait.
  claim before listing(listed, all, day) {
    identical(all, agreements) and day == today and every village in listed {
      any key: Text { is_sound(village, key, agreements, today) }
    }
  }

  // Nobody who is late, in a dispute, owed something that's overdue, or about to be late with no
  // word of their turn is left off, unless another village was asked for.
  claim before listing(listed) {
    every place, numbered in agreements {
      every party in numbered.1.parties {
        every about: Int {
          if needs_visit(numbered.1, party, about, today) and is_wanted(party.village, only) {
            any village in listed { lists(village, place, party, about) }
          }
        }
      }
    }
  }

  // Nor is anyone else who has something to be asked, unless their own next visit for that very
  // agreement is still to come.
  claim before listing(listed) {
    every place, numbered in agreements {
      every party in numbered.1.parties {
        every about: Int {
          if has_question_not_put_off(numbered.1, party, about, today, ahead)
              and is_wanted(party.village, only) {
            any village in listed { lists(village, place, party, about) }
          }
        }
      }
    }
  }

  var by_key = villages(agreements, today, ahead)
  if only is some(name) {
    wanted = name_match_key(name)
    by_key.retain((key, _) => key == wanted)
    if by_key.is_empty() { fail refusal("no party lives in a village called {name}") }
  }

  listing(
    by_key.values().sorted_by(village => (-village.urgent, folded(village.name))),
    agreements,
    today,
  )
}

spec fn is_wanted(village: Str, only: Str?) -> Bool {
  name = only else return true
  name_match_key(name) == name_match_key(village)
}

// Every village where a party lives, by its name's match key.
fn villages(agreements: [(Int, Agreement)], today: Date, ahead: Int) -> Map<Text, Village> {
  claim every key, village in result { is_sound(village, key, agreements, today) }
  claim every place, numbered in agreements {
    every party in numbered.1.parties { covers(result, numbered.1, place, party, today, ahead) }
  }

  var by_key = Map<Text, Village>()
  for place, (_, agreement) in agreements {
    invariant every key, village in by_key { is_sound(village, key, agreements, today) }
    invariant every done in 0..place {
      every party in agreements[done].1.parties {
        covers(by_key, agreements[done].1, done, party, today, ahead)
      }
    }

    found = asks_now(agreement, today, ahead)
    by_party = grouped(found)
    for at, party in agreement.parties {
      invariant every key, village in by_key { is_sound(village, key, agreements, today) }
      invariant every done in 0..place {
        every other in agreements[done].1.parties {
          covers(by_key, agreements[done].1, done, other, today, ahead)
        }
      }

      invariant every other in agreement.parties[..at] {
        covers(by_key, agreement, place, other, today, ahead)
      }

      theirs = copy by_party.get(party.name) else []
      prove every about: Int {
        not is_asked(found, party.name, about) or is_asked(theirs, party.name, about)
      }

      prove every ask in theirs {
        ask.party == party.name and respects_next_visit(ask, agreement, today)
      }

      add_visit(edit by_key, Visit { place, party, asks: theirs })
    }
  }

  by_key
}

// Each party's questions, in the order of what they're about.
fn grouped(found: [Ask]) -> Map<Text, List<Ask>> {
  claim every party, theirs in result {
    every ask in theirs { ask.party == party and found.has(ask) }
  }

  claim every ask in found { result.get(ask.party) is some(theirs) and theirs.has(ask) }

  found.sorted_by(ask => ask.about).group_by(ask => ask.party)
}

// A party with nothing to be asked only has their village listed.
fn add_visit(edit by_key: Map<Text, Village>, take visit: Visit) {
  claim every ask in visit.asks {
    ask.party != visit.party.name or is_listed(by_key, visit.place, visit.party, ask.about)
  }

  claim every place: Int {
    every party: Party {
      every about: Int {
        not is_listed(old by_key, place, party, about) or is_listed(by_key, place, party, about)
      }
    }
  }

  edit village =
    by_key.get_or_insert(name_match_key(visit.party.village), Village { name: visit.party.village })

  if visit.asks.is_empty() { return }
  village.urgent += visit.asks.count(ask => ask.reason is :late | :dispute)
  village.visits.push(visit)
}

fn listing(listed: [Village], agreements: [(Int, Agreement)], today: Date) -> Text {
  claim every village in listed {
    village.visits.is_empty() or result.contains(village_text(village, agreements, today))
  }

  var text = "Visit list for {today}\n", quiet = List<Text>()
  for village in listed {
    if village.visits.is_empty() {
      quiet.push(village.name)
    } else {
      text.add(village_text(village, agreements, today))
    }
  }

  if not quiet.is_empty() {
    text.add("\n" + layout.paragraph("No visit needed: ", quiet.join(", ")))
  }

  text
}

fn village_text(village: Village, agreements: [(Int, Agreement)], today: Date) -> Text {
  claim result.bytes
    == "\n== {village.name} ==\n".bytes
      + village.visits.flat_map(visit => visit_text(visit, agreements, today).bytes)

  var text = "\n== {village.name} ==\n"
  for visit in village.visits { text.add(visit_text(visit, agreements, today)) }
  text
}

fn visit_text(visit: Visit, agreements: [(Int, Agreement)], today: Date) -> Text {
  claim if agreements.get(visit.place) is some((number, agreement)) {
    result.starts_with(visit_heading(visit.party, number, agreement))
      and every ask in visit.asks { result.contains(item(number, agreement, ask, today)) }
  }

  (number, agreement) = agreements[visit.place]
  var text = visit_heading(visit.party, number, agreement)
  for ask in visit.asks { text.add(item(number, agreement, ask, today)) }
  text
}

fn visit_heading(party: Party, number: Int, agreement: Agreement) -> Text {
  "\n" + layout.paragraph("See ", "{party.name} about agreement {number}: {agreement.title}")
}

// What the paralegal needs to know, and then what to ask.
fn item(number: Int, agreement: Agreement, ask: Ask, today: Date) -> Text {
  label = "{number}.{ask.about}"
  last_remark = copy wording.remarks(agreement, ask.about).last_items(1)
  if agreement.events.get(ask.about) is some(event) {
    question = if ask.reason is :dispute {
      "Ask: The accounts differ. Has it happened? When, and who saw it?"
    } else {
      "Ask: Has it happened yet? When?"
    }

    return layout.section(
      label,
      "Event: {event.what}",
      wording.event_lines(event) + last_remark + [question],
    )
  }

  promise = agreement.promises[ask.about]
  facts =
    wording.standing_lines(agreement, promise, today) + wording.progress(promise) + last_remark
  asked = questions(promise, ask).map(question => "Ask: {question}")
  layout.section(label, wording.promise_text(promise), facts + asked)
}

fn questions(promise: Promise, ask: Ask) -> List<Text> {
  is_maker = ask.party == promise.by
  is_receiver = ask.party == promise.to
  var asked = List<Text>()
  for part in promise.parts {
    is_open = if ask.reason is :dispute {
      part.evidence.is_disputed
    } else {
      part.outstanding(promise.to) > 0 or part.evidence.unconfirmed(promise.to) is not none
    }

    if not is_open { continue }
    asked.push(match part.unit {
      some(unit) if is_maker => "How many {unit} have you given {promise.to} in all?"
      some(unit) if is_receiver => "How many {unit} have you received from {promise.by} in all?"
      some(unit) => "How many {unit} has {promise.by} given {promise.to} in all?"
      none if is_maker => "Have you done this for {promise.to}?"
      none => "Has {promise.by} done this?"
    })
  }

  match ask.reason {
    :dispute => asked.push("The accounts differ. Who saw what happened, and is there any record?")
    :late => asked.push("What's holding it up? Do you want to ask {promise.to} for more time?")
    :turn => asked.push("It's your turn. When will you keep this promise?")
    :receipt | :event => {}
  }

  asked
}
