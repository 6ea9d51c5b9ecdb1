// The visit list: each village, the people to see there, and what to ask them.
import time { Date }
import ./agreement { Agreement }
import ./asks { Ask, asks }
import ./promise { Promise }
import ./status
import ./words { name_key, refusal }

// `text` is what's printed for the people there. `urgent` counts those of their questions that are
// about a late promise or a dispute.
data Village { name: Text, urgent: Int = 0, text: Text = "" }

// `only` keeps the list to one village.
pub fn report(agreements: [(Int, Agreement)], today: Date, ahead: Int, only: Str?) -> Text {
  var by_key = villages(agreements, today, ahead)
  if only is some(name) {
    by_key.retain((key, _) => key == name_key(name))
    if by_key.is_empty() { fail refusal("no party lives in a village called {name}") }
  }

  var text = "Visit list for {today}\n", quiet = List<Text>()
  for village in by_key.values().sorted_by(village => (-village.urgent, name_key(village.name))) {
    if village.text.is_empty() {
      quiet.push(village.name)
    } else {
      text.add("\n== {village.name} ==\n{village.text}")
    }
  }

  if not quiet.is_empty() {
    text.add("\n" + status.paragraph("No visit needed: ", quiet.join(", ")))
  }

  text
}

// Every village where a party lives, by its name's key.
fn villages(agreements: [(Int, Agreement)], today: Date, ahead: Int) -> Map<Text, Village> {
  var by_key = Map<Text, Village>()
  for (number, agreement) in agreements {
    by_party = asks(agreement, today, ahead).sorted_by(ask => ask.about).group_by(ask => ask.party)
    for party in agreement.parties {
      edit village = by_key.get_or_insert(name_key(party.village), Village { name: party.village })
      theirs = by_party.get(party.name) else continue
      village.urgent += theirs.count(ask => ask.reason is :late | :dispute)
      village.text.add(
        "\n" + status.paragraph("See ", "{party.name} about agreement {number}: {agreement.title}")
      )
      for ask in theirs { village.text.add(item(number, agreement, ask, today)) }
    }
  }

  by_key
}

// What the paralegal needs to know, and then what to ask.
fn item(number: Int, agreement: Agreement, ask: Ask, today: Date) -> Text {
  label = "{number}.{ask.about}"
  last_remark = copy status.remarks(agreement, ask.about).last_items(1)
  if agreement.events.get(ask.about) is some(event) {
    question = if ask.reason is :dispute {
      "Ask: The accounts differ. Has it happened? When, and who saw it?"
    } else {
      "Ask: Has it happened yet? When?"
    }

    return status.section(
      label,
      "Event: {event.what}",
      status.event_lines(event) + last_remark + [question],
    )
  }

  promise = agreement.promises[ask.about]
  facts = [status.standing_text(agreement, promise, today)] + status.progress(promise) + last_remark
  asked = questions(promise, ask).map(question => "Ask: {question}")
  status.section(label, status.promise_text(promise), facts + asked)
}

fn questions(promise: Promise, ask: Ask) -> List<Text> {
  is_maker = ask.party == promise.by
  is_receiver = ask.party == promise.to
  var asked = List<Text>()
  for part in promise.parts {
    is_open = if ask.reason is :dispute {
      part.evidence.is_disputed
    } else {
      part.outstanding(promise.to) > 0 or part.evidence.unconfirmed(promise.to) is not none
    }

    if not is_open { continue }
    asked.push(match part.unit {
      some(unit) if is_maker => "How many {unit} have you given {promise.to} in all?"
      some(unit) if is_receiver => "How many {unit} have you received from {promise.by} in all?"
      some(unit) => "How many {unit} has {promise.by} given {promise.to} in all?"
      none if is_maker => "Have you done this for {promise.to}?"
      none => "Has {promise.by} done this?"
    })
  }

  match ask.reason {
    :dispute => asked.push("The accounts differ. Who saw what happened, and is there any record?")
    :late => asked.push("What's holding it up? Do you want to ask {promise.to} for more time?")
    :turn => asked.push("It's your turn. When will you keep this promise?")
    :receipt | :event => {}
  }

  asked
}
