// The report of where each agreement stands.
import time { Date }
import ./agreement { Agreement }
import ./layout
import ./promise { Promise }
import ./standing { met_on }
import ./wording

pub fn report(number: Int, agreement: Agreement, today: Date) -> Text {
  var text =
    wording.heading(number, agreement) + sections(number, agreement, today).values().join("")
  for party in agreement.parties {
    if agreement.next_visit(party.name, today) is some(date) {
      text.add(wording.next_visit_line(party.name, date))
    }
  }

  text
}

// The parts of the report that an entry has added or altered.
pub fn changes(number: Int, before: Agreement, after: Agreement, today: Date) -> Text {
  earlier = sections(number, before, today)
  var text = ""
  for entry, section in sections(number, after, today) {
    if earlier.get(entry) != section { text.add(section) }
  }

  text
}

// What the report says of each event and promise, by its entry's number.
fn sections(number: Int, agreement: Agreement, today: Date) -> Map<Int, Text> {
  var all = Map<Int, Text>()
  for entry, event in agreement.events {
    lines = wording.event_lines(event) + wording.remarks(agreement, entry)
    all[entry] = layout.section("{number}.{entry}", "Event: {event.what}", lines)
  }

  for entry, promise in agreement.promises {
    lines = wording.standing_lines(agreement, promise, today)
      + conditions(number, agreement, promise)
      + amendments(agreement, entry, promise)
      + wording.progress(promise)
      + wording.remarks(agreement, entry)
    all[entry] = layout.section("{number}.{entry}", wording.promise_text(promise), lines)
  }

  Map.of_pairs(all.map((entry, text) => (entry, text)).sorted_by(pair => pair.0))
}

// What an event or a promise is, with its number.
fn subject(number: Int, agreement: Agreement, entry: Int) -> Text {
  what = match agreement.events.get(entry) {
    some(event) => event.what
    none => wording.promise_text(agreement.promises[entry])
  }

  "{number}.{entry} ({what})"
}

fn conditions(number: Int, agreement: Agreement, promise: Promise) -> List<Text> {
  promise.conditions.map(condition => {
    state = match met_on(agreement, condition, promise.by) {
      some(day) => "met on {day}"
      none => if agreement.is_disputed(condition) { "DISPUTED" } else { "not met" }
    }

    "After {subject(number, agreement, condition)}: {state}"
  })
}

fn amendments(agreement: Agreement, entry: Int, promise: Promise) -> List<Text> {
  var lines = List<Text>()
  if promise.due is some(due) and not promise.earlier_dates.is_empty() {
    lines.push("Extended from {promise.earlier_dates.map(day => "{day}").join(" to ")} to {due}")
  }

  for agreed in agreement.replacements.get(entry) else [] {
    lines.push("Agreed on {agreed.on}: {wording.replacement_text(agreed.replacement)}")
  }

  lines
}
