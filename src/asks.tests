import ./entries { Change, Entry, Expectation, Extension, Note, Party, Record, Statement, Terms }
import ./quantity { Amount, Quantity }
import ./words { Phrase }

fn day(number: Int) -> Date { Date.of(2027, 3, number) else panic("that's a day in March") }

fn bags(amount: Amount) -> Quantity { Quantity { amount, unit: "bags" } }

fn says(on: Int, from: Phrase, about: Int, statement: Statement) -> Entry {
  Entry { on: day(on), change: :note(Note { about, from, says: statement }) }
}

// The harvest (1) is expected on the 10th, and Musa's rice (2) is due on the 20th. Fatu then has 30
// days to return the field (3).
fn asked(later: [Entry], today: Int) -> Text {
  terms: List<Change> = [
    :event(Expectation { what: "the harvest", expected: day(10) }),
    :promise(Terms { by: "Musa", to: "Fatu", obligation: :give(bags(6)), due: day(20) }),
    :promise(Terms {
      by: "Fatu",
      to: "Musa",
      obligation: :act("the field"),
      conditions: [1, 2],
      within: 30,
    }),
  ]

  agreement = Agreement.replay(Record {
    title: "The field",
    made_on: day(1),
    parties: [Party { name: "Musa", village: "Mabang" }, Party { name: "Fatu", village: "Rokel" }],
    entries: terms.map(change => Entry { on: day(1), change }) + later,
  })

  asks(agreement, day(today), 7).map(ask => "{ask.party} {ask.about} {ask.reason.name}").join(", ")
}

test "nobody is visited until the harvest is expected or a deadline is near" {
  expect asked([], 9) == ""
  expect asked([], 10) == "Fatu 1 event, Musa 1 event"
  expect asked([], 12) == "Fatu 1 event, Musa 1 event"
  expect asked([], 13) == "Musa 2 turn, Fatu 2 receipt, Fatu 1 event, Musa 1 event"
  expect asked([says(11, "Fatu", 1, :done)], 21) == "Musa 2 late, Fatu 2 receipt"
}

test "what one side reports early is put to the other" {
  expect asked([says(2, "Musa", 1, :done)], 3) == "Fatu 1 event"
  expect asked([says(2, "Musa", 2, :so_far(bags(each(1, 6))))], 3) == "Fatu 2 receipt"
  expect asked([says(2, "Fatu", 3, :done)], 3) == "Musa 3 receipt"
}

test "both sides are asked about a dispute" {
  expect asked([says(2, "Musa", 1, :done), says(3, "Fatu", 1, :not_yet)], 3)
    == "Musa 1 dispute, Fatu 1 dispute"
  expect asked([says(2, "Fatu", 3, :done), says(3, "Musa", 3, :not_yet)], 3)
    == "Fatu 3 dispute, Musa 3 dispute"
}

test "someone whose turn has just come is visited, however far off the deadline" {
  met = [
    says(2, "Fatu", 3, :not_yet),
    says(3, "Fatu", 1, :done),
    says(4, "Fatu", 2, :so_far(bags(6))),
  ]
  expect asked(met, 5) == "Fatu 3 turn, Musa 3 receipt"
  expect asked(met + [says(5, "Fatu", 3, :not_yet)], 5) == ""
  extension = Extension { about: 3, until: day(31), agreed_by: ["Musa", "Fatu"] }
  expect asked(met + [Entry { on: day(5), change: :extension(extension) }], 5) == ""
  expect asked(met + [says(5, "Musa", 3, :done)], 31) == ""
}

test "an older note that's typed in later doesn't undo having heard from the maker" {
  met = [says(3, "Fatu", 1, :done), says(4, "Fatu", 2, :so_far(bags(6)))]
  expect asked(met + [says(5, "Fatu", 3, :not_yet), says(2, "Fatu", 3, :not_yet)], 5) == ""
}
