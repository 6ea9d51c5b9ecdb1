// Setting the next visit, and which questions wait for it.
import server/scenarios { run_command }
import ../main { with_tool }
import ./helpers {
  by_mistake, count_rice, output, plan_command, refused, revisit, say_paid, start_farm, start_field,
  start_rice, write_book,
}

// Musa owes Fatu rice by December, as 1.1, and has to mend Sorie's fence, as 2.1. The book is as it
// was saved before there were next visits.
const two_agreements: Str = embed "../../test/two_agreements.json"

fn next_visits(today: Str) -> List<Text> {
  lines = output("status --today {today}").lines().map(line => Text(line))
  lines.filter(line => line.contains("Next visit"))
}

test "the next visit is recorded, and shown until its date" with scenarios {
  with_tool(() => {
    write_book(two_agreements)
    expect revisit("Fatu", "2026-11-30") == "Recorded as 1.2.\n  Next visit to Fatu: 2026-11-30\n"
    expect revisit("musa", "2026-11-28") == "Recorded as 1.3.\n  Next visit to Musa: 2026-11-28\n"
    expect output("status 1 --today 2026-11-27") == """
      Agreement 1: The swamp field
        Made on 2026-10-05 by Musa of Mabang, Fatu of Rokel
        1.1  Musa promised Fatu: 6 bags of rice
             DUE: it's Musa's turn, by 2026-12-01
             Received 0 of 6 bags of rice
        Next visit to Musa: 2026-11-28
        Next visit to Fatu: 2026-11-30

      """
    expect next_visits("2026-11-28") == ["  Next visit to Fatu: 2026-11-30"]
    expect next_visits("2026-11-30") == []
    expect output("history 1 --today 2026-11-27") == """
      Agreement 1: The swamp field
        Made on 2026-10-05 by Musa of Mabang, Fatu of Rokel
        1.1  2026-10-05  Musa promised Fatu: 6 bags of rice, by 2026-12-01
        1.2  2026-11-25  Next visit to Fatu set for 2026-11-30
        1.3  2026-11-25  Next visit to Musa set for 2026-11-28

      """
  })
}

test "the next visit needs a party to that agreement, and a date that hasn't passed"
    with scenarios {
  with_tool(() => {
    write_book(two_agreements)
    expect refused("revisit 1 Musa 2026-11-26 --today 2026-11-27")
      == "2026-11-26 had already passed on 2026-11-27"
    expect refused("revisit 1 Sorie 2026-11-30 --today 2026-11-27")
      == "Sorie isn't a party to this agreement, which is between Musa, Fatu"
    expect refused("revisit 3 Musa 2026-11-30 --today 2026-11-27") == "there's no agreement 3"
    expect run_command("revisit 1 Musa {each("", "2027-11-31")}").exit_code == 2
  })
}

test "the next visit that was typed in last holds, until it's struck out" with scenarios {
  with_tool(() => {
    write_book(two_agreements)
    _ = revisit("Musa", "9999-12-31")
    _ = revisit("MUSA", "2026-11-28", today: "2026-11-20")
    expect next_visits("2026-11-25") == ["  Next visit to Musa: 2026-11-28"]
    expect revisit("Musa", "2026-11-25") == "Recorded as 1.4.\n  Next visit to Musa: 2026-11-25\n"
    expect next_visits("2026-11-25") == []

    expect output("strike 1.4 {by_mistake}") == "Recorded as 1.5.\n"
    expect next_visits("2026-11-25") == ["  Next visit to Musa: 2026-11-28"]
    _ = output("strike 1.3 {by_mistake}")
    expect next_visits("2026-11-25") == ["  Next visit to Musa: 9999-12-31"]
    expect output("history 1").contains("STRUCK OUT: Next visit to Musa set for 2026-11-28")
  })
}

const see_musa_about_fence: Str = """
  See Musa about agreement 2: The fence
    2.1  Musa promised Sorie: mend the fence
         DUE: it's Musa's turn, and no date was set
         Ask: Have you done this for Sorie?
         Ask: It's your turn. When will you keep this promise?

  == Yoni ==

  See Sorie about agreement 2: The fence
    2.1  Musa promised Sorie: mend the fence
         DUE: it's Musa's turn, and no date was set
         Ask: Has Musa done this?
  """

test "nobody is sent back about an agreement before the next visit" with scenarios {
  with_tool(() => {
    write_book(two_agreements)
    _ = revisit("Fatu", "2026-11-30")
    _ = revisit("musa", "2026-11-28")
    expect output("visits --today 2026-11-27") == """
      Visit list for 2026-11-27

      == Mabang ==

      {see_musa_about_fence}

      No visit needed: Rokel

      """
    expect output("visits --today 2026-11-28") == """
      Visit list for 2026-11-28

      == Mabang ==

      See Musa about agreement 1: The swamp field
        1.1  Musa promised Fatu: 6 bags of rice
             DUE: it's Musa's turn, by 2026-12-01
             Received 0 of 6 bags of rice
             Ask: How many bags of rice have you given Fatu in all?
             Ask: It's your turn. When will you keep this promise?

      {see_musa_about_fence}

      No visit needed: Rokel

      """
  })
}

// Who is listed about which parts of agreement 1, as in "Musa 1.1, Fatu 1.1".
fn listed(today: Str) -> Text {
  var items = List<Text>(), party = ""
  for line in output("visits --today {today}").lines() {
    if line.starts_with("See ") { party = line.words().list()[1] }
    if line.starts_with("  1.") { items.push("{party} {line.words().list()[0]}") }
  }

  items.join(", ")
}

test "from the date of the next visit, a party is listed only if there's something to ask"
    with scenarios {
  with_tool(() => {
    write_book(two_agreements)
    _ = revisit("Musa", "2026-11-10", today: "2026-11-01")
    expect listed("2026-11-10") == ""
    expect listed("2026-11-25") == "Musa 1.1, Fatu 1.1"
    _ = revisit("Musa", "2026-11-28")
    expect listed("2026-11-25") == "Fatu 1.1"
    _ = revisit("Musa", "2026-11-25")
    expect listed("2026-11-25") == "Musa 1.1, Fatu 1.1"
  })
}

test "a late promise doesn't wait for the next visit, and the other questions do" with scenarios {
  with_tool(() => {
    write_book(two_agreements)
    _ = output("promise 1 --by Musa --to Fatu --do 'clear the drain'")
    for party in ["Musa", "Fatu"] { _ = revisit(party, "2026-12-20") }
    expect listed("2026-12-01") == ""
    expect listed("2026-12-02") == "Musa 1.1, Fatu 1.1"
    _ = revisit("Musa", "2026-12-20", today: "2026-12-02")
    expect listed("2026-12-03") == "Musa 1.1, Fatu 1.1"

    say_paid("Musa", "6 bags of rice", "2026-12-03")
    expect listed("2026-12-03") == "Fatu 1.1"
    expect listed("2026-12-20") == "Musa 1.2, Fatu 1.1, Fatu 1.2"
  })
}

test "an overdue installment doesn't wait for the next visit" with scenarios {
  with_tool(() => {
    start_farm()
    _ = output(plan_command())
    for party in ["Musa", "Fatu"] { _ = revisit(party, "2026-06-01", today: "2026-01-10") }
    expect listed("2026-01-31") == ""
    expect listed("2026-02-01") == "Musa 1.1, Fatu 1.1"
  })
}

test "a dispute doesn't wait for the next visit" with scenarios {
  with_tool(() => {
    start_rice(on: "2026-08-01", due: "2026-09-01", third_party: "Sorie")
    _ = output("event 1 'the harvest is in'")
    for party in ["Musa", "Fatu", "Sorie"] { _ = revisit(party, "2026-08-30", today: "2026-08-02") }
    say_paid("Sorie", "6 bags of rice", "2026-08-03")
    say_paid("Fatu", "4 bags of rice", "2026-08-03")
    expect listed("2026-08-26") == "Musa 1.1, Sorie 1.1, Fatu 1.1"
    _ = count_rice(4, "2026-08-26")
    expect listed("2026-08-26") == ""

    _ = output("note 1.2 --from Musa --done --on 2026-08-26")
    _ = output("note 1.2 --from Fatu --not-yet --on 2026-08-26")
    expect listed("2026-08-26") == "Musa 1.2, Sorie 1.2, Fatu 1.2"
  })
}

test "the receiver of an overdue promise is asked to confirm it, whatever their next visit"
    with scenarios {
  with_tool(() => {
    start_rice(on: "2026-10-05", due: "2026-11-20")
    _ = output("promise 1 --by Musa --to Fatu --give '2 goats' --due 2026-11-27")
    _ = revisit("Fatu", "2062-11-28")
    say_paid("Musa", "6 bags of rice", "2026-11-26")
    _ = output("note 1.2 --from Musa --so-far '2 goats' --on 2026-11-26")
    expect output("visits --today 2026-11-27") == """
      Visit list for 2026-11-27

      == Rokel ==

      See Fatu about agreement 1: The swamp field
        1.1  Musa promised Fatu: 6 bags of rice
             TO CONFIRM with Fatu
             Received 0 of 6 bags of rice
             Not confirmed: Musa said on 2026-11-26: 6 bags of rice so far
             Ask: How many bags of rice have you received from Musa in all?

      No visit needed: Mabang

      """
    expect listed("2027-11-27") == "Fatu 1.1, Fatu 1.2"
  })
}

test "a report waits for the next visit until its conditions are met and its time has run out"
    with scenarios {
  with_tool(() => {
    start_field("--due 2027-01-31")
    for party in ["Musa", "Fatu"] { _ = revisit(party, "2062-01-01", today: "2027-01-04") }
    rice = "note 1.2 --from Fatu --so-far '6 bags of rice' --on 2027-02-10"
    for note in [rice, "note 1.3 --from Fatu --done"] { _ = output(note) }
    expect listed("2030-01-01") == ""
    _ = output("note 1.1 --from Fatu --done")
    expect listed("2027-03-15") == ""
    expect listed("2027-03-16") == "Musa 1.3"
  })
}

test "on a plan, a report waits only until the first unconfirmed installment is overdue"
    with scenarios {
  with_tool(() => {
    start_farm()
    _ = output(plan_command())
    _ = revisit("Fatu", "2062-01-01", today: "2026-01-10")
    say_paid("Fatu", "100 leones", "2026-01-20")
    say_paid("Musa", each("200 leones", "1,150 leones"), "2026-01-21")
    expect not listed("2026-02-28").contains("Fatu")
    expect listed("2026-03-01") == "Fatu 1.1"
  })
}

test "a maker is told of their turn if its deadline won't wait for their next visit"
    with scenarios {
  with_tool(() => {
    start_rice(on: "2026-10-05", due: "2026-11-20")
    after_rice = "promise 1 --by Fatu --to Musa --after 1.1"
    _ = output("{after_rice} --do 'return the field' --within 14")
    _ = output("{after_rice} --do 'mend the fence' --within 28")
    _ = output("{after_rice} --do 'clear the path' --within 29")
    _ = output("{after_rice} --do apologize")
    for party in ["Fatu", "Musa"] { _ = revisit(party, "2026-11-30", today: "2026-11-01") }
    say_paid("Fatu", "6 bags of rice", "2026-11-02")
    expect listed("2026-11-02") == "Fatu 1.2, Fatu 1.3"
    expect output("visits --today 2026-11-03") == """
      Visit list for 2026-11-03

      == Rokel ==

      See Fatu about agreement 1: The swamp field
        1.2  Fatu promised Musa: return the field
             DUE: it's Fatu's turn, by 2026-11-16
             Ask: Have you done this for Musa?
             Ask: It's your turn. When will you keep this promise?
        1.3  Fatu promised Musa: mend the fence
             DUE: it's Fatu's turn, by 2026-11-30
             Ask: Have you done this for Musa?
             Ask: It's your turn. When will you keep this promise?

      No visit needed: Mabang

      """

    // Once she has been heard on it, even its last day waits.
    _ = output("note 1.2 --from Fatu --text 'I will do it' --on 2026-11-03")
    expect listed("2026-11-16") == "Fatu 1.3"
  })
}
