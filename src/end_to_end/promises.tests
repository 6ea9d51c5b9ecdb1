// Recording agreements, promises and notes, and how far a promise has been kept.
import server/scenarios { run_command }
import ../main { with_tool }
import ./helpers { both, output, refused, start_agreement, start_rice }

test "an agreement is recorded with its parties and their villages" with scenarios {
  with_tool(() => {
    start_agreement()
    expect output("status") == """
      Agreement 1: The swamp field
        Made on 2027-01-04 by Musa of Mabang, Fatu of Rokel

      """
    expect output("new Goats --village Rokel --party A --party B").contains("agreement 2.")
    expect output("status 2")
      == "Agreement 2: Goats\n  Made on 2027-03-01 by A of Rokel, B of Rokel\n"
    expect refused("status 3") == "there's no agreement 3"
  })
}

test "an agreement needs two different parties, and a date that has come" with scenarios {
  with_tool(() => {
    expect refused("new T --village V --party A") == "an agreement needs at least two parties"
    expect refused("new T --village V --party A --party ' a@W'")
      == "two parties are called a, so give their fuller names"
    expect refused("new T --village V --party A --party B@")
      == "write a party as NAME or NAME@VILLAGE"
    expect refused("new T --village V --party A --party B --on 2072-03-01")
      == "2072-03-01 is in the future, since today is 2027-03-01"
    expect run_command("new ' ' --village V --party A --party B").exit_code == 2
  })
}

test "a promise that makes no sense is refused" with scenarios {
  with_tool(() => {
    start_agreement()
    expect refused("promise 2 --by Musa --to Fatu --do x") == "there's no agreement 2"
    expect refused("promise 1 --by Sorie --to Fatu --do x")
      == "Sorie isn't a party to this agreement, which is between Musa, Fatu"
    expect refused("promise 1 --by Musa --to musa --do x")
      == "a promise is made by one party to another"
    expect refused("promise 1 --by Musa --to Fatu --give '0 bags'")
      == "a promise has to be for more than nothing"
    expect refused("promise 1 --by Musa --to Fatu --do x --due 2027-01-03")
      == "2027-01-03 is before the agreement was made, on 2027-01-04"
    what = each("", "--give 6", "--give '6 bags' --do x")
    expect run_command("promise 1 --by Musa --to Fatu {what}").exit_code == 2
  })
}

test "an amount that could be misread a thousandfold is refused" with scenarios {
  with_tool(() => {
    start_agreement()
    amount = each("1.000 leones", "2.500 leones", "0,500 kg")
    ran = run_command("promise 1 --by Musa --to Fatu --give '{amount}'")
    expect ran.exit_code == 2 and ran.stderr.contains("at most two decimal places")
  })
}

test "a condition is an earlier part of the same agreement" with scenarios {
  with_tool(() => {
    start_rice()
    promise = "promise 1 --by Fatu --to Musa --do x"
    expect refused("{promise} --after 2.1") == "2.1 isn't part of agreement 1"
    expect refused("{promise} --after 1.2")
      == "a condition has to be an event or a promise that's already recorded"
    expect refused("{promise} --within 7")
      == "--within counts from when the conditions are met, so add --after or use --due"
  })
}

test "two kinds of goods have to be recorded separately" with scenarios {
  with_tool(() => {
    start_rice(on: "2026-08-01", due: "2026-09-01", third_party: "Sorie")
    command =
      each("promise 1 --by Sorie --to Fatu --give", "replace 1.1 '1 bag of rice' {both} --with")
    for goods in ["6 bags of rice and 2 goats", "1 OR 2 goats", "2 hoes+1 axe", "2 hoes, 1 axe"] {
      expect refused("{command} '{goods}'").contains("separately")
    }

    // The last is two kinds, but isn't noticed.
    for goods in [
      "3 bags of 50 kg rice",
      "1 mortar and pestle",
      "2 loads of sand 5 feet high",
      "1 bale of 1,000 mats",
      "6 bags of rice and a goat",
    ] {
      _ = output("{command} '{goods}'")
    }
  })
}

test "a note has to fit its promise" with scenarios {
  with_tool(() => {
    start_rice()
    _ = output("promise 1 --by Fatu --to Musa --do 'return the field'")
    expect refused("note 1.1 --from Fatu --so-far '6 cups of rice'")
      == "that promise is counted in bags of rice, and it hasn't been agreed that cups of rice will do instead"
    expect refused("note 1.1 --from Fatu --done")
      == "that promise is counted in bags of rice, so give the total with --so-far"
    expect refused("note 1.2 --from Musa --so-far '1 field'")
      == "that promise is an act, so use --done or --not-yet"
    expect refused("note 1.3 --from Musa --done") == "there's no such promise or event"
    expect refused("note 1.2 --from Musa") == "a note needs --so-far, --done, --not-yet or --text"
    expect refused("note 1.2 --from Musa --done --on 2026-01-01")
      == "2026-01-01 is before the agreement was made, on 2027-01-04"
    expect run_command("note 1.2 --from Musa --done --not-yet").exit_code == 2
  })
}

test "partial deliveries are remembered, and count once the receiver confirms them" with scenarios {
  with_tool(() => {
    start_rice()
    _ = output("note 1.1 --from Fatu --so-far '1 bag of rice' --on 2027-01-20")
    expect output(
      "note 1.1 --from Musa --so-far '4 bags of rice' --text 'Birds ate the rest' --on 2027-02-01"
    ) == """
      Recorded as 1.3.
        1.1  Musa promised Fatu: 6 bags of rice
             LATE by 14 days: it's Musa's turn, and was due by 2027-02-15
             Received 1 of 6 bags of rice
             Not confirmed: Musa said on 2027-02-01: 4 bags of rice so far
             Musa on 2027-02-01: "Birds ate the rest"

      """
    expect output("note 1.1 --from Musa --so-far '6 bags of rice'").contains("TO CONFIRM with Fatu")
    expect output("note 1.1 --from Fatu --so-far '6 bags of rice'")
      .contains("KEPT, as confirmed on 2027-03-01")
  })
}

test "a third party can't confirm a delivery or agree to a change" with scenarios {
  with_tool(() => {
    _ = output("new Rice --village Mabang --party Musa --party Fatu --party Sorie")
    _ = output("promise 1 --by Musa --to Fatu --give '6 bags' --due 2027-03-10")
    expect output("note 1.1 --from Sorie --so-far '6 bags'").contains("TO CONFIRM with Fatu")
    expect refused("extend 1.1 --until 2027-04-01 --agreed-by Musa --agreed-by Sorie")
      .starts_with("both Musa and Fatu")
  })
}

test "an act with no date is followed up at once, and can't be replaced" with scenarios {
  with_tool(() => {
    start_agreement()
    _ = output("promise 1 --by Fatu --to Musa --do apologize")
    expect output("visits").contains("Ask: It's your turn.")
    expect refused("replace 1.1 '1 apology' --with '1 goat' {both}")
      == "only money or goods can be replaced"
    expect refused("resolve 1.2 --done --paralegal Aminata --why Seen")
      == "there's no such promise or event"
    _ = output("note 1.1 --from Musa --not-yet --on 2027-02-01")
    _ = output("note 1.1 --from Musa --done")
    expect output("visits").ends_with("No visit needed: Mabang, Rokel\n")
    expect output("history 1").lines().last_items(3) == [
      "  1.1  2027-01-04  Fatu promised Musa: apologize, with no date set",
      "  1.2  2027-02-01  Musa said of 1.1: not yet",
      "  1.3  2027-03-01  Musa said of 1.1: done",
    ]
  })
}
