// Disputes, the findings that end them, and who may act as the paralegal.
import server/scenarios
import ../main { with_tool }
import ./helpers {
  both, by_mistake, count_rice, output, refused, start_agreement, start_field, start_rice,
  write_book,
}

test "a dispute lasts until a paralegal resolves it, even if the sides come to agree"
    with scenarios {
  with_tool(() => {
    start_rice()
    _ = output("note 1.1 --from Musa --so-far '4 bags of rice' --on 2027-02-01")
    _ = output("note 1.1 --from Fatu --so-far '3 bags of rice' --on 2027-02-03")
    expect output("note 1.1 --from Fatu --so-far '4 bags of rice' --on 2027-02-10") == """
      Recorded as 1.4.
        1.1  Musa promised Fatu: 6 bags of rice
             DISPUTED until a paralegal resolves it
             Musa said on 2027-02-01: 4 bags of rice so far
             Fatu said on 2027-02-03: 3 bags of rice so far
             Fatu said on 2027-02-10: 4 bags of rice so far

      """
    resolve = "resolve 1.1 --so-far '4 bags of rice' --paralegal Aminata --why 'Counted them'"
    expect refused("{resolve} --on 2027-02-09")
      == "a finding can't be dated before the account of 2027-02-10 that it would settle"
    expect output(resolve) == """
      Recorded as 1.5.
        1.1  Musa promised Fatu: 6 bags of rice
             LATE by 14 days: it's Musa's turn, and was due by 2027-02-15
             Received 4 of 6 bags of rice

      """
  })
}

test "an event can be noted, disputed and resolved" with scenarios {
  with_tool(() => {
    start_agreement()
    _ = output("event 1 'the harvest is in' --expected 2027-02-01")
    expect refused("note 1.1 --from Musa --so-far '1 bag'")
      == "that's an event, so use --done or --not-yet"
    _ = output("note 1.1 --from Musa --done")
    expect output("note 1.1 --from Fatu --not-yet") == """
      Recorded as 1.3.
        1.1  Event: the harvest is in
             DISPUTED until a paralegal resolves it
             Expected from 2027-02-01
             Musa said on 2027-03-01: done
             Fatu said on 2027-03-01: not yet

      """
    expect output("resolve 1.1 --done --paralegal Aminata --why 'Saw the field'") == """
      Recorded as 1.4.
        1.1  Event: the harvest is in
             Expected from 2027-02-01
             Paralegal Aminata found on 2027-03-01: done

      """
  })
}

// Sorie and Fatu differ over the nails that Musa owes her, as 1.2, and she spelled them another
// way.
const disputed_nails: Str = embed "../../test/disputed_nails.json"

test "a third party's dispute is followed from the visit list to the history" with scenarios {
  with_tool(() => {
    write_book(disputed_nails)
    expect output("visits --village Yoni --today 2026-11-15") == """
      Visit list for 2026-11-15

      == Yoni ==

      See Sorie about agreement 1: The swamp field
        1.1  Event: the harvest is in
             Expected from 2026-11-15
             Ask: Has it happened yet? When?
        1.2  Musa promised Fatu: 3 boxes of nails
             DISPUTED until a paralegal resolves it
             Sorie said on 2026-11-10: 3 boxes of nails so far
             Fatu said on 2026-11-12: 1 boxes of nails so far
             Fatu on 2026-11-12: "Two were empty"
             Ask: How many boxes of nails has Musa given Fatu in all?
             Ask: The accounts differ. Who saw what happened, and is there any record?

      """
    expect refused("strike 1.6 {by_mistake} --today 2026-11-16")
      == "1.2 is disputed, so use resolve to say what's true"
    finding = "--so-far '3 box of nails' --paralegal Aminata --why Counted"
    expect output("resolve 1.2 {finding} --today 2026-11-16") == """
      Recorded as 1.7.
        1.2  Musa promised Fatu: 3 boxes of nails
             KEPT, as confirmed on 2026-11-16
             Received 3 of 3 boxes of nails
             Fatu on 2026-11-12: "Two were empty"
        1.3  Fatu promised Musa: return the field
             DUE: it's Fatu's turn, by 2026-11-30
             After 1.2 (Musa promised Fatu: 3 boxes of nails): met on 2026-11-16

      """
    expect output("strike 1.4 --paralegal Aminata --why 'Never agreed' --today 2026-11-17")
      == "Recorded as 1.8.\n"
    expect output("move 1 sorie 'Mile 91' --today 2026-11-18") == """
      Recorded as 1.9.
      Agreement 1: The swamp field
        Made on 2026-10-05 by Musa of Mabang, Fatu of Rokel, Sorie of Mile 91

      """
    expect output("history 1 --today 2026-11-18") == """
      Agreement 1: The swamp field
        Made on 2026-10-05 by Musa of Mabang, Fatu of Rokel, Sorie of Mile 91
        1.1  2026-10-05  Event: the harvest is in, expected from 2026-11-15
        1.2  2026-10-05  Musa promised Fatu: 3 boxes of nails, by 2026-11-01
        1.3  2026-10-05  Fatu promised Musa: return the field, after 1.2, within 14
                         days
        1.4  2026-10-05  STRUCK OUT: Musa promised Sorie: 2 goats, after 1.1, within 7
                         days
        1.5  2026-11-10  Sorie said of 1.2: 3 boxes of nails so far
        1.6  2026-11-12  Fatu said of 1.2: 1 box of nails so far, "Two were empty"
        1.7  2026-11-16  Paralegal Aminata found of 1.2: 3 box of nails so far,
                         "Counted"
        1.8  2026-11-17  Paralegal Aminata struck out 1.4: "Never agreed"
        1.9  2026-11-18  sorie is now in Mile 91

      """
  })
}

// Fatu has 14 days after the rice to mend the fence, and has confirmed all of it on 2026-10-01.
fn confirm_rice_before_fence() {
  start_rice(on: "2026-08-01", due: "2026-09-01", third_party: "Sorie")
  _ = output("promise 1 --by Fatu --to Musa --do 'mend the fence' --after 1.1 --within 14")
  _ = output("note 1.1 --from Fatu --so-far '6 bags of rice' --on 2026-10-01")
}

test "checking a delivery doesn't wipe out the next party's lateness" with scenarios {
  with_tool(() => {
    confirm_rice_before_fence()
    _ = count_rice(6, "2026-11-02")
    expect output("status --today 2026-11-02") == """
      Agreement 1: The swamp field
        Made on 2026-08-01 by Musa of Mabang, Fatu of Rokel, Sorie of Mabang
        1.1  Musa promised Fatu: 6 bags of rice
             KEPT, as confirmed on 2026-10-01
             Received 6 of 6 bags of rice
        1.2  Fatu promised Musa: mend the fence
             LATE by 18 days: it's Fatu's turn, and was due by 2026-10-15
             After 1.1 (Musa promised Fatu: 6 bags of rice): met on 2026-10-01

      """
    expect count_rice(6, "2026-12-01") == "Recorded as 1.5.\n"
  })
}

test "all of a finding that ends a dispute counts from its own date" with scenarios {
  with_tool(() => {
    confirm_rice_before_fence()
    _ = output("note 1.1 --from Fatu --so-far '5 bags of rice' --on 2026-10-03")
    _ = count_rice(6, "2026-11-02")
    expect output("status --today 2026-11-02") == """
      Agreement 1: The swamp field
        Made on 2026-08-01 by Musa of Mabang, Fatu of Rokel, Sorie of Mabang
        1.1  Musa promised Fatu: 6 bags of rice
             KEPT, as confirmed on 2026-11-02
             Received 6 of 6 bags of rice
        1.2  Fatu promised Musa: mend the fence
             DUE: it's Fatu's turn, by 2026-11-16
             After 1.1 (Musa promised Fatu: 6 bags of rice): met on 2026-11-02

      """
    expect count_rice(6, "2026-12-01") == "Recorded as 1.6.\n"
  })
}

test "a finding of less keeps the date of just what it finds" with scenarios {
  with_tool(() => {
    confirm_rice_before_fence()
    expect count_rice(4, "2026-11-02").contains("WAITING")
    expect count_rice(6, "2026-11-09").contains("KEPT, as confirmed on 2026-11-09")

    // If the other two bags had been let go for a goat, the first four were enough all along.
    _ = output("strike 1.5 {by_mistake}")
    _ = output("replace 1.1 '2 bags of rice' --with '1 goat' {both} --on 2026-09-20")
    expect output("note 1.1 --from Fatu --so-far '1 goat' --on 2026-09-20")
      .contains("KEPT, as confirmed on 2026-10-01")
  })
}

test "a finding on an event keeps each maker's own date" with scenarios {
  with_tool(() => {
    start_field("--within 14")
    _ = output("promise 1 --by Musa --to Fatu --do 'clear the path' --after 1.1 --within 14")
    _ = output("note 1.1 --from Fatu --done --on 2027-02-01")
    _ = output("resolve 1.1 --done --paralegal Aminata --why Seen")
    expect output("status").lines().filter(line => line.contains("After 1.1")) == [
      "       After 1.1 (the harvest is in): met on 2027-02-01",
      "       After 1.1 (the harvest is in): met on 2027-03-01",
    ]
  })
}

test "no party can act as the paralegal, whoever's promise it is" with scenarios {
  with_tool(() => {
    confirm_rice_before_fence()
    command = each("resolve 1.2 --done", "strike 1.2")
    name = each("fatu", "Sorie", " MUSA\u{a0}")
    expect refused("{command} --paralegal '{name}' --why 'I did'").contains("is a party")
    _ = output("{command} --paralegal '{name} Kamara' --why Seen")
  })
}

test "a party to one agreement can be the paralegal for another" with scenarios {
  with_tool(() => {
    confirm_rice_before_fence()
    _ = output("new Goats --village Rokel --party Isatu --party Aminata")
    expect count_rice(6, "2026-11-02") == "Recorded as 1.4.\n"
  })
}
