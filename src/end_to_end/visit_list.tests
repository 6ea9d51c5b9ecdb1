// Who is on the visit list, and under which village.
import server/scenarios
import ../main { with_tool }
import ./helpers { both, output, refused, start_debt, start_field, start_rice }

const visit_list: Str = embed "../../test/visits.out"

test "the visit list is grouped by village, with the most urgent first" with scenarios {
  with_tool(() => {
    start_field("--within 14")
    _ = output(
      "note 1.2 --from Fatu --so-far '4 bags of rice' --text 'One was wet' --on 2027-02-01"
    )
    _ = output(
      "new 'The fence' --village ROKEL --party Sorie --party Isatu --party Chief@Gbendembu"
    )
    _ = output("promise 2 --by Sorie --to Isatu --do 'mend the fence'")
    _ = output("note 2.1 --from Sorie --done")
    _ = output("note 2.1 --from Isatu --not-yet")
    expect output("visits") == visit_list
  })
}

test "the visit list can look further ahead, or at one village" with scenarios {
  with_tool(() => {
    start_debt()
    expect output("visits") == "Visit list for 2027-03-01\n\nNo visit needed: Mabang, Rokel\n"
    expect output("visits --ahead 30 --village mabang") == """
      Visit list for 2027-03-01

      == Mabang ==

      See Musa about agreement 1: The swamp field
        1.1  Musa promised Fatu: 500 leones
             DUE: it's Musa's turn, by 2027-03-31
             Received 300 of 500 leones
             Ask: How many leones have you given Fatu in all?
             Ask: It's your turn. When will you keep this promise?

      """
    expect refused("visits --village Mabng") == "no party lives in a village called Mabng"
  })
}

test "a party who has moved is visited in their new village" with scenarios {
  with_tool(() => {
    start_rice()
    expect output("move 1 musa Gbendembu").contains("Musa of Gbendembu, Fatu of Rokel")
    visits = output("visits")
    expect visits.contains("== Gbendembu ==\n\nSee Musa") and not visits.contains("Mabang")
    expect output("history 1").contains("musa is now in Gbendembu")
    expect refused("move 1 Sorie Rokel").starts_with("Sorie isn't a party")
  })
}

test "someone who was seen just before their turn came is visited again" with scenarios {
  with_tool(() => {
    _ = output("new Field --village Mabang --party Musa --party Sorie --party Fatu@Rokel")
    _ = output("promise 1 --by Musa --to Sorie --do 'mend the fence'")
    _ = output("promise 1 --by Fatu --to Musa --do 'return the field' --after 1.1 --within 30")
    _ = output("note 1.2 --from Fatu --text 'I am waiting for the fence'")
    _ = output("note 1.1 --from Sorie --done")
    expect output("visits --village Rokel").contains("Ask: It's your turn.")

    // Once she has been told, even on that same day, there's no need to go back yet.
    _ = output("note 1.2 --from Fatu --text 'I will do it next week'")
    expect output("visits").ends_with("No visit needed: Mabang, Rokel\n")
  })
}

test "a third party whose account is disputed is visited too" with scenarios {
  with_tool(() => {
    _ = output("new Rice --village Mabang --party Musa --party Fatu --party Sorie@Rokel")
    _ = output("promise 1 --by Musa --to Fatu --give '6 bags' --due 2027-03-10")
    _ = output("note 1.1 --from Sorie --so-far '6 bags'")
    _ = output("note 1.1 --from Fatu --so-far '4 bags'")
    expect output("visits --village Rokel") == """
      Visit list for 2027-03-01

      == Rokel ==

      See Sorie about agreement 1: Rice
        1.1  Musa promised Fatu: 6 bags
             DISPUTED until a paralegal resolves it
             Sorie said on 2027-03-01: 6 bags so far
             Fatu said on 2027-03-01: 4 bags so far
             Ask: How many bags has Musa given Fatu in all?
             Ask: The accounts differ. Who saw what happened, and is there any record?

      """
  })
}

test "a third party isn't drawn into a dispute over another unit" with scenarios {
  with_tool(() => {
    _ = output("new Rice --village Mabang --party Musa --party Fatu --party Sorie@Rokel")
    _ = output("promise 1 --by Musa --to Fatu --give '500 leones'")
    _ = output("replace 1.1 '200 leones' --with '2 goats' {both}")
    _ = output("note 1.1 --from Sorie --so-far '1 goat'")
    _ = output("note 1.1 --from Musa --so-far '300 leones'")
    expect output("note 1.1 --from Fatu --so-far '100 leones'").contains("DISPUTED")
    expect output("visits").ends_with("No visit needed: Rokel\n")
  })
}
