// The history, and striking out mistakes.
import server/scenarios
import ../main { with_tool }
import ./helpers { both, by_mistake, output, refused, start_field }

test "the history keeps every entry, including accounts that a finding has settled" with scenarios {
  with_tool(() => {
    start_field("--within 14")
    _ = output("note 1.2 --from Musa --so-far '4 bags of rice' --text 'By canoe'")
    _ = output("note 1.2 --from Fatu --so-far '3 bags of rice'")
    _ = output("resolve 1.2 --so-far '4 bags of rice' --paralegal Aminata --why Counted")
    _ = output("extend 1.2 --until 2027-04-01 {both}")
    _ = output("replace 1.2 '2 bags of rice' --with '1 goat' {both}")
    expect output("history 1") == """
      Agreement 1: The swamp field
        Made on 2027-01-04 by Musa of Mabang, Fatu of Rokel
        1.1  2027-01-04  Event: the harvest is in
        1.2  2027-01-04  Musa promised Fatu: 6 bags of rice, by 2027-02-15
        1.3  2027-01-04  Fatu promised Musa: return the field, after 1.1, after 1.2,
                         within 14 days
        1.4  2027-03-01  Musa said of 1.2: 4 bags of rice so far, "By canoe"
        1.5  2027-03-01  Fatu said of 1.2: 3 bags of rice so far
        1.6  2027-03-01  Paralegal Aminata found of 1.2: 4 bags of rice so far,
                         "Counted"
        1.7  2027-03-01  Fatu and musa agreed to extend 1.2 to 2027-04-01
        1.8  2027-03-01  Fatu and musa agreed on 1 goat in place of 2 bags of rice for
                         1.2

      """
  })
}

test "a mistake that's struck out no longer counts, and stays in the history" with scenarios {
  with_tool(() => {
    start_field("--within 14")
    before = output("status")
    _ = output("note 1.2 --from Fatu --so-far '60 bags of rice'")
    expect output("strike 1.4 {by_mistake}").contains("Received 0 of 6 bags of rice")
    expect output("status") == before
    expect output("history 1").lines().last_items(2) == [
      "  1.4  2027-03-01  STRUCK OUT: Fatu said of 1.2: 60 bags of rice so far",
      `  1.5  2027-03-01  Paralegal Aminata struck out 1.4: "Mistyped"`,
    ]
    expect refused("strike 1.4 {by_mistake}") == "1.4 is already struck out"
    expect refused("strike 1.5 {by_mistake}")
      == "a strike can't be undone, so record the entry again"
    expect refused("strike 1.6 {by_mistake}") == "there's no entry 1.6"
  })
}

test "striking out can't remove a condition or end a dispute" with scenarios {
  with_tool(() => {
    start_field("--within 14")
    expect refused("strike 1.1 {by_mistake}") == "1.3 depends on it, so strike that out first"
    _ = output("note 1.2 --from Musa --so-far '4 bags of rice'")
    _ = output("note 1.2 --from Fatu --so-far '3 bags of rice'")
    expect refused("strike 1.5 {by_mistake}")
      == "1.2 is disputed, so use resolve to say what's true"

    // Striking out the finding brings the dispute back.
    _ = output("resolve 1.2 --so-far '4 bags of rice' --paralegal Aminata --why Counted")
    expect output("strike 1.6 {by_mistake}").contains("DISPUTED")
  })
}
