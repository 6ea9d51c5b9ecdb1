// Goods in place of money, with no plan.
import server/scenarios
import ../main { with_tool }
import ./helpers { both, output, refused, start_debt }

test "goods count in place of money only once both sides have agreed" with scenarios {
  with_tool(() => {
    start_debt()
    goats = "note 1.1 --from Fatu --so-far '2 goats'"
    expect refused(goats)
      == "that promise is counted in leones, and it hasn't been agreed that goats will do instead"
    expect refused("replace 1.1 '200 leones' --with '2 goats' --agreed-by Musa")
      == "both Musa and Fatu have to agree, so give --agreed-by for each"
    expect output("replace 1.1 '200 leones' --with '2 goats' {both} --on 2027-02-20") == """
      Recorded as 1.3.
        1.1  Musa promised Fatu: 500 leones
             DUE: it's Musa's turn, by 2027-03-31
             Agreed on 2027-02-20: 2 goats in place of 200 leones
             Received 300 of 300 leones
             Received 0 of 2 goats

      """

    // Extra money doesn't stand in for the goats either.
    expect output("note 1.1 --from Fatu --so-far '500 leones'").contains("DUE")
    expect output(goats).contains("KEPT")
  })
}

test "goods that came early keep the promise from the day that they're accepted" with scenarios {
  with_tool(() => {
    start_debt()
    _ = output("replace 1.1 '150 leones' --with '1 goat' {both} --on 2027-02-20")
    _ = output("replace 1.1 '50 leones' --with '1 goat' {both} --on 2027-02-21")
    kept = output("note 1.1 --from Fatu --so-far '2 goats' --on 2027-02-10")
    expect kept.contains("KEPT, as confirmed on 2027-02-21") and kept.contains("2 of 2 goat")
  })
}

test "a promise is kept from its latest replacement, in whatever order they're typed"
    with scenarios {
  with_tool(() => {
    start_debt()
    _ = output("replace 1.1 '50 leones' --with '1 goat' {both} --on 2027-02-21")
    _ = output("replace 1.1 '150 leones' --with '1 goat' {both} --on 2027-02-20")
    expect output("note 1.1 --from Fatu --so-far '2 goats' --on 2027-02-10")
      .contains("KEPT, as confirmed on 2027-02-21")
  })
}

test "only what's known to be still owed can be replaced" with scenarios {
  with_tool(() => {
    start_debt()
    expect refused("replace 1.1 '201 leones' --with '2 goats' {both}")
      == "that's more than is still owed, which is 200 leones"
    expect refused("replace 1.1 '1 cow' --with '2 goats' {both}")
      == "that promise isn't counted in cow"
    expect refused("replace 1.1 '2 leones' --with '1 Leone' {both}")
      == "a replacement has to be in another unit"
    expect refused("replace 1.1 '200 leones' --with '0 goats' {both}")
      == "both amounts have to be more than nothing"
    _ = output("replace 1.1 '1 leone' --with '92233720368547758 seeds' {both}")
    expect refused("replace 1.1 '1 leone' --with '5 seeds' {both}")
      == "that's too many seeds to count"
    _ = output("note 1.1 --from Musa --so-far '400 leones' --on 2027-02-01")
    expect refused("replace 1.1 '100 leones' --with '1 goat' {both}")
      == "resolve the dispute over the leones first, to know what's still owed"
  })
}
