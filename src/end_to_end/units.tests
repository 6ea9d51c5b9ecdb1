// Which spellings are one unit, and the totals in each.
import server/scenarios
import ../main { with_tool }
import ./helpers { both, output, plan_command, refused, start_agreement, start_debt, start_rice }

test "each unit is totaled by itself, and a surplus hides nobody's debt" with scenarios {
  with_tool(() => {
    start_debt()
    _ = output("replace 1.1 '150 leones' --with '1.5 bags of rice' {both}")
    _ = output("new Goats --village Rokel --party Sorie --party Isatu")
    expect output("totals 2") == "No money or goods have been promised.\n"
    _ = output("promise 2 --by Sorie --to Isatu --give '1 Bag of rice'")
    _ = output("promise 2 --by Isatu --to Sorie --give '1,000 leones'")
    _ = output("promise 2 --by Isatu --to Sorie --do apologize")
    _ = output("note 2.1 --from Isatu --so-far '3 bags of rice'")
    _ = output("note 2.2 --from Isatu --so-far '900 leones'")
    _ = output("note 2.2 --from Sorie --so-far '100 leones'")
    expect output("totals") == """
      Unit          Promised  Received  Still owed
      bags of rice      2.50         3        1.50
      leones           1,350       400         950  1 promise DISPUTED

      """
  })
}

test "the largest amounts can be totaled" with scenarios {
  with_tool(() => {
    start_agreement()
    for _ in 0..2 {
      _ = output("promise 1 --by Musa --to Fatu --give '92233720368547758.07 leones'")
    }

    expect output("totals").contains("184,467,440,737,095,516.14")
  })
}

test "a space counts in the order of the totals" with scenarios {
  with_tool(() => {
    start_agreement()
    for goods in ["1 panel", "1 pan of salt"] {
      _ = output("promise 1 --by Musa --to Fatu --give '{goods}'")
    }

    expect output("totals").lines()[1].starts_with("pan of salt")
  })
}

test "a no-break space doesn't make another unit" with scenarios {
  with_tool(() => {
    start_rice()
    rice = each("6 bags\u{a0}of rice", "6\u{a0}bags of rice")
    expect output("note 1.1 --from Fatu --so-far '{rice}'").contains("KEPT")
  })
}

test "ordinary spellings of a unit are one unit" with scenarios {
  with_tool(() => {
    _ = output("new 'The burnt barn' --village Mabang --party Musa --party Fatu --on 2026-10-05")
    _ = output("promise 1 --by Musa --to Fatu --give '3 boxes of nails' --due 2026-12-01")
    pairs = [
      ("2 goats, female", "1 goat, female"),
      ("6 bags of 50kg rice", "2 bags of 50 kg rice"),
      ("2 cutlasses", "1 cutlass"),
      ("4 axes", "1 axe"),
    ]
    for (one, other) in pairs {
      _ = output("promise 1 --by Musa --to Fatu --give '{one}'")
      _ = output("promise 1 --by Fatu --to Musa --give '{other}'")
    }

    expect output("note 1.1 --from Fatu --so-far '1 box of nails' --today 2026-11-03") == """
      Recorded as 1.10.
        1.1  Musa promised Fatu: 3 boxes of nails
             DUE: it's Musa's turn, by 2026-12-01
             Received 1 of 3 boxes of nails

      """
    expect output("totals") == """
      Unit               Promised  Received  Still owed
      axes                      5         0           5
      bags of 50kg rice         8         0           8
      boxes of nails            3         1           2
      cutlasses                 3         0           3
      goats, female             3         0           3

      """
    for at, (one, other) in pairs {
      expect output("note 1.{2 * at + 2} --from Fatu --so-far '{other}'")
        .contains("Received {other[..1]} of {one}\n")
    }
  })
}

test "every command reaches a unit by another spelling, and prints what was typed" with scenarios {
  with_tool(() => {
    start_debt()
    _ = output("replace 1.1 '50 leones' --with '3 boxes of nails' {both}")
    expect refused("replace 1.1 '1 boxes of nails' --with '1 box of nails' {both}")
      == "a replacement has to be in another unit"
    _ = output("replace 1.1 '50 le ones' --with '1 box of nails' {both}")
    _ = output("note 1.1 --from Fatu --so-far '1 box of nails'")
    _ = output("resolve 1.1 --so-far '1 boxof nails' --paralegal Aminata --why Counted")
    expect output(plan_command("1 box of nails", "week", "2027-03-31", "2027-03-01")) == """
      Recorded as 1.7.
        1.1  Musa promised Fatu: 500 leones
             DUE: it's Musa's turn, by 2027-03-31
             Plan: 1 box of nails every week from 2027-03-31
             Next: 100 of 400 leones
             Next: 1 of 4 boxes of nails
             Agreed on 2027-03-01: 3 boxes of nails in place of 50 leones
             Agreed on 2027-03-01: 1 box of nails in place of 50 le ones
             Received 300 of 400 leones
             Received 1 of 4 boxes of nails

      """
    history = output("history 1")
    for typed in [
      "1 box of nails in place of 50 le",
      "1 box of nails so far",
      "1 boxof nails so far",
    ] {
      expect history.contains(typed)
    }
  })
}
