// Books that only an older version would have saved.
import server/scenarios
import ../main { with_tool }
import ./helpers {
  alter_book, both, by_mistake, count_rice, output, refused, revisit, say_paid, start_rice,
  write_book,
}

// The first agreement has two parties and two units whose spellings match, and the second has an
// older plan that was typed in last.
const older_book: Str = embed "../../test/older_book.json"

test "an older book opens with the same standings and deadlines" with scenarios {
  with_tool(() => {
    write_book(older_book)
    expect output("status --today 2026-02-05") == """
      Agreement 1: The burnt farm
        Made on 2026-01-10 by Abu Bakarr of Mabang, Abubakarr of Mabang
        1.1  Abu Bakarr promised Abubakarr: 3 boxes of nails
             KEPT, as confirmed on 2026-01-22
             Agreed on 2026-01-20: 1 box of nails in place of 1 boxes of nails
             Received 2 of 2 boxes of nails
             Received 1 of 1 box of nails

      Agreement 2: The goats
        Made on 2026-01-10 by Musa of Mabang, Fatu of Rokel
        2.1  Musa promised Fatu: 1,200 leones
             LATE by 5 days: it's Musa's turn, and was due by 2026-01-31
             Plan: 300 leones every month from 2026-01-31
             Overdue: 300 of 1,200 leones
             Received 0 of 1,200 leones

      """
  })
}

test "a finding or a strike in a party's name counts in an older book" with scenarios {
  with_tool(() => {
    start_rice(on: "2026-08-01", due: "2026-09-01", third_party: "Sorie")
    _ = count_rice(6, "2026-08-20")
    _ = output("promise 1 --by Musa --to Sorie --give '1 goat'")
    _ = output("strike 1.3 {by_mistake}")
    before = output("status")
    alter_book("Aminata", "Musa")
    expect output("status") == before
    expect output("strike 1.2 {by_mistake}").contains("Received 0 of 6 bags of rice")
  })
}

test "an older book with two kinds of goods as one, and a party's finding, is followed up"
    with scenarios {
  with_tool(() => {
    start_rice(on: "2026-08-01", due: "2026-09-01", third_party: "Sorie")
    _ = output("promise 1 --by Musa --to Fatu --give '2 hoes' --due 2026-12-01")
    _ = count_rice(6, "2026-08-20")
    alter_book("hoes", "hoes and 3 cutlasses")
    alter_book("Aminata", "Musa")

    rice = "--give '3 bags of 50 kg rice' --after 1.1 --within 30"
    expect output("promise 1 --by Fatu --to Musa {rice} --today 2026-09-01") == """
      Recorded as 1.4.
        1.4  Fatu promised Musa: 3 bags of 50 kg rice
             DUE: it's Fatu's turn, by 2026-09-19
             After 1.1 (Musa promised Fatu: 6 bags of rice): met on 2026-08-20
             Received 0 of 3 bags of 50 kg rice

      """
    one = "'1 hoe and 3 cutlasses'"
    expect output("note 1.2 --from Fatu --so-far {one}").contains("Received 1 of 2 hoes and 3")
    _ = output("resolve 1.2 --so-far {one} --paralegal Aminata --why Counted")
    expect output("replace 1.2 {one} --with '1 goat' {both}").contains("Received 0 of 1 goat")
  })
}

test "two parties to an older agreement stay two if their names match" with scenarios {
  with_tool(() => {
    _ = output("new Rice --village Mabang --party 'Abu Bakarr' --party Fatu --on 2026-10-05")
    _ = output("promise 1 --by 'Abu Bakarr' --to Fatu --give '6 bags of rice' --due 2026-11-01")
    alter_book("Fatu", "Abubakarr")

    extend = "extend 1.1 --until 2027-04-01 --agreed-by 'abu  bakarr'"
    expect refused("{extend} --agreed-by 'Abu Bakarr'").starts_with("both Abu Bakarr and Abubakarr")
    _ = output("{extend} --agreed-by ABUBAKARR")
    expect output("move 1 Abubakarr Rokel").contains("Abu Bakarr of Mabang, Abubakarr of Rokel")
    expect revisit("abubakarr", "2027-04-01").contains("Next visit to Abubakarr")
    _ = output("promise 1 --by Abubakarr --to 'Abu Bakarr' --do apologize")

    rice = "note 1.1 --so-far '6 bags of rice' --from"
    expect refused("{rice} 'Abu Bak arr'")
      == "Abu Bak arr could be Abu Bakarr or Abubakarr, so use their own spelling"
    expect output("{rice} 'Abu Bakarr'").contains("TO CONFIRM with Abubakarr")
    expect output("{rice} Abubakarr").contains("KEPT")
  })
}

test "two units of an older promise stay two if they match, and are one row of the totals"
    with scenarios {
  with_tool(() => {
    write_book(older_book)
    expect output("totals 1").lines()[1..] == ["boxes of nails         3         3           0"]
    expect refused("strike 1.2 {by_mistake}") == "1.4 depends on it, so strike that out first"
    third = each("note 1.1 --from Abubakarr --so-far", "replace 1.1 '1 box of nails' {both} --with")
    expect refused("{third} '1 boxof nails'")
      == "boxof nails could be boxes of nails or box of nails, so use that unit's own spelling"

    say_paid("Abubakarr", "0 Box of nails", "2026-02-01")
    expect output("status").contains("Received 2 of 2 boxes of nails")
    say_paid("Abubakarr", "1 boxes of nails", "2026-02-01")
    expect output("totals 1").lines()[1..]
      == ["boxes of nails         3         1           2  1 promise DISPUTED"]
  })
}

// Promise 1.1 is counted in "boxes of nails" and in "box of nails", and both are disputed.
const twin_units: Str = embed "../../test/twin_units.json"

test "a promise that's disputed in two matching units is one dispute in the totals" with scenarios {
  with_tool(() => {
    write_book(twin_units)
    expect output("totals --today 2026-02-05") == """
      Unit            Promised  Received  Still owed
      boxes of nails         7         3           4  1 promise DISPUTED

      """
    expect refused("note 1.1 --from Fatu --so-far '2 boxof nails' --today 2026-02-05")
      == "boxof nails could be boxes of nails or box of nails, so use that unit's own spelling"
  })
}
