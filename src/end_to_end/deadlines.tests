// Whose turn it is and by when: conditions, dates and extensions.
import server/scenarios
import ../main { with_tool }
import ./helpers { both, output, refused, start_agreement, start_field, start_rice }

test "a promise is due up to its date, and late from the next day" with scenarios {
  with_tool(() => {
    start_agreement()
    expect output("promise 1 --by musa --to FATU --give '6 bags of rice' --due 2027-03-01") == """
      Recorded as 1.1.
        1.1  Musa promised Fatu: 6 bags of rice
             DUE: it's Musa's turn, by 2027-03-01
             Received 0 of 6 bags of rice

      """
    _ = output("promise 1 --by Fatu --to Musa --do 'return the field'")
    expect output("status --today 2027-03-02") == """
      Agreement 1: The swamp field
        Made on 2027-01-04 by Musa of Mabang, Fatu of Rokel
        1.1  Musa promised Fatu: 6 bags of rice
             LATE by 1 day: it's Musa's turn, and was due by 2027-03-01
             Received 0 of 6 bags of rice
        1.2  Fatu promised Musa: return the field
             DUE: it's Fatu's turn, and no date was set

      """
  })
}

// The line that says where Fatu's promise stands.
fn field_standing(today: Str) -> Text {
  (_, rest) = output("status --today {today}").cut_text("return the field\n")
  (rest else panic("the promise is listed")).lines()[0].trim()
}

test "nobody is late while a condition is unmet, however long it takes" with scenarios {
  with_tool(() => {
    start_field("--due 2027-01-31")
    waiting = "WAITING for its conditions, and then due within 14 days"
    expect field_standing("9999-12-31") == waiting

    // Musa's word isn't enough for either condition.
    _ = output("note 1.1 --from Musa --done --on 2027-02-01")
    _ = output("note 1.2 --from Musa --so-far '6 bags of rice' --on 2027-02-01")
    _ = output("note 1.2 --from Fatu --so-far '6 bags of rice' --on 2027-02-02")
    expect field_standing("9999-12-31") == waiting

    _ = output("note 1.1 --from Fatu --done --on 2027-02-10")
    expect field_standing("2027-02-24") == "DUE: it's Fatu's turn, by 2027-02-24"
    expect field_standing("2027-02-25")
      == "LATE by 1 day: it's Fatu's turn, and was due by 2027-02-24"

    // A condition that comes into dispute is unmet again.
    _ = output("note 1.2 --from Fatu --so-far '5 bags of rice'")
    expect field_standing("9999-12-31") == waiting
  })
}

test "the note that meets the last condition says whose turn it is now" with scenarios {
  with_tool(() => {
    start_field("--within 14")
    _ = output("note 1.1 --from Fatu --done --on 2027-02-01")
    _ = output("note 1.2 --from Fatu --so-far '5.99 bags of rice' --on 2027-02-01")
    expect output("note 1.2 --from Fatu --so-far '6 bags of rice'") == """
      Recorded as 1.6.
        1.2  Musa promised Fatu: 6 bags of rice
             KEPT, as confirmed on 2027-03-01
             Received 6 of 6 bags of rice
        1.3  Fatu promised Musa: return the field
             DUE: it's Fatu's turn, by 2027-03-15
             After 1.1 (the harvest is in): met on 2027-02-01
             After 1.2 (Musa promised Fatu: 6 bags of rice): met on 2027-03-01

      """
  })
}

test "more days than the calendar has never run out" with scenarios {
  with_tool(() => {
    start_field("--due 2027-01-31 --within 9223372036854775807")
    _ = output("note 1.1 --from Fatu --done")
    _ = output("note 1.2 --from Fatu --so-far '6 bags of rice'")
    expect field_standing("9999-12-31").starts_with("DUE")
  })
}

test "someone whose conditions are met after their date gets 14 days" with scenarios {
  with_tool(() => {
    start_rice(on: "2026-08-01", due: "2026-09-01", third_party: "Sorie")
    after_rice = "promise 1 --by Fatu --to Musa --after 1.1"
    _ = output("{after_rice} --do 'return the field' --due 2026-09-08")
    _ = output("{after_rice} --do 'clear the path' --due 2026-10-01")
    _ = output("{after_rice} --do 'mend the fence' --due 2026-09-08 --within 3")
    expect output("status --today 2026-10-01") == """
      Agreement 1: The swamp field
        Made on 2026-08-01 by Musa of Mabang, Fatu of Rokel, Sorie of Mabang
        1.1  Musa promised Fatu: 6 bags of rice
             LATE by 30 days: it's Musa's turn, and was due by 2026-09-01
             Received 0 of 6 bags of rice
        1.2  Fatu promised Musa: return the field
             WAITING for its conditions, and then due within 14 days
             After 1.1 (Musa promised Fatu: 6 bags of rice): not met
        1.3  Fatu promised Musa: clear the path
             WAITING for its conditions, and then due by 2026-10-01
             After 1.1 (Musa promised Fatu: 6 bags of rice): not met
        1.4  Fatu promised Musa: mend the fence
             WAITING for its conditions, and then due within 3 days or by 2026-09-08,
             whichever is later
             After 1.1 (Musa promised Fatu: 6 bags of rice): not met

      """
    rice = "note 1.1 --from Fatu --so-far '6 bags of rice' --on 2026-10-01"
    expect output("{rice} --today 2026-10-15") == """
      Recorded as 1.5.
        1.1  Musa promised Fatu: 6 bags of rice
             KEPT, as confirmed on 2026-10-01
             Received 6 of 6 bags of rice
        1.2  Fatu promised Musa: return the field
             DUE: it's Fatu's turn, by 2026-10-15
             After 1.1 (Musa promised Fatu: 6 bags of rice): met on 2026-10-01
        1.3  Fatu promised Musa: clear the path
             LATE by 14 days: it's Fatu's turn, and was due by 2026-10-01
             After 1.1 (Musa promised Fatu: 6 bags of rice): met on 2026-10-01
        1.4  Fatu promised Musa: mend the fence
             LATE by 11 days: it's Fatu's turn, and was due by 2026-10-04
             After 1.1 (Musa promised Fatu: 6 bags of rice): met on 2026-10-01

      """
  })
}

test "an extension that both sides agreed to moves the deadline" with scenarios {
  with_tool(() => {
    start_rice()
    _ = output("extend 1.1 --until 2027-02-20 {both} --on 2027-02-10")
    expect output("extend 1.1 --until 2027-03-31 {both}") == """
      Recorded as 1.3.
        1.1  Musa promised Fatu: 6 bags of rice
             DUE: it's Musa's turn, by 2027-03-31
             Extended from 2027-02-15 to 2027-02-20 to 2027-03-31
             Received 0 of 6 bags of rice

      """
    expect not output("status --today 2027-03-31").contains("LATE")
    expect output("status --today 2027-04-01").contains("LATE by 1 day")
  })
}

test "an extension needs both sides, and a later date" with scenarios {
  with_tool(() => {
    start_rice()
    one_side = each("", "--agreed-by Fatu", "--agreed-by Musa --agreed-by MUSA")
    expect refused("extend 1.1 --until 2027-03-31 {one_side}")
      == "both Musa and Fatu have to agree, so give --agreed-by for each"
    expect refused("extend 1.1 --until 2027-02-15 {both} --on 2027-02-01")
      == "an extension has to go past the date that's agreed now, 2027-02-15"
    expect refused("extend 1.1 --until 2027-02-20 {both}")
      == "2027-02-20 had already passed on 2027-03-01"
    expect refused("extend 1.2 --until 2027-03-31 {both}") == "there's no such promise"
  })
}

test "an extension that reaches the day when the conditions were met holds, however short"
    with scenarios {
  with_tool(() => {
    start_field("--due 2027-01-31")
    _ = output("extend 1.3 --until 2027-02-09 {both} --on 2027-02-01")
    expect field_standing("2027-02-09") == "WAITING for its conditions, and then due by 2027-02-09"
    _ = output("note 1.1 --from Fatu --done --on 2027-02-10")
    _ = output("note 1.2 --from Fatu --so-far '6 bags of rice' --on 2027-02-10")
    expect field_standing("2027-02-12") == "DUE: it's Fatu's turn, by 2027-02-24"
    _ = output("extend 1.3 --until 2027-02-12 {both} --on 2027-02-10")
    expect field_standing("2027-02-12") == "DUE: it's Fatu's turn, by 2027-02-12"
  })
}
