// Paying by installments.
import server/scenarios { run_command }
import ../main { with_tool }
import ./helpers {
  alter_book, both, by_mistake, output, plan_command, refused, say_paid, start_agreement,
  start_farm, start_rice,
}

// The lines that `status` prints below the title of promise 1.1.
fn debt_lines(today: Str) -> List<Text> {
  lines = output("status --today {today}").lines().map(line => Text(line.trim()))
  copy lines[3..lines.find_where(line => line.starts_with("1.2")) else lines.size]
}

const monthly = "Plan: 100 leones every month from 2026-01-31"

test "a plan follows the standing wherever its promise is shown, and can be struck out"
    with scenarios {
  with_tool(() => {
    start_farm()
    before = output("status")
    for printed in [output(plan_command()), output("status"), output("visits")] {
      expect printed.contains("was due by 2026-01-31\n       {monthly}\n")
    }

    expect output("history 1").ends_with("""
        1.3  2026-01-10  Fatu and musa agreed on a plan for 1.1: 100 leones every
                         month from 2026-01-31

      """)
    _ = output("strike 1.3 {by_mistake}")
    expect output("status") == before
  })
}

test "a plan is an extension to its first date, which may be the promise's own" with scenarios {
  with_tool(() => {
    start_rice()
    expect not output(plan_command("1 bag of rice", "week", "2027-02-15", "2027-02-15"))
      .contains("Extended")
    expect output(plan_command("1 bag of rice", "year", "2027-03-01", "2027-02-15"))
      .contains("Extended from 2027-02-15 to 2027-03-01")
    expect refused(plan_command("1 bag of rice", "week", "2027-02-28", "2027-02-15"))
      == "a plan can't start before the date that's agreed now, 2027-03-01"
  })
}

test "a plan needs both sides, and dates that an extension could have" with scenarios {
  with_tool(() => {
    start_farm()
    one_side = each("", "--agreed-by Fatu", "--agreed-by Musa --agreed-by MUSA")
    expect refused(plan_command().replace(both, one_side))
      == "both Musa and Fatu have to agree, so give --agreed-by for each"
    expect refused(plan_command(on: "2026-01-09"))
      == "2026-01-09 is before the agreement was made, on 2026-01-10"
    expect refused(plan_command(first: "2027-04-01", on: "2027-03-02"))
      == "2027-03-02 is in the future, since today is 2027-03-01"
    expect refused(plan_command(on: "2026-02-01")) == "2026-01-31 had already passed on 2026-02-01"
    expect run_command(plan_command(interval: each("day", "months", "''"))).exit_code == 2
  })
}

test "only what's known to be still owed can be put on a plan" with scenarios {
  with_tool(() => {
    start_farm()
    expect refused(plan_command().replace("1.1", "1.2"))
      == "only money or goods can be paid by installments"
    expect refused(plan_command("0 leones")) == "an installment has to be more than nothing"
    expect refused(plan_command("1 goat")) == "that promise isn't counted in goat"

    _ = output("replace 1.1 '150 leones' --with '2 goats' {both} --on 2026-01-10")
    say_paid("Fatu", "2 goats", "2026-01-20")
    expect refused(plan_command("1 goat")) == "nothing is still owed in goat"
    say_paid("Musa", "1 goat", "2026-01-21")
    expect refused(plan_command()) == "resolve the dispute first, to know what's still owed"
  })
}

test "a plan that's too long is refused, and so is a strike that would make it so" with scenarios {
  with_tool(() => {
    start_farm()
    expect refused(plan_command("1 leone")) == "that would be more than 1,000 installments"
    expect refused(plan_command(first: "9999-02-01"))
      == "those installments would run past the end of the calendar"
    say_paid("Fatu", "150 leones", "2026-01-10")
    _ = output(plan_command("1 leone"))
    expect refused("strike 1.3 {by_mistake}") == "1.4 depends on it, so strike that out first"
  })
}

test "a promise on a plan is due or late by its earliest unpaid installment" with scenarios {
  with_tool(() => {
    start_farm()
    say_paid("Fatu", "150 leones", "2026-03-01")
    expect output("{plan_command()} --today 2026-04-02") == """
      Recorded as 1.4.
        1.1  Musa promised Fatu: 1,150 leones
             LATE by 33 days: it's Musa's turn, and was due by 2026-02-28
             Plan: 100 leones every month from 2026-01-31
             Overdue: 150 of 1,150 leones
             Received 150 of 1,150 leones

      """
    expect debt_lines("2026-03-31")[2] == "Overdue: 50 of 1,150 leones"
    expect debt_lines("2026-02-28")[..3]
      == ["DUE: it's Musa's turn, by 2026-02-28", monthly, "Next: 50 of 1,150 leones"]

    // Paying ahead counts, and the field waits for all of it.
    say_paid("Fatu", "1,100 leones", "2026-04-02")
    expect debt_lines("2026-04-02")[..3]
      == ["DUE: it's Musa's turn, by 2026-12-31", monthly, "Next: 50 of 1,150 leones"]
    expect output("status").contains("WAITING")
    expect not output("visits --today 2026-12-23").contains("See")
    expect output("visits --today 2026-12-24").contains("See Musa")
    say_paid("Fatu", "1,150 leones", "2026-05-01")
    expect debt_lines("2027-03-01")
      == ["KEPT, as confirmed on 2026-05-01", monthly, "Received 1,150 of 1,150 leones"]
  })
}

test "no installment is due before its promise's deadline" with scenarios {
  with_tool(() => {
    start_agreement(on: "2026-08-01")
    _ = output("event 1 'the harvest is in'")
    _ = output(
      "promise 1 --by Musa --to Fatu --give '10 bags of rice' --after 1.1 --due 2026-09-01"
    )
    _ = output("note 1.2 --from Fatu --so-far '1 bag of rice' --on 2026-08-20")
    _ = output("note 1.1 --from Musa --done --on 2026-09-20")
    plan = "plan 1.2 --each '2 bags of rice' --every week {both} --on 2026-08-25 --today 2026-09-30"
    _ = refused("{plan} --first 2026-08-31")
    expect output("{plan} --first 2026-09-15") == """
      Recorded as 1.5.
        1.2  Musa promised Fatu: 10 bags of rice
             DUE: it's Musa's turn, by 2026-10-04
             Plan: 2 bags of rice every week from 2026-09-15
             Next: 6 of 10 bags of rice
             After 1.1 (the harvest is in): met on 2026-09-20
             Extended from 2026-09-01 to 2026-09-15
             Received 1 of 10 bags of rice

      """
    expect output("extend 1.2 --until 2026-10-10 {both} --today 2026-10-05") == """
      Recorded as 1.6.
        1.2  Musa promised Fatu: 10 bags of rice
             DUE: it's Musa's turn, by 2026-10-10
             Plan: 2 bags of rice every week from 2026-09-15
             Next: 8 of 10 bags of rice
             After 1.1 (the harvest is in): met on 2026-09-20
             Extended from 2026-09-01 to 2026-09-15 to 2026-10-10
             Received 1 of 10 bags of rice

      """
    _ = output("strike 1.4 {by_mistake}")
    expect output("status").contains(
      "within 14 days\n       Plan: 2 bags of rice every week from 2026-09-15\n       After"
    )
  })
}

test "with a deadline beyond the calendar, all that's unpaid is next" with scenarios {
  with_tool(() => {
    start_farm()
    _ = output("promise 1 --by Fatu --to Musa --give '3 mats' --after 1.1 --within 9999999")
    say_paid("Fatu", "1,150 leones", "2026-01-10")
    printed = output(plan_command("1 mat").replace("1.1", "1.3"))
    expect printed.contains("no date was set") and printed.contains("Next: 3 of 3 mats")
  })
}

test "a plan leaves out what was confirmed by its date, even if that's checked later"
    with scenarios {
  with_tool(() => {
    start_farm()
    say_paid("Fatu", "30 leones", "2026-01-10")
    say_paid("Fatu", "40 leones", "2026-01-11")
    if each(false, true) {
      _ = output("resolve 1.1 --so-far '40 leones' --paralegal Aminata --why Counted")
    }

    expect output("{plan_command()} --today 2026-01-31").contains("Next: 90 of 1,150 leones")
  })
}

test "a note that's typed in after a plan pays it, and a strike divides it afresh" with scenarios {
  with_tool(() => {
    start_farm()
    say_paid("Fatu", "30 leones", "2026-01-10")
    _ = output(plan_command())
    say_paid("Fatu", "50 leones", "2026-01-10")
    expect debt_lines("2026-01-31")[2] == "Next: 80 of 1,150 leones"
    _ = output("strike 1.3 {by_mistake}")
    expect debt_lines("2026-01-31")[2] == "Next: 50 of 1,150 leones"
  })
}

test "a later plan takes the earlier one's place, with all other units on its first date"
    with scenarios {
  with_tool(() => {
    start_farm()
    _ = output("replace 1.1 '150 leones' --with '3 Goats' {both} --on 2026-01-10")
    _ = output(plan_command())
    before = debt_lines("2026-03-01")
    expect before[2..4] == ["Overdue: 200 of 1,000 leones", "Overdue: 3 of 3 Goats"]
    _ = output(plan_command("1 goat", "week", "2026-03-01", "2026-03-01"))
    expect debt_lines("2026-03-01")[..4] == [
      "DUE: it's Musa's turn, by 2026-03-01",
      "Plan: 1 goat every week from 2026-03-01",
      "Next: 1,000 of 1,000 leones",
      "Next: 1 of 3 Goats",
    ]

    _ = output("strike 1.5 {by_mistake}")
    expect debt_lines("2026-03-01") == before
  })
}

// Musa is paid up on 50 leones a month, which was agreed on 2026-01-20 and recorded as 1.3.
fn pay_smaller_plan() {
  start_farm()
  _ = output(plan_command("50 leones", on: "2026-01-20"))
  say_paid("Fatu", "50 leones", "2026-01-31")
}

test "a plan can't take the place of one that was agreed later" with scenarios {
  with_tool(() => {
    pay_smaller_plan()
    older = plan_command("300 leones", on: "2026-01-10")
    expect refused("{older} --today 2026-02-05")
      == "the plan in 1.3 was agreed later, on 2026-01-20, so this one can't take its place"
    expect debt_lines("2026-02-05")[0] == "DUE: it's Musa's turn, by 2026-02-28"

    // Another promise's plan doesn't count, and nor does one that's struck out.
    _ = output("promise 1 --by Fatu --to Musa --give '600 leones'")
    _ = output(older.replace("1.1", "1.5"))
    _ = output("strike 1.3 {by_mistake}")
    expect output(older).contains("Plan: 300 leones")
  })
}

test "of two plans on one day, the last that's typed in holds" with scenarios {
  with_tool(() => {
    pay_smaller_plan()
    expect output(plan_command("300 leones", on: "2026-01-20")).contains("Plan: 300 leones")
  })
}

test "in an older book, the plan that was typed in last holds, whatever its date" with scenarios {
  with_tool(() => {
    pay_smaller_plan()
    _ = output(plan_command("300 leones", on: "2026-01-21"))
    alter_book("2026-01-21", "2026-01-10")
    expect debt_lines("2026-02-05")[1..3]
      == ["Plan: 300 leones every month from 2026-01-31", "Overdue: 250 of 1,150 leones"]

    // The plan that it replaced is still the one that was agreed last.
    expect refused(plan_command(on: "2026-01-15")).contains("1.3 was agreed later")
  })
}

// Musa is on a plan, has paid 150 leones by March, and then owes a goat in place of 200 more.
fn agree_on_goat() -> Text {
  start_farm()
  say_paid("Fatu", "150 leones", "2026-03-01")
  _ = output(plan_command())
  output("replace 1.1 '200 leones' --with '1 goat' {both} --today 2026-04-02")
}

test "a replacement takes the place of the earliest unpaid installments" with scenarios {
  with_tool(() => {
    expect agree_on_goat() == """
      Recorded as 1.5.
        1.1  Musa promised Fatu: 1,150 leones
             LATE by 33 days: it's Musa's turn, and was due by 2026-02-28
             Plan: 100 leones every month from 2026-01-31
             Overdue: 1 of 1 goat
             Agreed on 2026-04-02: 1 goat in place of 200 leones
             Received 150 of 950 leones
             Received 0 of 1 goat

      """
    say_paid("Fatu", "1 goat", "2026-04-05")
    expect debt_lines("2026-04-05")[..3]
      == ["DUE: it's Musa's turn, by 2026-04-30", monthly, "Next: 50 of 950 leones"]
  })
}

test "a replacement leaves the installments that were paid, in case less is found later"
    with scenarios {
  with_tool(() => {
    _ = agree_on_goat()
    _ = output("resolve 1.1 --so-far '20 leones' --paralegal Aminata --why Counted")
    expect debt_lines("2026-04-02")[2] == "Overdue: 130 of 950 leones"
  })
}

test "what's paid in a unit goes first to an earlier installment that's added to it"
    with scenarios {
  with_tool(() => {
    _ = agree_on_goat()
    say_paid("Fatu", "300 leones", "2026-04-02")
    _ = output("replace 1.1 '1 goat' --with '170 leones' {both} --on 2026-04-02")
    expect debt_lines("2026-04-02")[..3] == [
      "LATE by 33 days: it's Musa's turn, and was due by 2026-02-28",
      monthly,
      "Overdue: 20 of 1,120 leones",
    ]
  })
}

test "an overdue installment that's said to be paid is to confirm" with scenarios {
  with_tool(() => {
    _ = agree_on_goat()
    expect output("note 1.1 --from Musa --so-far '1 goat' --today 2026-04-03") == """
      Recorded as 1.6.
        1.1  Musa promised Fatu: 1,150 leones
             TO CONFIRM with Fatu
             Plan: 100 leones every month from 2026-01-31
             Agreed on 2026-04-02: 1 goat in place of 200 leones
             Received 150 of 950 leones
             Received 0 of 1 goat
             Not confirmed: Musa said on 2026-04-03: 1 goat so far

      """
    expect output("note 1.1 --from Fatu --so-far '1 goat' --today 2026-04-05") == """
      Recorded as 1.7.
        1.1  Musa promised Fatu: 1,150 leones
             DUE: it's Musa's turn, by 2026-04-30
             Plan: 100 leones every month from 2026-01-31
             Next: 50 of 950 leones
             Agreed on 2026-04-02: 1 goat in place of 200 leones
             Received 150 of 950 leones
             Received 1 of 1 goat

      """
    expect output("visits --today 2026-04-25") == """
      Visit list for 2026-04-25

      == Mabang ==

      See Musa about agreement 1: The burnt farm
        1.1  Musa promised Fatu: 1,150 leones
             DUE: it's Musa's turn, by 2026-04-30
             Plan: 100 leones every month from 2026-01-31
             Next: 50 of 950 leones
             Received 150 of 950 leones
             Received 1 of 1 goat
             Ask: How many leones have you given Fatu in all?
             Ask: It's your turn. When will you keep this promise?

      == Rokel ==

      See Fatu about agreement 1: The burnt farm
        1.1  Musa promised Fatu: 1,150 leones
             DUE: it's Musa's turn, by 2026-04-30
             Plan: 100 leones every month from 2026-01-31
             Next: 50 of 950 leones
             Received 150 of 950 leones
             Received 1 of 1 goat
             Ask: How many leones have you received from Musa in all?

      """
  })
}

test "it's late unless all that's overdue in each unit is reported since its last finding"
    with scenarios {
  with_tool(() => {
    _ = agree_on_goat()
    say_paid("Musa", "1 goat", "2026-04-03")
    expect debt_lines("2026-04-30")[0] == "TO CONFIRM with Fatu"  // 50 leones are due that day.
    say_paid("Musa", "199.99 leones", "2026-04-30")
    expect debt_lines("2026-05-01")[2..4] == ["Overdue: 50 of 950 leones", "Overdue: 1 of 1 goat"]
    say_paid("Musa", "200 leones", "2026-05-01")
    expect debt_lines("2026-05-01")[0] == "TO CONFIRM with Fatu"
    _ = output("resolve 1.1 --so-far '150 leones' --paralegal Aminata --why Counted")
    expect debt_lines("2026-05-01")[0].starts_with("LATE by 62 days")
  })
}
