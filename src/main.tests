// How the real main reads and saves the book, on a simulated machine. The tests of what each
// command does are in end_to_end/.
import server/scenarios {
  CommandResult, check_all_or_nothing, check_concurrent, read_file, run_command, start_command,
}
import ./end_to_end/helpers {
  alter_book, both, by_mistake, output, refused, saved_book, start_agreement, start_debt,
  write_book,
}

pub fn with_tool(scene: fn()) { scenarios.run(main, autostart: false, scene) }

test "only a new agreement starts a book" with scenarios {
  with_tool(() => {
    expect run_command("event 1 'the harvest is in'").exit_code == 3
    expect read_file("agreements.json") is none
  })
}

test "a missing book isn't taken for an empty one" with scenarios {
  with_tool(() => {
    start_agreement()
    expect run_command("--book other.json status") == CommandResult {
      exit_code: 3,
      stderr: "followup: there's no book at other.json. `followup new` starts one\n",
    }
  })
}

test "a damaged book is reported, and isn't written over" with scenarios {
  with_tool(() => {
    damaged = each("", `{"agreements":[`, `{"newer":1}`)
    write_book(damaged)
    ran = run_command("new T --village V --party A --party B")
    expect ran.exit_code == 3 and ran.stderr.contains("agreements.json is damaged")
    expect saved_book() == damaged
  })
}

test "a book that was altered to break a rule is reported as damaged" with scenarios {
  with_tool(() => {
    start_debt()
    alter_book("300 leones", "300 goats")
    ran = run_command(each("status", "visits", "history 1", "note 1.1 --from Musa --text Hello"))
    expect ran.exit_code == 3 and ran.stderr.contains("damaged, and was left alone: entry 1.2")
  })
}

test "a book that was altered to strike out a later entry or a strike is damaged" with scenarios {
  with_tool(() => {
    start_debt()
    _ = output("strike 1.2 {by_mistake}")
    alter_book(`"entry": 2`, `"entry": ` + each("0", "3", "4"))

    // Otherwise the note could be recorded as 1.4, and never count.
    ran = run_command("note 1.1 --from Fatu --so-far '500 leones'")
    expect ran.exit_code == 3 and ran.stderr.contains("damaged, and was left alone: entry 1.3")
  })
}

test "an agreement that breaks a rule is kept as it is while others are changed" with scenarios {
  with_tool(() => {
    start_debt()
    _ = output("new Goats --village Rokel --party Sorie --party Isatu")
    saved = saved_book()
    alter_book(`"Musa"`, `"fatu"`)
    _ = output("event 2 'the rains end'")
    expect saved_book().count(`"fatu"`) == saved.count(`"Musa"`)
    ran = run_command(each("visits", "totals", "status", "event 1 'the rains end'"))
    expect ran.exit_code == 3 and ran.stderr.contains("agreement 1: two parties are called")
  })
}

test "what's wrong with a command is reported first, and then damage to its agreement"
    with scenarios {
  with_tool(() => {
    start_debt()
    plan = "plan 1.1 --each '50 leones' --every week --first 2027-03-31 {both}"
    _ = output(plan)
    alter_book("300 leones", "300 goats")
    expect refused("promise 9 --by Musa --to Fatu --give '2 hoes, 1 axe'").contains("separately")
    expect refused("resolve 1.1 --done --paralegal Musa --why Mine --on 2072-01-01")
      .contains("is a party")
    expect refused("{plan} --on 2072-01-01").contains("is in the future")

    // These would be refused for what the agreement holds.
    for command in ["{plan} --on 2027-02-01", "strike 1.9 --paralegal Musa --why Mine"] {
      expect run_command(command).exit_code == 3
    }
  })
}

table Overlapping | arguments: Str {
  new             | "new Goats --village Rokel --party Sorie --party Isatu"
  giver           | "note 1.1 --from Musa --so-far '400 leones'"
  receiver        | "note 1.1 --from Fatu --so-far '350 leones'"
  replace         | "replace 1.1 '200 leones' --with '2 goats' {both}"
  plan            | "plan 1.1 --each '50 leones' --every week --first 2027-03-31 {both}"
  revisit         | "revisit 1 Musa 2027-03-30"
  visits          | "visits"
}

test "two commands at once act as if one ran after the other" (
  first: Overlapping,
  second: Overlapping,
) with scenarios {
  with_tool(() => {
    start_debt()
    check_concurrent(first.arguments, second.arguments)
  })
}

test "whatever fails, the book is the old one or the new one" with scenarios {
  with_tool(() => {
    start_debt()
    check_all_or_nothing("note 1.1 --from Fatu --so-far '500 leones'", reads: ["history 1"])
  })
}

test "whatever fails, the first agreement is saved whole or not at all" with scenarios {
  with_tool(() => check_all_or_nothing(Overlapping.new.arguments, reads: ["status"]))
}

test "a reader that goes away ends the tool with 141" with scenarios {
  with_tool(() => {
    start_debt()
    process = start_command("status")
    process.close_output()
    expect process.wait_for_exit(1m) == 141
  })
}
