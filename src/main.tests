// These tests run the real main on a simulated machine, where today is 2027-03-01.
import server/scenarios { CommandResult, read_file, run_command, write_file }

fn with_tool(scene: fn()) { scenarios.run(main, autostart: false, scene) }

// Runs a command that has to succeed, and returns what it prints.
fn output(command: Str) -> Text {
  ran = run_command(command)
  expect (ran.exit_code, ran.stderr) == (0, "")
  ran.stdout
}

// Runs a command that has to be refused and to change nothing, and returns the reason.
fn refused(command: Str) -> Text {
  before = read_file("agreements.json")
  ran = run_command(command)
  expect (ran.exit_code, ran.stdout) == (1, "")
  expect read_file("agreements.json") == before
  ran.stderr.trim_prefix("followup: ").trim()
}

fn start_agreement() {
  _ = output(
    "new 'The swamp field' --village Mabang --party Musa --party Fatu@Rokel --on 2027-01-04"
  )
}

test "an agreement is recorded with its parties and their villages" with scenarios {
  with_tool(() => {
    start_agreement()
    expect output("status") == """
      Agreement 1: The swamp field
        Made on 2027-01-04 by Musa of Mabang, Fatu of Rokel

      """
    expect output("new Goats --village Rokel --party A --party B").contains("agreement 2.")
    expect output("status 2")
      == "Agreement 2: Goats\n  Made on 2027-03-01 by A of Rokel, B of Rokel\n"
    expect refused("status 3") == "there's no agreement 3"
  })
}

test "an agreement needs two different parties, and a date that has come" with scenarios {
  with_tool(() => {
    expect refused("new T --village V --party A") == "an agreement needs at least two parties"
    expect refused("new T --village V --party A --party ' a@W'")
      == "two parties are called a, so give their fuller names"
    expect refused("new T --village V --party A --party B@")
      == "write a party as NAME or NAME@VILLAGE"
    expect refused("new T --village V --party A --party B --on 2072-03-01")
      == "2072-03-01 is in the future, since today is 2027-03-01"
    expect run_command("new ' ' --village V --party A --party B").exit_code == 2
  })
}

test "a missing book isn't taken for an empty one" with scenarios {
  with_tool(() => {
    start_agreement()
    expect run_command("--book other.json status") == CommandResult {
      exit_code: 3,
      stderr: "followup: there's no book at other.json. `followup new` starts one\n",
    }
  })
}

test "a damaged book is reported, and isn't written over" with scenarios {
  with_tool(() => {
    damaged = each("", `{"agreements":[`, `{"newer":1}`)
    write_file("agreements.json", damaged)
    ran = run_command("new T --village V --party A --party B")
    expect ran.exit_code == 3 and ran.stderr.contains("agreements.json is damaged")
    expect read_file("agreements.json") == damaged
  })
}
