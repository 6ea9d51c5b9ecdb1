// What the tests in this folder share. Each file here is about one subject, and runs the real main
// on a simulated machine, where today is 2027-03-01.
import server/scenarios { read_file, run_command, write_file }

// Runs a command that has to succeed, and returns what it prints.
pub fn output(command: Str) -> Text {
  ran = run_command(command)
  expect (ran.exit_code, ran.stderr) == (0, "")
  ran.stdout
}

// Runs a command that has to be refused and to change nothing, and returns the reason.
pub fn refused(command: Str) -> Text {
  before = read_file("agreements.json")
  ran = run_command(command)
  expect (ran.exit_code, ran.stdout) == (1, "")
  expect read_file("agreements.json") == before
  ran.stderr.trim_prefix("followup: ").trim()
}

pub fn saved_book() -> Text { read_file("agreements.json") else panic("there's a book") }

pub fn write_book(text: Str) { write_file("agreements.json", text) }

// Edits the book by hand, to damage it or to make one that only an older version would save.
pub fn alter_book(from: Str, to: Str) {
  expect saved_book().contains(from)
  write_book(saved_book().replace(from, to))
}

// Neither their order nor their capitals are the agreement's.
pub const both = "--agreed-by Fatu --agreed-by musa"

pub const by_mistake = "--paralegal Aminata --why Mistyped"

// Agreement 1 is between Musa of Mabang and Fatu of Rokel. A third party lives in Mabang.
pub fn start_agreement(on: Str = "2027-01-04", third_party: Str? = none) {
  var parties = "--party Musa --party Fatu@Rokel"
  if third_party is some(name) { parties.add(" --party {name}") }
  _ = output("new 'The swamp field' --village Mabang {parties} --on {on}")
}

// Musa owes six bags of rice, as promise 1.1.
pub fn start_rice(on: Str = "2027-01-04", due: Str = "2027-02-15", third_party: Str? = none) {
  start_agreement(on, third_party)
  _ = output("promise 1 --by Musa --to Fatu --give '6 bags of rice' --due {due}")
}

// The spec's example. Fatu returns the field (1.3) after the harvest (1.1), once Musa has delivered
// six bags of rice (1.2).
pub fn start_field(timing: Str) {
  start_agreement()
  _ = output("event 1 'the harvest is in'")
  _ = output("promise 1 --by Musa --to Fatu --give '6 bags of rice' --due 2027-02-15")
  _ = output(
    "promise 1 --by Fatu --to Musa --do 'return the field' --after 1.1 --after 1.2 {timing}"
  )
}

// Musa owes 500 leones, as promise 1.1, and has paid 300.
pub fn start_debt() {
  start_agreement()
  _ = output("promise 1 --by Musa --to Fatu --give '500 leones' --due 2027-03-31")
  _ = output("note 1.1 --from Fatu --so-far '300 leones' --on 2027-02-01")
}

// Musa owes 1,150 leones, as promise 1.1, and then Fatu has 14 days to return the field, as 1.2.
pub fn start_farm() {
  _ = output(
    "new 'The burnt farm' --village Mabang --party Musa --party Fatu@Rokel --on 2026-01-10"
  )
  _ = output("promise 1 --by Musa --to Fatu --give '1,150 leones'")
  _ = output("promise 1 --by Fatu --to Musa --do 'return the field' --after 1.1 --within 14")
}

pub fn say_paid(from: Str, total: Str, on: Str) {
  _ = output("note 1.1 --from {from} --so-far '{total}' --on {on}")
}

pub fn count_rice(bags: Int, on: Str) -> Text {
  output("resolve 1.1 --so-far '{bags} bags of rice' --paralegal Aminata --why Counted --on {on}")
}

// The command for a plan for 1.1, which both sides agreed on that day.
pub fn plan_command(
  amount: Str = "100 leones",
  interval: Str = "month",
  first: Str = "2026-01-31",
  on: Str = "2026-01-10",
) -> Text {
  "plan 1.1 --each '{amount}' --every {interval} --first {first} {both} --on {on}"
}

pub fn revisit(party: Str, date: Str, today: Str = "2026-11-25") -> Text {
  output("revisit 1 {party} {date} --today {today}")
}
