// The command line. The comments beside the fields and cases are its help.
import cli
import time { Date }
import ./entries { Days, Interval, Statement }
import ./quantity { Quantity }
import ./reference { Reference }
import ./words { Phrase }

// Follows up the promises in mediated village agreements.
pub data Options {
  book: cli.File?,  // the file of agreements (default: agreements.json)
  today: Date?,     // act as if today were this date, such as 2027-01-31
  command: Command,
}

pub type Command =
  | new(title: Phrase, New)  // record an agreement and its parties
  // record something that promises wait for, such as the harvest
  | event(agreement: Int, what: Phrase, NewEvent)
  | promise(agreement: Int, NewPromise)       // record a promise and its conditions
  | note(about: Reference, NewNote)           // record what one party says on a visit
  | resolve(about: Reference, NewFinding)     // record a paralegal's finding, which ends a dispute
  | extend(promise: Reference, NewExtension)  // record a later date that both sides agreed
  | plan(promise: Reference, NewPlan)         // record that both sides agreed on installments
  // record that both sides agreed on goods in place of money, such as '200 leones'
  | replace(promise: Reference, quantity: Quantity, NewReplacement)
  // change the village where a party is visited
  | move(agreement: Int, party: Phrase, village: Phrase)
  // set the date of the next visit to a party
  | revisit(agreement: Int, party: Phrase, date: Date)
  | strike(entry: Reference, NewStrike)  // strike out an entry that was a mistake
  | visits(Visits)                       // list the villages to visit, and what to ask each party
  | status(agreement: Int?)              // show where each promise stands
  | totals(agreement: Int?)              // add up money and goods, each in its own unit
  | history(agreement: Int)              // show all that was recorded for an agreement

pub data New {
  village: Phrase,        // where the parties live
  parties: List<Phrase>,  // once for each party. NAME@VILLAGE is one who lives elsewhere
  on: Date?,              // when it was agreed (default: today)
}

pub data NewEvent {
  expected: Date?,  // when to start asking about it (default: at once)
}

pub data NewPromise {
  by: Phrase,       // who promises
  to: Phrase,       // who it's promised to
  give: Quantity?,  // money or goods, such as '6 bags of rice'
  act: Phrase?,     // or else something to do, such as 'return the field'
  // an event or a promise that has to come first, such as 1.2. Repeat it for each
  after: List<Reference>,
  due: Date?,     // the last day for keeping it
  within: Days?,  // the days allowed once all its conditions are met
} where (give is none) != (act is none), "a promise needs either --give or --do"

pub data NewNote {
  from: Phrase,       // the party who says so
  so_far: Quantity?,  // all that has been handed over up to now, such as '4 bags of rice'
  done: Bool,         // it has happened
  not_yet: Bool,      // it hasn't happened
  text: Phrase?,      // anything else that they said
  on: Date?,          // the day of the visit (default: today)
}
  where statements(so_far, done, not_yet).size <= 1,
    "give only one of --so-far, --done and --not-yet"

pub data NewFinding {
  so_far: Quantity?,  // all that has really been handed over up to now
  done: Bool,         // it has happened
  not_yet: Bool,      // it hasn't happened
  paralegal: Phrase,  // who decided
  why: Phrase,        // how they know
  on: Date?,          // when they decided (default: today)
} where statements(so_far, done, not_yet).size == 1, "give one of --so-far, --done and --not-yet"

pub data NewExtension {
  until: Date,              // the new last day
  agreed_by: List<Phrase>,  // once for each side
  on: Date?,                // when they agreed (default: today)
}

pub data NewPlan {
  each: Quantity,           // one installment, such as '100 leones'
  interval: Interval,       // how often one is due
  first: Date,              // when the first is due
  agreed_by: List<Phrase>,  // once for each side
  on: Date?,                // when they agreed (default: today)
}

pub data NewReplacement {
  goods: Quantity,          // what's owed in its place, such as '2 goats'
  agreed_by: List<Phrase>,  // once for each side
  on: Date?,                // when they agreed (default: today)
}

pub data NewStrike {
  paralegal: Phrase,  // who strikes it out
  why: Phrase,        // what was wrong with it
}

pub data Visits {
  village: Phrase?,  // list only this village
  ahead: Days = 7,   // include promises whose deadline is within this many days
}

// What --so-far, --done and --not-yet say.
pub fn statements(so_far: Quantity?, done: Bool, not_yet: Bool) -> List<Statement> {
  var given = List<Statement>()
  if so_far is some(quantity) { given.push(:so_far(quantity)) }
  if done { given.push(:done) }
  if not_yet { given.push(:not_yet) }
  given
}

pub Options is cli.Cli {
  book as "--book FILE", today as "--today DATE", command as "COMMAND"
}

New is cli.Cli {
  village as "--village NAME", parties as "--party NAME", on as "--on DATE"
}

NewEvent is cli.Cli { expected as "--expected DATE" }

NewPromise is cli.Cli {
  by as "--by NAME",
  to as "--to NAME",
  give as "--give QUANTITY",
  act as "--do TEXT",
  after as "--after NUMBER",
  due as "--due DATE",
  within as "--within DAYS"
}

NewNote is cli.Cli {
  from as "--from NAME", so_far as "--so-far QUANTITY", text as "--text TEXT", on as "--on DATE"
}

NewFinding is cli.Cli {
  so_far as "--so-far QUANTITY",
  paralegal as "--paralegal NAME",
  why as "--why TEXT",
  on as "--on DATE"
}

NewExtension is cli.Cli {
  until as "--until DATE", agreed_by as "--agreed-by NAME", on as "--on DATE"
}

NewPlan is cli.Cli {
  each as "--each QUANTITY",
  interval as "--every",
  first as "--first DATE",
  agreed_by as "--agreed-by NAME",
  on as "--on DATE"
}

NewReplacement is cli.Cli {
  goods as "--with QUANTITY", agreed_by as "--agreed-by NAME", on as "--on DATE"
}

NewStrike is cli.Cli { paralegal as "--paralegal NAME", why as "--why TEXT" }

Visits is cli.Cli { village as "--village NAME", ahead as "--ahead DAYS" }
