// The command line. The comments beside the fields and cases are its help.
import cli
import time { Date }
import ./quantity { Quantity }
import ./words { Phrase }

// Follows up the promises in mediated village agreements.
pub data Options {
  book: cli.File?,  // the file of agreements (default: agreements.json)
  today: Date?,     // act as if today were this date, such as 2027-01-31
  command: Command,
}

pub type Command =
  | new(title: Phrase, New)              // record an agreement and its parties
  | promise(agreement: Int, NewPromise)  // record one of its promises
  | status(agreement: Int?)              // show where each promise stands

pub data New {
  village: Phrase,        // where the parties live
  parties: List<Phrase>,  // once for each party. NAME@VILLAGE is one who lives elsewhere
  on: Date?,              // when it was agreed (default: today)
}

pub data NewPromise {
  by: Phrase,       // who promises
  to: Phrase,       // who it's promised to
  give: Quantity?,  // money or goods, such as '6 bags of rice'
  act: Phrase?,     // or else something to do, such as 'return the field'
  due: Date?,       // the last day for keeping it
} where (give is none) != (act is none), "a promise needs either --give or --do"

pub Options is cli.Cli {
  book as "--book FILE", today as "--today DATE", command as "COMMAND"
}

New is cli.Cli {
  village as "--village NAME", parties as "--party NAME", on as "--on DATE"
}

NewPromise is cli.Cli {
  by as "--by NAME",
  to as "--to NAME",
  give as "--give QUANTITY",
  act as "--do TEXT",
  due as "--due DATE"
}
