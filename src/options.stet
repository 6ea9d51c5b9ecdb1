// The command line. The comments beside the fields and cases are its help.
import cli
import time { Date }
import ./words { Phrase }

// Follows up the promises in mediated village agreements.
pub data Options {
  book: cli.File?,  // the file of agreements (default: agreements.json)
  today: Date?,     // act as if today were this date, such as 2027-01-31
  command: Command,
}

pub type Command =
  | new(title: Phrase, New)  // record an agreement and its parties
  | status(agreement: Int?)  // show where each promise stands

pub data New {
  village: Phrase,        // where the parties live
  parties: List<Phrase>,  // once for each party. NAME@VILLAGE is one who lives elsewhere
  on: Date?,              // when it was agreed (default: today)
}

pub Options is cli.Cli {
  book as "--book FILE", today as "--today DATE", command as "COMMAND"
}

New is cli.Cli {
  village as "--village NAME", parties as "--party NAME", on as "--on DATE"
}
