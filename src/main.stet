// followup: tracks the linked promises in mediated village agreements.
//
// Exits with 1 if a command is refused, with 2 for a wrong command line, and with 3 if the book
// can't be read or saved, or the output can't be written.
import cli
import io
import system
import time { Date }
import zone
import ./agreement { Agreement }
import ./changes { adds_only_impartial, keeps_later_plans, may_follow }
import ./commands
import ./entries { Party }
import ./history
import ./options { Command, Options }
import ./replayed { matches }
import ./status
import ./storage { Unreadable }
import ./totals
import ./visits
import ./words { Refusal }

// No command, including one that's added later, loses an entry or ends a dispute without a finding.
claim before storage.encode(now) {
  last storage.starting_book returned was and may_follow(was, now)
}

// Nor does any record a finding or a strike in the name of a party to that agreement.
claim before storage.encode(now) {
  last storage.starting_book returned was and adds_only_impartial(was, now)
}

// Nor does any put a plan in the place of one that was agreed later.
claim before storage.encode(now) {
  last storage.starting_book returned was and keeps_later_plans(was, now)
}

claim never uses files except [files.read, storage.change]

fn run(command: Command, path: Path, today: Date) -> Text {
  match command {
    :new(title, new) => {
      storage.change(
        path,
        (edit book) => commands.new_agreement(edit book, title, new, today),
        may_create: true,
      )
    }
    :event(agreement, what, new) => {
      storage.change(
        path,
        (edit book) => commands.add_event(edit book, agreement, what, new, today),
      )
    }
    :promise(agreement, new) => {
      storage.change(path, (edit book) => commands.add_promise(edit book, agreement, new, today))
    }
    :note(about, new) => {
      storage.change(path, (edit book) => commands.add_note(edit book, about, new, today))
    }
    :resolve(about, new) => {
      storage.change(path, (edit book) => commands.resolve(edit book, about, new, today))
    }
    :extend(about, new) => {
      storage.change(path, (edit book) => commands.extend(edit book, about, new, today))
    }
    :plan(about, new) => {
      storage.change(path, (edit book) => commands.add_plan(edit book, about, new, today))
    }
    :replace(about, removed, new) => {
      storage.change(
        path,
        (edit book) => commands.replace_goods(edit book, about, removed, new, today),
      )
    }
    :move(agreement, name, village) => {
      storage.change(
        path,
        (edit book) => commands.move_party(edit book, agreement, Party { name, village }, today),
      )
    }
    :revisit(agreement, name, date) => {
      storage.change(path, (edit book) => commands.revisit(edit book, agreement, name, date, today))
    }
    :strike(entry, new) => {
      storage.change(path, (edit book) => commands.strike(edit book, entry, new, today))
    }
    :visits(wanted) => visits.report(load(path, none), today, wanted.ahead, wanted.village)
    :history(number) => {
      book = storage.load(path)
      history.report(number, storage.agreement(book, number), book.agreements[number - 1])
    }
    :totals(only) => totals.report(load(path, only))
    :status(only) => {
      agreements = load(path, only)
      agreements.map(((number, agreement)) => status.report(number, agreement, today)).join("\n")
    }
  }
}

// Returns the agreement with that number, or else all of them, each with its number.
fn load(path: Path, only: Int?) -> List<(Int, Agreement)> {
  claim if succeeds {
    last storage.load returned book
      and result.size == (if only is none { book.agreements.size } else { 1 })
      and every at, numbered in result {
        numbered.0 == (only else at + 1)
          and book.agreements.get(numbered.0 - 1) is some(record)
          and matches(numbered.1, record, record.entries.size)
      }
  }

  book = storage.load(path)
  if only is some(number) { return [(number, storage.agreement(book, number))] }
  List.filled_by(book.agreements.size, at => (at + 1, storage.agreement(book, at + 1)))
}

fn local_date() -> Date { zone.local(system.time_zone()).to_local(Clock.now()).date }

fn report(exit_code: u8, message: Str) -> u8 {
  io.report(exit_code, "followup: {system.unquoted_line(message)}")
}

fn main() -> u8 {
  options = cli.read<Options>("followup", reject_repeats: true) catch e { return cli.report(e) }
  path: Path = if options.book is some(file) { file.path() } else { "agreements.json" }
  today = options.today else (local_date() catch _ {
    return report(2, "this machine's time zone is unknown, so give the date with --today")
  })

  output = run(options.command, path, today) catch e {
    return match e {
      Refusal(refused) => report(1, refused.reason)
      Unreadable(:missing) => report(3, "there's no book at {path}. `followup new` starts one")
      Unreadable(:damaged(why)) => report(3, "{path} is damaged, and was left alone: {why}")
      io.Error(failure) => report(3, "{failure}")
    }
  }

  io.write_stdout(output) catch e {
    if e.reason is :closed { return 141 }  // The reader has seen enough, as with `| head`.
    return report(3, "the command was carried out, but its output was lost: {e}")
  }

  0
}
