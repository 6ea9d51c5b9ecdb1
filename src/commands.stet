// Turns each command into a change to the book, and returns what to tell the paralegal.
import time { Date }
import unicode
import ./agreement { Agreement }
import ./entries { Book, Party, Record }
import ./options { New }
import ./status
import ./words { Phrase, refusal }

pub fn new_agreement(edit book: Book, title: Phrase, new: New, today: Date) -> Text {
  parties = new.parties.map(typed => read_party(typed, new.village))
  record = Record { title, made_on: date_of(new.on, today), parties }
  agreement = Agreement.replay(record)
  book.agreements.push(record)
  "Recorded agreement {book.agreements.size}.\n" + status.heading(book.agreements.size, agreement)
}

// Reads NAME or NAME@VILLAGE.
fn read_party(typed: Str, home: Str) -> Party {
  (name, village) = typed.cut('@')
  problem = refusal("write a party as NAME or NAME@VILLAGE")
  Party {
    name: Phrase.of(Text(unicode.trim(name))) else fail problem,
    village: Phrase.of(Text(unicode.trim(village else home))) else fail problem,
  }
}

// A date in the future is a typing mistake.
fn date_of(given: Date?, today: Date) -> Date {
  on = given else today
  if on > today {
    fail refusal("{on} is in the future, since today is {today}")
  }

  on
}
