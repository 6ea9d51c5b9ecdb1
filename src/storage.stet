// Reads and saves the book. No other module touches a file.
import io
import json
import ./agreement { Agreement, BadEntry }
import ./entries { Book }
import ./recorded { is_in_dispute }
import ./replayed { matches }
import ./words { Refusal }

// The book isn't there, or isn't one that this program can read.
pub type Unreadable = missing | damaged(Text)

pub fn load(path: Path) -> Book {
  decode(io.read(path) catch io.Error { reason: :missing, .. } { fail Unreadable.missing })
}

// Saves the whole change or none of it, while other runs wait. Returns the change's reply.
pub fn change<E>(
  path: Path,
  apply: pure fn(edit Book) -> Text fails E,
  may_create: Bool = false,
) -> Text {
  var reply = ""
  io.update(path, contents => {
    if contents is none and not may_create { fail Unreadable.missing }
    var book = starting_book(contents)
    reply = apply(edit book)
    (json.pretty(encode(book)) + "\n").into_bytes()
  })

  reply
}

// What was saved has passed the rules once, so if it breaks one now, the file was altered.
pub fn agreement(book: Book, number: Int) -> Agreement {
  claim if succeeds {
    book.agreements.get(number - 1) is some(record)
      and matches(result, record, record.entries.size)
      and every about: Int { result.is_disputed(about) == is_in_dispute(record, about) }
  }

  record = book.agreements[book.position_of(number)]
  Agreement.replay(record) catch e {
    fail Unreadable.damaged(match e {
      Refusal(refused) => "agreement {number}: {refused.reason}"
      BadEntry(bad) => "entry {number}.{bad.number}: {bad.reason}"
    })
  }
}

fn starting_book(contents: [u8]?) -> Book {
  if contents is some(saved) { decode(saved) } else { Book {} }
}

// All that's saved comes from here, which is what main's claim relies on.
fn encode(book: Book) -> Text { json.encode(book) }

fn decode(saved: [u8]) -> Book {
  json.decode_saved<Book>(saved) catch e { fail Unreadable.damaged("{e}") }
}
