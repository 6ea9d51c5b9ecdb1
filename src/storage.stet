// Reads and saves the book. No other module touches a file.
import io
import json
import ./agreement { Agreement, BadEntry }
import ./entries { Book }
import ./words { Refusal }

// The book isn't there, or isn't one that this program can read.
pub type Unreadable = missing | damaged(Text)

pub fn load(path: Path) -> Book {
  decode(io.read(path) catch io.Error { reason: :missing, .. } { fail Unreadable.missing })
}

// Saves the whole change or none of it, while other runs wait. Returns the change's reply.
pub fn change<E>(
  path: Path,
  apply: pure fn(edit Book) -> Text fails E,
  may_create: Bool = false,
) -> Text {
  var reply = ""
  io.update(path, contents => {
    if contents is none and not may_create { fail Unreadable.missing }
    var book = if contents is some(saved) { decode(saved) } else { Book {} }
    reply = apply(edit book)
    (json.pretty(json.encode(book)) + "\n").into_bytes()
  })

  reply
}

// What was saved has passed the rules once, so if it breaks one now, the file was altered.
pub fn agreement(book: Book, number: Int) -> Agreement {
  record = book.agreements[book.position_of(number)]
  Agreement.replay(record) catch e {
    fail Unreadable.damaged(match e {
      Refusal(refused) => "agreement {number}: {refused.reason}"
      BadEntry(bad) => "entry {number}.{bad.number}: {bad.reason}"
    })
  }
}

fn decode(saved: [u8]) -> Book {
  json.decode_saved<Book>(saved) catch e { fail Unreadable.damaged("{e}") }
}
