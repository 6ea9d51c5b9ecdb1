// Reads and saves the book. No other module touches a file.
import io
import json
import ./agreement { Agreement, BadEntry }
import ./entries { Book }
import ./recorded { is_in_dispute }
import ./replayed { matches }
import ./words { Refusal }

// The book isn't there, or isn't one that this program can read.
pub type Unreadable = missing | damaged(Text)

pub fn load(path: Path) -> Book {
  decode(io.read(path) catch io.Error { reason: :missing, .. } { fail Unreadable.missing })
}

// Saves the whole change or none of it, while other runs wait. Returns the change's reply.
pub fn change<E>(
  path: Path,
  apply: pure fn(edit Book) -> Text fails E,
  may_create: Bool = false,
) -> Text {
  var reply = ""
  io.update(path, contents => {
    if contents is none and not may_create { fail Unreadable.missing }
    revised(contents, (edit book) => { reply = apply(edit book) })
  })

  reply
}

// Returns what the file is to hold in place of `contents`.
fn revised<E>(contents: [u8]?, apply: fn(edit Book) fails E) -> List<u8> {
  // Main's claim is about these two calls, so they have to be what's read and what's saved.
  claim before starting_book(given) { given == contents }
  claim before json.pretty(given) { last encode returned text and text == given }
  claim if succeeds {
    last json.pretty returned text and result == text.bytes + "\n".bytes
  }

  var book = starting_book(contents)
  apply(edit book)
  (json.pretty(encode(book)) + "\n").into_bytes()
}

// What was saved has passed the rules once, so if it breaks one now, the file was altered.
pub fn agreement(book: Book, number: Int) -> Agreement {
  claim if succeeds {
    book.agreements.get(number - 1) is some(record)
      and matches(result, record, record.entries.size)
      and every about: Int { result.is_disputed(about) == is_in_dispute(record, about) }
  }

  record = book.agreements[book.position_of(number)]
  Agreement.replay(record) catch e {
    fail Unreadable.damaged(match e {
      Refusal(refused) => "agreement {number}: {refused.reason}"
      BadEntry(bad) => "entry {number}.{bad.number}: {bad.reason}"
    })
  }
}

fn starting_book(contents: [u8]?) -> Book {
  // A file that can't be read is never taken for an empty book.
  claim before json.decode_saved(given) { contents == given }
  claim if succeeds and contents is not none {
    last json.decode_saved<Book> returned book and book == result
  }

  if contents is some(saved) { decode(saved) } else { Book {} }
}

// All that's saved comes from here, which is what main's claim relies on.
fn encode(book: Book) -> Text { json.encode(book) }

fn decode(saved: [u8]) -> Book {
  json.decode_saved<Book>(saved) catch e { fail Unreadable.damaged("{e}") }
}
