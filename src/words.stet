// Text that people type, and the reason that's given when it's refused.
import unicode

// A name, a title or a remark. It's safe to print as it is.
pub type Phrase = Text where is_one_line(it), "has to be one line of text, and not blank"

// Why a command was refused, in words for the paralegal.
pub data Refusal { reason: Text }

pub fn refusal(reason: Str) -> Refusal { Refusal { reason } }

pub fn is_one_line(text: Str) -> Bool {
  not unicode.trim(text).is_empty() and not text.chars.any(char => char.is_unsafe_to_print())
}

// Names that differ only in capitals or spaces have the same key.
pub fn name_key(name: Str) -> Text { strict_name_key(name).replace(" ", "") }

// This keeps one space between words. It tells apart the parties of an older agreement, whose names
// may have the same `name_key`, so books depend on it not to change.
pub fn strict_name_key(name: Str) -> Text { unicode.words(unicode.name_key(name)).join(" ") }

expect name_key(" Abu  Bakarr") == "abubakarr"

test strict_name_key {
  "Musa"             => "musa"
  "  FATU   Kamara " => "fatu kamara"
}

test is_one_line {
  "the field" => true
  " "         => false
  "a\nb"      => false
  "a\u{1b}[m" => false
}
