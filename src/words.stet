// Text that people type, and the reason that's given when it's refused.
import unicode

// A name, a title or a remark. It's safe to print as it is.
pub type Phrase = Text where is_one_line(it), "has to be one line of text, and not blank"

// Why a command was refused, in words for the paralegal.
pub data Refusal { reason: Text }

pub fn refusal(reason: Str) -> Refusal { Refusal { reason } }

pub fn is_one_line(text: Str) -> Bool {
  not unicode.trim(text).is_empty() and not text.chars.any(char => char.is_unsafe_to_print())
}

test is_one_line {
  "the field" => true
  " "         => false
  "a\nb"      => false
  "a\u{1b}[m" => false
}
