// Amounts of money or goods, each in its own unit. Nothing here converts between units.
import unicode
import ./words { Phrase, is_one_line, strict_name_key }

pub type Hundredths = Decimal(2)
pub type Amount = Hundredths where it >= 0

// Such as "6 bags of rice" or "1,500.50 leones".
pub data Quantity { amount: Amount, unit: Text }

pub Quantity is Shown {
  fn text(self) -> Text { "{amount_text(@amount)} {@unit}" }
}

pub Quantity is FromText {
  misfit =
    "must be a number with at most two decimal places and then a unit, as in '6 bags of rice'"

  fn read(text: Str) -> Quantity? {
    trimmed = unicode.trim(text)
    number = try unicode.words(trimmed).first()
    unit = unicode.trim(trimmed[number.size..])

    // Otherwise "1 500 leones" or "1 1/2 bags" would be read as one of something.
    if not is_one_line(unit) or not unicode.is_letter(try unit.chars.first()) { return none }
    Quantity { amount: try read_amount(number), unit }
  }
}

// Some people swap the comma and the point. So commas have to mark thousands, which they don't in
// "1,5" or "0,500", and even a zero can't be a third decimal place, as in "1.000".
fn read_amount(number: Str) -> Amount? {
  (whole, fraction) = number.cut('.')
  digits = whole.replace(",", "")
  if not number.bytes.all(byte => byte.is_digit() or byte is '.' | ',') { return none }
  if whole != digits and (whole != digits.with_commas() or whole.starts_with("0")) { return none }
  if fraction is some(places) and places.size > 2 { return none }
  Amount.of(try Hundredths.read(digits + number[whole.size..]))
}

pub fn amount_text(amount: Amount) -> Text { hundredths_text(amount.units) }

// Thousands are marked by commas, and a fraction has two places.
pub spec fn written_amount(hundredths: Int) -> [u8] {
  opaque
  whole = decimal_with_commas(hundredths / 100)
  fraction = hundredths % 100
  if fraction == 0 { return whole }
  whole + (if fraction < 10 { ".0".bytes } else { ".".bytes }) + signed_decimal(fraction)
}

// A total can be larger than any Amount, so it's counted in hundredths.
pub fn hundredths_text(hundredths: i128) -> Text {
  require hundredths >= 0
  claim result.bytes == written_amount(hundredths)

  whole = "{hundredths / 100}".with_commas()
  fraction = Int(hundredths % 100)
  if fraction == 0 { whole } else { "{whole}.{fraction.zero_pad(2)}" }
}

// A plural adds "es" to these.
const es_endings: List<Text> = ["x", "ch", "sh", "ss", "o"]

// Two units are the same if their keys are. A key ignores capitals, spaces and plural endings.
pub fn unit_key(unit: Str) -> Text { loosened(strict_unit_key(unit)) }

// Spellings that have always matched still do.
pub proof fn keeps_matches(one: Str, other: Str) {
  claim if strict_unit_key(one) == strict_unit_key(other) { unit_key(one) == unit_key(other) }
}

// This only ignores capitals, extra spaces and a word's last "s". It tells apart the units of one
// promise, which in an older book may have the same `unit_key`, so books depend on it not to
// change.
pub fn strict_unit_key(unit: Str) -> Text {
  strict_name_key(unit)
    .words()
    .map(word => if word.size > 2 { word.trim_suffix("s") } else { word })
    .join(" ")
}

// "axes" is the plural of "axe" as "boxes" is of "box", so the "e" goes from both. It even goes
// from inside a word, or "shoelace" wouldn't match "shoe lace".
fn loosened(strict_key: Str) -> Text {
  // The strict key has "cutlas" for "cutlass". So that "s" comes back, and in the end counts once.
  words = strict_key.replace("s ", "ss ")
  var key = ""
  for (at, char) in unicode.char_indices(words) {
    is_ignored = match char {
      ' ' => true
      's' => is_plural_before_mark(words, at)
      'e' => es_endings.any(ending => key.ends_with(ending))
      else => false
    }

    if not is_ignored { key.push_char(char) }
  }

  while key.contains("ss") { key = key.replace("ss", "s") }
  key
}

// Whether the "s" at that position ends a word like the first of "goats, female".
fn is_plural_before_mark(words: Str, at: Size) -> Bool {
  next = words[at + 1..].chars.first() else return false
  if not is_mark(next) { return false }
  (_, singular) = unicode.split_suffix_where(words[..at], char => char != ' ' and not is_mark(char))
  singular.size > 1
}

fn is_mark(char: Char) -> Bool { unicode.is_punctuation_or_symbol(char) }

// The same amount, with its unit spelled as it was typed if that's another way.
pub fn Quantity.as_typed(self, spelling: Phrase?) -> Quantity {
  Quantity { amount: @amount, unit: spelling else @unit }
}

// Whether a unit goes on to count something else, as in "bags of rice and 2 goats".
pub fn is_mixed(unit: Str) -> Bool {
  key = strict_name_key(unit)
  unicode.char_indices(key)
    .any(((at, char)) => unicode.is_digit(char) and ends_in_joiner(key[..at]))
}

// A comma needs its space, since it may mark thousands.
fn ends_in_joiner(key: Str) -> Bool {
  trimmed = key.trim_end()
  (_, word) = unicode.split_suffix_where(trimmed, char => unicode.is_letter(char))
  word is "and" | "or" | "plus"
    or trimmed.ends_with("&")
    or trimmed.ends_with("+")
    or key.ends_with(", ")
}
