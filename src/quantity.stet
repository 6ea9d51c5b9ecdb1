// Amounts of money or goods, each in its own unit. Nothing here converts between units.
import unicode
import ./spellings { folded }
import ./words { Phrase, is_one_line }

pub type Hundredths = Decimal(2)
pub type Amount = Hundredths where it >= 0

// Such as "6 bags of rice" or "1,500.50 leones".
pub data Quantity { amount: Amount, unit: Text }

pub Quantity is Shown {
  fn text(self) -> Text { "{amount_text(@amount)} {@unit}" }
}

pub Quantity is FromText {
  misfit =
    "must be a number with at most two decimal places and then a unit, as in '6 bags of rice'"

  fn read(text: Str) -> Quantity? {
    trimmed = unicode.trim(text)
    number = try unicode.words(trimmed).first()
    unit = unicode.trim(trimmed[number.size..])

    // Otherwise "1 500 leones" or "1 1/2 bags" would be read as one of something.
    if not is_one_line(unit) or not unicode.is_letter(try unit.chars.first()) { return none }
    Quantity { amount: try read_amount(number), unit }
  }
}

// Some people swap the comma and the point. So commas have to mark thousands, which they don't in
// "1,5" or "0,500", and even a zero can't be a third decimal place, as in "1.000".
fn read_amount(number: Str) -> Amount? {
  (whole, fraction) = number.cut('.')
  digits = whole.replace(",", "")
  if not number.bytes.all(byte => byte.is_digit() or byte is '.' | ',') { return none }
  if whole != digits and (whole != digits.with_commas() or whole.starts_with("0")) { return none }
  if fraction is some(places) and places.size > 2 { return none }
  Amount.of(try Hundredths.read(digits + number[whole.size..]))
}

pub fn amount_text(amount: Amount) -> Text { hundredths_text(amount.units) }

// Thousands are marked by commas, and a fraction has two places.
pub spec fn written_amount(hundredths: Int) -> [u8] {
  opaque
  whole = decimal_with_commas(hundredths / 100)
  fraction = hundredths % 100
  if fraction == 0 { return whole }
  whole + (if fraction < 10 { ".0".bytes } else { ".".bytes }) + signed_decimal(fraction)
}

// A total can be larger than any Amount, so it's counted in hundredths.
pub fn hundredths_text(hundredths: i128) -> Text {
  require hundredths >= 0
  claim result.bytes == written_amount(hundredths)

  whole = "{hundredths / 100}".with_commas()
  fraction = Int(hundredths % 100)
  if fraction == 0 { whole } else { "{whole}.{fraction.zero_pad(2)}" }
}

// The same amount, with its unit spelled as it was typed if that's another way.
pub fn Quantity.as_typed(self, spelling: Phrase?) -> Quantity {
  Quantity { amount: @amount, unit: spelling else @unit }
}

// Whether a unit goes on to count something else, as in "bags of rice and 2 goats".
pub fn is_mixed(unit: Str) -> Bool {
  text = folded(unit)
  unicode.char_indices(text)
    .any(((at, char)) => unicode.is_digit(char) and ends_in_joiner(text[..at]))
}

// A comma needs its space, since it may mark thousands.
fn ends_in_joiner(text: Str) -> Bool {
  trimmed = text.trim_end()
  (_, word) = unicode.split_suffix_where(trimmed, char => unicode.is_letter(char))
  word is "and" | "or" | "plus"
    or trimmed.ends_with("&")
    or trimmed.ends_with("+")
    or text.ends_with(", ")
}
