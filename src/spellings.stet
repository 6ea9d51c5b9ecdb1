// Which spellings are the same name or unit. Each has two keys:
// - Its match key says whether two spellings mean the same. It's for what people type, and for
//   grouping villages and totals. It's never saved.
// - Its id tells apart the parties to one agreement, or the units of one promise. It's stricter,
//   since an older book may have two whose match keys are equal. Changing it would change what
//   saved books mean.
import unicode
import ./entries { Party }

// In small letters, with one space between words.
pub fn folded(text: Str) -> Text { unicode.words(unicode.name_key(text)).join(" ") }

test folded {
  "Musa"             => "musa"
  "  FATU   Kamara " => "fatu kamara"
}

pub fn party_id(name: Str) -> Text { folded(name) }

// This ignores capitals, extra spaces and a word's last "s".
pub fn unit_id(unit: Str) -> Text {
  folded(unit)
    .words()
    .map(word => if word.size > 2 { word.trim_suffix("s") } else { word })
    .join(" ")
}

// A promise has a part for each unit. The one part of an act has no unit, and so no id.
pub fn part_id(unit: Str?) -> Text? { unit.map(name => unit_id(name)) }

// This is for people and villages, and ignores capitals and spaces.
pub fn name_match_key(name: Str) -> Text { folded(name).replace(" ", "") }

expect name_match_key(" Abu  Bakarr") == "abubakarr"

// This ignores capitals, spaces and plural endings.
pub fn unit_match_key(unit: Str) -> Text { without_spaces_or_plurals(unit_id(unit)) }

// Which of an agreement's parties, or a promise's units, a typed spelling means, by its position.
pub type Meant =
  | own(Size)           // It's that one's own spelling.
  | only(Size)          // It's nobody's own, and matches just that one.
  | either(Size, Size)  // It's nobody's own, and matches both of these, so it has to be refused.
  | unknown

pub fn party_meant(parties: [Party], typed: Str) -> Meant {
  meant(parties, typed, party => party.name[..], party_id, name_match_key)
}

pub fn unit_meant(units: [Text], typed: Str) -> Meant {
  meant(units, typed, unit => unit[..], unit_id, unit_match_key)
}

fn meant<T>(
  known: [T],
  typed: Str,
  spelling: fn(T) -> Str,
  id_of: fn(Str) -> Text,
  match_key_of: fn(Str) -> Text,
) -> Meant {
  id = id_of(typed)
  if known.find_where(each => id_of(spelling(each)) == id) is some(at) { return :own(at) }

  key = match_key_of(typed)
  first = known.find_where(each => match_key_of(spelling(each)) == key) else return :unknown
  match known[first + 1..].find_where(each => match_key_of(spelling(each)) == key) {
    some(beyond) => :either(first, first + 1 + beyond)
    none => :only(first)
  }
}

// Units with the same id always match.
pub proof fn keeps_matches(one: Str, other: Str) {
  claim if unit_id(one) == unit_id(other) { unit_match_key(one) == unit_match_key(other) }
}

// A plural adds "es" to these, and to "ss".
const es_endings: List<Text> = ["x", "ch", "sh", "o"]

// Copies a unit's id, which has already lost each word's last "s", and skips what else may differ.
fn without_spaces_or_plurals(id: Str) -> Text {
  var key = ""
  var ends_in_ss = false  // The key's last "s" stands for two.
  for (at, char) in unicode.char_indices(id) {
    match char {
      // "50 kg" is "50kg". A word that still ends in "s" had two, like "cutlass".
      ' ' => if key.ends_with("s") { ends_in_ss = true }

      // "goats, female" is "goat, female".
      's' if is_plural_before_mark(id, at) => {}

      // "cutlasses" is "cutlass", whose id has only one "s".
      's' if key.ends_with("s") => ends_in_ss = true

      // "boxes" is "box", but "axes" is "axe", so the "e" goes from all of them. It even goes from
      // inside a word, so that "shoelace" is "shoe lace".
      'e' if ends_in_ss or es_endings.any(ending => key.ends_with(ending)) => {}

      else => {
        key.push_char(char)
        ends_in_ss = false
      }
    }
  }

  key
}

// Whether the "s" at that position ends a word like the first of "goats, female".
fn is_plural_before_mark(id: Str, at: Size) -> Bool {
  next = id[at + 1..].chars.first() else return false
  if not is_mark(next) { return false }
  (_, singular) = unicode.split_suffix_where(id[..at], char => char != ' ' and not is_mark(char))
  singular.size > 1
}

fn is_mark(char: Char) -> Bool { unicode.is_punctuation_or_symbol(char) }
