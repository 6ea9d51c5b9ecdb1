import ./commands
import ./driver { date, phrase, run_step }
import ./entries { Book }
import ./model { last_day }
import ./options { New, NewFinding, NewStrike }
import ./reference { Reference }
import ./storage
import ./visits
import ./words { Refusal }

test unit_match_key {
  "50 kg"         => "50kg"
  "goats, female" => "goat,female"
  "cutlass"       => "cutlas"
  "cutlasses"     => "cutlas"
  "cutlass edge"  => "cutlasdge"
  "cutlassedge"   => "cutlasdge"
  "cases"         => "case"
  "boxes"         => "box"
  "axe"           => "ax"
  "shoe lace"     => "sholace"
  "pots"          => "pot"
  "poets"         => "pot"
}

test "only capitals, spaces and plurals are ignored in a unit" {
  expect unit_match_key("Bags  of rice") == unit_match_key("bag of rice")
  expect unit_match_key("bags of rice") != unit_match_key("bags of groundnuts")
  expect unit_match_key("bags of rice") != unit_match_key("cups of rice")
  expect unit_match_key("leones") != unit_match_key("old leones")
  expect unit_match_key("leones") != unit_match_key("million leones")
  expect unit_match_key("knife") != unit_match_key("knives")
  expect unit_match_key("Rs, new") != unit_match_key("R, new")
}

// A word's singular, and then its plurals.
const nouns: List<List<Text>> = [
  ["goat", "goats"],
  ["box", "boxes"],
  ["axe", "axes"],
  ["bunch", "bunches"],
  ["fish", "fishes"],
  ["cutlass", "cutlasses"],
  ["ass", "asses"],
  ["mango", "mangoes", "mangos"],
  ["hoe", "hoes"],
  ["egg", "eggs"],
  ["can", "cans"],
  ["cane", "canes"],
  ["50kg", "50 kg", "50kgs"],
  ["pɔt", "pɔts"],
]

// Ways to write two nouns with that mark between them. With no mark, only a singular can run on.
fn phrases(first: [Text], mark: Str, second: [Text]) -> List<Text> {
  gaps: List<Text> = if mark == "" { [" ", "\u{a0} "] } else { [mark, "{mark} ", " {mark} "] }
  starts = [first[0] + mark] + first.flat_map(word => gaps.map(gap => word + gap))
  starts.flat_map(start => second.flat_map(word => [start + word, start + word.upper_ascii()]))
}

test "two phrases are the same unit just if they have the same nouns and marks" {
  var keys = Set<Text>()
  for first in nouns {
    for mark in ["", ",", "-", "/", "(", "’"] {
      for second in nouns {
        all = phrases(first, mark, second)
        key = unit_match_key(all[0])
        expect keys.add(key)
        for phrase in all { expect (phrase, unit_match_key(phrase)) == (phrase, key) }
      }
    }
  }
}

test "a spelling means the one whose own it is, or else the only one that it matches" {
  units: List<Text> = ["goats", "boxes of nails", "hoes", "box of nails"]
  expect unit_meant(units, "Box of  nails") == :own(3)
  expect unit_meant(units, "go at") == :only(0)
  expect unit_meant(units, "boxof nails") == :either(1, 3)
  expect unit_meant(units, "axes") == :unknown
}

// Each way to put spaces between the letters of a word.
fn spacings(word: Str) -> List<Text> {
  var all: List<Text> = [word[..1]]
  for at in 1..word.size {
    all = all.flat_map(start => ["", " "].map(gap => start + gap + word[at..at + 1]))
  }

  all
}

test "any two spacings of a name are one person, and one village" {
  (name, other) = (phrase(each(spacings("Abuk"))), phrase(each(spacings("abuk"))))
  today = date(last_day)
  var book = Book {}
  twins = New { village: "Rokel", parties: [name, "Fatu", other], on: none }
  expect commands.new_agreement(edit book, "Twins", twins, today) fails Refusal { .. }

  for village in [name, other] {
    _ = commands.new_agreement(
      edit book,
      "Field",
      New { village, parties: [name, "Fatu"], on: none },
      today,
    )
    _ = run_step(edit book, book.agreements.size, :event(none))
  }

  about = Reference { agreement: 1, entry: 1 }
  finding = NewFinding {
    so_far: none,
    done: true,
    not_yet: false,
    paralegal: other,
    why: "Me",
    on: none,
  }

  expect commands.resolve(edit book, about, finding, today) fails Refusal { .. }
  expect commands.strike(
    edit book,
    about,
    NewStrike { paralegal: other, why: "Me" },
    today,
  ) fails Refusal { .. }

  real = List.filled_by(2, at => (at + 1, storage.agreement(book, at + 1)))
  for only in [none, some(other[..])] {
    expect visits.report(real, today, 7, only).ends_with("\nNo visit needed: {name}\n")
  }
}
