test unit_match_key {
  "50 kg"         => "50kg"
  "goats, female" => "goat,female"
  "cutlass"       => "cutlas"
  "cutlasses"     => "cutlas"
  "cutlass edge"  => "cutlasdge"
  "cutlassedge"   => "cutlasdge"
  "cases"         => "case"
  "boxes"         => "box"
  "axe"           => "ax"
  "shoe lace"     => "sholace"
  "pots"          => "pot"
  "poets"         => "pot"
}

test "only capitals, spaces and plurals are ignored in a unit" {
  expect unit_match_key("Bags  of rice") == unit_match_key("bag of rice")
  expect unit_match_key("bags of rice") != unit_match_key("bags of groundnuts")
  expect unit_match_key("bags of rice") != unit_match_key("cups of rice")
  expect unit_match_key("leones") != unit_match_key("old leones")
  expect unit_match_key("leones") != unit_match_key("million leones")
  expect unit_match_key("knife") != unit_match_key("knives")
  expect unit_match_key("Rs, new") != unit_match_key("R, new")
}

// A word's singular, and then its plurals.
const nouns: List<List<Text>> = [
  ["goat", "goats"],
  ["box", "boxes"],
  ["axe", "axes"],
  ["bunch", "bunches"],
  ["fish", "fishes"],
  ["cutlass", "cutlasses"],
  ["ass", "asses"],
  ["mango", "mangoes", "mangos"],
  ["hoe", "hoes"],
  ["egg", "eggs"],
  ["can", "cans"],
  ["cane", "canes"],
  ["50kg", "50 kg", "50kgs"],
  ["pɔt", "pɔts"],
]

// Ways to write two nouns with that mark between them. With no mark, only a singular can run on.
fn phrases(first: [Text], mark: Str, second: [Text]) -> List<Text> {
  gaps: List<Text> = if mark == "" { [" ", "\u{a0} "] } else { [mark, "{mark} ", " {mark} "] }
  starts = [first[0] + mark] + first.flat_map(word => gaps.map(gap => word + gap))
  starts.flat_map(start => second.flat_map(word => [start + word, start + word.upper_ascii()]))
}

test "two phrases are the same unit just if they have the same nouns and marks" {
  var keys = Set<Text>()
  for first in nouns {
    for mark in ["", ",", "-", "/", "(", "’"] {
      for second in nouns {
        all = phrases(first, mark, second)
        key = unit_match_key(all[0])
        expect keys.add(key)
        for phrase in all { expect (phrase, unit_match_key(phrase)) == (phrase, key) }
      }
    }
  }
}

test "a spelling means the one whose own it is, or else the only one that it matches" {
  units: List<Text> = ["goats", "boxes of nails", "hoes", "box of nails"]
  expect unit_meant(units, "Box of  nails") == :own(3)
  expect unit_meant(units, "go at") == :only(0)
  expect unit_meant(units, "boxof nails") == :either(1, 3)
  expect unit_meant(units, "axes") == :unknown
}
