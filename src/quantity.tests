fn reprinted(text: Str) -> Text? { Quantity.read(text).map(quantity => "{quantity}") }

test reprinted {
  "6 bags of rice"            => "6 bags of rice"
  " 1500.5  leones "          => "1,500.50 leones"
  "1,234,567 Le"              => "1,234,567 Le"
  "0 goats"                   => "0 goats"
  "92233720368547758.07 cups" => "92,233,720,368,547,758.07 cups"
  "92233720368547758.08 cups" => none
  "6"                         => none
  "six bags"                  => none
  "-1 bags"                   => none
  "1e3 bags"                  => none
  "1,5 bags"                  => none
  "1.500,00 leones"           => none
  "0.125 kg"                  => none
  "1 500 leones"              => none
  "1 1/2 bags"                => none
  "1 bag\nof rice"            => none
}

test "a quantity reads back as it's printed" (amount: Amount) {
  quantity = Quantity { amount, unit: "bags of rice" }
  expect Quantity.read("{quantity}") == quantity
}

// Every way to write this amount in at most `width` characters.
fn spellings(amount: Amount, width: Int) -> List<Text> {
  (whole, cents) = (amount.units / 100, amount.units % 100)
  var wholes = List.filled_by(width + 1, digits => whole.zero_pad(digits)) + [whole.with_commas()]
  if whole == 0 { wholes.push("") }

  var fractions: List<Text> = [".{cents.zero_pad(2)}"]
  if cents % 10 == 0 { fractions.push(".{cents / 10}") }
  if cents == 0 { fractions.extend(["", "."]) }

  wholes
    .flat_map(start => fractions.map(end => start + end))
    .filter(number => number.size <= width and number is not "" | ".")
}

test "a number is accepted just if it's a spelling of the amount that it's read as" {
  width = 6
  var numbers: List<Text> = [""]
  for _ in 0..width {
    numbers = numbers.flat_map(start => ["0", "1", "5", ",", "."].map(mark => start + mark))
    for number in numbers {
      read = Quantity.read("{number} leones") else continue
      all = spellings(read.amount, width)
      expect all.has(number)
      for other in all { expect Quantity.read("{other} leones") == read }
    }
  }
}

test is_mixed {
  "and 2 goats"                      => true
  "bags of 50 kg rice  And  2 goats" => true
  "hoes and ٢ axes"                  => true
  "hoes,2 axes"                      => false
  "hoes for 2 men"                   => false
  "tins of Sen\u{303}or 2"           => false
}
