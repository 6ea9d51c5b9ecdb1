import ./entries { Interval }
import ./quantity { Quantity }
import ./words { Refusal }

fn divided(interval: Interval, first: Str, owed: Amount, paid: Amount = 0) -> List<Text> {
  plan = Plan {
    about: 1,
    each: Quantity { amount: 100, unit: "leones" },
    interval,
    first: Date.parse(first) else panic("that's a date"),
    agreed_by: [],
  }

  divide(plan, owed, paid).map(each => "{each.on} {each.total}")
}

test "each date is counted from the first, and a short month uses its last day" {
  expect divided(:month, "2026-01-31", 300)
    == ["2026-01-31 100.00", "2026-02-28 200.00", "2026-03-31 300.00"]
  expect divided(:week, "2026-12-25", 200) == ["2026-12-25 100.00", "2027-01-01 200.00"]
  expect divided(:year, "2028-02-29", 500)[3..] == ["2031-02-28 400.00", "2032-02-29 500.00"]
}

test "what was paid counts on the first date, and the last installment may be smaller" {
  expect divided(:week, "2026-01-01", 150.01, paid: 50)
    == ["2026-01-01 150.00", "2026-01-08 150.01"]
  expect divided(:week, "2026-01-01", 60, paid: 50) == ["2026-01-01 60.00"]
  most = Amount.units(Int.max_value())
  expect divided(:week, "2026-01-01", most, paid: most - 1) == ["2026-01-01 {most}"]
}

test "there are at most 1,000 installments, all within the calendar" {
  expect divided(:week, "2026-01-01", 100_050, paid: 50).size == 1000
  expect divided(:week, "2026-01-01", 100_000.01) fails Refusal { .. }
  expect divided(:week, "9999-12-24", 200).size == 2
  expect divided(each(Interval.all), "9999-12-25", 200) fails Refusal { .. }
}
