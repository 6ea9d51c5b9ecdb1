// Adds up money and goods, each unit by itself.
import unicode
import ./agreement { Agreement }
import ./quantity { Amount, hundredths_text, unit_key }

// What one promise comes to in one unit.
data Debt {
  key: Text,
  unit: Text,
  owed: Amount,
  received: Amount,
  outstanding: Amount,
  is_disputed: Bool,
}

// The sums are in hundredths.
data Total {
  unit: Text,
  owed: i128 = 0,
  received: i128 = 0,
  outstanding: i128 = 0,
  disputes: Int = 0,
}

pub fn report(agreements: [(Int, Agreement)]) -> Text {
  totals = add_up(agreements.flat_map(((_, agreement)) => debts_in(agreement)))
  if totals.is_empty() { return "No money or goods have been promised.\n" }

  var rows: List<List<Text>> = [["Unit", "Promised", "Received", "Still owed"]]
  for key in totals.keys().sorted() {
    total = totals[key]
    sums = [total.owed, total.received, total.outstanding].map(sum => hundredths_text(sum))
    var row = [total.unit] + sums
    if total.disputes > 0 {
      row.push("{total.disputes.with_noun("promise", "promises")} DISPUTED")
    }

    rows.push(row)
  }

  unicode.format_table(rows, [:left, :right, :right, :right])
}

// What's outstanding is worked out for each promise, so that one person's surplus can't hide
// another's debt.
fn debts_in(agreement: Agreement) -> List<Debt> {
  var debts = List<Debt>()
  for _, promise in agreement.promises {
    for part in promise.parts {
      unit = part.unit else continue
      debts.push(Debt {
        key: unit_key(unit),
        unit,
        owed: part.owed,
        received: part.evidence.confirmed(promise.to),
        outstanding: part.outstanding(promise.to),
        is_disputed: part.evidence.is_disputed,
      })
    }
  }

  debts
}

spec fn is_total_of(total: Total, debts: [Debt], key: Str) -> Bool {
  total.owed == debts.sum(debt => if debt.key == key { debt.owed.units } else { 0 })
    and total.received == debts.sum(debt => if debt.key == key { debt.received.units } else { 0 })
    and total.outstanding
      == debts.sum(debt => if debt.key == key { debt.outstanding.units } else { 0 })
}

fn add_up(debts: [Debt]) -> Map<Text, Total> {
  // Each unit has a total, which counts all that's in that unit and nothing else.
  claim every debt in debts { result.has(debt.key) }
  claim every key, total in result { is_total_of(total, debts, key) }

  var totals = Map<Text, Total>()
  for at, debt in debts {
    invariant every earlier in debts[..at] { totals.has(earlier.key) }
    invariant every key: Text {
      is_total_of(totals.get(key) else Total { unit: "" }, debts[..at], key)
    }

    edit total = totals.get_or_insert(debt.key, Total { unit: debt.unit })
    total.owed += debt.owed.units
    total.received += debt.received.units
    total.outstanding += debt.outstanding.units
    if debt.is_disputed { total.disputes += 1 }
  }

  totals
}
