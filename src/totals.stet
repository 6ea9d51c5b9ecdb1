// Adds up money and goods, each unit by itself. Spellings that match are one unit here, so a `key`
// is always a unit's match key.
import unicode
import ./agreement { Agreement, differs_only_in_next_visits }
import ./promise { Part, Promise }
import ./quantity { Amount, hundredths_text, written_amount }
import ./spellings { unit_id, unit_match_key }

// What one promise comes to in one unit, in hundredths. That's one of its parts, or several if it's
// an older promise whose units match.
type Debt {
  match_key: Text,
  unit: Text,
  owed: i128,
  received: i128,
  outstanding: i128,
  is_disputed: Bool,
}
  claim has_match_key(@unit, @match_key)

// The sums are in hundredths.
data Total {
  unit: Text,
  owed: i128 = 0,
  received: i128 = 0,
  outstanding: i128 = 0,
  disputes: Int = 0,
}

// What is added up for each unit. `promises` counts those that are owed in it, and isn't printed.
type Column = promises | owed | received | outstanding | disputes

// What one promise's part adds to a column of the row for the unit with this key.
spec fn share(part: Part, receiver: Str, key: Str, column: Column) -> Int {
  if not (part.unit is some(unit) and has_match_key(unit, key)) { return 0 }
  received = part.evidence.confirmed(receiver).units
  match column {
    :promises => 1
    :owed => part.owed.units
    :received => received
    :outstanding => max(part.owed.units - received, 0)
    :disputes => if part.evidence.is_disputed { 1 } else { 0 }
  }
}

// An older promise may have two parts in one row, and is still only one promise.
spec fn for_one_promise(sum: Int, column: Column) -> Int {
  if column is :promises | :disputes { min(sum, 1) } else { sum }
}

spec fn parts_sum(parts: [Part], receiver: Str, key: Str, column: Column) -> Int {
  for_one_promise(parts.sum(part => share(part, receiver, key, column)), column)
}

spec fn promise_sum(promise: Promise, key: Str, column: Column) -> Int {
  parts_sum(promise.parts, promise.to, key, column)
}

spec fn promises_sum(promises: [MapEntry<Int, Promise>], key: Str, column: Column) -> Int {
  promises.sum(entry => promise_sum(entry.value, key, column))
}

spec fn agreement_sum(agreement: Agreement, key: Str, column: Column) -> Int {
  promises_sum(agreement.promises.entry_list(), key, column)
}

// Setting the next visit changes no total.
pub proof fn ignores_next_visits(before: Agreement, after: Agreement) {
  require differs_only_in_next_visits(before, after)
  claim every key: Text {
    every column: Column {
      agreement_sum(after, key, column) == agreement_sum(before, key, column)
    }
  }
}

spec fn grand_sum(agreements: [(Int, Agreement)], key: Str, column: Column) -> Int {
  agreements.sum(numbered => agreement_sum(numbered.1, key, column))
}

spec fn has_match_key(unit: Str, key: Str) -> Bool {
  unit_match_key(unit) returns _ and unit_match_key(unit) == key
}

spec fn is_row_for(row: [Text], agreements: [(Int, Agreement)], key: Str) -> Bool {
  row.size == (if grand_sum(agreements, key, :disputes) > 0 { 5 } else { 4 })
    and has_match_key(row[0], key)
    and row[1].bytes == written_amount(grand_sum(agreements, key, :owed))
    and row[2].bytes == written_amount(grand_sum(agreements, key, :received))
    and row[3].bytes == written_amount(grand_sum(agreements, key, :outstanding))
}

// Each unit that's promised has one row, which adds up all that's in that unit and nothing else.
spec fn is_table_of(rows: [List<Text>], agreements: [(Int, Agreement)]) -> Bool {
  is_complete = every key: Text {
    grand_sum(agreements, key, :promises) <= 0
      or any row in rows { is_row_for(row, agreements, key) }
  }

  has_no_other = every row in rows {
    any key: Text {
      grand_sum(agreements, key, :promises) > 0 and is_row_for(row, agreements, key)
    }
  }

  has_no_repeat = every key: Text {
    every at, row in rows {
      not is_row_for(row, agreements, key)
        or every earlier in 0..at { not is_row_for(rows[earlier], agreements, key) }
    }
  }

  is_complete and has_no_other and has_no_repeat
}

pub fn report(agreements: [(Int, Agreement)]) -> Text {
  claim before unicode.format_table(table) {
    table.size > 0 and is_table_of(table[1..], agreements)
  }

  claim (last unicode.format_table returned text and text == result) or is_table_of([], agreements)

  body = rows(agreements)
  if body.is_empty() { return "No money or goods have been promised.\n" }

  heading: List<Text> = ["Unit", "Promised", "Received", "Still owed"]
  unicode.format_table([heading] + body, [:left, :right, :right, :right])
}

fn rows(agreements: [(Int, Agreement)]) -> List<List<Text>> {
  claim is_table_of(result, agreements)

  totals = add_up(debts_in_all(agreements))
  keys = totals.keys().sorted_by(key => unit_id(totals[key].unit))
  prove every key: Text { keys.has(key) == totals.has(key) }
  prove every i in 0..keys.size {
    every j in 0..i { keys[i] != keys[j] }
  }

  var body = List<List<Text>>()
  for at, key in keys {
    invariant body.size == at
    invariant every done, row in body { is_row_for(row, agreements, keys[done]) }

    body.push(row_for(totals[key]))
  }

  body
}

fn row_for(total: Total) -> List<Text> {
  claim result.size == (if total.disputes > 0 { 5 } else { 4 })
    and result[0] == total.unit
    and result[1].bytes == written_amount(total.owed)
    and result[2].bytes == written_amount(total.received)
    and result[3].bytes == written_amount(total.outstanding)

  var row: List<Text> = [
    total.unit,
    hundredths_text(total.owed),
    hundredths_text(total.received),
    hundredths_text(total.outstanding),
  ]
  if total.disputes > 0 {
    row.push("{total.disputes.with_noun("promise", "promises")} DISPUTED")
  }

  row
}

spec fn debt_sum(debts: [Debt], key: Str, column: Column) -> Int {
  debts.sum(debt => if debt.match_key != key {
    0
  } else {
    match column {
      :promises => 1
      :owed => debt.owed
      :received => debt.received
      :outstanding => debt.outstanding
      :disputes => if debt.is_disputed { 1 } else { 0 }
    }
  })
}

proof fn joined_debts(a: [Debt], b: [Debt]) {
  claim every key: Text {
    every column: Column {
      debt_sum(a + b, key, column) == debt_sum(a, key, column) + debt_sum(b, key, column)
    }
  }
}

fn debts_in_all(agreements: [(Int, Agreement)]) -> List<Debt> {
  claim every key: Text {
    every column: Column {
      debt_sum(result, key, column) == grand_sum(agreements, key, column)
    }
  }

  var debts = List<Debt>()
  for (_, agreement) in agreements { debts.append(debts_in(agreement)) }
  debts
}

// What's outstanding is worked out for each promise, so that one person's surplus can't hide
// another's debt.
fn debts_in(agreement: Agreement) -> List<Debt> {
  claim every key: Text {
    every column: Column {
      debt_sum(result, key, column) == agreement_sum(agreement, key, column)
    }
  }

  var debts = List<Debt>()
  for _, promise in agreement.promises {
    invariant every key: Text {
      every column: Column {
        debt_sum(debts, key, column) + promises_sum(_rest.entry_list(), key, column)
          == agreement_sum(agreement, key, column)
      }
    }

    more = debts_of(promise)
    proof joined_debts(debts, more)
    debts.append(more)
  }

  debts
}

fn debts_of(promise: Promise) -> List<Debt> {
  claim every key: Text {
    every column: Column {
      debt_sum(result, key, column) == promise_sum(promise, key, column)
    }
  }

  var debts = List<Debt>()
  for at, part in promise.parts {
    invariant every key: Text {
      every column: Column {
        debt_sum(debts, key, column) == parts_sum(promise.parts[..at], promise.to, key, column)
      }
    }

    unit = part.unit else continue
    add_debt(edit debts, Debt {
      match_key: unit_match_key(unit),
      unit,
      owed: part.owed.units,
      received: part.evidence.confirmed(promise.to).units,
      outstanding: part.outstanding(promise.to).units,
      is_disputed: part.evidence.is_disputed,
    })
  }

  debts
}

// Keeps one promise to one debt in each unit.
fn add_debt(edit debts: List<Debt>, take new: Debt) {
  proved require every key: Text { debt_sum(debts, key, :promises) <= 1 }
  claim every key: Text {
    every column: Column {
      debt_sum(debts, key, column)
        == for_one_promise(debt_sum(old debts, key, column) + debt_sum([new], key, column), column)
    }
  }

  at = debts.find_where(debt => debt.match_key == new.match_key) else {
    debts.push(new)
    return
  }

  edit debt = debts[at]
  debt.owed += new.owed
  debt.received += new.received
  debt.outstanding += new.outstanding
  if new.is_disputed { debt.is_disputed = true }
}

spec fn is_total_of(total: Total, debts: [Debt], key: Str) -> Bool {
  total.owed == debt_sum(debts, key, :owed)
    and total.received == debt_sum(debts, key, :received)
    and total.outstanding == debt_sum(debts, key, :outstanding)
    and total.disputes == debt_sum(debts, key, :disputes)
}

fn add_up(debts: [Debt]) -> Map<Text, Total> {
  // Each unit has a total, which counts all that's in that unit and nothing else.
  claim every debt in debts { result.has(debt.match_key) }
  claim every key, total in result { is_total_of(total, debts, key) }
  claim every key, total in result { has_match_key(total.unit, key) }
  claim every key: Text { result.has(key) == (debt_sum(debts, key, :promises) > 0) }

  var totals = Map<Text, Total>()
  for at, debt in debts {
    invariant every earlier in debts[..at] { totals.has(earlier.match_key) }
    invariant every key: Text {
      is_total_of(totals.get(key) else Total { unit: "" }, debts[..at], key)
    }

    edit total = totals.get_or_insert(debt.match_key, Total { unit: debt.unit })
    total.owed += debt.owed
    total.received += debt.received
    total.outstanding += debt.outstanding
    if debt.is_disputed { total.disputes += 1 }
  }

  totals
}
