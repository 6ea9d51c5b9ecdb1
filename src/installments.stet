// When a plan has each amount of one unit paid.
//
// Like an account, an installment holds a running total. So it's paid once the confirmed total has
// reached its own, and the order of a list of them doesn't matter.
import time { Date }
import ./entries { Plan }
import ./quantity { Amount }
import ./words { refusal }

const max_installments = 1000

// `total` counts this installment and all those before it.
pub data Installment { on: Date, total: Amount }

// What had been paid when the plan was agreed isn't divided, and counts on the first date.
pub fn divide(plan: Plan, owed: Amount, paid: Amount) -> List<Installment> {
  var installments = List<Installment>(), total = paid
  while total < owed {
    if installments.size == max_installments {
      fail refusal("that would be more than {max_installments.with_commas()} installments")
    }

    on = date_after(plan, installments.size)
      else fail refusal("those installments would run past the end of the calendar")
    total += min(plan.each.amount, owed - total)
    installments.push(Installment { on, total })
  }

  installments
}

// Each date is counted from the first, or one short month would move all those after it.
fn date_after(plan: Plan, intervals: Size) -> Date? {
  match plan.interval {
    :week => plan.first.plus_days(7 * intervals)
    :month => plan.first.plus_months(intervals)
    :year => plan.first.plus_months(12 * intervals)
  }
}

// What the installments up to that day come to.
pub fn total_by(installments: [Installment], day: Date) -> Amount {
  installments.filter(each => each.on <= day).map(each => each.total).max() else 0
}

pub fn total_before(installments: [Installment], day: Date) -> Amount {
  installments.filter(each => each.on < day).map(each => each.total).max() else 0
}

// The date of the earliest installment that isn't fully paid.
pub fn first_unpaid(installments: [Installment], paid: Amount) -> Date? {
  installments.filter(each => each.total > paid).map(each => each.on).min()
}

// Takes an amount off the earliest installments that aren't fully paid.
pub fn take_off(edit installments: List<Installment>, amount: Amount, paid: Amount) {
  for edit each in installments {
    if each.total > paid { each.total -= min(amount, each.total - paid) }
  }
}

// Adds an installment of that amount.
pub fn put_on(edit installments: List<Installment>, amount: Amount, on: Date) {
  installments.push(Installment { on, total: total_by(installments, on) })
  for edit each in installments {
    if each.on >= on { each.total += amount }
  }
}
