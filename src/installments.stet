// When a plan has each amount of one unit paid.
//
// Like an account, an installment holds a running total. So it's paid once the confirmed total has
// reached its own, and the order of a list of them doesn't matter.
import time { Date }
import ./entries { Plan }
import ./quantity { Amount }
import ./words { refusal }

const max_installments = 1000

// `total` counts this installment and all those before it.
pub data Installment { on: Date, total: Amount }

// The last of them brings the total to just what's owed.
pub spec fn adds_up_to(installments: [Installment], owed: Amount) -> Bool {
  (every each in installments { each.total <= owed })
    and any each in installments { each.total == owed }
}

// By that day, more than this many hundredths have to be paid.
pub spec fn exceeds(installments: [Installment], hundredths: Int, day: Date) -> Bool {
  any each in installments { each.on <= day and each.total.units > hundredths }
}

// Each adds the plan's amount to what had been paid, until all that's owed is reached.
pub spec fn is_divided(
  installments: [Installment],
  plan: Plan,
  owed: Amount,
  paid: Amount,
) -> Bool {
  opaque
  installments.size <= 1000 and every at, each in installments {
    paid.units + at * plan.each.amount.units < owed.units
      and each.total.units == min(paid.units + (at + 1) * plan.each.amount.units, owed.units)
      and is_date_after(each.on, plan, at)
  }
}

spec fn is_date_after(on: Date, plan: Plan, intervals: Int) -> Bool {
  first = plan.first
  months = 12 * (on.year - first.year) + on.month - first.month
  is_same_day = on.day == min(first.day, time.days_in_month(on.year, on.month))
  match plan.interval {
    :week => time.days_between(first, on) == 7 * intervals
    :month => months == intervals and is_same_day
    :year => months == 12 * intervals and is_same_day
  }
}

// What had been paid when the plan was agreed isn't divided, and counts on the first date.
pub fn divide(plan: Plan, owed: Amount, paid: Amount) -> List<Installment> {
  claim if succeeds { is_divided(result, plan, owed, paid) }
  claim if succeeds and paid < owed { adds_up_to(result, owed) }

  var installments = List<Installment>(), total = paid
  while total < owed {
    invariant total == (installments.last()?.total else paid)

    if installments.size == max_installments {
      fail refusal("that would be more than {max_installments.with_commas()} installments")
    }

    on = date_after(plan, installments.size)
      else fail refusal("those installments would run past the end of the calendar")
    total += min(plan.each.amount, owed - total)
    installments.push(Installment { on, total })
  }

  installments
}

// Each date is counted from the first, or one short month would move all those after it.
fn date_after(plan: Plan, intervals: Size) -> Date? {
  claim if result is some(on) { is_date_after(on, plan, intervals) }

  match plan.interval {
    :week => plan.first.plus_days(7 * intervals)
    :month => plan.first.plus_months(intervals)
    :year => plan.first.plus_months(12 * intervals)
  }
}

// What the installments up to that day come to.
pub fn total_by(installments: [Installment], day: Date) -> Amount {
  claim every each in installments { each.on > day or each.total <= result }
  claim result == 0 or any each in installments { each.on <= day and each.total == result }

  installments.filter(each => each.on <= day).map(each => each.total).max() else 0
}

pub fn total_before(installments: [Installment], day: Date) -> Amount {
  claim every each in installments { each.on >= day or each.total <= result }
  claim result == 0 or any each in installments { each.on < day and each.total == result }

  installments.filter(each => each.on < day).map(each => each.total).max() else 0
}

// The date of the earliest installment that isn't fully paid.
pub fn first_unpaid(installments: [Installment], paid: Amount) -> Date? {
  claim every day: Date {
    exceeds(installments, paid.units, day) == (result is some(first) and first <= day)
  }

  installments.filter(each => each.total > paid).map(each => each.on).min()
}

// What was paid keeps its dates. Beyond that, each day's total is smaller by the amount.
pub spec fn is_taken_off(
  was: [Installment],
  now: [Installment],
  amount: Amount,
  paid: Amount,
) -> Bool {
  opaque
  every total: Int {
    every day: Date {
      exceeds(now, total, day)
        == exceeds(was, if total < paid.units { total } else { total + amount.units }, day)
    }
  }
}

// From that date on, each day's total is larger by the amount.
pub spec fn is_put_on(was: [Installment], now: [Installment], amount: Amount, on: Date) -> Bool {
  opaque
  every total: Int {
    every day: Date {
      exceeds(now, total, day)
        == if day < on {
          exceeds(was, total, day)
        } else {
          total < amount.units or exceeds(was, total - amount.units, day)
        }
    }
  }
}

// Takes an amount off the earliest installments that aren't fully paid.
pub fn take_off(edit installments: List<Installment>, amount: Amount, paid: Amount) {
  claim is_taken_off(old installments, installments, amount, paid)
  claim every owed: Amount {
    if adds_up_to(old installments, owed) and paid.units + amount.units <= owed.units {
      adds_up_to(installments, owed - amount)
    }
  }

  for edit each in installments {
    if each.total > paid { each.total -= min(amount, each.total - paid) }
  }
}

// Adds an installment of that amount.
pub fn put_on(edit installments: List<Installment>, amount: Amount, on: Date) {
  claim is_put_on(old installments, installments, amount, on)
  claim if (old installments).is_empty() { adds_up_to(installments, amount) }
  claim every owed: Amount {
    if owed >= amount and adds_up_to(old installments, owed - amount) {
      adds_up_to(installments, owed)
    }
  }

  installments.push(Installment { on, total: total_by(installments, on) })
  for edit each in installments {
    if each.on >= on { each.total += amount }
  }
}
