# Notes

## Rules that must always hold
1. Nobody is shown as late while a condition of their promise is unmet.
2. Nobody is shown as late before their time is up: on or before a date that was agreed, including an
   extension, within the 14 days that they get if their conditions were met after their date, or on a
   plan while they've paid every installment whose deadline has passed.
3. Conflicting accounts stay marked as disputed until a paralegal resolves them.
4. Nobody's promise is kept, or starts anyone's turn, just because its maker says so.
5. Quantities are totaled in their own units, and goods replace money only by a recorded agreement
   of both sides. A plan needs both sides too, and never changes how much is owed in any unit.
6. Whatever next visits are set, the visit list has everyone in a dispute, both sides of a promise
   that's late or has an overdue installment that nobody says was paid, and the receiver of a promise
   that's overdue and unconfirmed.
7. Setting a party's next visit changes no standing, deadline or total. It never takes another party
   off the visit list, or the same person for another agreement.
8. Nothing that was recorded is lost.
9. A finding that only bears out what was confirmed and undisputed moves no deadline.
10. No new finding or strike is recorded in the name of a party to that agreement.
11. No new plan takes the place of one that was agreed later.
12. Every older book opens, with the same standings and deadlines.

## Other rules
**Accounts and findings**
- A delivery counts on the word of the person who was to receive it. An event, such as the harvest,
  counts towards a promise on the word of the person who made that promise. A paralegal's finding
  counts for both. So if Sorie's promise to Musa is the condition of Fatu's promise to Musa, Musa's
  word alone starts her turn.
- If any party says that all was delivered, the promise is TO CONFIRM, and not LATE, until its
  receiver answers, even just after a finding of less.
- Accounts conflict if a total falls (or "done" goes back to "not yet"), even in one person's own
  accounts, or if two parties give different totals on one day. A larger total on a later day is only
  unconfirmed. So is a larger one on the same day, if it follows a finding or comes from someone who
  had given the smaller one too.
- A finding replaces the earlier accounts in its unit, and can't be dated before them. It may be
  made with no dispute, as when a party is away. Then any total up to the finding's that already
  counted keeps its date, which for an event is each maker's own. What it's the first to confirm
  counts from the finding's date, and so does all of a finding that ends a dispute in its unit.
- The date of a finding that ended a dispute isn't final. If the conflicting account is struck out
  afterwards, there was never a dispute, so the older date counts again. So does a receiver's note
  that's typed in after the finding and dated before it. Either can make the next party LATE for days
  when they were told to wait.

**Promises and deadlines**
- Promises and events have their agreement's date, whenever they're typed in. A condition is an
  earlier event, or the whole of an earlier promise, in the same agreement.
- An agreement can't be abandoned, or a promise forgiven. It's followed up until it's kept.
- With both `--due` and `--within`, the later deadline holds. With neither, a promise is never late
  until an extension or a plan gives it a date.
- An extension needs both sides, and has to go past the promise's date, whose place it takes. One to
  a day that `--within` already allows is recorded, and doesn't move the deadline.
- A date on or after the day when a promise's conditions are met holds, even if it's an extension that
  leaves fewer than the 14 days that its maker had.

**Amounts and replacements**
- An amount has at most two decimal places, and is never rounded. Commas may only mark thousands.
- A note that counts goods in a unit that isn't owed is refused. Its words can go in `--text`.
- Any unit may replace any other, up to what's still owed, and not while that unit is disputed. A
  promise never counts as kept before the date of its latest replacement.
- Receiving more than was promised doesn't reduce any other debt.
- While something is disputed, "received" in the totals is the receiver's or paralegal's last word.
- Goods are refused as two kinds if their unit has a digit after "and", "or", "plus", "&", "+" or a
  comma and a space. Only a new promise and what a replacement adds are checked, so other entries may
  use such a unit from an older book.

**Spellings**
- A unit's word may have a plural "s", unless it has only one or two letters, so "Rs" isn't "R". To
  allow for "es", an "e" after "x", "ch", "sh", "ss" or "o" is ignored wherever it is, and "ss" counts
  as "s". The limit of this is that a few different words, such as "pots" and "poets", are one unit.
- An older book may have two parties to an agreement, or two units of a promise, whose spellings
  match. Each is reached by its own spelling, and a third, which could be either, is refused. `totals`
  adds such units into one row, where their promise counts as at most one dispute.
- A report spells a village, or a unit in the totals or of a promise, as it first comes in the book.
  The history, and the "Plan" and "Agreed on" lines, have what was typed.

**Plans**
- A plan divides what's owed in its unit, less what earlier entries show as confirmed on or before the
  plan's own date. That goes by the dates that a finding keeps. A note that's typed in after the plan
  pays installments, whatever its date, but striking out an earlier one divides the plan afresh.
  Everything else in the promise, in any unit, is an installment on the first date.
- Each of a plan's dates is counted from the first, and a month without that day uses its last. The
  last installment may be smaller.
- A plan acts as an extension to its first date, which may also equal the promise's date. Each
  installment is due on its own date or the promise's deadline, whichever is later.
- To start a plan before the promise's date, the promise has to be struck, with its notes, and
  recorded again. A plan that another has replaced still counts as an extension, so to start sooner
  than it did, strike it out.
- Of two plans with the same `--on` date, the one that was typed in last holds. A plan that's struck
  out doesn't keep an older one from being recorded.
- A promise on a plan is TO CONFIRM instead of LATE if, in each overdue unit, an account since that
  unit's last finding covers all that's overdue. Then only its receiver is visited, even if the next
  installment is near.
- On a plan, a replacement takes the place of the earliest amounts in its unit that are unpaid when
  it's typed in, whatever its own date. What it adds is one installment, with the date of the first
  that it replaces, even in part.
- A plan is refused for an act, for a promise that's disputed in any unit, for installments of zero,
  for a first date before its own, and if it has more than 1,000 installments or runs past the year
  9999. It's also refused if nothing is still owed in its unit when it's typed in, even if it's dated
  before the last payment.

**Visits**
- Both sides are visited about a due promise if it has no deadline, the deadline is within `--ahead`
  days (7), or its maker hasn't been heard on it since its conditions were met. On the day when
  they were met, that goes by the order of the entries. A receiver is also visited to confirm what
  someone else has reported.
- The sides of a waiting promise are asked about its event from the expected date, or once anyone
  reports it. Every party is asked about a disputed event.
- Both sides are asked about a disputed promise, and so is any other party who has given an account
  in the disputed unit since its last finding.
- A next visit puts off questions whether they arose before or after its date was set. On a plan, a
  question to confirm waits until the deadline of the earliest installment that isn't confirmed.
- Striking out a next visit brings back the one before. A next visit is refused for a date before
  today, and doesn't count as hearing from that party.
- Villages with the most questions to late makers and about disputes come first.

**The book**
- Nothing can be dated after today, which is the date that `--today` gives, if it's used, even if
  that's after the machine's date. If an account that was dated ahead in that way is disputed, it
  can't be struck, and `resolve` needs that `--today` too.
- `--today` changes only the date. Everything that's recorded still counts, even from a later day.
- A struck entry stays in the history. An entry can't be struck if a later one depends on it, or if
  it's an account or a finding about something that's disputed. Once a dispute is resolved, its
  accounts can be struck, and then the finding too.
- Only `new` creates a book. A damaged book is reported, and never written over. If it can be read
  but one agreement breaks a rule, each command that reads that agreement reports it, and a change to
  another agreement saves that one as it was.
- The book isn't protected from edits by hand. One that deletes an entry, or adds a strike to end a
  dispute, isn't noticed. One that breaks a rule stops `visits` for every village until it's undone.
