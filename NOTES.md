# Notes

## Open questions about the spec
- **May two different words be one unit, if they differ only by an "e" after "x", "ch", "sh", "ss" or
  "o", or by a doubled "s"?** They are, as with "pots" and "poets". Without a dictionary, that's what
  it takes for "shoes" to match "shoe", "mangoes" to match "mango", and "shoelace" to match "shoe
  lace". No two kinds of real goods are known to be joined by it.

## Rules that must always hold
1. Nobody is shown as late while a condition of their promise is unmet.
2. Nobody is shown as late on or before a date that was agreed, including an extension, or within
   the 14 days that they get if their conditions were met after their date.
3. Conflicting accounts stay marked as disputed until a paralegal resolves them.
4. Nobody's promise is kept, or starts anyone's turn, just because its maker says so. Its receiver's
   word is enough for both, so with three parties that word can start someone else's turn.
5. Quantities are totaled in their own units, and goods replace money only by a recorded agreement
   of both sides.
6. Nobody who is late or in a dispute is left off the visit list. A next visit never puts off what's
   late or disputed, for either side.
7. Nothing that was recorded is lost.
8. A finding that only bears out what was confirmed and undisputed moves no deadline.
9. No new finding or strike is recorded in the name of a party to that agreement. One that's already
   in a book still counts as a paralegal's.
10. Nobody on a plan is late while they've paid every installment whose deadline has passed.
11. Both sides of a promise with an overdue installment that nobody says was paid are on the visit
    list.
12. A plan needs both sides, and never changes how much is owed in any unit.
13. Setting the next visit changes no promise's standing or deadline, and no total.
14. Setting the next visit never takes another party off the visit list, or the same person for
    another agreement.
15. No next visit keeps the receiver of an overdue, unconfirmed promise off the visit list.
16. No new plan takes the place of one that was agreed later.
17. Every book that opened before still opens, with the same standings and deadlines.

## Other rules
- A delivery counts on the word of the person who was to receive it. An event, such as the harvest,
  counts towards a promise on the word of the person who made that promise. A paralegal's finding
  counts for both. So if Sorie's promise to Musa is the condition of Fatu's promise to Musa, Musa's
  word alone starts her turn.
- If any party says that all was delivered, the promise is TO CONFIRM, and not LATE, until its
  receiver answers, even just after a finding of less.
- An agreement can't be abandoned, or a promise forgiven. It's followed up until it's kept.
- An amount has at most two decimal places, and is never rounded. Commas may only mark thousands.
- In a unit, a word of one or two letters has no plural "s", so "Rs" isn't "R". An "e" after "x",
  "ch", "sh", "ss" or "o" is ignored wherever it is, and "ss" counts as "s".
- Two units of one promise that were told apart before spaces and "es" were ignored stay two there.
  Each is reached by its own spelling, and a third spelling, which could be either, is refused.
  `totals` adds them into one row.
- A report spells a village, or a unit in the totals or of a promise, as it first comes in the book.
  The history, and the "Plan" and "Agreed on" lines, have what was typed. Villages and units are
  sorted with their spaces.
- Two kinds of goods that are already in a book as one unit still count as that unit. Notes, findings,
  plans and the amount that a replacement removes may use it, but no new promise or replacement may
  add it.
- The names of people and villages are matched without regard to capitals or spaces. Two parties
  whose names differ only by a space stay two if they're already in a book. Each is reached by their
  own spelling, and a third spelling, which could be either, is refused.
- Nothing can be dated after today, which is the date that `--today` gives, if it's used, even if
  that's after the machine's date. If an account that was dated ahead in that way is disputed, it
  can't be struck, and `resolve` needs that `--today` too.
- Accounts conflict if a total falls (or "done" goes back to "not yet"), even in one person's own
  accounts, or if two parties give different totals on one day. A larger total on a later day is only
  unconfirmed. So is a larger one on the same day, if it follows a finding or comes from someone who
  had given the smaller one too.
- A finding replaces the earlier accounts in its unit, and can't be dated before them. It may be
  made with no dispute, as when a party is away. Then any total up to the finding's that already
  counted keeps its date, which for an event is each maker's own. What it's the first to confirm
  counts from the finding's date, and so does all of a finding that ends a dispute in its unit.
- The date of a finding that ended a dispute isn't final. If the conflicting account is struck out
  afterwards, there was never a dispute, so the older date counts again. So does a receiver's note
  that's typed in after the finding and dated before it. Either can make the next party LATE for days
  when they were told to wait.
- While something is disputed, "received" in the totals is the receiver's or paralegal's last word.
- Promises and events have their agreement's date, whenever they're typed in. A condition is an
  earlier event, or the whole of an earlier promise, in the same agreement.
- With both `--due` and `--within`, the later deadline holds. With neither, a promise is never late
  until an extension or a plan gives it a date. An extension to a day that `--within` already allows is
  recorded, and doesn't move the deadline.
- If a promise has a date and no `--within`, and its conditions are met after that date, its deadline
  is 14 days after they're met. Its date is the latest extension, if there is one. A date on or after
  the day when they're met holds, even if it's an extension that leaves fewer than 14 days.
- A note that counts goods in a unit that isn't owed is refused. Its words can go in `--text`.
- Any unit may replace any other, up to what's still owed, and not while that unit is disputed.
- Receiving more than was promised doesn't reduce any other debt.
- A plan divides what's owed in its unit, less what earlier entries show as confirmed on or before the
  plan's own date. That goes by the dates that a finding keeps. A note that's typed in after the plan
  pays installments, whatever its date, but striking out an earlier one divides the plan afresh.
  Everything else in the promise, in any unit, is an installment on the first date.
- A plan can't start before the promise's date, even if both sides agree. For that, the promise has
  to be struck, with its notes, and recorded again with an earlier date or none.
- Each of a plan's dates is counted from the first, and a month without that day uses its last. The
  last installment may be smaller.
- A plan acts as an extension to its first date, which may also equal the promise's date. Each
  installment is due on its own date or the promise's deadline, whichever is later.
- A promise on a plan is TO CONFIRM instead of LATE if, in each overdue unit, an account since that
  unit's last finding covers all that's overdue. Then only its receiver is visited, even if the next
  installment is near. A promise that waits for it waits for all of it.
- On a plan, a replacement takes the place of the earliest amounts in its unit that are unpaid when
  it's typed in, whatever its own date. What it adds is one installment, with the date of the first
  that it replaces, even in part.
- A new plan is refused if its promise has one with a later `--on` date that isn't struck out. The
  plan that was typed in last takes the place of any other, even in a book where it's the older one.
  An earlier one still counts as an extension, so to start sooner than it did, strike it out.
- A plan is refused for an act, for a promise that's disputed in any unit, for installments of zero,
  for a first date before its own, and if it has more than 1,000 installments or runs past the year
  9999. It's also refused if nothing is still owed in its unit when it's typed in, even if it's dated
  before the last payment.
- Both sides are visited about a due promise if it has no deadline, the deadline is within `--ahead`
  days (7), or its maker hasn't been heard on it since its conditions were met. On the day when
  they were met, that goes by the order of the entries. A receiver is also visited to confirm what
  someone else has reported.
- The sides of a waiting promise are asked about its event from the expected date, or once anyone
  reports it. Every party is asked about a disputed event.
- Both sides are asked about a disputed promise, and so is any other party who has given an account
  in the disputed unit since its last finding.
- Before the date of a party's next visit, their questions about that agreement wait, except for
  these, whether they arose before or after the date was set:
  - Both sides are asked about a late promise, and everyone in a dispute about that.
  - The receiver is asked about a TO CONFIRM promise whose conditions are met and whose deadline has
    passed. On a plan, that's the deadline of the earliest installment that isn't confirmed as paid.
  - The maker is asked about a DUE promise with conditions, if they haven't been heard on it since
    those were met, and its deadline is on or before that visit.
- The next visit that was typed in last for a party holds, and striking it out brings back the one
  before. It's refused for a date before today, and doesn't count as hearing from that party.
- Villages with the most questions to late makers and about disputes come first.
- A struck entry stays in the history. An entry can't be struck if a later one depends on it, or if
  it's an account or a finding about something that's disputed. Once a dispute is resolved, its
  accounts can be struck, and then the finding too.
- `--today` changes only the date. Everything that's recorded still counts, even from a later day.
- Only `new` creates a book. A damaged book is reported, and never written over. If it can be read
  but one agreement breaks a rule, each command that reads that agreement reports it, and a change to
  another agreement saves that one as it was.
- The book isn't protected from edits by hand. One that deletes an entry, or adds a strike to end a
  dispute, isn't noticed. One that breaks a rule stops `visits` for every village until it's undone.
