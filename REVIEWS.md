# Reviews

## 2027-01-09, at c4a4992
One small bug was found. Nothing that was tried lost an entry, panicked, or showed anyone as late
while a condition was unmet.

**Tried,** on the built program:
- Odd amounts, units, names and dates, up to the largest amount and the ends of the calendar.
- A book that's empty, cut short, doubled, another program's, or reached through a link, and 60
  commands at once through two paths to one book.
- Plans, replacements, extensions, findings, strikes and next visits where they meet, by hand and in
  600 random runs of 60 commands. The runs checked exit codes, that a refusal leaves the book alone,
  and rules 1, 6, 13 and 14 of NOTES.md.
- 30,000 agreements (195 MB), 1,000 parties to one agreement, a chain of 3,000 promises, and a remark
  of 120 KB. No command took 2 seconds.

### Bug: units that differ only in spacing or a plural "s" can count as two (minor)
```sh
followup new Field --village Mabang --party Musa --party Fatu --party Sorie
followup promise 1 --by Musa --to Fatu --give '2 goats, female'
followup note 1.1 --from Fatu --so-far '1 goat, female'
followup promise 1 --by Sorie --to Fatu --give '1 goat, female'
followup totals
```
**Right answer:** the note is recorded, with "Received 1 of 2", and `totals` has one row, with 3
promised. NOTES.md says "Units that differ only in capitals, spacing or a plural "s" are the same unit."

**What it did:** the note is refused with exit 1: "that promise is counted in goats, female, and it
hasn't been agreed that goat, female will do instead". `totals` has two rows, of 1 and 2.

The same happens with '6 bags of 50kg rice' and '6 bags of 50 kg rice', which differ only in spacing.

### For the owner to decide
Each of these was seen, and could hurt a user. None is counted as a bug, since README.md or NOTES.md
describes it, or an owner could have wanted it.

1. **`revisit` doesn't keep a late or disputed party off the list,** though its ticket says that
   nobody is sent back before the date. This is the open question in NOTES.md. With Musa late since
   11-20, `revisit 1 Musa 2026-11-28` on 11-25 prints "Next visit to Musa: 2026-11-28" and no warning.
   On 11-26 he's listed with the same questions, and the list doesn't mention the 28th. Fatu, who is
   only waiting for him, is listed despite her own next visit too.
2. **A next visit can hide an overdue debt for years.** In that same case, mistype Fatu's date as
   2062-11-28, and let Musa say that he has paid. The promise is TO CONFIRM, and a year later `visits`
   still says "No visit needed" for every village. Only `status` and `history` show the date.
3. **A party can become late without being told that it's their turn.** Fatu has 14 days after Musa's
   rice, and her next visit is on 11-30. The rice is confirmed on 11-02. On her last day, 11-16, the
   list sends someone only to Musa. She's listed on 11-17, as LATE.
4. **Goods in words still become part of the unit.** '2 bags of rice and Le 500' is recorded as 2 of
   "bags of rice and Le 500", so the money is in no total. '2 and a half bags of rice' is 2 of "and a
   half bags of rice", and a note of '2 bags of rice' is then refused. Neither gets a warning.
5. **A move applies to one agreement.** After `move 1 Musa Yoni`, the list sends someone to Yoni for
   agreement 1, and to his old village for agreement 2.

Earlier tickets asked for these, or settled them, so they only need another look if they come up:
- Typing order changes a plan. Of 1,200 leones at 100 a month from 03-31, agreed on 03-10, Fatu had
  600 on 03-01. If that note is typed in after the plan, nothing is due until 09-30.
- A plan in a second unit ends the first plan. After 300 of those leones become 3 bags of rice, a plan
  of a bag a month makes the other 900 leones due on its first date, and LATE the day after.
- An extension can take time away. Fatu's 14 days run to 12-24, and `extend --until 2026-12-15` makes
  her LATE on 12-16. If her conditions are met on her very date, she's LATE the next day.
- After a finding on 11-02 ends a dispute, Fatu is DUE by 11-16. Her own note of 10-03, typed in on
  11-03, makes her LATE by 17 days, for days when she was told to wait.
- A maker who repeats "all delivered" just after a finding of less is TO CONFIRM, and not LATE.
- A party passes as the paralegal with any change to their name, such as `Musa.` or `Musa@Mabang`, or
  with a zero-width space in it, which doesn't show when it's printed.
- A disputed note that was dated ahead by a mistyped `--today` can't be struck until a finding has been
  recorded with that `--today` too.
- If the last entry is deleted from the book by hand, nothing notices, even if it was a late promise.
