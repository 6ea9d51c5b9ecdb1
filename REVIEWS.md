# Reviews

## 2027-01-09, at c4a4992
One small bug was found. Nothing that was tried lost an entry, panicked, or showed anyone as late
while a condition was unmet.

**Tried,** on the built program:
- Odd amounts, units, names and dates, up to the largest amount and the ends of the calendar.
- A book that's empty, cut short, doubled, another program's, or reached through a link, and 60
  commands at once through two paths to one book.
- Plans, replacements, extensions, findings, strikes and next visits where they meet, by hand and in
  600 random runs of 60 commands. The runs checked exit codes, that a refusal leaves the book alone,
  and rules 1, 6, 13 and 14 of NOTES.md.
- 30,000 agreements (195 MB), 1,000 parties to one agreement, a chain of 3,000 promises, and a remark
  of 120 KB. No command took 2 seconds.

### Bug: units that differ only in spacing or a plural "s" can count as two (minor)
```sh
followup new Field --village Mabang --party Musa --party Fatu --party Sorie
followup promise 1 --by Musa --to Fatu --give '2 goats, female'
followup note 1.1 --from Fatu --so-far '1 goat, female'
followup promise 1 --by Sorie --to Fatu --give '1 goat, female'
followup totals
```
**Right answer:** the note is recorded, with "Received 1 of 2", and `totals` has one row, with 3
promised. NOTES.md says "Units that differ only in capitals, spacing or a plural "s" are the same unit."

**What it did:** the note is refused with exit 1: "that promise is counted in goats, female, and it
hasn't been agreed that goat, female will do instead". `totals` has two rows, of 1 and 2.

The same happens with '6 bags of 50kg rice' and '6 bags of 50 kg rice', which differ only in spacing.

### For the owner to decide
Each of these was seen, and could hurt a user. None is counted as a bug, since README.md or NOTES.md
describes it, or an owner could have wanted it.

1. **`revisit` doesn't keep a late or disputed party off the list,** though its ticket says that
   nobody is sent back before the date. This is the open question in NOTES.md. With Musa late since
   11-20, `revisit 1 Musa 2026-11-28` on 11-25 prints "Next visit to Musa: 2026-11-28" and no warning.
   On 11-26 he's listed with the same questions, and the list doesn't mention the 28th. Fatu, who is
   only waiting for him, is listed despite her own next visit too.
2. **A next visit can hide an overdue debt for years.** In that same case, mistype Fatu's date as
   2062-11-28, and let Musa say that he has paid. The promise is TO CONFIRM, and a year later `visits`
   still says "No visit needed" for every village. Only `status` and `history` show the date.
3. **A party can become late without being told that it's their turn.** Fatu has 14 days after Musa's
   rice, and her next visit is on 11-30. The rice is confirmed on 11-02. On her last day, 11-16, the
   list sends someone only to Musa. She's listed on 11-17, as LATE.
4. **Goods in words still become part of the unit.** '2 bags of rice and Le 500' is recorded as 2 of
   "bags of rice and Le 500", so the money is in no total. '2 and a half bags of rice' is 2 of "and a
   half bags of rice", and a note of '2 bags of rice' is then refused. Neither gets a warning.
5. **A move applies to one agreement.** After `move 1 Musa Yoni`, the list sends someone to Yoni for
   agreement 1, and to his old village for agreement 2.

Earlier tickets asked for these, or settled them, so they only need another look if they come up:
- Typing order changes a plan. Of 1,200 leones at 100 a month from 03-31, agreed on 03-10, Fatu had
  600 on 03-01. If that note is typed in after the plan, nothing is due until 09-30.
- A plan in a second unit ends the first plan. After 300 of those leones become 3 bags of rice, a plan
  of a bag a month makes the other 900 leones due on its first date, and LATE the day after.
- An extension can take time away. Fatu's 14 days run to 12-24, and `extend --until 2026-12-15` makes
  her LATE on 12-16. If her conditions are met on her very date, she's LATE the next day.
- After a finding on 11-02 ends a dispute, Fatu is DUE by 11-16. Her own note of 10-03, typed in on
  11-03, makes her LATE by 17 days, for days when she was told to wait.
- A maker who repeats "all delivered" just after a finding of less is TO CONFIRM, and not LATE.
- A party passes as the paralegal with any change to their name, such as `Musa.` or `Musa@Mabang`, or
  with a zero-width space in it, which doesn't show when it's printed.
- A disputed note that was dated ahead by a mistyped `--today` can't be struck until a finding has been
  recorded with that `--today` too.
- If the last entry is deleted from the book by hand, nothing notices, even if it was a late promise.

## 2027-01-09, a second look, at 4332128
One small bug was found, which is like the one above but in names. The program hasn't changed since
that review, so its bug is still there. Nothing that was tried lost an entry or panicked.

**Tried,** on the built program, where the first review didn't look:
- 2,000 random debts of 25 commands each, against a new model written from the tickets. They mix
  plans, replacements in three units, extensions, findings and late conditions, with no disputes or
  backdating. Every refusal, standing, deadline, and "Overdue" or "Next" amount agreed.
- In those runs, about 7,000 entries struck out at once, which always restored `status`, `visits` and
  `totals`. `visits --village` printed nothing but what the full list has.
- 300 books written by three earlier versions. They read as before, but for what the ticket on fair
  deadlines changed. Those versions refuse a book with a next visit, and leave it alone.
- 200 saves sent a signal at a random moment, a save that runs out of room, and full or closed output.
  Books from a pipe, in UTF-16, with Windows line ends, or with repeated or unknown fields.
- 1,500 sets of names, units and remarks in odd Unicode, saved and read back. Text that looks like an
  option, eight time zone settings, and README.md's examples.
- One agreement with 20,000 notes. No command took a second.

### Bug: names that differ only in spacing can count as two (minor)
```sh
followup new Field --village 'Mile 91' --party 'Abu Bakarr' --party Fatu@Rokel --on 2026-10-05
followup promise 1 --by 'Abu Bakarr' --to Fatu --give '6 bags of rice' --due 2026-11-01
followup new Fence --village Mile91 --party Sorie --party Isatu
followup visits --village Mile91
followup note 1.1 --from Abubakarr --text 'He was away'
followup resolve 1.1 --so-far '6 bags of rice' --paralegal Abubakarr --why 'I paid'
```
**Right answer:** the list has Abu Bakarr, who is LATE. The note is recorded, and the finding is
refused, since it's in a party's name. NOTES.md says "Names are matched without regard to capitals or
spacing", and both spellings of each name are ordinary ones.

**What it did:** the list says only "No visit needed: Mile91", with no warning. The full list has him
under "Mile 91", and ends with that same line. The note is refused: "Abubakarr isn't a party to this
agreement". The finding is recorded, and makes his own promise KEPT.

If "spacing" was only meant to cover extra spaces, then it's NOTES.md that's wrong, here and for units.

### For the owner to decide
Each of these was seen, and could hurt a user. None is counted as a bug, since a ticket or NOTES.md
describes it, or an owner could have wanted it.

1. **Goods can be LATE on the day that they're agreed.** Musa pays 100 leones a month, and is 50 short
   on 03-31. On 04-10 both agree on 3 goats for the remaining 950. He's at once "LATE by 10 days", with
   "Overdue: 3 of 3 goats", though 900 of those leones weren't yet due. The ticket on plans asks for this.
2. **A late party can restart their own time.** Fatu is LATE by 18 days after confirming Musa's six
   bags. She then says five, and a paralegal counts six that same day. She's DUE, with 14 new days.
   This follows from the ticket on fair deadlines, though nobody had told her to wait until that day.
3. **An older plan that's typed in last overrides a newer one.** 50 leones a month was agreed on 01-20,
   and Musa is paid up. Then the plan that it replaced, of 300 a month, is typed in with
   `--on 2026-01-10`. He's LATE, with 250 overdue, and there's no warning about the later plan.
4. **Paying the money after a replacement counts for nothing.** After 3 goats replace 1,200 leones,
   Fatu confirms all 1,200 leones. Musa is LATE, with "Received 1,200 of 0 leones" and "Received 0 of 3
   goats". The visit list doesn't show the replacement, so it doesn't say why goats are owed.
5. **The list asks "When?" about an event, and it's unclear where the answer goes.** The help calls
   `--on` the day of the visit. If Fatu's answer on 12-05 is typed in as `--on 2026-11-01`, she goes
   from WAITING straight to "LATE by 20 days".
6. **An agreement's own details can't be corrected,** such as a misspelled party or its date. If `--on`
   is forgotten, an older `--due` is refused. It has to be recorded again, and the first one stays.
7. **`history` loses the first village.** After `move 2 Sorie Yoni`, it says "Made on 2026-10-05 by
   Sorie of Yoni" and "Sorie is now in Yoni". Where he lived then is only in the file.
8. **A repeated `replace` counts twice.** Typing '400 leones' `--with '1 goat'` again on the same day
   takes off 800 leones. Both lines are printed, with no warning.
9. **Some ordinary spellings make another unit.** A note of '1 box of nails' on '3 boxes of nails' is
   refused, and so is '500,000 leones' on '1.5 million leones'. `totals` gives each its own row.
10. **A third party's notes can stop a dispute from being marked.** On one day, Fatu's 4 bags and then
    Musa's 5 are DISPUTED. If Sorie says 4 and then 5 in between, Musa's 5 is only "Not confirmed".
    That may be fair, as news of another delivery, but it isn't one of the exceptions in NOTES.md.
