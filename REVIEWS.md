# Reviews

## 2027-01-09, at 1b31477

I ran the built server over HTTP, with its clock moved by hand. I tried:
- Odd positions, names, dates, phone numbers and cursors, and a line's 29th and 30th days.
- Strangers and colleagues, repeated keys, and twelve callers racing to claim, correct, report and pay.
- Kills and restarts, files cut short, and replacing the office's account.
- 1,000 spots with 372,000 pitches, and batches of 10,000 results on those.
- Seasons of up to 160 days in which a promoter always takes the board's first spot.

I found two bugs, both in the ranking, and none in placement, pay or privacy.

### Bugs

Both begin afresh on 2027-03-01, with two spots in one area: Market at 6.5, 3.35 and Stop at 6.52,
3.35. Each day for 120 days, Ada claims the first spot on her morning board at 07:00, and reports at
12:30. Stop always brings 10 sign-ups. After 31 days, the office posts every other line of a report as
in use, and the rest as lapsed.

**1. The board keeps sending promoters to a market on the days that it doesn't meet.**
- Input: Market has `market_days` of `[{"every_days":4,"from":"2027-03-01"}]`. It brings 80 sign-ups on
  those days. On any other it brings none, and Ada sends an empty report.
- Right answer: after a few empty reports, Stop leads on the days with no market. SPEC.md says that
  the board sends promoters to the spots likeliest to bring lasting customers, and accounts for market
  days. README.md invites traditional markets, which can be empty between meetings.
- What it did: Market led on 59 of the 90 days with no market, and as often in the last month as in
  the first. On 2027-06-28, after 58 such shifts that all brought nobody, it had `is_market_day` false
  and `expected_customers` 6.18, to Stop's 4.53. Once its trials are over, those shifts pay Ada nothing.
  On the market day before that, it was rated 26.85, though it always brings 40 lasting customers.
- It needn't be empty. With 60 sign-ups on market days and 2 on others, it led on 30 of those 90 days,
  and showed a `market_boost` of 5. With 40 and 10, and 15 at Stop, it wrongly led just once.

**2. A spot that has worn out and doesn't come back keeps leading the board.**
- Input: Market has no market days. Its first shift brings 40 sign-ups, and each later one nine tenths
  as many, however long it has rested: 40 × 0.9ⁿ, rounded down, after n shifts.
- Right answer: once Market has been bringing fewer than Stop for a while, Stop leads, perhaps with a
  rare look to see whether Market has recovered. SPEC.md says that the board allows for places that
  wear out.
- What it did: from 2027-03-18 Market brought fewer than Stop, and still led on 43 more days. The last
  21 of those brought nobody. On 2027-06-25, after 20 empty reports in a row, it had
  `expected_customers` 4.83 and `worth` 8.38, to Stop's 4.79 and 5.28. Ada signed up 1,007 in all, where
  ignoring the board and staying at Stop would have brought 1,200.
- A sudden end goes the same way. When Market brought 30 a shift for 40 days and then none, it led on
  each of the next 48 days, and on 99 of the next 120.

### For the owner to decide

I saw each of these. Most are deliberate, but they could hurt someone.

1. **Should a pitch show where it is?** A promoter can't always see a correction. Ada claimed Market
   for the evening, and at 13:30 the office moved it 1.5 km. Her pitch has no position, her boards were
   empty, and `GET /spots` is the office's. Bola then got Kiosk for that evening, 100 m from the only
   position that Ada had been shown. Unless the office tells her, they work side by side.
2. **Should the office be able to strike out a false report?** Ada reported 1,000 consecutive numbers.
   Bola's later sale of one of them was `already_reported`, so its commission can go only to Ada. The
   reply also told her which seven had been reported before. Her spot was then rated 410 customers a
   shift, and a spot with no reports 90. Nothing removes or moves a line, even a mistyped one.
3. **Should a trial that's never reported be paid, and use up the spot's trials?** Ada claimed all
   three of a new spot's shifts and sent nothing. She earned three guarantees, and the spot was no
   longer untried, with nothing learned about it.
4. **Should a mistaken result be reversible?** A line that's posted as in use stays kept, even if it's
   posted as lapsed a moment later, before any payout. Posting only the lines in use also raises
   retention without warning, since the rest stay pending.
5. **Is it right to refuse a correction that would put promoters side by side?** This is the question
   in NOTES.md. During the shift neither pitch can be canceled, so the wrong position stays until it ends.
6. **Is an untried spot rated high enough?** Beside one hard-worked spot with a `worth` of 16.72, a new
   one got 4.92. README.md warns of this.
7. **Should a mistyped `OFFICE_NAME` replace the office's account?** One start with `ofice` shut out
   `office` for good.
8. **Will many promoters in one large area open their boards at once?** With 1,000 spots and 372,000
   pitches, on four cores, one day's board took 0.8 s. Of 100 at once, 90 were answered within 24 s. Of
   300, only 72 were, and the rest got 429, 503 or 504. Claims stayed quick.
9. **Is the data backed up?** After a kill, I cut its log in half. The server started without the later
   records, with just a line in its own log about an incomplete entry. README.md says nothing of backups.
