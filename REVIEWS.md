# Reviews

Bugs 1 to 3 have since been fixed. Questions 1 and 5, and the first half of 11, are settled in README.md.
On the rest, the owner has chosen to leave the service as it is, and README.md warns of them.

## 2027-01-09, at 1b31477

I ran the built server over HTTP, with its clock moved by hand. I tried:
- Odd positions, names, dates, phone numbers and cursors, and a line's 29th and 30th days.
- Strangers and colleagues, repeated keys, and twelve callers racing to claim, correct, report and pay.
- Kills and restarts, files cut short, and replacing the office's account.
- 1,000 spots with 372,000 pitches, and batches of 10,000 results on those.
- Seasons of up to 160 days in which a promoter always takes the board's first spot.

I found two bugs, both in the ranking, and none in placement, pay or privacy.

### Bugs

Both begin afresh on 2027-03-01, with two spots in one area: Market at 6.5, 3.35 and Stop at 6.52,
3.35. Each day for 120 days, Ada claims the first spot on her morning board at 07:00, and reports at
12:30. Stop always brings 10 sign-ups. After 31 days, the office posts every other line of a report as
in use, and the rest as lapsed.

**1. The board keeps sending promoters to a market on the days that it doesn't meet.**
- Input: Market has `market_days` of `[{"every_days":4,"from":"2027-03-01"}]`. It brings 80 sign-ups on
  those days. On any other it brings none, and Ada sends an empty report.
- Right answer: after a few empty reports, Stop leads on the days with no market. SPEC.md says that
  the board sends promoters to the spots likeliest to bring lasting customers, and accounts for market
  days. README.md invites traditional markets, which can be empty between meetings.
- What it did: Market led on 59 of the 90 days with no market, and as often in the last month as in
  the first. On 2027-06-28, after 58 such shifts that all brought nobody, it had `is_market_day` false
  and `expected_customers` 6.18, to Stop's 4.53. Once its trials are over, those shifts pay Ada nothing.
  On the market day before that, it was rated 26.85, though it always brings 40 lasting customers.
- It needn't be empty. With 60 sign-ups on market days and 2 on others, it led on 30 of those 90 days,
  and showed a `market_boost` of 5. With 40 and 10, and 15 at Stop, it wrongly led just once.

**2. A spot that has worn out and doesn't come back keeps leading the board.**
- Input: Market has no market days. Its first shift brings 40 sign-ups, and each later one nine tenths
  as many, however long it has rested: 40 × 0.9ⁿ, rounded down, after n shifts.
- Right answer: once Market has been bringing fewer than Stop for a while, Stop leads, perhaps with a
  rare look to see whether Market has recovered. SPEC.md says that the board allows for places that
  wear out.
- What it did: from 2027-03-18 Market brought fewer than Stop, and still led on 43 more days. The last
  21 of those brought nobody. On 2027-06-25, after 20 empty reports in a row, it had
  `expected_customers` 4.83 and `worth` 8.38, to Stop's 4.79 and 5.28. Ada signed up 1,007 in all, where
  ignoring the board and staying at Stop would have brought 1,200.
- A sudden end goes the same way. When Market brought 30 a shift for 40 days and then none, it led on
  each of the next 48 days, and on 99 of the next 120.

### For the owner to decide

I saw each of these. Most are deliberate, but they could hurt someone.

1. **Should a pitch show where it is?** A promoter can't always see a correction. Ada claimed Market
   for the evening, and at 13:30 the office moved it 1.5 km. Her pitch has no position, her boards were
   empty, and `GET /spots` is the office's. Bola then got Kiosk for that evening, 100 m from the only
   position that Ada had been shown. Unless the office tells her, they work side by side.
2. **Should the office be able to strike out a false report?** Ada reported 1,000 consecutive numbers.
   Bola's later sale of one of them was `already_reported`, so its commission can go only to Ada. The
   reply also told her which seven had been reported before. Her spot was then rated 410 customers a
   shift, and a spot with no reports 90. Nothing removes or moves a line, even a mistyped one.
3. **Should a trial that's never reported be paid, and use up the spot's trials?** Ada claimed all
   three of a new spot's shifts and sent nothing. She earned three guarantees, and the spot was no
   longer untried, with nothing learned about it.
4. **Should a mistaken result be reversible?** A line that's posted as in use stays kept, even if it's
   posted as lapsed a moment later, before any payout. Posting only the lines in use also raises
   retention without warning, since the rest stay pending.
5. **Is it right to refuse a correction that would put promoters side by side?** This is the question
   in NOTES.md. During the shift neither pitch can be canceled, so the wrong position stays until it ends.
6. **Is an untried spot rated high enough?** Beside one hard-worked spot with a `worth` of 16.72, a new
   one got 4.92. README.md warns of this.
7. **Should a mistyped `OFFICE_NAME` replace the office's account?** One start with `ofice` shut out
   `office` for good.
8. **Will many promoters in one large area open their boards at once?** With 1,000 spots and 372,000
   pitches, on four cores, one day's board took 0.8 s. Of 100 at once, 90 were answered within 24 s. Of
   300, only 72 were, and the rest got 429, 503 or 504. Claims stayed quick.
9. **Is the data backed up?** After a kill, I cut its log in half. The server started without the later
   records, with just a line in its own log about an incomplete entry. README.md says nothing of backups.

## 2027-01-09, second review, at 7f43a61

The code is the same as above, so I looked elsewhere, and go on with its numbering. I ran the built
server over HTTP, with its clock moved by hand. I tried:
- Seasons of up to 500 days, with histories past 300 shifts, freak days, and spots that change.
- Names and passwords with Yoruba accents, password guessing, and null or repeated fields.
- Requests still arriving as a promoter is shut out, a password is reset or claims close.
- Paging the due list while posting results, across midnight and a kill, and a clock a year ahead.
- A second server on the same data, and data reached through a link or swapped while in use. After a
  swap, one more write was saved in the old folder, and the rest got 503.
- 5,000 promoters in 50 areas, 64 at a time. All had a board and a pitch in 15 s, and were paid once
  when each payout was sent twice. One promoter's 40,000 idempotency keys held nobody up.

I found one new bug, in the estimates, and another way into bug 2. I found none in placement, pay or
privacy.

### Bugs

These have the same Market, Stop, first day and way of posting results as bugs 1 and 2.

**3. After 300 shifts, a hard-worked spot is taken for a poor one, and rest doesn't bring it back.**
- Input: Market behaves just as README.md describes. It brings 100 sign-ups when fresh, rounded, and
  each shift uses up a fifth of what's left. Nine tenths of what's used up comes back in 28 days. For
  110 days Ada works all three shifts there, while Bola works Stop's mornings, and on the first day its
  other shifts too. Stop always brings 30. From 2027-06-19, Ada alone works, at the first spot on her
  morning board.
- Right answer: Market's `worth` stays near 50, its `freshness` near 0.14 while it's worked, and its
  `recovery_days` near 28, since nothing about it has changed. After a few days' rest it leads again.
  SPEC.md says that the service estimates worth and recovery time, and allows for places that wear out.
  NOTES.md gives the limit of 300 shifts, but not that a steady spot's figures go wrong at it.
- What it did: on 2027-06-10 those three were 52.87, 0.14 and 28. Four days later they were **12.66,
  0.62 and 3.66**, though every day's reports were the same: 14, 12 and 11. Market then led on none of
  the 90 days from 2027-06-19. On 2027-07-17 it would have brought 91 sign-ups, or about 45 lasting
  customers, but had `expected_customers` 12.72, to Stop's 14.99.
- With 90 days' work in place of 110, Market led again on the fourth day, and Ada signed up 2,887 in
  the next 90 days and not 2,700. Three runs with Poisson noise all showed the bug. With one shift a
  day, `worth` fell from 50.01 to 20.46 between days 300 and 311. With Sundays off it fell to about 22,
  but Market did lead again after a rest.

**Bug 2 again: one freak day keeps a poor spot leading for months.**
- Input: Market brings 200 sign-ups on the first day, as at a festival, and 5 on every later one. Stop
  always brings 10. Ada follows her morning board.
- Right answer: Stop leads once Market has brought 5 a few times.
- What it did: Market led on 52 of the next 120 days, including 10 of the last 30. On 2027-06-27 it had
  `worth` 24.7, to Stop's 5.36. With a first day of 60 it led on 19, and with no freak day it never led
  Stop. A cure for bug 2 should be tried on this too.

### For the owner to decide

I saw each of these. Most follow from rules in NOTES.md or README.md, but they could hurt someone.

10. **Should new market days apply to past shifts?** That suits a typo, but not a market that moves.
    Market brought 40 on Mondays and 10 on other days, and Stop 15. After 12 weeks it moved to Thursdays,
    and the office patched `market_days`. On the first Monday it was rated 19.19 customers and brought 5.
    It led on 32 of the next 103 days with no market, and on none when it hadn't moved.
11. **Should a market get a trial on its market day, and a poor spot a second look?** A Saturday market
    that brings 80, and none on other days, had its trials from Monday to Wednesday. It then led on none
    of 17 Saturdays, rated 0.95 to the 4.98 of a stop that brings 10. A spot that grew from 5 to 40 after
    its trials never led that stop in 170 days. Reserved shifts go only to untried spots.
12. **Will promoters send empty reports?** They earn nothing by it, and README.md doesn't ask them to.
    Market brought 30 for ten days and then nobody, and Ada sent nothing on those days. It led on 108 of
    the next 110, and was still rated 14.03, to Stop's 5.5.
13. **Should a payout refuse an amount?** `POST /promoters/:id/payouts` with `{"amount":5000}` got 201
    and recorded ₦1,004,000 as paid, for good. Routes that take a body refuse unknown fields.
14. **Should mistyped terms be reversible?** That sum came from a guarantee of 1000000 in place of 1000.
    Ada claimed a trial at 08:10, so the office couldn't cancel it, and no payout can leave it out.
15. **Are lapsed numbers sold again?** Bola reported a number a year after Ada's line on it had lapsed,
    and got `already_reported`. When the office posted it as in use, the commission was Ada's.
16. **Should the same place be added twice?** A second spot at Market's exact position was accepted. It
    led the board as untried, with `freshness` 1 beside Market's 0.18, and offered a new guarantee.
17. **Should recent results count for more?** Market's lines went from 90% lasting to 10%, and Stop's
    stayed at 60%, with 20 sign-ups at each. Ninety days later, after two months of those results, Market
    still led, with `retention` 0.66.
