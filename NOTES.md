# Notes

## Rules that must always hold
1. I'm never placed at the same spot as another promoter, or at a neighboring one, during the same
   shift. A correction that would put us side by side gets 409 `taken`, and changes nothing.
2. A sign-up of mine that's too recent to judge never counts as a lost customer.
3. Each line earns commission once, and nothing is paid twice.
4. My exploratory shift always pays at least the amount that was guaranteed when I claimed it.
5. What I've earned is never taken back.
6. No other promoter can see or change my shifts, my customers' numbers or my pay.
7. Once reports on my pitch have closed, only the office can add to it, and the refusal tells me
   nothing about a colleague's numbers.
8. Nobody gets a pitch when an hour or more of its shift has gone, or in a shift that its spot isn't
   open for at the time of the claim.
9. Making a new office account leaves it as the only one that works, and no start leaves the office
   with none.
10. Changing a spot never cancels my pitch, or changes its shift, its terms or its pay. Only a
    correction changes the pitch at all, and then only its position.
11. My pitch always shows the position at which I'm kept apart from my colleagues. That follows a
    correction until its shift ends, and never after.
12. A corrected spot keeps all of its history, and never gets its trials back.
13. The day's board offers me exactly what the three shifts' boards do at that moment, with the same
    figures.

## Other rules

### Boards and claims
- The board is empty until there are terms, and for a shift whose claims have closed or that the
  caller is already placed in. An empty board isn't reserved. The office's estimates list every spot
  at any hour.
- The board may reflect a colleague's work, without naming them, and rule 6 allows that. A promoter
  can tell that a spot is taken, and an estimate moves with each report and result. In a quiet area,
  that gives away exactly how many a colleague signed up and how many were kept.
- The day's board is sorted by `expected_customers` as shown. Ties go to the earlier shift, and then
  keep the order of that shift's board.
- A late claim gets 409 `claims_closed`, or `shift_over` once the shift has ended. `claims_closed`
  comes after `no_terms` and `shift_over`, and before a claim's other 409s.
- A claim for a shift that its spot isn't open for gets 409 `off_hours`, which comes just after
  `closed`, and before `taken` and `reserved`.
- Neighbors count across areas.
- Moving a promoter or shutting them out leaves their pitches standing, and they're still paid.

### Spots
- A spot's `shifts` get 400 if they're empty, or have a repeat or an unknown name.
- A correction can come with the spot's other fields, and the spot may be closed. One coordinate
  without the other, or one outside Nigeria (latitude 4 to 14, longitude 2 to 15), gets 400.
- The boards and later claims go by a correction at once, so a moved pitch's old position is free. It
  may make two spots neighbors, and a pitch whose shift has ended never blocks it.

### Trials
- A spot's trials are the first three shifts that are claimed, whichever they are, and whichever is
  worked first. Unreported ones count, since otherwise not reporting would renew the guarantees.
- A promoter can cancel an exploratory pitch only while it's their latest claim, but the office isn't
  held to that.
- Canceling a trial gives it back, but doesn't turn a regular pitch that's already been claimed into
  one. So a spot can end up tried after just one trial.
- A promoter's turn to explore waits while no untried spot is free and open for that shift, even if
  the colleague who took it later cancels.

### Reports, results and pay
- Nobody can report on a pitch before its shift begins, even the office.
- After a pitch's reports close, its promoter gets 409 `reports_closed` for any list, even an empty or
  overfull one. A malformed report gets 400 first, and a colleague's pitch 404.
- A line that's already been reported is listed as `already_reported`, and the rest of the report is
  saved. So a promoter can learn that a number is taken, though not by whom, but every free number
  that they try is saved on their pitch, where the office can see it.
- A report is refused unless its pitch has room for all of its numbers that aren't on that pitch yet,
  even those that another pitch has.
- One malformed number refuses a whole report or batch of results, as does a line in both lists.
- A check that's too early leaves a line pending, even if it found the line in use.
- A lost line becomes kept if the office later posts it as in use.
- A line that the office reports late earns on its pitch's terms.

### Estimates
- An unreported shift wears its spot, but isn't taken as a shift with no sign-ups. An empty report is.
- What a spot brings, its retention and its slumps come from its latest 300 shifts, and its wear and
  recovery time from all of them.
- A spot has one crowd, so a morning's work wears its evening.
- A shift with no reports leans on the spot's other shifts, and on the hours when its area's spots of
  the same kind are busy: those with market days, or those without. Those hours are learned only from
  spots with reports in two or more shifts. A spot's kind follows its current market days.
- Until a market's latest 300 shifts have a report from a market day, it's expected to bring at least
  as many sign-ups on one, when rested, as an untried market in its area. That raises only its
  `expected_customers`, and earns it no more trials.
- Estimates include the shifts that a spot is no longer open for. They don't tell promoters apart.
- A shift's estimate uses only earlier shifts, so the office's figures for one that has ended leave
  out that day's later reports and its own, and can differ from those for a shift still to come.
- A market day is taken to be 1 to 5 times as busy as another, until the quieter kind of day has
  reports from two dates. Then each kind is rated on what it has brought, however little.
- An area's average of sign-ups is of its shifts as they were, worn or not. In it, a shift on a market
  day counts as 2.5 ordinary ones, and a busy shift as more than a quiet one.

### Slumps
- A report is poor if it's more than one sign-up short of three quarters of what the spot's earlier
  reports promised, allowing for wear. Any other report ends a slump, and an unreported shift neither
  adds to one nor ends it.
- Each shift has its own slumps, and market days are kept apart from other days.
- A spot in a slump is expected to bring no more than the better of its last two reports, or half a
  sign-up if that's more. That lowers only `expected_customers`, and `worth` if it's on ordinary days.
- The spot gets another look once it has rested for as long as the slump has lasted, from its first
  poor report to its latest, within README.md's limits. It's then rated on all of its reports again,
  until its next. A look is an ordinary shift, with no guarantee, and comes only if that rating tops
  the board.

### The office's account
- On empty data, a start with no `OFFICE_NAME` runs with no account, until a later start makes one.
- An office account that's been replaced gets 401 for its tokens, and 403 `shut_out` for its login.
- Where older data has several office accounts, they all work until a start makes a new one.
