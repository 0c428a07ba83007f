# Notes

## Rules that must always hold
1. I'm never placed at the same spot as another promoter, or at a neighboring one, during the same
   shift.
2. A sign-up of mine that's too recent to judge never counts as a lost customer.
3. Each line earns commission once, and nothing is paid twice.
4. My exploratory shift always pays at least the amount that was guaranteed when I claimed it.
5. What I've earned is never taken back.
6. No other promoter can see or change my shifts, my customers' numbers or my pay.
7. Once reports on my pitch have closed, only the office can add to it, and the refusal tells me
   nothing about a colleague's numbers.
8. Nobody gets a pitch when an hour or more of its shift has gone.
9. Making a new office account leaves it as the only one that works, and no start leaves the office
   with none.
10. I never get a pitch in a shift that its spot isn't open for when I claim it.
11. Changing a spot's shifts never changes a pitch that I already have, or its pay.
12. The day's board offers me exactly what the three shifts' boards do at that moment, with the same
    figures.
13. Correcting a spot never cancels my pitch, or changes its shift, its terms or its pay.
14. A corrected spot keeps all of its history, and never gets its trials back.
15. My pitch always shows the position at which I'm kept apart from my colleagues. That follows a
    correction until its shift ends, and never after.
16. A correction that would put two promoters side by side gets 409 `taken`, and changes nothing.
17. In towns where every spot recovers with rest, the board brings at least 98% of the lasting
    customers that it did before it allowed for slumps. src/towns.tests has those figures.
18. With 380,000 pitches at 1,000 spots, a board takes at most half as long again as it did then.
    That's measured by hand.

## Other rules
- Nobody can claim a pitch until the office has set its terms.
- A promoter has one pitch in a shift at most.
- `claims_closed` comes after `no_terms` and `shift_over`, and before a claim's other 409s.
  `off_hours` comes just after `closed`, and before `taken` and `reserved`.
- The board lists only what the caller could claim, so it's empty until there are terms, and for a
  shift whose claims have closed or that they're already placed in. An empty board isn't reserved.
  The office's estimates list every spot at any hour.
- The board may reflect a colleague's work, without naming them, and rule 6 allows that. A promoter
  can tell that a spot is taken, and an estimate moves with each report and result. In a quiet area,
  that gives away exactly how many a colleague signed up and how many were kept.
- Neighbors count across areas. Distances err on the safe side, so spots up to 310 m apart may count.
- A pitch can be canceled until its shift begins. A promoter can cancel an exploratory one only while
  it's their latest claim, but the office isn't held to that.
- A spot's trial shifts are the first three that are claimed, in whichever shifts, and whichever is
  worked first. They count whether or not they're reported, since otherwise not reporting would renew
  the guarantees.
- Canceling a trial gives it back, but doesn't turn a regular pitch that's already been claimed into
  one. So a spot can end up tried after just one trial.
- A promoter's turn to explore waits while no untried spot is free and open for that shift, even if
  the colleague who took it later cancels.
- An exploratory shift pays its guarantee even with no report.
- On empty data, a start with no `OFFICE_NAME` runs with no account, until a later start makes one.
- Where older data has several office accounts, they all work until a start makes a new one.
- A spot can't be put in another area. Close it and add another.
- A correction takes along the spot's pitches whose shifts haven't ended, even one that's under way.
  Their old place is then free. A pitch whose shift has ended stays put, and blocks no correction.
- A correction may make two spots neighbors, so long as they don't both have a pitch in one shift
  that hasn't ended. That's the only limit on how far it goes, within Nigeria.
- Closing a spot, changing its shifts, or moving or shutting out a promoter, leaves their pitches
  standing. A promoter who is shut out is still paid.
- Reports are taken from the start of the shift, and each adds to the earlier ones.
- After a pitch's reports close, its promoter gets `reports_closed` for any list, even an empty or
  overfull one. A malformed report gets 400 first, and a colleague's pitch 404.
- A line that the office reports late earns on its pitch's terms.
- A number belongs to its first report for good, even if it was mistyped or unsold. The office can't
  move or remove a line.
- A line that's already been reported is listed as `already_reported`, and the rest of the report is
  saved. So a promoter can learn that a number is taken, though not by whom, but every free number
  that they try is saved on their pitch, where the office can see it.
- A report is refused unless its pitch has room for all of its numbers that aren't on that pitch yet,
  even those that another pitch has.
- One malformed number refuses a whole report or batch of results, as does a line in both lists.
- A line that the office doesn't mention stays pending, so it has to list the lapsed ones too, or
  retention looks too good.
- A check that's too early leaves a line pending, even if it found the line in use.
- A kept line stays kept. A lost one becomes kept if the office later posts it as in use.
- Earnings cover the shifts that have ended. A payout is a record, and moves no money.
- An unreported shift wears its spot, but isn't taken as a shift with no sign-ups. An empty report is.
- What a spot brings, its retention and its slumps come from its latest 300 shifts, and its wear and
  recovery time from all of them. A market-day report that's older than those no longer keeps
  a market from being rated as an untried one on its market days.
- Estimates include the shifts that a spot is no longer open for, and use its current market days.
  They tell mornings, afternoons and evenings apart, but not promoters.
- A spot has one crowd, retention, recovery time and market boost. A shift's estimate uses only
  earlier shifts, so the office's figures for one that has ended leave out that day's later reports
  and its own, and can differ from those for a shift still to come.
- A market day is taken to be 1 to 5 times as busy as another, until the quieter kind of day has
  reports from two dates. Then each kind is rated on what it has brought, however little.
- In an area's average of sign-ups, a shift on a market day counts as 2.5 ordinary ones, and a busy
  shift as more than a quiet one.
- A slump lowers only `expected_customers`, and `worth` if it's on ordinary days. It never lowers them
  below half a sign-up's worth. An unreported shift neither adds to a slump nor ends it.
- An area's busy shifts are learned only from spots with reports in two or more shifts. Giving a spot
  its first market days, or taking away its last, changes which of the area's spots it leans on.
