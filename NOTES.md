# Notes

## Open questions about the spec
- **When is a sign-up old enough to judge?** The spec says only "weeks". We use 30 days.
- **Which spots are neighbors?** We use those within 300 m of each other.
- **Is a line lost if the office doesn't mention it?** We say no, since a partial list would then
  wipe out good lines. The office lists the lapsed lines as well as those in use.
- **Does an exploratory shift pay its guarantee if the promoter reports nothing?** The spec says
  "always", so it does. The service can't tell whether they turned up.

## Rules that must always hold
1. I'm never placed at the same spot as another promoter, or at a neighboring one, during the same
   shift.
2. A sign-up of mine that's too recent to judge never counts as a lost customer.
3. Each line earns commission once, and nothing is paid twice.
4. My exploratory shift always pays at least the amount that was guaranteed when I claimed it.
5. What I've earned is never taken back.
6. No other promoter can see or change my shifts, my customers' numbers or my pay.
