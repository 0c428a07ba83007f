# Corners

A pitch board for a Nigerian mobile network's street promoters, as a JSON service that stores its
own data. It ranks markets and bus stops by the lasting customers that a shift there should bring,
keeps promoters apart, reserves some shifts for untried places, and works out their pay.

## Running it

    stet build
    OFFICE_NAME=office OFFICE_PASSWORD='a long password' tmp/main

Those two settings make the office's account, the first time that the name is used. It listens on
`HOST` and `PORT` (127.0.0.1:8080), and saves in `DATA` (data/).

The office sets its terms, and adds a promoter and a spot:

    call() { curl -s "127.0.0.1:8080$2" -H "Authorization: Bearer $1" "${@:3}"; }
    field() { grep -o "\"$1\":\"[^\"]*" | head -1 | cut -d'"' -f4; }
    log_in() { curl -s 127.0.0.1:8080/login --json "$1" | field token; }

    office=$(log_in '{"name":"office","password":"a long password"}')
    call $office /terms -X PUT --json '{"commission_per_line":200,"guarantee":3000}'
    call $office /promoters --json '{"name":"ada","password":"her long password","area":"ikeja"}'
    call $office /spots --json '{"name":"Oshodi","area":"ikeja","latitude":6.5555,
      "longitude":3.3436,"market_days":[{"every_days":4,"from":"2027-01-01"}]}'

Between 08:00 and 09:00 in Nigeria, she takes the best spot and reports a sign-up:

    ada=$(log_in '{"name":"ada","password":"her long password"}')
    spot=$(call $ada '/board?shift=morning' | field spot_id)
    pitch=$(call $ada /pitches --json '{"spot_id":"'$spot'","shift":"morning"}' | field id)
    call $ada /pitches/$pitch/sign-ups --json '{"lines":["0803 123 4567"]}'

The office posts results. This check is too early, so the line is listed as `too_recent`:

    call $office /results --json '{"checked_on":"'$(date -u +%F)'","lapsed":["+2348031234567"]}'

## What to watch for

**Promoters: send an empty report, `{"lines":[]}`, when nobody signs up.** The board learns nothing
from a shift with no report, and will go on sending you and your colleagues to an empty place. Check
each number too. It belongs to its first report for good, even if it was mistyped, or lapses and is sold
again.

**The office:**
- **A payout takes no amount.** It ignores any that's sent, and records all that's due as paid, for
  good. Read the promoter's earnings first.
- **Back up the data.** The service keeps no other copy, and if its log is cut short, it starts without
  the later records. Stop it, copy the whole `DATA` folder to another machine, and start it again.
- Check terms and results before you send them. A pitch keeps mistyped terms, and can't be canceled once
  its shift begins. A line that's posted as in use stays kept. Post the lapsed lines too, or retention
  looks too good.
- A false report can't be struck out. It takes those numbers from colleagues, and inflates its spot.
- A trial that's never reported still pays its guarantee, and uses up one of the spot's three.
- A mistyped `OFFICE_NAME` makes a new account, and shuts out the old one for good.
- A place that's added twice gets new trials and guarantees, and looks fresh.
- New `market_days` apply to past shifts too, so a market that changes its day is misjudged for months.
- The board is slow to notice that a spot's lines have stopped lasting, and may never notice that a poor
  spot has improved, or that a market's first market day was rained off.
- In an area with hundreds of spots, boards can be refused if a hundred promoters open theirs at once.

## Correcting a spot's position

Send both coordinates, alone or with the spot's other fields, even if it's closed:

    call $office /spots/$spot -X PATCH --json '{"latitude":6.5565,"longitude":3.3446}'

One without the other, or one outside Nigeria (latitude 4 to 14, longitude 2 to 15), gets 400. The
boards and later claims go by the new position at once. The spot keeps its id, area, reports,
estimates and used trials. Its pitches whose shifts haven't ended go with it, on the same terms, and
those that have ended stay as they are.

Every reply that shows a pitch, the roster included, gives its `latitude` and `longitude`. Nobody is
notified of a correction, so **promoters should open their pitch before they set out.**

**A correction that would put two promoters side by side gets 409 `taken`,** and the PATCH changes
nothing. That's when the spot has a pitch in a shift that hasn't ended, and another pitch in that
shift is within 300 m of the new position. The message names the shift, and `GET /roster` lists its
pitches. Cancel one of the two if the shift hasn't begun, or send the correction again once it has
ended. Closing the spot meanwhile stops new claims there.

## Replacing the office's account

If the account is stolen or its password is lost, restart on the same data with a name that no
office account or promoter has ever had, and a password of at least 8 characters:

    OFFICE_NAME=office2 OFFICE_PASSWORD='another long password' tmp/main

That makes a new account, and shuts out every earlier one for good: its tokens get 401, and its login
403 `shut_out`. Promoters' accounts and all records are untouched.

1. Log in as the new account, and check that `GET /promoters` works. If the name was taken or the
   password wouldn't do, the service logs a warning and starts anyway, and **the old account still
   works.** A thief can take a name by giving it to a promoter, so try another.
2. Look over what a thief could have changed, since none of it is undone: the terms, spots, reports,
   results and payouts. Shut out any promoter that you didn't add, and give the others new passwords
   if theirs may have been replaced.

## How it works

- **Pitches.** A pitch is one promoter at one spot for a shift: `morning` (08–12), `afternoon`
  (12–16) or `evening` (16–20), Nigerian time. Promoters claim today's shifts in their own area,
  until an hour into each: 09:00, 13:00 and 17:00. A later claim gets 409 `claims_closed`, or once
  the shift has ended, `shift_over`. Spots within 300 m are neighbors.
- **Opening shifts.** A spot is open for all three shifts unless the office gives it `shifts`, such
  as `["morning","evening"]`. An empty list, a repeat or an unknown name gets 400. A claim for any
  other shift gets 409 `off_hours`, and that shift's board leaves the spot out, though the office's
  estimates list it. Changing a spot's shifts leaves its pitches standing, and its reports still count.
- **The boards** list only what the caller could claim. `GET /board/day` has `date`, `reserved_shifts` and `options`, which are the
  listings from all three shifts' boards, each with its `shift`. The highest `expected_customers`, as
  shown, comes first. Ties go to the earlier shift, and then keep that shift's order.
- **Reports.** A promoter can report on a pitch from the start of its shift until 08:00 on the day
  after, and then gets 409 `reports_closed`. Each report adds to the earlier ones. The office can
  report on any begun pitch at any time, as when a phone fails.
- **Results.** A line can be judged 30 days after it's reported. It's `pending` until the office
  posts it as in use (`kept`) or lapsed (`lost`).
- **Exploring.** A spot is untried for its first three shifts, which are exploratory. After four
  regular shifts in a row, a promoter's next is reserved for an untried spot, if one is free and open
  for that shift.
- **Pay** is in whole naira, on the terms of the time of the claim. Each kept line earns commission,
  and an exploratory shift is topped up to the guarantee. That's due when the shift ends, and later
  commission adds only what's over it. A payout is a record, and moves no money.
- **Market days** are cycles from a known date: every 7 days for a weekly market, or 4, 5 or 8 for
  a traditional one.

Each spot on the board has an `estimate`, which leans on its area's averages until it has a history
of its own. src/estimate.stet describes the model.

`worth` and `expected_customers` are for the shift that's asked about, as learned from the spot's
reports in each shift. A shift with no reports leans on the spot's other shifts, and on the hours
when its area's spots of the same kind are busy: those with market days, or those without. A spot
has one crowd, so a morning's work wears its evening, and one retention, recovery time and boost.

An untried spot is rated from its area's average shift, worn or not, so **its `worth` can be
understated.** Where spots are worked hard, it can be under half that of a like spot that's known.

Other days can't say what a market day brings. So until a spot with market days has a report from
one, it's expected to bring at least as many sign-ups on them, when rested, as an untried market in its
area. That raises only its `expected_customers`, and earns it no more trials.

A spot's wear and recovery time are learned from all of its reports, so they don't fade with hard work.
They're chosen from a short list, and for a spot that falls between two choices, `worth` can be out by
up to a half, and can jump. A lasting fall can also be taken for wear, which overstates it.

| Field | Meaning |
|-|-|
| `expected_customers` | Lasting customers from this shift. The board is sorted by it |
| `worth` | The same, if the spot were rested and it weren't a market day |
| `retention` | The share of its judged lines that last |
| `freshness` | How much of its crowd is left for this shift, from 0 to 1 |
| `recovery_days` | The rest that brings back nine tenths of what's been used up |
| `market_boost` | How many times busier a market day is. It can be in the hundreds, or under 1 |

### When a spot dries up

A report is poor if it's more than one sign-up short of three quarters of what the spot's earlier
reports promised, allowing for wear. **Three poor reports in a row are a slump.** The spot is then
expected to bring no more than the better of its last two, however it rests. Any report that isn't
poor ends the slump. Each shift has its own slumps, and market days are kept apart from other days.

**A spot gets another look once it has rested for as long as its slump has lasted,** from the first
poor report to the latest, but for at least one week and at most eight. It's then rated on all of its
reports again, so a dead spot can lead with its old figures until its next report. A spot that dries
up costs about seven shifts in the first four months, and then one every eight weeks at most, in each
shift that it's worked in.

The limit is that a spot that reopens can go unnoticed for up to eight weeks. A look is also an
ordinary shift, with no guarantee, and comes only if the spot's average still tops the board. So a spot
that shuts just after it's added, or that was barely the best, may never be found again.

## Checking where a line was sold

The service can't know where a line was really sold. A promoter can still move one to another pitch
of theirs that's open, or hold it for a later one. Moved off a trial, it earns commission on top of
the guarantee.

To check, compare the network's record of when each line was activated with its pitch:
- `GET /results/due` gives each line's `signed_up_on`, which is its pitch's date. A line that was
  activated on another day was moved or held.
- For a move within a day, `GET /roster` lists a shift's pitches with their promoters and spots, and
  `GET /pitches/:id/sign-ups` lists each one's lines. Look for any activated outside that shift.

Check before posting a line as in use, since its commission can't then be taken back.

## Routes

| Route | Who | Takes |
|-|-|-|
| `POST /login` | anyone | `name`, `password` |
| `GET /healthz` | anyone | |
| `POST /logout`, `GET /terms` | signed in | |
| `POST /password` | signed in | `password`, `new_password` |
| `GET /board` | a promoter | `?shift=` |
| `GET /board/day` | a promoter | |
| `POST /pitches` | a promoter | `spot_id`, `shift` |
| `GET`, `DELETE /pitches/:id` | its promoter or the office | |
| `GET`, `POST /pitches/:id/sign-ups` | its promoter or the office | `lines`, up to 1,000 a pitch |
| `GET /promoters/:id/pitches`, `/earnings`, `/payouts` | that promoter or the office | |
| `PUT /terms` | office | `commission_per_line`, `guarantee` |
| `GET`, `POST /promoters` | office | `name`, `password`, `area` |
| `PATCH /promoters/:id` | office | `area`, `is_active` |
| `PUT /promoters/:id/password` | office | `password` |
| `GET`, `POST /spots` | office | `name`, `area`, `latitude`, `longitude`, `market_days`, `shifts`; up to 1,000 an area |
| `PATCH /spots/:id` | office | `name`, `market_days`, `is_open`, `shifts`; `latitude` with `longitude` |
| `GET /estimates` | office | `?area=&shift=` |
| `GET /roster` | office | `?date=&shift=` |
| `GET /results/due` | office | |
| `POST /results` | office | `checked_on`, `in_use`, `lapsed`; up to 5,000 in each |
| `POST /promoters/:id/payouts` | office | Nothing. It records that all that's due is paid |

A long list has `items` and `next`, and takes `?from=` (the last `next`) and `?limit=`. A refusal has
an `error` code and a `message`. A write that repeats an `Idempotency-Key` header within a day isn't
done twice. It gets the first reply, but a claim's has the pitch's current position.

All rows stay in memory. With 380,000 pitches and 1.1 million lines, we measured 420 MB. With that
many pitches at 1,000 spots, a shift's board took under 0.5 s, and the day's board 1.2 s. That time
grows with the area's pitches, since a board reads them all: at 1.1 million, a shift's took about 1 s.

## What's proved, and what's tested

The proofs take the store and sign-in on trust.

**Proved for every route,** and also checked on each change as the server runs. These say what can
never be saved. That a good claim, report, result or correction is accepted and saved is only tested.
- No two pitches in one shift are at the same spot, or at neighboring positions, even after a
  correction. That's about the positions on record.
- A pitch is at its spot's position until its shift ends, and never moves after that, so long as the
  clock isn't set back.
- Nobody gets a pitch when an hour or more of its shift has gone.
- Nobody gets a pitch at a spot that's closed, or that isn't open for that shift.
- Changing a spot never cancels a pitch or changes its pay. All that it can change is the pitch's
  position, and only a correction does that.
- A spot is never removed or put in another area, and changing it never makes it untried again. That
  a correction leaves its estimates as they were is only tested.
- No line is marked lost by a check dated under 30 days after its report, or in the future, and a
  pitch counts as lost only the lines that are marked so.
- A stored line stays with the pitch that first reported it, which counts it once. That different
  spellings of a number become the same line is only tested.
- A pitch keeps the terms that it was claimed under. Its pay never falls while it stands, and it can
  be canceled only before its shift.
- A pitch is paid only once its shift has ended, and never more than it has earned. Payouts never
  change, and a promoter's add up to what their own pitches were paid.
- A promoter can't change another's pitches, or give a line a verdict.
- From 08:00 on the day after a pitch's date, only the office can change it or add a line to it. That
  the refusal is the same for any numbers is only tested.

**Proved of the functions that the routes call.** That each route gives them the right caller, rows,
time and parts of the request, and saves or sends their answer, is only tested.
- Shifts keep their hours and never overlap, and the date changes at midnight in Nigeria.
- On a flat map, spots within 300 m are neighbors and those over 310 m apart aren't. That this holds
  on the globe is only tested.
- A promoter may have any spot in their area that's open for the shift and that nobody's near. That
  needs the office to have set its terms, the shift's claims to be open, and the promoter to have no
  pitch in it yet.
- The one exception is a reserved shift, in which they may have only an untried spot. There's then
  always one that they may have. That a shift is reserved after four regular ones, and at no other
  time, is only tested.
- A pitch is shown at the position on its own record, which is the one that's kept apart from
  colleagues. Turning that into degrees, and that a repeated claim shows it too, are only tested.
- A promoter is refused a spot in another area, and a second pitch in one shift.
- A correction is refused as `taken` only if it would put two promoters side by side in a shift that
  hasn't ended. Which shift the refusal names is only tested.
- The day's board has just the listings of the shifts' boards, each with its shift and the same
  figures, and it names just the reserved shifts. Its order is only tested.
- Once a line is 30 days old, a check gives it a verdict, and keeps it if it's in use.
- The history that a spot is rated on has only its own earlier shifts, in order of time, each with the
  right time of day and market day. It has counts only from shifts that are over and reported, and
  never counts a pending line as lost. That no recent shift or report is left out or repeated, and
  that each spot is rated on its own history, is only tested.
- Pending lines make no difference to a spot's `retention`, or its area's. The other figures, their
  rounding and the board's order are only tested.
- The board's `is_untried` and `is_market_day` come from the spot that's listed. Counting a spot's
  trial shifts and working out its market days are only tested.
- A pitch earns commission for just its kept lines, and an exploratory one earns at least its
  guarantee. A payout leaves none of that promoter's ended shifts short of either, and its payments
  add up to its amount. Which pitch each payment names is only tested.
- Earnings add up a promoter's shifts that have ended, each once. `earned` is `commission` plus
  `top_up`, and also `paid` plus `due`.
- A promoter can look up only their own pitches, lines, earnings and payouts. A colleague's get the
  same 404 as ones that don't exist.

**Only tested:**
- The figures in replies. src/model.tests compares weeks of random work with a plain model of the
  rules, and covers the boards, claims, reserved shifts, reports, results, the due list and pay.
- Who may call each route, and that no other reply gives away a colleague's numbers, pay or pitches.
  NOTES.md says what the board and a saved report do give away.
- That a new office account shuts out the earlier ones, and that no other start shuts out anyone, even
  if the start crashes.
- Pages, idempotency keys, and surviving races, crashes and disk faults.
- The estimates, on made-up histories and seasons, and not on real data. In towns whose spots have
  busy and quiet shifts, they bring about 95% of the lasting customers that knowing the truth would.
  Where all shifts are alike, they do about as well as rating a spot alike all day. In those towns a
  market day is 2.5 times as busy, and every spot recovers with rest. Slumps, markets that are empty on
  other days, unseen market days and years of hard work are tested one spot at a time.
- That a new or corrected spot is saved at the position that was sent, and that the lists and boards
  then show it.
- That data from before spots had shifts opens with all three on each spot and shows its pitches'
  positions, and that a spot saved before corrections can be corrected.
