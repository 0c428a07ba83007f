# Corners

Corners is a pitch board for the street promoters of a Nigerian mobile network, who sign people up at
markets and bus stops. It sends each promoter to the spot that should bring the most lasting
customers, keeps promoters apart, has them try new places, and works out their pay. It's a JSON
service that stores its own data.

## The daily work

1. **The office** sets its terms of pay, and adds promoters and spots, each of them in one area.
2. **A promoter claims a pitch,** which is one spot for one of today's shifts. Their board lists the
   spots in their area that they could claim, best first. They can have one pitch in a shift, and not
   within 300 m of a colleague's. They can cancel it until the shift begins.
3. **The promoter reports** the phone lines that they signed up. Each report adds to the earlier ones.
4. **The office posts results** once a line's report is 30 days old. The line is `pending` until the
   office posts it as in use (`kept`) or as lapsed (`lost`).
5. **The office records a payout,** which moves no money. Each kept line earns commission in whole
   naira, on the terms of the time of the claim. A pitch's pay is due once its shift has ended.

A spot's first three shifts are its **trials**, which replies call exploratory, and until they're
claimed the spot is untried. A trial's pay is topped up to a guarantee, and later commission adds only
what's over that. After four regular shifts in a row, a promoter's next is reserved for an untried
spot, if one is free and open for that shift.

All times are Nigerian.

| Shift | Its hours | Claims are taken | Its promoter can report |
|-|-|-|-|
| `morning` | 08:00 to 12:00 | from midnight to 09:00 | from 08:00 until 08:00 the next day |
| `afternoon` | 12:00 to 16:00 | from midnight to 13:00 | from 12:00 until 08:00 the next day |
| `evening` | 16:00 to 20:00 | from midnight to 17:00 | from 16:00 until 08:00 the next day |

The office can report for a promoter however late it is, as when a phone fails.

## Running it

    stet build
    OFFICE_NAME=office OFFICE_PASSWORD='a long password' tmp/main

Those two settings make the office's account, the first time that the name is used. The service
listens on `HOST` and `PORT` (127.0.0.1:8080), and saves in `DATA` (data/).

In a second terminal, set the terms, and add a promoter and a spot:

    call() { curl -sw '\n' "127.0.0.1:8080$2" -H "Authorization: Bearer $1" "${@:3}"; }
    field() { grep -o "\"$1\":\"[^\"]*" | head -1 | cut -d'"' -f4; }
    log_in() { curl -s 127.0.0.1:8080/login --json "$1" | field token; }

    office=$(log_in '{"name":"office","password":"a long password"}')
    call $office /terms -X PUT --json '{"commission_per_line":200,"guarantee":3000}'
    call $office /promoters --json '{"name":"ada","password":"her long password","area":"ikeja"}'
    call $office /spots --json '{"name":"Oshodi","area":"ikeja","latitude":6.5555,"longitude":3.3436}'

Ada opens the day's board, which has every shift that's still open to claims:

    ada=$(log_in '{"name":"ada","password":"her long password"}')
    call $ada /board/day

At 10:30 it offers the afternoon and the evening. Its reply is one line, which is laid out here:

```json
{"date":"2027-03-01","reserved_shifts":[],"options":[
  {"shift":"afternoon","spot_id":"0668…","name":"Oshodi","latitude":6.5555,"longitude":3.3436,
   "is_untried":true,"is_market_day":false,"estimate":{"expected_customers":5,"worth":5,
   "retention":0.5,"freshness":1,"recovery_days":10.35,"market_boost":2.5}},
  {"shift":"evening", …}]}
```

She claims the first option. From 17:00 to midnight there's none, so this step has to wait for the
next day.

    board=$(call $ada /board/day)
    spot=$(echo "$board" | field spot_id) shift=$(echo "$board" | field shift)
    pitch=$(call $ada /pitches --json '{"spot_id":"'$spot'","shift":"'$shift'"}' | field id)
    echo "${pitch:?claims have closed for today} is her pitch for the $shift"

Once that shift has begun, she reports a sign-up. If it hasn't, the reply is `shift_not_begun`, and
she can send the same report later.

    call $ada /pitches/${pitch:?she has no pitch}/sign-ups --json '{"lines":["0803 123 4567"]}'

The office posts results. This check is 30 days too early, so the reply lists her line as
`too_recent`, or as `unknown` if she has yet to report it.

    call $office /results --json '{"checked_on":"'$(date -u +%F)'","lapsed":["+2348031234567"]}'

## What to watch for

**Promoters:**
- **Send an empty report, `{"lines":[]}`, when nobody signs up.** The board learns nothing from a
  shift with no report, and will go on sending you and your colleagues to an empty place.
- **Open your pitch before you set out.** The office may have corrected its position, and nobody is
  notified.
- Check each number. It belongs to its first report for good, even if it was mistyped, or lapses and
  is sold again.

**The office:**
- **A payout takes no amount.** It ignores any that's sent, and records all that's due as paid, for
  good. Read the promoter's earnings first.
- **Back up the data.** The service keeps no other copy, and if its log is cut short, it starts
  without the later records. Stop it, copy the whole `DATA` folder to another machine, and start it
  again.
- Check terms and results before you send them. A pitch keeps mistyped terms, and a line that's posted
  as in use stays kept. Post the lapsed lines too, or retention looks too good.
- A false report can't be struck out. It takes those numbers from colleagues, and inflates its spot.
- A trial that's never reported still pays its guarantee, and uses up one of the spot's three.
- A mistyped `OFFICE_NAME` makes a new account, and shuts out the old one for good.
- A place that's added twice gets new trials and guarantees, and looks fresh.
- New `market_days` apply to past shifts too, so a market that changes its day is misjudged for
  months.
- The board is slow to notice that a spot's lines have stopped lasting. It may never notice that a
  poor spot has improved, or that a market's first market day was rained off.
- In an area with hundreds of spots, boards can be refused if a hundred promoters open theirs at once.

## How spots are rated

Each listing has an `estimate` for its shift. src/estimates/estimate.stet describes the model.

| Field | Meaning |
|-|-|
| `expected_customers` | The lasting customers that this shift should bring. The boards are sorted by it |
| `worth` | The same, if the spot were rested and it weren't a market day |
| `retention` | The share of its judged lines that last |
| `freshness` | How much of its crowd is left for this shift, from 0 to 1 |
| `recovery_days` | The rest that brings back nine tenths of what's been used up |
| `market_boost` | How many times busier a market day is. It can be in the hundreds, or under 1 |

The first two are learned for each shift, and the rest for the whole spot. A spot leans on its area's
averages until it has a history of its own. Three poor reports in a row are a **slump**, which holds
the spot down until it has rested for one to eight weeks. NOTES.md has the exact rules.

The figures have their limits:
- Where spots are worked hard, an untried one's `worth` can be under half that of a like spot that's
  known.
- Wear and recovery times are chosen from a short list, so `worth` can be out by up to a half, and can
  jump. A lasting fall can also be taken for wear, which overstates it.
- A spot that dries up costs about seven shifts in the first four months, and then one every eight
  weeks at most, in each shift that it's worked in.
- A spot that reopens can go unnoticed for eight weeks. One that shuts just after it's added, or that
  was barely the best, may never be found again.

## The office's other jobs

### Changing a spot

`market_days` are cycles from a known date, such as `[{"every_days":7,"from":"2027-01-01"}]` for a
weekly market. A spot is open for all three shifts unless it's given `shifts`, such as
`["morning","evening"]`.

To correct its position, send both coordinates. Its pitches go with it, unless their shifts have
ended.

    call $office /spots/${spot:?} -X PATCH --json '{"latitude":6.5565,"longitude":3.3446}'

If that would put two promoters side by side, it gets 409 `taken`. The message names the shift, and
`GET /roster` lists its pitches. Cancel one of the two if the shift hasn't begun, or try again once it
has ended. Closing the spot meanwhile stops new claims there.

### Checking where a line was sold

The service can't know where a line was really sold. A promoter can report it on another open pitch of
theirs, or hold it for a later one. Moved off a trial, it earns commission on top of the guarantee.

So before you post a line as in use, compare its pitch with the network's record of when it was
activated. `GET /results/due` gives each line's `signed_up_on`, which is its pitch's date. For a move
within a day, `GET /roster` lists a shift's pitches, and `GET /pitches/:id/sign-ups` lists each one's
lines.

### Replacing the office's account

If the account is stolen or its password is lost, restart on the same data. Use a name that no office
account or promoter has ever had, and a password of at least 8 characters:

    OFFICE_NAME=office2 OFFICE_PASSWORD='another long password' tmp/main

That shuts out every earlier office account, and leaves promoters' accounts and all records untouched.

1. Log in as the new account, and check that `GET /promoters` works. If the name was taken or the
   password wouldn't do, the service logs a warning and starts anyway, and **the old account still
   works.** A thief can take a name by giving it to a promoter, so try another.
2. Look over the terms, spots, reports, results and payouts, since nothing that a thief changed is
   undone. Shut out any promoter that you didn't add, and give the others new passwords if theirs may
   have been replaced.

## Routes

| Route | Who | Takes |
|-|-|-|
| `POST /login` | anyone | `name`, `password` |
| `GET /healthz` | anyone | |
| `POST /logout`, `GET /terms` | signed in | |
| `POST /password` | signed in | `password`, `new_password` |
| `GET /board` | a promoter | `?shift=` |
| `GET /board/day` | a promoter | |
| `POST /pitches` | a promoter | `spot_id`, `shift` |
| `GET`, `DELETE /pitches/:id` | its promoter or the office | |
| `GET`, `POST /pitches/:id/sign-ups` | its promoter or the office | `lines`, up to 1,000 a pitch |
| `GET /promoters/:id/pitches`, `/earnings`, `/payouts` | that promoter or the office | |
| `PUT /terms` | office | `commission_per_line`, `guarantee` |
| `GET`, `POST /promoters` | office | `name`, `password`, `area` |
| `PATCH /promoters/:id` | office | `area`, `is_active` |
| `PUT /promoters/:id/password` | office | `password` |
| `GET`, `POST /spots` | office | `name`, `area`, `latitude`, `longitude`, `market_days`, `shifts`; up to 1,000 an area |
| `PATCH /spots/:id` | office | `name`, `market_days`, `is_open`, `shifts`; `latitude` with `longitude` |
| `GET /estimates` | office | `?area=&shift=` |
| `GET /roster` | office | `?date=&shift=` |
| `GET /results/due` | office | |
| `POST /results` | office | `checked_on`, `in_use`, `lapsed`; up to 5,000 in each |
| `POST /promoters/:id/payouts` | office | Nothing. It records that all that's due is paid |

A long list has `items` and `next`, and takes `?from=` (the last `next`) and `?limit=`. A refusal has
an `error` code and a `message`. A write that repeats an `Idempotency-Key` header within a day isn't
done twice. It gets the first reply, but a claim's has the pitch's current position.

All rows stay in memory, which took 420 MB for 380,000 pitches and 1.1 million lines. With those at
1,000 spots, a shift's board took under 0.5 s, and the day's board 1.2 s. That time grows with the
area's pitches.

## What's proved

The proofs take the store and sign-in on trust.

**No route can save a change that breaks these rules.** They're also checked on each change as the
server runs.
- No two pitches in one shift are at the same spot, or on record at neighboring positions.
- A pitch is at its spot's position until its shift ends, and never moves after that, so long as the
  clock isn't set back.
- Nobody gets a pitch when an hour or more of its shift has gone, or at a spot that's closed, or that
  isn't open for that shift.
- Changing a spot never cancels a pitch or changes its pay. Only a correction changes it at all, and
  then only its position.
- A spot is never removed or put in another area, and changing it never makes it untried again.
- No line is marked lost by a check that's dated under 30 days after its report, or in the future. A
  pitch counts as lost only the lines that are marked so.
- A stored line stays with the pitch that first reported it, which counts it once.
- A pitch keeps the terms that it was claimed under. Its pay never falls while it stands, and it can
  be canceled only before its shift.
- A pitch is paid only once its shift has ended, and never more than it has earned. Payouts never
  change, and a promoter's add up to what their own pitches were paid.
- A promoter can't change another's pitches, or give a line a verdict.
- From 08:00 on the day after a pitch's date, only the office can change it or add a line to it.

**These are proved of the functions that the routes call,** and not of the routes themselves.
- Shifts keep their hours and never overlap, and the date changes at midnight in Nigeria.
- On a flat map, spots within 300 m are neighbors, and those over 310 m apart aren't.
- Once there are terms, a promoter with no pitch in a shift whose claims are open may have any spot in
  their area that's open for it and that nobody's near. The one exception is a reserved shift, in
  which they may have only an untried spot, and there's then always one that they may have.
- A promoter is refused a spot in another area, and a second pitch in one shift.
- A pitch is shown at the position on its own record.
- A correction is refused as `taken` only if it would put two promoters side by side in a shift that
  hasn't ended.
- The day's board has just the listings of the shifts' boards, each with its shift and the same
  figures, and it names just the reserved shifts.
- A listing's `is_untried` and `is_market_day` come from the spot that's listed.
- Once a line is 30 days old, a check gives it a verdict, and keeps it if it's in use.
- A spot's history has only its own earlier shifts, in order of time, each with the right time of day
  and market day. It has counts only from shifts that are over and reported, and never counts a
  pending line as lost.
- Pending lines make no difference to a spot's `retention`, or its area's.
- A pitch earns commission for just its kept lines, and a trial earns at least its guarantee. A payout
  leaves none of that promoter's ended shifts short of either, and its payments add up to its amount.
- Earnings add up a promoter's shifts that have ended, each once. `earned` is `commission` plus
  `top_up`, and also `paid` plus `due`.
- A promoter can look up only their own pitches, lines, earnings and payouts. A colleague's get the
  same 404 as ones that don't exist.

## What's only tested

- **Routes.** Each gives those functions the right caller, rows, time and parts of the request, and
  saves or sends their answer. A good claim, report, result or correction is accepted and saved.
- **The figures in replies.** src/model.tests compares weeks of random work with a plain model of the
  boards, claims, reserved shifts, reports, results, the due list and pay.
- **Privacy.** Only the right callers can use each route, and no other reply gives away a colleague's
  numbers, pay or pitches. A late report's refusal is the same for any numbers. NOTES.md says what the
  board and a saved report do give away.
- **Positions.** A spot is saved and shown at the degrees that were sent, and a pitch or a repeated
  claim shows its own. Neighbors are right on the globe too. A correction leaves a spot's estimates as
  they were, and its refusal names the right shift.
- **Trials and boards.** A spot's trials are counted rightly, and so are its market days. A shift is
  reserved after four regular ones, and at no other time. The boards are in order.
- **Lines and pay.** Different spellings of a number become the same line, and each payment names the
  right pitch.
- **The estimates.** Each spot is rated on its own history, with no recent shift or report left out or
  repeated. The figures and their rounding are tested on made-up histories and seasons, and not on
  real data. In towns whose spots have busy and quiet shifts, they bring about 95% of the lasting
  customers that knowing the truth would. Where all shifts are alike, they do about as well as rating
  a spot alike all day. In those towns a market day is 2.5 times as busy, and every spot recovers with
  rest. Slumps, markets that are empty on other days, unseen market days and years of hard work are
  tested one spot at a time.
- **The office's account.** A new one shuts out the earlier ones, and no other start shuts out anyone,
  even if it crashes.
- **Failures.** Pages and idempotency keys work, and the service survives races, crashes and disk
  faults.
- **Older data.** Data from before spots had shifts opens with all three on each spot, and shows its
  pitches' positions. A spot that was saved before corrections can be corrected.
