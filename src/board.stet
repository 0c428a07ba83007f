// The routes that rank spots: a promoter's boards, and the office's view of a whole area.
import format { Flat }
import json { Json }
import time { Date }
import server/http { Request, SignedIn, Staff }
import server/verbs { Verbs }
import ./access { Viewer }
import ./calendar { is_market_day, Shift, Slot }
import ./estimates/estimate { Estimate }
import ./estimates/history { history }
import ./estimates/priors { priors_of }
import ./geography { Area }
import ./placement { Situation }
import ./state { database, Spot, State }

pub fn add_routes(edit router: http.Router<Text>) {
  router.read("GET /board", show_board)
  router.read("GET /board/day", show_day_board)
  router.read("GET /estimates", show_estimates)
}

internal data Listing is Json {
  spot_id: Text,
  name: Text,
  latitude: F64,
  longitude: F64,
  is_untried: Bool,
  is_market_day: Bool,
  estimate: Estimate,
}

data Board is Json { date: Date, shift: Shift, is_reserved: Bool, spots: List<Listing> }
data BoardWanted is http.Query { shift: Shift }

fn show_board(caller: SignedIn<Text>, request: Request, wanted: BoardWanted) -> Board {
  now = Clock.now()
  database.read(request, state => {
    area = Viewer(caller.id, caller.role).as_promoter(state).area
    board_for(state, caller.id, area, wanted.shift, now)
  })
}

// The spots that the promoter could claim now, in one of today's shifts.
fn board_for(state: State, promoter_id: Str, area: Area, shift: Shift, now: Moment) -> Board {
  slot = Slot { date: calendar.date_at(now), shift }
  situation = Situation(state, promoter_id, area, slot, now)
  spots = rank(
    state,
    area,
    slot,
    now,
    (id, spot) => situation.refusal(spot, state.is_untried(id)) is none,
  )
  Board { date: slot.date, shift, is_reserved: situation.is_reserved, spots }
}

// A listing's own fields, after the shift whose board it's from.
data DayListing is Json { shift: Shift, listing: Flat<Listing> }

data DayBoard is Json { date: Date, reserved_shifts: List<Shift>, options: List<DayListing> }

// All three boards are made in one read, so they're of the same moment.
fn show_day_board(caller: SignedIn<Text>, request: Request) -> DayBoard {
  now = Clock.now()
  database.read(request, state => {
    area = Viewer(caller.id, caller.role).as_promoter(state).area
    merge(
      calendar.date_at(now),
      Shift.all.map(shift => board_for(state, caller.id, area, shift, now)),
    )
  })
}

// The sort is stable and the figures are already rounded, so ties keep the order of `boards`.
fn merge(date: Date, boards: [Board]) -> DayBoard {
  // It has all that each board has, and nothing else.
  claim result.options.size == boards.sum(board => board.spots.size)
  claim every board in boards {
    every listing in board.spots {
      any option in result.options { is_same_listing(option, listing, board.shift) }
    }
  }

  claim every option in result.options {
    any board in boards {
      any listing in board.spots { is_same_listing(option, listing, board.shift) }
    }
  }

  claim every shift: Shift {
    result.reserved_shifts.has(shift)
      == boards.any(board => board.shift == shift and board.is_reserved)
  }

  var options = boards.flat_map(board => {
    board.spots.map(listing => DayListing { shift: board.shift, listing: Flat(listing) })
  })

  options.sort_by(option => -option.listing.value.estimate.expected_customers)
  reserved_shifts = boards.filter(board => board.is_reserved).map(board => board.shift)
  DayBoard { date, reserved_shifts, options }
}

spec fn is_same_listing(option: DayListing, listing: Listing, shift: Shift) -> Bool {
  option.shift == shift and identical(option.listing.value, listing)
}

data Estimates is Json { date: Date, shift: Shift, spots: List<Listing> }
data EstimatesWanted is http.Query { area: Area, shift: Shift }

// Every spot in an area, including those that are taken or closed.
fn show_estimates(_: Staff<Text>, request: Request, wanted: EstimatesWanted) -> Estimates {
  now = Clock.now()
  slot = Slot { date: calendar.date_at(now), shift: wanted.shift }
  spots = database.read(request, state => rank(state, wanted.area, slot, now, (_, _) => true))
  Estimates { date: slot.date, shift: slot.shift, spots }
}

// The spot that's expected to bring the most lasting customers comes first.
internal fn rank(
  state: State,
  area: Str,
  slot: Slot,
  now: Moment,
  is_listed: fn(Str, Spot) -> Bool,
) -> List<Listing> {
  claim every listing in result { is_true_listing(listing, state, area, slot) }

  spots = state.spots.all_with_key(it => it.area, area).to_list()
  histories = spots.map(((id, spot)) => history(state, id, spot, slot, now))
  priors = priors_of(histories, spots.map(((_, spot)) => not spot.market_days.is_empty()))

  var listings = List<Listing>()
  for at, (id, spot) in spots {
    invariant every listing in listings { is_true_listing(listing, state, area, slot) }

    if not is_listed(id, spot) { continue }
    has_market = is_market_day(spot.market_days, slot.date)
    listings.push(Listing {
      spot_id: id,
      name: spot.name,
      latitude: spot.position.latitude(),
      longitude: spot.position.longitude(),
      is_untried: state.is_untried(id),
      is_market_day: has_market,
      estimate: estimate.estimate(histories[at], priors[at], slot.starts(), slot.shift, has_market),
    })
  }

  listings.sort_by(listing => -listing.estimate.expected_customers)
  for edit listing in listings {
    invariant every other in listings { is_true_listing(other, state, area, slot) }

    listing.estimate = listing.estimate.rounded()
  }

  listings
}

// It's of a spot in this area, and is marked as that spot is.
spec fn is_true_listing(listing: Listing, state: State, area: Str, slot: Slot) -> Bool {
  state.spots.row(listing.spot_id) is some(spot)
    and spot.area == area
    and listing.is_untried == state.is_untried(listing.spot_id)
    and listing.is_market_day == is_market_day(spot.market_days, slot.date)
}
