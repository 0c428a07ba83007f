import ./estimate { estimate, Estimate }
import ./samples { is_within_a_quarter, prior_beside, start_of, usual, visit_in }

fn rested(visits: List<Visit>, shift: Shift) -> Estimate {
  estimate(visits, usual, start_of(5_000), shift, false)
}

test "it finds each shift's worth, whichever are the busy ones" {
  rates: [u16; 3] = [each(5, 30), each(5, 30), each(5, 30)]
  visits = List.filled_by(18, i => visit_in(Shift.all[i % 3], 28 * i, rates[i % 3]))
  for shift in Shift.all {
    expect is_within_a_quarter(rested(visits, shift).worth, F64(rates[Int(shift)]) / 2.0)
  }
}

test "a shift with no reports leans on both the spot's other shifts and its area" {
  (shift, sign_ups) = (each(Shift.afternoon, Shift.evening), u16(each(0, 40)))
  visits = List.filled_by(6, i => visit_in(:morning, 28 * i, sign_ups))
  (area, own) = (5.0, rested(visits, :morning).worth)
  expect 0.25 < (rested(visits, shift).worth - area) / (own - area) < 0.75
}

// The spot is never worn, and each quiet evening comes just after a busy morning.
test "a quiet shift isn't mistaken for wear" {
  var visits = List<Visit>()
  for week in 0..8 {
    visits.push(visit_in(:morning, 7 * week, 30))
    visits.push(visit_in(:evening, 7 * week, 5))
    visits.push(visit_in(:morning, 7 * week + 1, 30))
  }

  next_morning = estimate(visits, usual, start_of(51), :morning, false)
  expect next_morning.freshness > 0.9 and next_morning.expected_customers > 13.0
  expect is_within_a_quarter(rested(visits, :evening).worth, 2.5)
}

// Its shifts are alike, but it's worked all day, so its evenings always bring the least.
test "wear isn't mistaken for a quiet shift" {
  var visits = List<Visit>(), crowd = 40.0
  for day in 0..84 {
    for shift in Shift.all {
      if day % 14 >= 2 { continue }
      visits.push(visit_in(shift, day, u16(crowd.round().to_int_clamped(0, 40))))
      crowd *= 0.75
    }

    crowd += (40.0 - crowd) * 0.3
  }

  shown = estimate(visits, prior_beside([visits]), start_of(500), each(Shift.all), false)
  expect is_within_a_quarter(shown.worth, 20.0)
}

// Its shifts are alike, but its mornings are mostly worked on market days, and its evenings never.
test "a market day isn't mistaken for a busy shift" {
  visits = List.filled_by(24, i => match i % 6 {
    0 => visit_in(:morning, 28 * i, 10)
    1..=3 => visit_in(:morning, 28 * i, 30, is_market_day: true)
    else => visit_in(:evening, 28 * i, 10)
  })

  for shift in [Shift.morning, Shift.evening] {
    expect is_within_a_quarter(rested(visits, shift).worth, 5.0)
  }

  expect 2.5 < rested(visits, :morning).market_boost < 3.5
}
