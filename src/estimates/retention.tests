import ./samples { estimate_next, start_of, Step, usual, visit, visits_of }

test "fewer lines that last beat more that lapse" {
  loyal = List.filled_by(5, i => visit(10 * i, 10, kept: 9, lost: 1))
  fickle = List.filled_by(5, i => visit(10 * i, 30, kept: 3, lost: 27))
  expect estimate(loyal, usual, start_of(90), :morning, false).worth
    > 2.0 * estimate(fickle, usual, start_of(90), :morning, false).worth
}

test "a spot's retention counts its area's as ten judged lines" {
  visits = [visit(0, 100, kept: 25, lost: 5)]
  expect estimate(visits, usual, start_of(50), :morning, false).retention == 0.75
}

test "pending lines never move a spot's retention" (steps: List<Step>) {
  expect estimate_next(visits_of(steps, true)).retention
    == estimate_next(visits_of(steps, false)).retention
}
