test "a refusal reads as a sentence" {
  refusal = Problem.too_close([
    Shortfall { from: 1, to: 2, missing: 2.5 },
    Shortfall { from: 4, to: 6, missing: 10.0 },
  ])

  expect refusal.text()
    == "points 1 and 2 need to be 2.5 farther apart; points 4 and 6 need to be 10 farther apart"
}

test "the text for a repeat is true of a near one too" {
  expect Problem.repeated_point(2).text()
    == "point 2 is the same as the one before it, or very nearly"
}

test "a refusal that's about one point names it" {
  refusal = each(Problem.bad_point(7), :repeated_point(7), :turns_back(7), :bad_radius(7))
  expect refusal.text().contains("point 7")
}

test "the refusal says what's wrong with the spiral length" {
  expect Problem.bad_spiral_length.text() == "the spiral length must be positive and finite"
}

test "a circuit's refusals give its own limits" {
  expect CircuitProblem.too_few_points.text() == "a circuit needs at least three points"
  expect CircuitProblem.wrong_radius_count.text() == "there must be one radius for each point"
  expect CircuitProblem.turns_back(0).text() == "the circuit turns straight back at point 0"
}

test "only point 0 is said to match the last" {
  expect CircuitProblem.repeated_point(0).text()
    == "point 0 is the same as the last point, or very nearly"
  expect CircuitProblem.repeated_point(1).text()
    == "point 1 is the same as the one before it, or very nearly"
}

test "a circuit's other refusals read as a polyline's do" {
  closing = Shortfall { from: 3, to: 0, missing: 2.5 }
  expect CircuitProblem.too_close([closing]).text() == "points 3 and 0 need to be 2.5 farther apart"
  expect CircuitProblem.bad_point(0).text() == "point 0 isn't finite"
  expect CircuitProblem.bad_radius(0).text() == "the radius at point 0 must be positive and finite"
  expect CircuitProblem.bad_rate.text() == Problem.bad_rate.text()
  expect CircuitProblem.bad_spiral_length.text() == Problem.bad_spiral_length.text()
  expect CircuitProblem.out_of_range.text() == Problem.out_of_range.text()
}
