// Which refusal each fault gets, and which comes first. Short legs are in short_legs.tests, and the
// refusals' texts are in problem.tests.
import clothoid { CircuitProblem, Problem, smooth, smooth_circuit }
import vectors { vec2 }
import ./helpers {
  circuit_of, cramped, narrow, rate, rectangle, right_angle, shapes, straight, through,
}

test "a polyline that goes back along a slanted line is told so, and not asked for more room" {
  points = through([(10.1, 20.2), (10.4, 21.1), (10.2, 20.5)])
  expect smooth(points, [10.0], 0.01) fails :turns_back(1)
}

test "a corner that's given twice is refused, whichever way rounding has moved it" {
  (first, second) = each((300.29999999999995, 300.3), (300.3, 300.29999999999995))
  points = through([(0.0, 0.0), (first, 0.0), (second, 0.0), (300.3, 300.0)])
  expect smooth(points, [100.0, 10.0], 0.01) fails :repeated_point(2)
}

test "a near repeat isn't asked for more room, even if its two radii agree" {
  points = through([(0.0, 0.0), (300.0, 0.0), (299.9999999999999, -1e-13), (300.0, 300.0)])
  expect smooth(points, [100.0, 100.0], 0.01) fails :repeated_point(2)
}

test "the limit for a repeat comes from the whole polyline" {
  points = through([(-300.0, 0.0), (0.0, 0.0), (1e-13, 0.0), (0.0, -300.0)])
  expect smooth(points, [100.0, 10.0], 0.01) fails :repeated_point(2)

  alone = smooth(points[1..3], [], 0.01)
  expect shapes(alone) == [:straight] and alone.length == 1e-13
}

test "at map coordinates, a point is repeated at 3 micrometers, but not at 5" {
  var points = through([(499_700.0, 4e6), (499_999.999_997, 4e6), (5e5, 4e6), (5e5, 4_000_300.0)])
  expect smooth(points, [100.0, 10.0], 0.01) fails :repeated_point(2)

  points[1].x = 499_999.999_995
  track = smooth(points, [100.0, 10.0], 0.01)
  expect track.length.to_fixed(6) == "594.964788"
  expect track.pieces.map(piece => piece.corner) == [none, 2, 2, 2, none]
  expect track.pieces[2].curve.end_curvature == 0.1
}

test "a near repeat is named before a later one that's exact" {
  points = through([(0.0, 0.0), (1e-13, 0.0), (300.0, 0.0), (300.0, 0.0)])
  expect smooth(points, [100.0, 10.0], 0.01) fails :repeated_point(1)
}

test "a point that's exactly at the limit is repeated, and one that's a float past it isn't" {
  (largest, limit) = each((11.0, 1.1e-11), (31.0, 3.1e-11), (4e6, 4e-6), (1e12, 1.0), (5e-324, 0.0))
  var points = through([(-largest, 0.0), (0.0, 0.0), (limit, 0.0)])
  expect smooth(points, [100.0], 0.01) fails :repeated_point(2)

  points[2].x = limit.nextafter(largest)
  expect shapes(smooth(points, [100.0], 0.01)) == [:straight]
}

test "a repeat is reported after a point that isn't finite, and before any other fault" {
  // This turns back, or else has a leg that's too long for a float. Its radii and rate are bad too.
  far = each(300.0, 1e308)
  var points = through([(-far, 0.0), (far, 0.0), (0.0, 0.0), (1e-13, 0.0)])
  expect smooth(points, [0.0], 0.0) fails :repeated_point(3)

  points.push(vec2(0.0, each(F64.infinity(), F64.nan())))
  expect smooth(points, [0.0], 0.0) fails :bad_point(4)
}

test "a list that ends with its first point again has point 0 repeated, whatever its radii" {
  points = through(rectangle[..] + [(each(0.0, 1e-13), 0.0)])
  expect smooth_circuit(points, List.filled(each(4, 5), 50.0), rate) fails :repeated_point(0)
}

test "limits that make no sense are refused" {
  points = through([(0.0, 0.0), (9.0, 0.0), (9.0, 9.0), (0.0, 9.0)])
  bad = each(0.0, -1.0, F64.infinity(), F64.nan())
  expect smooth(points, List.filled(each(0, 1, 3, 4), 1.0), 1.0) fails :wrong_radius_count
  expect smooth(points, [1.0, bad], 1.0) fails :bad_radius(2)
  expect smooth(points, [1.0, 1.0], bad) fails :bad_rate
  expect smooth(points, [1.0, 1.7e308], 1.0) fails :out_of_range
}

test "a point that's run straight through still needs a valid radius" {
  expect smooth(through([(0.0, 0.0), (200.0, 0.0), (400.0, 0.0)]), [0.0], rate) fails :bad_radius(1)

  points = through([(200.0, 0.0)] + rectangle[1..] + rectangle[..1])
  expect smooth_circuit(points, [0.0, 50.0, 50.0, 50.0, 50.0], rate) fails :bad_radius(0)
}

test "a reversal is refused before the radii, and the first bad radius before the rate" {
  there_and_back = through([(0.0, 0.0), (400.0, 0.0), (200.0, 0.0)])
  expect smooth(there_and_back, [], 0.0, spiral_length: 0.0) fails :turns_back(1)
  expect smooth(through(rectangle), [-1.0, 0.0], 0.0, spiral_length: 0.0) fails :bad_radius(1)
}

test "a circuit's faults are refused in the same order as a polyline's" {
  points = through(rectangle)
  bad = each(0.0, -1.0, F64.infinity(), F64.nan())
  expect smooth_circuit(points[..2], [], bad) fails :too_few_points
  expect smooth_circuit(points + [vec2(200.0, 300.0), vec2(200.0, 0.0)], [], bad) fails :turns_back(
    0
  )
  expect smooth_circuit(points, List.filled(each(2, 3, 5), bad), bad) fails :wrong_radius_count
  expect smooth_circuit(points, [bad, 50.0, 50.0, bad], bad) fails :bad_radius(0)
  expect smooth_circuit(points, [50.0, 50.0, 50.0, bad], bad) fails :bad_radius(3)
  expect smooth_circuit(points, [500.0, 50.0, 50.0, 50.0], bad) fails :bad_rate
  expect smooth_circuit(points, [1.7e308, 50.0, 50.0, 50.0], rate) fails :out_of_range
}

test "a bad spiral length is refused after a bad rate, and before short legs" {
  (pairs, radius) = each((right_angle, 50.0), (cramped, 100.0), (cramped, 1e4), (straight, 50.0))
  bad = each(0.0, -60.0, F64.infinity(), F64.nan())
  expect smooth(through(pairs), [radius], rate, spiral_length: bad) fails :bad_spiral_length
  expect smooth(through(pairs[..2]), [], rate, spiral_length: bad) fails :bad_spiral_length
  expect smooth(through(pairs), [radius], 0.0, spiral_length: bad) fails :bad_rate
}

test "a circuit's bad spiral length is refused after a bad rate, and before short legs" {
  (points, radii) = (through(each(rectangle, narrow)), List.filled(4, each(50.0, 500.0)))
  bad = each(0.0, -60.0, F64.infinity(), F64.nan())
  expect smooth_circuit(points, radii, rate, spiral_length: bad) fails :bad_spiral_length
  expect smooth_circuit(points, radii, 0.0, spiral_length: bad) fails :bad_rate
}

test "two bends whose room adds up to more than a float holds don't get an infinite shortfall" {
  zigzag = through([(0.0, 0.0), (100.0, 1.0), (0.0, 2.0), (100.0, 3.0)])
  expect smooth(zigzag, [1e306, 1e306], 1.0) fails :out_of_range
}

test "a spiral length that's near the largest float is out of range" {
  expect smooth(through(right_angle), [50.0], rate, spiral_length: 1.7e308) fails :out_of_range
}

test "a lap that's too long for a float is refused" {
  square = [(0.0, 0.0), (3e307, 0.0), (3e307, 3e307), (0.0, 3e307)]
  expect circuit_of(square) succeeds
  expect circuit_of(square[..] + square[..]) fails :out_of_range
}

fn total_length(pairs: [(F64, F64)]) -> F64 fails Problem | CircuitProblem {
  smooth(through(pairs), List.filled(max(pairs.size - 2, 0), 50.0), rate).length
    + circuit_of(pairs).lap.length
}

test "a caller can pass on the refusals of both calls, and tell them apart" {
  expect total_length(rectangle[..1]) fails Problem(:too_few_points)
  expect total_length(rectangle[..2]) fails CircuitProblem(:too_few_points)
}
