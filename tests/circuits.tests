// Fits the circuits whose answers are known, through what a user can call.
import clothoid { Circuit, Point, Pose, smooth, smooth_circuit }
import vectors { vec2 }

const rate = 0.0004
const rectangle = [(0.0, 0.0), (400.0, 0.0), (400.0, 300.0), (0.0, 300.0)]
const clockwise = [(0.0, 0.0), (0.0, 300.0), (400.0, 300.0), (400.0, 0.0)]
const eight = [(0.0, 0.0), (300.0, 300.0), (300.0, -300.0), (-300.0, 300.0), (-300.0, -300.0)]

fn through(pairs: [(F64, F64)]) -> List<Point> { pairs.map(((x, y)) => vec2(x, y)) }

fn fit(pairs: [(F64, F64)]) -> Circuit {
  smooth_circuit(through(pairs), List.filled(pairs.size, 50.0), rate)
}

// Returns the rectangle with a point on its first side as point 0.
fn started_at(x: F64) -> Circuit { fit([(x, 0.0)] + rectangle[1..] + rectangle[..1]) }

fn is_about(number: F64, rounded: F64) -> Bool { number.is_near(rounded, 5e-7) }

fn expect_pose(found: Pose?, x: F64, y: F64, heading: F64, curvature: F64 = 0.0) {
  pose = found else panic("there's a pose")
  expect is_about(pose.position.x, x) and is_about(pose.position.y, y)
  expect is_about(pose.heading, heading) and is_about(pose.curvature, curvature)
}

test "a lap starts where the bend at point 0 ends" {
  circuit = fit(rectangle)
  pieces = circuit.lap.pieces
  expect is_about(circuit.lap.length, 1299.295762) and circuit.whole_turns == 1
  expect pieces.map(piece => piece.corner)
    == [none, 1, 1, 1, none, 2, 2, 2, none, 3, 3, 3, none, 0, 0, 0]
  expect pieces[0].shape() == :straight and pieces[15].shape() == :spiral
  expect_pose(circuit.lap.at(0.0), 76.857938, 0.0, 0.0)
}

test "a lap starts at point 0 if that's on a straight, which it splits" {
  lap = started_at(150.0).lap
  expect is_about(lap.length, 1299.295762) and lap.pieces.size == 17
  expect lap.at(0.0) == Pose { position: vec2(150.0, 0.0) }

  (first, last) = (lap.pieces[0], lap.pieces[16])
  expect first.shape() == :straight and is_about(first.curve.length, 173.142062)
  expect last.shape() == :straight and is_about(last.curve.length, 73.142062)
}

test "a bend that runs past point 0 moves the start line to its end on that leg" {
  late = started_at(380.0).lap
  expect is_about(late.length, 1299.295762) and late.pieces.size == 16
  expect late.pieces[0].shape() == :spiral and late.pieces[0].corner == 1
  expect_pose(late.at(0.0), 323.142062, 0.0, 0.0)

  early = started_at(20.0).lap
  expect is_about(early.length, 1299.295762) and early.pieces.size == 16
  expect_pose(early.at(0.0), 76.857938, 0.0, 0.0)
}

// Returns how much of each leg a right angle takes, to the last bit.
fn setback() -> F64 { fit(rectangle).lap.pieces[0].curve.start.position.x }

test "a point 0 that's just where a bend ends leaves no sliver of a straight" {
  x = each(setback(), 400.0 - setback())
  lap = started_at(x).lap
  expect lap.pieces.size == 16 and lap.at(0.0)?.position == vec2(x, 0.0)
}

test "if two bends touch, the start line is where they meet" {
  side = 2.0 * setback()
  square = [(side, 0.0), (side, side), (0.0, side), (0.0, 0.0)]
  first = each(0.0, 1.0, setback(), 150.0)
  lap = fit([(first, 0.0)] + square[..if first == 0.0 { 3 } else { 4 }]).lap
  expect lap.pieces.size == 12 and lap.pieces[0].corner == 1
  expect lap.at(0.0) == Pose { position: vec2(setback(), 0.0) }
}

test "a circuit fits even if the middle of a leg is in a bend" {
  points = through([(0.0, 0.0), (400.0, 0.0), (400.0, 170.0), (0.0, 170.0)])
  radii = [20.0, 50.0, 50.0, 70.0]
  lap = smooth_circuit(points, radii, rate).lap
  expect is_about(lap.length, 1034.285370) and lap.pieces.size == 15
  expect lap.pieces.filter(piece => piece.corner == 0).map(piece => piece.shape())
    == [:spiral, :spiral]
  expect_pose(lap.at(0.0), 74.606030, 0.0, 0.0)

  cut = through([(0.0, 85.0)])
  expect smooth(cut + points + cut, radii, rate) fails :too_close([shortfall])
    and is_about(shortfall.missing, 3.575947)
}

test "a circuit can go either way round, cross itself, or go round twice" {
  expect fit(clockwise).whole_turns == -1
  expect fit(eight).whole_turns == 0 and is_about(fit(eight).lap.length, 2364.385354)
  expect fit(rectangle[..] + rectangle[..]).whole_turns == 2
}

fn expect_short(pairs: [(F64, F64)], legs: [(Int, Int)]) {
  expect fit(pairs) fails :too_close(shortfalls)
    and shortfalls.map(shortfall => (shortfall.from, shortfall.to)) == legs
    and shortfalls.all(shortfall => is_about(shortfall.missing, 3.715876))
}

test "the leg that closes a circuit is listed once and last, even if it runs through point 0" {
  narrow = [(0.0, 0.0), (400.0, 0.0), (400.0, 150.0), (0.0, 150.0)]
  expect_short(narrow, [(1, 2), (3, 0)])
  expect_short([(0.0, 75.0)] + narrow[..], [(2, 3), (4, 1)])
  expect_short(narrow[1..] + narrow[..1], [(0, 1), (2, 3)])
}

test "a list that ends with its first point again has point 0 repeated, whatever its radii" {
  points = through(rectangle[..] + [(each(0.0, 1e-13), 0.0)])
  expect smooth_circuit(points, List.filled(each(4, 5), 50.0), rate) fails :repeated_point(0)
}

test "a circuit's faults are refused in the same order as a polyline's" {
  points = through(rectangle)
  bad = each(0.0, -1.0, F64.infinity(), F64.nan())
  expect smooth_circuit(points[..2], [], bad) fails :too_few_points
  expect smooth_circuit(points + [vec2(200.0, 300.0), vec2(200.0, 0.0)], [], bad) fails :turns_back(
    0
  )
  expect smooth_circuit(points, List.filled(each(2, 3, 5), bad), bad) fails :wrong_radius_count
  expect smooth_circuit(points, [bad, 50.0, 50.0, bad], bad) fails :bad_radius(0)
  expect smooth_circuit(points, [50.0, 50.0, 50.0, bad], bad) fails :bad_radius(3)
  expect smooth_circuit(points, [500.0, 50.0, 50.0, 50.0], bad) fails :bad_rate
  expect smooth_circuit(points, [1.7e308, 50.0, 50.0, 50.0], rate) fails :out_of_range
}

test "a lap that's too long for a float is refused" {
  square = [(0.0, 0.0), (3e307, 0.0), (3e307, 3e307), (0.0, 3e307)]
  expect fit(square) succeeds
  expect fit(square[..] + square[..]) fails :out_of_range
}
