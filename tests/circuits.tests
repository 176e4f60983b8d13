// Fits the circuits whose answers are known, through what a user can call.
import clothoid { Circuit, Pose, Progress, smooth, smooth_circuit }
import math { pi, tau }
import vectors { vec2 }
import ./helpers { bend_at, circuit_of, expect_pose, is_about, rate, rectangle, through }

const clockwise = [(0.0, 0.0), (0.0, 300.0), (400.0, 300.0), (400.0, 0.0)]
const eight = [(0.0, 0.0), (300.0, 300.0), (300.0, -300.0), (-300.0, 300.0), (-300.0, -300.0)]

// Returns the rectangle with a point on its first side as point 0.
fn started_at(x: F64) -> Circuit { circuit_of([(x, 0.0)] + rectangle[1..] + rectangle[..1]) }

test "a lap starts where the bend at point 0 ends" {
  circuit = circuit_of(rectangle)
  pieces = circuit.lap.pieces
  expect is_about(circuit.lap.length, 1299.295762) and circuit.whole_turns == 1
  expect pieces.map(piece => piece.corner)
    == [none, 1, 1, 1, none, 2, 2, 2, none, 3, 3, 3, none, 0, 0, 0]
  expect pieces[0].shape() == :straight and pieces[15].shape() == :spiral
  expect_pose(circuit.lap.at(0.0), 76.857938, 0.0, 0.0)
}

test "a lap starts at point 0 if that's on a straight, which it splits" {
  lap = started_at(150.0).lap
  expect is_about(lap.length, 1299.295762) and lap.pieces.size == 17
  expect lap.at(0.0) == Pose { position: vec2(150.0, 0.0) }

  (first, last) = (lap.pieces[0], lap.pieces[16])
  expect first.shape() == :straight and is_about(first.curve.length, 173.142062)
  expect last.shape() == :straight and is_about(last.curve.length, 73.142062)
}

test "a lap starts and ends on the same leg, a whole turn apart" {
  straights = started_at(150.0).lap.pieces.filter(piece => piece.shape() == :straight)
  expect straights.map(piece => piece.curve.start.heading / pi) == [0.0, 0.5, 1.0, 1.5, 2.0]
}

test "a bend that runs past point 0 moves the start line to its end on that leg" {
  late = started_at(380.0).lap
  expect is_about(late.length, 1299.295762) and late.pieces.size == 16
  expect late.pieces[0].shape() == :spiral and late.pieces[0].corner == 1
  expect_pose(late.at(0.0), 323.142062, 0.0, 0.0)

  early = started_at(20.0).lap
  expect is_about(early.length, 1299.295762) and early.pieces.size == 16
  expect_pose(early.at(0.0), 76.857938, 0.0, 0.0)
}

// Returns how much of each leg a right angle takes, to the last bit.
fn corner_room() -> F64 { circuit_of(rectangle).lap.pieces[0].curve.start.position.x }

test "a point 0 that's just where a bend ends leaves no sliver of a straight" {
  x = each(corner_room(), 400.0 - corner_room())
  lap = started_at(x).lap
  expect lap.pieces.size == 16 and lap.at(0.0)?.position == vec2(x, 0.0)
}

test "if two bends touch, the start line is where they meet" {
  side = 2.0 * corner_room()
  square = [(side, 0.0), (side, side), (0.0, side), (0.0, 0.0)]
  first = each(0.0, 1.0, corner_room(), 150.0)
  lap = circuit_of([(first, 0.0)] + square[..if first == 0.0 { 3 } else { 4 }]).lap
  expect lap.pieces.size == 12 and lap.pieces[0].corner == 1
  expect lap.at(0.0) == Pose { position: vec2(corner_room(), 0.0) }
}

test "a circuit fits even if the middle of a leg is in a bend" {
  points = through([(0.0, 0.0), (400.0, 0.0), (400.0, 170.0), (0.0, 170.0)])
  radii = [20.0, 50.0, 50.0, 70.0]
  lap = smooth_circuit(points, radii, rate).lap
  expect is_about(lap.length, 1034.285370) and lap.pieces.size == 15
  expect lap.pieces.filter(piece => piece.corner == 0).map(piece => piece.shape())
    == [:spiral, :spiral]
  expect_pose(lap.at(0.0), 74.606030, 0.0, 0.0)

  cut = through([(0.0, 85.0)])
  expect smooth(cut + points + cut, radii, rate) fails :too_close([shortfall])
    and is_about(shortfall.missing, 3.575947)
}

test "a lap that ends in a hairpin's long spiral still makes one whole turn" {
  side = each(1.0, -1.0)
  points = through([(0.0, 0.0), (1e5, -500.0 * side), (1e5, 500.0 * side)])
  circuit = smooth_circuit(points, [1.0, 50.0, 50.0], rate)
  expect bend_at(circuit.lap, 0).size == 2 and F64(circuit.whole_turns) == side
}

test "a circuit can go either way round, cross itself, or go round twice" {
  expect circuit_of(clockwise).whole_turns == -1
  expect circuit_of(eight).whole_turns == 0 and is_about(circuit_of(eight).lap.length, 2364.385354)
  expect circuit_of(rectangle[..] + rectangle[..]).whole_turns == 2
}

fn progress(circuit: Circuit, distance: F64) -> Progress {
  circuit.progress_at(distance) else panic("it's within a billion laps")
}

test "a negative distance is on an earlier lap" {
  circuit = circuit_of(rectangle)
  expect_pose(circuit.at(-10.0), 66.858338, 0.066665, -0.02, 0.004)
  expect progress(circuit, -10.0).lap == -1
  expect is_about(progress(circuit, -10.0).distance, 1289.295762)
  expect circuit.piece_at(-10.0) == circuit.lap.pieces[15]
}

test "the heading keeps counting by each lap's whole turns" {
  circuit = circuit_of(rectangle)
  expect_pose(circuit.at(3000.0), 400.0, 103.442474, 14.137167)
  expect progress(circuit, 3000.0).lap == 2
  expect is_about(progress(circuit, 3000.0).distance, 401.408476)

  expect_pose(circuit_of(clockwise).at(1400.0), 0.0, 177.562176, -4.712389)
  expect_pose(circuit_of(eight).at(-10_000.0), -300.0, -48.637756, -1.570796)
  expect progress(circuit_of(eight), -10_000.0).lap == -5
}

test "a star makes two whole turns on each lap" {
  star = [(0.0, 1000.0), (600.0, -800.0), (-950.0, 300.0), (950.0, 300.0), (-600.0, -800.0)]
  circuit = circuit_of(star)
  expect circuit.whole_turns == -2 and is_about(circuit.lap.length, 8523.624283)
  expect progress(circuit, -10_000.0).lap == -2
  expect is_about(progress(circuit, -10_000.0).distance, 7047.248565)
  expect_pose(circuit.at(-10_000.0), -468.794615, -406.383846, 13.815416)
}

test "a lap can start with a heading of half a circle" {
  circuit = circuit_of([(200.0, 0.0)] + clockwise[..])
  expect_pose(circuit.at(0.0), 200.0, 0.0, 3.141593)
  expect progress(circuit, 1400.0).lap == 1
  expect_pose(circuit.at(1400.0), 99.295762, 0.0, -3.141593)
}

test "the start line belongs to the later lap, and to its first piece" {
  circuit = circuit_of(rectangle)
  expect_pose(circuit.at(circuit.lap.length), 76.857938, 0.0, 6.283185)

  for lap in List.filled_by(100, index => index - 50)
      + [-1_000_000_000, 999_999_999, 1_000_000_000] {
    line = F64(lap) * circuit.lap.length
    expect circuit.progress_at(line) == Progress { lap, distance: 0.0 }
    expect circuit.piece_at(line) == circuit.lap.pieces[0]
    expect circuit.at(line) == Pose { position: vec2(corner_room(), 0.0), heading: F64(lap) * tau }
  }
}

test "a float to either side of a start line is on that side's lap" (far: i16) {
  circuit = circuit_of(rectangle)
  lap = Int(far) * each(0, 1, 30_001)
  line = F64(lap) * circuit.lap.length
  (before, after) = (line.nextafter(-1e300), line.nextafter(1e300))
  expect progress(circuit, before).lap == lap - 1 and progress(circuit, after).lap == lap
  expect circuit.piece_at(before) == circuit.lap.pieces[15]
  expect circuit.piece_at(after) == circuit.lap.pieces[0]
}

test "a distance that's barely negative has the pose of distance 0, and is still on lap -1" {
  circuit = circuit_of(rectangle)
  expect_pose(circuit.at(-1e-20), 76.857938, 0.0, 0.0)
  expect progress(circuit, -1e-20).lap == -1
  expect progress(circuit, -1e-20).distance < circuit.lap.length
  expect circuit.progress_at(-0.0) == Progress { lap: 0, distance: 0.0 }
}

test "curvature doesn't jump at distance 0, even after a spiral that's only a float long" {
  circuit = smooth_circuit(through(rectangle), List.filled(4, 50.0), each(rate, 1e12))
  expect circuit.at(-1e-20)?.curvature == 0.0
  expect circuit.piece_at(-1e-20) == circuit.lap.pieces[15]
}

test "what's left of a piece can be too small to add, as README.md warns" {
  (circuit, distance) = (circuit_of(rectangle), 1545.5798859278725)
  piece = circuit.piece_at(distance) else panic("it's within a billion laps")
  left = piece.end - progress(circuit, distance).distance
  expect left > 0.0 and distance + left == distance
}

test "a piece's end less its start can be off its curve, as README.md warns" {
  pieces = circuit_of(rectangle).lap.pieces
  expect pieces.count(piece => piece.curve.at(piece.end - piece.start) is none) == 8
}

test "a far lap loses no digits of the distance into it" (far: i32) {
  circuit = circuit_of(rectangle)
  distance = F64(far) * 600.1 + 0.5
  expect progress(circuit, distance).distance == distance.floor_mod(circuit.lap.length)
  expect F64(progress(circuit, distance).lap) == (distance / circuit.lap.length).floor()
}

test "there's no answer past a billion laps, or for a distance that isn't finite" {
  circuit = circuit_of(rectangle)
  just_past = (1e9 * circuit.lap.length).nextafter(2e12)
  distance = each(just_past, 2e12, 1.7e308, F64.infinity(), F64.nan()) * each(1.0, -1.0)
  expect circuit.at(distance) is none and circuit.piece_at(distance) is none
  expect circuit.progress_at(distance) is none
}

test "every finite distance has a pose if a billion laps are too long for a float" {
  circuit = circuit_of([(0.0, 0.0), (3e307, 0.0), (3e307, 3e307), (0.0, 3e307)])
  expect circuit.at(each(F64.max_value(), -F64.max_value())) is some(pose)
    and pose.position.is_finite()
  expect progress(circuit, -F64.max_value()).lap == -2
  expect circuit.at(F64.infinity()) is none
}
