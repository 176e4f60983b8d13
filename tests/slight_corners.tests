// Corners that turn by less than a thousandth of a radian. A spiral length doesn't change their
// bends, and rounding can move the slightest of them to a close point.
import vectors { vec2 }
import ../bend { Bend }
import ../clothoid { Path, Point, smooth, smooth_circuit }
import ./helpers {
  bend_at, circuit_of, expect_pose, is_about, lengths, pose, rate, rectangle, shapes, through,
  to_six_places, toward,
}

test "the spiral length is used from a thousandth of a radian, either way" {
  (aside, spiral, length) =
    each((0.999, "1.580348", 2000.000499), (1.001, "60.000000", 2000.000494))
  points = through([(0.0, 0.0), (1000.0, 0.0), (2000.0, aside * each(1.0, -1.0))])
  track = smooth(points, [50.0], rate, spiral_length: 60.0)
  expect shapes(track) == [:straight, :spiral, :spiral, :straight]
  expect to_six_places(lengths(track, :spiral)) == [spiral, spiral]
  expect is_about(track.length, length)
}

test "a turn of just a thousandth of a radian gets the spiral length, and a float less doesn't" {
  turn = each(0.001, -0.001)
  expect Bend.fit(turn, 50.0, rate, 60.0).spiral_length == 60.0

  less = turn.nextafter(0.0)
  expect Bend.fit(less, 50.0, rate, 60.0) == Bend.fit(less, 50.0, rate)
}

test "a corner that barely turns still keeps to its radius" {
  points = through([(0.0, 0.0), (1000.0, 0.0), (2000.0, 0.5)])
  track = smooth(points, [20_000.0], rate, spiral_length: 60.0)
  expect to_six_places(lengths(track, :spiral)) == ["0.125000", "0.125000"]
  expect to_six_places(lengths(track, :arc)) == ["9.874999"]
  expect track.pieces[2].curve.end_curvature == 0.00005 and is_about(track.length, 2000.000125)
}

test "a corner that barely turns leaves room for the next bend, which can't run past it" {
  var points = through([(0.0, 0.0), (300.0, 0.001), (400.0, 0.0), (400.0, 300.0)])
  track = smooth(points, [50.0, 50.0], rate, spiral_length: 60.0)
  expect is_about(track.length, 673.328656) and track.pieces.size == 8
  expect to_six_places(lengths(track, :spiral))
    == ["0.182574", "0.182574", "60.000000", "60.000000"]
  expect to_six_places(lengths(track, :arc)) == ["18.540316"]

  points[1].x = 350.0
  expect smooth(points, [50.0, 50.0], rate, spiral_length: 60.0) fails :too_close([shortfall])
    and (shortfall.from, shortfall.to) == (1, 2)
    and is_about(shortfall.missing, 32.845405)
}

test "a straight that's given to the nearest millimeter fits as it does with no spiral length" {
  points = through([(0.0, 0.0), (50.0, 16.667), (100.0, 33.333), (150.0, 50.0)])
  track = smooth(points, [50.0, 50.0], rate, spiral_length: 60.0)
  expect is_about(track.length, 158.113883) and track.pieces.size == 7
  expect to_six_places(lengths(track, :spiral)) == List.filled(4, "0.212132")
  expect track.pieces == smooth(points, [50.0, 50.0], rate).pieces
}

test "a straight that's moved from map coordinates fits as it does with no spiral length" {
  on_map = through([
    (500_000.1, 4_000_000.1),
    (500_030.2, 4_000_040.3),
    (500_060.3, 4_000_080.5),
    (500_090.4, 4_000_120.7),
  ])

  points = on_map.map(point => point - on_map[0])
  track = smooth(points, [50.0, 50.0], rate, spiral_length: 60.0)
  expect is_about(track.length, 150.660048)
  expect track.pieces == smooth(points, [50.0, 50.0], rate).pieces
}

test "a point 0 that's a nanometer off its straight hardly moves the start line" {
  circuit = circuit_of([(200.0, 1e-9)] + rectangle[1..] + rectangle[..1], 60.0)
  expect_pose(circuit.at(0.0), 200.000158, 0.0, 0.0, 0.0)
  expect is_about(circuit.lap.length, 1293.316862) and circuit.lap.pieces.size == 19
  expect lengths(circuit.lap, :spiral)[..8] == List.filled(8, 60.0)

  bend = circuit.lap.pieces.filter(piece => piece.corner == 0)
  expect to_six_places(bend.map(piece => piece.curve.length)) == ["0.000158", "0.000158"]
}

test "a lap starts where a slight bend at point 0 ends, even if that has an arc" {
  points = through([(1000.0, -0.25), (2000.0, 0.0), (2000.0, 300.0), (0.0, 300.0), (0.0, 0.0)])
  circuit = smooth_circuit(points, [20_000.0, 50.0, 50.0, 50.0, 50.0], rate, spiral_length: 60.0)
  expect is_about(circuit.lap.length, 4493.344879) and circuit.lap.pieces.size == 20
  expect_pose(circuit.at(0.0), 1005.0625, -0.248734, 0.00025)

  expect circuit.progress_at(-5.0)?.lap == -1
  arc = circuit.piece_at(-5.0) else panic("it's within a billion laps")
  expect arc.corner == 0 and arc.shape() == :arc
  expect is_about(arc.curve.length, 9.875) and arc.curve.end_curvature == 0.00005
}

// How far a point is from its straight, which is from a nanometer to over 20 m, and its radius.
data Nudge { size: u8, is_left: Bool, radius: u8 }

fn Nudge.offset(self) -> F64 {
  1.098.powi(Int(@size)) * if @is_left { 1e-9 } else { -1e-9 }
}

// Returns a slanted rectangle that starts with the nudged points, 2,000 apart along one side.
fn rectangle_with(nudges: [Nudge], slant: i8) -> List<Point> {
  side: List<Point> = List.filled_by(nudges.size, at => vec2(2000.0 * F64(at), nudges[at].offset()))
  end = 2000.0 * F64(nudges.size)
  points = side + [vec2(end, 0.0), vec2(end, 300.0), vec2(-2000.0, 300.0), vec2(-2000.0, 0.0)]
  points.map(point => point.rotate(toward(F64(slant))))
}

// The wider of these give even a slight corner an arc.
fn radii_with(nudges: [Nudge]) -> List<F64> {
  nudges.map(nudge => 50.0 + 100.0 * F64(nudge.radius)) + List.filled(4, 50.0)
}

fn turn_at(points: [Point], at: Int) -> F64 {
  behind = points[at] - points[(at - 1).floor_mod(points.size)]
  ahead = points[(at + 1) % points.size] - points[at]
  behind.cross(ahead).atan2(behind.dot(ahead))
}

// Compares a corner's bend with a spiral length of 60 and with none.
fn expect_bend_suits_turn(given: Path, without: Path, points: [Point], at: Int) {
  bend = bend_at(given, at)
  if turn_at(points, at).abs() < 0.001 {
    expect bend == bend_at(without, at)
  } else {
    expect bend[0].length == 60.0 and bend[bend.size - 1].length == 60.0
  }
}

test "a spiral length changes just a polyline's corners of a thousandth of a radian or more" (
  nudges: List<Nudge>,
  slant: i8,
) {
  points = rectangle_with(nudges, slant)
  radii = radii_with(nudges)[1..points.size - 1]
  (given, without) = (smooth(points, radii, rate, 60.0), smooth(points, radii, rate))
  for at in 1..points.size - 1 { expect_bend_suits_turn(given, without, points, at) }
}

test "the same goes for a circuit, whose start line stays put if point 0 barely turns" (
  nudges: List<Nudge>,
  slant: i8,
) {
  (points, radii) = (rectangle_with(nudges, slant), radii_with(nudges))
  given = smooth_circuit(points, radii, rate, 60.0)
  without = smooth_circuit(points, radii, rate)
  for at in 0..points.size { expect_bend_suits_turn(given.lap, without.lap, points, at) }
  if turn_at(points, 0).abs() < 0.001 { expect given.at(0.0) == without.at(0.0) }
}

test "a straight to the nearest millimeter has the same path or short legs at any spiral length" (
  gaps: List<u8>,
  heading: i8,
) {
  // Rounding to millimeters can't turn legs of 3 m by a thousandth of a radian.
  var exact: List<Point> = [each(vec2(0.0, 0.0), vec2(500_000.0, 4_000_000.0))]
  for at, gap in gaps + [0] {
    exact.push(exact[at] + toward(F64(heading)).scale(3.0 + F64(gap)))
  }

  points = exact.map(point => point.map(part => (part * 1000.0).round() / 1000.0))

  // Many of the legs are too short for the wider radius.
  radii = List.filled(gaps.size, each(50.0, 1e6))
  spiral_length = each(0.01, 60.0, 1.7e308)
  without = smooth(points, radii, rate) catch :too_close(shortfalls) {
    expect smooth(points, radii, rate, spiral_length) fails :too_close(same) and same == shortfalls
    return
  }

  expect smooth(points, radii, rate, spiral_length).pieces == without.pieces
}

test "a slight turn among 500,000 close points counts as straight, and is missed by under 3.6 mm" {
  after: List<Point> =
    List.filled_by(500_000, index => { vec2(5e5 + 6.9e-9 * F64(index), 4e6 + 0.001 * F64(index)) })

  track = smooth(through([(5e5, 3.9e6)]) + after, List.filled(499_999, 100.0), 0.01)
  expect shapes(track) == [:straight]
  expect (pose(track, 1e5).position - after[0]).length() < 0.0036
}

// Returns the corner of a track's only bend, and the tightest radius in it.
fn only_bend(track: Path) -> (Int?, F64) {
  bend = track.pieces.filter(piece => piece.corner is not none)
  expect bend.all(piece => piece.corner == bend[0].corner)
  (bend[0].corner, (1.0 / bend[0].curve.end_curvature.abs()).round())
}

test "a slight corner can get the radius of a very close point, unless they have the same one" {
  points = through([
    (499_000.0, 4e6),
    (500_000.0, 4e6),
    (500_000.000_05, 4_000_000.000_000_005),
    (501_000.0, 4_000_000.1),
  ])

  expect only_bend(smooth(points, [20_000.0, 1.0], 0.0004)) == (2, 5000.0)
  expect only_bend(smooth(points.reversed(), [1.0, 20_000.0], 0.0004)) == (2, 20_000.0)
  expect only_bend(smooth(points, [20_000.0, 20_000.0], 0.0004)) == (2, 20_000.0)
  expect only_bend(smooth(points.reversed(), [20_000.0, 20_000.0], 0.0004)) == (2, 20_000.0)
}

test "a corner moves to the next point only if their gap times the turn is within 8 roundings" (
  place: (i8, i8),
  heading: i8,
) {
  corner = vec2(F64(place.0), F64(place.1)).scale(each(1.0, 1e5))
  turn = each(1e-7, 1e-5, 1e-4, 9e-4) * each(1.0, -1.0)
  before = toward(F64(heading))
  after = before.rotate(toward(turn))
  first = corner - before.scale(1000.0)
  rounding = F64.epsilon() * max(first.max_abs_component(), corner.max_abs_component())

  (roundings, bend) = each((7.0, (some(2), 1e6)), (9.5, (some(1), 2e6)))
  close = corner + after.scale(roundings * rounding / turn.abs())
  points = [first, corner, close, corner + after.scale(1000.0)]
  expect only_bend(smooth(points, [2e6, 1e6], 0.0004)) == bend
}

test "on a circuit, a slight corner can get the radius of a close point before it" {
  points = through([(0.0, 1000.0), (-1e-13, 5e-9), (0.0, 0.0), (0.1, -1000.0), (900.0, 0.0)])
  lap = smooth_circuit(points, [50.0, 1.0, 20_000.0, 50.0, 50.0], 0.0004).lap
  expect lap.pieces.any(piece => piece.corner == 1) and lap.pieces.all(piece => piece.corner != 2)
}

test "a slight corner can pass along a run of close points, and get the radius of the last" {
  run: List<Point> = List.filled_by(10, at => vec2(5e5 + 5e-5 * F64(at), 4e6 + 5e-9 * F64(at)))
  points = through([(499_000.0, 4e6)]) + run + through([(501_000.0, 4_000_000.1)])
  expect only_bend(smooth(points, List.filled(9, 20_000.0) + [1.0], 0.0004)) == (10, 5000.0)
}
