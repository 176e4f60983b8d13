// Tries a spiral length on generated tracks whose points are barely off their straights.
import clothoid { Path, Point, smooth, smooth_circuit }
import vectors { vec2 }
import ./helpers { bend_at, rate, toward }

// How far a point is from its straight, which is from a nanometer to over 20 m, and its radius.
data Nudge { size: u8, is_left: Bool, radius: u8 }

fn Nudge.offset(self) -> F64 {
  1.098.powi(Int(@size)) * if @is_left { 1e-9 } else { -1e-9 }
}

// Returns a slanted rectangle that starts with the nudged points, 2,000 apart along one side.
fn rectangle_with(nudges: [Nudge], slant: i8) -> List<Point> {
  side: List<Point> = List.filled_by(nudges.size, at => vec2(2000.0 * F64(at), nudges[at].offset()))
  end = 2000.0 * F64(nudges.size)
  points = side + [vec2(end, 0.0), vec2(end, 300.0), vec2(-2000.0, 300.0), vec2(-2000.0, 0.0)]
  points.map(point => point.rotate(toward(F64(slant))))
}

// The wider of these give even a slight corner an arc.
fn radii_with(nudges: [Nudge]) -> List<F64> {
  nudges.map(nudge => 50.0 + 100.0 * F64(nudge.radius)) + List.filled(4, 50.0)
}

fn turn_at(points: [Point], at: Int) -> F64 {
  behind = points[at] - points[(at - 1).floor_mod(points.size)]
  ahead = points[(at + 1) % points.size] - points[at]
  behind.cross(ahead).atan2(behind.dot(ahead))
}

// Compares a corner's bend with a spiral length of 60 and with none.
fn expect_bend_suits_turn(given: Path, without: Path, points: [Point], at: Int) {
  bend = bend_at(given, at)
  if turn_at(points, at).abs() < 0.001 {
    expect bend == bend_at(without, at)
  } else {
    expect bend[0].length == 60.0 and bend[bend.size - 1].length == 60.0
  }
}

test "a spiral length changes just a polyline's corners of a thousandth of a radian or more" (
  nudges: List<Nudge>,
  slant: i8,
) {
  points = rectangle_with(nudges, slant)
  radii = radii_with(nudges)[1..points.size - 1]
  (given, without) = (smooth(points, radii, rate, 60.0), smooth(points, radii, rate))
  for at in 1..points.size - 1 { expect_bend_suits_turn(given, without, points, at) }
}

test "the same goes for a circuit, whose start line stays put if point 0 barely turns" (
  nudges: List<Nudge>,
  slant: i8,
) {
  (points, radii) = (rectangle_with(nudges, slant), radii_with(nudges))
  given = smooth_circuit(points, radii, rate, 60.0)
  without = smooth_circuit(points, radii, rate)
  for at in 0..points.size { expect_bend_suits_turn(given.lap, without.lap, points, at) }
  if turn_at(points, 0).abs() < 0.001 { expect given.at(0.0) == without.at(0.0) }
}

test "a straight to the nearest millimeter has the same path or short legs at any spiral length" (
  gaps: List<u8>,
  heading: i8,
) {
  // Rounding to millimeters can't turn legs of 3 m by a thousandth of a radian.
  var exact: List<Point> = [each(vec2(0.0, 0.0), vec2(500_000.0, 4_000_000.0))]
  for at, gap in gaps + [0] {
    exact.push(exact[at] + toward(F64(heading)).scale(3.0 + F64(gap)))
  }

  points = exact.map(point => point.map(part => (part * 1000.0).round() / 1000.0))

  // Many of the legs are too short for the wider radius.
  radii = List.filled(gaps.size, each(50.0, 1e6))
  spiral_length = each(0.01, 60.0, 1.7e308)
  without = smooth(points, radii, rate) catch :too_close(shortfalls) {
    expect smooth(points, radii, rate, spiral_length) fails :too_close(same) and same == shortfalls
    return
  }

  expect smooth(points, radii, rate, spiral_length).pieces == without.pieces
}
