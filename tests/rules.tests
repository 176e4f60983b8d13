// Tries the rules in NOTES.md on generated polylines, through what a user can call.
import clothoid { Path, Piece, Point, Pose, Shortfall, smooth }
import math { pi }
import vectors { vec2 }
import ./helpers { Plan, bend_at, pose, toward }

// A turn at a corner, and the leg after it. Turns go up to nearly a half circle each way.
data Move { turn: i8, radius: u8, length: u8 }

// The shorter length is too short for the rate at many corners, and the longer one at very few.
const spiral_lengths: List<F64?> = [none, 1.0, 40.0]

// Turns are never 0, so that every point but the ends is a corner.
fn Move.angle(self) -> F64 { (F64(@turn) + 0.5) * pi / 130.0 }

// Each leg is longer by its entry in `extra`.
fn plan_of(moves: [Move], rate: u8, extra: [F64], spiral_length: F64? = none) -> Plan {
  var heading = 2.0, points: List<Point> = [vec2(-310.5, 77.7)]
  points.push(points[0] + toward(heading).scale(50.0 + extra[0]))
  for index, move in moves {
    heading += move.angle()
    length = F64(move.length) + 1.0 + extra[index + 1]
    points.push(points[index + 1] + toward(heading).scale(length))
  }

  radii = moves.map(move => F64(move.radius) / 4.0 + 0.3)
  Plan { points, radii, max_rate: 0.001 * (F64(rate) + 1.0), spiral_length }
}

// Returns a plan whose legs were lengthened by a fraction of what they were said to lack.
fn lengthened(moves: [Move], rate: u8, fraction: F64, spiral_length: F64? = none) -> Plan {
  var extra = List.filled(moves.size + 1, 0.0)
  for shortfall in plan_of(moves, rate, extra, spiral_length).shortfalls() {
    extra[shortfall.from] = shortfall.missing * fraction
  }

  plan_of(moves, rate, extra, spiral_length)
}

test "adding the missing lengths is enough" (moves: List<Move>, rate: u8) {
  expect lengthened(moves, rate, 1.0, each(spiral_lengths)).shortfalls() == []
}

test "adding the missing lengths is enough for slight turns, which rounding affects most" {
  moves = List.filled(4, Move { turn: 0, radius: 0, length: 0 })
  expect lengthened(moves, 0, 1.0, each(spiral_lengths)).shortfalls() == []
}

test "adding the missing lengths is enough for a bend of any size, anywhere" (
  place: (i8, i8),
  heading: i8,
  turn: u8,
) {
  size = each(1e-4, 0.01, 1.0, 100.0)
  corner = vec2(F64(place.0), F64(place.1)).scale(each(1.0, 1e5))

  // Outside this range, the rounding of a moved point can change the turn too much (NOTES.md).
  angle = (20.0 + 140.0 * F64(turn) / 255.0).to_radians()
  length = size / each(10.0, 5.0)
  points: List<Point> = [
    corner - toward(F64(heading)).scale(length),
    corner,
    corner + toward(F64(heading) + angle).scale(length),
  ]

  var plan = Plan { points, radii: [size], max_rate: 2.0 / size / size }

  // Only the shortest of these legs can be repeats, and only from 10^7 out.
  limit = plan.largest_coordinate() / 1e12
  if [1, 2].first_where(at => (points[at] - points[at - 1]).length() <= limit) is some(repeat) {
    expect plan.smooth() fails :repeated_point(named) and named == repeat
    return
  }

  expect plan.shortfalls().size == 2
  for shortfall in plan.shortfalls() {
    edit end = plan.points[if shortfall.from == 0 { 0 } else { 2 }]
    end += (end - corner).scale(shortfall.missing / (end - corner).length())
  }

  expect plan.smooth() succeeds
}

// Adds a thousandth less than each leg lacks. What's reported also has a margin, of a billionth of
// the length that the leg needs, so that comes off first.
fn expect_less_is_refused(moves: [Move], rate: u8, spiral_length: F64? = none) {
  plan = lengthened(moves, rate, 0.0, spiral_length)
  before = plan.shortfalls()
  var extra = List.filled(moves.size + 1, 0.0)
  for shortfall in before {
    needed = (plan.points[shortfall.to] - plan.points[shortfall.from]).length() + shortfall.missing
    extra[shortfall.from] = (shortfall.missing - 1e-9 * needed) * 0.999
  }

  after = plan_of(moves, rate, extra, spiral_length).shortfalls()
  expect after.map(shortfall => shortfall.from) == before.map(shortfall => shortfall.from)
}

test "adding less than the missing lengths isn't" (moves: List<Move>, rate: u8) {
  expect_less_is_refused(moves, rate, each(spiral_lengths))
}

test "adding less isn't enough for a leg that very nearly fits" {
  expect_less_is_refused([Move { turn: 63, radius: 206, length: 0 }], 216)
}

test "pieces join without a jump, from the first point to the last" (moves: List<Move>, rate: u8) {
  plan = lengthened(moves, rate, each(1.0, 1.5), each(spiral_lengths))
  track = plan.smooth()
  var reached = Pose { position: plan.points[0], heading: 2.0 }, distance = 0.0
  for piece in track.pieces {
    start = pose(track, piece.start)
    expect piece.start == distance and start.curvature == reached.curvature
    expect (start.position - reached.position).length() < 1e-9
    expect start.heading.is_near(reached.heading, 1e-10)
    reached = piece.curve.end()
    distance = piece.end
  }

  expect distance == track.length and reached.curvature == 0.0
  expect (reached.position - plan.points[moves.size + 1]).length() < 1e-9
}

test "each bend is as tight as its own radius and the rate allow" (moves: List<Move>, rate: u8) {
  plan = lengthened(moves, rate, 1.5)
  track = plan.smooth()
  for index, move in moves {
    // Two spirals that meet at this curvature make the whole turn.
    without_arc = (move.angle().abs() * plan.max_rate).sqrt()
    peak = min(without_arc, 1.0 / plan.radii[index])
    bend = track.pieces.filter(piece => piece.corner == index + 1)
    expect bend.size == if peak < without_arc { 3 } else { 2 }

    (entry, exit) = (bend[0], bend[bend.size - 1])
    middle = pose(track, (entry.start + exit.end) / 2.0)
    expect middle.curvature.is_near(if move.turn < 0 { -peak } else { peak }, 1e-9 * peak)
    expect (entry.end - entry.start).is_near(peak / plan.max_rate, 1e-8)
    expect (exit.end - exit.start).is_near(peak / plan.max_rate, 1e-8)
  }
}

test "each bend has the given spirals, unless the rate needs longer ones" (
  moves: List<Move>,
  rate: u8,
  size: u8,
) {
  given = (F64(size) + 1.0) / each(4.0, 64.0)
  plan = lengthened(moves, rate, 1.5, given)
  track = plan.smooth()
  for index, move in moves {
    (angle, radius) = (move.angle().abs(), plan.radii[index])
    shortest = min(1.0 / (radius * plan.max_rate), (angle / plan.max_rate).sqrt())
    length = max(given, shortest)
    expected: List<F64> = if angle <= length / radius {
      [length, length]
    } else {
      [length, angle * radius - length, length]
    }

    bend = bend_at(track, index + 1)
    expect bend.size == expected.size
    for at, curve in bend { expect curve.length.is_near(expected[at], 1e-9) }

    peak = if bend.size == 2 { angle / length } else { 1.0 / radius }
    expect bend[0].end_curvature.is_near(if move.turn < 0 { -peak } else { peak }, 1e-9 * peak)

    // The bend starts and ends on its legs, heading along them.
    (start, end) = (bend[0].start, bend[bend.size - 1].end())
    expect_is_on_leg(start, plan.points[index], plan.points[index + 1])
    expect_is_on_leg(end, plan.points[index + 1], plan.points[index + 2])
    expect (end.heading - start.heading).is_near(move.angle(), 1e-10)
  }
}

fn expect_is_on_leg(found: Pose, from: Point, to: Point) {
  for span in [found.position - from, to - found.position] {
    expect (toward(found.heading).scale(span.length()) - span).length() < 1e-9
  }
}

// Returns a plan with up to three more points along each leg, and where its old points went. Each
// stop says how many a leg gets, where they are and what radius they have.
fn Plan.with_stops(self, stops: [u8]) -> (Plan, List<Int>) {
  var points: List<Point> = [@points[0]], radii = List<F64>(), moved_to: List<Int> = [0]
  for index in 1..@points.size {
    (from, to) = (@points[index - 1], @points[index])
    stop = stops.get(index - 1) else 1
    for count in 1..=Int(stop % 4) {
      points.push(from + (to - from).scale((F64(count) - F64(stop) / 256.0) / F64(stop % 4)))
      radii.push(F64(stop) / 2.0)
    }

    moved_to.push(points.size)
    points.push(to)
    if @radii.get(index - 1) is some(radius) { radii.push(radius) }
  }

  (Plan { ..self, points, radii }, moved_to)
}

test "points along a leg don't change the path" (moves: List<Move>, rate: u8, stops: List<u8>) {
  plan = lengthened(moves, rate, each(1.0, 1.5), each(spiral_lengths))
  (stopping, moved_to) = plan.with_stops(stops)
  expect stopping.smooth().pieces == plan.smooth().pieces.map(piece => {
    Piece { ..piece, corner: piece.corner.map(corner => moved_to[corner]) }
  })
}

test "points along a leg don't change what it lacks" (
  moves: List<Move>,
  rate: u8,
  stops: List<u8>,
) {
  plan = lengthened(moves, rate, 0.0)
  (stopping, moved_to) = plan.with_stops(stops)
  expect stopping.shortfalls() == plan.shortfalls().map(shortfall => {
    Shortfall { ..shortfall, from: moved_to[shortfall.from], to: moved_to[shortfall.to] }
  })
}

test "a second copy of any point is refused within the limit, and only then" (
  moves: List<Move>,
  stops: List<u8>,
  place: (i8, i8),
  pick: u8,
  heading: i8,
) {
  var plan = lengthened(moves.first_items(6), 9, 1.5).with_stops(stops).0
  offset = vec2(F64(place.0), F64(place.1)).scale(each(1.0, 1e5))
  unit = 2.0.powi(each(-900, 0, 900))
  for edit point in plan.points { point = (point + offset).scale(unit) }

  // This can be a corner, a point on a straight or either end.
  at = Int(pick) % plan.points.size
  fraction = each(0.0, 0.001, 0.999, 1.001)
  distance = fraction * 1e-12 * plan.largest_coordinate()
  plan.points.insert(at + 1, plan.points[at] + toward(F64(heading)).scale(distance))
  plan.radii.insert(min(at, plan.radii.size), 10.0)

  if fraction < 1.0 {
    expect plan.smooth() fails :repeated_point(named) and named == at + 1
  } else {
    _ = plan.smooth() catch refusal { expect refusal is not :repeated_point(_) }
  }
}

// Returns distances in order, which close in on each end of each piece until they're a float away.
fn distances_near_joins(track: Path) -> List<F64> {
  var distances = List<F64>()
  for piece in track.pieces {
    distances.extend([piece.start.nextafter(piece.end), piece.end.nextafter(piece.start)])
    for power in 0..25 {
      gap = (piece.end - piece.start) / 2.0 / 4.0.powi(power)
      distances.extend([piece.start + gap, piece.end - gap])
    }

    distances.push(piece.start)
  }

  distances.sorted_by(distance => distance) + [track.length]
}

test "a pose never jumps, however close two distances are" (moves: List<Move>, rate: u8) {
  plan = lengthened(moves.first_items(6), rate, each(1.0, 1.5), each(spiral_lengths))
  track = plan.smooth()
  most_curvature = 1.0 / (plan.radii.min() else F64.infinity())
  distances = distances_near_joins(track)
  for index in 1..distances.size {
    (here, next) = (pose(track, distances[index - 1]), pose(track, distances[index]))
    step = distances[index] - distances[index - 1]
    expect (next.curvature - here.curvature).abs() <= plan.max_rate * step + 1e-15
    expect (next.heading - here.heading).abs() <= most_curvature * step + 1e-13
    expect (next.position - here.position).length() <= step + 1e-10
  }
}

// This judges the bends by the positions alone, as a passenger would, and not by the curvature
// that the path reports.
test "the line itself keeps to the radii and the rate" (moves: List<Move>, rate: u8) {
  plan = lengthened(moves.first_items(6), rate, 1.5, each(spiral_lengths))
  track = plan.smooth()
  step = 0.01
  for piece in track.pieces {
    limit = if piece.corner is some(corner) { 1.0 / plan.radii[corner - 1] } else { 0.0 }
    for fraction in [0.0, 0.2, 0.5, 0.9] {
      distance = piece.start + (piece.end - piece.start) * fraction
      if distance < step or distance + 2.0 * step > track.length { continue }
      here = measured_curvature(track, distance, step)
      next = measured_curvature(track, distance + step, step)
      expect (next - here).abs() <= plan.max_rate * step + 1e-6
      expect here.abs() <= limit + plan.max_rate * step + 1e-6
      expect here.is_near(pose(track, distance).curvature, plan.max_rate * step + 1e-6)

      ahead = pose(track, distance + step).position - pose(track, distance - step).position
      expect (ahead.scale(0.5 / step) - toward(pose(track, distance).heading)).length() < 1e-3
    }
  }
}

// Returns the angle between two chords of the path, divided by their length.
fn measured_curvature(track: Path, distance: F64, step: F64) -> F64 {
  behind = pose(track, distance).position - pose(track, distance - step).position
  ahead = pose(track, distance + step).position - pose(track, distance).position
  behind.cross(ahead).atan2(behind.dot(ahead)) / step
}

// The tests below this one allow a refusal, so they'd pass if large or small tracks were refused.
test "a track that fits is the same in any unit of length" (moves: List<Move>, rate: u8) {
  plan = lengthened(moves.first_items(6), rate, 1.5, each(spiral_lengths))
  unit = 2.0.powi(each(-400, -30, 30, 400))
  points: List<Point> = plan.points.map(point => point.scale(unit))
  radii = plan.radii.map(radius => radius * unit)
  spiral_length = plan.spiral_length.map(length => length * unit)
  scaled = smooth(points, radii, plan.max_rate / unit / unit, spiral_length)
  track = plan.smooth()
  expect scaled.pieces.size == track.pieces.size
  for step in 0..=16 {
    fraction = F64(step) / 16.0
    (here, there) = (pose(track, track.length * fraction), pose(scaled, scaled.length * fraction))
    expect (there.position.scale(1.0 / unit) - here.position).length() < 1e-9
    expect there.heading.is_near(here.heading, 1e-10)
    expect (there.curvature * unit).is_near(here.curvature, 1e-10)
  }
}

// A path that's accepted has to arrive, whatever the scale of its numbers.
fn expect_refused_or_whole(plan: Plan) {
  track = plan.smooth() catch _ { return }
  tolerance = 1e-13 * plan.largest_coordinate() + 1e-300
  var reached = plan.points[0]
  for piece in track.pieces {
    expect (pose(track, piece.start).position - reached).max_abs_component() <= tolerance
    expect pose(track, piece.start + (piece.end - piece.start) / 3.0).position.is_finite()
    reached = piece.curve.end().position
  }

  expect (reached - plan.points[plan.points.size - 1]).max_abs_component() <= tolerance
}

test "any numbers give a refusal or a whole path" (
  points: List<Point>,
  radius: F64,
  rate: F64,
  length: F64,
) {
  radii = List.filled(max(points.size - 2, 0), radius.abs())
  expect_refused_or_whole(Plan {
    points,
    radii,
    max_rate: rate.abs(),
    spiral_length: each(none, length.abs()),
  })
}

test "the largest and smallest numbers give a refusal or a whole path" {
  sizes = [5e-324, 1e-300, 1e-150, 1e-9, 1.0, 1e9, 1e150, 1e300, 1.7e308]
  size = each(sizes)
  last = each(
    vec2(size, size),
    vec2(2.0 * size, 0.0011 * size),
    vec2(2.0 * size, 1e-12 * size),
    vec2(0.0, 1e-12 * size),
  )
  points: List<Point> = [vec2(0.0, 0.0), vec2(size, 0.0), last]
  plan = Plan { points, radii: [each(sizes)], max_rate: each(sizes) }
  expect_refused_or_whole(plan)
  for spiral_length in sizes { expect_refused_or_whole(Plan { ..plan, spiral_length }) }
}
