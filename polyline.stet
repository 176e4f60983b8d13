// Finds the corners of a polyline or a circuit, and the legs between them.
import math { pi, tau }
import ./curve { Point }
import ./problem { Problem, TooLong }

// A turn has to be sharper than this to be described as going straight back.
const min_reversal = 179.0.to_radians()

// A distance and its limit are compared at this scale, so that neither is lost among the smallest
// floats. It's a power of two, which adds no rounding, and under a trillion, so a limit is finite.
const zoom = F64(1 << 39)

// A polyline is open, and has two ends. A circuit is closed, so its last point leads back to its
// first. `first_inner` is the first point that isn't an end, and the first leg that follows
// another.
pub table Form | min_points: Int | end_count: Int | first_inner: Int {
  open         | 2               | 2              | 1
  closed       | 3               | 0              | 0
}

// A straight line between two points, each of which is a corner or an end of a polyline.
pub data Leg {
  from: Int,
  to: Int,
  direction: Point,
  length: F64,
  // How far rounding may have moved something that's worked out from its two points.
  rounding: F64,
  // This is from -pi to pi.
  heading: F64,
  // The angle into the next leg, which is 0 at the end of a polyline.
  turn: F64 = 0.0,
} where length > 0.0, rounding >= 0.0, turn.abs() < pi

// Returns each leg once, in order of the points that they leave. A point that the track runs
// straight through isn't a corner, so it doesn't end a leg, or take room from a bend.
pub fn legs_of(points: [Point], form: Form) -> List<Leg> fails Problem {
  // The legs run end to end, so no stretch goes unchecked.
  claim if succeeds { result.size > 0 and cover(result, points, form) }

  // Each leg that leads into another does so at a point that isn't an end.
  claim if succeeds {
    every index in 0..result.size - form.first_inner {
      form.first_inner <= result[index].to < points.size - form.first_inner
    }
  }

  claim if succeeds or fails :out_of_range or fails :turns_back(_) {
    every at in 0..points.size { not is_repeated(points, form, at) }
  }

  if points.size < form.min_points { fail :too_few_points }
  if points.find_where(point => not point.is_finite()) is some(index) { fail :bad_point(index) }

  // A repeated point is refused and not merged, since its two radii could disagree.
  if find_repeat(points, form) is some(index) { fail :repeated_point(index) }

  var legs = match form {
    :open => legs_along(points)
    :closed => legs_round(points)
  } catch TooLong {
    fail :out_of_range
  }

  for index in form.first_inner..legs.size {
    invariant legs.size > 0 and cover(legs, points, form)

    previous = index_before(index, legs.size)
    if legs[previous].turns_back_into(legs[index]) { fail :turns_back(legs[index].from) }
    legs[previous].turn = legs[previous].turn_into(legs[index])
  }

  legs
}

// Round a circuit, the last point or leg comes before the first.
fn index_before(index: Int, count: Int) -> Int {
  if index == 0 { count - 1 } else { index - 1 }
}

// Finds the first point whose distance from the one before it is at most a trillionth of the
// largest coordinate. That's of the whole track, since a point near the origin can carry the
// rounding of one that's far away.
fn find_repeat(points: [Point], form: Form) -> Int? {
  proved require points.all(point => point.is_finite())

  claim if result is some(at) { is_repeated(points, form, at) }
  claim every at in 0..(result else points.size) { not is_repeated(points, form, at) }

  farthest = try points.max_by(point => point.max_abs_component())
  largest = farthest.max_abs_component()

  // Multiplying by 1e-12, which a float can't hold exactly, would miss some points at the limit.
  limit = largest / (1e12 / zoom)
  prove every point in points { point.max_abs_component() <= largest }
  prove every point in points { max(point.x.abs(), point.y.abs()) / (1e12 / zoom) <= limit }
  prove any point in points { max(point.x.abs(), point.y.abs()) / (1e12 / zoom) == limit }
  for index in form.first_inner..points.size {
    previous = points[index_before(index, points.size)]

    // The limit covers an exact repeat too, but the prover can't tell that its hypot is 0.
    if points[index] == previous { return index }
    span = (points[index] - previous).scale(zoom)
    if span.x.hypot(span.y) <= limit { return index }
  }

  none
}

// Returns a polyline's legs without their turns.
fn legs_along(points: [Point]) -> List<Leg> fails TooLong {
  proved require points.size >= 2

  claim if succeeds { go_end_to_end(result, points) }

  var legs = List<Leg>()
  for to in 1..points.size {
    invariant are_chained(legs, points) and point_after(legs, legs.size) == to - 1

    // A line has more rounding as it gets farther from the origin, so it can take in several
    // points that looked like corners while it was short.
    var leg = leg_between(points, to - 1, to)
    while legs.last() is some(previous) and previous.runs_straight_into(leg) {
      invariant point_after(legs, legs.size) == leg.from < leg.to == to
      decreases legs.size

      leg = leg_between(points, previous.from, to)
      _ = legs.pop()
    }

    legs.push(leg)
  }

  legs
}

// Returns a circuit's legs without their turns.
fn legs_round(points: [Point]) -> List<Leg> fails TooLong {
  claim if succeeds { go_once_round(result, points) }

  corners = corners_round(points)
  var legs = List<Leg>()
  for index, corner in corners {
    legs.push(leg_between(points, corner, corners.get(index + 1) else corners[0]))
  }

  legs
}

// Returns the indexes of a circuit's corners, from the lowest to the highest.
fn corners_round(points: [Point]) -> List<Int> fails TooLong {
  claim if succeeds {
    result.size > 0 and every at in 1..result.size { result[at - 1] < result[at] }
  }

  // A slight turn is judged by the points before it, so the search has to begin at the same point
  // wherever the list does.
  cut = points.find_min_by(point => (point.x, point.y)) else panic("a circuit has points")
  ring = points[cut..] + points[..cut + 1]
  legs = legs_along(ring)
  found = legs.map(leg => leg.from)
  proof every_leg_is_inside(legs, ring)

  // The cut may be on a straight. Once that's whole, it can take in more points at either end.
  var first = 0, last = found.size - 1
  while last - first >= 2 {
    closing = leg_between(ring, found[last], found[first])
    if leg_between(ring, found[last - 1], found[last]).runs_straight_into(closing) {
      last -= 1
    } else if closing.runs_straight_into(leg_between(ring, found[first], found[first + 1])) {
      first += 1
    } else {
      break
    }
  }

  // Counting on from the cut takes some corners past the end of the list, and those come first.
  kept = found[first..last + 1].map(corner => cut + corner)
  prove every at in 1..kept.size { kept[at - 1] < kept[at] }
  wrap = kept.partition_point(corner => corner < points.size)
  kept[wrap..].map(corner => corner - points.size) + kept[..wrap]
}

fn leg_between(points: [Point], from: Int, to: Int) -> Leg fails TooLong {
  claim if succeeds {
    result.from == from and result.to == to and result.is_measured_on(points)
  }

  span = points[to] - points[from]
  length = span.x.hypot(span.y)
  if not length.is_finite() { fail TooLong {} }

  // Scaling first keeps the direction accurate for the smallest floats.
  direction = span.map(part => part / span.max_abs_component()).normalize()
    else panic("a leg's ends are different points")

  size = max(points[from].max_abs_component(), points[to].max_abs_component())
  rounding = 8.0 * F64.epsilon() * size
  Leg { from, to, direction, length, rounding, heading: span.y.atan2(span.x) }
}

// Whether the next leg stays on this one's line, going either way. Points along a slanted line are
// seldom exactly on it, so this allows for their rounding.
fn Leg.is_in_line_with(self, next: Leg) -> Bool {
  offset = @direction.cross(next.direction).abs() * min(@length, next.length)
  offset <= max(@rounding, next.rounding)
}

fn Leg.runs_straight_into(self, next: Leg) -> Bool {
  @is_in_line_with(next) and @direction.dot(next.direction) > 0.0
}

// Among the smallest floats, a leg's offset can round to 0 at a wide angle, so that counts too.
fn Leg.turns_back_into(self, next: Leg) -> Bool {
  @is_in_line_with(next) and @direction.dot(next.direction) < min_reversal.cos()
}

fn Leg.turn_into(self, next: Leg) -> F64 {
  @direction.cross(next.direction).atan2(@direction.dot(next.direction))
}

// Returns this leg's heading, plus the whole turns that bring it nearest to another.
pub fn Leg.heading_near(self, other: F64) -> F64 {
  @heading + ((other - @heading) / tau).round() * tau
}

// The claims are written in these terms.

// Whether a point is the same as the one before it, or their distance is at most a trillionth of
// some coordinate of the track, and so of its largest. Only on a circuit is there one before
// point 0.
pub spec fn is_repeated(points: [Point], form: Form, at: Int) -> Bool {
  if not (0 <= at < points.size) or (at == 0 and form is :open) { return false }
  (before, here) = (points[if at == 0 { points.size - 1 } else { at - 1 }], points[at])
  distance = ((here.x - before.x) * zoom).hypot((here.y - before.y) * zoom)
  here == before or any point in points {
    distance <= max(point.x.abs(), point.y.abs()) / (1e12 / zoom)
  }
}

// Whether a leg's length is the distance between its two points, and its rounding is theirs.
spec fn Leg.is_measured_on(self, points: [Point]) -> Bool {
  points.get(@from) is some(from)
    and points.get(@to) is some(to)
    and @length == (to.x - from.x).hypot(to.y - from.y)
    and @rounding == rounding_between(points, @from, @to)
}

// Returns 8 roundings of the largest coordinate of two points.
pub spec fn rounding_between(points: [Point], from: Int, to: Int) -> F64 {
  if points.get(from) is some(a) and points.get(to) is some(b) {
    8.0 * F64.epsilon() * max(a.max_abs_component(), b.max_abs_component())
  } else {
    F64.infinity()
  }
}

spec fn point_after(legs: [Leg], count: Int) -> Int {
  if 0 < count <= legs.size { legs[count - 1].to } else { 0 }
}

spec fn are_chained(legs: [Leg], points: [Point]) -> Bool {
  every index, leg in legs {
    point_after(legs, index) == leg.from < leg.to and leg.is_measured_on(points)
  }
}

spec fn go_end_to_end(legs: [Leg], points: [Point]) -> Bool {
  are_chained(legs, points) and point_after(legs, legs.size) == points.size - 1
}

// Whether each leg leads into the next, and the last into the first. They leave their corners in
// order, so they pass each point once.
spec fn go_once_round(legs: [Leg], points: [Point]) -> Bool {
  legs.size > 0
    and legs[legs.size - 1].to == legs[0].from
    and (every leg in legs { leg.is_measured_on(points) })
    and every index in 1..legs.size {
      legs[index - 1].from < legs[index - 1].to == legs[index].from
    }
}

pub spec fn cover(legs: [Leg], points: [Point], form: Form) -> Bool {
  match form {
    :open => go_end_to_end(legs, points)
    :closed => go_once_round(legs, points)
  }
}

proof fn every_leg_is_inside(legs: [Leg], points: [Point]) {
  require are_chained(legs, points)

  claim every leg in legs { 0 <= leg.from < points.size - 1 }
  claim every at in 1..legs.size { legs[at - 1].from < legs[at].from }
}
