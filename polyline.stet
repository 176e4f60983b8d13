// Finds the corners of a polyline or a circuit, and the legs between them.
import math { pi, tau }
import ./curve { Point }
import ./problem { Problem, TooLong }

// A turn has to be sharper than this to be described as going straight back.
const min_reversal = 179.0.to_radians()

// A distance and its limit are compared at this scale, so that neither is lost among the smallest
// floats. It's a power of two, which adds no rounding, and under a trillion, so a limit is finite.
const zoom = F64(1 << 39)

// A straight line between two points, each of which is a corner or an end of the polyline.
pub data Leg {
  from: Int,
  to: Int,
  direction: Point,
  length: F64,
  // How far rounding may have moved something that's worked out from its two points.
  rounding: F64,
  // The angle from the previous leg, which is 0 for the first.
  turn: F64 = 0.0,
  // This counts whole turns, so it doesn't jump at pi.
  heading: F64,
} where length > 0.0, rounding >= 0.0, turn.abs() < pi

// Returns the legs in order. A point that the polyline runs straight through isn't a corner, so it
// doesn't end a leg, or take room from a bend.
pub fn legs_of(points: [Point]) -> List<Leg> fails Problem {
  claim if succeeds { result.size > 0 }
  claim if succeeds {
    every index in 1..result.size { 0 < result[index].from < points.size - 1 }
  }

  // The legs run end to end from the first point to the last, so no stretch goes unchecked.
  claim if succeeds {
    are_chained(result, points) and point_after(result, result.size) == points.size - 1
  }

  if points.size < 2 { fail :too_few_points }
  if points.find_where(point => not point.is_finite()) is some(index) { fail :bad_point(index) }

  // A repeated point is refused and not merged, since its two radii could disagree.
  if find_repeat(points) is some(index) { fail :repeated_point(index) }

  var legs = straights_of(points) catch TooLong { fail :out_of_range }
  for index in 1..legs.size {
    invariant are_chained(legs, points) and point_after(legs, legs.size) == points.size - 1

    legs[index] = legs[index].after(legs[index - 1])
  }

  legs
}

// Returns the legs that a lap of a circuit runs along. The first leaves point 0 or runs through it.
// The lap ends on that leg too, so it's listed again, with the turn and the heading that it has
// then.
pub fn lap_legs_of(points: [Point]) -> List<Leg> fails Problem {
  claim if succeeds { go_once_round(result, points) }
  claim if succeeds or fails :out_of_range or fails :turns_back(_) {
    every at in 0..points.size { not is_repeated_round(points, at) }
  }

  if points.size < 3 { fail :too_few_points }
  if points.find_where(point => not point.is_finite()) is some(index) { fail :bad_point(index) }

  closed = points.last_items(1) + points
  prove every at in 0..points.size { is_repeated_round(points, at) == is_repeated(closed, at + 1) }
  if find_repeat(closed) is some(index) { fail :repeated_point(index - 1) }

  var legs = straights_round(points) catch TooLong { fail :out_of_range }

  // A lap comes to a corner at point 0 last, but a reversal there has to be named first.
  if legs[0].from == 0 and legs[legs.size - 2].turns_back_into(legs[0]) { fail :turns_back(0) }
  for index in 1..legs.size {
    invariant go_once_round(legs, points)

    legs[index] = legs[index].after(legs[index - 1])
  }

  legs
}

// Returns the whole turns between a lap's first leg and its return to that leg.
pub fn whole_turns_of(legs: [Leg]) -> Int {
  turns = (legs[legs.size - 1].heading - legs[0].heading) / tau
  turns.round().to_int() else panic("each leg adds less than half a turn")
}

// Finds the first point whose distance from the one before it is at most a trillionth of the
// largest coordinate. That's of the whole polyline, since a point near the origin can carry the
// rounding of one that's far away.
fn find_repeat(points: [Point]) -> Int? {
  proved require points.all(point => point.is_finite())

  claim if result is some(at) { is_repeated(points, at) }
  claim every at in 1..(result else points.size) { not is_repeated(points, at) }

  farthest = try points.max_by(point => point.max_abs_component())
  largest = farthest.max_abs_component()

  // Multiplying by 1e-12, which a float can't hold exactly, would miss some points at the limit.
  limit = largest / (1e12 / zoom)
  prove every point in points { point.max_abs_component() <= largest }
  prove every point in points { max(point.x.abs(), point.y.abs()) / (1e12 / zoom) <= limit }
  prove any point in points { max(point.x.abs(), point.y.abs()) / (1e12 / zoom) == limit }
  for index in 1..points.size {
    // The limit covers an exact repeat too, but the prover can't tell that its hypot is 0.
    if points[index] == points[index - 1] { return index }
    span = (points[index] - points[index - 1]).scale(zoom)
    if span.x.hypot(span.y) <= limit { return index }
  }

  none
}

// Returns the legs without their turns.
fn straights_of(points: [Point]) -> List<Leg> fails TooLong {
  proved require points.size >= 2

  claim if succeeds {
    are_chained(result, points) and point_after(result, result.size) == points.size - 1
  }

  var legs = List<Leg>()
  for to in 1..points.size {
    invariant are_chained(legs, points) and point_after(legs, legs.size) == to - 1

    // A line has more rounding as it gets farther from the origin, so it can take in several
    // points that looked like corners while it was short.
    var leg = leg_between(points, to - 1, to)
    while legs.last() is some(previous) and previous.runs_straight_into(leg) {
      invariant are_chained(legs, points) and leg.is_measured_on(points)
      invariant point_after(legs, legs.size) == leg.from < leg.to == to
      decreases legs.size

      leg = leg_between(points, previous.from, to)
      _ = legs.pop()
    }

    legs.push(leg)
  }

  legs
}

// Returns a lap's legs without their turns.
fn straights_round(points: [Point]) -> List<Leg> fails TooLong {
  claim if succeeds { go_once_round(result, points) }

  corners = corners_round(points)
  stops = if corners[0] == 0 {
    corners + corners[..2]
  } else {
    corners.last_items(1) + corners + corners[..1]
  }

  var legs = List<Leg>()
  for index in 1..stops.size {
    legs.push(leg_between(points, stops[index - 1], stops[index]))
  }

  legs
}

// Returns the indexes of a circuit's corners, from the lowest to the highest.
fn corners_round(points: [Point]) -> List<Int> fails TooLong {
  claim if succeeds {
    result.size > 0 and every at in 1..result.size { result[at - 1] < result[at] }
  }

  // A slight turn is judged by the points before it, so the search has to begin at the same point
  // wherever the list does.
  cut = points.find_min_by(point => (point.x, point.y)) else panic("a circuit has points")
  ring = points[cut..] + points[..cut + 1]
  straights = straights_of(ring)
  found = straights.map(leg => leg.from)
  proof every_leg_is_inside(straights, ring)

  // The cut may be on a straight. Once that's whole, it can take in more points at either end.
  var first = 0, last = found.size - 1
  while last - first >= 2 {
    closing = leg_between(ring, found[last], found[first])
    if leg_between(ring, found[last - 1], found[last]).runs_straight_into(closing) {
      last -= 1
    } else if closing.runs_straight_into(leg_between(ring, found[first], found[first + 1])) {
      first += 1
    } else {
      break
    }
  }

  // Counting on from the cut takes some corners past the end of the list, and those come first.
  kept = found[first..last + 1].map(corner => cut + corner)
  prove every at in 1..kept.size { kept[at - 1] < kept[at] }
  prove every corner in kept { cut <= corner < cut + points.size }
  wrap = kept.partition_point(corner => corner < points.size)
  kept[wrap..].map(corner => corner - points.size) + kept[..wrap]
}

fn leg_between(points: [Point], from: Int, to: Int) -> Leg fails TooLong {
  claim if succeeds {
    result.from == from and result.to == to and result.is_measured_on(points)
  }

  span = points[to] - points[from]
  length = span.x.hypot(span.y)
  if not length.is_finite() { fail TooLong {} }

  // Scaling first keeps the direction accurate for the smallest floats.
  direction = span.map(part => part / span.max_abs_component()).normalize()
    else panic("a leg's ends are different points")

  size = max(points[from].max_abs_component(), points[to].max_abs_component())
  rounding = 8.0 * F64.epsilon() * size
  Leg { from, to, direction, length, rounding, heading: span.y.atan2(span.x) }
}

// Whether the next leg stays on this one's line, going either way. Points along a slanted line are
// seldom exactly on it, so this allows for their rounding.
fn Leg.is_in_line_with(self, next: Leg) -> Bool {
  offset = @direction.cross(next.direction).abs() * min(@length, next.length)
  offset <= max(@rounding, next.rounding)
}

fn Leg.runs_straight_into(self, next: Leg) -> Bool {
  @is_in_line_with(next) and @direction.dot(next.direction) > 0.0
}

// Among the smallest floats, a leg's offset can round to 0 at a wide angle, so that counts too.
fn Leg.turns_back_into(self, next: Leg) -> Bool {
  @is_in_line_with(next) and @direction.dot(next.direction) < min_reversal.cos()
}

// Returns this leg with the turn that leads into it.
fn Leg.after(self, previous: Leg) -> Leg fails Problem {
  claim succeeds or fails :turns_back(_)

  if previous.turns_back_into(self) { fail :turns_back(@from) }
  turn = previous.direction.cross(@direction).atan2(previous.direction.dot(@direction))

  // Only whole turns are carried over. Adding up the angles would let the heading drift.
  whole_turns = ((previous.heading + turn - @heading) / tau).round()
  Leg { ..self, turn, heading: @heading + whole_turns * tau }
}

// The claims are written in these terms.

// Whether a point is the same as the one before it, or their distance is at most a trillionth of
// some coordinate of the polyline, and so of its largest.
pub spec fn is_repeated(points: [Point], at: Int) -> Bool {
  if not (0 < at < points.size) { return false }
  (before, here) = (points[at - 1], points[at])
  distance = ((here.x - before.x) * zoom).hypot((here.y - before.y) * zoom)
  here == before or any point in points {
    distance <= max(point.x.abs(), point.y.abs()) / (1e12 / zoom)
  }
}

// The same for a circuit, where the point before point 0 is the last.
pub spec fn is_repeated_round(points: [Point], at: Int) -> Bool {
  if not (0 <= at < points.size) { return false }
  (before, here) = (points[if at == 0 { points.size - 1 } else { at - 1 }], points[at])
  distance = ((here.x - before.x) * zoom).hypot((here.y - before.y) * zoom)
  here == before or any point in points {
    distance <= max(point.x.abs(), point.y.abs()) / (1e12 / zoom)
  }
}

// Whether a leg's length is the distance between its two points, and its rounding is theirs.
spec fn Leg.is_measured_on(self, points: [Point]) -> Bool {
  points.get(@from) is some(from)
    and points.get(@to) is some(to)
    and @length == (to.x - from.x).hypot(to.y - from.y)
    and @rounding == rounding_between(points, @from, @to)
}

// Returns 8 roundings of the largest coordinate of two points.
pub spec fn rounding_between(points: [Point], from: Int, to: Int) -> F64 {
  if points.get(from) is some(a) and points.get(to) is some(b) {
    8.0 * F64.epsilon() * max(a.max_abs_component(), b.max_abs_component())
  } else {
    F64.infinity()
  }
}

spec fn point_after(legs: [Leg], count: Int) -> Int {
  if 0 < count <= legs.size { legs[count - 1].to } else { 0 }
}

spec fn are_chained(legs: [Leg], points: [Point]) -> Bool {
  every index, leg in legs {
    point_after(legs, index) == leg.from < leg.to and leg.is_measured_on(points)
  }
}

// Whether legs run end to end from the one that leaves point 0 or runs through it, round to that
// one again. Their corners only go down in number once, so they pass each point once.
pub spec fn go_once_round(legs: [Leg], points: [Point]) -> Bool {
  legs.size >= 2
    and (every leg in legs { leg.is_measured_on(points) })
    and (every index in 1..legs.size { legs[index].from == legs[index - 1].to })
    and legs[legs.size - 1].from == legs[0].from
    and legs[legs.size - 1].to == legs[0].to
    and (legs[0].from == 0 or legs[0].to > 0)
    and every index in first_listed(legs) + 1..first_listed(legs) + legs.size - 1 {
      legs[index - 1].from < legs[index].from
    }
}

// Returns which of a lap's legs leaves its lowest corner.
pub spec fn first_listed(legs: [Leg]) -> Int {
  if legs.size > 0 and legs[0].from != 0 { 1 } else { 0 }
}

proof fn every_leg_is_inside(legs: [Leg], points: [Point]) {
  require are_chained(legs, points)

  claim every leg in legs { 0 <= leg.from < points.size - 1 }
  claim every at in 1..legs.size { legs[at - 1].from < legs[at].from }
}
