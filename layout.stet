// Shares out each leg between its bends and a straight, and joins them into a path.
//
// Throughout, bends[i] is at the end of legs[i]. A polyline's last leg has none, and a circuit's
// last bend leads back into its first leg.
import ./bend { Bend }
import ./curve { Clothoid, CurveProblem, Point, Pose }
import ./path { Path, Piece }
import ./polyline { Form, Leg }
import ./problem { Problem, Shortfall, TooLong }

// A missing length is overstated by this fraction of what the leg needs. Moving points apart rounds
// their angles anew, so a leg that grew by exactly what it lacked would often be refused again.
const margin = 1e-9

// The part of legs[leg] that the path runs straight along. That's all but a length `before` it and
// a length `after` it, which may leave nothing.
pub data Straight { leg: Int, before: F64 = 0.0, after: F64 = 0.0 }

// Lays a path along a polyline's legs, or one lap along a circuit's.
pub fn lay_out(points: [Point], form: Form, legs: [Leg], bends: [Bend]) -> Path fails Problem {
  proved require legs.size > 0, bends.size == legs.size - form.first_inner

  claim succeeds or fails :too_close(_) or fails :out_of_range
  claim if succeeds { result.length > 0.0 and result.final_curvature() == 0.0 }
  claim if succeeds { follows_plan(result, legs, bends) }
  claim if fails :too_close(refused) {
    straights_of(legs, bends) returns room
      and refused.size > 0
      and lists_short_legs(refused, legs, room)
  }

  // No path is built from bends that overlap.
  claim if straights_of(legs, bends) returns room and has_short_leg(legs, room) {
    fails :too_close(_)
  }

  {
    var straights = straights_of(legs, bends)
    shortfalls = shortfalls_of(legs, straights)
    if not shortfalls.is_empty() { fail Problem.too_close(shortfalls) }
    if form is :closed { straights = cut_at_start_line(points, legs, straights) }
    join(points, legs, bends, straights)
  } catch CurveProblem(_) | TooLong {} {
    // The input is valid by now, so a curve is only refused if one of its numbers is too large.
    fail :out_of_range
  }
}

// Returns what the bends leave of each leg. A bend takes its setback from both of its legs.
pub fn straights_of(legs: [Leg], bends: [Bend]) -> List<Straight> fails CurveProblem | TooLong {
  proved require legs.size - 1 <= bends.size <= legs.size

  claim if succeeds {
    result.size == legs.size and leave_room(result, bends, bends.size)
  }

  var straights = List.filled_by(legs.size, leg => Straight { leg })
  for index, bend in bends {
    invariant straights.size == legs.size and leave_room(straights, bends, index)

    setback = bend.setback()

    // A leg has to hold the sum of two setbacks.
    if not (2.0 * setback).is_finite() { fail TooLong {} }
    straights[index].after = setback
    straights[if index + 1 == legs.size { 0 } else { index + 1 }].before = setback
  }

  straights
}

fn shortfalls_of(legs: [Leg], straights: [Straight]) -> List<Shortfall> {
  proved require straights.size == legs.size

  claim lists_short_legs(result, legs, straights)

  var shortfalls = List<Shortfall>()
  for index, leg in legs {
    invariant lists_first(index, shortfalls, legs, straights)

    needed = straights[index].before + straights[index].after
    prove range_list(0, index + 1) == range_list(0, index) + [index]
    prove (needed > leg.length) == (overlap(legs, straights, index) > 0.0)
    if needed > leg.length {
      // Far from the origin, a small bend's margin is less than the rounding of its points.
      missing = needed - leg.length + max(needed * margin, leg.rounding)
      shortfalls.push(Shortfall { from: leg.from, to: leg.to, missing })
      prove reports(shortfalls[shortfalls.size - 1], legs, straights, index)
    }
  }

  shortfalls
}

// Places a circuit's start line, by cutting a straight in two at point 0. Returns the straights as
// a lap comes to them, from the part after the line round to the part before it. If a bend runs
// past point 0, one of those parts is empty, so the line is at that bend's end.
fn cut_at_start_line(points: [Point], legs: [Leg], straights: [Straight]) -> List<Straight> {
  proved require straights.size == legs.size > 0
  proved require every index, straight in straights { straight.leg == index }

  claim result.size == legs.size + 1 and pass_each_bend(result, legs.size)
  claim result[0].leg == result[legs.size].leg == if legs[0].from == 0 { 0 } else { legs.size - 1 }

  // Unless the first leg leaves point 0, the last one runs through it.
  at = if legs[0].from == 0 { 0 } else { legs.size - 1 }
  (leg, whole) = (legs[at], straights[at])
  along = leg.direction.dot(points[0] - points[leg.from])

  opening = Straight { ..whole, before: max(whole.before, along) }
  closing = Straight { ..whole, after: max(whole.after, leg.length - along) }
  [opening] + straights[at + 1..] + straights[..at] + [closing]
}

// Follows the straights in order, with a bend between each two. Each is placed from its leg, and
// not from the end of the piece before it, so errors don't build up along the path.
fn join(points: [Point], legs: [Leg], bends: [Bend], straights: [Straight]) -> Path
    fails CurveProblem | TooLong {
  proved require legs.size - 1 <= bends.size <= legs.size, straights.size == bends.size + 1
  proved require straights.all(straight => 0 <= straight.leg < legs.size)
  proved require pass_each_bend(straights, bends.size)
  proved require bends.size > 0 or straights[0].before == straights[0].after == 0.0

  claim if succeeds { result.length > 0.0 and result.final_curvature() == 0.0 }
  claim if succeeds { follows_plan(result, legs, bends) }

  var path = Path.empty(), heading = legs[straights[0].leg].heading
  for index, straight in straights {
    invariant path.final_curvature() == 0.0 and (index == 0 or path.length > 0.0)
    invariant path.pieces.all(piece => is_planned(piece, legs, bends))
    invariant every done in 0..min(index, bends.size) {
      reaches(path.pieces, legs[straights[done].leg].to, bends[straights[done].leg].peak)
    }

    leg = legs[straight.leg]
    spare = leg.length - (straight.before + straight.after)
    if spare > 0.0 {
      position = points[leg.from] + leg.direction.scale(straight.before)
      path.append(Clothoid(Pose { position, heading }, 0.0, spare), none)
    }

    if straights.get(index + 1) is some(next) {
      position = points[leg.to] - leg.direction.scale(straight.after)
      curves = bends[straight.leg].curves(position, heading)
      for at, curve in curves {
        // This is why each curve can be appended without a jump.
        invariant path.final_curvature() == if at == 0 { 0.0 } else { curves[at - 1].end_curvature }
        invariant at == 0 or reaches(path.pieces, leg.to, bends[straight.leg].peak)

        path.append(curve, leg.to)
      }

      // Only whole turns are carried over. Adding up the angles would let the heading drift.
      heading = legs[next.leg].heading_near(heading + leg.turn)
    }
  }

  path
}

// The claims are written in these terms.

// Whether each leg's straight leaves just the room that the first `count` bends take from it.
spec fn leave_room(straights: [Straight], bends: [Bend], count: Int) -> Bool {
  every index, straight in straights {
    spec previous = if index == 0 { straights.size - 1 } else { index - 1 }
    straight.leg == index
      and is_setback(straight.before, bends, previous, count)
      and is_setback(straight.after, bends, index, count)
  }
}

spec fn is_setback(length: F64, bends: [Bend], index: Int, count: Int) -> Bool {
  if 0 <= index < count <= bends.size {
    bends[index].setback() returns own and length == own
  } else {
    length == 0.0
  }
}

// Whether each of the first `count` straights leads into a bend, and every bend is one of those.
spec fn pass_each_bend(straights: [Straight], count: Int) -> Bool {
  count < straights.size
    and (every index in 0..count { 0 <= straights[index].leg < count })
    and every bend in 0..count {
      any index in 0..count { straights[index].leg == bend }
    }
}

// Returns how much longer a leg's two setbacks are than the leg.
spec fn overlap(legs: [Leg], straights: [Straight], index: Int) -> F64 {
  if 0 <= index < legs.size == straights.size {
    straights[index].before + straights[index].after - legs[index].length
  } else {
    0.0
  }
}

// Whether a shortfall names a leg that's too short, and asks for what it lacks. It may add a
// billionth of the length that the leg needs, or the leg's rounding if that's more.
spec fn reports(shortfall: Shortfall, legs: [Leg], straights: [Straight], index: Int) -> Bool {
  0 <= index < legs.size == straights.size
    and shortfall.from == legs[index].from
    and shortfall.to == legs[index].to
    and shortfall.missing >= overlap(legs, straights, index) > 0.0
    and shortfall.missing >= legs[index].rounding
    and shortfall.missing
      <= overlap(legs, straights, index)
        + max((straights[index].before + straights[index].after) * 1e-9, legs[index].rounding)
}

pub spec fn has_short_leg(legs: [Leg], straights: [Straight]) -> Bool {
  any index in 0..legs.size { overlap(legs, straights, index) > 0.0 }
}

// Whether every leg that's too short is reported once, in order, and no other is.
pub spec fn lists_short_legs(shortfalls: [Shortfall], legs: [Leg], straights: [Straight]) -> Bool {
  lists_first(legs.size, shortfalls, legs, straights)
}

spec fn lists_first(
  count: Int,
  shortfalls: [Shortfall],
  legs: [Leg],
  straights: [Straight],
) -> Bool {
  short = range_list(0, count).filter(index => overlap(legs, straights, index) > 0.0)
  shortfalls.size == short.size
    and every at, index in short { reports(shortfalls[at], legs, straights, index) }
}

// Whether a piece is a straight, or a part of the bend at the corner that it names.
spec fn is_planned(piece: Piece, legs: [Leg], bends: [Bend]) -> Bool {
  corner = piece.corner else return piece.curve.start.curvature == piece.curve.end_curvature == 0.0
  any index, bend in bends {
    index < legs.size and legs[index].to == corner and bend.includes(piece.curve)
  }
}

// Whether a path steers all the way to a curvature at a corner.
spec fn reaches(pieces: [Piece], corner: Int, curvature: F64) -> Bool {
  any piece in pieces {
    piece.corner == corner and piece.curve.end_curvature == curvature
  }
}

// Whether a path has only straights and these bends, and reaches the peak of each.
pub spec fn follows_plan(path: Path, legs: [Leg], bends: [Bend]) -> Bool {
  legs.size - 1 <= bends.size <= legs.size
    and path.pieces.all(piece => is_planned(piece, legs, bends))
    and every index, bend in bends { reaches(path.pieces, legs[index].to, bend.peak) }
}
