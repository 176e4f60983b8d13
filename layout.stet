// Shares out each leg of a polyline between its bends and a straight, and joins them into a path.
import ./bend { Bend }
import ./curve { Clothoid, CurveProblem, Point, Pose }
import ./path { Path, Piece }
import ./polyline { Leg, first_listed }
import ./problem { Problem, Shortfall, TooLong }

// A missing length is overstated by this fraction of what the leg needs. Moving points apart rounds
// their angles anew, so a leg that grew by exactly what it lacked would often be refused again.
const margin = 1e-9

// Lays a path along the legs. The bend at each index leads from that leg into the next.
pub fn lay_out(points: [Point], legs: [Leg], bends: [Bend]) -> Path fails Problem {
  proved require legs.size == bends.size + 1

  claim if succeeds { result.length > 0.0 and result.final_curvature() == 0.0 }
  claim if succeeds { follows_plan(result, legs, bends) }
  claim if fails :too_close(refused) {
    setbacks_of(bends) returns room and refused.size > 0 and lists_short_legs(refused, legs, room)
  }

  claim if setbacks_of(bends) returns room and has_short_leg(legs, room) { fails :too_close(_) }

  // The input is valid by now, so a curve is only refused if one of its numbers is too large.
  setbacks = setbacks_of(bends) catch CurveProblem(_) | TooLong {} { fail :out_of_range }
  shortfalls = shortfalls_of(legs, setbacks)
  if not shortfalls.is_empty() { fail :too_close(shortfalls) }
  join(points, legs, bends, setbacks, none) catch CurveProblem(_) | TooLong {} {
    fail :out_of_range
  }
}

// Lays one lap of a circuit along its legs, of which the last is the first again.
pub fn lay_out_lap(points: [Point], legs: [Leg], bends: [Bend]) -> Path fails Problem {
  proved require legs.size == bends.size + 1, bends.size > 0
  proved require legs[bends.size].length == legs[0].length

  claim if succeeds { result.length > 0.0 and result.final_curvature() == 0.0 }
  claim if succeeds { follows_plan(result, legs, bends) }
  claim if fails :too_close(refused) {
    setbacks_of(bends) returns own and refused.size > 0 and lists_short_lap_legs(refused, legs, own)
  }

  claim if fails :too_close(refused) {
    every shortfall in refused {
      any leg in legs {
        leg.from == shortfall.from and leg.to == shortfall.to and shortfall.missing >= leg.rounding
      }
    }
  }

  claim if setbacks_of(bends) returns own and has_short_lap_leg(legs, own) { fails :too_close(_) }

  // The first leg starts with the lap's last bend, and the last leg ends with its first.
  var setbacks = setbacks_of(bends) catch CurveProblem(_) | TooLong {} { fail :out_of_range }
  setbacks[0] = setbacks[bends.size]
  setbacks[legs.size] = setbacks[1]

  // That leg is only checked once. It comes last, unless it leaves point 0.
  first = if legs[0].from == 0 { 0 } else { 1 }
  end = first + bends.size
  shortfalls = shortfalls_of(legs[first..end], setbacks[first..end + 1])
  spec listed = legs[first..end]
  spec room = setbacks[first..end + 1]
  prove identical(listed, each_once(legs))
  prove setbacks_of(bends) returns own and identical(room, each_corner(legs, own))
  if not shortfalls.is_empty() { fail :too_close(shortfalls) }

  prove not has_short_leg(listed, room)
  prove every index in first..end {
    identical(overlap(legs, setbacks, index), overlap(listed, room, index - first))
  }

  start = legs[0].direction.dot(points[0] - points[legs[0].from])
  join(points, legs, bends, setbacks, start) catch CurveProblem(_) | TooLong {} {
    fail :out_of_range
  }
}

// Returns the length that's set aside at the start of each leg, and at the end of the last.
pub fn setbacks_of(bends: [Bend]) -> List<F64> fails CurveProblem | TooLong {
  claim if succeeds {
    result.size == bends.size + 2
      and result[0] == result[bends.size + 1] == 0.0
      and every index, bend in bends { bend.setback() returns own and result[index + 1] == own }
  }

  var setbacks: List<F64> = [0.0]
  for bend in bends {
    setback = bend.setback()

    // A leg has to hold the sum of two setbacks.
    if not (2.0 * setback).is_finite() { fail TooLong {} }
    setbacks.push(setback)
  }

  setbacks + [0.0]
}

// Returns how much of a leg its two bends take up.
fn needed_length(setbacks: [F64], index: Int) -> F64 { setbacks[index] + setbacks[index + 1] }

fn shortfalls_of(legs: [Leg], setbacks: [F64]) -> List<Shortfall> {
  proved require setbacks.size == legs.size + 1

  claim lists_short_legs(result, legs, setbacks)

  var shortfalls = List<Shortfall>()
  for index, leg in legs {
    invariant lists_first(index, shortfalls, legs, setbacks)

    needed = needed_length(setbacks, index)
    prove range_list(0, index + 1) == range_list(0, index) + [index]
    prove (needed > leg.length) == (overlap(legs, setbacks, index) > 0.0)
    if needed > leg.length {
      // Far from the origin, a small bend's margin is less than the rounding of its points.
      missing = needed - leg.length + max(needed * margin, leg.rounding)
      shortfalls.push(Shortfall { from: leg.from, to: leg.to, missing })
      prove reports(shortfalls[shortfalls.size - 1], legs, setbacks, index)
    }
  }

  shortfalls
}

// Each straight and bend is placed from the polyline, and not from the end of the piece before it,
// so errors don't build up along the path. For a lap, `start` is how far along its leg point 0 is.
fn join(points: [Point], legs: [Leg], bends: [Bend], setbacks: [F64], start: F64?) -> Path
    fails CurveProblem | TooLong {
  proved require legs.size == bends.size + 1, setbacks.size == legs.size + 1
  proved require if start is none {
    setbacks[0] == setbacks[legs.size] == 0.0
  } else {
    bends.size > 0
  }

  // No path is built from bends that overlap.
  proved require every index in 0..legs.size { not (overlap(legs, setbacks, index) > 0.0) }

  claim if succeeds { result.length > 0.0 and result.final_curvature() == 0.0 }
  claim if succeeds { follows_plan(result, legs, bends) }

  var path = Path.empty()
  for index, leg in legs {
    invariant path.final_curvature() == 0.0 and (index == 0 or path.length > 0.0)
    invariant path.pieces.all(piece => is_planned(piece, legs, bends))
    invariant every done in 0..min(index, bends.size) {
      reaches(path.pieces, legs[done + 1].from, bends[done].peak)
    }

    // A lap starts with what's left of its straight after point 0, and ends with the rest.
    var before = setbacks[index], after = setbacks[index + 1]
    if start is some(along) {
      if index == 0 { before = max(before, along) }
      if index == bends.size { after = max(after, leg.length - along) }
    }

    spare = leg.length - (before + after)
    if spare > 0.0 {
      position = points[leg.from] + leg.direction.scale(before)
      path.append(Clothoid(Pose { position, heading: leg.heading }, 0.0, spare), none)
    }

    if index < bends.size {
      position = points[leg.to] - leg.direction.scale(setbacks[index + 1])
      curves = bends[index].curves(position, leg.heading)
      for at, curve in curves {
        // This is why each curve can be appended without a jump.
        invariant path.final_curvature() == if at == 0 { 0.0 } else { curves[at - 1].end_curvature }
        invariant at == 0 or reaches(path.pieces, legs[index + 1].from, bends[index].peak)

        path.append(curve, legs[index + 1].from)
      }
    }
  }

  path
}

// Returns how much longer a leg's two setbacks are than the leg.
spec fn overlap(legs: [Leg], setbacks: [F64], index: Int) -> F64 {
  if 0 <= index < legs.size < setbacks.size {
    setbacks[index] + setbacks[index + 1] - legs[index].length
  } else {
    0.0
  }
}

// Whether a shortfall names a leg that's too short, and asks for what it lacks. It may add a
// billionth of the length that the leg needs, or the leg's rounding if that's more.
spec fn reports(shortfall: Shortfall, legs: [Leg], setbacks: [F64], index: Int) -> Bool {
  0 <= index < legs.size < setbacks.size
    and shortfall.from == legs[index].from
    and shortfall.to == legs[index].to
    and shortfall.missing >= overlap(legs, setbacks, index) > 0.0
    and shortfall.missing >= legs[index].rounding
    and shortfall.missing
      <= overlap(legs, setbacks, index)
        + max((setbacks[index] + setbacks[index + 1]) * 1e-9, legs[index].rounding)
}

pub spec fn has_short_leg(legs: [Leg], setbacks: [F64]) -> Bool {
  any index in 0..legs.size { overlap(legs, setbacks, index) > 0.0 }
}

// Whether every leg that's too short is reported once, in order, and no other is.
pub spec fn lists_short_legs(shortfalls: [Shortfall], legs: [Leg], setbacks: [F64]) -> Bool {
  lists_first(legs.size, shortfalls, legs, setbacks)
}

spec fn lists_first(count: Int, shortfalls: [Shortfall], legs: [Leg], setbacks: [F64]) -> Bool {
  short = range_list(0, count).filter(index => overlap(legs, setbacks, index) > 0.0)
  shortfalls.size == short.size
    and every at, index in short { reports(shortfalls[at], legs, setbacks, index) }
}

// Returns a lap's legs once each, in order of the corners that they leave.
spec fn each_once(legs: [Leg]) -> [Leg] {
  if legs.size < 2 { [] } else { legs[first_listed(legs)..first_listed(legs) + legs.size - 1] }
}

// Returns the setbacks at the ends of those legs, so the first is also the last.
spec fn each_corner(legs: [Leg], setbacks: [F64]) -> [F64] {
  if setbacks.size < 3 { return [] }
  own = setbacks[1..setbacks.size - 1]
  if first_listed(legs) == 0 { [own[own.size - 1]] + own } else { own + [own[0]] }
}

pub spec fn has_short_lap_leg(legs: [Leg], setbacks: [F64]) -> Bool {
  has_short_leg(each_once(legs), each_corner(legs, setbacks))
}

pub spec fn lists_short_lap_legs(shortfalls: [Shortfall], legs: [Leg], setbacks: [F64]) -> Bool {
  lists_short_legs(shortfalls, each_once(legs), each_corner(legs, setbacks))
}

// Whether a piece is a straight, or a part of the bend at the corner that it names.
spec fn is_planned(piece: Piece, legs: [Leg], bends: [Bend]) -> Bool {
  corner = piece.corner else return piece.curve.start.curvature == piece.curve.end_curvature == 0.0
  any index, bend in bends {
    index + 1 < legs.size and legs[index + 1].from == corner and bend.includes(piece.curve)
  }
}

// Whether a path steers all the way to a curvature at a corner.
spec fn reaches(pieces: [Piece], corner: Int, curvature: F64) -> Bool {
  any piece in pieces {
    piece.corner == corner and piece.curve.end_curvature == curvature
  }
}

// Whether a path has only straights and these bends, and reaches the peak of each.
pub spec fn follows_plan(path: Path, legs: [Leg], bends: [Bend]) -> Bool {
  legs.size == bends.size + 1
    and path.pieces.all(piece => is_planned(piece, legs, bends))
    and every index, bend in bends { reaches(path.pieces, legs[index + 1].from, bend.peak) }
}
