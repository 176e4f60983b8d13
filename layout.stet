// Shares out each leg of a polyline between its bends and a straight, and joins them into a path.
import ./bend { Bend }
import ./curve { Clothoid, Point, Pose }
import ./path { Path }
import ./polyline { Leg, rounding_near }
import ./problem { Problem, Shortfall }

// Lays a path along the legs. The bend at each index leads from that leg into the next.
pub fn lay_out(points: [Point], legs: [Leg], bends: [Bend]) -> Path fails Problem {
  require legs.size == bends.size + 1

  setbacks = setbacks_of(bends)
  shortfalls = shortfalls_of(points, legs, setbacks)
  if not shortfalls.is_empty() { fail :too_close(shortfalls) }
  join(points, legs, bends, setbacks) catch _ { fail :out_of_range }
}

// Returns the length that's set aside at the start of each leg, and at the end of the last.
fn setbacks_of(bends: [Bend]) -> List<F64> fails Problem {
  var setbacks: List<F64> = [0.0]
  for bend in bends {
    setback = bend.setback() catch _ { fail :out_of_range }

    // A leg has to hold the sum of two setbacks.
    if not (2.0 * setback).is_finite() { fail :out_of_range }
    setbacks.push(setback)
  }

  setbacks + [0.0]
}

// Returns what's left of a leg for its straight, which is negative if its bends overlap.
fn spare_length(legs: [Leg], setbacks: [F64], index: Int) -> F64 {
  legs[index].length - (setbacks[index] + setbacks[index + 1])
}

// An overlap that's only rounding is let through. Otherwise a leg could be refused again after the
// missing length had been added to it.
fn shortfalls_of(points: [Point], legs: [Leg], setbacks: [F64]) -> List<Shortfall> {
  var shortfalls = List<Shortfall>()
  for index, leg in legs {
    missing = -spare_length(legs, setbacks, index)
    if missing > rounding_near(points[leg.from], points[leg.to]) {
      shortfalls.push(Shortfall { from: leg.from, to: leg.to, missing })
    }
  }

  shortfalls
}

// Each straight and bend is placed from the polyline, and not from the end of the piece before it,
// so errors don't build up along the path.
fn join(points: [Point], legs: [Leg], bends: [Bend], setbacks: [F64]) -> Path {
  var path = Path.empty()
  for index, leg in legs {
    spare = spare_length(legs, setbacks, index)
    if spare > 0.0 {
      position = points[leg.from] + leg.direction.scale(setbacks[index])
      path.append(Clothoid(Pose { position, heading: leg.heading }, 0.0, spare), none)
    }

    if index < bends.size {
      position = points[leg.to] - leg.direction.scale(setbacks[index + 1])
      for curve in bends[index].curves(position, leg.heading) { path.append(curve, leg.to) }
    }
  }

  path
}
