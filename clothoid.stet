// Evaluates clothoids, the spirals whose curvature changes steadily with distance, and fits them
// into the corners of a polyline or a circuit so that steering never jumps.

pub module

import ./bend { Bend }
import ./circuit
import ./curve { is_positive }
import ./layout { follows_plan, has_short_leg, lay_out, lists_short_legs, straights_of }
import ./path
import ./polyline { Form, Leg, is_repeated, legs_of, rounding_between }
import ./problem

pub type Point = curve.Point
pub type Pose = curve.Pose
pub type Clothoid = curve.Clothoid
pub type CurveProblem = curve.CurveProblem
pub type Path = path.Path
pub type Piece = path.Piece
pub type Shape = path.Shape
pub type Circuit = circuit.Circuit
pub type Progress = circuit.Progress
pub type Problem = problem.Problem
pub type CircuitProblem = problem.CircuitProblem
pub type Shortfall = problem.Shortfall

// Returns a path from the first point to the last, with a spiral, an arc and a second spiral in
// each corner. There's a radius for each point but those two, so radii[0] is for points[1].
// max_rate is the most that curvature may change in one unit of distance.
// If there's a spiral_length, every spiral has it, except at a corner where that would break
// max_rate, or that turns by less than a thousandth of a radian. Such a corner gets the bend that
// it would have without one.
pub fn smooth(points: [Point], radii: [F64], max_rate: F64, spiral_length: F64? = none) -> Path
    fails Problem {
  claim if succeeds { result.length > 0.0 and result.final_curvature() == 0.0 }
  claim if succeeds {
    every piece in result.pieces {
      keeps_to_radius(piece, radii)
        and piece.curve.keeps_to_rate(max_rate)
        and piece.curve.is_simple()
    }
  }

  // Each corner has the bend that was fitted to it, and nothing else curves.
  claim if succeeds {
    legs_of(points, :open) returns found
      and follows_plan(result, found, fit_bends(found, :open, radii, max_rate, spiral_length))
  }

  // A refusal for want of room lists every leg that's too short, and there's at least one.
  claim if fails :too_close(shortfalls) {
    legs_of(points, :open) returns found
      and are_valid_limits(points, radii, max_rate)
      and is_valid_spiral_length(spiral_length)
      and straights_of(
        found,
        fit_bends(found, :open, radii, max_rate, spiral_length),
      ) returns straights
      and shortfalls.size > 0
      and lists_short_legs(shortfalls, found, straights)
  }

  // No missing length is so small that adding it to a point would be lost to rounding.
  claim if fails :too_close(shortfalls) {
    every shortfall in shortfalls {
      shortfall.missing >= rounding_between(points, shortfall.from, shortfall.to)
    }
  }

  // A leg that's too short always gets that refusal.
  claim if legs_of(points, :open) returns found
      and are_valid_limits(points, radii, max_rate)
      and is_valid_spiral_length(spiral_length)
      and straights_of(
        found,
        fit_bends(found, :open, radii, max_rate, spiral_length),
      ) returns straights
      and has_short_leg(found, straights) {
    fails :too_close(_)
  }

  // Nothing is blamed that isn't at fault.
  claim if fails :too_few_points { points.size < 2 }
  claim if fails :bad_point(at) { points.get(at) is some(point) and not point.is_finite() }
  claim if fails :repeated_point(at) {
    is_repeated(points, :open, at)
      and every earlier in 1..at { not is_repeated(points, :open, earlier) }
  }

  claim if fails :wrong_radius_count { radii.size != points.size - 2 }
  claim if fails :bad_radius(at) {
    radii.get(at - 1) is some(radius) and not is_positive(radius)
  }

  claim if fails :bad_rate { not is_positive(max_rate) }

  // A bad spiral length is refused straight after a bad rate, whether or not there are corners.
  claim (fails :bad_spiral_length)
    == (legs_of(points, :open) returns _
      and are_valid_limits(points, radii, max_rate)
      and not is_valid_spiral_length(spiral_length))

  // No fault gets through, and a bad point doesn't pass for a distance that's too large.
  claim if succeeds { are_valid_limits(points, radii, max_rate) }
  claim if succeeds { is_valid_spiral_length(spiral_length) }
  claim if succeeds or fails :out_of_range {
    points.all(point => point.is_finite())
      and every at in 1..points.size { points[at] != points[at - 1] }
  }

  // A point that's given twice is always refused as that, unless some point isn't finite.
  spec are_finite = points.all(point => point.is_finite())
  claim if points.size >= 2 and not are_finite { fails :bad_point(_) }
  claim if are_finite and (any at in 1..points.size { is_repeated(points, :open, at) }) {
    fails :repeated_point(_)
  }

  legs = legs_of(points, :open)

  // This ties a missing length to its points' rounding, which otherwise takes a long search.
  prove every leg in legs { leg.rounding == rounding_between(points, leg.from, leg.to) }

  if radii.size != points.size - 2 { fail :wrong_radius_count }
  if radii.find_where(radius => not is_positive(radius)) is some(at) { fail :bad_radius(at + 1) }
  if not is_positive(max_rate) { fail :bad_rate }
  if spiral_length is some(length) and not is_positive(length) { fail :bad_spiral_length }

  lay_out(points, :open, legs, fit_bends(legs, :open, radii, max_rate, spiral_length))
}

// Returns a closed circuit through at least three points, of which the last leads back to the
// first. There's a radius for every point, so radii[0] is for points[0]. max_rate and spiral_length
// are as for `smooth`.
pub fn smooth_circuit(
  points: [Point],
  radii: [F64],
  max_rate: F64,
  spiral_length: F64? = none,
) -> Circuit fails CircuitProblem {
  claim if succeeds {
    every piece in result.lap.pieces {
      piece.curve.stays_within(circuit_curvature_limit(piece, radii))
        and piece.curve.keeps_to_rate(max_rate)
        and piece.curve.is_simple()
    }
  }

  // Each corner has the bend that was fitted to it, and nothing else curves.
  claim if succeeds {
    legs_of(points, :closed) returns found
      and follows_plan(result.lap, found, fit_bends(found, :closed, radii, max_rate, spiral_length))
  }

  // A refusal for want of room lists every leg that's too short, and there's at least one.
  claim if fails :too_close(shortfalls) {
    legs_of(points, :closed) returns found
      and are_valid_circuit_limits(points, radii, max_rate)
      and is_valid_spiral_length(spiral_length)
      and straights_of(
        found,
        fit_bends(found, :closed, radii, max_rate, spiral_length),
      ) returns straights
      and shortfalls.size > 0
      and lists_short_legs(shortfalls, found, straights)
  }

  // No missing length is so small that adding it to a point would be lost to rounding.
  claim if fails :too_close(shortfalls) {
    every shortfall in shortfalls {
      shortfall.missing >= rounding_between(points, shortfall.from, shortfall.to)
    }
  }

  // A leg that's too short always gets that refusal.
  claim if legs_of(points, :closed) returns found
      and are_valid_circuit_limits(points, radii, max_rate)
      and is_valid_spiral_length(spiral_length)
      and straights_of(
        found,
        fit_bends(found, :closed, radii, max_rate, spiral_length),
      ) returns straights
      and has_short_leg(found, straights) {
    fails :too_close(_)
  }

  // Nothing is blamed that isn't at fault.
  claim (fails :too_few_points) == (points.size < 3)
  claim if fails :bad_point(at) { points.get(at) is some(point) and not point.is_finite() }
  claim if fails :repeated_point(at) {
    is_repeated(points, :closed, at)
      and every earlier in 0..at { not is_repeated(points, :closed, earlier) }
  }

  claim if fails :wrong_radius_count { radii.size != points.size }
  claim if fails :bad_radius(at) { radii.get(at) is some(radius) and not is_positive(radius) }
  claim if fails :bad_rate { not is_positive(max_rate) }

  // A bad spiral length is refused straight after a bad rate.
  claim (fails :bad_spiral_length)
    == (legs_of(points, :closed) returns _
      and are_valid_circuit_limits(points, radii, max_rate)
      and not is_valid_spiral_length(spiral_length))

  // No fault gets through, and a point that's given twice is always refused as that, unless some
  // point isn't finite.
  spec are_finite = points.all(point => point.is_finite())
  claim if succeeds { are_valid_circuit_limits(points, radii, max_rate) }
  claim if succeeds { is_valid_spiral_length(spiral_length) }
  claim if points.size >= 3 and not are_finite { fails :bad_point(_) }
  claim if points.size >= 3
      and are_finite
      and (any at in 0..points.size { is_repeated(points, :closed, at) }) {
    fails :repeated_point(_)
  }

  legs = legs_of(points, :closed) catch refusal { fail CircuitProblem.of(refusal) }
  prove every leg in legs { leg.rounding == rounding_between(points, leg.from, leg.to) }

  if radii.size != points.size { fail :wrong_radius_count }
  if radii.find_where(radius => not is_positive(radius)) is some(at) { fail :bad_radius(at) }
  if not is_positive(max_rate) { fail :bad_rate }
  if spiral_length is some(length) and not is_positive(length) { fail :bad_spiral_length }

  bends = fit_bends(legs, :closed, radii, max_rate, spiral_length)
  lap = lay_out(points, :closed, legs, bends) catch refusal { fail CircuitProblem.of(refusal) }
  Circuit.of(lap)
}

// Returns the bend at the end of each leg that leads into another.
fn fit_bends(
  legs: [Leg],
  form: Form,
  radii: [F64],
  max_rate: F64,
  spiral_length: F64?,
) -> List<Bend> {
  spec first = form.first_inner

  proved require legs.size > 0, is_positive(max_rate), radii.all(radius => is_positive(radius))
  proved require every index in 0..legs.size - first { 0 <= legs[index].to - first < radii.size }
  proved require is_valid_spiral_length(spiral_length)

  // Each bend is fitted to its own corner's turn and radius, whatever the others are.
  claim result.size == legs.size - first
  claim every index, bend in result {
    spec leg = legs[index]
    identical(bend, Bend.fit(leg.turn, radii[leg.to - first], max_rate, spiral_length))
  }

  // So it keeps to that radius, and to the rate.
  claim every index, bend in result {
    bend.peak.abs() <= 1.0 / radii[legs[index].to - first] and every curve: Clothoid {
      if bend.includes(curve) { curve.keeps_to_rate(max_rate) }
    }
  }

  legs[..legs.size - form.first_inner].map(leg => {
    Bend.fit(leg.turn, radii[leg.to - form.first_inner], max_rate, spiral_length)
  })
}

// Returns the most curvature that a piece may have, which is none at all outside a bend.
pub spec fn curvature_limit(piece: Piece, radii: [F64]) -> F64 {
  if piece.corner is some(corner) and 1 <= corner <= radii.size {
    1.0 / radii[corner - 1]
  } else {
    0.0
  }
}

pub spec fn keeps_to_radius(piece: Piece, radii: [F64]) -> Bool {
  piece.curve.stays_within(curvature_limit(piece, radii))
}

pub spec fn are_valid_limits(points: [Point], radii: [F64], max_rate: F64) -> Bool {
  radii.size == points.size - 2
    and is_positive(max_rate)
    and radii.all(radius => is_positive(radius))
}

pub spec fn is_valid_spiral_length(spiral_length: F64?) -> Bool {
  if spiral_length is some(length) { is_positive(length) } else { true }
}

// These are the same for a circuit, which has a radius for every point.

pub spec fn circuit_curvature_limit(piece: Piece, radii: [F64]) -> F64 {
  if piece.corner is some(corner) and 0 <= corner < radii.size { 1.0 / radii[corner] } else { 0.0 }
}

pub spec fn are_valid_circuit_limits(points: [Point], radii: [F64], max_rate: F64) -> Bool {
  radii.size == points.size and is_positive(max_rate) and radii.all(radius => is_positive(radius))
}
