// Evaluates clothoids, the spirals whose curvature changes steadily with distance, and fits them
// into the corners of a polyline or a circuit so that steering never jumps.

pub module

import ./circuit
import ./curve { is_positive }
import ./layout { follows_plan, has_short_leg, lay_out, lists_short_legs, straights_of }
import ./path
import ./polyline { is_repeated, legs_of, rounding_between }
import ./problem
import ./settings { Settings, most_curvature, radius_at }

pub type Point = curve.Point
pub type Pose = curve.Pose
pub type Clothoid = curve.Clothoid
pub type CurveProblem = curve.CurveProblem
pub type Path = path.Path
pub type Piece = path.Piece
pub type Shape = path.Shape
pub type Circuit = circuit.Circuit
pub type Progress = circuit.Progress
pub type Problem = problem.Problem
pub type CircuitProblem = problem.CircuitProblem
pub type Shortfall = problem.Shortfall

// Returns a path from the first point to the last, with a spiral, an arc and a second spiral in
// each corner. There's a radius for each point but those two, so radii[0] is for points[1].
// max_rate is the most that curvature may change in one unit of distance.
// If there's a spiral_length, every spiral has it, except at a corner where that would break
// max_rate, or that turns by less than a thousandth of a radian. Such a corner gets the bend that
// it would have without one.
pub fn smooth(points: [Point], radii: [F64], max_rate: F64, spiral_length: F64? = none) -> Path
    fails Problem {
  // The path or the refusal is that of `fit`, which claims all that's shared with a circuit.
  spec given = Settings { form: :open, radii, max_rate, spiral_length }
  claim if succeeds {
    fit(points, given) returns found and identical(result, found)
  }

  claim if fails refusal { fit(points, given) fails found and identical(refusal, found) }

  claim (fails :too_few_points) == (points.size < 2)
  claim if fails :wrong_radius_count { radii.size != points.size - 2 }
  claim if succeeds { radii.size == points.size - 2 }

  fit(points, Settings { form: :open, radii, max_rate, spiral_length })
}

// Returns a closed circuit through at least three points, of which the last leads back to the
// first. There's a radius for every point, so radii[0] is for points[0]. max_rate and spiral_length
// are as for `smooth`.
pub fn smooth_circuit(
  points: [Point],
  radii: [F64],
  max_rate: F64,
  spiral_length: F64? = none,
) -> Circuit fails CircuitProblem {
  // The lap or the refusal is that of `fit`, which claims all that's shared with a polyline.
  spec given = Settings { form: :closed, radii, max_rate, spiral_length }
  claim if succeeds {
    fit(points, given) returns found and identical(result.lap, found)
  }

  claim if fails refusal {
    fit(points, given) fails found and identical(refusal, CircuitProblem.of(found))
  }

  claim (fails :too_few_points) == (points.size < 3)
  claim if fails :wrong_radius_count { radii.size != points.size }
  claim if succeeds { radii.size == points.size }

  lap = fit(points, Settings { form: :closed, radii, max_rate, spiral_length }) catch refusal {
    fail CircuitProblem.of(refusal)
  }

  Circuit.of(lap)
}

// Returns a polyline's path, or one lap of a circuit.
fn fit(points: [Point], given: Settings) -> Path fails Problem {
  spec form = given.form

  claim if succeeds { result.length > 0.0 and result.final_curvature() == 0.0 }
  claim if succeeds {
    every piece in result.pieces {
      piece.curve.stays_within(most_curvature(piece, form, given.radii))
        and piece.curve.keeps_to_rate(given.max_rate)
        and piece.curve.is_simple()
    }
  }

  // Each corner has the bend that was fitted to it, and nothing else curves.
  claim if succeeds {
    legs_of(points, form) returns found and follows_plan(result, found, given.fit_bends(found))
  }

  // A refusal for want of room lists every leg that's too short, and there's at least one.
  claim if fails :too_close(shortfalls) {
    legs_of(points, form) returns found
      and given.are_valid_for(points)
      and straights_of(found, given.fit_bends(found)) returns straights
      and shortfalls.size > 0
      and lists_short_legs(shortfalls, found, straights)
  }

  // No missing length is so small that adding it to a point would be lost to rounding.
  claim if fails :too_close(shortfalls) {
    every shortfall in shortfalls {
      shortfall.missing >= rounding_between(points, shortfall.from, shortfall.to)
    }
  }

  // A leg that's too short always gets that refusal.
  claim if legs_of(points, form) returns found
      and given.are_valid_for(points)
      and straights_of(found, given.fit_bends(found)) returns straights
      and has_short_leg(found, straights) {
    fails :too_close(_)
  }

  // Nothing is blamed that isn't at fault.
  claim (fails :too_few_points) == (points.size < form.min_points)
  claim if fails :bad_point(at) { points.get(at) is some(point) and not point.is_finite() }
  claim if fails :repeated_point(at) {
    is_repeated(points, form, at)
      and every earlier in 0..at { not is_repeated(points, form, earlier) }
  }

  claim if fails :wrong_radius_count { given.radii.size != points.size - form.end_count }
  claim if fails :bad_radius(at) {
    radius_at(at, form, given.radii) is some(radius) and not is_positive(radius)
  }

  claim if fails :bad_rate { not is_positive(given.max_rate) }

  // A bad spiral length is refused when all else has been accepted, even if there are no corners.
  claim (fails :bad_spiral_length)
    == (legs_of(points, form) returns _
      and Settings { ..given, spiral_length: none }.are_valid_for(points)
      and given.spiral_length is some(length)
      and not is_positive(length))

  // No fault gets through, and a point that's given twice is always refused as that, unless some
  // point isn't finite.
  claim if succeeds { given.are_valid_for(points) }
  spec are_enough = points.size >= form.min_points
  spec are_finite = points.all(point => point.is_finite())
  claim if are_enough and not are_finite { fails :bad_point(_) }
  claim if are_enough
      and are_finite
      and (any at in 0..points.size { is_repeated(points, form, at) }) {
    fails :repeated_point(_)
  }

  legs = legs_of(points, given.form)

  // This ties a missing length to its points' rounding, which otherwise takes a long search.
  prove every leg in legs { leg.rounding == rounding_between(points, leg.from, leg.to) }

  given.check(points)
  lay_out(points, given.form, legs, given.fit_bends(legs))
}

// A caller's own claims may use these terms, so they keep their names and their parameters.

pub spec fn curvature_limit(piece: Piece, radii: [F64]) -> F64 {
  most_curvature(piece, :open, radii)
}

pub spec fn circuit_curvature_limit(piece: Piece, radii: [F64]) -> F64 {
  most_curvature(piece, :closed, radii)
}

pub spec fn keeps_to_radius(piece: Piece, radii: [F64]) -> Bool {
  piece.curve.stays_within(curvature_limit(piece, radii))
}

pub spec fn are_valid_limits(points: [Point], radii: [F64], max_rate: F64) -> Bool {
  Settings { form: :open, radii, max_rate }.are_valid_for(points)
}

pub spec fn are_valid_circuit_limits(points: [Point], radii: [F64], max_rate: F64) -> Bool {
  Settings { form: :closed, radii, max_rate }.are_valid_for(points)
}

pub spec fn is_valid_spiral_length(spiral_length: F64?) -> Bool {
  if spiral_length is some(length) { is_positive(length) } else { true }
}
