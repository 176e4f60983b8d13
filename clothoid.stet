// Evaluates clothoids, the spirals whose curvature changes steadily with distance, and fits them
// into the corners of a polyline so that steering never jumps.

pub module

import ./bend { Bend }
import ./curve { is_positive }
import ./layout { lay_out }
import ./path
import ./polyline { legs_of }
import ./problem

pub type Point = curve.Point
pub type Pose = curve.Pose
pub type Clothoid = curve.Clothoid
pub type CurveProblem = curve.CurveProblem
pub type Path = path.Path
pub type Piece = path.Piece
pub type Shape = path.Shape
pub type Problem = problem.Problem
pub type Shortfall = problem.Shortfall

// Returns a path from the first point to the last, with a spiral, an arc and a second spiral in
// each corner. There's a radius for each point but those two, so radii[0] is for points[1].
// max_rate is the most that curvature may change in one unit of distance.
pub fn smooth(points: [Point], radii: [F64], max_rate: F64) -> Path fails Problem {
  claim if succeeds { result.length > 0.0 and result.final_curvature() == 0.0 }
  claim if succeeds {
    every piece in result.pieces {
      keeps_to_radius(piece, radii)
        and piece.curve.keeps_to_rate(max_rate)
        and piece.curve.is_simple()
    }
  }

  legs = legs_of(points)
  if radii.size != points.size - 2 { fail :wrong_radius_count }
  if radii.find_where(radius => not is_positive(radius)) is some(at) { fail :bad_radius(at + 1) }
  if not is_positive(max_rate) { fail :bad_rate }

  bends = legs[1..].map(leg => Bend.fit(leg.turn, radii[leg.from - 1], max_rate))
  lay_out(points, legs, bends)
}

// Returns the most curvature that a piece may have, which is none at all outside a bend.
pub spec fn curvature_limit(piece: Piece, radii: [F64]) -> F64 {
  if piece.corner is some(corner) and 1 <= corner <= radii.size {
    1.0 / radii[corner - 1]
  } else {
    0.0
  }
}

pub spec fn keeps_to_radius(piece: Piece, radii: [F64]) -> Bool {
  piece.curve.stays_within(curvature_limit(piece, radii))
}
