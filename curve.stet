// One clothoid, and the pose at any distance along it.
import vectors { Vec2 }
import ./fresnel { UnitCurve, direction }

// Past 2^53 radians, neighboring floats are whole radians apart and have no useful sine. This
// leaves room for rounding below that.
const max_heading = 1e15

pub type Point = Vec2<F64>

// A heading is in radians, from the x axis toward the y axis. Curvature is 1 / radius, and is
// positive where the heading grows.
pub data Pose { position: Point, heading: F64 = 0.0, curvature: F64 = 0.0 }

// A curve whose curvature changes steadily with distance. Arcs and straights are clothoids too.
pub type Clothoid {
  pub readonly start: Pose,
  pub readonly end_curvature: F64,
  pub readonly length: F64,
}
  claim is_positive(@length) and @start.curvature.is_finite() and @end_curvature.is_finite()
  claim (@end_curvature - @start.curvature).is_finite()

pub type CurveProblem = bad_length | out_of_range

CurveProblem is Shown {
  fn text(self) -> Text {
    match self {
      :bad_length => "a clothoid's length must be positive and finite"
      :out_of_range => "a clothoid's position, heading or curvature is too large, or isn't a number"
    }
  }
}

pub fn Clothoid.new(start: Pose, end_curvature: F64, length: F64) -> Clothoid fails CurveProblem {
  claim if succeeds {
    identical(result.start, start)
      and result.end_curvature == end_curvature
      and result.length == length
  }

  // A curve of any ordinary size is accepted.
  claim (fails :bad_length) == (not is_positive(length))
  claim if 0.0 < length <= 1e9
      and start.position.x.abs() <= 1e14
      and start.position.y.abs() <= 1e14
      and start.heading.abs() <= 1e14
      and start.curvature.abs() <= 1e5
      and end_curvature.abs() <= 1e5 {
    succeeds
  }

  if not is_positive(length) { fail :bad_length }
  if not (end_curvature - start.curvature).is_finite() { fail :out_of_range }

  // The margin keeps rounding from taking a position to infinity.
  reach = (max(start.position.x.abs(), start.position.y.abs()) + length) * 2.0
  sweep = (start.curvature.abs() + end_curvature.abs()) * length
  if not (reach.is_finite() and start.heading.abs() + sweep <= max_heading) { fail :out_of_range }

  Clothoid { start, end_curvature, length }
}

// Returns the pose at a distance from the start, or none if that isn't from 0 to the length.
pub fn Clothoid.at(self, distance: F64) -> Pose? {
  claim (result is not none) == (0.0 <= distance <= @length)
  claim if result is some(pose) { pose.curvature == @curvature_at(distance) }

  if 0.0 <= distance <= @length { @pose_at(distance) } else { none }
}

pub fn Clothoid.end(self) -> Pose { @pose_at(@length) }

internal fn Clothoid.pose_at(self, distance: F64) -> Pose {
  proved require 0.0 <= distance <= @length

  claim result.curvature == @curvature_at(distance) and @spans(result.curvature)
  claim if distance == 0.0 { result.curvature == @start.curvature }
  claim if distance == @length { result.curvature == @end_curvature }

  curvature = @curvature_at(distance)
  unit = UnitCurve {
    start_curvature: @start.curvature * distance,
    end_curvature: curvature * distance,
  }

  Pose {
    position: @start.position + unit.end_point().rotate(direction(@start.heading)).scale(distance),
    heading: @start.heading + (unit.start_curvature + unit.end_curvature) / 2.0,
    curvature,
  }
}

// Rounding mustn't miss the end's curvature or pass it, since that may be a bend's limit.
internal fn Clothoid.curvature_at(self, distance: F64) -> F64 {
  (from, to) = (@start.curvature, @end_curvature)
  if distance == @length { return to }
  (from + (to - from) * (distance / @length)).clamp(min(from, to), max(from, to))
}

internal fn is_positive(number: F64) -> Bool {
  claim result == (number > 0.0 and number.is_finite())

  0.0 < number <= F64.max_value()
}

// The claims are written in these terms.

// Whether a curvature lies between those at the two ends.
pub spec fn Clothoid.spans(self, curvature: F64) -> Bool {
  @start.curvature <= curvature <= @end_curvature or @end_curvature <= curvature <= @start.curvature
}

pub spec fn Clothoid.keeps_to_rate(self, max_rate: F64) -> Bool {
  (@end_curvature - @start.curvature).abs() <= max_rate * @length
}

pub spec fn Clothoid.stays_within(self, limit: F64) -> Bool {
  @start.curvature.abs() <= limit and @end_curvature.abs() <= limit
}

// Whether this is a straight, an arc, or a spiral that has no curvature at one end.
pub spec fn Clothoid.is_simple(self) -> Bool {
  @start.curvature == @end_curvature or @start.curvature == 0.0 or @end_curvature == 0.0
}

// Along a spiral that leaves or joins a straight, the curvature is within rounding of a straight
// line between its two ends. The prover only follows rounding for numbers that have a range.
pub proof fn curvature_changes_steadily(curve: Clothoid, distance: F64) {
  require 1e-40 <= curve.length <= 1e20, 0.0 <= distance <= curve.length
  require curve.start.curvature.abs() <= 1e20, curve.end_curvature.abs() <= 1e20
  require curve.is_simple()

  spec change = curve.end_curvature - curve.start.curvature
  spec steady = curve.start.curvature + change * (distance / curve.length)

  claim (curve.curvature_at(distance) - steady).abs() <= 1e-14 * change.abs() + 1e-50 by {
    cases curve.start.curvature == 0.0
    cases curve.start.curvature < curve.end_curvature
    cases distance == curve.length
  }
}
