// Integrates a heading that's a quadratic in distance. The result is a Fresnel integral, which has
// no closed form.
import vectors { Vec2, vec2 }

// The positive half of the 8-point Gauss-Legendre rule on -1..1, as (node, weight).
const gauss_rule = [
  (0.18343464249564980, 0.36268378337836198),
  (0.52553240991632899, 0.31370664587788729),
  (0.79666647741362674, 0.22238103445337447),
  (0.96028985649753623, 0.10122853629037626),
]

// A clothoid that's scaled to a length of 1, and leaves the origin along the x axis.
pub data UnitCurve { start_curvature: F64, end_curvature: F64 }

// Returns the unit vector for a heading.
pub fn direction(heading: F64) -> Vec2<F64> { vec2(heading.cos(), heading.sin()) }

// Returns where the curve ends.
pub fn UnitCurve.end_point(self) -> Vec2<F64> {
  if @start_curvature == @end_curvature {
    arc_chord(@start_curvature)
  } else {
    @integrate(0.0, 1.0)
  }
}

fn UnitCurve.curvature(self, at: F64) -> F64 {
  @start_curvature + (@end_curvature - @start_curvature) * at
}

fn UnitCurve.heading(self, at: F64) -> F64 { (@start_curvature + @curvature(at)) / 2.0 * at }

// Returns where an arc or a straight of length 1 ends. Going by the chord, and not by the circle's
// center, keeps a very gentle arc accurate.
fn arc_chord(turn: F64) -> Vec2<F64> {
  half = turn / 2.0
  if half == 0.0 { return vec2(1.0, 0.0) }
  chord = direction(half)
  chord.scale(chord.y / half)
}

// Returns the displacement between two distances. Each panel turns through at most a radian, which
// leaves the rule's own error smaller than rounding.
fn UnitCurve.integrate(self, from: F64, to: F64) -> Vec2<F64> {
  sweep = (@curvature(from).abs() + @curvature(to).abs()) * (to - from)
  panels = 1 + (sweep.to_int() else panic("the curve turns too far to integrate"))
  half_width = (to - from) / F64(panels) / 2.0

  var total = vec2(0.0, 0.0)
  for panel in 0..panels {
    middle = from + (2.0 * F64(panel) + 1.0) * half_width
    for (node, weight) in gauss_rule {
      before = direction(@heading(middle - node * half_width))
      after = direction(@heading(middle + node * half_width))
      total += (before + after).scale(weight)
    }
  }

  total.scale(half_width)
}
