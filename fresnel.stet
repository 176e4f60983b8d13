// Integrates a heading that's a quadratic in distance. The result is a Fresnel integral, which has
// no closed form.
import vectors { Vec2, vec2 }

// The positive half of the 8-point Gauss-Legendre rule on -1..1, as (node, weight).
const gauss_rule = [
  (0.18343464249564980, 0.36268378337836198),
  (0.52553240991632899, 0.31370664587788729),
  (0.79666647741362674, 0.22238103445337447),
  (0.96028985649753623, 0.10122853629037626),
]

// Where curvature^2 >= 2 * series_terms * |rate|, each term of the series in `from_coil_center` is
// smaller than the one before, and the last is below rounding.
const series_terms = 40

// Up to this many radians, a curve is integrated whole. The stretch around an inflection sweeps as
// much, so splitting the curve would save little.
const max_sweep = 8.0 * F64(series_terms)

// A clothoid that's scaled to a length of 1, and leaves the origin along the x axis.
pub data UnitCurve { start_curvature: F64, end_curvature: F64 }

// Returns the unit vector for a heading.
pub fn direction(heading: F64) -> Vec2<F64> { vec2(heading.cos(), heading.sin()) }

// Returns where the curve ends, in a time that's bounded however often it winds.
pub fn UnitCurve.end_point(self) -> Vec2<F64> {
  if @start_curvature == @end_curvature { return arc_chord(@start_curvature) }
  if @start_curvature.abs() + @end_curvature.abs() <= max_sweep { return @integrate(0.0, 1.0) }

  // Only the stretch around zero curvature has to be integrated. On each side of it, the curve
  // coils around a fixed point.
  inflection = -@start_curvature / @rate()
  reach = (2.0 * F64(series_terms) / @rate().abs()).sqrt()
  from = (inflection - reach).clamp(0.0, 1.0)
  to = (inflection + reach).clamp(0.0, 1.0)
  @coil(0.0, from) + @integrate(from, to) + @coil(to, 1.0)
}

fn UnitCurve.rate(self) -> F64 { @end_curvature - @start_curvature }

fn UnitCurve.curvature(self, at: F64) -> F64 { @start_curvature + @rate() * at }

fn UnitCurve.heading(self, at: F64) -> F64 { (@start_curvature + @curvature(at)) / 2.0 * at }

// Returns where an arc or a straight of length 1 ends. Going by the chord, and not by the circle's
// center, keeps a very gentle arc accurate.
fn arc_chord(turn: F64) -> Vec2<F64> {
  half = turn / 2.0
  if half == 0.0 { return vec2(1.0, 0.0) }
  chord = direction(half)
  chord.scale(chord.y / half)
}

// Returns the displacement between two distances. Each panel turns through at most a radian, which
// leaves the rule's own error smaller than rounding.
fn UnitCurve.integrate(self, from: F64, to: F64) -> Vec2<F64> {
  sweep = (@curvature(from).abs() + @curvature(to).abs()) * (to - from)
  panels = 1 + (sweep.to_int() else panic("end_point keeps the sweep small"))
  half_width = (to - from) / F64(panels) / 2.0

  var total = vec2(0.0, 0.0)
  for panel in 0..panels {
    middle = from + (2.0 * F64(panel) + 1.0) * half_width
    for (node, weight) in gauss_rule {
      before = direction(@heading(middle - node * half_width))
      after = direction(@heading(middle + node * half_width))
      total += (before + after).scale(weight)
    }
  }

  total.scale(half_width)
}

// Returns the displacement between two distances on one tightly wound stretch.
fn UnitCurve.coil(self, from: F64, to: F64) -> Vec2<F64> {
  if from == to { vec2(0.0, 0.0) } else { @from_coil_center(to) - @from_coil_center(from) }
}

// Returns a position relative to the point that the curve coils around. Integrating by parts over
// and over gives this series, whose first term is the radius of the circle of curvature.
fn UnitCurve.from_coil_center(self, at: F64) -> Vec2<F64> {
  curvature = @curvature(at)
  ratio = @rate() / (curvature * curvature)

  var term = vec2(0.0, -1.0 / curvature), total = vec2(0.0, 0.0)
  for n in 0..series_terms {
    total += term
    term = vec2(term.y, -term.x).scale(F64(2 * n + 1) * ratio)
  }

  total.rotate(direction(@heading(at)))
}
