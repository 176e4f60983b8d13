import math { pi }

fn end_point(start_curvature: F64, end_curvature: F64) -> Vec2<F64> {
  UnitCurve { start_curvature, end_curvature }.end_point()
}

// The plain version, by Simpson's rule.
fn plain_end_point(start_curvature: F64, end_curvature: F64, steps: Int) -> Vec2<F64> {
  var x = 0.0, y = 0.0
  for step in 0..=2 * steps {
    at = F64(step) / F64(2 * steps)
    heading = start_curvature * at + (end_curvature - start_curvature) * at * at / 2.0
    weight = if step == 0 or step == 2 * steps { 1.0 } else if step % 2 == 1 { 4.0 } else { 2.0 }
    x += weight * heading.cos()
    y += weight * heading.sin()
  }

  vec2(x / F64(6 * steps), y / F64(6 * steps))
}

test "it gives the published values of the Fresnel integrals C and S" {
  (x, c, s) = each(
    (0.5, 0.4923442258714464, 0.06473243285999929),
    (1.0, 0.7798934003768228, 0.4382591473903548),
    (2.0, 0.4882534060753408, 0.3434156783636982),
    (5.0, 0.5636311887040122, 0.4991913819171169),
  )

  expect (end_point(0.0, pi * x * x).scale(x) - vec2(c, s)).length() < 1e-14
}

test "a straight, a half circle and a very gentle arc end where geometry says" {
  expect end_point(0.0, 0.0) == vec2(1.0, 0.0)
  expect (end_point(pi, pi) - vec2(0.0, 2.0 / pi)).length() < 1e-15
  expect end_point(-1e-20, -1e-20) == vec2(1.0, -5e-21)
}

test "it matches the plain version" (start: i8, end: i8) {
  (a, b) = (F64(start) / 8.0, F64(end) / 8.0)
  expect (end_point(a, b) - plain_end_point(a, b, 4000)).length() < 1e-12
}

test "a tightly wound curve ends where integrating all of it does" (start: i8, end: i8) {
  scale = each(2.0, 5.0, 40.0)
  curve = UnitCurve { start_curvature: F64(start) * scale, end_curvature: F64(end) * scale }
  expect (curve.end_point() - curve.integrate(0.0, 1.0)).length() < 1e-13
}

test "it matches the plain version with an inflection before, on, inside and after the curve" {
  (a, b) = each((400.0, 401.0), (0.0, 500.0), (-700.0, 400.0), (-500.0, 0.0), (600.0, 30.0))
  expect (end_point(a, b) - plain_end_point(a, b, 100_000)).length() < 1e-12
}

test "a spiral that winds a trillion times ends at its limit point" {
  // C(x) and S(x) are within 1 / (pi * x) of a half.
  x = 2e6
  miss = (end_point(0.0, pi * x * x).scale(x) - vec2(0.5, 0.5)).length()
  expect miss.is_near(1.0 / (pi * x), 1e-12)
}
