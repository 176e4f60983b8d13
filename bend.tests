import math { pi }
import vectors { vec2 }
import ./fresnel { direction }

test "a right angle agrees with the surveyor's formulas" {
  bend = Bend.fit(pi / 2.0, 100.0, 0.0002)
  expect bend.peak == 0.01 and bend.spiral_length == 50.0
  expect bend.arc_length.is_near(50.0 * pi - 50.0, 1e-12)

  // These are the first terms of the series for the arc's shift and for its center's offset.
  (length, radius) = (50.0, 100.0)
  shift = length.powi(2) / (24.0 * radius) - length.powi(4) / (2688.0 * radius.powi(3))
  offset = length / 2.0 - length.powi(3) / (240.0 * radius.powi(2))
  expect bend.setback().is_near(radius + shift + offset, 1e-4)
}

test "a slight turn has no arc, and stays short of its radius" {
  bend = Bend.fit(-0.02, 100.0, 0.0002)
  expect bend.curves(vec2(0.0, 0.0), 0.0).size == 2
  expect bend.spiral_length.is_near(10.0, 1e-14) and bend.peak.is_near(-0.002, 1e-17)
}

test "the arc appears just past the turn that the two spirals make" {
  expect Bend.fit(0.25, 2.0, 1.0).arc_length == 0.0
  expect Bend.fit(0.2501, 2.0, 1.0).arc_length.is_near(0.0002, 1e-15)
}

fn expect_joins_its_legs(bend: Bend, turn: F64) {
  setback = bend.setback()
  end = (bend.curves(vec2(-setback, 0.0), 0.0).last() else panic("a bend has curves")).end()
  expect (end.position - direction(turn).scale(setback)).length() <= 1e-14 * setback
  expect end.heading.is_near(turn, 1e-14 * turn.abs()) and end.curvature == 0.0
}

test "a bend leaves one leg and joins the other" {
  turn = each(1e-12, 1e-3, 0.5, 1.0, 2.0, 3.0, 3.14) * each(1.0, -1.0)
  bend = Bend.fit(turn, each(1e-6, 1.0, 300.0, 1e9), each(1e-9, 1e-3, 1.0, 1e12))
  expect_joins_its_legs(bend, turn)
}

test "a bend joins its legs when it only just has an arc, or only just has none" {
  turn = 0.25 + each(1.0, -1.0) * 0.1.powi(each(2..=17))
  expect_joins_its_legs(Bend.fit(turn, 2.0, 1.0), turn)
  expect_joins_its_legs(Bend.fit(turn, 240.0, 1.0, 60.0), turn)
}

test "a spiral that's too short for a float still has a length" {
  bend = Bend.fit(1.0, 1e200, 1e200)
  expect bend.spiral_length > 0.0 and bend.peak == 1e-200
}

test "spirals of a given length leave the rest of the turn to the arc" {
  side = each(1.0, -1.0)
  expect Bend.fit(1.5 * side, 1000.0, 0.0004, 60.0)
    == Bend { turn: 1.5 * side, peak: 0.001 * side, spiral_length: 60.0, arc_length: 1440.0 }
}

test "spirals of a given length meet at the curvature that just makes a slight turn" {
  expect Bend.fit(-0.125, 100.0, 0.0004, 64.0)
    == Bend { turn: -0.125, peak: -1.0 / 512.0, spiral_length: 64.0, arc_length: 0.0 }
}

test "a turn of just the length divided by the radius has no arc, however that rounds" {
  radius = F64(each(20..200))
  expect Bend.fit(60.0 / radius, radius, 1.0, 60.0).arc_length == 0.0
  expect Bend.fit(60.001 / radius, radius, 1.0, 60.0).arc_length.is_near(0.001, 1e-13)
}

test "spirals that would be too short for the rate are lengthened, with an arc or without" {
  (turn, radius, length) = each((3.0, 40.0, 62.5), (1.69, 10.0, 65.0))
  bend = Bend.fit(turn, radius, 0.0004, 60.0)
  expect bend == Bend.fit(turn, radius, 0.0004) and bend.spiral_length.is_near(length, 1e-13)
}

test "a slight turn keeps the given length, even if its radius would need longer spirals" {
  expect Bend.fit(1.43, 10.0, 0.0004, 60.0).spiral_length == 60.0
}

test "a rate that only just allows the given length gives it, to within rounding" {
  radius = F64(each(40..200))
  (turn, max_rate) = each((3.0, 1.0 / (radius * 60.0)), (1.0 / radius, 1.0 / (radius * 3600.0)))
  bend = Bend.fit(turn, radius, max_rate, 60.0)
  expect bend.spiral_length.is_near(60.0, 3e-14)
  expect bend.peak <= max_rate * bend.spiral_length
}

test "a bend with spirals of a given length leaves one leg and joins the other" {
  turn = each(1e-12, 1e-3, 0.5, 1.0, 2.0, 3.0, 3.14) * each(1.0, -1.0)
  (radius, max_rate) = (each(1e-6, 1.0, 300.0, 1e9), each(1e-9, 1e-3, 1e12))
  length = each(1e-6, 60.0, 1e9)
  expect_joins_its_legs(Bend.fit(turn, radius, max_rate, length), turn)
  expect_joins_its_legs(Bend.with_spirals(turn, radius, length), turn)
}
