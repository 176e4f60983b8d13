import vectors { vec2 }

fn legs_through(pairs: [(F64, F64)]) -> List<Leg> { legs_of(pairs.map(((x, y)) => vec2(x, y))) }

test "a left turn is positive, and a right turn is negative" {
  legs = legs_through([(0.0, 0.0), (4.0, 0.0), (4.0, 3.0), (9.0, 3.0)])
  expect legs.map(leg => leg.length) == [4.0, 3.0, 5.0]
  expect legs.map(leg => leg.turn) == [0.0, pi / 2.0, -pi / 2.0]
}

test "the heading keeps counting around a loop" {
  square = [(0.0, 0.0), (1.0, 0.0), (1.0, 1.0), (0.0, 1.0)]
  legs = legs_of(List.filled_by(41, index => vec2(square[index % 4].0, square[index % 4].1)))
  for index, leg in legs { expect leg.heading.is_near(F64(index) * pi / 2.0, 1e-13) }
}

test "points along a slanted line aren't corners" (x: i16, y: i16, step_x: i8, step_y: u8) {
  start = vec2(F64(x) * 100.1, F64(y) / 7.0)
  step = vec2(F64(step_x) / 10.0, F64(step_y) / 3.0 + 0.1)
  legs = legs_of(List.filled_by(50, index => start + step.scale(F64(index))))
  expect legs.map(leg => (leg.from, leg.to)) == [(0, 49)]
}

test "a very slight turn is still a corner" {
  expect legs_through([(0.0, 0.0), (100.0, 0.0), (200.0, 1e-10)]).size == 2
}

test "a polyline that can't be followed is refused, and the point is named" {
  expect legs_through([]) fails :too_few_points
  expect legs_through([(1.0, 1.0)]) fails :too_few_points
  expect legs_through([(0.0, 0.0), (1.0, each(F64.nan(), F64.infinity()))]) fails :bad_point(1)
  expect legs_through([(0.0, 0.0), (1.0, 0.0), (1.0, -0.0)]) fails :repeated_point(2)
  expect legs_through([(0.0, 0.0), (1.0, 3.0), each((0.0, 0.0), (0.5, 1.5))]) fails :turns_back(1)
  expect legs_through([(-1e308, 0.0), (1e308, 0.0)]) fails :out_of_range
}
