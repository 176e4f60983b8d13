import vectors { vec2 }
import ./tests/helpers { through, toward }

fn legs_through(pairs: [(F64, F64)]) -> List<Leg> { legs_of(through(pairs), :open) }

test "a left turn is positive, and a right turn is negative" {
  legs = legs_through([(0.0, 0.0), (4.0, 0.0), (4.0, 3.0), (9.0, 3.0)])
  expect legs.map(leg => leg.length) == [4.0, 3.0, 5.0]
  expect legs.map(leg => leg.turn) == [pi / 2.0, -pi / 2.0, 0.0]
}

test "points along a slanted line aren't corners" (x: i16, y: i16, step_x: i8, step_y: u8) {
  start = vec2(F64(x) * 100.1, F64(y) / 7.0)
  step = vec2(F64(step_x) / 10.0, F64(step_y) / 3.0 + 0.1)
  legs = legs_of(List.filled_by(50, index => start + step.scale(F64(index))), :open)
  expect legs.map(leg => (leg.from, leg.to)) == [(0, 49)]
}

test "a point is on a line up to 8 roundings from it, wherever the line is and whatever its size" {
  // These are whole numbers times a power of two, so only the offset is rounded.
  scale = 2.0.powi(each(-900, 0, 900))
  start = each(vec2(0.0, 0.0), vec2(-700.0, 300.0), vec2(500_000.0, -4_000_000.0)).scale(scale)
  step = each(vec2(5.0, 0.0), vec2(0.0, -5.0), vec2(-3.0, 4.0))
  end = start + step.scale(200.0 * scale)
  rounding = F64.epsilon() * max(start.max_abs_component(), end.max_abs_component())

  (roundings, legs) = each((0.0, 1), (7.0, 1), (-7.0, 1), (9.5, 2), (-9.5, 2))
  offset = vec2(-step.y, step.x).scale(roundings * rounding / 5.0)
  point = start + step.scale(each(1.0, 199.0) * scale) + offset
  expect legs_of([start, point, end], :open).size == legs
  expect legs_of([end, point, start], :open).size == legs

  // Halfway along a line, the allowance is half as wide.
  middle = start + step.scale(100.0 * scale) + offset.scale(0.5)
  expect legs_of([start, middle, end], :open).size == legs
}

test "points within a rounding of a line are one leg, from either end" (
  start: (i8, i8),
  heading: i8,
  offsets: List<i8>,
) {
  along = toward(F64(heading))
  first = vec2(F64(start.0), F64(start.1))
  last = first + along.scale(F64(offsets.size) + each(1.0, 1e3, 1e6))
  rounding = F64.epsilon() * max(first.max_abs_component(), last.max_abs_component())

  var points: List<Point> = [first]
  for index, offset in offsets {
    aside = vec2(-along.y, along.x).scale(rounding * F64(offset) / 128.0)
    points.push(first + (along.scale(F64(index + 1)) + aside))
  }

  points.push(last)
  expect legs_of(points, :open).size == 1
  expect legs_of(points.reversed(), :open).size == 1
}

test "a straight that's made by adding up a thousand steps is one leg" (heading: i8) {
  var points: List<Point> = [vec2(-310.5, 77.7)]
  for index in 0..1000 { points.push(points[index] + toward(F64(heading))) }

  expect legs_of(points, :open).size == 1
}

test "a gentle curve strays from its legs by no more than 8 roundings for each point" {
  // Each point is well within a rounding of the line between its neighbors.
  bow = each(1e-12, 1e-11, 1e-10)
  points = List.filled_by(20_000, index => vec2(F64(index), 4e6 + bow * F64(index * index)))
  for leg in legs_of(points, :open) {
    limit = 8.0 * F64.epsilon() * 4e6 * F64(leg.to - leg.from)
    for point in points[leg.from..leg.to] {
      expect leg.direction.cross(point - points[leg.from]).abs() <= limit
    }
  }
}

test "a very slight turn is still a corner" {
  expect legs_through([(0.0, 0.0), (100.0, 0.0), (200.0, 1e-10)]).size == 2
}

test "a polyline turns back if it returns to within rounding of its line, and only then" (
  start: (i16, i16),
  heading: i8,
  back: u8,
) {
  along = toward(F64(heading))
  first = vec2(F64(start.0) * 100.1, F64(start.1) / 7.0)
  tip = first + along.scale(300.0)
  rounding = F64.epsilon() * max(first.max_abs_component(), tip.max_abs_component())

  roundings = each(0.0, 5.0, 11.0)
  aside = vec2(-along.y, along.x).scale(roundings * rounding * each(1.0, -1.0))
  var points = [first, tip, tip + (aside - along.scale(F64(back) + 1.0))]
  if each(false, true) { points.reverse() }

  if roundings < 8.0 {
    expect legs_of(points, :open) fails :turns_back(1)
  } else {
    expect legs_of(points, :open).size == 2
  }
}

test "a leg that's only a few roundings long is a repeat, and not a reversal" {
  (back, aside) = (F64(each(1..=4)), F64(each(1..=4)))
  tip = (1.5 - back * F64.epsilon(), 1.5 + aside * F64.epsilon())
  expect legs_through([(0.0, 1.5), (1.5, 1.5), tip]) fails :repeated_point(2)
  expect legs_through([tip, (1.5, 1.5), (0.0, 1.5)]) fails :repeated_point(1)
}

test "a corner isn't a reversal just because a leg is as short as it can be" {
  (back, aside) = (F64(each(1..=4)), F64(each(1..=4)))
  (size, step) = each((1.5, 1.5e-12), (1e-320, 5e-324))
  tip = (size - back * step, size + aside * step)
  expect legs_through([(0.0, size), (size, size), tip]).size == 2
  expect legs_through([tip, (size, size), (0.0, size)]).size == 2

  // This turns by 162°, but it's off its line by less than the smallest float.
  expect legs_through([(-3e-320, -1e-320), (0.0, 0.0), (-5e-324, 0.0)]).size == 2
}

test "the limit for a repeat holds among the smallest floats" {
  // In units of 5e-324, these are a distance of 1 against a limit of 0.6, and 1.41 against 1.2.
  expect legs_through([(3e-312, 0.0), (0.0, 0.0), (0.0, 5e-324)]).size == 2
  expect legs_through([(6e-312, 0.0), (0.0, 0.0), (5e-324, 5e-324)]).size == 2

  // This limit is 1.46.
  expect legs_through([(7.2e-312, 0.0), (0.0, 0.0), (5e-324, 5e-324)]) fails :repeated_point(2)
}

test "a reversal is named by its own point, whatever points its legs run through" {
  there_and_back = [0.0, 1.0, 2.0, 3.0, 2.5, 1.5, 0.5]
  expect legs_through(there_and_back.map(x => (x, 7.0))) fails :turns_back(3)
}

test "a polyline that can't be followed is refused, and the point is named" {
  expect legs_through([]) fails :too_few_points
  expect legs_through([(1.0, 1.0)]) fails :too_few_points
  expect legs_through([(0.0, 0.0), (1.0, each(F64.nan(), F64.infinity()))]) fails :bad_point(1)
  expect legs_through([(0.0, 0.0), (1.0, 0.0), (1.0, -0.0)]) fails :repeated_point(2)
  expect legs_through([(0.0, 0.0), (1.0, 3.0), each((0.0, 0.0), (0.5, 1.5))]) fails :turns_back(1)
  expect legs_through([(-1e308, 0.0), (1e308, 0.0)]) fails :out_of_range
}

fn lap_through(pairs: [(F64, F64)]) -> List<Leg> { legs_of(through(pairs), :closed) }

// Returns a circuit's corners in order, as they're found when its list starts at another point.
fn corners_from(points: [Point], start: Int) -> List<Int> {
  legs = legs_of(points[start..] + points[..start], :closed)
  legs.map(leg => (leg.from + start) % points.size).sorted()
}

test "a circuit has each leg once, and the last turns into the first" {
  legs = lap_through([(0.0, 0.0), (4.0, 0.0), (4.0, 3.0), (0.0, 3.0)])
  expect legs.map(leg => (leg.from, leg.to)) == [(0, 1), (1, 2), (2, 3), (3, 0)]
  expect legs.map(leg => leg.heading / pi) == [0.0, 0.5, 1.0, -0.5]
  expect legs.all(leg => leg.turn == pi / 2.0)
}

test "a leg can run through point 0, and through the points on each side of it" {
  legs = lap_through([(2.0, 0.0), (3.0, 0.0), (4.0, 0.0), (4.0, 3.0), (0.0, 0.0), (1.0, 0.0)])
  expect legs.map(leg => (leg.from, leg.to)) == [(2, 3), (3, 4), (4, 2)]
}

test "a circuit's leftmost point isn't a corner if only rounding puts it there" (noise: [i8; 9]) {
  // Near the origin these look like corners, until their line reaches its far end.
  var points: List<Point> = [vec2(0.0, -1.0)]
  for index, aside in noise { points.push(vec2(F64(aside) * 1e-15, F64(index))) }
  points.extend([vec2(0.0, 1000.0), vec2(500.0, 0.0)])
  expect corners_from(points, each(0..12)) == [0, 10, 11]
  expect corners_from(points.reversed(), each(0, 5)) == [0, 1, 11]
}

test "a slight corner stays at its own point when the list starts just before it" {
  // Seen from point 1 alone, point 2 is within rounding of the line to point 3.
  points = [
    vec2(0.0, 0.0),
    vec2(500.0 - 2e-9, 0.0),
    vec2(500.0, 0.0),
    vec2(1e3, 0.1),
    vec2(9.0, 900.0),
  ]
  expect corners_from(points, each(0..5)) == [0, 2, 3, 4]
}

test "a circuit that turns back is refused at the lowest such index" {
  spur = [(0.0, 0.0), (400.0, 0.0), (400.0, 300.0), (200.0, 300.0), (200.0, 0.0)]
  expect lap_through(spur) fails :turns_back(0)
  expect lap_through(spur[1..] + spur[..1]) fails :turns_back(4)
  expect lap_through([(100.0, 0.0), (200.0, 0.0), (0.0, 0.0)]) fails :turns_back(1)
  expect lap_through([(200.0, 0.0), (100.0, 0.0), (0.0, 0.0)]) fails :turns_back(0)
}

test "the point before a circuit's first is its last" {
  [a, b, c] = [(0.0, 0.0), (400.0, 0.0), (400.0, 300.0)]
  expect lap_through([a, b, b, c, a]) fails :repeated_point(0)
  expect lap_through([a, b, b, c, c]) fails :repeated_point(2)
  expect lap_through([a, b, c, c]) fails :repeated_point(3)

  // The limit is a trillionth of the largest coordinate, even if that's a stray point's.
  expect lap_through([a, (1e15, 0.0), (0.0, 1000.0)]) fails :repeated_point(0)
  expect lap_through([a, (1e15, 0.0), (0.0, 1000.001)]) succeeds
}

test "a circuit that can't be followed is refused" {
  expect lap_through(List.filled(each(0..3), (F64.nan(), 0.0))) fails :too_few_points
  expect lap_through([(0.0, 0.0), (1.0, F64.infinity()), (0.0, 0.0)]) fails :bad_point(1)
  expect lap_through([(-1e308, 0.0), (0.0, 1e308), (1e308, 0.0)]) fails :out_of_range
}
