// Tries the rules in NOTES.md on generated circuits, through what a user can call.
import clothoid { Clothoid, Point, Shortfall, smooth }
import math { pi, tau }
import vectors { vec2 }
import ./helpers { Plan, bend_at, circuit_pose, toward }

// A place on a small grid, where straights, crossings and reversals are common.
data Cell { x: Int where 0 <= it <= 6, y: Int where 0 <= it <= 6, radius: u8 }

// This length is too short for the rate at the tighter corners.
const grid_spiral_lengths: List<F64?> = [none, 12.0]

// Slants the grid, so that its straights are only straight to within rounding.
fn plan_on_grid(cells: [Cell], spacing: F64, slant: i8, spiral_length: F64? = none) -> Plan {
  across = toward(F64(slant)).scale(spacing)
  points: List<Point> = cells.map(cell => vec2(F64(cell.x - 2), F64(cell.y + 1)).rotate(across))
  Plan {
    points,
    radii: cells.map(cell => F64(cell.radius) / 8.0 + 0.3),
    max_rate: 0.01,
    spiral_length,
  }
}

// Even the sharpest turns on the grid have room at this spacing.
const roomy = 10_000.0

fn Plan.started_at(self, at: Int) -> Plan {
  Plan { ..self, points: @points[at..] + @points[..at], radii: @radii[at..] + @radii[..at] }
}

// The grid's whole numbers say exactly what each point is.
type Kind = repeat | reversal | straight | corner(F64)

fn kind_of(cells: [Cell], at: Int) -> Kind {
  [before, here, after] =
    [-1, 0, 1].map(step => cells[(at + step).floor_mod(cells.size)]) else panic("there are three")

  (x, y, next_x, next_y) =
    (here.x - before.x, here.y - before.y, after.x - here.x, after.y - here.y)
  (cross, dot) = (x * next_y - y * next_x, x * next_x + y * next_y)
  if x == 0 and y == 0 { return :repeat }
  if cross != 0 { return :corner(F64(cross).atan2(F64(dot))) }
  if dot < 0 { :reversal } else { :straight }
}

fn kinds_of(cells: [Cell]) -> List<Kind> { List.filled_by(cells.size, at => kind_of(cells, at)) }

// Drops repeats and reversals until there's a circuit that can be followed.
fn mended(cells: [Cell]) -> List<Cell> {
  var kept = copy cells.first_items(12)
  while kinds_of(kept).find_where(kind => kind is :repeat | :reversal) is some(at) {
    _ = kept.remove(at)
  }

  if kept.is_empty() {
    [0, 3, 6, 10].map(at => Cell { x: at % 7, y: at / 7, radius: 200 })
  } else {
    kept
  }
}

fn expect_follows_grid(cells: [Cell], slant: i8) {
  (plan, kinds) = (plan_on_grid(cells, roomy, slant), kinds_of(cells))
  if cells.size < 3 {
    expect plan.smooth_circuit() fails :too_few_points
  } else if kinds.find(:repeat) is some(at) {
    expect plan.smooth_circuit() fails :repeated_point(named) and named == at
  } else if kinds.find(:reversal) is some(at) {
    expect plan.smooth_circuit() fails :turns_back(named) and named == at
  } else {
    circuit = plan.smooth_circuit()
    turned = kinds.sum(kind => if kind is :corner(turn) { turn } else { 0.0 })
    expect (F64(circuit.whole_turns) * tau).is_near(turned, 1e-9)
    for at, kind in kinds {
      expect circuit.lap.pieces.any(piece => piece.corner == at) == (kind is :corner(_))
    }
  }
}

test "corners, whole turns and refusals are those of the grid" (cells: List<Cell>, slant: i8) {
  expect_follows_grid(cells.first_items(each(3, 5, 8)), slant)
  expect_follows_grid(mended(cells), slant)
}

// Headings can differ by whole turns, since they're counted from the start line.
fn expect_same_bend(bend: [Clothoid], other: [Clothoid]) {
  expect bend.size == other.size
  for index, curve in bend {
    same = other[index]
    expect curve.length == same.length and curve.end_curvature == same.end_curvature
    expect (curve.start.position - same.start.position).length() < 1e-9
    expect ((curve.start.heading - same.start.heading) / 2.0).sin().abs() < 1e-12
  }
}

test "each corner gets the bend that it would in an open polyline" (cells: List<Cell>, slant: i8) {
  plan = plan_on_grid(mended(cells), roomy, slant, each(grid_spiral_lengths))
  radii = plan.radii + plan.radii + plan.radii
  points = plan.points + plan.points + plan.points
  thrice = smooth(points, radii[1..radii.size - 1], plan.max_rate, plan.spiral_length)
  lap = plan.smooth_circuit().lap
  for at in 0..plan.points.size {
    expect_same_bend(bend_at(lap, at), bend_at(thrice, plan.points.size + at))
  }
}

test "the short legs are those of an open polyline's middle lap" (cells: List<Cell>, slant: i8) {
  plan = plan_on_grid(mended(cells), each(5.0, 30.0), slant, each(grid_spiral_lengths))
  (size, radii) = (plan.points.size, plan.radii + plan.radii + plan.radii + plan.radii)
  points = plan.points + plan.points + plan.points + plan.points
  _ = smooth(
    points,
    radii[1..radii.size - 1],
    plan.max_rate,
    plan.spiral_length,
  ) catch :too_close(shortfalls) {
    middle = shortfalls.filter(shortfall => shortfall.from / size == 1)
    expect plan.circuit_shortfalls()
      == middle.map(leg => Shortfall { ..leg, from: leg.from % size, to: leg.to % size })
    return
  }

  expect plan.smooth_circuit() succeeds
}

test "starting the list at another point changes no bend, length or short leg" (
  cells: List<Cell>,
  slant: i8,
  pick: u8,
) {
  plan = plan_on_grid(mended(cells), each(30.0, 100.0, roomy), slant, each(grid_spiral_lengths))
  size = plan.points.size
  start = Int(pick) % size
  moved = plan.started_at(start)
  moved_back = moved.circuit_shortfalls().map(leg => {
    Shortfall { ..leg, from: (leg.from + start) % size, to: (leg.to + start) % size }
  })

  expect moved_back.sorted_by(leg => leg.from) == plan.circuit_shortfalls()
  if not moved_back.is_empty() { return }

  (circuit, other) = (plan.smooth_circuit(), moved.smooth_circuit())
  expect other.whole_turns == circuit.whole_turns
  expect other.lap.length.is_near(circuit.lap.length, 1e-13 * circuit.lap.length)
  for at in 0..size {
    expect_same_bend(bend_at(other.lap, at), bend_at(circuit.lap, (at + start) % size))
  }
}

// Returns the plan with one more point as point 0, part of the way from its last point to its
// first.
fn Plan.started_on_leg(self, fraction: F64) -> Plan {
  (from, to) = (@points[@points.size - 1], @points[0])
  Plan { ..self, points: [from + (to - from).scale(fraction)] + @points, radii: [1.0] + @radii }
}

test "the start line is as near to point 0 as its leg's bends allow" (
  cells: List<Cell>,
  slant: i8,
) {
  var plan = plan_on_grid(mended(cells), roomy, slant, each(grid_spiral_lengths))
  if each(false, true) {
    plan = plan.started_on_leg(each(1e-6, 1e-4, 0.4, 0.9999, 0.999_999))
  }

  circuit = plan.smooth_circuit()
  bends = circuit.lap.pieces.filter(piece => piece.corner is not none)
  (leaving, entering) = (bends[bends.size - 1], bends[0])

  // Point 0 is on the leg between these two corners, or is the first of them.
  expect leaving.corner == 0 or (leaving.corner else 0) > (entering.corner else 0)
  expect entering.corner != 0
  expect leaving.curve.end_curvature == 0.0 and entering.curve.start.curvature == 0.0

  from = leaving.curve.end().position
  span = entering.curve.start.position - from
  fraction = ((plan.points[0] - from).dot(span) / span.dot(span)).clamp(0.0, 1.0)
  start = circuit_pose(circuit, 0.0)
  expect (start.position - (from + span.scale(fraction))).length() < 1e-9
  expect start.heading.abs() <= pi and start.curvature == 0.0
}

test "a pose never jumps, at the start line or any other join, on any lap" (
  cells: List<Cell>,
  slant: i8,
) {
  var plan = plan_on_grid(mended(cells), roomy, slant, each(grid_spiral_lengths))
  if each(false, true) { plan = plan.started_on_leg(each(1e-6, 0.4, 0.999_999)) }
  circuit = plan.smooth_circuit()
  line = each(0.0, 1.0, -1.0, 3.0, -777.0, 999_999_998.0) * circuit.lap.length
  for piece in circuit.lap.pieces {
    join = line + piece.start
    for (from, to) in [
      (join.nextafter(-1e300), join),
      (join, join.nextafter(1e300)),
      (join - 0.1, join + 0.1),
    ] {
      (here, next) = (circuit_pose(circuit, from), circuit_pose(circuit, to))

      // The float that's nearest to a start line counts as on it (NOTES.md).
      step = (to - from) * if from == line or to == line { 1.5 } else { 1.0 }
      rounding = 4.0 * F64.epsilon() * here.heading.abs()
      expect (next.curvature - here.curvature).abs() <= plan.max_rate * step + 1e-12
      expect (next.heading - here.heading).abs() <= step / 0.3 + rounding + 1e-11
      expect (next.position - here.position).length() <= step + 1e-9
    }
  }
}

// A circuit that's accepted has to close, whatever the scale of its numbers.
fn expect_refused_or_closed(plan: Plan) {
  circuit = plan.smooth_circuit() catch _ { return }
  largest = plan.largest_coordinate()
  var reached = circuit_pose(circuit, -5e-324).position
  for piece in circuit.lap.pieces {
    gap = circuit_pose(circuit, piece.start).position - reached
    expect gap.max_abs_component() <= 1e-13 * largest + 1e-300
    reached = piece.curve.end().position
  }
}

test "any numbers give a refusal or a closed circuit" (
  points: List<Point>,
  radius: F64,
  rate: F64,
  length: F64,
) {
  radii = List.filled(points.size, radius.abs())
  expect_refused_or_closed(Plan {
    points,
    radii,
    max_rate: rate.abs(),
    spiral_length: each(none, length.abs()),
  })
}

test "the largest and smallest numbers give a refusal or a closed circuit" {
  sizes = [5e-324, 1e-300, 1e-150, 1e-9, 1.0, 1e9, 1e150, 1e300, 1.7e308]
  size = each(sizes)
  last = each(vec2(size, size), vec2(2.0 * size, 1e-12 * size), vec2(0.0, 1e-11 * size))
  points: List<Point> = [vec2(0.0, 0.0), vec2(size, 0.0), last]
  plan = Plan { points, radii: List.filled(3, each(sizes)), max_rate: each(sizes) }
  expect_refused_or_closed(plan)
  expect_refused_or_closed(plan.started_on_leg(0.5))
  for spiral_length in sizes { expect_refused_or_closed(Plan { ..plan, spiral_length }) }
}
