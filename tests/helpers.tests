// What several files of tests share.
import clothoid { Circuit, Clothoid, Path, Point, Pose, Shape, Shortfall, smooth, smooth_circuit }
import vectors { vec2 }

pub const rate = 0.0004
pub const right_angle = [(0.0, 0.0), (400.0, 0.0), (400.0, 300.0)]
pub const cramped = [(0.0, 0.0), (50.0, 0.0), (450.0, 40.0)]
pub const straight = [(0.0, 0.0), (10.0, 0.0), (30.0, 0.0)]
pub const rectangle = [(0.0, 0.0), (400.0, 0.0), (400.0, 300.0), (0.0, 300.0)]
pub const narrow = [(0.0, 0.0), (400.0, 0.0), (400.0, 160.0), (0.0, 160.0)]

// A right angle with a radius of 100 and a rate of 0.0002 takes this much from each leg. The figure
// comes from summing the Fresnel series in exact fractions.
pub const setback = 125.9873515939464

pub fn through(pairs: [(F64, F64)]) -> List<Point> { pairs.map(((x, y)) => vec2(x, y)) }

pub fn toward(heading: F64) -> Point { vec2(heading.cos(), heading.sin()) }

// Fits a circuit with a radius of 50 at every point.
pub fn circuit_of(pairs: [(F64, F64)], spiral_length: F64? = none) -> Circuit {
  smooth_circuit(through(pairs), List.filled(pairs.size, 50.0), rate, spiral_length)
}

// The arguments for either call, which a generated test builds up and then varies.
pub data Plan { points: List<Point>, radii: List<F64>, max_rate: F64, spiral_length: F64? = none }

pub fn Plan.smooth(self) -> Path { smooth(@points, @radii, @max_rate, @spiral_length) }

pub fn Plan.smooth_circuit(self) -> Circuit {
  smooth_circuit(@points, @radii, @max_rate, @spiral_length)
}

pub fn Plan.largest_coordinate(self) -> F64 {
  @points.flat_map(point => [point.x.abs(), point.y.abs()]).max() else panic("there are points")
}

pub fn Plan.shortfalls(self) -> List<Shortfall> {
  _ = @smooth() catch :too_close(shortfalls) { return shortfalls }
  []
}

pub fn Plan.circuit_shortfalls(self) -> List<Shortfall> {
  _ = @smooth_circuit() catch :too_close(shortfalls) { return shortfalls }
  []
}

pub fn pose(track: Path, distance: F64) -> Pose {
  track.at(distance) else panic("it's on the path")
}

pub fn circuit_pose(circuit: Circuit, distance: F64) -> Pose {
  circuit.at(distance) else panic("it's within a billion laps")
}

pub fn shapes(track: Path) -> List<Shape> { track.pieces.map(piece => piece.shape()) }

pub fn lengths(track: Path, shape: Shape) -> List<F64> {
  track.pieces.filter(piece => piece.shape() == shape).map(piece => piece.curve.length)
}

// Returns the curves of a corner's bend, in order.
pub fn bend_at(track: Path, corner: Int) -> List<Clothoid> {
  track.pieces.filter(piece => piece.corner == corner).map(piece => piece.curve)
}

// Known answers are given to six places.

pub fn is_about(number: F64, rounded: F64) -> Bool { number.is_near(rounded, 5e-7) }

pub fn to_six_places(numbers: [F64]) -> List<Text> { numbers.map(number => number.to_fixed(6)) }

pub fn expect_pose(found: Pose?, x: F64, y: F64, heading: F64, curvature: F64 = 0.0) {
  here = found else panic("there's a pose")
  expect is_about(here.position.x, x) and is_about(here.position.y, y)
  expect is_about(here.heading, heading) and is_about(here.curvature, curvature)
}

pub const readme: [u8] = embed "../README.md"

// README.md's copy of an example has a user's import, and leaves out the comment above that.
pub fn expect_readme_shows(source: [u8]) {
  rest = source.cut_bytes("import clothoid").1 else panic("the example imports the package")
  expect readme.contains(concat(["```stet\nimport local/clothoid", rest, "```"]))
}
