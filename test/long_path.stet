// Smooths a million corners that wind around and around, and checks that errors don't build up.
import clothoid { Point, smooth }
import vectors { vec2 }

const corners = 1_000_000

fn main() {
  var points: List<Point> = [vec2(500_000.0, 4_000_000.0)], heading = 0.0
  for index in 0..=corners {
    points.push(points[index] + vec2(heading.cos(), heading.sin()).scale(400.0))
    heading += 0.5 + 1.5 * F64(index).sin()
  }

  fit_and_check(points, spiral_length: none)
  fit_and_check(points, spiral_length: 60.0)
}

fn fit_and_check(points: [Point], spiral_length: F64?) {
  started = Clock.monotonic()
  track = smooth(points, List.filled(corners, 60.0), 0.0005, spiral_length)
  fitted = Clock.monotonic()

  var reached = points[0], widest_gap = 0.0
  for piece in track.pieces {
    start = track.at(piece.start) else panic("a piece starts on the path")
    widest_gap = max(widest_gap, (start.position - reached).length())
    reached = piece.curve.end().position
  }

  widest_gap = max(widest_gap, (reached - points[corners + 1]).length())
  Console.print("fitted {track.pieces.size} pieces in {fitted - started}")
  Console.print("checked them in {Clock.monotonic() - fitted}, and the widest gap is {widest_gap}")
  if not (widest_gap < 1e-7) { panic("two pieces don't meet") }
}
