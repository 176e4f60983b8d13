// Smooths a short track and prints its pieces, and then asks for bends that don't fit. Lengths are
// in meters.
import clothoid { Path, Point, smooth }
import vectors { vec2 }

const points: List<Point> = [
  vec2(0.0, 0.0),
  vec2(200.0, 0.0),
  vec2(200.0, 300.0),
  vec2(220.0, 500.0),
]

// At this rate, it takes 50 m to steer into a radius of 100 m.
const max_rate = 0.0002

fn main() {
  track = smooth(points, [100.0, 80.0], max_rate)
  for piece in track.pieces {
    Console.print("{piece.shape().name.pad_end(8)} {describe(track, piece.start)}")
  }

  Console.print("end      {describe(track, track.length)}")

  _ = smooth(points, [250.0, 80.0], max_rate) catch :too_close(shortfalls) {
    for shortfall in shortfalls {
      missing = shortfall.missing.to_fixed(2)
      Console.print(
        "A wider bend needs {missing} m more from point {shortfall.from} to {shortfall.to}."
      )
    }
  }
}

fn describe(track: Path, distance: F64) -> Text {
  pose = track.at(distance) else panic("the distance is on the track")
  position = "({column(pose.position.x)}, {column(pose.position.y)})"
  heading = column(pose.heading.to_degrees())
  "at {column(distance)} m: {position}, heading {heading}°, curvature {pose.curvature.to_fixed(4)}"
}

fn column(number: F64) -> Text { number.to_fixed(1).pad_start(5) }
