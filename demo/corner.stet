// Rounds one corner, and follows the path. This is README.md's first example.
import clothoid
import vectors { vec2 }

fn main() {
  points = [vec2(0.0, 0.0), vec2(200.0, 0.0), vec2(200.0, 300.0)]

  // The corner has a radius of 100, and curvature may change by 0.0002 in each unit of distance.
  track = clothoid.smooth(points, [100.0], 0.0002)

  for step in 0..=5 {
    // Dividing first makes the last distance exactly the length.
    pose = track.at(track.length * (F64(step) / 5.0)) else panic("that's on the track")
    position = "({pose.position.x.to_fixed(1)}, {pose.position.y.to_fixed(1)})"
    (heading, curvature) = (pose.heading.to_fixed(3), pose.curvature.to_fixed(4))
    Console.print("{position}: heading {heading}, curvature {curvature}")
  }
}
