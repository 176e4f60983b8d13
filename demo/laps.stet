// Visits each piece on two laps of a circuit. This is README.md's example.
import clothoid
import math { tau }
import vectors { vec2 }

fn main() {
  points = [vec2(0.0, 0.0), vec2(400.0, 0.0), vec2(400.0, 300.0), vec2(0.0, 300.0)]
  circuit = clothoid.smooth_circuit(points, [50.0, 50.0, 50.0, 50.0], 0.0004)

  for lap in 0..2 {
    for piece in circuit.lap.pieces {
      pose = piece.curve.end()

      // A piece's distances and headings are lap 0's. Position and curvature repeat.
      distance = F64(lap) * circuit.lap.length + piece.end
      heading = pose.heading + F64(lap) * F64(circuit.whole_turns) * tau

      position = "({pose.position.x.to_fixed(6)}, {pose.position.y.to_fixed(6)})"
      Console.print("{distance.to_fixed(6)}: {position}, {heading.to_fixed(6)}, {pose.curvature}")
    }
  }
}
