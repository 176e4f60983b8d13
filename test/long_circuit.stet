// Fits a circuit of a million corners, and checks that it closes on its first lap and a far one.
import clothoid { Circuit, Point, smooth_circuit }
import math { tau }
import vectors { vec2 }

const corners = 1_000_000

fn main() {
  // This is a ring with a wavy edge, whose legs are at least 400 long.
  points: List<Point> = List.filled_by(corners, index => {
    angle = tau * F64(index) / F64(corners)
    vec2(angle.cos(), angle.sin()).scale(400.0 * F64(corners) / tau + 300.0 * F64(index).sin())
  })

  fit_and_check(points, spiral_length: none)
  fit_and_check(points, spiral_length: 60.0)
}

fn fit_and_check(points: [Point], spiral_length: F64?) {
  started = Clock.monotonic()
  circuit = smooth_circuit(points, List.filled(corners, 60.0), 0.0005, spiral_length)
  Console.print("fitted {circuit.lap.pieces.size} pieces in {Clock.monotonic() - started}")
  if circuit.whole_turns != 1 { panic("a ring makes one whole turn") }

  for lap in [0.0, 999_999_999.0] { follow(circuit, lap * circuit.lap.length) }
}

fn follow(circuit: Circuit, line: F64) {
  started = Clock.monotonic()
  pieces = circuit.lap.pieces
  var reached = pieces[pieces.size - 1].curve.end().position, widest_gap = 0.0
  for piece in pieces {
    start = circuit.at(line + piece.start) else panic("that's within a billion laps")
    widest_gap = max(widest_gap, (start.position - reached).length())
    reached = piece.curve.end().position
  }

  Console.print("followed from {line} in {Clock.monotonic() - started}, to within {widest_gap}")

  // A far distance is itself rounded.
  if not (widest_gap < 1e-6 + F64.epsilon() * line) { panic("two pieces don't meet") }
}
