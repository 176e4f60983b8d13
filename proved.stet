// Laws about several calls. This file is only here for its proofs, and users can't import it.
import ./clothoid {
  Circuit, Point, circuit_curvature_limit, curvature_limit, smooth, smooth_circuit,
}
import ./proofs/rounding { Limits }
import ./proofs/steering

// Every distance along a smoothed path has a pose, and none is tighter than its corner's radius.
pub fn no_pose_is_too_tight(
  points: [Point],
  radii: [F64],
  max_rate: F64,
  spiral_length: F64?,
  distance: F64,
) -> ProofOnly<Bool> {
  claim result

  track = smooth(points, radii, max_rate, spiral_length) catch _ { return proof_only(true) }
  if not (0.0 <= distance <= track.length) { return proof_only(true) }
  pose = track.at(distance) else return proof_only(false)
  piece = track.piece_at(distance) else return proof_only(false)
  proof_only(pose.curvature.abs() <= curvature_limit(piece, radii))
}

// Between any two distances, curvature changes by no more than the rate allows, apart from a
// trillionth of the path's peak for rounding. So it can't jump, inside a piece or between two.
pub proof fn steering_never_jumps(
  points: [Point],
  radii: [F64],
  max_rate: F64,
  spiral_length: F64?,
  peak: F64,
  from: F64,
  to: F64,
) {
  require 0.0 < max_rate <= 1e12, 1e-12 <= peak <= 1e12, from <= to

  claim if smooth(points, radii, max_rate, spiral_length) returns track
      and track.length <= 1e12
      and (every piece in track.pieces { piece.curve.stays_within(peak) })
      and track.at(from) is some(before)
      and track.at(to) is some(after) {
    (after.curvature - before.curvature).abs() <= max_rate * (to - from) + 1e-12 * peak
  }

  if smooth(points, radii, max_rate, spiral_length) returns track
      and track.length <= 1e12
      and (every piece in track.pieces { piece.curve.stays_within(peak) }) {
    steering.along_path(Limits { rate: max_rate, peak }, track, from, to)
  }
}

// No pose on any lap of a circuit is tighter than its corner's radius.
pub fn no_pose_on_a_circuit_is_too_tight(
  points: [Point],
  radii: [F64],
  max_rate: F64,
  spiral_length: F64?,
  distance: F64,
) -> ProofOnly<Bool> {
  claim result

  circuit = smooth_circuit(points, radii, max_rate, spiral_length) catch _ {
    return proof_only(true)
  }

  pose = circuit.at(distance) else return proof_only(true)
  piece = circuit.piece_at(distance) else return proof_only(false)
  proof_only(pose.curvature.abs() <= circuit_curvature_limit(piece, radii))
}

// Steering never jumps along a lap either.
pub proof fn steering_never_jumps_on_a_lap(
  points: [Point],
  radii: [F64],
  max_rate: F64,
  spiral_length: F64?,
  peak: F64,
  from: F64,
  to: F64,
) {
  require 0.0 < max_rate <= 1e12, 1e-12 <= peak <= 1e12, from <= to

  claim if smooth_circuit(points, radii, max_rate, spiral_length) returns circuit
      and circuit.lap.length <= 1e12
      and (every piece in circuit.lap.pieces { piece.curve.stays_within(peak) })
      and circuit.lap.at(from) is some(before)
      and circuit.lap.at(to) is some(after) {
    (after.curvature - before.curvature).abs() <= max_rate * (to - from) + 1e-12 * peak
  }

  if smooth_circuit(points, radii, max_rate, spiral_length) returns circuit
      and circuit.lap.length <= 1e12
      and (every piece in circuit.lap.pieces { piece.curve.stays_within(peak) }) {
    steering.along_path(Limits { rate: max_rate, peak }, circuit.lap, from, to)
  }
}

// A lap ends with the curvature that the next starts with, which is none at all.
pub proof fn steering_is_level_at_the_start_line(circuit: Circuit, distance: F64) {
  require distance == 0.0 or distance == circuit.lap.length

  claim if circuit.lap.at(distance) is some(pose) { pose.curvature == 0.0 }

  if circuit.lap.piece_at(distance) is some(piece) {
    if distance == 0.0 {
      prove piece.start == 0.0 and piece.curve.start.curvature == 0.0
      prove piece.along(distance) == 0.0
    } else {
      prove piece.end == distance and piece.curve.end_curvature == 0.0
      prove piece.along(distance) == piece.curve.length
    }

    prove piece.curve.curvature_at(piece.along(distance)) == 0.0
  }
}
