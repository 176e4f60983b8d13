// Laws about several calls. This file is only here for its proofs, and users can't import it.
import ./clothoid { Point, curvature_limit, smooth }

// Every distance along a smoothed path has a pose, and none is tighter than its corner's radius.
pub fn no_pose_is_too_tight(
  points: [Point],
  radii: [F64],
  max_rate: F64,
  distance: F64,
) -> ProofOnly<Bool> {
  claim result

  track = smooth(points, radii, max_rate) catch _ { return proof_only(true) }
  if not (0.0 <= distance <= track.length) { return proof_only(true) }
  pose = track.at(distance) else return proof_only(false)
  piece = track.piece_at(distance) else return proof_only(false)
  proof_only(pose.curvature.abs() <= curvature_limit(piece, radii))
}
