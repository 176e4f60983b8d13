// A chain of clothoids, and the pose at any distance along it.
import ./curve { Clothoid, Pose }

pub type Shape = straight | spiral | arc

// A curve, and the distances along the path at which it starts and ends. A piece of a bend names
// its corner, as an index into the polyline's points.
pub data Piece { start: F64, end: F64, curve: Clothoid, corner: Int? }

pub fn Piece.shape(self) -> Shape {
  if @curve.start.curvature != @curve.end_curvature { return :spiral }
  if @curve.end_curvature == 0.0 { :straight } else { :arc }
}

pub type Path { pub readonly pieces: List<Piece>, pub readonly length: F64 }

// The path's length has overflowed.
pub data TooLong {}

internal fn Path.empty() -> Path { Path { pieces: [], length: 0.0 } }

internal fn Path.append(edit self, curve: Clothoid, corner: Int?) fails TooLong {
  // The end is rounded up. Squeezed into less than its length, a spiral would break the rate limit,
  // and a very short one would vanish and leave a jump.
  var end = @length + curve.length
  if end - @length < curve.length { end = end.nextafter(F64.infinity()) }
  if not end.is_finite() { fail TooLong {} }

  @pieces.push(Piece { start: @length, end, curve, corner })
  @length = end
}

// Returns the pose at a distance from the start, or none if that isn't from 0 to the length.
pub fn Path.at(self, distance: F64) -> Pose? {
  piece = try @piece_at(distance)

  // A piece's end was rounded up, so it can lie just past its curve's.
  piece.curve.pose_at(min(distance - piece.start, piece.curve.length))
}

// Returns the piece that a distance is on. Where two pieces meet, that's the later one.
pub fn Path.piece_at(self, distance: F64) -> Piece? {
  if not (0.0 <= distance <= @length) { return none }
  @pieces[@pieces.partition_point(piece => piece.start <= distance) - 1]
}
