// A chain of clothoids, and the pose at any distance along it.
import ./curve { Clothoid, Pose }
import ./problem { TooLong }

pub type Shape = straight | spiral | arc

// A curve, and the distances along the path at which it starts and ends. A piece of a bend names
// its corner, as an index into the polyline's points.
pub data Piece { start: F64, end: F64, curve: Clothoid, corner: Int? }

pub fn Piece.shape(self) -> Shape {
  if @curve.start.curvature != @curve.end_curvature { return :spiral }
  if @curve.end_curvature == 0.0 { :straight } else { :arc }
}

pub type Path { pub readonly pieces: List<Piece>, pub readonly length: F64 }
  // The pieces cover the length in order with no gaps, and none is squeezed.
  claim 0.0 <= @length <= F64.max_value() and @length == distance_after(@pieces, @pieces.size)
  claim every index, piece in @pieces {
    piece.start == distance_after(@pieces, index)
      and 0.0 <= piece.start < piece.end <= @length
      and piece.end - piece.start >= piece.curve.length
  }

  // Curvature starts at 0, and doesn't jump where two pieces meet.
  claim every index, piece in @pieces {
    piece.curve.start.curvature == curvature_after(@pieces, index)
  }

internal fn Path.empty() -> Path { Path { pieces: [], length: 0.0 } }

internal fn Path.append(edit self, curve: Clothoid, corner: Int?) fails TooLong {
  proved require curve.start.curvature == @final_curvature()

  claim if succeeds {
    identical(@pieces, old @pieces + [Piece { start: old @length, end: @length, curve, corner }])
  }

  // The end is rounded up. Squeezed into less than its length, a spiral would break the rate limit,
  // and a very short one would vanish and leave a jump.
  var end = @length + curve.length
  while end - @length < curve.length { end = end.nextafter(F64.infinity()) }
  if not end.is_finite() { fail TooLong {} }

  @pieces.push(Piece { start: @length, end, curve, corner })
  @length = end
}

// Returns the pose at a distance from the start, or none if that isn't from 0 to the length.
pub fn Path.at(self, distance: F64) -> Pose? {
  claim (result is not none) == @covers(distance)
  claim if result is some(pose) {
    @piece_at(distance) is some(piece) and piece.curve.spans(pose.curvature)
  }

  claim if result is some(pose) and @piece_at(distance) is some(piece) {
    identical(piece.curve.at(piece.along(distance)), some(pose))
      and pose.curvature == piece.curve.curvature_at(piece.along(distance))
  }

  piece = try @piece_at(distance)

  // A piece's end was rounded up, so it can lie just past its curve's.
  piece.curve.pose_at(min(distance - piece.start, piece.curve.length))
}

// Returns the piece that a distance is on. Where two pieces meet, that's the later one.
pub fn Path.piece_at(self, distance: F64) -> Piece? {
  claim never panics
  claim (result is not none) == @covers(distance)
  claim if result is some(piece) {
    (any each_piece in @pieces { identical(each_piece, piece) })
      and piece.start <= distance
      and (distance < piece.end or distance == piece.end == @length)
  }

  if @pieces.is_empty() or not (0.0 <= distance <= @length) { return none }
  @pieces[@pieces.partition_point(piece => piece.start <= distance) - 1]
}

// The claims are written in these terms.

pub spec fn Path.covers(self, distance: F64) -> Bool {
  @length > 0.0 and 0.0 <= distance <= @length
}

// Returns how far along a piece's curve a distance along the path is.
pub spec fn Piece.along(self, distance: F64) -> F64 { min(distance - @start, @curve.length) }

pub spec fn Path.final_curvature(self) -> F64 { curvature_after(@pieces, @pieces.size) }

spec fn distance_after(pieces: [Piece], count: Int) -> F64 {
  if 0 < count <= pieces.size { pieces[count - 1].end } else { 0.0 }
}

spec fn curvature_after(pieces: [Piece], count: Int) -> F64 {
  if 0 < count <= pieces.size { pieces[count - 1].curve.end_curvature } else { 0.0 }
}
