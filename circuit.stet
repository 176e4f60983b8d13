// A closed path, which can be followed lap after lap.
import math { tau }
import ./curve { Pose }
import ./path { Path, Piece }

const max_laps = 1e9

// Which lap a distance is on, and how far into it. Lap 0 starts at distance 0, and lap -1 ends
// there.
pub data Progress { lap: Int, distance: F64 } where distance >= 0.0

// The lap runs from the start line round to it again. Each whole turn adds a full circle to the
// heading, so a figure of eight makes none.
pub type Circuit { pub readonly lap: Path, pub readonly whole_turns: Int }
  // Every path starts with no curvature, so there's no jump in it at the start line.
  claim @lap.length > 0.0 and @lap.final_curvature() == 0.0

internal fn Circuit.of(take lap: Path) -> Circuit {
  proved require lap.length > 0.0, lap.final_curvature() == 0.0

  claim identical(result.lap, lap)

  // The last piece is a straight or a spiral, so it turns by less than a quarter of a circle. That
  // rounds away, which saves working out where it ends.
  (first, last) = (lap.pieces[0].curve, lap.pieces[lap.pieces.size - 1].curve)
  turns = (last.start.heading - first.start.heading) / tau
  whole_turns = turns.round().to_int() else panic("each bend adds less than half a turn")
  Circuit { lap, whole_turns }
}

// Returns none if the distance isn't finite, or is more than a billion laps either way. The start
// line belongs to the later lap.
pub fn Circuit.progress_at(self, distance: F64) -> Progress? {
  claim (result is not none) == @covers(distance)
  claim if result is some(found) { 0.0 <= found.distance < @lap.length }

  progress = try @locate(distance)
  Progress { ..progress, distance: min(progress.distance, @lap.length.nextafter(0.0)) }
}

// Returns the pose at a distance on any lap, or none where `progress_at` does. Position and
// curvature repeat on each lap, and the heading keeps counting.
pub fn Circuit.at(self, distance: F64) -> Pose? {
  claim (result is not none) == @covers(distance)
  claim if result is some(found) {
    @locate(distance) is some(place)
      and @lap.at(place.distance) is some(first)
      and identical(found.position, first.position)
      and found.curvature == first.curvature
      and identical(found.heading, first.heading + F64(place.lap) * F64(@whole_turns) * tau)
  }

  claim if result is some(found) {
    @piece_at(distance) is some(piece) and piece.curve.spans(found.curvature)
  }

  progress = try @locate(distance)
  pose = @lap.at(progress.distance) else panic("that's on the lap")
  Pose { ..pose, heading: pose.heading + F64(progress.lap) * F64(@whole_turns) * tau }
}

// Returns the piece of the lap that a distance is on, or none where `progress_at` does. Where two
// pieces meet, that's the later one.
pub fn Circuit.piece_at(self, distance: F64) -> Piece? {
  claim (result is not none) == @covers(distance)
  claim if result is some(piece) {
    any each_piece in @lap.pieces { identical(each_piece, piece) }
  }

  progress = try @locate(distance)
  @lap.piece_at(progress.distance) else panic("that's on the lap")
}

// Just short of distance 0, the distance into lap -1 can round up to the whole lap. A pose has to
// be taken there, since a float earlier may already be well into a bend.
fn Circuit.locate(self, distance: F64) -> Progress? {
  length = @lap.length
  if not (distance.is_finite() and distance.abs() <= max_laps * length) { return none }

  nearest = (distance / length).round()
  lap = nearest.to_int() else panic("that's within a billion laps")

  // A caller can only name a start line by this product, which may round to just short of it.
  if distance == nearest * length { return Progress { lap, distance: 0.0 } }

  // Rounding the product first would lose more digits with each lap.
  past_line = (-nearest).mul_add(length, distance)
  if past_line >= 0.0 { return Progress { lap, distance: past_line } }
  Progress { lap: lap - 1, distance: length + past_line }
}

// The claims are written in these terms.

pub spec fn Circuit.covers(self, distance: F64) -> Bool {
  distance.is_finite() and distance.abs() <= 1_000_000_000.0 * @lap.length
}
