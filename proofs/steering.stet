// Shows that curvature keeps to the rate between any two distances along a path. The lemmas work up
// from one piece to a run of pieces, and then to the whole path.
import ../curve { Clothoid, curvature_changes_steadily }
import ../path { Path, Piece }
import ./rounding { Limits, Reading }

spec fn holds_for(limits: Limits, curve: Clothoid) -> Bool {
  curve.keeps_to_rate(limits.rate) and curve.stays_within(limits.peak) and curve.is_simple()
}

spec fn is_on(piece: Piece, distance: F64) -> Bool {
  0.0 <= piece.start <= distance <= piece.end <= 1e12
    and piece.end - piece.start >= piece.curve.length
}

spec fn reading(piece: Piece, distance: F64) -> Reading {
  Reading { distance, curvature: piece.curve.curvature_at(piece.along(distance)) }
}

// A curve this short can't change its curvature by more than the slack.
proof fn along_tiny_curve(limits: Limits, curve: Clothoid, from: Reading, to: Reading) {
  require limits.are_in_range(), holds_for(limits, curve), curve.length < 1e-40
  require curve.spans(from.curvature), curve.spans(to.curvature)
  require 0.0 <= from.distance <= to.distance <= 1e12

  claim limits.link(from, to, 1e-13)

  prove (curve.end_curvature - curve.start.curvature).abs() <= 1e-27
}

proof fn along_piece(limits: Limits, piece: Piece, from: F64, to: F64) {
  require limits.are_in_range(), holds_for(limits, piece.curve)
  require is_on(piece, from), is_on(piece, to), from <= to

  spec before = reading(piece, from)
  spec after = reading(piece, to)

  claim limits.link(before, after, 1e-13)

  curve = piece.curve
  change = curve.end_curvature - curve.start.curvature
  prove curve.length <= 1e12
  prove limits.cover(change)
  prove curve.spans(before.curvature) and curve.spans(after.curvature)
  if curve.length < 1e-40 {
    along_tiny_curve(limits, curve, before, after)
    return
  }

  (near, far) = (piece.along(from) / curve.length, piece.along(to) / curve.length)
  rounding.fractions_stay_close(piece.start, curve.length, from, to)
  rounding.part_keeps_to_rate(limits, change, curve.length, near, far, to - from)
  curvature_changes_steadily(curve, piece.along(from))
  curvature_changes_steadily(curve, piece.along(to))
  rounding.fit_part(limits, before, curve.start.curvature, change, near)
  rounding.fit_part(limits, after, curve.start.curvature, change, far)
  rounding.link_rounded(limits, before, after, curve.start.curvature, change * near, change * far)
}

proof fn at_ends(piece: Piece) {
  require is_on(piece, piece.start)

  claim reading(piece, piece.start).curvature == piece.curve.start.curvature
  claim reading(piece, piece.end).curvature == piece.curve.end_curvature
}

spec fn straightened(at: Reading) -> Reading { Reading { distance: at.distance, curvature: 0.0 } }

// By the end of a piece, curvature is either as the first reading's piece left it, or has had room
// to reach 0. Every spiral starts or ends at 0, so the slack doesn't grow with each piece.
spec fn leads_to(limits: Limits, from: Reading, to: Reading) -> Bool {
  limits.link(from, to, 1e-13)
    or (limits.link(from, straightened(to), 4e-13) and limits.link(from, to, 7e-13))
}

proof fn past_steady_stretch(limits: Limits, from: Reading, start: Reading, end: Reading) {
  require limits.are_in_range(), leads_to(limits, from, start)
  require start.distance <= end.distance <= 1e12, start.curvature == end.curvature

  claim leads_to(limits, from, end)

  rounding.delay(limits, from, start, end, 1e-13)
}

proof fn past_spiral(limits: Limits, from: Reading, start: Reading, end: Reading) {
  require limits.are_in_range(), leads_to(limits, from, start), limits.link(start, end, 1e-13)
  require start.curvature == 0.0 or end.curvature == 0.0

  claim leads_to(limits, from, end)

  if start.curvature == 0.0 {
    rounding.chain(limits, from, start, end, 4e-13, 7e-13)
  } else {
    if limits.link(from, start, 1e-13) { rounding.chain(limits, from, start, end, 1e-13, 4e-13) }
    rounding.delay(limits, from, straightened(start), end, 4e-13)
    rounding.loosen(limits, from, end, 4e-13, 7e-13)
  }
}

proof fn to_later_piece(limits: Limits, path: Path, first: Int, last: Int, from: F64) {
  require limits.are_in_range(), path.length <= 1e12
  require every piece in path.pieces { holds_for(limits, piece.curve) }
  require 0 <= first < last < path.pieces.size, is_on(path.pieces[first], from)
  decreases last

  spec before = reading(path.pieces[first], from)
  spec after = reading(path.pieces[last], path.pieces[last].start)

  claim leads_to(limits, before, after)

  piece = path.pieces[last - 1]
  (start, end) = (reading(piece, piece.start), reading(piece, piece.end))
  at_ends(piece)
  at_ends(path.pieces[last])
  if last - 1 == first {
    along_piece(limits, piece, from, piece.end)
  } else {
    to_later_piece(limits, path, first, last - 1, from)

    // The piece in between is a straight or an arc, or else a spiral.
    if start.curvature == end.curvature {
      past_steady_stretch(limits, before, start, end)
    } else {
      along_piece(limits, piece, piece.start, piece.end)
      past_spiral(limits, before, start, end)
    }
  }

  past_steady_stretch(limits, before, end, after)
}

proof fn between_pieces(limits: Limits, path: Path, first: Int, last: Int, from: F64, to: F64) {
  require limits.are_in_range(), path.length <= 1e12
  require every piece in path.pieces { holds_for(limits, piece.curve) }
  require 0 <= first <= last < path.pieces.size, from <= to
  require is_on(path.pieces[first], from), is_on(path.pieces[last], to)

  spec before = reading(path.pieces[first], from)
  spec after = reading(path.pieces[last], to)

  claim limits.link(before, after, 1e-12)

  piece = path.pieces[last]
  if first == last {
    along_piece(limits, piece, from, to)
    rounding.loosen(limits, before, after, 1e-13, 1e-12)
  } else {
    to_later_piece(limits, path, first, last, from)

    // What's left is the stretch from the start of the last piece.
    along_piece(limits, piece, piece.start, to)
    rounding.chain(limits, before, reading(piece, piece.start), after, 7e-13, 1e-12)
  }
}

proof fn pieces_are_in_order(path: Path, first: Int, last: Int) {
  require 0 <= first < last < path.pieces.size
  decreases last

  claim path.pieces[first].end <= path.pieces[last].start

  if first < last - 1 { pieces_are_in_order(path, first, last - 1) }
}

// This carries the bound over to the poses that `Path.at` returns.
pub proof fn along_path(limits: Limits, path: Path, from: F64, to: F64) {
  require limits.are_in_range(), path.length <= 1e12, from <= to
  require every piece in path.pieces { holds_for(limits, piece.curve) }

  claim if path.at(from) is some(before) and path.at(to) is some(after) {
    limits.allow(after.curvature - before.curvature, to - from, 1e-12)
  }

  if path.piece_at(from) is some(near)
      and path.piece_at(to) is some(far)
      and path.pieces.find_where(piece => identical(piece, near)) is some(first)
      and path.pieces.find_where(piece => identical(piece, far)) is some(last) {
    if last < first { pieces_are_in_order(path, last, first) }
    between_pieces(limits, path, first, last, from, to)
  }
}
