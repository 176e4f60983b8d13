import vectors { vec2 }

// Chains curves, each given as its final curvature and its length.
fn chain(curves: [(F64, F64)]) -> Path {
  var path = Path.empty(), pose = Pose { position: vec2(0.0, 0.0) }
  for (end_curvature, length) in curves {
    curve = Clothoid(pose, end_curvature, length)
    path.append(curve, none)
    pose = curve.end()
  }

  path
}

test "a distance is measured from the start of the whole path" {
  path = chain([(0.0, 10.0), (0.5, 2.0), (0.5, 1.0), (0.0, 2.0)])
  expect path.length == 15.0
  expect path.pieces.map(piece => piece.shape()) == [:straight, :spiral, :arc, :spiral]
  expect path.at(4.0) == Pose { position: vec2(4.0, 0.0) }
  expect path.at(11.0)?.curvature == 0.25
  expect path.at(12.5)?.heading == 0.75
  expect path.at(15.0) == path.pieces[3].curve.end()
}

test "a join belongs to the later piece, and the end to the last" {
  path = chain([(0.0, 10.0), (0.5, 2.0)])
  expect path.piece_at(0.0) == path.pieces[0]
  expect path.piece_at(each(10.0, 12.0)) == path.pieces[1]
}

test "there's no pose off either end" {
  expect chain([(0.0, 10.0)]).at(each(-1e-300, 10.000001, F64.infinity(), F64.nan())) is none
}

test "a spiral far along the path isn't squeezed by rounding" {
  length = each(1e-12, 0.1, 0.3)
  path = chain([(0.0, 1e9), (0.5, length)])
  expect path.pieces[1].end - path.pieces[1].start >= length
  expect path.at(1e9)?.curvature == 0.0 and path.at(path.length)?.curvature == 0.5
}

test "a length that overflows is refused" {
  var path = Path.empty()
  curve = Clothoid(Pose { position: vec2(0.0, 0.0) }, 0.0, 8e307)
  for _ in 0..2 { path.append(curve, none) }
  expect path.append(curve, none) fails TooLong {}
}
