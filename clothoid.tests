import math { pi }
import vectors { vec2 }
import ./tests/helpers { pose, setback, shapes, through }

test "two points give a straight" {
  track = smooth(through([(1.0, 1.0), (4.0, 5.0)]), [], 1.0)
  expect shapes(track) == [:straight] and track.length == 5.0
  expect (pose(track, 2.5).position - vec2(2.5, 3.0)).length() < 1e-15
}

test "a corner gets a spiral, an arc and a spiral" {
  side = each(1.0, -1.0)
  track = smooth(through([(0.0, 0.0), (200.0, 0.0), (200.0, 300.0 * side)]), [100.0], 0.0002)
  expect shapes(track) == [:straight, :spiral, :arc, :spiral, :straight]
  expect track.pieces.map(piece => piece.corner) == [none, 1, 1, 1, none]
  expect track.length.is_near(500.0 - 2.0 * setback + 50.0 * pi + 50.0, 1e-12)
  expect pose(track, 200.0 - setback + 25.0).curvature.is_near(0.005 * side, 1e-15)
  expect pose(track, 200.0).curvature == 0.01 * side

  end = pose(track, track.length)
  expect (end.position - vec2(200.0, 300.0 * side)).length() < 1e-12
  expect end.heading == pi / 2.0 * side and end.curvature == 0.0
}

test "a hairpin is accepted if it has room, however nearly it turns back" {
  gap = each(1.0, 1e-3, 1e-6)
  track = smooth(through([(0.0, 0.0), (1000.0, 0.0), (0.0, gap)]), [gap / 10.0], 1000.0 / gap / gap)
  expect shapes(track) == [:straight, :spiral, :arc, :spiral, :straight]
  expect (track.pieces[3].curve.end().position - track.pieces[4].curve.start.position).length()
    < 1e-12
  expect pose(track, track.length).heading.is_near(pi - (gap / 1000.0).atan(), 1e-15)
}

test "a slight turn drops the arc" {
  track = smooth(through([(0.0, 0.0), (200.0, 0.0), (400.0, 10.0)]), [100.0], 0.0002)
  expect shapes(track) == [:straight, :spiral, :spiral, :straight]
}

test "each bend reaches its own radius, whichever of them is the widest" {
  points = through([(0.0, 0.0), (900.0, 0.0), (900.0, 900.0), (0.0, 900.0), (0.0, 1800.0)])
  radii = [each(16.0, 64.0, 256.0), each(16.0, 64.0, 256.0), each(16.0, 64.0, 256.0)]
  arcs = smooth(points, radii, 1.0 / 128.0).pieces.filter(piece => piece.shape() == :arc)
  expect arcs.map(arc => 1.0 / arc.curve.end_curvature) == [radii[0], radii[1], -radii[2]]
}

test "a bend runs past a point that doesn't turn, and keeps its own radius" {
  points = through([(0.0, 0.0), (199.0, 0.0), (200.0, 0.0), (200.0, 300.0)])
  arc = smooth(points, [7.0, 100.0], 0.0002).pieces[2]
  expect arc.corner == 2 and arc.curve.end_curvature == 0.01
}

test "a track with points along a straight fits in both directions" {
  // The points near the origin carry the rounding of the far end that they're measured from.
  far = vec2(700.1, 300.7)
  var points: List<Point> = List.filled_by(101, index => far - far.scale(F64(index) / 100.0))
  points.push(vec2(-300.0, 700.0))
  if each(false, true) { points.reverse() }

  track = smooth(points, List.filled(100, 100.0), 0.0002)
  expect shapes(track) == [:straight, :spiral, :arc, :spiral, :straight]
}

test "a polyline that ends where it began has no bend there" {
  points = through([(0.0, 0.0), (300.0, 0.0), (300.0, 300.0), (0.0, 0.0)])
  corners = smooth(points, [10.0, 10.0], 0.01).pieces.map(piece => piece.corner)
  expect corners == [none, 1, 1, 1, none, 2, 2, 2, none]
}

test "the heading keeps counting around a loop" {
  square = through([(0.0, 0.0), (1.0, 0.0), (1.0, 1.0), (0.0, 1.0)])
  track = smooth(List.filled_by(41, index => square[index % 4]), List.filled(39, 0.1), 1000.0)
  straights = track.pieces.filter(piece => piece.shape() == :straight)
  expect straights.size == 40
  for index, piece in straights {
    expect piece.curve.start.heading.is_near(F64(index) * pi / 2.0, 1e-13)
  }
}
