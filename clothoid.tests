import math { pi }
import vectors { vec2 }
import ./tests/helpers { pose, shapes, through }

// A right angle with a radius of 100 and a rate of 0.0002 takes this much from each leg. The figure
// comes from summing the Fresnel series in exact fractions.
const setback = 125.9873515939464

test "two points give a straight" {
  track = smooth(through([(1.0, 1.0), (4.0, 5.0)]), [], 1.0)
  expect shapes(track) == [:straight] and track.length == 5.0
  expect (pose(track, 2.5).position - vec2(2.5, 3.0)).length() < 1e-15
}

test "a corner gets a spiral, an arc and a spiral" {
  side = each(1.0, -1.0)
  track = smooth(through([(0.0, 0.0), (200.0, 0.0), (200.0, 300.0 * side)]), [100.0], 0.0002)
  expect shapes(track) == [:straight, :spiral, :arc, :spiral, :straight]
  expect track.pieces.map(piece => piece.corner) == [none, 1, 1, 1, none]
  expect track.length.is_near(500.0 - 2.0 * setback + 50.0 * pi + 50.0, 1e-12)
  expect pose(track, 200.0 - setback + 25.0).curvature.is_near(0.005 * side, 1e-15)
  expect pose(track, 200.0).curvature == 0.01 * side

  end = pose(track, track.length)
  expect (end.position - vec2(200.0, 300.0 * side)).length() < 1e-12
  expect end.heading == pi / 2.0 * side and end.curvature == 0.0
}

test "a hairpin is accepted if it has room, however nearly it turns back" {
  gap = each(1.0, 1e-3, 1e-6)
  track = smooth(through([(0.0, 0.0), (1000.0, 0.0), (0.0, gap)]), [gap / 10.0], 1000.0 / gap / gap)
  expect shapes(track) == [:straight, :spiral, :arc, :spiral, :straight]
  expect (track.pieces[3].curve.end().position - track.pieces[4].curve.start.position).length()
    < 1e-12
  expect pose(track, track.length).heading.is_near(pi - (gap / 1000.0).atan(), 1e-15)
}

test "a slight turn drops the arc" {
  track = smooth(through([(0.0, 0.0), (200.0, 0.0), (400.0, 10.0)]), [100.0], 0.0002)
  expect shapes(track) == [:straight, :spiral, :spiral, :straight]
}

test "each bend reaches its own radius, whichever of them is the widest" {
  points = through([(0.0, 0.0), (900.0, 0.0), (900.0, 900.0), (0.0, 900.0), (0.0, 1800.0)])
  radii = [each(16.0, 64.0, 256.0), each(16.0, 64.0, 256.0), each(16.0, 64.0, 256.0)]
  arcs = smooth(points, radii, 1.0 / 128.0).pieces.filter(piece => piece.shape() == :arc)
  expect arcs.map(arc => 1.0 / arc.curve.end_curvature) == [radii[0], radii[1], -radii[2]]
}

test "a tight bend isn't refused for the room that a wider one before it takes" {
  points = through([(0.0, 0.0), (900.0, 0.0), (900.0, 900.0), (900.0 - setback - 1e-9, 900.0)])
  expect smooth(points, [500.0, 100.0], 0.0002) succeeds
}

test "a bend runs past a point that doesn't turn, and keeps its own radius" {
  points = through([(0.0, 0.0), (199.0, 0.0), (200.0, 0.0), (200.0, 300.0)])
  arc = smooth(points, [7.0, 100.0], 0.0002).pieces[2]
  expect arc.corner == 2 and arc.curve.end_curvature == 0.01
}

test "a track with points along a straight fits in both directions" {
  // The points near the origin carry the rounding of the far end that they're measured from.
  far = vec2(700.1, 300.7)
  var points: List<Point> = List.filled_by(101, index => far - far.scale(F64(index) / 100.0))
  points.push(vec2(-300.0, 700.0))
  if each(false, true) { points.reverse() }

  track = smooth(points, List.filled(100, 100.0), 0.0002)
  expect shapes(track) == [:straight, :spiral, :arc, :spiral, :straight]
}

test "a polyline that ends where it began has no bend there" {
  points = through([(0.0, 0.0), (300.0, 0.0), (300.0, 300.0), (0.0, 0.0)])
  corners = smooth(points, [10.0, 10.0], 0.01).pieces.map(piece => piece.corner)
  expect corners == [none, 1, 1, 1, none, 2, 2, 2, none]
}

test "every leg that's too short is reported at once, with the length that it lacks" {
  points = through([(0.0, 0.0), (100.0, 0.0), (100.0, 900.0), (300.0, 900.0), (300.0, 910.0)])
  asked = setback * 1.000_000_001  // This has the margin for rounding.
  _ = smooth(points, [100.0, 100.0, 100.0], 0.0002) catch :too_close(shortfalls) {
    expect shortfalls.map(shortfall => (shortfall.from, shortfall.to)) == [(0, 1), (2, 3), (3, 4)]
    expect shortfalls[0].missing.is_near(asked - 100.0, 1e-12)
    expect shortfalls[1].missing.is_near(2.0 * asked - 200.0, 1e-12)
    expect shortfalls[2].missing.is_near(asked - 10.0, 1e-12)
    return
  }

  expect false
}

test "a shortfall spans the points that its leg runs straight through" {
  points = through([
    (0.0, 0.0),
    (60.0, 0.0),
    (100.0, 0.0),
    (100.0, 1.0),
    (100.0, 150.0),
    (100.0, 200.0),
    (900.0, 200.0),
  ])
  asked = setback * 1.000_000_001
  expect smooth(points, [1.0, 100.0, 2.0, 3.0, 100.0], 0.0002) fails :too_close([first, second])
    and (first.from, first.to, second.from, second.to) == (0, 2, 2, 5)
    and first.missing.is_near(asked - 100.0, 1e-12)
    and second.missing.is_near(2.0 * asked - 200.0, 1e-12)
}

test "a small bend at map coordinates fits once its missing length is added" {
  var points = through([(5e5, 4e6), (500_001.0, 4e6), (500_001.0, 4_000_000.01)])
  _ = smooth(points, [0.1], 500.0) catch :too_close(shortfalls) {
    points[2].y += shortfalls[0].missing
    expect smooth(points, [0.1], 500.0) succeeds
    return
  }

  expect false
}

test "thousands of short legs are all reported, in order" {
  stairs = List.filled_by(5001, index => vec2(F64((index + 1) / 2), F64(index / 2)))
  expect smooth(stairs, List.filled(4999, 100.0), 0.0002) fails :too_close(shortfalls)
    and shortfalls.map(shortfall => shortfall.from) == List.filled_by(5000, index => index)
}

test "bends may touch, but not overlap" {
  room = Bend.fit(pi / 2.0, 100.0, 0.0002).setback()
  touching = through([(0.0, 0.0), (room, 0.0), (room, 2.0 * room), (500.0, 2.0 * room)])
  track = smooth(touching, [100.0, 100.0], 0.0002)
  expect shapes(track) == [:spiral, :arc, :spiral, :spiral, :arc, :spiral, :straight]

  less = room.nextafter(0.0)
  overlapping = through([(0.0, 0.0), (less, 0.0), (less, 500.0)])
  expect smooth(overlapping, [100.0], 0.0002) fails :too_close([Shortfall { from: 0, to: 1, .. }])
}

test "a turn of just a thousandth of a radian gets the spiral length, and a float less doesn't" {
  var legs = legs_of(through([(0.0, 0.0), (1000.0, 0.0), (2000.0, 1.0)]))
  legs[1].turn = each(0.001, -0.001)
  expect fit_bends(legs, [50.0], 0.0004, 60.0)[0].spiral_length == 60.0

  legs[1].turn = legs[1].turn.nextafter(0.0)
  expect fit_bends(legs, [50.0], 0.0004, 60.0) == fit_bends(legs, [50.0], 0.0004, none)
}
