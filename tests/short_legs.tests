// Which legs are too short for their bends, and by how much.
import math { pi }
import vectors { vec2 }
import ../bend { Bend }
import ../clothoid { Shortfall, smooth, smooth_circuit }
import ./helpers { circuit_of, cramped, is_about, narrow, rate, setback, shapes, through }

test "every leg that's too short is reported at once, with the length that it lacks" {
  points = through([(0.0, 0.0), (100.0, 0.0), (100.0, 900.0), (300.0, 900.0), (300.0, 910.0)])
  asked = setback * 1.000_000_001  // This has the margin for rounding.
  _ = smooth(points, [100.0, 100.0, 100.0], 0.0002) catch :too_close(shortfalls) {
    expect shortfalls.map(shortfall => (shortfall.from, shortfall.to)) == [(0, 1), (2, 3), (3, 4)]
    expect shortfalls[0].missing.is_near(asked - 100.0, 1e-12)
    expect shortfalls[1].missing.is_near(2.0 * asked - 200.0, 1e-12)
    expect shortfalls[2].missing.is_near(asked - 10.0, 1e-12)
    return
  }

  expect false
}

test "a shortfall spans the points that its leg runs straight through" {
  points = through([
    (0.0, 0.0),
    (60.0, 0.0),
    (100.0, 0.0),
    (100.0, 1.0),
    (100.0, 150.0),
    (100.0, 200.0),
    (900.0, 200.0),
  ])
  asked = setback * 1.000_000_001
  expect smooth(points, [1.0, 100.0, 2.0, 3.0, 100.0], 0.0002) fails :too_close([first, second])
    and (first.from, first.to, second.from, second.to) == (0, 2, 2, 5)
    and first.missing.is_near(asked - 100.0, 1e-12)
    and second.missing.is_near(2.0 * asked - 200.0, 1e-12)
}

test "a small bend at map coordinates fits once its missing length is added" {
  var points = through([(5e5, 4e6), (500_001.0, 4e6), (500_001.0, 4_000_000.01)])
  _ = smooth(points, [0.1], 500.0) catch :too_close(shortfalls) {
    points[2].y += shortfalls[0].missing
    expect smooth(points, [0.1], 500.0) succeeds
    return
  }

  expect false
}

test "thousands of short legs are all reported, in order" {
  stairs = List.filled_by(5001, index => vec2(F64((index + 1) / 2), F64(index / 2)))
  expect smooth(stairs, List.filled(4999, 100.0), 0.0002) fails :too_close(shortfalls)
    and shortfalls.map(shortfall => shortfall.from) == List.filled_by(5000, index => index)
}

test "bends may touch, but not overlap" {
  room = Bend.fit(pi / 2.0, 100.0, 0.0002).setback()
  touching = through([(0.0, 0.0), (room, 0.0), (room, 2.0 * room), (500.0, 2.0 * room)])
  track = smooth(touching, [100.0, 100.0], 0.0002)
  expect shapes(track) == [:spiral, :arc, :spiral, :spiral, :arc, :spiral, :straight]

  less = room.nextafter(0.0)
  overlapping = through([(0.0, 0.0), (less, 0.0), (less, 500.0)])
  expect smooth(overlapping, [100.0], 0.0002) fails :too_close([Shortfall { from: 0, to: 1, .. }])
}

test "a tight bend isn't refused for the room that a wider one before it takes" {
  points = through([(0.0, 0.0), (900.0, 0.0), (900.0, 900.0), (900.0 - setback - 1e-9, 900.0)])
  expect smooth(points, [500.0, 100.0], 0.0002) succeeds
}

test "a leg can be too short for the given spirals" {
  expect smooth(through(cramped), [100.0], rate) succeeds

  // The leg lacks 10.03480249, so the margin that's added for rounding reaches the sixth place.
  margin = 60.034802 * 1e-9
  expect smooth(through(cramped), [100.0], rate, spiral_length: 60.0) fails :too_close([shortfall])
    and (shortfall.from, shortfall.to) == (0, 1)
    and is_about(shortfall.missing - margin, 10.034802)
}

fn expect_short(pairs: [(F64, F64)], legs: [(Int, Int)]) {
  expect circuit_of(pairs) fails :too_close(shortfalls)
    and shortfalls.map(shortfall => (shortfall.from, shortfall.to)) == legs
    and shortfalls.all(shortfall => is_about(shortfall.missing, 3.715876))
}

test "the leg that closes a circuit is listed once and last, even if it runs through point 0" {
  squat = [(0.0, 0.0), (400.0, 0.0), (400.0, 150.0), (0.0, 150.0)]
  expect_short(squat, [(1, 2), (3, 0)])
  expect_short([(0.0, 75.0)] + squat[..], [(2, 3), (4, 1)])
  expect_short(squat[1..] + squat[..1], [(0, 1), (2, 3)])
}

test "a circuit's legs can be too short for the given spirals" {
  expect circuit_of(narrow, none) succeeds
  expect circuit_of(narrow, 60.0) fails :too_close(shortfalls)
    and shortfalls.map(shortfall => (shortfall.from, shortfall.to)) == [(1, 2), (3, 0)]
    and shortfalls.all(shortfall => is_about(shortfall.missing, 5.210601))
}

test "each of a circuit's short legs lacks what its own two bends need" {
  points = through([(100.0, 0.0), (200.0, 0.0), (200.0, 900.0), (0.0, 900.0), (0.0, 0.0)])
  radii = [1.0, 50.0, 80.0, 120.0, 150.0]
  expect smooth_circuit(points, radii, rate, 60.0) fails :too_close([first, second])
    and (first.from, first.to, second.from, second.to) == (2, 3, 4, 1)
    and is_about(first.missing, 62.910356)
    and is_about(second.missing, 63.563918)
}
