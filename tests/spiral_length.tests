// Fits the tracks with a given spiral length whose answers are known, through what a user can call.
import clothoid { Piece, smooth, smooth_circuit }
import ./helpers {
  bend_at, circuit_of, expect_pose, is_about, lengths, rate, rectangle, right_angle, shapes,
  straight, through, to_six_places,
}

test "both spirals have the given length, and the arc makes the rest of the turn" {
  track = smooth(through(right_angle), [50.0], rate, spiral_length: 60.0)
  expect is_about(track.length, 673.329215)
  expect shapes(track) == [:straight, :spiral, :arc, :spiral, :straight]
  expect to_six_places(track.pieces.map(piece => piece.curve.length))
    == ["317.394700", "60.000000", "18.539816", "60.000000", "217.394700"]
  expect_pose(track.at(350.0), 349.897787, 1.921401, 0.177184, 0.010868)

  expect is_about(smooth(through(right_angle), [50.0], rate).length, 674.823940)
}

test "a wide bend and a tight one get the same spirals" {
  points = through([(0.0, 0.0), (2000.0, 0.0), (2000.0, -2000.0), (2400.0, -2000.0)])
  track = smooth(points, [1000.0, 100.0], rate, spiral_length: 60.0)
  expect is_about(track.length, 3924.766944)
  expect lengths(track, :spiral) == [60.0, 60.0, 60.0, 60.0]
  expect to_six_places(lengths(track, :arc)) == ["1510.796327", "97.079633"]

  arcs = track.pieces.filter(piece => piece.shape() == :arc)
  expect arcs.map(arc => arc.curve.end_curvature) == [-0.001, 0.01]
}

test "a slight turn has no arc, and its spirals still have the given length" {
  points = through([(0.0, 0.0), (400.0, 0.0), (800.0, 40.0)])
  track = smooth(points, [100.0], rate, spiral_length: 60.0)
  expect is_about(track.length, 801.925420)
  expect shapes(track) == [:straight, :spiral, :spiral, :straight]
  expect lengths(track, :spiral) == [60.0, 60.0]

  middle = track.pieces[2].start
  expect is_about(middle, 399.965198)
  expect_pose(track.at(middle), 399.950298, 0.996510, 0.1.atan() / 2.0, 0.001661)
}

test "a point that's run straight through still has no bend" {
  track = smooth(through(straight), [50.0], rate, spiral_length: 60.0)
  expect shapes(track) == [:straight] and track.length == 30.0
}

test "only a corner that's too tight for the rate gets longer spirals" {
  points = through([(0.0, 0.0), (2000.0, 0.0), (2000.0, -2000.0), (2400.0, -2000.0)])
  track = smooth(points, [1000.0, 40.0], rate, spiral_length: 60.0)
  expect lengths(track, :spiral) == [60.0, 60.0, 62.5, 62.5]
}

test "where the rate wins, there's no refusal, and the pieces show the longer spirals" {
  points = through([(0.0, 0.0), (100.0, 0.0), (100.0, 100.0)])
  track = smooth(points, [20.0], rate, spiral_length: 20.0)
  expect shapes(track) == [:straight, :spiral, :spiral, :straight]
  expect to_six_places(lengths(track, :spiral)) == ["62.665707", "62.665707"]
  expect is_about(track.length, 176.119353)
}

test "a spiral length that's too short for every corner changes nothing" {
  points = through(right_angle)
  expect smooth(points, [50.0], rate, spiral_length: each(49.9, 1.0, 5e-324)).pieces
    == smooth(points, [50.0], rate).pieces
}

test "a circuit's spirals have the given length, and its lap starts where one ends" {
  circuit = circuit_of(rectangle, 60.0)
  expect is_about(circuit.lap.length, 1293.316862) and circuit.lap.pieces.size == 16
  expect lengths(circuit.lap, :spiral) == List.filled(8, 60.0)
  expect_pose(circuit.at(0.0), 82.605300, 0.0, 0.0, 0.0)
  expect_pose(circuit.at(-10.0), 72.605578, 0.055554, -0.016667, 0.003333)
}

test "longer spirals can run past point 0, and move the start line" {
  pairs = [(80.0, 0.0)] + rectangle[1..] + rectangle[..1]
  circuit = circuit_of(pairs, 60.0)
  expect circuit.lap.pieces == circuit_of(rectangle, 60.0).lap.pieces.map(piece => {
    Piece { ..piece, corner: if piece.corner == 0 { 4 } else { piece.corner } }
  })

  expect is_about(circuit.lap.length, 1293.316862)
  expect_pose(circuit.at(0.0), 82.605300, 0.0, 0.0, 0.0)

  without = circuit_of(pairs, none)
  expect without.lap.pieces.size == 17
  expect_pose(without.at(0.0), 80.0, 0.0, 0.0, 0.0)
}

test "a circuit's corner that's too tight for the rate gets longer spirals too" {
  lap = smooth_circuit(through(rectangle), [40.0, 50.0, 50.0, 50.0], rate, spiral_length: 60.0).lap
  expect lengths(lap, :spiral) == List.filled(6, 60.0) + [62.5, 62.5]
}

test "each corner of a circuit has its own radius, and the rate wins at just the tightest" {
  points = through([(0.0, 0.0), (900.0, 0.0), (300.0, 700.0)])
  lap = smooth_circuit(points, [100.0, 30.0, 200.0], rate, spiral_length: 60.0).lap
  expect is_about(lap.length, 2138.923764) and lap.pieces.size == 11
  expect_pose(lap.at(0.0), 183.831637, 0.0, 0.0)

  bends = [1, 2, 0].map(corner => to_six_places(bend_at(lap, corner).map(curve => curve.length)))
  expect bends[0] == ["75.488784", "75.488784"]
  expect bends[1] == ["60.000000", "345.614919", "60.000000"]
  expect bends[2] == ["60.000000", "137.568811", "60.000000"]
}
