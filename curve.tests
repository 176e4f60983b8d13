import math { pi }
import vectors { vec2 }
import ./tests/helpers { expect_pose }

const origin = Pose { position: vec2(0.0, 0.0) }

test "a spiral is placed by its start, and its curvature changes steadily" {
  // This is the Fresnel spiral up to 1, ten times as large and pointing up.
  spiral = Clothoid(Pose { position: vec2(3.0, 4.0), heading: pi / 2.0 }, pi / 10.0, 10.0)
  expect spiral.at(0.0) == spiral.start
  expect spiral.at(5.0)?.curvature == pi / 20.0

  end = spiral.end()
  expect (end.position - vec2(3.0 - 4.382591473903548, 4.0 + 7.798934003768228)).length() < 1e-14
  expect end.heading.is_near(pi, 1e-15) and end.curvature == pi / 10.0
}

test "a spiral can steer from one side through straight to the other" {
  spiral =
    Clothoid(Pose { position: vec2(10.0, 20.0), heading: 1.0, curvature: -0.02 }, 0.01, 150.0)
  expect_pose(spiral.at(100.0), 100.452424, 51.026830, 0.0)
  expect_pose(spiral.end(), 150.140827, 55.174933, 0.25, 0.01)
}

test "there's no pose off either end" {
  expect Clothoid(origin, 1.0, 2.0).at(each(-1e-300, 2.0000001, F64.nan())) is none
}

test "a length must be positive and finite" {
  expect Clothoid(origin, 1.0, each(0.0, -1.0, F64.infinity(), F64.nan())) fails :bad_length
}

test "numbers that can't be evaluated are refused" {
  bad = each(F64.nan(), F64.infinity(), -1.7e308)
  expect Clothoid(origin, bad, 1.0) fails :out_of_range
  expect Clothoid(Pose { position: vec2(0.0, bad) }, 0.0, 1.0) fails :out_of_range
  expect Clothoid(Pose { ..origin, heading: bad }, 0.0, 1.0) fails :out_of_range
  expect Clothoid(Pose { ..origin, curvature: bad }, 0.0, 1.0) fails :out_of_range
}

test "a heading may reach 10^15 radians, and no more" {
  circling = Pose { ..origin, curvature: each(1.0, -1.0) }
  expect Clothoid(circling, circling.curvature, 5e14) succeeds
  expect Clothoid(circling, circling.curvature, 1.1e15) fails :out_of_range
  expect Clothoid(Pose { ..origin, heading: 1e15 }, 0.0, 1.0) succeeds
  expect Clothoid(Pose { ..origin, heading: 1.1e15 }, 0.0, 1.0) fails :out_of_range
}

test "a clothoid that's cut in two ends at the same place" (
  from: i8,
  to: i8,
  heading: i8,
  cut: u8,
) {
  start = Pose { position: vec2(1.0, 2.0), heading: F64(heading), curvature: F64(from) / 500.0 }
  whole = Clothoid(start, F64(to) / 500.0, 256.0)
  middle = whole.at(F64(cut)) else panic("the cut is on the curve")
  end = Clothoid(middle, whole.end_curvature, 256.0 - F64(cut)).end()
  expect (end.position - whole.end().position).length() < 1e-10
  expect end.heading.is_near(whole.end().heading, 1e-12)
}

test "any numbers give a refusal or a finite pose" (start: Pose, end_curvature: F64, length: F64) {
  curve = Clothoid(start, end_curvature, length) catch _ { return }
  pose = curve.at(length * each(0.0, 0.3, 1.0)) else panic("the distance is on the curve")
  expect pose.position.is_finite() and pose.heading.is_finite() and pose.curvature.is_finite()
}

test "the largest and smallest numbers give a refusal or a finite pose" {
  sizes = [5e-324, 1e-300, 1e-7, 1.0, 4e14, 1e300, 8e307, 1.7e308]
  start = Pose { ..origin, curvature: each(sizes) * each(-1.0, 0.0, 1.0) }
  curve = Clothoid(start, each(sizes), each(sizes)) catch :out_of_range { return }
  pose = curve.pose_at(curve.length * each(0.0, 0.3, 1.0))
  expect pose.position.is_finite() and pose.heading.is_finite() and pose.curvature.is_finite()
}
