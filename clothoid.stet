// Evaluates clothoids, the spirals whose curvature changes steadily with distance.

pub module

import ./curve

pub type Point = curve.Point
pub type Pose = curve.Pose
pub type Clothoid = curve.Clothoid
pub type CurveProblem = curve.CurveProblem
