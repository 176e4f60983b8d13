// Why a polyline or a circuit can't be smoothed. Every index is into its points, counting from 0.

pub type Problem =
  | too_close(List<Shortfall>)
  | too_few_points
  | bad_point(Int)
  | repeated_point(Int)
  | turns_back(Int)
  | wrong_radius_count
  | bad_radius(Int)
  | bad_rate
  | bad_spiral_length
  | out_of_range

// A circuit has the same problems, but four of them have their own texts. The cases can't be shared
// without changing something for callers. An alias would have a polyline's texts, and a wrapper
// wouldn't match `:too_close(_)`. With one generic type for both, a function that calls `smooth`
// and `smooth_circuit` couldn't pass on both failures.
//
// So the package works with `Problem` throughout, and `smooth_circuit` converts it at the end.
pub type CircuitProblem =
  | too_close(List<Shortfall>)
  | too_few_points
  | bad_point(Int)
  | repeated_point(Int)
  | turns_back(Int)
  | wrong_radius_count
  | bad_radius(Int)
  | bad_rate
  | bad_spiral_length
  | out_of_range

// Two points that are too close for the bends between them, and how much farther apart they'd have
// to be. Each is a corner or an end of the polyline.
pub data Shortfall { from: Int, to: Int, missing: F64 }

// What a helper fails with if its only fault is a distance that's too large for a float. A caller
// gets it as `:out_of_range`.
pub data TooLong {}

internal fn CircuitProblem.of(take problem: Problem) -> CircuitProblem {
  // It's the same case, and holds the same shortfalls or index.
  claim result.name == problem.name
  claim if problem is :too_close(given) { result is :too_close(kept) and identical(kept, given) }
  claim if problem is :bad_point(at) | :repeated_point(at) | :turns_back(at) | :bad_radius(at) {
    result is :bad_point(kept) | :repeated_point(kept) | :turns_back(kept) | :bad_radius(kept)
      and kept == at
  }

  match take problem {
    :too_close(shortfalls) => :too_close(shortfalls)
    :too_few_points => :too_few_points
    :bad_point(index) => :bad_point(index)
    :repeated_point(index) => :repeated_point(index)
    :turns_back(index) => :turns_back(index)
    :wrong_radius_count => :wrong_radius_count
    :bad_radius(index) => :bad_radius(index)
    :bad_rate => :bad_rate
    :bad_spiral_length => :bad_spiral_length
    :out_of_range => :out_of_range
  }
}

Problem is Shown {
  fn text(self) -> Text {
    match self {
      :too_close(shortfalls) => shortfalls.map(shortfall => shortfall.text()).join("; ")
      :too_few_points => "a polyline needs at least two points"
      :bad_point(index) => "point {index} isn't finite"
      :repeated_point(index) => "point {index} is the same as the one before it, or very nearly"
      :turns_back(index) => "the polyline turns straight back at point {index}"
      :wrong_radius_count => "there must be one radius for each point but the first and the last"
      :bad_radius(index) => "the radius at point {index} must be positive and finite"
      :bad_rate => "the limit on how fast curvature changes must be positive and finite"
      :bad_spiral_length => "the spiral length must be positive and finite"
      :out_of_range => "a distance is too large for a float"
    }
  }
}

CircuitProblem is Shown {
  fn text(self) -> Text {
    match self {
      :too_few_points => "a circuit needs at least three points"
      :repeated_point(0) => "point 0 is the same as the last point, or very nearly"
      :turns_back(index) => "the circuit turns straight back at point {index}"
      :wrong_radius_count => "there must be one radius for each point"
      :too_close(shortfalls) => Problem.too_close(shortfalls).text()
      :bad_point(index) => Problem.bad_point(index).text()
      :repeated_point(index) => Problem.repeated_point(index).text()
      :bad_radius(index) => Problem.bad_radius(index).text()
      :bad_rate => Problem.bad_rate.text()
      :bad_spiral_length => Problem.bad_spiral_length.text()
      :out_of_range => Problem.out_of_range.text()
    }
  }
}

Shortfall is Shown {
  fn text(self) -> Text {
    "points {@from} and {@to} need to be {@missing} farther apart"
  }
}
