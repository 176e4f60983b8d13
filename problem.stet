// Why a polyline can't be smoothed. Every index is into its points, counting from 0.

pub type Problem =
  | too_few_points
  | bad_point(Int)
  | repeated_point(Int)
  | turns_back(Int)
  | out_of_range

Problem is Shown {
  fn text(self) -> Text {
    match self {
      :too_few_points => "a polyline needs at least two points"
      :bad_point(index) => "point {index} isn't finite"
      :repeated_point(index) => "point {index} is the same as the one before it"
      :turns_back(index) => "the polyline turns straight back at point {index}"
      :out_of_range => "a distance is too large for a float"
    }
  }
}
