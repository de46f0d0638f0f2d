// Why a map couldn't be drawn.
import ./point { Point }

pub type Problem =
  | no_such_field(Text)
  | not_numeric(Text)
  | infinite_number(Size)  // Holds the record's position in the list.
  | bad_count(Int)
  | bad_step(F64)
  | step_too_fine(F64)
  | unbounded_range
  | unclear_range(Text)  // Holds the unclear condition.
  // `low` and `high` are the ends of the range that the levels had to cover.
  | too_many_levels(step: F64, max_levels: Int, low: F64, high: F64)
  | bad_max_edge(F64)
  | bad_ring(RingName, RingFault)
  | no_levels
  // Holds each listed number that isn't finite, or is outside the declared range.
  | bad_levels(List<F64>)
  // These listed numbers are beyond the readings, and the unclear condition may bar them.
  | unclear_levels(levels: List<F64>, condition: Text)

// Holes are counted from 0.
pub type RingName = boundary | hole(Size)

pub type RingFault =
  | not_finite(Size)  // Holds the point's position in the ring.
  | too_few_points
  // The ring crosses, touches or runs back along itself, on the side between these points.
  | meets_itself(from: Point, to: Point)

Problem is Shown {
  fn text(self) -> Text {
    match self {
      :no_such_field(field) => "the records have no field named {field}"
      :not_numeric(field) => "the field {field} doesn't hold a number"
      :infinite_number(index) => "the record at index {index} has an infinite reading or coordinate"
      :bad_count(count) => "the number of levels has to be at least 1, but it's {count}"
      :bad_step(step) => "the step between levels has to be finite and above 0, but it's {step}"
      :step_too_fine(step) => "levels that are {step} apart are too close to tell apart"
      :unbounded_range => "levels can't cover a range that lacks a lower or an upper bound"
      :unclear_range(condition) => "levels can't cover a range with the condition {condition}"
      :too_many_levels(step, max_levels, low, high) =>
        "a step of {step} from {low} to {high} gives more levels than max_levels ({max_levels})"
      :bad_max_edge(length) => "max_edge has to be finite and above 0, but it's {length}"
      :bad_ring(:boundary, fault) => "the boundary {describe(fault)}"
      :bad_ring(:hole(index), fault) => "hole {index} {describe(fault)}"
      :no_levels => "the list of levels is empty"
      :bad_levels(levels) =>
        "levels have to be finite and in the reading's declared range, which rules out {levels}"
      :unclear_levels(levels, condition) =>
        "the condition {condition} may rule out the levels beyond the readings: {levels}"
    }
  }
}

fn describe(fault: RingFault) -> Text {
  match fault {
    :not_finite(index) => "has a coordinate that isn't finite, in its point at index {index}"
    :too_few_points => "has fewer than three different points"
    :meets_itself(from, to) => {
      side = "from ({from.x}, {from.y}) to ({to.x}, {to.y})"
      "crosses, touches or runs back along itself, on its side {side}"
    }
  }
}
