// Why a map couldn't be drawn.
pub type Problem =
  | no_such_field(Text)
  | not_numeric(Text)
  | infinite_number(Size)  // Holds the record's position in the list.
  | bad_count(Int)
  | bad_step(F64)
  | step_too_fine(F64)
  | unbounded_range
  | unclear_range(Text)  // Holds the condition that isn't a plain bound.
  // `low` and `high` are the ends of the range that the levels had to cover.
  | too_many_levels(step: F64, max_levels: Int, low: F64, high: F64)
  | bad_max_edge(F64)

Problem is Shown {
  fn text(self) -> Text {
    match self {
      :no_such_field(field) => "the records have no field named {field}"
      :not_numeric(field) => "the field {field} doesn't hold a number"
      :infinite_number(index) => "the record at index {index} has an infinite reading or coordinate"
      :bad_count(count) => "the number of levels has to be at least 1, but it's {count}"
      :bad_step(step) => "the step between levels has to be finite and above 0, but it's {step}"
      :step_too_fine(step) => "levels that are {step} apart are too close to tell apart"
      :unbounded_range => "levels can't cover a range that lacks a lower or an upper bound"
      :unclear_range(condition) => "levels can't cover a range with the condition {condition}"
      :too_many_levels(step, max_levels, low, high) =>
        "a step of {step} from {low} to {high} gives more levels than max_levels ({max_levels})"
      :bad_max_edge(length) => "max_edge has to be finite and above 0, but it's {length}"
    }
  }
}
