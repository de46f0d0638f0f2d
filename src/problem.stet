// Why a map couldn't be drawn.
pub type Problem = no_such_field(Text) | not_numeric(Text)

Problem is Shown {
  fn text(self) -> Text {
    match self {
      :no_such_field(field) => "the records have no field named {field}"
      :not_numeric(field) => "the field {field} doesn't hold a number"
    }
  }
}
