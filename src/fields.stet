// Finds a numeric field by its name in any record type, along with the range that's declared for
// it.
part of contours

// What a type says about the numbers that it may hold.
data Declaration {
  range: Range = Range {},
  // The source of a condition that isn't a plain bound, and so may rule out more than `range` does.
  // It's one with an `or`, if any has one.
  other_condition: Text? = none,
}

// Whether numbers between two allowed ones may be ruled out, as by `it == -999.0 or it >= 0.0`. We
// can't tell what a condition allows, so this goes by the word `or` alone.
fn Declaration.may_have_gap(self) -> Bool {
  @other_condition is some(condition) and has_word(condition, "or")
}

// One field of all the records, in their order. A value is none where the field is absent.
data Column { declaration: Declaration, values: List<F64?> }

// Every type meets this, so a record can hold anything beside its readings. A record type with
// private fields lends them by saying `pub Sample is contours.Field { may read }`.
pub trait Field reads {
  // Returns none for a type that isn't numeric.
  declaration() -> Declaration? uses nothing { none }
  number(self) -> F64? uses nothing { none }

  // A line that skips a secret has to set this, though nothing reads it. Stet refuses a `skip` if
  // `every other type` answers for the line, and setting this replaces that block. A block for
  // `every record` would do too, but it would refuse a record that holds one of a private type.
  const has_secret: Bool = false
}

fn column<R: record of Field>(records: [R], name: Str) -> Column fails Problem {
  claim if succeeds { result.values.size == records.size }
  claim if succeeds {
    every i, record in records { identical(result.values[i], number_in(record, name)) }
  }

  for part<F> in R {
    if part.name == name {
      var declaration = F.declaration() else fail :not_numeric(name)
      for rule in R.facts.rules {
        if may_limit(rule, name) { declaration.add(rule, name) }
      }

      var values = List<F64?>()
      for record in records { values.push(record[part].number()) }
      return Column { declaration, values }
    }
  }

  fail :no_such_field(name)
}

internal spec fn number_in<R: record of Field>(record: R, name: Str) -> F64? {
  for part in R {
    if part.name == name { return record[part].number() }
  }

  none
}

const between_names = ascii_set_where(c => not (c.is_letter() or c.is_digit() or c == '_'))

// This doesn't use `split_in`, since the prover can't follow that through a long condition.
fn has_word(source: Str, word: Str) -> Bool {
  for start in 0..=source.size - word.size {
    end = start + word.size
    starts_word = start == 0 or between_names.has(source[start - 1])
    ends_word = end == source.size or between_names.has(source[end])
    if starts_word and ends_word and source.bytes[start..end] == word.bytes { return true }
  }

  false
}

// A record's condition can only reach a field by its name. A claim on all of `self` is different,
// but Stet only shows us those that it has to prove from the other conditions. This errs toward
// true, since the word might be inside a string, but that only costs a refusal.
fn may_limit(rule: Rule, field: Str) -> Bool {
  match rule.range {
    some(bounds) => bounds.part == field
    none => has_word(rule.source, field)
  }
}

// Takes in a condition on a part's value. A refined type's own value is the part named "".
fn Declaration.add(edit self, rule: Rule, part: Str) {
  if only_says_finite(rule, part) { return }
  match range_of(rule, part) {
    some(range) => @range = @range.intersection(range)
    none => if has_word(rule.source, "or") or not @may_have_gap() { @other_condition = rule.source }
  }
}

// Every level is finite, so such a condition rules none out.
fn only_says_finite(rule: Rule, part: Str) -> Bool {
  subject = if part == "" { "it" } else { part }
  rule.source.strip_suffix(".is_finite()") == subject
}

// Returns the bounds that a condition puts on a part's value, if that's all it does.
fn range_of(rule: Rule, part: Str) -> Range? {
  bounds = try rule.range
  if bounds.part != part or bounds.unit != :number { return none }

  var range = Range {}
  if bounds.low is some(end) { range.low = try end_of(end) }
  if bounds.high is some(end) { range.high = try end_of(end) }
  range
}

// A bound with many digits may be rounded outward, to a float that the type doesn't allow. So an
// end that was rounded is open.
fn end_of(end: type_parts.End) -> End? {
  if end.whole is some(whole) {
    return End { value: F64(whole), is_open: end.is_open or F64(whole).to_int() != whole }
  }

  value = try end.words.replace("_", "").to_float()
  was_rounded = significant_digits("{value}") != significant_digits(end.words)
  End { value, is_open: end.is_open or was_rounded }
}

// Returns "125" for -0.0125, 1_250 or 1.25e3.
fn significant_digits(number: Str) -> List<u8> {
  digits = number.lower_ascii().cut('e').0.bytes.filter(c => c.is_digit())
  copy digits.trim_chars("0")
}

Optional<T: Field> is Field {
  fn declaration() -> Declaration? { T.declaration() }
  fn number(self) -> F64? { (try self).number() }
}

every Decimal is Field {
  fn declaration() -> Declaration? { Declaration {} }
  fn number(self) -> F64? { F64(self) }
}

// A refined or distinct type adds its own conditions to those of the type beneath it.
every wrapper of Field is Field {
  fn declaration() -> Declaration? {
    var declaration = Declaration {}
    for _<F> in Self { declaration = try F.declaration() }
    for rule in Self.facts.rules { declaration.add(rule, "") }
    declaration
  }

  fn number(self) -> F64? {
    var number: F64? = none
    for part in Self { number = self[part].number() }
    number
  }
}

every other type is Field {
  has_secret = false
}

// A narrow integer type declares a range by itself. The limits of the widest ones say nothing about
// a reading, so they're left out.
fn between(low: F64, high: F64) -> Declaration { Declaration { range: Range.closed(low, high) } }

F64 is Field {
  fn declaration() -> Declaration? { Declaration {} }
  fn number(self) -> F64? { self }
}

// An F32 is read as it prints, like its bounds. Widening 6.2 would give 6.19999981, which is on the
// wrong side of the level 6.2.
F32 is Field {
  fn declaration() -> Declaration? { Declaration {} }
  fn number(self) -> F64? { @shortest_f64() }
}

Int is Field {
  fn declaration() -> Declaration? { Declaration {} }
  fn number(self) -> F64? { F64(self) }
}

i128 is Field {
  fn declaration() -> Declaration? { Declaration {} }
  fn number(self) -> F64? { F64(self) }
}

u64 is Field {
  fn declaration() -> Declaration? { Declaration { range: Range { low: End { value: 0 } } } }
  fn number(self) -> F64? { F64(self) }
}

u32 is Field {
  fn declaration() -> Declaration? { between(0, 4_294_967_295) }
  fn number(self) -> F64? { F64(self) }
}

u16 is Field {
  fn declaration() -> Declaration? { between(0, 65_535) }
  fn number(self) -> F64? { F64(self) }
}

u8 is Field {
  fn declaration() -> Declaration? { between(0, 255) }
  fn number(self) -> F64? { F64(self) }
}

i32 is Field {
  fn declaration() -> Declaration? { between(-2_147_483_648, 2_147_483_647) }
  fn number(self) -> F64? { F64(self) }
}

i16 is Field {
  fn declaration() -> Declaration? { between(-32_768, 32_767) }
  fn number(self) -> F64? { F64(self) }
}

i8 is Field {
  fn declaration() -> Declaration? { between(-128, 127) }
  fn number(self) -> F64? { F64(self) }
}
