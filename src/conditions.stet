// Reads the conditions on a field, to learn which numbers it may hold.
//
// A condition is unclear if it's neither a plain bound nor just says that the number is finite. We
// can't tell what such a condition allows.
part of contours

// What a type says about the numbers that it may hold.
data Declaration {
  range: Range = Range {},
  // The source of an unclear condition, which may rule out more than `range` does. It's one with an
  // `or`, if any has one.
  unclear_condition: Text? = none,
}

// Whether numbers between two allowed ones may be ruled out, as by `it == -999.0 or it >= 0.0`.
// This goes by the word `or` alone.
fn Declaration.may_have_gap(self) -> Bool {
  @unclear_condition is some(condition) and has_word(condition, "or")
}

// Takes in a condition of the field's own type.
fn Declaration.add_type_condition(edit self, rule: Rule) { @add(rule, "it") }

// Takes in a condition of the record that holds the field, unless it's about other fields.
fn Declaration.add_record_condition(edit self, rule: Rule, field: Str) {
  if may_limit(rule, field) { @add(rule, field) }
}

// A record's condition can only reach a field by its name. A claim on all of `self` is different,
// but Stet only shows us those that it has to prove from the other conditions. This errs toward
// true, since the word might be inside a string, but that only costs a refusal.
fn may_limit(rule: Rule, field: Str) -> Bool {
  match rule.range {
    some(bounds) => bounds.part == field
    none => has_word(rule.source, field)
  }
}

// The subject is what the condition calls the number, which is `it` or the field's name.
fn Declaration.add(edit self, rule: Rule, subject: Str) {
  // Every level is finite, so this condition rules none out.
  if rule.source.strip_suffix(".is_finite()") == subject { return }

  match range_of(rule, subject) {
    some(range) => @range = @range.intersection(range)
    none => if has_word(rule.source, "or") or not @may_have_gap() {
      @unclear_condition = rule.source
    }
  }
}

// Returns the bounds that a condition puts on its subject, if that's all it does.
fn range_of(rule: Rule, subject: Str) -> Range? {
  bounds = try rule.range
  if subject_of(bounds) != subject or bounds.unit != :number { return none }

  var range = Range {}
  if bounds.low is some(end) { range.low = try end_of(end) }
  if bounds.high is some(end) { range.high = try end_of(end) }
  range
}

// Stet leaves the part's name empty if the bounds are on a refined type's own value.
fn subject_of(bounds: type_parts.Range) -> Str {
  if bounds.part == "" { "it" } else { bounds.part }
}

// A bound with many digits may be rounded outward, to a float that the type doesn't allow. So an
// end that was rounded is open.
fn end_of(end: type_parts.End) -> End? {
  if end.whole is some(whole) {
    return End { value: F64(whole), is_open: end.is_open or F64(whole).to_int() != whole }
  }

  value = try end.words.replace("_", "").to_float()
  was_rounded = significant_digits("{value}") != significant_digits(end.words)
  End { value, is_open: end.is_open or was_rounded }
}

// Returns "125" for -0.0125, 1_250 or 1.25e3.
fn significant_digits(number: Str) -> List<u8> {
  digits = number.lower_ascii().cut('e').0.bytes.filter(c => c.is_digit())
  copy digits.trim_chars("0")
}

const between_names = ascii_set_where(c => not (c.is_letter() or c.is_digit() or c == '_'))

// This doesn't use `split_in`, since the prover can't follow that through a long condition.
fn has_word(source: Str, word: Str) -> Bool {
  for start in 0..=source.size - word.size {
    end = start + word.size
    starts_word = start == 0 or between_names.has(source[start - 1])
    ends_word = end == source.size or between_names.has(source[end])
    if starts_word and ends_word and source.bytes[start..end] == word.bytes { return true }
  }

  false
}
