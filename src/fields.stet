// Says how each type is a `Field`: which number a value holds, and what the type declares about it.
part of contours

// Every type meets this, so a record can hold anything beside its readings. A record type with
// private fields lends them by saying `pub Sample is contours.Field { may read }`.
pub trait Field reads {
  // Returns none for a type that isn't numeric.
  declaration() -> Declaration? uses nothing { none }
  number(self) -> F64? uses nothing { none }

  // A line that skips a secret has to set this, though nothing reads it. Stet refuses a `skip` if
  // `every other type` answers for the line, and setting this replaces that block. A block for
  // `every record` would do too, but it would refuse a record that holds one of a private type.
  const has_secret: Bool = false
}

Optional<T: Field> is Field {
  fn declaration() -> Declaration? { T.declaration() }
  fn number(self) -> F64? { (try self).number() }
}

every Decimal is Field {
  fn declaration() -> Declaration? { Declaration {} }
  fn number(self) -> F64? { F64(self) }
}

// A refined or distinct type adds its own conditions to those of the type beneath it.
every wrapper of Field is Field {
  fn declaration() -> Declaration? {
    var declaration = Declaration {}
    for _<F> in Self { declaration = try F.declaration() }
    for rule in Self.facts.rules { declaration.add_type_condition(rule) }
    declaration
  }

  fn number(self) -> F64? {
    var number: F64? = none
    for part in Self { number = self[part].number() }
    number
  }
}

every other type is Field {
  has_secret = false
}

// A narrow integer type declares a range by itself. The limits of the widest ones say nothing about
// a reading, so they're left out.
fn between(low: F64, high: F64) -> Declaration { Declaration { range: Range.closed(low, high) } }

F64 is Field {
  fn declaration() -> Declaration? { Declaration {} }
  fn number(self) -> F64? { self }
}

// An F32 is read as it prints, like its bounds. Widening 6.2 would give 6.19999981, which is on the
// wrong side of the level 6.2.
F32 is Field {
  fn declaration() -> Declaration? { Declaration {} }
  fn number(self) -> F64? { @shortest_f64() }
}

Int is Field {
  fn declaration() -> Declaration? { Declaration {} }
  fn number(self) -> F64? { F64(self) }
}

i128 is Field {
  fn declaration() -> Declaration? { Declaration {} }
  fn number(self) -> F64? { F64(self) }
}

u64 is Field {
  fn declaration() -> Declaration? { Declaration { range: Range { low: End { value: 0 } } } }
  fn number(self) -> F64? { F64(self) }
}

u32 is Field {
  fn declaration() -> Declaration? { between(0, 4_294_967_295) }
  fn number(self) -> F64? { F64(self) }
}

u16 is Field {
  fn declaration() -> Declaration? { between(0, 65_535) }
  fn number(self) -> F64? { F64(self) }
}

u8 is Field {
  fn declaration() -> Declaration? { between(0, 255) }
  fn number(self) -> F64? { F64(self) }
}

i32 is Field {
  fn declaration() -> Declaration? { between(-2_147_483_648, 2_147_483_647) }
  fn number(self) -> F64? { F64(self) }
}

i16 is Field {
  fn declaration() -> Declaration? { between(-32_768, 32_767) }
  fn number(self) -> F64? { F64(self) }
}

i8 is Field {
  fn declaration() -> Declaration? { between(-128, 127) }
  fn number(self) -> F64? { F64(self) }
}
