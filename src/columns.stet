// Finds a numeric field by its name in any record type, and reads it from each record.
part of contours

// One field of all the records, in their order. A value is none where the field is absent.
data Column { declaration: Declaration, values: List<F64?> }

fn column<R: record of Field>(records: [R], name: Str) -> Column fails Problem {
  claim if succeeds { result.values.size == records.size }
  claim if succeeds {
    every i, record in records { identical(result.values[i], number_in(record, name)) }
  }

  for part<F> in R {
    if part.name == name {
      var declaration = F.declaration() else fail :not_numeric(name)
      for rule in R.facts.rules { declaration.add_record_condition(rule, name) }

      var values = List<F64?>()
      for record in records { values.push(record[part].number()) }
      return Column { declaration, values }
    }
  }

  fail :no_such_field(name)
}

internal spec fn number_in<R: record of Field>(record: R, name: Str) -> F64? {
  for part in R {
    if part.name == name { return record[part].number() }
  }

  none
}
