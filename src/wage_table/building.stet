// Divides a range of wages into as few rows as the permitted error allows, without charging a wage
// that owes nothing.
part of wage_table

// The most rows that the service puts in one table, which would print as some 200 pages.
pub const row_limit = 10_000

// Whether these rows would do as the definition's table, however they were chosen.
pub spec fn is_acceptable(definition: Definition, rows: [Row]) -> Bool {
  spans(rows, definition.wages) and spares_exempt(definition, rows) and every row in rows {
    row.deductions.size == definition.formula.last_column() + 1
      and every dependants, deduction in row.deductions {
        every wage in row.from..=row.to { is_accurate(definition, wage, dependants, deduction) }
      }
  }
}

// Makes each row as long as it can be, starting from the lowest wage. Returns none if that takes
// more than `max_rows`.
pub fn build(definition: Definition, max_rows: Size) -> WageTable? {
  claim if result is some(built) {
    built.definition == definition and built.rows.size <= max_rows
  }

  claim if result is some(built) { spares_exempt(definition, built.rows) }
  claim if result is none {
    every other: List<Row> {
      if is_acceptable(definition, other) { other.size > max_rows }
    }
  }

  var rows = List<Row>(), from = definition.wages.from
  while rows.size < max_rows {
    invariant from == if rows.last() is some(last) { last.to + 1 } else { definition.wages.from }

    row = longest_row(definition, from)
    to = row.to
    rows.push(row)
    proof first_wage_owes_least(definition, rows)
    if to == definition.wages.to { return WageTable { definition, rows } }
    from = to + 1
  }

  prove every other: List<Row> {
    if is_acceptable(definition, other) { other.size > max_rows }
  } by {
    if other.size <= max_rows { stays_ahead(definition, rows, other, other.size - 1) }
  }

  none
}

// Each column in turn cuts the row short, if it has to.
fn longest_row(definition: Definition, from: Cents) -> Row {
  require from <= definition.wages.to
  claim result.from == from and from <= result.to <= definition.wages.to
  claim ends_are_accurate(definition, result) and is_longest(definition, result)
  claim never_rises(result.deductions)
  claim every dependants, deduction in result.deductions {
    if definition.formula.due(from, dependants) == 0 { deduction == 0 }
  }

  columns = definition.formula.last_column() + 1
  var to = definition.wages.to
  for dependants in 0..columns {
    invariant from <= to <= definition.wages.to
    invariant every done in 0..dependants { allows(definition, done, from, to) }
    invariant to == definition.wages.to
      or any done in 0..dependants { not allows(definition, done, from, to + 1) }

    shorter = last_allowed(definition, dependants, from, to)
    prove every done in 0..dependants { allows(definition, done, from, shorter) } by {
      formula.higher_wage_never_owes_less(definition.formula, shorter, to, done)
    }

    to = shorter
  }

  var deductions = List<Cents>()
  for dependants in 0..columns {
    invariant deductions.size == dependants

    deductions.push(deduction_for(definition, dependants, from, to))
  }

  prove every at in 1..columns { deductions[at] <= deductions[at - 1] } by {
    formula.more_dependants_never_owe_more(definition.formula, from, at - 1, at)
    formula.more_dependants_never_owe_more(definition.formula, to, at - 1, at)
  }

  prove every dependants in 0..columns {
    definition.formula.due(from, dependants) <= definition.formula.due(to, dependants)
  } by {
    formula.higher_wage_never_owes_less(definition.formula, from, to, dependants)
  }

  Row { from, to, deductions }
}

// Whether one column would let these wages share a row.
spec fn allows(definition: Definition, dependants: Int, from: Int, to: Int) -> Bool {
  lowest = definition.formula.due(from, dependants)
  rise = definition.formula.due(to, dependants) - lowest
  rise <= definition.permitted_error or (lowest != 0 and rise <= 2 * definition.permitted_error)
}

// Returns the last wage, up to `to`, that one column allows in a row. It can go on until the
// formula has risen by twice the permitted error, if it deducts the amount halfway up. If the first
// wage owes nothing, it deducts nothing, so it only has room for half that rise. The formula never
// falls, so a binary search finds the wage.
fn last_allowed(definition: Definition, dependants: Dependants, from: Cents, to: Cents) -> Cents {
  require from <= to
  claim from <= result <= to and allows(definition, dependants, from, result)
  claim result == to or not allows(definition, dependants, from, result + 1)

  lowest = definition.formula.deduction(from, dependants)
  limit = lowest + definition.permitted_error * if lowest == 0 { 1 } else { 2 }
  if definition.formula.deduction(to, dependants) <= limit { return to }

  var inside = from, outside = to
  while outside - inside > 1 {
    // This is what makes the row as long as it can be.
    invariant definition.formula.due(outside, dependants) > limit

    middle = (inside + outside) / 2
    if definition.formula.deduction(middle, dependants) <= limit {
      inside = middle
    } else {
      outside = middle
    }
  }

  inside
}

fn deduction_for(definition: Definition, dependants: Dependants, from: Cents, to: Cents) -> Cents {
  claim if definition.formula.due(from, dependants) == 0 {
    result == 0
  } else {
    result
      == (definition.formula.due(from, dependants) + definition.formula.due(to, dependants)) / 2
  }

  lowest = definition.formula.deduction(from, dependants)
  if lowest == 0 { 0 } else { (lowest + definition.formula.deduction(to, dependants)) / 2 }
}

pub proof fn no_table_has_fewer_rows(built: WageTable, other: [Row]) {
  require is_acceptable(built.definition, other)
  claim built.rows.size <= other.size

  if other.size < built.rows.size {
    stays_ahead(built.definition, built.rows, other, other.size - 1)

    // Our next row would begin past the end of the range, which no row does.
    prove built.rows[other.size].from > built.definition.wages.to
  }
}
