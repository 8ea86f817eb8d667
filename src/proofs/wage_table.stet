part of wage_table

// After any number of rows, the longest ones have reached at least as far as any others.
proof fn stays_ahead(definition: Definition, rows: [Row], other: [Row], at: Int) {
  require is_unbroken(rows, definition.wages), every row in rows { is_longest(definition, row) }
  require is_acceptable(definition, other), 0 <= at < min(rows.size, other.size)
  claim other[at].to <= rows[at].to

  if at > 0 { stays_ahead(definition, rows, other, at - 1) }

  // Otherwise, in some column, the other row would cover two wages that are too far apart.
  if other[at].to > rows[at].to {
    prove every dependants, deduction in other[at].deductions {
      is_accurate(definition, rows[at].from, dependants, deduction)
        and is_accurate(definition, rows[at].to + 1, dependants, deduction)
    }
  }
}

// So a row covers a wage that owes nothing just when it begins with one.
proof fn first_wage_owes_least(definition: Definition, rows: [Row]) {
  claim every row in rows {
    every dependants in 0..row.deductions.size {
      every wage in row.from..=row.to {
        definition.formula.due(row.from, dependants) <= definition.formula.due(wage, dependants)
      }
    }
  } by {
    formula.higher_wage_never_owes_less(definition.formula, row.from, wage, dependants)
  }
}

proof fn column_never_falls(built: WageTable, lower: Cents, higher: Cents, column: Dependants) {
  require lower <= higher, column <= built.definition.formula.last_column()
  claim if built.row_for(lower) is some(first) and built.row_for(higher) is some(second) {
    first.deductions[column] <= second.deductions[column]
  }

  rows_are_in_order(built.rows, built.definition.wages, built.rows.size)
  if built.row_for(lower) is some(first)
      and built.row_for(higher) is some(second)
      and first.to < higher {
    formula.higher_wage_never_owes_less(built.definition.formula, first.to, second.from, column)
  }
}

proof fn later_column_is_no_higher(deductions: [Cents], earlier: Int, later: Int) {
  require never_rises(deductions), 0 <= earlier <= later < deductions.size
  claim deductions[later] <= deductions[earlier]

  if earlier < later { later_column_is_no_higher(deductions, earlier, later - 1) }
}

proof fn count_in_first_rows(rows: [Row], wages: WageRange, wage: Cents, size: Int) {
  require is_unbroken(rows, wages), 1 <= size <= rows.size
  claim rows[..size].count(row => row.from <= wage <= row.to)
    == if wages.from <= wage <= rows[size - 1].to { 1 } else { 0 }

  if size > 1 { count_in_first_rows(rows, wages, wage, size - 1) }
}

proof fn rows_are_in_order(rows: [Row], wages: WageRange, size: Int) {
  require is_unbroken(rows, wages), 0 <= size <= rows.size
  claim every later in 0..size {
    every earlier in 0..later { rows[earlier].to < rows[later].from }
  }

  if size > 0 { rows_are_in_order(rows, wages, size - 1) }
}
