// A table's rows, and what's true of every table. The rows are shared by a column for each number
// of dependants. The parts in wage_table/ build a table, and answer lookups from one.
import server/store
import ./definition { Definition }
import ./formula { Dependants }
import ./money { Cents, WageRange }

part wage_table/building, wage_table/lookup, wage_table/shortcut, wage_table/old_rows
part proofs/wage_table

// Both ends are included. There's a deduction for each column, from 0 dependants up.
pub data Row { from: Cents, to: Cents, deductions: List<Cents> }

// These claims only look at the rows' ends, so that they can also be tested when a saved table is
// read. The lemmas at the end of this file say what follows for every wage.
pub type WageTable { pub readonly definition: Definition, pub readonly rows: List<Row> }
  claim spans(@rows, @definition.wages)
  claim every row in @rows {
    ends_are_accurate(@definition, row) and is_longest(@definition, row)
  }

  claim every row in @rows { never_rises(row.deductions) }

pub WageTable is store.Row, Equal

// Each row begins one cent after the last, from the start of the range.
spec fn is_unbroken(rows: [Row], wages: WageRange) -> Bool {
  every at, row in rows {
    row.from == (if at == 0 { wages.from } else { rows[at - 1].to + 1 })
      and wages.from <= row.from <= row.to <= wages.to
  }
}

pub spec fn spans(rows: [Row], wages: WageRange) -> Bool {
  rows.size > 0 and is_unbroken(rows, wages) and rows[rows.size - 1].to == wages.to
}

// Each deduction is also between what the first and the last wage owe. That keeps it under any cap,
// and keeps a column from falling from one row to the next.
spec fn ends_are_accurate(definition: Definition, row: Row) -> Bool {
  row.deductions.size == definition.formula.last_column() + 1
    and every dependants, deduction in row.deductions {
      0
          <= deduction - definition.formula.deduction(row.from, dependants)
          <= definition.permitted_error
        and 0
          <= definition.formula.deduction(row.to, dependants) - deduction
          <= definition.permitted_error
    }
}

// In some column, no single deduction would suit both the row's first wage and the wage after its
// last. Only 0 suits a wage that owes nothing, though a table that an earlier build released may
// charge one.
spec fn is_longest(definition: Definition, row: Row) -> Bool {
  row.to >= definition.wages.to or any dependants in 0..=definition.formula.last_column() {
    ends_row(definition, row, dependants)
  }
}

// This repeats the first test above, so that it's defined for any row: the wage after a table's
// last may be too large for Cents. Saved tables are read against both functions, and Stet can't
// prove that they still pass if either test is dropped.
spec fn ends_row(definition: Definition, row: Row, dependants: Dependants) -> Bool {
  if row.to >= definition.wages.to { return true }
  lowest = definition.formula.deduction(row.from, dependants)
  rise = definition.formula.deduction(row.to + 1, dependants) - lowest
  rise > 2 * definition.permitted_error
    or (lowest == 0 and row.deductions.get(dependants) == 0 and rise > definition.permitted_error)
}

spec fn never_rises(deductions: [Cents]) -> Bool {
  every at in 1..deductions.size { deductions[at] <= deductions[at - 1] }
}

pub spec fn is_accurate(
  definition: Definition,
  wage: Int,
  dependants: Int,
  deduction: Int,
) -> Bool {
  (deduction - definition.formula.due(wage, dependants)).abs() <= definition.permitted_error
}

// Whether the rows take nothing from any wage that owes nothing, in any column.
pub spec fn spares_exempt(definition: Definition, rows: [Row]) -> Bool {
  every row in rows {
    every dependants, deduction in row.deductions {
      every wage in row.from..=row.to {
        if definition.formula.due(wage, dependants) == 0 { deduction == 0 }
      }
    }
  }
}

pub fn WageTable.has_dependants(self) -> Bool { @definition.formula.dependants is not none }

// This isn't one of the type's claims, since a table that an earlier build released may fail it.
pub fn WageTable.spares_exempt_wages(self) -> Bool {
  claim result == spares_exempt(@definition, @rows)

  proof first_wage_owes_least(@definition, @rows)
  for row in @rows {
    for dependants, deduction in row.deductions {
      if deduction > 0 and @definition.formula.deduction(row.from, dependants) == 0 { return false }
    }
  }

  true
}

// Returns none if the wage is outside the table's range.
pub fn WageTable.row_for(self, wage: Cents) -> read Row? {
  claim (result is not none) == (@definition.wages.from <= wage <= @definition.wages.to)
  claim if result is some(row) { @rows.has(row) and row.from <= wage <= row.to }
  claim every row in @rows {
    if row.from <= wage <= row.to { result == row }
  }

  proof rows_are_in_order(@rows, @definition.wages, @rows.size)
  row = try @rows.get(@rows.partition_point(earlier => earlier.to < wage))
  if row.from <= wage { row } else { none }
}

pub proof fn each_wage_is_in_one_row(built: WageTable, wage: Cents) {
  claim built.rows.count(row => row.from <= wage <= row.to)
    == if built.definition.wages.from <= wage <= built.definition.wages.to { 1 } else { 0 }

  count_in_first_rows(built.rows, built.definition.wages, wage, built.rows.size)
}

pub proof fn each_wage_is_within_the_error(
  built: WageTable,
  row: Row,
  wage: Cents,
  dependants: Dependants,
) {
  require built.rows.has(row), row.from <= wage <= row.to
  require dependants <= built.definition.formula.last_column()
  claim is_accurate(built.definition, wage, dependants, row.deductions[dependants])

  formula.higher_wage_never_owes_less(built.definition.formula, row.from, wage, dependants)
  formula.higher_wage_never_owes_less(built.definition.formula, wage, row.to, dependants)
}
