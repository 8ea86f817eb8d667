// A table's row, as previews, tables and lookups show it.
import json { Json }
import /src/money { Cents }
import /src/wage_table { Row }

// It has `deductions` if the formula has an allowance for dependants, and otherwise `deduction`.
pub data RowView is Json {
  from: Cents,
  to: Cents,
  deduction: Cents? = none,
  deductions: List<Cents>? = none,
}

// That allowance always makes two columns or more.
pub fn view(row: Row) -> RowView {
  claim result.from == row.from and result.to == row.to
  claim if row.deductions.size == 1 {
    result.deduction == row.deductions[0] and result.deductions is none
  } else {
    result.deductions == row.deductions and result.deduction is none
  }

  match row.deductions {
    [deduction] => RowView { from: row.from, to: row.to, deduction }
    else => RowView { from: row.from, to: row.to, deductions: row.deductions }
  }
}
