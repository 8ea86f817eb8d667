// Reads the rows that earlier builds saved.
part of wage_table

pub Row is store.Row {
  version = 2
  fn upgrade(take old: RowV1) -> Row {
    Row { from: old.from, to: old.to, deductions: [old.deduction] }
  }
}

// A row as it was saved before tables had columns.
data RowV1 { from: Cents, to: Cents, deduction: Cents }
pub RowV1 is store.Row
