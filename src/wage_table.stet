// Divides a range of wages into as few rows as the permitted error allows, without charging a wage
// that owes nothing. The rows are shared by a column for each number of dependants.
import server/store
import ./definition { Definition }
import ./formula { Dependants }
import ./money { Cents, WageRange }

part proofs/wage_table

// The most rows that the service puts in one table, which would print as some 200 pages.
pub const row_limit = 10_000

// Both ends are included. There's a deduction for each column, from 0 dependants up.
pub data Row { from: Cents, to: Cents, deductions: List<Cents> }

pub Row is store.Row {
  version = 2
  fn upgrade(take old: RowV1) -> Row {
    Row { from: old.from, to: old.to, deductions: [old.deduction] }
  }
}

// A row as it was saved before tables had columns.
data RowV1 { from: Cents, to: Cents, deduction: Cents }
pub RowV1 is store.Row

// These claims only look at the rows' ends, so that they can also be tested when a saved table is
// read. The lemmas at the end of this file say what follows for every wage.
pub type WageTable { pub readonly definition: Definition, pub readonly rows: List<Row> }
  claim spans(@rows, @definition.wages)
  claim every row in @rows {
    ends_are_accurate(@definition, row) and is_longest(@definition, row)
  }

  claim every row in @rows { never_rises(row.deductions) }

pub WageTable is store.Row, Equal

// Each row begins one cent after the last, from the start of the range.
spec fn is_unbroken(rows: [Row], wages: WageRange) -> Bool {
  every at, row in rows {
    row.from == (if at == 0 { wages.from } else { rows[at - 1].to + 1 })
      and wages.from <= row.from <= row.to <= wages.to
  }
}

pub spec fn spans(rows: [Row], wages: WageRange) -> Bool {
  rows.size > 0 and is_unbroken(rows, wages) and rows[rows.size - 1].to == wages.to
}

// Each deduction is also between what the first and the last wage owe. That keeps it under any cap,
// and keeps a column from falling from one row to the next.
spec fn ends_are_accurate(definition: Definition, row: Row) -> Bool {
  row.deductions.size == definition.formula.last_column() + 1
    and every dependants, deduction in row.deductions {
      0
          <= deduction - definition.formula.deduction(row.from, dependants)
          <= definition.permitted_error
        and 0
          <= definition.formula.deduction(row.to, dependants) - deduction
          <= definition.permitted_error
    }
}

// In some column, no single deduction would suit both the row's first wage and the wage after its
// last. Only 0 suits a wage that owes nothing, though a table that an earlier build released may
// charge one.
spec fn is_longest(definition: Definition, row: Row) -> Bool {
  row.to >= definition.wages.to or any dependants in 0..=definition.formula.last_column() {
    ends_row(definition, row, dependants)
  }
}

spec fn ends_row(definition: Definition, row: Row, dependants: Dependants) -> Bool {
  if row.to >= definition.wages.to { return true }
  lowest = definition.formula.deduction(row.from, dependants)
  rise = definition.formula.deduction(row.to + 1, dependants) - lowest
  rise > 2 * definition.permitted_error
    or (lowest == 0 and row.deductions.get(dependants) == 0 and rise > definition.permitted_error)
}

spec fn never_rises(deductions: [Cents]) -> Bool {
  every at in 1..deductions.size { deductions[at] <= deductions[at - 1] }
}

pub spec fn is_accurate(
  definition: Definition,
  wage: Int,
  dependants: Int,
  deduction: Int,
) -> Bool {
  (deduction - definition.formula.due(wage, dependants)).abs() <= definition.permitted_error
}

// Whether the rows take nothing from any wage that owes nothing, in any column.
pub spec fn spares_exempt(definition: Definition, rows: [Row]) -> Bool {
  every row in rows {
    every dependants, deduction in row.deductions {
      every wage in row.from..=row.to {
        if definition.formula.due(wage, dependants) == 0 { deduction == 0 }
      }
    }
  }
}

// Whether these rows would do as the definition's table, however they were chosen.
pub spec fn is_acceptable(definition: Definition, rows: [Row]) -> Bool {
  spans(rows, definition.wages) and spares_exempt(definition, rows) and every row in rows {
    row.deductions.size == definition.formula.last_column() + 1
      and every dependants, deduction in row.deductions {
        every wage in row.from..=row.to { is_accurate(definition, wage, dependants, deduction) }
      }
  }
}

// Makes each row as long as it can be, starting from the lowest wage. Returns none if that takes
// more than `max_rows`.
pub fn build(definition: Definition, max_rows: Size) -> WageTable? {
  claim if result is some(built) {
    built.definition == definition and built.rows.size <= max_rows
  }

  claim if result is some(built) { spares_exempt(definition, built.rows) }
  claim if result is none {
    every other: List<Row> {
      if is_acceptable(definition, other) { other.size > max_rows }
    }
  }

  var rows = List<Row>(), from = definition.wages.from
  while rows.size < max_rows {
    invariant from == if rows.last() is some(last) { last.to + 1 } else { definition.wages.from }

    row = longest_row(definition, from)
    to = row.to
    rows.push(row)
    proof first_wage_owes_least(definition, rows)
    if to == definition.wages.to { return WageTable { definition, rows } }
    from = to + 1
  }

  prove every other: List<Row> {
    if is_acceptable(definition, other) { other.size > max_rows }
  } by {
    if other.size <= max_rows { stays_ahead(definition, rows, other, other.size - 1) }
  }

  none
}

// Each column in turn cuts the row short, if it has to.
fn longest_row(definition: Definition, from: Cents) -> Row {
  require from <= definition.wages.to
  claim result.from == from and from <= result.to <= definition.wages.to
  claim ends_are_accurate(definition, result) and is_longest(definition, result)
  claim never_rises(result.deductions)
  claim every dependants, deduction in result.deductions {
    if definition.formula.due(from, dependants) == 0 { deduction == 0 }
  }

  columns = definition.formula.last_column() + 1
  var to = definition.wages.to
  for dependants in 0..columns {
    invariant from <= to <= definition.wages.to
    invariant every done in 0..dependants { allows(definition, done, from, to) }
    invariant to == definition.wages.to
      or any done in 0..dependants { not allows(definition, done, from, to + 1) }

    shorter = last_allowed(definition, dependants, from, to)
    prove every done in 0..dependants { allows(definition, done, from, shorter) } by {
      formula.higher_wage_never_owes_less(definition.formula, shorter, to, done)
    }

    to = shorter
  }

  var deductions = List<Cents>()
  for dependants in 0..columns {
    invariant deductions.size == dependants

    deductions.push(deduction_for(definition, dependants, from, to))
  }

  prove every at in 1..columns { deductions[at] <= deductions[at - 1] } by {
    formula.more_dependants_never_owe_more(definition.formula, from, at - 1, at)
    formula.more_dependants_never_owe_more(definition.formula, to, at - 1, at)
  }

  prove every dependants in 0..columns {
    definition.formula.due(from, dependants) <= definition.formula.due(to, dependants)
  } by {
    formula.higher_wage_never_owes_less(definition.formula, from, to, dependants)
  }

  Row { from, to, deductions }
}

// Whether one column would let these wages share a row.
spec fn allows(definition: Definition, dependants: Int, from: Int, to: Int) -> Bool {
  lowest = definition.formula.due(from, dependants)
  rise = definition.formula.due(to, dependants) - lowest
  rise <= definition.permitted_error or (lowest != 0 and rise <= 2 * definition.permitted_error)
}

// Returns the last wage, up to `to`, that one column allows in a row. It can go on until the
// formula has risen by twice the permitted error, if it deducts the amount halfway up. If the first
// wage owes nothing, it deducts nothing, so it only has room for half that rise. The formula never
// falls, so a binary search finds the wage.
fn last_allowed(definition: Definition, dependants: Dependants, from: Cents, to: Cents) -> Cents {
  require from <= to
  claim from <= result <= to and allows(definition, dependants, from, result)
  claim result == to or not allows(definition, dependants, from, result + 1)

  lowest = definition.formula.deduction(from, dependants)
  limit = lowest + definition.permitted_error * if lowest == 0 { 1 } else { 2 }
  if definition.formula.deduction(to, dependants) <= limit { return to }

  var inside = from, outside = to
  while outside - inside > 1 {
    // This is what makes the row as long as it can be.
    invariant definition.formula.due(outside, dependants) > limit

    middle = (inside + outside) / 2
    if definition.formula.deduction(middle, dependants) <= limit {
      inside = middle
    } else {
      outside = middle
    }
  }

  inside
}

fn deduction_for(definition: Definition, dependants: Dependants, from: Cents, to: Cents) -> Cents {
  claim if definition.formula.due(from, dependants) == 0 {
    result == 0
  } else {
    result
      == (definition.formula.due(from, dependants) + definition.formula.due(to, dependants)) / 2
  }

  lowest = definition.formula.deduction(from, dependants)
  if lowest == 0 { 0 } else { (lowest + definition.formula.deduction(to, dependants)) / 2 }
}

pub fn WageTable.has_dependants(self) -> Bool { @definition.formula.dependants is not none }

// This isn't one of the type's claims, since a table that an earlier build released may fail it.
pub fn WageTable.spares_exempt_wages(self) -> Bool {
  claim result == spares_exempt(@definition, @rows)

  proof first_wage_owes_least(@definition, @rows)
  for row in @rows {
    for dependants, deduction in row.deductions {
      if deduction > 0 and @definition.formula.deduction(row.from, dependants) == 0 { return false }
    }
  }

  true
}

// Returns none if the wage is outside the table's range.
pub fn WageTable.row_for(self, wage: Cents) -> read Row? {
  claim (result is not none) == (@definition.wages.from <= wage <= @definition.wages.to)
  claim if result is some(row) { @rows.has(row) and row.from <= wage <= row.to }
  claim every row in @rows {
    if row.from <= wage <= row.to { result == row }
  }

  proof rows_are_in_order(@rows, @definition.wages, @rows.size)
  row = try @rows.get(@rows.partition_point(earlier => earlier.to < wage))
  if row.from <= wage { row } else { none }
}

// Past the last column, the row is the one for `reduced_wage`.
pub data Lookup { row: Row, deduction: Cents, reduced_wage: Cents? = none }

// Returns none if the table has no row for the wage, or nothing that suits the dependants. A row
// near a wage of 0 may deduct more than its lowest wages, which then lose only what was earned.
pub fn WageTable.look_up(self, wage: Cents, dependants: Dependants) -> Lookup? {
  spec last = @definition.formula.dependants?.up_to else 0
  claim if dependants <= last {
    result?.row == @row_for(wage) and result?.reduced_wage is none
  } else if @definition.formula.dependants is some(option) and @row_for(wage) is not none {
    spec reduced = max(wage - (dependants - option.up_to) * option.allowance, 0)
    if @row_for(reduced) is some(row)
        and suits(@definition, wage, dependants, min(row.deductions[last], wage)) {
      result?.row == row and result?.reduced_wage == reduced
    } else {
      result is none
    }
  } else {
    result is none
  }

  claim if result is some(found) {
    is_accurate(@definition, wage, dependants, found.deduction)
      and found.deduction == min(found.row.deductions[min(dependants, last)], wage)
  }

  claim if result is some(found) { found.deduction <= wage }
  claim if result is some(found) and @definition.formula.deduction_cap is some(cap) {
    found.deduction <= found.row.deductions[min(dependants, last)] <= cap
  }

  claim if result is some(found) and spares_exempt(@definition, @rows) {
    if @definition.formula.due(wage, dependants) == 0 { found.deduction == 0 }
  }

  row = try @row_for(wage)
  listed = row.deductions.get(dependants) else return @look_past_last_column(wage, dependants)
  proof each_wage_is_within_the_error(self, row, wage, dependants)
  Lookup { row, deduction: min(listed, wage) }
}

// Whether a deduction is within the error, and takes nothing from a wage that owes nothing.
spec fn suits(definition: Definition, wage: Int, dependants: Int, deduction: Int) -> Bool {
  is_accurate(definition, wage, dependants, deduction)
    and (deduction == 0 or definition.formula.due(wage, dependants) != 0)
}

// The trade's shortcut takes the extra dependants' allowance off the wage, and uses the last
// column.
fn WageTable.look_past_last_column(self, wage: Cents, dependants: Dependants) -> Lookup? {
  require dependants > @definition.formula.last_column()

  option = try @definition.formula.dependants
  reduced_wage = max(wage - (dependants - option.up_to) * option.allowance, 0)
  row = try @row_for(reduced_wage)
  deduction = min(row.deductions[option.up_to], wage)

  // The shortcut can be far out, since the formula caps a wage before it takes any allowance off,
  // and may round up to more than the reduced wage.
  owed = @definition.formula.deduction(wage, dependants)
  if (deduction - owed).abs() > @definition.permitted_error { return none }
  if owed == 0 and deduction > 0 { return none }
  Lookup { row, deduction, reduced_wage }
}

// Returns a wage up to which the shortcut is never too far out. That's the table's last wage,
// unless the wage cap is lower, or the formula takes the whole of a row's last wage in the last
// column.
pub fn WageTable.shortcut_limit(self) -> Cents {
  claim result <= @definition.wages.to

  // Most tables have neither, and then it holds for all their wages.
  claim if (@definition.formula.wage_cap else money.max_cents) >= @definition.wages.to
      and every row in @rows {
        row.to == 0 or @definition.formula.due(row.to, @definition.formula.last_column()) < row.to
      } {
    result == @definition.wages.to
  }

  option = @definition.formula.dependants else return @definition.wages.to
  if option.allowance == 0 { return @definition.wages.to }

  limit = min(@definition.formula.wage_cap else @definition.wages.to, @definition.wages.to)
  taken_whole = @rows.first_where(row => {
    row.to > 0 and @definition.formula.deduction(row.to, option.up_to) == row.to
  })

  min(taken_whole?.from else limit, limit)
}

pub proof fn one_more_dependant_never_deducts_more(
  built: WageTable,
  wage: Cents,
  dependants: Dependants,
) {
  require 1 <= dependants <= built.definition.formula.last_column()
  claim if built.look_up(wage, dependants) is some(more) {
    built.look_up(wage, dependants - 1) is some(fewer)
      and more.deduction <= fewer.deduction
      and more.row.deductions[dependants] <= fewer.row.deductions[dependants - 1]
  }
}

// This compares any two answers, in the columns or past them, even if one in between is refused.
pub proof fn more_dependants_never_deduct_more(
  built: WageTable,
  wage: Cents,
  fewer: Dependants,
  more: Dependants,
) {
  require fewer <= more
  claim if built.look_up(wage, fewer) is some(first) and built.look_up(wage, more) is some(second) {
    second.deduction <= first.deduction
  }

  if built.look_up(wage, fewer) is some(first) and built.look_up(wage, more) is some(second) {
    spec last = built.definition.formula.last_column()
    column_never_falls(
      built,
      second.reduced_wage else wage,
      first.reduced_wage else wage,
      min(more, last),
    )
    later_column_is_no_higher(first.row.deductions, min(fewer, last), min(more, last))
  }
}

// So up to that limit, a lookup is never refused for being too far out.
pub proof fn shortcut_suits_up_to_its_limit(built: WageTable, wage: Cents, dependants: Dependants) {
  require spares_exempt(built.definition, built.rows), wage <= built.shortcut_limit()
  claim if built.definition.formula.dependants is some(option)
      and dependants > option.up_to
      and built.row_for(max(wage - (dependants - option.up_to) * option.allowance, 0))
        is some(row) {
    suits(built.definition, wage, dependants, min(row.deductions[option.up_to], wage))
  }

  if built.definition.formula.dependants is some(option) and dependants > option.up_to {
    spec reduced = max(wage - (dependants - option.up_to) * option.allowance, 0)
    if built.row_for(reduced) is some(row) {
      rows_are_in_order(built.rows, built.definition.wages, built.rows.size)
      each_wage_is_within_the_error(built, row, reduced, option.up_to)
      formula.reduced_wage_owes_alike(
        built.definition.formula, option, wage, dependants, reduced, row.to,
      )
    }
  }
}

pub proof fn each_wage_is_in_one_row(built: WageTable, wage: Cents) {
  claim built.rows.count(row => row.from <= wage <= row.to)
    == if built.definition.wages.from <= wage <= built.definition.wages.to { 1 } else { 0 }

  count_in_first_rows(built.rows, built.definition.wages, wage, built.rows.size)
}

pub proof fn each_wage_is_within_the_error(
  built: WageTable,
  row: Row,
  wage: Cents,
  dependants: Dependants,
) {
  require built.rows.has(row), row.from <= wage <= row.to
  require dependants <= built.definition.formula.last_column()
  claim is_accurate(built.definition, wage, dependants, row.deductions[dependants])

  formula.higher_wage_never_owes_less(built.definition.formula, row.from, wage, dependants)
  formula.higher_wage_never_owes_less(built.definition.formula, wage, row.to, dependants)
}

pub proof fn no_table_has_fewer_rows(built: WageTable, other: [Row]) {
  require is_acceptable(built.definition, other)
  claim built.rows.size <= other.size

  if other.size < built.rows.size {
    stays_ahead(built.definition, built.rows, other, other.size - 1)

    // Our next row would begin past the end of the range, which no row does.
    prove built.rows[other.size].from > built.definition.wages.to
  }
}
