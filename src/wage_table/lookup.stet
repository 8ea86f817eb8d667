// Finds the deduction for a wage and a number of dependants.
part of wage_table

// Past the last column, the row is the one for `reduced_wage`.
pub data Lookup { row: Row, deduction: Cents, reduced_wage: Cents? = none }

// Returns none if the table has no row for the wage, or nothing that suits the dependants. A row
// near a wage of 0 may deduct more than its lowest wages, which then lose only what was earned.
pub fn WageTable.look_up(self, wage: Cents, dependants: Dependants) -> Lookup? {
  spec last = @definition.formula.dependants?.up_to else 0
  claim if dependants <= last {
    result?.row == @row_for(wage) and result?.reduced_wage is none
  } else if @definition.formula.dependants is some(option) and @row_for(wage) is not none {
    spec reduced = max(wage - (dependants - option.up_to) * option.allowance, 0)
    if @row_for(reduced) is some(row)
        and suits(@definition, wage, dependants, min(row.deductions[last], wage)) {
      result?.row == row and result?.reduced_wage == reduced
    } else {
      result is none
    }
  } else {
    result is none
  }

  claim if result is some(found) {
    is_accurate(@definition, wage, dependants, found.deduction)
      and found.deduction == min(found.row.deductions[min(dependants, last)], wage)
  }

  claim if result is some(found) { found.deduction <= wage }
  claim if result is some(found) and @definition.formula.deduction_cap is some(cap) {
    found.deduction <= found.row.deductions[min(dependants, last)] <= cap
  }

  claim if result is some(found) and spares_exempt(@definition, @rows) {
    if @definition.formula.due(wage, dependants) == 0 { found.deduction == 0 }
  }

  row = try @row_for(wage)
  listed = row.deductions.get(dependants) else return @look_past_last_column(wage, dependants)
  proof each_wage_is_within_the_error(self, row, wage, dependants)
  Lookup { row, deduction: min(listed, wage) }
}

// This compares any two answers, in the columns or past them, even if one in between is refused.
pub proof fn more_dependants_never_deduct_more(
  built: WageTable,
  wage: Cents,
  fewer: Dependants,
  more: Dependants,
) {
  require fewer <= more
  claim if built.look_up(wage, fewer) is some(first) and built.look_up(wage, more) is some(second) {
    second.deduction <= first.deduction
  }

  if built.look_up(wage, fewer) is some(first) and built.look_up(wage, more) is some(second) {
    spec last = built.definition.formula.last_column()
    column_never_falls(
      built,
      second.reduced_wage else wage,
      first.reduced_wage else wage,
      min(more, last),
    )
    later_column_is_no_higher(first.row.deductions, min(fewer, last), min(more, last))
  }
}
