// Answers a lookup that has more dependants than the last column, and works out for which wages a
// clerk can do the same on paper.
part of wage_table

// Whether a deduction is within the error, and takes nothing from a wage that owes nothing.
spec fn suits(definition: Definition, wage: Int, dependants: Int, deduction: Int) -> Bool {
  is_accurate(definition, wage, dependants, deduction)
    and (deduction == 0 or definition.formula.due(wage, dependants) != 0)
}

// The trade's shortcut takes the extra dependants' allowance off the wage, and uses the last
// column.
fn WageTable.look_past_last_column(self, wage: Cents, dependants: Dependants) -> Lookup? {
  require dependants > @definition.formula.last_column()

  option = try @definition.formula.dependants
  reduced_wage = max(wage - (dependants - option.up_to) * option.allowance, 0)
  row = try @row_for(reduced_wage)
  deduction = min(row.deductions[option.up_to], wage)

  // The shortcut can be far out, since the formula caps a wage before it takes any allowance off,
  // and may round up to more than the reduced wage.
  owed = @definition.formula.deduction(wage, dependants)
  if (deduction - owed).abs() > @definition.permitted_error { return none }
  if owed == 0 and deduction > 0 { return none }
  Lookup { row, deduction, reduced_wage }
}

// Returns a wage up to which the shortcut is never too far out. That's the table's last wage,
// unless the wage cap is lower, or the formula takes the whole of a row's last wage in the last
// column.
pub fn WageTable.shortcut_limit(self) -> Cents {
  claim result <= @definition.wages.to

  // Most tables have neither, and then it holds for all their wages.
  claim if (@definition.formula.wage_cap else money.max_cents) >= @definition.wages.to
      and every row in @rows {
        row.to == 0 or @definition.formula.due(row.to, @definition.formula.last_column()) < row.to
      } {
    result == @definition.wages.to
  }

  option = @definition.formula.dependants else return @definition.wages.to
  if option.allowance == 0 { return @definition.wages.to }

  limit = min(@definition.formula.wage_cap else @definition.wages.to, @definition.wages.to)
  taken_whole = @rows.first_where(row => {
    row.to > 0 and @definition.formula.deduction(row.to, option.up_to) == row.to
  })

  min(taken_whole?.from else limit, limit)
}

// So up to that limit, a lookup is never refused for being too far out.
pub proof fn shortcut_suits_up_to_its_limit(built: WageTable, wage: Cents, dependants: Dependants) {
  require spares_exempt(built.definition, built.rows), wage <= built.shortcut_limit()
  claim if built.definition.formula.dependants is some(option)
      and dependants > option.up_to
      and built.row_for(max(wage - (dependants - option.up_to) * option.allowance, 0))
        is some(row) {
    suits(built.definition, wage, dependants, min(row.deductions[option.up_to], wage))
  }

  if built.definition.formula.dependants is some(option) and dependants > option.up_to {
    spec reduced = max(wage - (dependants - option.up_to) * option.allowance, 0)
    if built.row_for(reduced) is some(row) {
      rows_are_in_order(built.rows, built.definition.wages, built.rows.size)
      each_wage_is_within_the_error(built, row, reduced, option.up_to)
      formula.reduced_wage_owes_alike(
        built.definition.formula, option, wage, dependants, reduced, row.to,
      )
    }
  }
}
