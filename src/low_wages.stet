// A row may deduct more than its lowest wages. Whoever is given the rows is warned of that, in the
// JSON of a table or a notice as well as on its page.
import ./changes
import ./formula { Dependants }
import ./money { Cents }
import ./wage_table { WageTable }

pub const warning = "If a deduction is more than the wage paid, deduct only the wage paid."

// Whether someone who followed just the rows would take more than some wage.
pub spec fn could_take_too_much(content: WageTable) -> Bool {
  any wage: Cents {
    any dependants: Dependants {
      changes.listed(content, wage, dependants) is some(deduction) and deduction > wage
    }
  }
}

// For those who read the rows, this stands in for the limit that WageTable.look_up applies.
pub fn warning_for(content: WageTable) -> Text? {
  claim result == if could_take_too_much(content) { some(warning) } else { none }

  // No column deducts more than the first.
  row = try content.rows.first_where(row => row.deductions[0] > row.from)
  prove changes.listed(content, row.from, 0) == row.deductions[0]
  warning
}
