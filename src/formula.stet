// A deduction formula, for one pay period's wage.
import ./money { Cents }

pub type Label = Text where 1 <= it.size <= 200

// An amount of each wage that nothing is deducted from.
pub data Allowance { name: Label, amount: Cents }

// How many dependants an employee has.
pub type Dependants = Int where 0 <= it <= 99

pub type LastColumn = Dependants where 1 <= it <= 10

// The allowance is added to the others once for each dependant. `up_to` doesn't limit that, and
// only says which columns a table has.
pub data DependantAllowance { allowance: Cents, up_to: LastColumn }

pub type Percent = Decimal(4) where 0 <= it <= 100

// A marginal rate. It applies to the chargeable pay between its `above` and the next rate's.
pub data Rate { above: Cents, percent: Percent }

pub type RoundingMode = down | up | half_up | half_even
pub type Step = Cents where it >= 1

// The deduction is rounded to a multiple of `step` cents.
pub data Rounding { step: Step = 1, mode: RoundingMode = :half_up }

pub type Allowances = List<Allowance> where it.size <= 50

pub type Rates = List<Rate>
  where 1 <= it.size <= 50,
    every i in 1..it.size { it[i - 1].above < it[i].above }, "must have rising thresholds"

pub data Formula {
  wage_cap: Cents? = none,  // Pay above this is ignored.
  allowances: Allowances = [],
  dependants: DependantAllowance? = none,
  rates: Rates,
  rounding: Rounding = Rounding {},
  deduction_cap: Cents? = none,
}

// A table has a column for each number of dependants from 0 to this.
pub fn Formula.last_column(self) -> Dependants { @dependants?.up_to else 0 }

// A Percent's units are millionths, so the rates give an exact amount in millionths of a cent.
const millionths = 1_000_000

// The formula's own deduction, which a table's rows approximate. The steps come in the order of the
// Formula's fields, and nothing is rounded before its `rounding`.
pub fn Formula.deduction(self, wage: Cents, dependants: Dependants) -> Cents {
  claim never panics
  claim result == @due(wage, dependants)
  claim result <= wage
  claim if @deduction_cap is some(cap) { result <= cap }

  capped_wage = min(wage, @wage_cap else wage)
  for_dependants = (@dependants?.allowance else 0) * dependants
  allowed = @allowances.sum(allowance => allowance.amount) + for_dependants
  chargeable = max(capped_wage - allowed, 0)
  rounded = @rounding.apply(apply_rates(@rates, chargeable))

  // Rounding up could otherwise take more than a small wage.
  min(rounded, min(wage, @deduction_cap else wage))
}

// Returns millionths of a cent.
fn apply_rates(rates: Rates, chargeable: Cents) -> Int {
  claim result == charge(rates, chargeable)
  claim 0 <= result <= chargeable * millionths

  var total = 0, left = chargeable
  for at, rate in reverse rates {
    invariant total + charge(rates[..at], left) == charge(rates, chargeable)
    invariant 0 <= total <= (chargeable - left) * millionths

    if left > rate.above {
      total += (left - rate.above) * rate.percent.units
      left = rate.above
    }
  }

  total
}

// Takes millionths of a cent, and returns cents.
fn Rounding.apply(self, amount: Int) -> Int {
  require 0 <= amount <= money.max_cents * millionths
  claim result == @steps(amount) * @step

  unit = @step * millionths
  (whole, rest) = (amount / unit, amount % unit)
  goes_up = match @mode {
    :down => false
    :up => rest > 0
    :half_up => 2 * rest >= unit
    :half_even => 2 * rest > unit or (2 * rest == unit and whole % 2 == 1)
  }

  (if goes_up { whole + 1 } else { whole }) * @step
}

// What a formula means, in exact arithmetic. The claims about tables are in terms of this.
pub spec fn Formula.due(self, wage: Int, dependants: Int) -> Int {
  owed = min(@rounding.steps(charge(@rates, @chargeable(wage, dependants))) * @rounding.step, wage)
  if @deduction_cap is some(cap) and owed > cap { cap } else { owed }
}

spec fn Formula.chargeable(self, wage: Int, dependants: Int) -> Int {
  counted = if @wage_cap is some(cap) and wage > cap { cap } else { wage }
  left = counted - @allowances.sum(allowance => allowance.amount)
  max(if @dependants is some(option) { left - dependants * option.allowance } else { left }, 0)
}

// The top rate applies to the pay above its threshold, and the lower rates to the rest.
spec fn charge(rates: [Rate], pay: Int) -> Int {
  claim result >= 0

  top = rates.last() else return 0
  max(pay - top.above, 0) * top.percent.units + charge(rates[..rates.size - 1], min(pay, top.above))
}

// How many whole steps an amount in millionths of a cent rounds to.
spec fn Rounding.steps(self, amount: Int) -> Int {
  unit = @step * millionths
  nearest = (amount + unit / 2) / unit
  is_tie = amount + unit / 2 == nearest * unit
  match @mode {
    :down => amount / unit
    :up => (amount + unit - 1) / unit
    :half_up => nearest
    :half_even => if is_tie { nearest - nearest % 2 } else { nearest }
  }
}

// This is why a row only has to be checked at its two ends.
pub proof fn higher_wage_never_owes_less(
  formula: Formula,
  lower: Int,
  higher: Int,
  dependants: Int,
) {
  require lower <= higher
  claim formula.due(lower, dependants) <= formula.due(higher, dependants)

  spec less = formula.chargeable(lower, dependants)
  spec more = formula.chargeable(higher, dependants)
  charge_never_falls(formula.rates, less, more)
  rounding_keeps_order(formula.rounding, charge(formula.rates, less), charge(formula.rates, more))
}

pub proof fn more_dependants_never_owe_more(formula: Formula, wage: Int, fewer: Int, more: Int) {
  require fewer <= more
  claim formula.due(wage, more) <= formula.due(wage, fewer)

  spec low = formula.chargeable(wage, more)
  spec high = formula.chargeable(wage, fewer)
  charge_never_falls(formula.rates, low, high)
  rounding_keeps_order(formula.rounding, charge(formula.rates, low), charge(formula.rates, high))
}

// Up to the wage cap, taking the extra dependants' allowance off the wage leaves the same pay to
// charge. So the two results only differ if the reduced one stops at its wage.
pub proof fn reduced_wage_owes_alike(
  formula: Formula,
  option: DependantAllowance,
  wage: Int,
  dependants: Int,
  reduced: Int,
  higher: Int,
) {
  require formula.dependants == option, dependants >= option.up_to
  require 0 <= wage <= (formula.wage_cap else wage) or (wage >= 0 and option.allowance == 0)
  require reduced == max(wage - (dependants - option.up_to) * option.allowance, 0),
    reduced <= higher
  claim formula.due(reduced, option.up_to) <= formula.due(wage, dependants)
  claim if formula.due(higher, option.up_to) < higher or higher == 0 or reduced == wage {
    formula.due(wage, dependants) <= formula.due(higher, option.up_to)
  }

  spec less = formula.chargeable(reduced, option.up_to)
  spec more = formula.chargeable(higher, option.up_to)
  prove formula.chargeable(wage, dependants) == less
  nothing_is_charged_on_nothing(formula.rates)
  charge_never_falls(formula.rates, less, more)
  rounding_keeps_order(formula.rounding, charge(formula.rates, less), charge(formula.rates, more))
}

proof fn nothing_is_charged_on_nothing(rates: [Rate]) {
  claim charge(rates, 0) == 0

  if rates.size > 0 { nothing_is_charged_on_nothing(rates[..rates.size - 1]) }
}

proof fn charge_never_falls(rates: [Rate], less: Int, more: Int) {
  require less <= more
  claim charge(rates, less) <= charge(rates, more)

  if rates.last() is some(top) {
    charge_never_falls(rates[..rates.size - 1], min(less, top.above), min(more, top.above))
  }
}

proof fn rounding_keeps_order(rounding: Rounding, less: Int, more: Int) {
  require 0 <= less <= more
  claim rounding.steps(less) * rounding.step <= rounding.steps(more) * rounding.step
}
