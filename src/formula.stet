// A deduction formula, for one pay period's wage.
import ./money { Cents }

pub type Label = Text where 1 <= it.size <= 200

// An amount of each wage that nothing is deducted from.
pub data Allowance { name: Label, amount: Cents }

pub type Percent = Decimal(4) where 0 <= it <= 100

// A marginal rate. It applies to the chargeable pay between its `above` and the next rate's.
pub data Rate { above: Cents, percent: Percent }

pub type RoundingMode = down | up | half_up | half_even
pub type Step = Cents where it >= 1

// The deduction is rounded to a multiple of `step` cents.
pub data Rounding { step: Step = 1, mode: RoundingMode = :half_up }

pub type Allowances = List<Allowance> where it.size <= 50

pub type Rates = List<Rate>
  where 1 <= it.size <= 50,
    every i in 1..it.size { it[i - 1].above < it[i].above }, "must have rising thresholds"

pub data Formula {
  wage_cap: Cents? = none,  // Pay above this is ignored.
  allowances: Allowances = [],
  rates: Rates,
  rounding: Rounding = Rounding {},
  deduction_cap: Cents? = none,
}
