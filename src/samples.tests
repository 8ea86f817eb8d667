// Values that several modules' tests use.
import time
import ./definition { Definition }
import ./draft { Draft }
import ./formula {
  Allowance, DependantAllowance, Formula, LastColumn, Percent, Rate, Rounding, RoundingMode,
}
import ./money { Cents, WageRange }
import ./release { Editions, Order, Release }
import ./wage_table { WageTable }

// A weekly tax on pay over $200, for wages of up to $1,000, to within $10.
pub fn tax(percent: Percent = 20) -> Definition {
  Definition {
    name: "tax",
    period: :weekly,
    formula: Formula {
      allowances: [Allowance { name: "personal", amount: 20_000 }],
      rates: [Rate { above: 0, percent }],
    },
    wages: WageRange { from: 0, to: 100_000 },
    permitted_error: 1_000,
  }
}

// One rate on all pay, with no allowance.
pub fn flat_tax(percent: Percent, from: Cents, to: Cents, permitted_error: Cents) -> Definition {
  formula = Formula { rates: [Rate { above: 0, percent }] }
  Definition { ..tax(), formula, wages: WageRange { from, to }, permitted_error }
}

// It has one row, which deducts 8,010 at 20 percent.
pub fn narrow_levy(percent: Percent = 20) -> Definition {
  Definition { ..flat_tax(percent, 40_000, 40_100, permitted_error: 100), name: "levy" }
}

// The first example in README.md.
pub fn income_tax(from: Cents = 0, to: Cents = 60_000) -> Definition {
  Definition {
    name: "income-tax",
    period: :weekly,
    formula: Formula {
      wage_cap: 500_000,
      allowances: [Allowance { name: "personal", amount: 20_000 }],
      rates: [Rate { above: 0, percent: 20 }, Rate { above: 30_000, percent: 40 }],
      deduction_cap: 150_000,
    },
    wages: WageRange { from, to },
    permitted_error: 1_000,
  }
}

pub fn with_dependants(definition: Definition, allowance: Cents, up_to: LastColumn) -> Definition {
  dependants = DependantAllowance { allowance, up_to }
  Definition { ..definition, formula: Formula { ..definition.formula, dependants } }
}

// README.md's table with columns.
pub fn family_tax() -> Definition { with_dependants(income_tax(), 7_000, up_to: 2) }

// Its wages go on past its wage cap, where the shortcut for more dependants can be far out.
pub fn capped_levy(permitted_error: Cents = 100) -> Definition {
  var levy = with_dependants(flat_tax(10, 0, 100_000, permitted_error), 7_000, up_to: 2)
  levy.formula.wage_cap = 50_000
  levy
}

// It rounds up to the whole of a small wage, so there the shortcut takes too little.
pub fn rounded_levy() -> Definition {
  var levy = with_dependants(flat_tax(10, 0, 5_000, permitted_error: 0), 10, up_to: 1)
  levy.formula.rounding = Rounding { step: 100, mode: :up }
  levy
}

pub type Small = Int where 0 <= it <= 120
pub type Modest = Int where 0 <= it <= 40
pub type Tiny = Int where 0 <= it <= 6
pub type WholePercent = Int where 0 <= it <= 100

// Tests generate these, to get definitions that are small enough to check at every wage.
pub data Sketch {
  from: Small,
  width: Small,
  permitted_error: Tiny,
  allowance: Tiny,
  bands: [(Small, WholePercent); 3],
  step: Tiny,
  mode: RoundingMode,
  wage_cap: Small?,
  deduction_cap: Small?,
  dependants: (Modest, LastColumn)?,
}

pub fn Sketch.definition(self) -> Definition {
  var rates = List<Rate>(), above = 0
  for (width, percent) in @bands {
    rates.push(Rate { above, percent: Percent.units(percent * 10_000) })
    above += width + 1
  }

  Definition {
    ..tax(),
    formula: Formula {
      wage_cap: @wage_cap.map(cap => Cents(cap + 60)),
      allowances: [Allowance { name: "personal", amount: @allowance }],
      dependants: @dependants.map(((allowance, up_to)) => DependantAllowance { allowance, up_to }),
      rates,
      rounding: Rounding { step: @step + 1, mode: @mode },
      deduction_cap: @deduction_cap.map(cap => Cents(cap)),
    },
    wages: WageRange { from: @from, to: @from + @width },
    permitted_error: @permitted_error,
  }
}

pub fn date(text: Str) -> time.Date { time.Date.parse(text) else panic("that isn't a date") }

pub fn table_of(definition: Definition) -> WageTable {
  wage_table.build(definition, 1_000) else panic("there are too many rows")
}

// Releases a draft without a server. It's the second edition, so that a test can put one before it.
pub fn released(
  draft: Draft,
  payday: Str = "2027-04-01",
  edition: Int = 2,
  replaces: Int? = none,
) -> Frozen<Release> {
  order = Order { revision: draft.revision, payday: date(payday), replaces }
  editions = Editions { next: edition, in_force: replaces }
  made = release.from_draft(draft, order, editions, date("2027-01-01"), "meg") catch refusal {
    panic("{refusal}")
  }

  Frozen.of(made)
}
