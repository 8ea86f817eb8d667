// Values that several modules' tests use.
import ./definition { Definition }
import ./formula { Allowance, Formula, Percent, Rate }
import ./money { WageRange }

// A weekly tax on pay over $200, for wages of up to $1,000, to within $10.
pub fn tax(percent: Percent = 20) -> Definition {
  Definition {
    name: "tax",
    period: :weekly,
    formula: Formula {
      allowances: [Allowance { name: "personal", amount: 20_000 }],
      rates: [Rate { above: 0, percent }],
    },
    wages: WageRange { from: 0, to: 100_000 },
    permitted_error: 1_000,
  }
}
