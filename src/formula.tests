fn flat(percent: Percent) -> Formula { Formula { rates: [Rate { above: 0, percent }] } }

test "each rate applies to its own band of the pay that's left after the allowances" {
  banded = Formula {
    allowances: [
      Allowance { name: "personal", amount: 20_000 },
      Allowance { name: "child", amount: 4_200 },
    ],
    rates: [Rate { above: 1_000, percent: 20 }, Rate { above: 72_500, percent: 40.5 }],
  }

  expect banded.deduction(0, 0) == 0
  expect banded.deduction(25_200, 0) == 0
  expect banded.deduction(25_205, 0) == 1
  expect banded.deduction(96_700, 0) == 14_300
  expect banded.deduction(106_700, 0) == 14_300 + 4_050
}

test "the wage cap comes before the allowances" {
  allowances = [Allowance { name: "basic", amount: 10_000 }]
  capped = Formula { ..flat(10), wage_cap: 50_000, allowances }
  expect capped.deduction(49_990, 0) == 3_999
  expect capped.deduction(each(50_000, 90_000), 0) == 4_000
}

test "rounding up never passes the deduction cap or the wage" {
  capped = Formula { ..flat(10), rounding: Rounding { step: 100, mode: :up }, deduction_cap: 250 }
  expect capped.deduction(30, 0) == 30
  expect capped.deduction(2_000, 0) == 200
  expect capped.deduction(2_001, 0) == 250
}

fn rounded_to_dimes(mode: RoundingMode) -> List<Cents> {
  formula = Formula { ..flat(10), rounding: Rounding { step: 10, mode } }
  [200, 201, 249, 250, 251, 350].map(wage => formula.deduction(wage, 0))
}

expect rounded_to_dimes(:down) == [20, 20, 20, 20, 20, 30]
expect rounded_to_dimes(:up) == [20, 30, 30, 30, 30, 40]
expect rounded_to_dimes(:half_up) == [20, 20, 20, 30, 30, 40]
expect rounded_to_dimes(:half_even) == [20, 20, 20, 20, 30, 40]

test "the total is rounded, and not each band" {
  formula = Formula { rates: [Rate { above: 0, percent: 40 }, Rate { above: 1, percent: 30 }] }
  expect formula.deduction(2, 0) == 1
}

test "the largest wage doesn't overflow" {
  rounding = Rounding { step: each(1, money.max_cents), mode: each(RoundingMode.all) }
  expect Formula { ..flat(100), rounding }.deduction(money.max_cents, 0) == money.max_cents
}

test "the allowance for dependants counts once for each, even past the last column" {
  family = Formula {
    ..flat(10),
    wage_cap: 50_000,
    allowances: [Allowance { name: "basic", amount: 10_000 }],
    dependants: DependantAllowance { allowance: 7_000, up_to: 2 },
  }

  expect [0, 1, 2, 3, 5, 6, 99].map(dependants => family.deduction(90_000, dependants))
    == [4_000, 3_300, 2_600, 1_900, 500, 0, 0]
}

test "without the option, a dependant adds nothing" {
  expect flat(10).deduction(5_000, each(0, 1, 99)) == 500
}

test "the largest allowance for the most dependants doesn't overflow" {
  dependants = DependantAllowance { allowance: money.max_cents, up_to: 10 }
  expect Formula { ..flat(100), dependants }.deduction(money.max_cents, 99) == 0
}
