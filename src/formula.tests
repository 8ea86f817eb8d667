fn flat(percent: Percent) -> Formula { Formula { rates: [Rate { above: 0, percent }] } }

test "each rate applies to its own band of the pay that's left after the allowances" {
  banded = Formula {
    allowances: [
      Allowance { name: "personal", amount: 20_000 },
      Allowance { name: "child", amount: 4_200 },
    ],
    rates: [Rate { above: 1_000, percent: 20 }, Rate { above: 72_500, percent: 40.5 }],
  }

  expect banded.deduction(0) == 0
  expect banded.deduction(25_200) == 0
  expect banded.deduction(25_205) == 1
  expect banded.deduction(96_700) == 14_300
  expect banded.deduction(106_700) == 14_300 + 4_050
}

test "the wage cap comes before the allowances" {
  allowances = [Allowance { name: "basic", amount: 10_000 }]
  capped = Formula { ..flat(10), wage_cap: 50_000, allowances }
  expect capped.deduction(49_990) == 3_999
  expect capped.deduction(each(50_000, 90_000)) == 4_000
}

test "rounding up never passes the deduction cap or the wage" {
  capped = Formula { ..flat(10), rounding: Rounding { step: 100, mode: :up }, deduction_cap: 250 }
  expect capped.deduction(30) == 30
  expect capped.deduction(2_000) == 200
  expect capped.deduction(2_001) == 250
}

fn rounded_to_dimes(mode: RoundingMode) -> List<Cents> {
  formula = Formula { ..flat(10), rounding: Rounding { step: 10, mode } }
  [200, 201, 249, 250, 251, 350].map(wage => formula.deduction(wage))
}

expect rounded_to_dimes(:down) == [20, 20, 20, 20, 20, 30]
expect rounded_to_dimes(:up) == [20, 30, 30, 30, 30, 40]
expect rounded_to_dimes(:half_up) == [20, 20, 20, 30, 30, 40]
expect rounded_to_dimes(:half_even) == [20, 20, 20, 20, 30, 40]

test "the total is rounded, and not each band" {
  formula = Formula { rates: [Rate { above: 0, percent: 40 }, Rate { above: 1, percent: 30 }] }
  expect formula.deduction(2) == 1
}

test "the largest wage doesn't overflow" {
  rounding = Rounding { step: each(1, money.max_cents), mode: each(RoundingMode.all) }
  expect Formula { ..flat(100), rounding }.deduction(money.max_cents) == money.max_cents
}
