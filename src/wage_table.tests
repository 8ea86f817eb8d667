import ./formula { Formula, Rounding }
import ./samples { Sketch, flat_tax, income_tax, tax }

fn rows_of(definition: Definition) -> List<Row> { samples.table_of(definition).rows }

test "a row lasts until the formula has risen by twice the permitted error, or once from 0" {
  expect rows_of(Definition { ..tax(), wages: WageRange { from: 0, to: 45_000 } }) == [
    Row { from: 0, to: 25_002, deduction: 0 },
    Row { from: 25_003, to: 35_007, deduction: 2_001 },
    Row { from: 35_008, to: 45_000, deduction: 4_001 },
  ]
}

// Each row as its first wage, its last wage and its deduction.
fn figures(definition: Definition) -> List<(Int, Int, Int)> {
  rows_of(definition).map(row => (Int(row.from), Int(row.to), Int(row.deduction)))
}

test "wages that owe nothing are in a row that deducts nothing, even if that takes another row" {
  expect figures(income_tax()) == [
    (0, 25_002, 0),
    (25_003, 35_007, 2_001),
    (35_008, 45_012, 4_002),
    (45_013, 52_508, 6_003),
    (52_509, 57_511, 8_004),
    (57_512, 60_000, 9_502),
  ]

  expect figures(income_tax(0, 25_002)) == [(0, 25_002, 0)]
  expect figures(income_tax(0, 30_002)) == [(0, 25_002, 0), (25_003, 30_002, 1_500)]
}

test "a wage owes nothing if the formula rounds it to nothing" {
  expect figures(income_tax(20_002, 30_000)) == [(20_002, 25_002, 0), (25_003, 30_000, 1_500)]
  expect figures(income_tax(20_003, 30_000)) == [(20_003, 30_000, 1_000)]

  var stepped = flat_tax(10, 500, 4_999, permitted_error: 100)
  stepped.formula.rounding = Rounding { step: 100, mode: :down }
  expect figures(stepped) == [(500, 1_999, 0), (2_000, 4_999, 300)]
}

test "with no error permitted, there's a row for each amount that the formula rounds to" {
  formula = Formula { ..tax().formula, rounding: Rounding { step: 10_000, mode: :down } }
  expect rows_of(Definition { ..tax(), formula, permitted_error: 0 }) == [
    Row { from: 0, to: 69_999, deduction: 0 },
    Row { from: 70_000, to: 100_000, deduction: 10_000 },
  ]
}

test "a range of one wage has one exact row" {
  wage = money.max_cents
  expect rows_of(Definition { ..tax(), wages: WageRange { from: wage, to: wage } })
    == [Row { from: wage, to: wage, deduction: 19_999_996_000 }]
}

test "a table may have just as many rows as the limit" {
  expect build(tax(), 9)?.rows.size == 9
  expect build(tax(), 8) is none
}

// Tries every way of dividing the wages, and doesn't assume that the formula never falls.
fn fewest_rows(definition: Definition) -> Int {
  var owed = List<Int>(), fewest: List<Int> = [0]
  for wage in definition.wages.from..=definition.wages.to {
    owed.push(definition.formula.deduction(wage, 0))
    var best = owed.size, low = money.max_cents, high = 0
    for start in reverse 0..owed.size {
      low = min(low, owed[start])
      high = max(high, owed[start])
      most_deducted = if low == 0 { 0 } else { low + definition.permitted_error }
      if high - definition.permitted_error <= most_deducted { best = min(best, fewest[start] + 1) }
    }

    fewest.push(best)
  }

  fewest[owed.size]
}

// Grows each row a cent at a time, for as long as some deduction suits all of its wages.
fn plain_rows(definition: Definition) -> List<Row> {
  (formula, wages, error) = (definition.formula, definition.wages, definition.permitted_error)
  var rows = List<Row>(), from: Int = wages.from
  while from <= wages.to {
    var row = Row { from, to: from, deduction: 0 }, owed = List<Int>()
    for to in from..=wages.to {
      owed.push(formula.deduction(to, 0))
      middle = ((owed.min() else 0) + (owed.max() else 0)) / 2
      deduction = if owed.has(0) { 0 } else { middle }
      if owed.any(amount => (amount - deduction).abs() > error) { break }
      row = Row { from, to, deduction }
    }

    rows.push(row)
    from = row.to + 1
  }

  rows
}

test "each row is as long as it can be, and deducts 0 or the middle" (sketch: Sketch) {
  expect rows_of(sketch.definition()) == plain_rows(sketch.definition())
}

test "no wage that owes nothing is charged, by its row or by a lookup" (sketch: Sketch) {
  definition = sketch.definition()
  built = samples.table_of(definition)
  for wage in definition.wages.from..=definition.wages.to {
    if definition.formula.deduction(wage, 0) == 0 {
      expect built.row_for(wage)?.deduction == 0 and built.look_up(wage)?.deduction == 0
    }
  }
}

test "a small table is right at every wage, and no other division is shorter" (sketch: Sketch) {
  definition = sketch.definition()
  rows = rows_of(definition)
  expect rows.size == fewest_rows(definition)
  for wage in definition.wages.from..=definition.wages.to {
    covering = rows.filter(row => row.from <= wage <= row.to)
    expect covering.size == 1
    expect (covering[0].deduction - definition.formula.deduction(wage, 0)).abs()
      <= definition.permitted_error
  }
}
