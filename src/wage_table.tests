import ./formula { Formula, Rounding }
import ./samples { Sketch, family_tax, flat_tax, income_tax, tax, with_dependants }

fn rows_of(definition: Definition) -> List<Row> { samples.table_of(definition).rows }

test "a row lasts until the formula has risen by twice the permitted error, or once from 0" {
  expect rows_of(Definition { ..tax(), wages: WageRange { from: 0, to: 45_000 } }) == [
    Row { from: 0, to: 25_002, deductions: [0] },
    Row { from: 25_003, to: 35_007, deductions: [2_001] },
    Row { from: 35_008, to: 45_000, deductions: [4_001] },
  ]
}

// Each row as its first wage, its last wage and its deduction.
fn figures(definition: Definition) -> List<(Int, Int, Int)> {
  rows_of(definition).map(row => {
    [deduction] = row.deductions else panic("it has several columns")
    (Int(row.from), Int(row.to), Int(deduction))
  })
}

test "wages that owe nothing are in a row that deducts nothing, even if that takes another row" {
  expect figures(income_tax()) == [
    (0, 25_002, 0),
    (25_003, 35_007, 2_001),
    (35_008, 45_012, 4_002),
    (45_013, 52_508, 6_003),
    (52_509, 57_511, 8_004),
    (57_512, 60_000, 9_502),
  ]

  expect figures(income_tax(0, 25_002)) == [(0, 25_002, 0)]
  expect figures(income_tax(0, 30_002)) == [(0, 25_002, 0), (25_003, 30_002, 1_500)]
}

test "a wage owes nothing if the formula rounds it to nothing" {
  expect figures(income_tax(20_002, 30_000)) == [(20_002, 25_002, 0), (25_003, 30_000, 1_500)]
  expect figures(income_tax(20_003, 30_000)) == [(20_003, 30_000, 1_000)]

  var stepped = flat_tax(10, 500, 4_999, permitted_error: 100)
  stepped.formula.rounding = Rounding { step: 100, mode: :down }
  expect figures(stepped) == [(500, 1_999, 0), (2_000, 4_999, 300)]
}

test "with no error permitted, there's a row for each amount that the formula rounds to" {
  formula = Formula { ..tax().formula, rounding: Rounding { step: 10_000, mode: :down } }
  expect rows_of(Definition { ..tax(), formula, permitted_error: 0 }) == [
    Row { from: 0, to: 69_999, deductions: [0] },
    Row { from: 70_000, to: 100_000, deductions: [10_000] },
  ]
}

test "a range of one wage has one exact row" {
  wage = money.max_cents
  expect rows_of(Definition { ..tax(), wages: WageRange { from: wage, to: wage } })
    == [Row { from: wage, to: wage, deductions: [19_999_996_000] }]
}

test "a table may have just as many rows as the limit" {
  expect build(tax(), 9)?.rows.size == 9
  expect build(tax(), 8) is none
}

test "the columns share their rows, and each deducts 0 or the middle" {
  expect rows_of(family_tax()) == [
    Row { from: 0, to: 25_002, deductions: [0, 0, 0] },
    Row { from: 25_003, to: 32_002, deductions: [1_700, 0, 0] },
    Row { from: 32_003, to: 39_002, deductions: [3_100, 1_700, 0] },
    Row { from: 39_003, to: 49_007, deductions: [4_801, 3_401, 2_001] },
    Row { from: 49_008, to: 54_506, deductions: [6_802, 4_951, 3_551] },
    Row { from: 54_507, to: 59_508, deductions: [8_803, 6_252, 4_601] },
    Row { from: 59_509, to: 60_000, deductions: [9_902, 7_102, 5_151] },
  ]

  expect rows_of(with_dependants(flat_tax(100, 0, 500, permitted_error: 100), 150, up_to: 1)) == [
    Row { from: 0, to: 100, deductions: [0, 0] },
    Row { from: 101, to: 250, deductions: [175, 0] },
    Row { from: 251, to: 451, deductions: [351, 201] },
    Row { from: 452, to: 500, deductions: [476, 326] },
  ]
}

test "the caps and the rounding apply in every column" {
  var capped = with_dependants(flat_tax(10, 2_900, 3_100, permitted_error: 0), 1_000, up_to: 4)
  capped.formula.wage_cap = 3_000
  capped.formula.rounding = Rounding { step: 50, mode: :down }
  capped.formula.deduction_cap = 250
  expect rows_of(capped) == [
    Row { from: 2_900, to: 2_999, deductions: [250, 150, 50, 0, 0] },
    Row { from: 3_000, to: 3_100, deductions: [250, 200, 100, 0, 0] },
  ]
}

fn column_count(definition: Definition) -> Int {
  if definition.formula.dependants is some(option) { option.up_to + 1 } else { 1 }
}

// Tries every way of dividing the wages, and doesn't assume that the formula never falls.
fn fewest_rows(definition: Definition) -> Int {
  (wages, columns) = (definition.wages, column_count(definition))
  var fewest: List<Int> = [0]
  for to in wages.from..=wages.to {
    var best = fewest.size
    var lows = List.filled(columns, money.max_cents), highs = List.filled(columns, 0)
    for from in reverse wages.from..to + 1 {
      var suits_all = true
      for dependants in 0..columns {
        owed = definition.formula.deduction(from, dependants)
        (low, high) = (min(lows[dependants], owed), max(highs[dependants], owed))
        lows[dependants] = low
        highs[dependants] = high
        most_deducted = if low == 0 { 0 } else { low + definition.permitted_error }
        if high - definition.permitted_error > most_deducted { suits_all = false }
      }

      if suits_all { best = min(best, fewest[from - wages.from] + 1) }
    }

    fewest.push(best)
  }

  fewest[fewest.size - 1]
}

// Returns none if the deduction that the rules give doesn't suit all of these wages.
fn plain_deduction(definition: Definition, dependants: Int, from: Int, to: Int) -> Cents? {
  owed =
    List.filled_by(to - from + 1, at => Int(definition.formula.deduction(from + at, dependants)))
  middle = ((owed.min() else 0) + (owed.max() else 0)) / 2
  deduction = if owed.has(0) { 0 } else { middle }
  if owed.any(amount => (amount - deduction).abs() > definition.permitted_error) { return none }
  deduction
}

// Grows each row a cent at a time, for as long as every column has a deduction that suits it.
fn plain_rows(definition: Definition) -> List<Row> {
  var rows = List<Row>(), from: Int = definition.wages.from
  while from <= definition.wages.to {
    var row = Row { from, to: from, deductions: [] }
    for to in from..=definition.wages.to {
      suited = List.filled_by(
        column_count(definition),
        dependants => plain_deduction(definition, dependants, from, to),
      )
      if suited.has(none) { break }
      row = Row { from, to, deductions: suited.filter_map(deduction => deduction) }
    }

    rows.push(row)
    from = row.to + 1
  }

  rows
}

test "each row is as long as it can be, and deducts 0 or the middle" (sketch: Sketch) {
  expect rows_of(sketch.definition()) == plain_rows(sketch.definition())
}

test "no wage that owes nothing is charged, by its row or by a lookup" (sketch: Sketch) {
  definition = sketch.definition()
  built = samples.table_of(definition)
  for wage in definition.wages.from..=definition.wages.to {
    for dependants in 0..column_count(definition) {
      if definition.formula.deduction(wage, dependants) == 0 {
        expect built.row_for(wage)?.deductions.get(dependants) == 0
        expect built.look_up(wage, dependants)?.deduction == 0
      }
    }
  }
}

// Takes one dependant's allowance off the wage at a time, and reads down the rows.
fn plain_shortcut(built: WageTable, wage: Cents, dependants: Dependants) -> Lookup? {
  option = try built.definition.formula.dependants
  var reduced_wage = wage
  for _ in option.up_to..dependants { reduced_wage -= min(option.allowance, reduced_wage) }
  row = try built.rows.first_where(row => row.from <= reduced_wage <= row.to)
  Lookup { row, deduction: min(try row.deductions.last(), wage), reduced_wage }
}

test "past the last column, a lookup is the shortcut's unless that's too far out" (sketch: Sketch) {
  definition = sketch.definition()
  built = samples.table_of(definition)
  for wage in definition.wages.from..=definition.wages.to {
    for dependants in column_count(definition)..100 {
      expected = plain_shortcut(built, wage, dependants)
      owed = definition.formula.deduction(wage, dependants)
      leeway = if owed == 0 { 0 } else { definition.permitted_error }
      is_close = expected is some(found) and owed - leeway <= found.deduction <= owed + leeway
      expect built.look_up(wage, dependants) == if is_close { expected } else { none }
    }
  }
}

test "one more dependant never means a larger deduction, in a row or a lookup" (sketch: Sketch) {
  definition = sketch.definition()
  built = samples.table_of(definition)
  for row in built.rows { expect row.deductions.reversed().is_sorted() }
  for wage in definition.wages.from..=definition.wages.to {
    answers = List.filled_by(100, dependants => built.look_up(wage, dependants)?.deduction)
    expect not answers[..column_count(definition)].has(none)
    expect answers.filter_map(deduction => deduction).reversed().is_sorted()
  }
}

test "a small table is right at every wage, and no other division is shorter" (sketch: Sketch) {
  definition = sketch.definition()
  rows = rows_of(definition)
  expect rows.size == fewest_rows(definition)
  for wage in definition.wages.from..=definition.wages.to {
    covering = rows.filter(row => row.from <= wage <= row.to)
    expect covering.size == 1 and covering[0].deductions.size == column_count(definition)
    for dependants, deduction in covering[0].deductions {
      expect (deduction - definition.formula.deduction(wage, dependants)).abs()
        <= definition.permitted_error
    }
  }
}
