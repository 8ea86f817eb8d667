import ./definition { Definition }
import ./formula { Formula }
import ./samples { Sketch, table_of, tax }

test "a new cap only changes the wages at the top" {
  capped = Definition { ..tax(), formula: Formula { ..tax().formula, deduction_cap: 15_000 } }
  expect between(table_of(tax()), table_of(capped)) == [
    Change {
      from: 85_033,
      to: 95_037,
      old_deduction: 14_007,
      new_deduction: 14_003,
      difference: -4,
    },
    Change {
      from: 95_038,
      to: 100_000,
      old_deduction: 15_504,
      new_deduction: 14_003,
      difference: -1_501,
    },
  ]
}

test "wages that only one table covers are changes too" {
  before = table_of(Definition { ..tax(0), wages: money.WageRange { from: 0, to: 500 } })
  after = table_of(Definition { ..tax(0), wages: money.WageRange { from: 100, to: max_cents } })
  expect between(before, after) == [
    Change { from: 0, to: 99, old_deduction: 0, new_deduction: none, difference: none },
    Change { from: 501, to: max_cents, old_deduction: none, new_deduction: 0, difference: none },
  ]
}

expect between(table_of(tax()), table_of(tax())).is_empty()

fn written_out(content: WageTable) -> Map<Int, Int> {
  var deductions = Map<Int, Int>()
  for row in content.rows {
    for wage in row.from..=row.to { deductions[wage] = row.deductions[0] }
  }

  deductions
}

test "a client who pencils the changes into the old table gets the new one" (
  first: Sketch,
  second: Sketch,
) {
  (before, after) = (table_of(first.definition()), table_of(second.definition()))
  var paper = written_out(before)
  for change in between(before, after) {
    expect change.difference != 0
    for wage in change.from..=change.to {
      match (change.difference, change.new_deduction) {
        (some(difference), _) =>
          paper[wage] = (paper.get(wage) else panic("it isn't listed")) + difference
        (none, some(added)) => paper[wage] = added
        (none, none) => expect paper.swap_remove(wage) is not none
      }
    }
  }

  expect paper == written_out(after)
}
