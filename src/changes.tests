import ./definition { Definition }
import ./formula { Formula }
import ./samples { Sketch, table_of, tax }

test "a new cap only changes the wages at the top" {
  capped = Definition { ..tax(), formula: Formula { ..tax().formula, deduction_cap: 15_000 } }
  expect between(table_of(tax()), table_of(capped)) == [
    Change {
      from: 85_033,
      to: 95_037,
      old_deduction: 14_007,
      new_deduction: 14_003,
      difference: -4,
    },
    Change {
      from: 95_038,
      to: 100_000,
      old_deduction: 15_504,
      new_deduction: 14_003,
      difference: -1_501,
    },
  ]
}

test "wages that only one table covers are changes too" {
  before = table_of(Definition { ..tax(0), wages: money.WageRange { from: 0, to: 500 } })
  after = table_of(Definition { ..tax(0), wages: money.WageRange { from: 100, to: max_cents } })
  expect between(before, after) == [
    Change { from: 0, to: 99, old_deduction: 0, new_deduction: none, difference: none },
    Change { from: 501, to: max_cents, old_deduction: none, new_deduction: 0, difference: none },
  ]
}

expect between(table_of(tax()), table_of(tax())).is_empty()

// By number of dependants and wage.
fn written_out(content: WageTable) -> Map<(Int, Int), Int> {
  var deductions = Map<(Int, Int), Int>()
  for row in content.rows {
    for dependants, deduction in row.deductions {
      for wage in row.from..=row.to { deductions[(dependants, wage)] = deduction }
    }
  }

  deductions
}

test "a client who pencils the changes into the old table gets the new one" (
  first: Sketch,
  second: Sketch,
) {
  (before, after) = (table_of(first.definition()), table_of(second.definition()))
  var paper = written_out(before)
  for change in between(before, after) {
    expect change.difference != 0
    for wage in change.from..=change.to {
      cell = (Int(change.dependants), Int(wage))
      match (change.difference, change.new_deduction) {
        (some(difference), _) =>
          paper[cell] = (paper.get(cell) else panic("it isn't listed")) + difference
        (none, some(added)) => paper[cell] = added
        (none, none) => expect paper.swap_remove(cell) is not none
      }
    }
  }

  expect paper == written_out(after)
}

// Compares the tables a cent at a time, and joins each wage to the last change if it can.
fn plain_changes(before: WageTable, after: WageTable) -> List<Change> {
  (old_paper, new_paper) = (written_out(before), written_out(after))
  var changes = List<Change>()
  for (dependants, wage) in Set.of(old_paper.keys() + new_paper.keys()).keys().sorted() {
    was = old_paper.get((dependants, wage)).map(cents => Cents(cents))
    now = new_paper.get((dependants, wage)).map(cents => Cents(cents))
    if was == now { continue }

    difference: Int? = if was is some(first) and now is some(second) {
      second - first
    } else {
      none
    }

    var change = Change {
      dependants,
      from: wage,
      to: wage,
      old_deduction: was,
      new_deduction: now,
      difference,
    }

    if changes.last() is some(last)
        and wage > 0
        and last == (Change { ..change, from: last.from, to: wage - 1 }) {
      change.from = last.from
      _ = changes.pop()
    }

    changes.push(change)
  }

  changes
}

test "changes are in order of dependants and wage, and neighbors that are alike are one" (
  first: Sketch,
  second: Sketch,
) {
  // A table that differs just in its columns has many of the same deductions.
  before = table_of(first.definition())
  for sketch in [second, Sketch { ..first, dependants: second.dependants }] {
    after = table_of(sketch.definition())
    expect between(before, after) == plain_changes(before, after)
  }
}
