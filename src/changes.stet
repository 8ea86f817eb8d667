// Finds which wage ranges differ between two tables, and by how much.
import json { Json }
import ./formula { Dependants }
import ./money { Cents, max_cents }
import ./wage_table { WageTable }

// Both ends are included. A deduction is none if its table doesn't cover these wages.
pub data Change {
  from: Cents,
  to: Cents,
  old_deduction: Cents?,
  new_deduction: Cents?,
  difference: Int?,
}

pub Change is Json { writes_null = true }

pub spec fn listed(content: WageTable, wage: Cents, dependants: Dependants) -> Cents? {
  content.row_for(wage)?.deductions.get(dependants)
}

// Whether all that a change says is true, of every wage in its range.
pub spec fn is_true(change: Change, before: WageTable, after: WageTable) -> Bool {
  adds_up = match (change.old_deduction, change.new_deduction) {
    (some(was), some(now)) => change.difference is some(difference) and was + difference == now
    else => change.difference is none
  }

  adds_up
    and change.from <= change.to
    and change.old_deduction != change.new_deduction
    and every wage: Cents {
      if change.from <= wage <= change.to {
        listed(before, wage, 0) == change.old_deduction
          and listed(after, wage, 0) == change.new_deduction
      }
    }
}

pub fn between(before: WageTable, after: WageTable) -> List<Change> {
  claim every change in result { is_true(change, before, after) }
  claim every at in 1..result.size { result[at - 1].to < result[at].from }
  claim every wage: Cents {
    if listed(before, wage, 0) != listed(after, wage, 0) {
      any change in result { change.from <= wage <= change.to }
    }
  }

  var changes = List<Change>(), from = 0
  while from <= max_cents {
    invariant every change in changes { change.to < from and is_true(change, before, after) }

    (was, now) = (stretch_from(before, from), stretch_from(after, from))
    to = min(was.to, now.to)
    if was.deduction != now.deduction {
      changes.push(Change {
        from,
        to,
        old_deduction: was.deduction,
        new_deduction: now.deduction,
        difference: increase(was.deduction, now.deduction),
      })
    }

    from = to + 1
  }

  changes
}

fn increase(was: Cents?, now: Cents?) -> Int? { (try now) - (try was) }

data Stretch { to: Cents, deduction: Cents? }

// Returns what a table says of a wage, and the last wage of which it goes on saying so.
fn stretch_from(content: WageTable, from: Cents) -> Stretch {
  claim from <= result.to
  claim every wage: Cents {
    if from <= wage <= result.to { listed(content, wage, 0) == result.deduction }
  }

  if content.row_for(from) is some(row) {
    return Stretch { to: row.to, deduction: row.deductions[0] }
  }

  lowest = content.definition.wages.from
  Stretch { to: if from < lowest { lowest - 1 } else { max_cents }, deduction: none }
}
