// Finds which wage ranges differ between two tables in each column, and by how much.
import json { Json }
import ./formula { Dependants }
import ./money { Cents, max_cents }
import ./wage_table { WageTable }

// Both ends are included. A deduction is none if its table doesn't cover these wages, or has no
// such column.
pub data Change {
  dependants: Dependants = 0,
  from: Cents,
  to: Cents,
  old_deduction: Cents?,
  new_deduction: Cents?,
  difference: Int?,
}

// A notice adds `dependants` if it shows them.
pub Change is Json {
  writes_null = true
  skip dependants
}

pub fn shows_dependants(before: WageTable, after: WageTable) -> Bool {
  claim result
    == (before.definition.formula.dependants is not none
      or after.definition.formula.dependants is not none)

  before.has_dependants() or after.has_dependants()
}

// This alters deductions past the last column, which no Change covers.
pub data AllowanceChange { was: Cents, now: Cents }

pub AllowanceChange is Json {
  was as "old"
  now as "new"
}

// Returns none unless both tables have an allowance for dependants, and the two differ.
pub fn allowance_change(before: WageTable, after: WageTable) -> AllowanceChange? {
  was = try before.definition.formula.dependants?.allowance
  now = try after.definition.formula.dependants?.allowance
  if was == now { none } else { AllowanceChange { was, now } }
}

pub spec fn listed(content: WageTable, wage: Cents, dependants: Dependants) -> Cents? {
  content.row_for(wage)?.deductions.get(dependants)
}

// Whether every lookup that both tables answer gets the same deduction.
pub spec fn deduct_alike(before: WageTable, after: WageTable) -> Bool {
  every wage: Cents {
    every dependants: Dependants {
      if before.look_up(wage, dependants) is some(was)
          and after.look_up(wage, dependants) is some(now) {
        was.deduction == now.deduction
      }
    }
  }
}

// Whether all that a change says is true, of every wage in its range.
pub spec fn is_true(change: Change, before: WageTable, after: WageTable) -> Bool {
  adds_up = match (change.old_deduction, change.new_deduction) {
    (some(was), some(now)) => change.difference is some(difference) and was + difference == now
    else => change.difference is none
  }

  adds_up
    and change.from <= change.to
    and change.old_deduction != change.new_deduction
    and every wage: Cents {
      if change.from <= wage <= change.to {
        listed(before, wage, change.dependants) == change.old_deduction
          and listed(after, wage, change.dependants) == change.new_deduction
      }
    }
}

// They're in order, and couldn't be written as one change.
spec fn follows(earlier: Change, later: Change) -> Bool {
  if earlier.dependants != later.dependants { return earlier.dependants < later.dependants }
  earlier.to < later.from
    and (earlier.to + 1 < later.from
      or earlier.old_deduction != later.old_deduction
      or earlier.new_deduction != later.new_deduction)
}

pub fn between(before: WageTable, after: WageTable) -> List<Change> {
  claim every change in result { is_true(change, before, after) }
  claim every at in 1..result.size { follows(result[at - 1], result[at]) }
  claim every dependants: Dependants {
    every wage: Cents {
      if listed(before, wage, dependants) != listed(after, wage, dependants) {
        any change in result {
          change.dependants == dependants and change.from <= wage <= change.to
        }
      }
    }
  }

  columns = max(before.definition.formula.last_column(), after.definition.formula.last_column()) + 1
  var changes = List<Change>()
  for dependants in 0..columns {
    invariant every change in changes {
      change.dependants < dependants and is_true(change, before, after)
    }

    changes.append(in_column(before, after, dependants))
  }

  changes
}

fn in_column(before: WageTable, after: WageTable, dependants: Dependants) -> List<Change> {
  claim every change in result {
    change.dependants == dependants and is_true(change, before, after)
  }

  claim every at in 1..result.size { follows(result[at - 1], result[at]) }
  claim every wage: Cents {
    if listed(before, wage, dependants) != listed(after, wage, dependants) {
      any change in result { change.from <= wage <= change.to }
    }
  }

  var changes = List<Change>(), from = 0
  while from <= max_cents {
    invariant every change in changes {
      change.dependants == dependants and change.to < from and is_true(change, before, after)
    }

    (was, now) = (stretch_from(before, dependants, from), stretch_from(after, dependants, from))
    to = min(was.to, now.to)

    // Another column may end a row where this one's deduction stays the same.
    if changes.last() is some(last)
        and last.to + 1 == from
        and last.old_deduction == was.deduction
        and last.new_deduction == now.deduction {
      changes[changes.size - 1].to = to
    } else if was.deduction != now.deduction {
      changes.push(Change {
        dependants,
        from,
        to,
        old_deduction: was.deduction,
        new_deduction: now.deduction,
        difference: increase(was.deduction, now.deduction),
      })
    }

    from = to + 1
  }

  changes
}

fn increase(was: Cents?, now: Cents?) -> Int? { (try now) - (try was) }

data Stretch { to: Cents, deduction: Cents? }

// Returns what a column says of a wage, and a wage up to which it goes on saying so.
fn stretch_from(content: WageTable, dependants: Dependants, from: Cents) -> Stretch {
  claim from <= result.to
  claim every wage: Cents {
    if from <= wage <= result.to { listed(content, wage, dependants) == result.deduction }
  }

  if content.row_for(from) is some(row) {
    return Stretch { to: row.to, deduction: row.deductions.get(dependants) }
  }

  lowest = content.definition.wages.from
  Stretch { to: if from < lowest { lowest - 1 } else { max_cents }, deduction: none }
}
