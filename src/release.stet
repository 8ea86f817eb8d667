// A table that has been released to clients.
import json { Json }
import time { Date }
import server/store
import ./draft { Draft }
import ./example { Examples }
import ./notice { Reason }
import ./wage_table { Row, WageTable, row_limit }

pub type Release {
  pub readonly content: WageTable,
  examples: Examples,
  pub readonly payday: Date,  // the first that it applies to
  pub readonly edition: Int,  // counts the releases that share its name and period
  pub readonly released_on: Date,
  pub readonly released_by: Text,
  pub readonly replaces: Int? = none,  // the edition that the manager named, if any
}
  claim @released_on < @payday
  claim every _, worked in @examples {
    worked.approved_by is none
      or worked.deduction == @content.definition.formula.deduction(worked.wage, worked.dependants)
  }

pub Release is store.Row, Equal

// These are for staff alone, so package.stet lists the modules that may call this.
pub fn Release.worked_examples(self) -> read Examples { @examples }

// If several apply, a release is refused with the first.
pub type Refusal =
  | stale_revision
  | payday_not_in_future
  | example_disagrees
  | too_many_rows
  | stale_copy(in_force: Int?)

// What a manager asks for. The reason goes on the notice, if the table replaces another.
// `replaces` is the edition that they know to be in force on the payday.
pub data Order { revision: Int, payday: Date, reason: Reason = "", replaces: Int? = none }
pub Order is Json

// These are all editions of the series that a draft would join.
pub data Editions {
  next: Int,
  in_force: Int? = none,  // on the payday that the manager chose
  copied: Int? = none,    // none if the draft is no copy, or a copy from another series
}

pub fn from_draft(
  draft: Draft,
  order: Order,
  editions: Editions,
  today: Date,
  manager: Str,
) -> Release {
  claim if succeeds {
    result.content.definition == draft.definition
      and result.examples == draft.examples
      and order.revision == draft.revision
      and result.payday == order.payday
      and result.replaces == order.replaces
      and result.released_on == today
  }

  claim if succeeds { result.content.spares_exempt_wages() }

  // A release is only refused for a reason that's true.
  claim if fails Refusal.stale_revision { order.revision != draft.revision }
  claim if fails Refusal.payday_not_in_future { order.payday <= today }
  claim if fails Refusal.example_disagrees {
    any _, worked in draft.examples {
      worked.approved_by is not none
        and worked.deduction != draft.definition.formula.due(worked.wage, worked.dependants)
    }
  }

  claim if fails Refusal.too_many_rows {
    every rows: List<Row> {
      if wage_table.is_acceptable(draft.definition, rows) { rows.size > row_limit }
    }
  }

  claim if fails Refusal.stale_copy(in_force) {
    in_force == editions.in_force
      and order.replaces != in_force
      and (order.replaces is not none
        or (in_force is some(later) and editions.copied is some(earlier) and earlier < later))
  }

  if order.revision != draft.revision { fail Refusal.stale_revision }
  if order.payday <= today { fail Refusal.payday_not_in_future }
  for _, worked in draft.examples {
    if worked.blocks_release(draft.definition.formula) { fail Refusal.example_disagrees }
  }

  content = wage_table.build(draft.definition, row_limit) else fail Refusal.too_many_rows
  if is_stale_copy(order, editions) { fail Refusal.stale_copy(editions.in_force) }

  Release {
    content,
    examples: draft.examples,
    payday: order.payday,
    edition: editions.next,
    released_on: today,
    released_by: manager,
    replaces: order.replaces,
  }
}

// A copy lacks any correction that came after its table, so a manager has to mean to undo one.
fn is_stale_copy(order: Order, editions: Editions) -> Bool {
  if order.replaces is not none { return order.replaces != editions.in_force }
  editions.copied is some(copied) and editions.in_force is some(in_force) and in_force > copied
}
