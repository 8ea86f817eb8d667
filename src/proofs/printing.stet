part of printing

// A notice that lists no change only ends with `no_change` if that holds of every lookup.
proof fn ending_is_true(before: WageTable, after: WageTable, text: Str) {
  require changes.between(before, after).is_empty(), text.ends_with(ending(before, after))
  claim if text.ends_with(no_change) { changes.deduct_alike(before, after) }

  if changes.allowance_change(before, after) is none {
    same_figures_deduct_alike(before, after)
  } else {
    endings_differ(text)
  }
}

// With the same columns and the same allowance, the shortcut leads to the same figure.
proof fn same_figures_deduct_alike(before: WageTable, after: WageTable) {
  require changes.allowance_change(before, after) is none
  require every dependants: Dependants {
    every wage: Cents {
      changes.listed(before, wage, dependants) == changes.listed(after, wage, dependants)
    }
  }

  claim changes.deduct_alike(before, after)

  spec (was, now) = (before.definition, after.definition)
  prove changes.listed(after, was.wages.from, was.formula.last_column()) is not none
  prove changes.listed(before, now.wages.from, now.formula.last_column()) is not none
  prove was.formula.last_column() == now.formula.last_column()
}

// Just before " has changed.", one has "columns" and the other "deduction".
proof fn endings_differ(text: Str) {
  require text.ends_with(no_printed_change)
  claim not text.ends_with(no_change)

  prove text[text.size - 15] == no_printed_change[no_printed_change.size - 15]
}
