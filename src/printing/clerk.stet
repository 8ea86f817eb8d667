// A model of a clerk who has only a table's page, and the proof that they deduct what a lookup
// gives. None of this runs, and it's kept apart from WageTable.look_up so that it can check it.
part of printing

// What a clerk deducts by following a table's page: its rows, its shortcut and its warning.
spec fn by_hand(content: WageTable, wage: Cents, dependants: Dependants) -> Cents? {
  figure = try if content.definition.formula.dependants is some(option)
      and dependants > option.up_to {
    taken_off = (dependants - option.up_to) * option.allowance
    changes.listed(content, if taken_off > wage { 0 } else { wage - taken_off }, option.up_to)
  } else {
    changes.listed(content, wage, dependants)
  }

  if could_take_too_much(content) and figure > wage { wage } else { figure }
}

// Whether the page has a line that sends this employee's clerk to us. That excuses the page from
// agreeing with a lookup, so this looks for the line in the printed text. A page that lost it would
// then have no excuse, and the proof below would fail.
spec fn is_told_to_ask(content: WageTable, wage: Cents, dependants: Dependants) -> Bool {
  content.definition.formula.dependants is some(option)
    and shortcut_lines(content).ends_with(limit_line(option, content.shortcut_limit()))
    and wage > content.shortcut_limit()
    and dependants > option.up_to
}

pub proof fn clerk_agrees_with_lookup(content: WageTable, wage: Cents, dependants: Dependants) {
  claim if content.look_up(wage, dependants) is some(found) {
    by_hand(content, wage, dependants) == found.deduction
  }

  // For any wage, even outside the table, a lookup answers whenever the clerk does.
  claim if content.spares_exempt_wages() and not is_told_to_ask(content, wage, dependants) {
    by_hand(content, wage, dependants) == content.look_up(wage, dependants)?.deduction
  }

  if content.spares_exempt_wages() and wage <= content.shortcut_limit() {
    wage_table.shortcut_suits_up_to_its_limit(content, wage, dependants)
  }
}
