// These tests break each rule in `State.rules` on purpose. The routes never do, so nothing else
// would notice if a rule were weakened.
import settings
import zone { Zone }
import ./access { Role }
import ./samples { date, released, tax }

with settings.Given = settings.give(Zone.new_utc())

fn draft_with_example(approved_by: Text?) -> Draft {
  var draft = Draft(tax())
  draft.examples["example"] = Example { wage: 50_000, deduction: 6_000, approved_by }
  draft
}

fn levy() -> definition.Definition { definition.Definition { ..tax(), name: "levy" } }

fn levy_draft(approved_by: Text?) -> Draft {
  var draft = draft_with_example(approved_by)
  draft.revise(levy())
  draft
}

fn add_notice(edit state: State, old_table: Str, new_table: Str) {
  notice = Notice { old_table, new_table, issued_on: date("2027-03-01"), reason: "" }
  state.notices.insert("{old_table} to {new_table}", notice)
}

// Returns the name of the first rule that the change breaks.
fn broken_rule(role: Role, change: fn(edit State)) -> Text? {
  broken_rule_after(_ => {}, role, change)
}

fn broken_rule_after(set_up: fn(edit State), role: Role, change: fn(edit State)) -> Text? {
  var before = State {}
  before.drafts.insert("proposed", draft_with_example(none))
  before.drafts.insert("approved", draft_with_example("meg"))
  before.drafts.insert("correction", Draft(levy()))

  // It keeps its draft here, so that an edit of it breaks just one rule.
  before.drafts.insert("released", levy_draft("meg"))
  before.releases.insert("released", released(levy_draft("meg"), edition: 1))
  add_notice(edit before, "older", "released")
  set_up(edit before)

  var after = copy before
  var tx = saved_state.fake_tx("someone", date("2027-03-01").start_of_day(), role.rank)
  change(edit after)
  saved_state.run_rules(before, after, edit tx)
  tx.broken_rule.map(broken => "{broken.text()}")
}

fn is_allowed(role: Role, change: fn(edit State)) -> Bool { broken_rule(role, change) is none }

fn needs_a_manager(change: fn(edit State)) -> Bool {
  is_allowed(:manager, change) and not is_allowed(:specialist, change)
}

test "only a manager changes which examples are approved" {
  expect needs_a_manager(state => state.drafts.put("proposed", draft_with_example("meg")))
  expect needs_a_manager(state => state.drafts.put("new", draft_with_example("meg")))
  expect needs_a_manager(state => state.drafts.put("approved", draft_with_example(none)))
  expect needs_a_manager(state => state.drafts.remove("approved"))
  expect is_allowed(:specialist, state => state.drafts.remove("proposed"))
}

test "a specialist can't edit an approved example, or put another name to it" {
  var draft = draft_with_example("meg")
  original = draft.examples["example"]
  draft.examples["example"] = each(
    Example { ..original, wage: 50_001 },
    Example { ..original, dependants: 1 },
    Example { ..original, deduction: 6_001 },
    Example { ..original, note: "edited" },
    Example { ..original, approved_by: "mo" },
  )
  expect needs_a_manager(state => state.drafts.put("approved", draft))
}

test "a specialist's copy of a table has just that table's approvals" {
  (bare, approved) = (released(levy_draft(none)), released(levy_draft("meg")))
  expect is_allowed(
    :specialist,
    state => state.drafts.put("new", Draft.copy_of("released", approved)),
  )
  expect needs_a_manager(state => state.drafts.put("new", Draft.copy_of("released", bare)))
  expect needs_a_manager(state => state.drafts.put("new", Draft.copy_of("missing", approved)))

  var padded = Draft.copy_of("released", approved)
  padded.examples["forged"] = Example { wage: 0, deduction: 0, approved_by: "meg" }
  expect needs_a_manager(state => state.drafts.put("new", padded))
}

test "only a manager releases a table" {
  expect needs_a_manager(
    state => state.releases.insert("approved", released(draft_with_example("meg")))
  )
}

test "a released table never changes" {
  expect not is_allowed(:admin, state => state.releases.remove("released"))
  expect broken_rule(:admin, state => state.releases.put("released", released(levy_draft("meg"))))
    == "a released table never changes"
}

test "a release has its draft's definition and examples" {
  var wider = draft_with_example("meg")
  wider.revise(definition.Definition { ..tax(), permitted_error: 2_000 })
  for draft in [Draft(tax()), wider] {
    expect not is_allowed(:manager, state => state.releases.insert("approved", released(draft)))
  }

  expect not is_allowed(:manager, state => state.releases.insert("new", released(Draft(tax()))))
}

test "a release is for a future payday" {
  late = released(draft_with_example("meg"), "2027-03-01")
  expect not is_allowed(:manager, state => state.releases.insert("approved", late))
}

test "there's a notice whenever one table replaces another" {
  (payday, old_table, new_table) = each(
    ("2027-03-31", "correction", "released"),
    ("2027-04-01", "released", "correction"),
    ("2027-04-02", "released", "correction"),
  )
  is_announced = each(false, true)
  expect is_announced == is_allowed(:manager, state => {
    state.releases.insert("correction", released(Draft(levy()), payday))
    if is_announced { add_notice(edit state, old_table, new_table) }
  })
}

test "a table that corrects a future one is compared with it, and with the one before" {
  (has_first, has_second) = (each(false, true), each(false, true))
  broken = broken_rule_after(
    state => state.releases.insert("mistaken", released(Draft(levy()), "2027-05-01")),
    :manager,
    state => {
      state.releases.insert("correction", released(Draft(levy()), "2027-05-01", edition: 3))
      if has_first { add_notice(edit state, "mistaken", "correction") }
      if has_second { add_notice(edit state, "released", "correction") }
    },
  )

  missing = "there's a notice whenever one table replaces another"
  expect broken == if has_first and has_second { none } else { some(missing) }
}

test "a table isn't compared with one that has already been replaced by then" {
  broken = broken_rule_after(
    state => state.releases.insert("newer", released(Draft(levy()), "2027-04-30")),
    :manager,
    state => {
      state.releases.insert("correction", released(Draft(levy()), "2027-05-01", edition: 3))
      for old_table in ["newer", "released"] { add_notice(edit state, old_table, "correction") }
    },
  )

  expect broken == "a notice is of one table replacing another"
}

test "a notice is of one table replacing another" {
  (old_table, new_table) = each(
    ("correction", "released"),
    ("released", "released"),
    ("correction", "correction"),
    ("approved", "correction"),
    ("missing", "correction"),
    ("released", "missing"),
  )
  broken = broken_rule(:manager, state => {
    state.releases.insert("approved", released(draft_with_example("meg")))
    state.releases.insert("correction", released(Draft(levy())))
    add_notice(edit state, "released", "correction")
    add_notice(edit state, old_table, new_table)
  })

  expect broken == "a notice is of one table replacing another"
}

test "a new table is in force on its payday" {
  broken = broken_rule(:manager, state => {
    state.releases.insert("correction", released(Draft(levy()), edition: 0))
    add_notice(edit state, "released", "correction")
  })

  expect broken == "a new table is in force on its payday"
}

test "a copy only replaces a later edition that the manager names" {
  replaces: Int? = each(none, some(1), some(2), some(3))
  older = Draft.copy_of("released", released(levy_draft("meg"), edition: 1))
  broken = broken_rule_after(
    state => {
      state.drafts.insert("older", older)
      state.releases.insert("newer", released(Draft(levy())))
    },
    :manager,
    state => {
      state.releases.insert("older", released(older, edition: 3, replaces: replaces))
      add_notice(edit state, "newer", "older")
    },
  )

  unnamed = "a copy only replaces a later edition that the manager names"
  expect broken == if replaces == 2 { none } else { some(unnamed) }
}

test "a notice never changes" {
  expect not is_allowed(:admin, state => state.notices.remove("older to released"))
}

fn fill_drafts(edit state: State, size: Int) {
  for number in state.drafts.size()..size { state.drafts.insert("{number}", Draft(tax())) }
}

test "there are at most 10,000 drafts" {
  expect is_allowed(:specialist, state => fill_drafts(edit state, 10_000))
  expect not is_allowed(:specialist, state => fill_drafts(edit state, 10_001))
}
