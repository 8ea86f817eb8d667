// These tests break each rule in `State.rules` on purpose. The routes never do, so nothing else
// would notice if a rule were weakened.
import ./access { Role }
import ./samples { tax }

fn draft_with_example(approved_by: Text?) -> Draft {
  var draft = Draft(tax())
  draft.examples["example"] = Example { wage: 50_000, deduction: 6_000, approved_by }
  draft
}

fn is_allowed(role: Role, change: fn(edit State)) -> Bool {
  var before = State {}
  before.drafts.insert("proposed", draft_with_example(none))
  before.drafts.insert("approved", draft_with_example("meg"))

  var after = copy before, tx = saved_state.fake_tx("someone", Moment.epoch(), role.rank)
  change(edit after)
  saved_state.run_rules(before, after, edit tx)
  tx.broken_rule is none
}

fn needs_a_manager(change: fn(edit State)) -> Bool {
  is_allowed(:manager, change) and not is_allowed(:specialist, change)
}

test "only a manager changes which examples are approved" {
  expect needs_a_manager(state => state.drafts.put("proposed", draft_with_example("meg")))
  expect needs_a_manager(state => state.drafts.put("new", draft_with_example("meg")))
  expect needs_a_manager(state => state.drafts.put("approved", draft_with_example(none)))
  expect needs_a_manager(state => state.drafts.remove("approved"))
  expect is_allowed(:specialist, state => state.drafts.remove("proposed"))
}

fn fill_drafts(edit state: State, size: Int) {
  for number in state.drafts.size()..size { state.drafts.insert("{number}", Draft(tax())) }
}

test "there are at most 10,000 drafts" {
  expect is_allowed(:specialist, state => fill_drafts(edit state, 10_000))
  expect not is_allowed(:specialist, state => fill_drafts(edit state, 10_001))
}
