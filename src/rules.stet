// The test of each rule in `State.rules`, in that order. Some look like the code that they check,
// and are kept apart from it so that one slip can't change both.
part of state

fn tables_stay(before: State, after: State) -> Bool {
  after.releases.all_old_rows(before.releases, _ => false)
}

// A Release agrees with its own examples, so this stops one from leaving any behind.
fn tables_match_drafts(before: State, after: State) -> Bool {
  after.releases.all_changes(before.releases, (id, _, new_release) => {
    new_release is some(released)
      and before.drafts.get(id) is some(draft)
      and released.content.definition == draft.definition
      and released.worked_examples() == draft.examples
  })
}

fn tables_spare_exempt(before: State, after: State) -> Bool {
  after.releases.all_changes(before.releases, (_, _, new_release) => {
    released = new_release else return true
    released.content.spares_exempt_wages()
  })
}

fn paydays_are_after(before: State, after: State, today: Date) -> Bool {
  after.releases.all_new_values(
    before.releases,
    released => released.payday,
    payday => payday > today,
  )
}

fn may_release(before: State, after: State, rank: Int) -> Bool {
  is_manager(rank) or after.releases.all_changes(before.releases, (_, _, _) => false)
}

// This doesn't call `access.is_manager`, or a slip there would loosen the rules with the routes.
fn is_manager(rank: Int) -> Bool { rank >= Role.manager.rank }

// Otherwise a table's notice would send clients to a table that no lookup uses.
fn tables_take_effect(before: State, after: State) -> Bool {
  after.releases.all_changes(before.releases, (id, _, new_release) => {
    released = new_release else return true
    after.in_force(released.content.definition.series(), released.payday) == id
  })
}

fn copies_are_deliberate(before: State, after: State) -> Bool {
  after.releases.all_changes(before.releases, (id, _, new_release) => {
    released = new_release else return true
    names_what_it_replaces(before, id, released)
  })
}

// Whether the manager named the table in force, if that's later than the one that the draft copied.
fn names_what_it_replaces(before: State, id: Str, released: Release) -> Bool {
  series = released.content.definition.series()
  replaced_id = before.in_force(series, released.payday) else return true
  copied_id = before.drafts.get(id)?.copied_from else return true
  replaced = before.releases.get(replaced_id) else return false
  if released.replaces == replaced.edition { return true }
  before.releases.get(copied_id) is some(copied)
    and (copied.content.definition.series() != series or replaced.edition <= copied.edition)
}

// The release finds its neighbors by these same functions, so this rule and the next rest on the
// claims in timeline.stet, which say what each has to return.
fn tables_are_announced(before: State, after: State) -> Bool {
  after.releases.all_changes(before.releases, (id, _, new_release) => {
    released = new_release else return true
    (series, payday) = (released.content.definition.series(), released.payday)
    if before.in_force(series, payday) is some(replaced) and not after.has_notice(replaced, id) {
      return false
    }

    if before.in_force_before(series, payday) is some(outgoing)
        and not after.has_notice(outgoing, id) {
      return false
    }

    after.has_notice(id, before.next_in_force(series, payday) else return true)
  })
}

fn State.has_notice(self, old_table: Str, new_table: Str) -> Bool {
  @notices.count_by(it => it.tables, (old_table, new_table)) > 0
}

fn notices_are_warranted(before: State, after: State) -> Bool {
  after.notices.all_changes(before.notices, (_, _, new_notice) => {
    notice = new_notice else return true
    is_about_new_table(before, after, notice)
  })
}

// Whether it compares a table that's being released with one that it replaces, or the next one.
fn is_about_new_table(before: State, after: State, notice: Notice) -> Bool {
  is_first = not before.releases.has(notice.old_table)
  id = if is_first { notice.old_table } else { notice.new_table }
  if before.releases.has(id) { return false }
  released = after.releases.get(id) else return false
  (series, payday) = (released.content.definition.series(), released.payday)
  if is_first {
    before.next_in_force(series, payday) == notice.new_table
  } else {
    before.in_force(series, payday) == notice.old_table
      or before.in_force_before(series, payday) == notice.old_table
  }
}

fn notices_stay(before: State, after: State) -> Bool {
  after.notices.all_old_rows(before.notices, _ => false)
}

fn may_change_approvals(before: State, after: State, rank: Int) -> Bool {
  is_manager(rank) or after.drafts.all_changes(before.drafts, (_, old_draft, new_draft) => {
    keeps_approvals(before, old_draft, new_draft)
  })
}

// A new draft has no approvals, apart from those of the table that it's a copy of.
fn keeps_approvals(before: State, old_draft: Draft?, new_draft: Draft?) -> Bool {
  examples = new_draft?.examples else Map()
  if old_draft is some(draft) { return have_same_approvals(draft.examples, examples) }
  table_id = new_draft?.copied_from else return have_same_approvals(Map(), examples)
  before.releases.get(table_id) is some(released)
    and have_same_approvals(released.worked_examples(), examples)
}

fn have_same_approvals(first: Examples, second: Examples) -> Bool {
  has_approvals_of(first, second) and has_approvals_of(second, first)
}

fn has_approvals_of(examples: Examples, other: Examples) -> Bool {
  other.all((id, example) => example.approved_by is none or examples.get(id) == example)
}

const max_drafts = 10_000

fn drafts_are_within_limit(after: State) -> Bool { after.drafts.size() <= max_drafts }
