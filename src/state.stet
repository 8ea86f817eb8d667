// The stored data, and the rules that every change to it follows.
import time { Date }
import server/saved_state { Tx }
import server/store
import ./access { Role }
import ./calendar
import ./definition { Series }
import ./draft { Draft }
import ./example { Example, Examples }
import ./notice { Notice }
import ./release { Release }

part timeline, proofs/timeline

// A name, a period, a payday and an edition. The payday is a day number, since a proof can't tell
// which Dates are in a range of keys.
pub type TimelineKey = (Text, Text, Int, Int)

pub data ReleaseIndexes { timeline: store.Index<TimelineKey> }

pub ReleaseIndexes is store.Indexes<Text, Frozen<Release>> {
  fn add_keys(edit self, _id: Text, released: Frozen<Release>) {
    @timeline.add_unique(timeline_key(released))
  }
}

// A key is the old table's id and the new one's.
pub data NoticeIndexes { tables: store.Index<(Text, Text)> }

pub NoticeIndexes is store.Indexes<Text, Notice> {
  fn add_keys(edit self, _id: Text, notice: Notice) {
    @tables.add_unique((notice.old_table, notice.new_table))
  }
}

pub type State {
  pub drafts: store.Table<Text, Draft> = store.Table(),
  // These are Frozen so that a lookup or a list doesn't copy their rows.
  pub releases: store.Table<Text, Frozen<Release>, store.InMemory, ReleaseIndexes> = store.Table(),
  pub notices: store.Table<Text, Notice, store.InMemory, NoticeIndexes> = store.Table(),
}

pub State is store.Tables

pub const database = saved_state.Database<State>.new()

// This is for an id that came from the store.
pub fn State.release(self, id: Str) -> Frozen<Release> {
  @releases.get(id) else panic("a released table is never removed")
}

fn State.has_notice(self, old_table: Str, new_table: Str) -> Bool {
  @notices.count_by(it => it.tables, (old_table, new_table)) > 0
}

const max_drafts = 10_000

pub State is saved_state.Stored {
  keeps_members = true

  fn rules(before: State, after: State, edit tx: Tx) {
    // A new table won't compile until it's listed here.
    State { drafts, releases, notices } = after

    stays_released = releases.all_old_rows(before.releases, _ => false)
    kept_stays_released = tx.keeps_rule("a released table never changes", stays_released)
    proved require kept_stays_released

    // A Release agrees with its own examples, so this stops one from leaving any behind.
    matches_draft = releases.all_changes(before.releases, (id, _, new_release) => {
      new_release is some(released)
        and before.drafts.get(id) is some(draft)
        and released.content.definition == draft.definition
        and released.worked_examples() == draft.examples
    })

    kept_matches_draft =
      tx.keeps_rule("a release has its draft's definition and examples", matches_draft)
    proved require kept_matches_draft

    spares_exempt = releases.all_changes(before.releases, (_, _, new_release) => {
      released = new_release else return true
      released.content.spares_exempt_wages()
    })

    kept_spares_exempt =
      tx.keeps_rule("a new table takes nothing from a wage that owes nothing", spares_exempt)
    proved require kept_spares_exempt

    today = calendar.today(tx.now)
    is_in_future = releases.all_new_values(
      before.releases,
      released => released.payday,
      payday => payday > today,
    )
    kept_is_in_future = tx.keeps_rule("a release is for a future payday", is_in_future)
    proved require kept_is_in_future

    // This doesn't call `access.is_manager`, or a slip there would loosen the rules with the
    // routes.
    is_manager = tx.role >= Role.manager.rank
    is_by_manager = is_manager or releases.all_changes(before.releases, (_, _, _) => false)
    kept_is_by_manager = tx.keeps_rule("only a manager releases a table", is_by_manager)
    proved require kept_is_by_manager

    // Otherwise its notice would send clients to a table that no lookup uses.
    takes_effect = releases.all_changes(before.releases, (id, _, new_release) => {
      released = new_release else return true
      after.in_force(released.content.definition.series(), released.payday) == id
    })

    tx.guard_rule("a new table is in force on its payday", takes_effect)

    is_deliberate = releases.all_changes(before.releases, (id, _, new_release) => {
      released = new_release else return true
      names_what_it_replaces(before, id, released)
    })

    kept_is_deliberate =
      tx.keeps_rule("a copy only replaces a later edition that the manager names", is_deliberate)
    proved require kept_is_deliberate

    // The release finds its neighbors by these same functions, so these two rules rest on the
    // claims in timeline.stet, which say what each has to return.
    is_announced = releases.all_changes(before.releases, (id, _, new_release) => {
      released = new_release else return true
      (series, payday) = (released.content.definition.series(), released.payday)
      if before.in_force(series, payday) is some(replaced) and not after.has_notice(replaced, id) {
        return false
      }

      if before.in_force_before(series, payday) is some(outgoing)
          and not after.has_notice(outgoing, id) {
        return false
      }

      after.has_notice(id, before.next_in_force(series, payday) else return true)
    })

    kept_is_announced =
      tx.keeps_rule("there's a notice whenever one table replaces another", is_announced)
    proved require kept_is_announced

    is_warranted = notices.all_changes(before.notices, (_, _, new_notice) => {
      notice = new_notice else return true
      is_about_new_table(before, after, notice)
    })

    kept_is_warranted = tx.keeps_rule("a notice is of one table replacing another", is_warranted)
    proved require kept_is_warranted

    stays_issued = notices.all_old_rows(before.notices, _ => false)
    kept_stays_issued = tx.keeps_rule("a notice never changes", stays_issued)
    proved require kept_stays_issued

    approvals_are_kept = drafts.all_changes(before.drafts, (_, old_draft, new_draft) => {
      keeps_approvals(before, old_draft, new_draft)
    })

    kept_approvals = tx.keeps_rule(
      "only a manager changes which examples are approved",
      is_manager or approvals_are_kept,
    )
    proved require kept_approvals

    tx.guard_rule(
      "there are at most 10,000 drafts",
      drafts.size() <= max_drafts,
      message: "There are too many drafts. Delete one first.",
    )
  }
}

// Whether the manager named the table in force, if that's later than the one that the draft copied.
fn names_what_it_replaces(before: State, id: Str, released: Release) -> Bool {
  series = released.content.definition.series()
  replaced_id = before.in_force(series, released.payday) else return true
  copied_id = before.drafts.get(id)?.copied_from else return true
  replaced = before.releases.get(replaced_id) else return false
  if released.replaces == replaced.edition { return true }
  before.releases.get(copied_id) is some(copied)
    and (copied.content.definition.series() != series or replaced.edition <= copied.edition)
}

// Whether it compares a table that's being released with one that it replaces, or the next one.
fn is_about_new_table(before: State, after: State, notice: Notice) -> Bool {
  is_first = not before.releases.has(notice.old_table)
  id = if is_first { notice.old_table } else { notice.new_table }
  if before.releases.has(id) { return false }
  released = after.releases.get(id) else return false
  (series, payday) = (released.content.definition.series(), released.payday)
  if is_first {
    before.next_in_force(series, payday) == notice.new_table
  } else {
    before.in_force(series, payday) == notice.old_table
      or before.in_force_before(series, payday) == notice.old_table
  }
}

// A new draft has no approvals, apart from those of the table that it's a copy of.
fn keeps_approvals(before: State, old_draft: Draft?, new_draft: Draft?) -> Bool {
  examples = new_draft?.examples else Map()
  if old_draft is some(draft) { return have_same_approvals(draft.examples, examples) }
  table_id = new_draft?.copied_from else return have_same_approvals(Map(), examples)
  before.releases.get(table_id) is some(released)
    and have_same_approvals(released.worked_examples(), examples)
}

fn have_same_approvals(first: Examples, second: Examples) -> Bool {
  has_approvals_of(first, second) and has_approvals_of(second, first)
}

fn has_approvals_of(examples: Examples, other: Examples) -> Bool {
  other.all((id, example) => example.approved_by is none or examples.get(id) == example)
}
