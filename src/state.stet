// The stored data, and the rules that every change to it follows.
import time { Date }
import server/saved_state { Tx }
import server/store
import ./access { Role }
import ./calendar
import ./definition { Series }
import ./draft { Draft }
import ./example { Example, Examples }
import ./notice { Notice }
import ./release { Release }

part rules, timeline, proofs/timeline

// A name, a period, a payday and an edition. The payday is a day number, since a proof can't tell
// which Dates are in a range of keys.
pub type TimelineKey = (Text, Text, Int, Int)

pub data ReleaseIndexes { timeline: store.Index<TimelineKey> }

pub ReleaseIndexes is store.Indexes<Text, Frozen<Release>> {
  fn add_keys(edit self, _id: Text, released: Frozen<Release>) {
    @timeline.add_unique(timeline_key(released))
  }
}

// A key is the old table's id and the new one's.
pub data NoticeIndexes { tables: store.Index<(Text, Text)> }

pub NoticeIndexes is store.Indexes<Text, Notice> {
  fn add_keys(edit self, _id: Text, notice: Notice) {
    @tables.add_unique((notice.old_table, notice.new_table))
  }
}

pub type State {
  pub drafts: store.Table<Text, Draft> = store.Table(),
  // These are Frozen so that a lookup or a list doesn't copy their rows.
  pub releases: store.Table<Text, Frozen<Release>, store.InMemory, ReleaseIndexes> = store.Table(),
  pub notices: store.Table<Text, Notice, store.InMemory, NoticeIndexes> = store.Table(),
}

pub State is store.Tables

pub const database = saved_state.Database<State>.new()

// This is for an id that came from the store.
pub fn State.release(self, id: Str) -> Frozen<Release> {
  @releases.get(id) else panic("a released table is never removed")
}

pub State is saved_state.Stored {
  keeps_members = true

  // Each rule's test is in rules.stet. `stet prove` shows that no route can break one that has a
  // `proved require`, and all of them are checked on every change.
  fn rules(before: State, after: State, edit tx: Tx) {
    // A new table won't compile until it's listed here.
    State { drafts: _, releases: _, notices: _ } = after

    kept_tables = tx.keeps_rule("a released table never changes", tables_stay(before, after))
    proved require kept_tables

    kept_drafts = tx.keeps_rule(
      "a release has its draft's definition and examples",
      tables_match_drafts(before, after),
    )
    proved require kept_drafts

    kept_exempt = tx.keeps_rule(
      "a new table takes nothing from a wage that owes nothing",
      tables_spare_exempt(before, after),
    )
    proved require kept_exempt

    kept_paydays = tx.keeps_rule(
      "a release is for a future payday",
      paydays_are_after(before, after, calendar.today(tx.now)),
    )
    proved require kept_paydays

    kept_releaser =
      tx.keeps_rule("only a manager releases a table", may_release(before, after, tx.role))
    proved require kept_releaser

    tx.guard_rule("a new table is in force on its payday", tables_take_effect(before, after))

    kept_editions = tx.keeps_rule(
      "a copy only replaces a later edition that the manager names",
      copies_are_deliberate(before, after),
    )
    proved require kept_editions

    kept_announced = tx.keeps_rule(
      "there's a notice whenever one table replaces another",
      tables_are_announced(before, after),
    )
    proved require kept_announced

    kept_warranted = tx.keeps_rule(
      "a notice is of one table replacing another",
      notices_are_warranted(before, after),
    )
    proved require kept_warranted

    kept_notices = tx.keeps_rule("a notice never changes", notices_stay(before, after))
    proved require kept_notices

    kept_approvals = tx.keeps_rule(
      "only a manager changes which examples are approved",
      may_change_approvals(before, after, tx.role),
    )
    proved require kept_approvals

    tx.guard_rule(
      "there are at most 10,000 drafts",
      drafts_are_within_limit(after),
      message: "There are too many drafts. Delete one first.",
    )
  }
}
