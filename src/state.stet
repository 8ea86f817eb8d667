// The stored data, and the rules that every change to it follows.
import server/saved_state { Tx }
import server/store
import ./access
import ./draft { Draft }
import ./example { Example }

pub type State { pub drafts: store.Table<Text, Draft> = store.Table() }
pub State is store.Tables

pub const database = saved_state.Database<State>.new()

const max_drafts = 10_000

pub State is saved_state.Stored {
  keeps_members = true

  fn rules(before: State, after: State, edit tx: Tx) {
    State { drafts } = after  // A new table won't compile until it's listed here.

    approvals_are_kept = drafts.all_changes(before.drafts, (_, old_draft, new_draft) => {
      approvals(old_draft) == approvals(new_draft)
    })

    tx.guard_rule(
      "only a manager changes which examples are approved",
      access.is_manager(tx.role) or approvals_are_kept,
    )

    tx.guard_rule(
      "there are at most 10,000 drafts",
      drafts.size() <= max_drafts,
      message: "There are too many drafts. Delete one first.",
    )
  }
}

fn approvals(draft: Draft?) -> List<Example> {
  (draft else return []).examples.values().filter(example => example.is_approved())
}
