// The route with which a manager turns a draft into a published table.
import error
import server/http { Created, Reply, Request, Response }
import server/saved_state { Tx }
import server/verbs { Verbs }
import /src/access { Manager }
import /src/calendar
import /src/draft { Draft }
import /src/notice { Notice, Reason }
import /src/release { Editions, Order, Refusal, Release }
import /src/state { State, database }
import ./drafts
import ./tables

pub fn add_routes(edit router: http.Router<Text>) {
  // The slowest table with 11 columns takes most of the usual 250 ms to build.
  router.with(
    http.Options { cpu: 1s },
    group => group.write("POST /drafts/:id/release", release_draft),
  )
}

// The table takes the draft's place, and its id.
fn release_draft(caller: Manager, request: Request, id: Str, order: Order) -> Response {
  database.write(request, caller, (state, tx) => {
    draft = error.found(state.drafts.get(id))
    replaced = state.in_force(draft.definition.series(), order.payday)
    editions = editions_for(state, draft, replaced)
    today = calendar.today(tx.now)
    released = release.from_draft(draft, order, editions, today, tx.user_id) catch refusal {
      fail explain(refusal)
    }

    announce(edit state, edit tx, id, released, replaced, order.reason)
    state.drafts.remove(id)
    state.releases.insert(id, Frozen.of(released))
    Created(tables.summary(id, released)).respond()
  })
}

// `replaced` is the id of the table that's in force on the release's payday.
fn editions_for(state: State, draft: Draft, replaced: Text?) -> Editions {
  series = draft.definition.series()
  var editions = Editions { next: state.edition_count(series) + 1 }
  if replaced is some(id) { editions.in_force = state.release(id).edition }
  copied = state.release(draft.copied_from else return editions)
  if copied.content.definition.series() == series { editions.copied = copied.edition }
  editions
}

// Call this before the release is saved, while its neighbors are still as they were.
fn announce(
  edit state: State,
  edit tx: Tx,
  id: Str,
  released: Release,
  replaced: Text?,
  reason: Reason,
) {
  (series, issued_on) = (released.content.definition.series(), released.released_on)
  if replaced is some(old_table) {
    state.notices.insert(tx.new_id(), Notice { old_table, new_table: id, issued_on, reason })
  }

  // If that table was for the same payday, it will never be used, and clients come to this one
  // straight from the one before it.
  if state.in_force_before(series, released.payday) is some(old_table) and replaced != old_table {
    notice = Notice { old_table, new_table: id, issued_on, reason: new_table_corrected }
    state.notices.insert(tx.new_id(), notice)
  }

  // A table that's already released for a later payday now follows this one, so the changes that
  // clients were told to expect on that day are out of date.
  if state.next_in_force(series, released.payday) is some(new_table) {
    why = if replaced is none { old_table_added } else { old_table_corrected }
    notice = Notice { old_table: id, new_table, issued_on, reason: why }
    state.notices.insert(tx.new_id(), notice)
  }
}

const old_table_added: Reason = "A table has been added for earlier paydays."
const new_table_corrected: Reason = "Reissued, because this payday's table has been corrected."

const old_table_corrected: Reason =
  "Reissued, because the table before this payday has been corrected."

fn explain(refusal: Refusal) -> error.Error {
  match refusal {
    :stale_revision =>
      error.conflict("That isn't the draft's latest revision.", code: "stale_revision")
    :payday_not_in_future =>
      error.new(422, "The payday must be after today.", code: "payday_not_in_future")
    :example_disagrees =>
      error.conflict("An approved example disagrees with the formula.", code: "example_disagrees")
    :too_many_rows => drafts.too_many_rows()
    :stale_copy(none) =>
      error.conflict("No edition is in force on that payday.", code: "stale_copy")
    :stale_copy(some(edition)) => error.conflict(
      "On that payday, edition {edition} is in force. To replace it, name it in `replaces`.",
      code: "stale_copy",
    )
  }
}
