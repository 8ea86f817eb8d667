// The route with which a manager turns a draft into a published table.
import error
import server/http { Created, Reply, Request, Response }
import server/verbs { Verbs }
import /src/access { Manager }
import /src/calendar
import /src/release { Order, Refusal }
import /src/state { database }
import ./drafts
import ./tables

pub fn add_routes(edit router: http.Router<Text>) {
  router.write("POST /drafts/:id/release", release_draft)
}

// The table takes the draft's place, and its id.
fn release_draft(caller: Manager, request: Request, id: Str, order: Order) -> Response {
  database.write(request, caller, (state, tx) => {
    draft = error.found(state.drafts.get(id))
    edition = state.edition_count(draft.definition.series()) + 1
    released = release.from_draft(
      draft,
      order,
      edition,
      calendar.today(tx.now),
      tx.user_id,
    ) catch refusal {
      fail explain(refusal)
    }

    state.drafts.remove(id)
    state.releases.insert(id, released)
    Created(tables.summary(id, released)).respond()
  })
}

fn explain(refusal: Refusal) -> error.Error {
  match refusal {
    :stale_revision => error.conflict("That isn't the draft's latest revision.", code: "{refusal}")
    :payday_not_in_future => error.new(422, "The payday must be after today.", code: "{refusal}")
    :example_disagrees =>
      error.conflict("An approved example disagrees with the formula.", code: "{refusal}")
    :too_many_rows => drafts.too_many_rows()
  }
}
