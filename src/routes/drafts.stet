// The routes with which staff draft a table.
import error
import json { Json }
import server/http { Created, Reply, Request, Response, SignedIn }
import server/verbs { Verbs }
import /src/access
import /src/definition { Definition, Name, Period }
import /src/draft { Draft }
import /src/state { database }
import /src/wage_table { row_limit }
import ./examples { ExampleView }
import ./paging { Listing, PageQuery }
import ./rows { RowView }

pub fn add_routes(edit router: http.Router<Text>) {
  router.read("GET /drafts", list)
  router.write("POST /drafts", create)
  router.read("GET /drafts/:id", show)
  router.write("PUT /drafts/:id", revise)
  router.write("DELETE /drafts/:id", delete)
  router.read("GET /drafts/:id/rows", preview)
  router.write("POST /tables/:id/drafts", copy_table)
}

data DraftSummary is Json { id: Text, revision: Int, name: Name, period: Period }

fn list(_: SignedIn<Text>, request: Request, query: PageQuery) -> Listing<DraftSummary> {
  database.read(request, state => {
    page = state.drafts.all().reversed().page(query.from, query.limit, (id, draft) => {
      Definition { name, period, .. } = draft.definition
      DraftSummary { id, revision: draft.revision, name, period }
    })

    paging.listing(page)
  })
}

data DraftView is Json {
  id: Text,
  revision: Int,
  copied_from: Text?,
  definition: Definition,
  examples: List<ExampleView>,
}

fn view(id: Str, draft: Draft) -> DraftView {
  DraftView {
    id,
    revision: draft.revision,
    copied_from: draft.copied_from,
    definition: draft.definition,
    examples: examples.views(draft.examples, draft.definition.formula),
  }
}

fn create(caller: SignedIn<Text>, request: Request, definition: Definition) -> Response {
  database.write(request, caller, (state, tx) => {
    (id, draft) = (tx.new_id(), Draft(definition))
    state.drafts.insert(id, draft)
    Created(view(id, draft)).respond()
  })
}

fn copy_table(caller: SignedIn<Text>, request: Request, id: Str) -> Response {
  database.write(request, caller, (state, tx) => {
    (draft_id, draft) = (tx.new_id(), Draft.copy_of(id, error.found(state.releases.get(id))))
    state.drafts.insert(draft_id, draft)
    Created(view(draft_id, draft)).respond()
  })
}

fn show(_: SignedIn<Text>, request: Request, id: Str) -> DraftView {
  database.read(request, state => view(id, error.found(state.drafts.get(id))))
}

fn revise(caller: SignedIn<Text>, request: Request, id: Str, definition: Definition) -> Response {
  database.write(request, caller, (state, _) => {
    var draft = error.found(state.drafts.get(id))
    draft.revise(definition)
    state.drafts.put(id, draft)
    http.json_of(200, view(id, draft))
  })
}

fn delete(caller: SignedIn<Text>, request: Request, id: Str) -> Response {
  database.write(request, caller, (state, tx) => {
    draft = error.found(state.drafts.get(id))
    access.check_may_remove_all(tx.role, draft.examples)
    state.drafts.remove(id)
    http.empty(204)
  })
}

data Preview is Json { revision: Int, rows: List<RowView> }

fn preview(_: SignedIn<Text>, request: Request, id: Str) -> Preview {
  database.read(request, state => {
    draft = error.found(state.drafts.get(id))
    built = wage_table.build(draft.definition, row_limit) else fail too_many_rows()
    Preview { revision: draft.revision, rows: built.rows.map(rows.view) }
  })
}

pub fn too_many_rows() -> error.Error {
  error.new(
    422,
    "This needs more than {row_limit} rows. Permit more error, or narrow the wages.",
    code: "too_many_rows",
  )
}
