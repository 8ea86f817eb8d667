// The routes with which staff draft a table.
import json { Json }
import server/http { Created, Reply, Request, Response, SignedIn }
import server/verbs { Verbs }
import /src/definition { Definition }
import /src/draft { Draft }
import /src/state { database }

pub fn add_routes(edit router: http.Router<Text>) { router.write("POST /drafts", create) }

data DraftView is Json { id: Text, definition: Definition }

fn create(caller: SignedIn<Text>, request: Request, definition: Definition) -> Response {
  database.write(request, caller, (state, tx) => {
    id = tx.new_id()
    state.drafts.insert(id, Draft { definition })
    Created(DraftView { id, definition }).respond()
  })
}
