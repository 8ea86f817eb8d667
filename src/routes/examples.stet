// The routes for a draft's worked examples. An example can't be edited, so an approval is always of
// the figures that the manager saw.
import error
import json { Json }
import server/http { Created, Reply, Request, Response, SignedIn }
import server/verbs { Verbs }
import /src/access { Manager }
import /src/example { Example, Examples, Note }
import /src/formula { Dependants, Formula }
import /src/money { Cents }
import /src/state { database }

// Each change to an example saves its whole draft again.
const max_examples = 200

pub fn add_routes(edit router: http.Router<Text>) {
  router.write("POST /drafts/:id/examples", add)
  router.write("POST /drafts/:id/examples/:example_id/approve", approve)
  router.write("DELETE /drafts/:id/examples/:example_id", remove)
}

pub data ExampleView {
  id: Text,
  wage: Cents,
  dependants: Dependants??,  // left out if there are none
  deduction: Cents,
  note: Text,
  approved_by: Text?,
  formula_gives: Cents,
  agrees: Bool,
}

pub ExampleView is Json { writes_null = true }

fn view(id: Str, example: Example, formula: Formula) -> ExampleView {
  Example { wage, dependants, deduction, note, approved_by } = example
  ExampleView {
    id,
    wage,
    dependants: if dependants > 0 { some(some(dependants)) } else { none },
    deduction,
    note,
    approved_by,
    formula_gives: formula.deduction(wage, dependants),
    agrees: example.agrees_with(formula),
  }
}

pub fn views(examples: Examples, formula: Formula) -> List<ExampleView> {
  examples.map((id, example) => view(id, example, formula))
}

data NewExample is Json {
  wage: Cents,
  dependants: Dependants = 0,
  deduction: Cents,
  note: Note = "",
}

fn add(caller: SignedIn<Text>, request: Request, id: Str, new: NewExample) -> Response {
  database.write(request, caller, (state, tx) => {
    var draft = error.found(state.drafts.get(id))
    if draft.examples.size >= max_examples {
      fail error.conflict("A draft can have {max_examples} examples.", code: "too_many_examples")
    }

    // The proof that this overwrites no approved example rests on the test below.
    example_id = tx.new_id()
    if draft.examples.has(example_id) { panic("a new id is never in use") }

    NewExample { wage, dependants, deduction, note } = new
    example = Example { wage, dependants, deduction, note }
    draft.examples[example_id] = example
    state.drafts.put(id, draft)
    Created(view(example_id, example, draft.definition.formula)).respond()
  })
}

// An example that disagrees can be approved, since it may be the formula that's wrong.
fn approve(caller: Manager, request: Request, id: Str, example_id: Str) -> Response {
  database.write(request, caller, (state, tx) => {
    var draft = error.found(state.drafts.get(id))
    var example = draft.examples.get(example_id) else fail error.not_found()
    if not example.is_approved() { example.approved_by = tx.user_id }
    draft.examples[example_id] = example
    state.drafts.put(id, draft)
    http.json_of(200, view(example_id, example, draft.definition.formula))
  })
}

fn remove(caller: SignedIn<Text>, request: Request, id: Str, example_id: Str) -> Response {
  database.write(request, caller, (state, tx) => {
    var draft = error.found(state.drafts.get(id))
    access.check_may_remove(tx.role, draft.examples.get(example_id) else fail error.not_found())
    draft.examples.retain((other_id, _) => other_id != example_id)
    state.drafts.put(id, draft)
    http.empty(204)
  })
}
