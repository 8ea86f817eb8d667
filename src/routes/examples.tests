import tasks
import server/scenarios
import /src/samples { tax }
import /src/scenes {
  admin, hire, manager, new_draft, new_example, session, specialist, with_server,
}

with scenarios

test "examples are checked to the cent, against the formula as it is now" {
  with_server(() => {
    sam = specialist("sam")
    id = new_draft(sam, tax(20))
    for deduction in [6_000, 6_001] { _ = new_example(sam, id, 50_000, deduction) }
    draft = sam.get("/drafts/{id}")
    expect draft.json_at("examples.0.agrees") == "true"
    expect draft.json_at("examples.1.agrees") == "false"

    revised = sam.put("/drafts/{id}", json.encode(tax(21)))
    expect revised.json_at("examples.0.agrees") == "false"
    expect revised.int_at("examples.0.formula_gives") == 6_300
  })
}

test "only a manager approves an example, or removes one that's approved" {
  with_server(() => {
    (sam, meg) = (specialist("sam"), manager("meg"))
    id = new_draft(sam, tax())
    expect sam.delete(new_example(sam, id, 1, 1)).status() == 204

    example = new_example(sam, id, 50_000, 5_000)
    expect sam.post("{example}/approve", "").status() == 403
    expect meg.post("{example}/approve", "").json_at("approved_by") != "null"
    expect sam.delete(example).status() == 403
    expect sam.delete("/drafts/{id}").status() == 403
    expect meg.delete(example).status() == 204
    expect meg.post("{example}/approve", "").status() == 404
    expect sam.get("/drafts/{id}").int_at("examples.size") == 0
  })
}

test "an approval names its first manager, and a removal leaves the other examples" {
  with_server(() => {
    meg_id = hire(admin(), "meg", "manager").text_at("id")
    (meg, mo) = (session("meg"), manager("mo"))
    id = new_draft(meg, tax())
    paths = [1, 2, 3].map(wage => new_example(meg, id, wage, 0))
    for client in [meg, mo] {
      expect client.post("{paths[2]}/approve", "").text_at("approved_by") == meg_id
    }

    expect meg.delete(paths[1]).status() == 204
    left = meg.get("/drafts/{id}")
    expect left.int_at("examples.size") == 2
    expect left.int_at("examples.0.wage") == 1 and left.int_at("examples.1.wage") == 3
  })
}

test "examples that are added at the same time are all kept" {
  with_server(() => {
    staff = [specialist("sam"), specialist("tess"), manager("meg")]
    id = new_draft(staff[0], tax())
    _ = simulate(only: [], () => tasks.map_index(3, at => new_example(staff[at], id, at, 0)))
    expect staff[0].get("/drafts/{id}").int_at("examples.size") == 3
  })
}
