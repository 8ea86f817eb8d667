import tasks
import server/scenarios
import /src/samples { family_tax, income_tax, tax }
import /src/scenes {
  copy_of, first_admin, hire, manager, new_draft, new_example, release_for, session, specialist,
  with_server,
}

with scenarios

test "examples are checked to the cent, against the formula as it is now" {
  with_server(() => {
    sam = specialist("sam")
    id = new_draft(sam, tax(20))
    for deduction in [6_000, 6_001] { _ = new_example(sam, id, 50_000, deduction) }
    draft = sam.get("/drafts/{id}")
    expect draft.json_at("examples.0.agrees") == "true"
    expect draft.json_at("examples.1.agrees") == "false"

    revised = sam.put("/drafts/{id}", json.encode(tax(21)))
    expect revised.json_at("examples.0.agrees") == "false"
    expect revised.int_at("examples.0.formula_gives") == 6_300
  })
}

test "an example is checked with its dependants, even if the table has no column for them" {
  with_server(() => {
    meg = manager("meg")
    id = new_draft(meg, family_tax())
    for body in [
      `{"wage":45000,"deduction":5000}`,
      `{"wage":45000,"dependants":1,"deduction":3600}`,
      `{"wage":45000,"dependants":3,"deduction":800}`,
    ] {
      added = meg.post("/drafts/{id}/examples", body)
      expect added.json_at("agrees") == "true"
      expect meg.post("/drafts/{id}/examples/{added.text_at("id")}/approve", "").status() == 200
    }

    expect release_for(meg, id, "2027-04-02").status() == 201
    copy_id = copy_of(meg, id)
    plain = meg.put("/drafts/{copy_id}", json.encode(income_tax()))
    expect [0, 1, 2].map(at => plain.json_at("examples.{at}.agrees")) == ["true", "false", "false"]

    // Each of the two blocks the release, until it's removed.
    for (at, dependants) in [(1, 1), (2, 3)] {
      expect plain.int_at("examples.{at}.dependants") == dependants
      expect plain.int_at("examples.{at}.formula_gives") == 5_000
      expect release_for(meg, copy_id, "2027-04-09", 2).text_at("error") == "example_disagrees"
      _ = meg.delete("/drafts/{copy_id}/examples/{plain.text_at("examples.{at}.id")}")
    }

    expect release_for(meg, copy_id, "2027-04-09", 2).status() == 201
  })
}

test "an example has from 0 to 99 dependants, and shows the number unless it's 0" {
  with_server(() => {
    sam = specialist("sam")
    path = "/drafts/{new_draft(sam, family_tax())}/examples"
    body = `{"wage":45000,"deduction":0,"dependants":NUMBER}`
    unshown = sam.post(path, body.replace("NUMBER", "0"))
    expect unshown.status() == 201 and not unshown.contains("dependants")
    expect sam.post(path, body.replace("NUMBER", "99")).int_at("dependants") == 99
    for bad in ["-1", "100", "1.5", `"1"`, "null"] {
      expect sam.post(path, body.replace("NUMBER", bad)).status() == 400
    }
  })
}

test "only a manager approves an example, or removes one that's approved" {
  with_server(() => {
    (sam, meg) = (specialist("sam"), manager("meg"))
    id = new_draft(sam, tax())
    expect sam.delete(new_example(sam, id, 1, 1)).status() == 204

    example = new_example(sam, id, 50_000, 5_000)
    expect sam.post("{example}/approve", "").status() == 403
    expect meg.post("{example}/approve", "").json_at("approved_by") != "null"
    expect sam.delete(example).status() == 403
    expect sam.delete("/drafts/{id}").status() == 403
    expect meg.delete(example).status() == 204
    expect meg.post("{example}/approve", "").status() == 404
    expect sam.get("/drafts/{id}").int_at("examples.size") == 0
  })
}

test "an approval names its first manager, and a removal leaves the other examples" {
  with_server(() => {
    meg_id = hire(first_admin(), "meg", "manager").text_at("id")
    (meg, mo) = (session("meg"), manager("mo"))
    id = new_draft(meg, tax())
    paths = [1, 2, 3].map(wage => new_example(meg, id, wage, 0))
    for client in [meg, mo] {
      expect client.post("{paths[2]}/approve", "").text_at("approved_by") == meg_id
    }

    expect meg.delete(paths[1]).status() == 204
    left = meg.get("/drafts/{id}")
    expect left.int_at("examples.size") == 2
    expect left.int_at("examples.0.wage") == 1 and left.int_at("examples.1.wage") == 3
  })
}

test "examples that are added at the same time are all kept" {
  with_server(() => {
    staff = [specialist("sam"), specialist("tess"), manager("meg")]
    id = new_draft(staff[0], tax())
    _ = simulate(only: [], () => tasks.map_index(3, at => new_example(staff[at], id, at, 0)))
    expect staff[0].get("/drafts/{id}").int_at("examples.size") == 3
  })
}
