import json
import tasks
import server/scenarios { anonymous, kill, start, wait }
import /src/definition { Definition }
import /src/samples { family_tax, flat_tax, tax, with_dependants }
import /src/scenes {
  manager, new_draft, new_example, release_for, specialist, with_server, with_server_in,
}

with scenarios

test "a manager's release publishes the rows that were previewed, for good" {
  with_server(() => {
    (sam, meg) = (specialist("sam"), manager("meg"))
    id = new_draft(sam, tax())
    expect meg.post("{new_example(sam, id, 50_000, 6_000)}/approve", "").status() == 200
    rows = sam.get("/drafts/{id}/rows").json_at("rows")
    expect anonymous().get("/tables/{id}").status() == 404
    expect release_for(sam, id, "2027-03-05").status() == 403
    expect release_for(meg, id, "2027-03-05").status() == 201
    expect sam.put("/drafts/{id}", json.encode(tax(10))).status() == 404

    kill()
    start([])
    expect anonymous().get("/tables/{id}").json_at("rows") == rows
  })
}

test "a row with columns has a list of deductions, in a preview and once it's saved" {
  with_server(() => {
    meg = manager("meg")
    id = new_draft(meg, family_tax())
    preview = meg.get("/drafts/{id}/rows")
    expect preview.json_at("rows.3") == `{"from":39003,"to":49007,"deductions":[4801,3401,2001]}`
    expect release_for(meg, id, "2027-03-05").int_at("row_count") == 7

    kill()
    start([])
    shown = anonymous().get("/tables/{id}")
    expect shown.json_at("rows") == preview.json_at("rows")
    expect shown.json_at("formula.dependants") == `{"allowance":7000,"up_to":2}`
  })
}

test "an approved example blocks a release until the formula agrees with it" {
  with_server(() => {
    (sam, meg) = (specialist("sam"), manager("meg"))
    id = new_draft(sam, tax(20))
    _ = new_example(sam, id, 50_000, 1)  // This is never approved, so it never counts.
    _ = meg.post("{new_example(sam, id, 50_000, 6_000)}/approve", "")

    _ = sam.put("/drafts/{id}", json.encode(tax(20.0034)))  // It's now one cent out.
    refused = release_for(meg, id, "2027-03-05", revision: 2)
    expect refused.status() == 409 and refused.text_at("error") == "example_disagrees"

    _ = sam.put("/drafts/{id}", json.encode(tax(20)))
    expect release_for(meg, id, "2027-03-05", revision: 2).text_at("error") == "stale_revision"
    expect release_for(meg, id, "2027-03-05", revision: 3).status() == 201
  })
}

test "a payday has to be after today, where the bureau is" {
  with_server_in("Pacific/Auckland", () => {
    meg = manager("meg")
    id = new_draft(meg, tax())
    for payday in ["2027-02-28", "2027-03-01"] {
      expect release_for(meg, id, payday).text_at("error") == "payday_not_in_future"
    }

    expect release_for(meg, new_draft(meg, tax()), "2027-03-02").status() == 201
    wait(2h)  // It's past midnight in Auckland.
    expect release_for(meg, id, "2027-03-02").status() == 422
    expect release_for(meg, id, "9999-12-31").status() == 201
  })
}

test "a table of too many rows isn't released" {
  with_server(() => {
    meg = manager("meg")
    id = new_draft(meg, Definition { ..tax(), permitted_error: 0 })
    expect release_for(meg, id, "2027-03-05").text_at("error") == "too_many_rows"
  })
}

test "the row that deducts nothing counts toward the limit" {
  with_server(() => {
    meg = manager("meg")
    fits = new_draft(meg, flat_tax(100, 0, 29_998, permitted_error: 1))
    preview = meg.get("/drafts/{fits}/rows")
    expect preview.int_at("rows.size") == 10_000
    expect preview.json_at("rows.0") == `{"from":0,"to":1,"deduction":0}`
    expect preview.json_at("rows.1") == `{"from":2,"to":4,"deduction":3}`
    expect release_for(meg, fits, "2027-03-05").int_at("row_count") == 10_000

    over = new_draft(meg, flat_tax(100, 0, 29_999, permitted_error: 1))
    for refused in [meg.get("/drafts/{over}/rows"), release_for(meg, over, "2027-03-05")] {
      expect refused.status() == 422 and refused.text_at("error") == "too_many_rows"
    }
  })
}

test "the limit is on rows, however many columns they have" {
  with_server(() => {
    meg = manager("meg")
    replies = [29_998, 29_999].map(to => {
      definition = with_dependants(flat_tax(100, 0, to, permitted_error: 1), 0, up_to: 10)
      release_for(meg, new_draft(meg, definition), "2027-03-05")
    })

    expect replies[0].int_at("row_count") == 10_000
    expect replies[1].text_at("error") == "too_many_rows"
  })
}

test "when a release races with an approval, an edit or another release, only one succeeds" {
  rival = each("approval", "edit", "release")
  with_server(() => {
    (meg, mo) = (manager("meg"), manager("mo"))
    id = new_draft(meg, tax())
    wrong = new_example(meg, id, 50_000, 1)
    replies = simulate(only: [], () => tasks.map_index(2, at => match (at, rival) {
      (0, _) => release_for(meg, id, "2027-03-05")
      (_, "approval") => mo.post("{wrong}/approve", "")
      (_, "edit") => mo.put("/drafts/{id}", json.encode(tax(10)))
      else => release_for(mo, id, "2027-03-12")
    }))

    expect replies.count(reply => reply.status() is 200 | 201) == 1
    expect replies.count(reply => reply.status() is 404 | 409) == 1
  })
}
