import json
import tasks
import server/scenarios { anonymous, kill, start, wait }
import /src/definition { Definition }
import /src/formula { Rate }
import /src/samples { family_tax, flat_tax, narrow_levy, tax, with_dependants }
import /src/scenes {
  ask, copy_of, is_stale, manager, new_draft, new_example, publish, release_for, replacements,
  specialist, with_server, with_server_in,
}

with scenarios

test "a manager's release publishes the rows that were previewed, for good" {
  with_server(() => {
    (sam, meg) = (specialist("sam"), manager("meg"))
    id = new_draft(sam, tax())
    expect meg.post("{new_example(sam, id, 50_000, 6_000)}/approve", "").status() == 200
    rows = sam.get("/drafts/{id}/rows").json_at("rows")
    expect anonymous().get("/tables/{id}").status() == 404
    expect release_for(sam, id, "2027-03-05").status() == 403
    expect release_for(meg, id, "2027-03-05").status() == 201
    expect sam.put("/drafts/{id}", json.encode(tax(10))).status() == 404

    kill()
    start([])
    expect anonymous().get("/tables/{id}").json_at("rows") == rows
  })
}

test "a row with columns has a list of deductions, in a preview and once it's saved" {
  with_server(() => {
    meg = manager("meg")
    id = new_draft(meg, family_tax())
    preview = meg.get("/drafts/{id}/rows")
    expect preview.json_at("rows.3") == `{"from":39003,"to":49007,"deductions":[4801,3401,2001]}`
    expect release_for(meg, id, "2027-03-05").int_at("row_count") == 7

    kill()
    start([])
    shown = anonymous().get("/tables/{id}")
    expect shown.json_at("rows") == preview.json_at("rows")
    expect shown.json_at("formula.dependants") == `{"allowance":7000,"up_to":2}`
  })
}

test "an approved example blocks a release until the formula agrees with it" {
  with_server(() => {
    (sam, meg) = (specialist("sam"), manager("meg"))
    id = new_draft(sam, tax(20))
    _ = new_example(sam, id, 50_000, 1)  // This is never approved, so it never counts.
    _ = meg.post("{new_example(sam, id, 50_000, 6_000)}/approve", "")

    _ = sam.put("/drafts/{id}", json.encode(tax(20.0034)))  // It's now one cent out.
    refused = release_for(meg, id, "2027-03-05", revision: 2)
    expect refused.status() == 409 and refused.text_at("error") == "example_disagrees"

    _ = sam.put("/drafts/{id}", json.encode(tax(20)))
    expect release_for(meg, id, "2027-03-05", revision: 2).text_at("error") == "stale_revision"
    expect release_for(meg, id, "2027-03-05", revision: 3).status() == 201
  })
}

test "a payday has to be after today, where the bureau is" {
  with_server_in("Pacific/Auckland", () => {
    meg = manager("meg")
    id = new_draft(meg, tax())
    for payday in ["2027-02-28", "2027-03-01"] {
      expect release_for(meg, id, payday).text_at("error") == "payday_not_in_future"
    }

    expect release_for(meg, new_draft(meg, tax()), "2027-03-02").status() == 201
    wait(2h)  // It's past midnight in Auckland.
    expect release_for(meg, id, "2027-03-02").status() == 422
    expect release_for(meg, id, "9999-12-31").status() == 201
  })
}

test "a table of too many rows isn't released" {
  with_server(() => {
    meg = manager("meg")
    id = new_draft(meg, Definition { ..tax(), permitted_error: 0 })
    expect release_for(meg, id, "2027-03-05").text_at("error") == "too_many_rows"
  })
}

test "the row that deducts nothing counts toward the limit" {
  with_server(() => {
    meg = manager("meg")
    fits = new_draft(meg, flat_tax(100, 0, 29_998, permitted_error: 1))
    preview = meg.get("/drafts/{fits}/rows")
    expect preview.int_at("rows.size") == 10_000
    expect preview.json_at("rows.0") == `{"from":0,"to":1,"deduction":0}`
    expect preview.json_at("rows.1") == `{"from":2,"to":4,"deduction":3}`
    expect release_for(meg, fits, "2027-03-05").int_at("row_count") == 10_000

    over = new_draft(meg, flat_tax(100, 0, 29_999, permitted_error: 1))
    for refused in [meg.get("/drafts/{over}/rows"), release_for(meg, over, "2027-03-05")] {
      expect refused.status() == 422 and refused.text_at("error") == "too_many_rows"
    }
  })
}

test "the limit is on rows, however many columns they have" {
  with_server(() => {
    meg = manager("meg")
    replies = [29_998, 29_999].map(to => {
      definition = with_dependants(flat_tax(100, 0, to, permitted_error: 1), 0, up_to: 10)
      release_for(meg, new_draft(meg, definition), "2027-03-05")
    })

    expect replies[0].int_at("row_count") == 10_000
    expect replies[1].text_at("error") == "too_many_rows"
  })
}

test "when a release races with an approval, an edit or another release, only one succeeds" {
  rival = each("approval", "edit", "release")
  with_server(() => {
    (meg, mo) = (manager("meg"), manager("mo"))
    id = new_draft(meg, tax())
    wrong = new_example(meg, id, 50_000, 1)
    replies = simulate(only: [], () => tasks.map_index(2, at => match (at, rival) {
      (0, _) => release_for(meg, id, "2027-03-05")
      (_, "approval") => mo.post("{wrong}/approve", "")
      (_, "edit") => mo.put("/drafts/{id}", json.encode(tax(10)))
      else => release_for(mo, id, "2027-03-12")
    }))

    expect replies.count(reply => reply.status() is 200 | 201) == 1
    expect replies.count(reply => reply.status() is 404 | 409) == 1
  })
}

fn levy() -> Definition { flat_tax(20, 0, 60_000, permitted_error: 1_000) }

test "an older copy only undoes a correction if the manager names its edition" {
  with_server(() => {
    meg = manager("meg")
    first = publish(meg, levy(), "2040-01-06")
    (fix, older) = (copy_of(meg, first), copy_of(meg, first))
    var corrected = levy()
    corrected.formula.rates = [Rate { above: 0, percent: 20 }, Rate { above: 30_000, percent: 40 }]
    _ = meg.put("/drafts/{fix}", json.encode(corrected))
    _ = meg.post("{new_example(meg, fix, 40_000, 10_000)}/approve", "")
    expect release_for(meg, fix, "2040-01-06", revision: 2).status() == 201

    for payday in ["2040-01-06", "2040-02-03"] {
      expect is_stale(release_for(meg, older, payday), 2)
    }

    expect is_stale(release_for(meg, older, "2040-01-06", replaces: 1), 2)
    expect release_for(meg, older, "2040-01-06", revision: 2).text_at("error") == "stale_revision"
    expect meg.get("/drafts/{older}").status() == 200
    expect replacements() == [(first, fix)]
    expect ask("2040-01-06", 40_000).int_at("deduction") == 10_005

    expect release_for(meg, older, "2040-01-06", replaces: 2).int_at("edition") == 3
    expect ask("2040-01-06", 40_000).int_at("deduction") == 8_004
  })
}

test "a copy is only stale on paydays when a later edition of its own table is in force" {
  with_server(() => {
    meg = manager("meg")
    first = publish(meg, levy(), "2040-01-06")
    copies = List.filled_by(4, _ => copy_of(meg, first))
    expect release_for(meg, copies[0], "2040-03-02").status() == 201
    expect release_for(meg, copies[1], "2040-02-03").status() == 201
    expect is_stale(release_for(meg, copies[2], "2040-04-06"), 2)
    expect release_for(meg, copies[2], "2040-04-06", replaces: 2).status() == 201

    _ = meg.put("/drafts/{copies[3]}", json.encode(Definition { ..levy(), name: "other" }))
    refused = release_for(meg, copies[3], "2040-04-06", revision: 2, replaces: 1)
    expect refused.status() == 409 and refused.text_at("error") == "stale_copy"
    expect release_for(meg, copies[3], "2040-04-06", revision: 2).status() == 201

    expect release_for(meg, new_draft(meg, levy()), "2040-04-06").int_at("edition") == 5
  })
}

test "a stale copy is told which edition is in force, or that none is" {
  with_server(() => {
    meg = manager("meg")
    table_id = publish(meg, narrow_levy(), "2040-02-03")
    (first, second) = (copy_of(meg, table_id), copy_of(meg, table_id))
    for id in [first, second] {
      expect meg.get("/drafts/{id}").text_at("copied_from") == table_id
    }

    unnamed = `{"revision":1,"payday":"2040-02-03","replaces":null}`
    expect meg.post("/drafts/{first}/release", unnamed).int_at("edition") == 2
    for (refused, message) in [
      (
        meg.post("/drafts/{second}/release", unnamed),
        "On that payday, edition 2 is in force. To replace it, name it in `replaces`.",
      ),
      (
        release_for(meg, second, "2040-01-06", replaces: 1),
        "No edition is in force on that payday.",
      ),
    ] {
      expect refused.status() == 409 and refused.text_at("error") == "stale_copy"
      expect refused.text_at("message") == message
    }

    expect release_for(meg, second, "2040-01-06").int_at("edition") == 3
  })
}

test "a table for a mistyped later payday comes into force, unless it's corrected too" {
  with_server(() => {
    meg = manager("meg")
    for payday in ["2040-10-01", "2040-01-10"] { _ = publish(meg, narrow_levy(), payday) }
    _ = publish(meg, narrow_levy(30), "2040-03-02")
    expect ask("2040-09-30", 40_000, name: "levy").int_at("deduction") == 12_015
    expect ask("2040-10-01", 40_000, name: "levy").int_at("deduction") == 8_010

    _ = publish(meg, narrow_levy(30), "2040-10-01")
    expect ask("2040-10-01", 40_000, name: "levy").int_at("deduction") == 12_015
  })
}

test "every other refusal comes before the one for a stale copy" {
  with_server(() => {
    meg = manager("meg")
    older = copy_of(meg, publish(meg, tax(), "2027-04-02"))
    _ = publish(meg, tax(), "2027-04-02")
    expect release_for(meg, older, "2027-03-01", replaces: 9).text_at("error")
      == "payday_not_in_future"

    _ = meg.put("/drafts/{older}", json.encode(Definition { ..tax(), permitted_error: 0 }))
    expect release_for(meg, older, "2027-04-02", revision: 2).text_at("error") == "too_many_rows"

    _ = meg.post("{new_example(meg, older, 50_000, 1)}/approve", "")
    expect release_for(meg, older, "2027-04-02", revision: 2).text_at("error")
      == "example_disagrees"
  })
}

test "of two copies that are released at once, the second is stale" {
  with_server(() => {
    managers = [manager("meg"), manager("mo")]
    first = publish(managers[0], tax(), "2027-04-02")
    ids = managers.map(client => copy_of(client, first))
    replies = simulate(
      only: [],
      () => tasks.map_index(2, at => release_for(managers[at], ids[at], "2027-04-02")),
    )

    expect replies.count(reply => reply.status() == 201) == 1
    expect replies.count(reply => is_stale(reply, 2)) == 1 and replacements().size == 1
  })
}
