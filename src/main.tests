// Tests of the whole server. The last four find its routes by themselves.
import json
import server/access_test { Customer }
import server/request_search
import server/scenarios { Reply, TestClient, anonymous }
import server/two_worlds
import ./samples { tax, with_dependants }
import ./scenes {
  copy_of, copy_table, first_admin, lookup_path, manager, new_draft, new_example, publish,
  release_for, session, specialist, with_server,
}

with scenarios

// This runs many times, with a crash, a power loss or a disk fault at each write and sync in turn.
test "whatever fails, a correction is saved with its notice, and a retry doesn't release it twice" {
  set_time_limit(5m)
  with_server(() => {
    meg = manager("meg")
    _ = publish(meg, tax(20), "2027-04-02")
    (id, retrying) = (new_draft(meg, tax(21)), meg.with_header("idempotency-key", "once"))
    reply = simulate(() => release_for(retrying, id, "2027-04-02"))

    is_released = anonymous().get("/tables/{id}").status() == 200
    if reply.end is :status(201) { expect is_released }
    expect anonymous().get("/corrections").int_at("items.size") == Int(is_released)
    expect meg.get("/drafts").int_at("items.size") == Int(not is_released)

    expect release_for(retrying, id, "2027-04-02").status() == 201
    expect anonymous().get("/tables").int_at("items.size") == 2
    expect anonymous().get("/corrections").int_at("items.size") == 1
  })
}

// A team has a corrected table, and a draft that would be blocked if its last example were
// approved.
fn set_up_team(name: Str) -> Customer {
  (boss, worker) = (manager("{name}-manager"), specialist("{name}-specialist"))
  id = new_draft(worker, tax(20))
  _ = boss.post("{new_example(worker, id, 0, 0)}/approve", "")
  _ = release_for(boss, id, "2027-03-02")
  _ = publish(boss, with_dependants(tax(21), 7_000, up_to: 2), "2027-04-02")
  copy_id = copy_of(worker, id)
  _ = worker.put("/drafts/{copy_id}", json.encode(tax(22)))
  example = json.object().put("wage", 50_000).put("deduction", 1).put("note", name).finish()
  _ = worker.post("/drafts/{copy_id}/examples", example)
  _ = worker.get(lookup_path("2027-04-02", 50_000))
  _ = worker.get(lookup_path("2027-04-02", 50_000, dependants: 1))

  passwords = json.object()
    .put("old_password", "{name}-spare password")
    .put("new_password", "another password")
  _ = specialist("{name}-spare").post("/password", passwords.finish())

  Customer {
    people: [first_admin(), boss, worker],
    refused: [
      (boss, "/staff/*"),
      (worker, "/staff/*"),
      (worker, "POST /drafts/:id/release"),
      (worker, "POST /drafts/:id/examples/:example_id/approve"),
    ],
  }
}

test "each route refuses those who may not use it" {
  set_time_limit(5m)
  access_test.run(with_server, set_up_team, [:shared("/*")])
}

test "no sequence of requests breaks a rule" (seed: request_search.Seed) {
  set_time_limit(5m)
  request_search.run(with_server, seed, set_up_team)
}

test "clients can't tell that a correction is being drafted" {
  two_worlds.run(with_server, worlds => {
    meg = manager("meg")
    id = publish(meg, tax(), "2027-04-02")
    _ = worlds.secretly(owner: meg, outsiders: [anonymous()], () => copy_table(meg, id))
  })
}

// Adds an example to a draft, approves it if there's a manager to, and returns the last reply.
fn add_example(id: Str, note: Str, wage: Int, approver: TestClient?) -> Reply {
  example = json.object().put("wage", wage).put("deduction", (wage - 20_000) / 5).put("note", note)
  added = session("sam").post("/drafts/{id}/examples", example.finish())
  client = approver else return added
  client.post("/drafts/{id}/examples/{added.text_at("id")}/approve", "")
}

test "clients can't tell what examples a released table has" {
  set_time_limit(5m)
  difference = each("presence", "note", "figures", "approval", "approver")
  two_worlds.run(with_server, worlds => {
    (sam, meg, mo) = (specialist("sam"), manager("meg"), manager("mo"))
    _ = publish(meg, tax(19), "2027-04-02")
    id = new_draft(sam, tax(20))
    _ = worlds.secretly_either(
      owner: sam,
      outsiders: [anonymous()],
      () => add_example(id, "Ann Lee's March pay", 50_000, meg),
      () => match difference {
        "presence" => sam.get("/drafts/{id}")
        "note" => add_example(id, "Bo's", 50_000, meg)
        "figures" => add_example(id, "Ann Lee's March pay", 60_000, meg)
        "approval" => add_example(id, "Ann Lee's March pay", 50_000, none)
        else => add_example(id, "Ann Lee's March pay", 50_000, mo)
      },
    )

    // The table is on each side of a notice, and staff can read its examples from a copy.
    expect release_for(meg, id, "2027-05-07").status() == 201
    _ = publish(meg, tax(21), "2027-06-04")
    expect copy_table(sam, id).status() == 201
    worlds.also_get([
      "/tables?limit=2",
      "/corrections?limit=1",
      lookup_path("2027-05-07", 50_000),
      lookup_path("2027-05-07", 100_001),
    ])
  })
}
