// Tests of the whole server. The last three find its routes by themselves.
import json
import server/access_test { Customer }
import server/request_search
import server/scenarios { anonymous }
import server/two_worlds
import ./samples { tax }
import ./scenes {
  admin, manager, new_draft, new_example, publish, release_for, specialist, with_server,
}

with scenarios

// This runs many times, with a crash, a power loss or a disk fault at each write and sync in turn.
test "whatever fails, a correction is saved with its notice, and a retry doesn't release it twice" {
  set_time_limit(5m)
  with_server(() => {
    meg = manager("meg")
    _ = publish(meg, tax(20), "2027-04-02")
    (id, retrying) = (new_draft(meg, tax(21)), meg.with_header("idempotency-key", "once"))
    reply = simulate(() => release_for(retrying, id, "2027-04-02"))

    is_released = anonymous().get("/tables/{id}").status() == 200
    if reply.end is :status(201) { expect is_released }
    expect anonymous().get("/corrections").int_at("items.size") == Int(is_released)
    expect meg.get("/drafts").int_at("items.size") == Int(not is_released)

    expect release_for(retrying, id, "2027-04-02").status() == 201
    expect anonymous().get("/tables").int_at("items.size") == 2
    expect anonymous().get("/corrections").int_at("items.size") == 1
  })
}

// A team has a corrected table, and a draft that would be blocked if its last example were
// approved.
fn set_up_team(name: Str) -> Customer {
  (boss, worker) = (manager("{name}-manager"), specialist("{name}-specialist"))
  id = new_draft(worker, tax(20))
  _ = boss.post("{new_example(worker, id, 0, 0)}/approve", "")
  _ = release_for(boss, id, "2027-03-02")
  _ = publish(boss, tax(21), "2027-04-02")
  copy_id = worker.post("/tables/{id}/drafts", "").text_at("id")
  _ = worker.put("/drafts/{copy_id}", json.encode(tax(22)))
  example = json.object().put("wage", 50_000).put("deduction", 1).put("note", name).finish()
  _ = worker.post("/drafts/{copy_id}/examples", example)
  _ = worker.get("/lookup?name=tax&period=weekly&payday=2027-04-02&wage=50000")

  passwords = json.object()
    .put("old_password", "{name}-spare password")
    .put("new_password", "another password")
  _ = specialist("{name}-spare").post("/password", passwords.finish())

  Customer {
    people: [admin(), boss, worker],
    refused: [
      (boss, "/staff/*"),
      (worker, "/staff/*"),
      (worker, "POST /drafts/:id/release"),
      (worker, "POST /drafts/:id/examples/:example_id/approve"),
    ],
  }
}

test "each route refuses those who may not use it" {
  set_time_limit(5m)
  access_test.run(with_server, set_up_team, [:shared("/*")])
}

test "no sequence of requests breaks a rule" (seed: request_search.Seed) {
  set_time_limit(5m)
  request_search.run(with_server, seed, set_up_team)
}

test "clients can't tell that a correction is being drafted" {
  two_worlds.run(with_server, worlds => {
    meg = manager("meg")
    id = publish(meg, tax(), "2027-04-02")
    _ = worlds.secretly(
      owner: meg,
      outsiders: [anonymous()],
      () => meg.post("/tables/{id}/drafts", ""),
    )
  })
}
