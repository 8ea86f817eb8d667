// Helpers for the tests that run the real server on a simulated network, disk and clock. A scene
// starts on 2027-03-01, just after 09:00 UTC.
import json
import server/scenarios { Reply, TestClient, anonymous, as_user, start }
import ./definition { Definition }
import ./main

pub fn with_server(scene: fn()) { with_server_in("UTC", scene) }

pub fn with_server_in(time_zone: Str, scene: fn()) {
  scenarios.run(
    main.main,
    settings: ["ADMIN_NAME=ada", "ADMIN_PASSWORD=ada password", "TIME_ZONE={time_zone}"],
    scene,
  )
}

pub fn session(name: Str) -> TestClient {
  as_user(name)
    .with_login(anonymous().post("/login", "name={name}&password={name}+password", :form))
}

pub fn first_admin() -> TestClient { session("ada") }

pub fn restart_with_admin(name: Str) {
  start(["ADMIN_NAME={name}", "ADMIN_PASSWORD={name} password"])
}

// Returns the path with which to disable someone.
pub fn staff_path(client: TestClient, name: Str) -> Text {
  staff = client.get("/staff")
  for at in 0..staff.int_at("items.size") {
    if staff.text_at("items.{at}.name") == name { return "/staff/{staff.text_at("items.{at}.id")}" }
  }

  panic("nobody has that name")
}

pub fn hire(client: TestClient, name: Str, role: Str) -> Reply {
  body = json.object().put("name", name).put("password", "{name} password").put("role", role)
  client.post("/staff", body.finish())
}

pub fn specialist(name: Str) -> TestClient {
  expect hire(first_admin(), name, "specialist").status() == 201
  session(name)
}

pub fn manager(name: Str) -> TestClient {
  expect hire(first_admin(), name, "manager").status() == 201
  session(name)
}

// Returns the draft's id.
pub fn new_draft(client: TestClient, definition: Definition) -> Text {
  client.post("/drafts", json.encode(definition)).text_at("id")
}

// Returns the example's path.
pub fn new_example(client: TestClient, id: Str, wage: Int, deduction: Int) -> Text {
  body = json.object().put("wage", wage).put("deduction", deduction).finish()
  "/drafts/{id}/examples/{client.post("/drafts/{id}/examples", body).text_at("id")}"
}

pub fn release_for(
  client: TestClient,
  id: Str,
  payday: Str,
  revision: Int = 1,
  reason: Str? = none,
  replaces: Int? = none,
) -> Reply {
  var body = json.object().put("revision", revision).put("payday", payday)
  if reason is some(text) { body = body.put("reason", text) }
  if replaces is some(edition) { body = body.put("replaces", edition) }
  client.post("/drafts/{id}/release", body.finish())
}

pub fn copy_table(client: TestClient, table_id: Str) -> Reply {
  client.post("/tables/{table_id}/drafts", "")
}

// Returns the draft's id.
pub fn copy_of(client: TestClient, table_id: Str) -> Text {
  copy_table(client, table_id).text_at("id")
}

// Whether a release was refused because that edition is in force.
pub fn is_stale(reply: Reply, edition: Int) -> Bool {
  reply.status() == 409
    and reply.text_at("error") == "stale_copy"
    and reply.text_at("message").lower_ascii().contains("edition {edition} ")
}

// Returns the table's id.
pub fn publish(client: TestClient, definition: Definition, payday: Str) -> Text {
  release_for(client, new_draft(client, definition), payday).text_at("id")
}

// The name and the period are those of `samples.tax`, unless they're given.
pub fn lookup_path(
  payday: Str,
  wage: Int,
  dependants: Int? = none,
  name: Str = "tax",
  period: Str = "weekly",
) -> Text {
  path = "/lookup?name={name}&period={period}&payday={payday}&wage={wage}"
  if dependants is some(count) { "{path}&dependants={count}" } else { path }
}

pub fn ask(
  payday: Str,
  wage: Int,
  dependants: Int? = none,
  name: Str = "tax",
  period: Str = "weekly",
) -> Reply {
  anonymous().get(lookup_path(payday, wage, dependants, name, period))
}

pub fn latest_notice_path() -> Text {
  "/corrections/{anonymous().get("/corrections").text_at("items.0.id")}"
}

// Each notice's old and new table, in the order that they were issued.
pub fn replacements() -> List<(Text, Text)> {
  notices = anonymous().get("/corrections")
  List
    .filled_by(notices.int_at("items.size"), at => {
      (notices.text_at("items.{at}.old_table.id"), notices.text_at("items.{at}.new_table.id"))
    })
    .reversed()
}
