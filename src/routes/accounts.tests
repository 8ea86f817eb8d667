import server/scenarios { anonymous, start }
import /src/samples { tax }
import /src/scenes {
  admin, hire, manager, new_draft, new_example, publish, restart_with_admin, session, staff_path,
  specialist, with_server,
}

with scenarios

test "only the admin manages accounts" {
  with_server(() => {
    id = hire(admin(), "tess", "specialist").text_at("id")
    for (client, status) in [(anonymous(), 401), (specialist("sam"), 403), (manager("meg"), 403)] {
      expect hire(client, "eve", "specialist").status() == status
      expect client.get("/staff").status() == status
      expect client.delete("/staff/{id}").status() == status
    }

    expect hire(admin(), "eve", "admin").status() == 400
    staff = admin().get("/staff")
    expect staff.int_at("items.size") == 4 and staff.text_at("items.3.role") == "manager"
  })
}

test "a dismissed manager loses their session, and can't log in again" {
  with_server(() => {
    id = hire(admin(), "meg", "manager").text_at("id")
    meg = session("meg")
    expect admin().delete("/staff/{id}").status() == 204
    expect meg.post("/drafts", json.encode(tax())).status() == 401
    expect anonymous().post("/login", "name=meg&password=meg+password", :form).status() == 403
  })
}

test "a new admin can dismiss the one before, who can't come back" {
  with_server(() => {
    (ada, meg) = (admin(), manager("meg"))
    (table_id, draft_id) = (publish(ada, tax(), "2040-01-06"), new_draft(ada, tax()))
    approver = ada.post("{new_example(ada, draft_id, 0, 0)}/approve", "").text_at("approved_by")

    restart_with_admin("eve")
    eve = session("eve")
    staff = eve.get("/staff")
    expect [0, 1, 2].map(at => staff.text_at("items.{at}.role")) == ["admin", "manager", "admin"]
    (ada_path, eve_path) = (staff_path(eve, "ada"), staff_path(eve, "eve"))
    for refused in [ada.delete(eve_path), ada.delete(ada_path), eve.delete(eve_path)] {
      expect refused.status() == 403 and refused.text_at("error") == "outranked"
    }

    for path in [ada_path, eve_path] { expect meg.delete(path).status() == 403 }

    expect eve.delete(ada_path).status() == 204
    expect ada.get("/drafts").status() == 401
    expect anonymous().post("/login", "name=ada&password=ada+password", :form).status() == 403
    expect anonymous().get("/tables/{table_id}").status() == 200
    expect eve.get("/drafts/{draft_id}").text_at("examples.0.approved_by") == approver

    restart_with_admin("ada")
    expect anonymous().post("/login", "name=ada&password=ada+password", :form).status() == 403
    expect eve.get("/staff").text_at("items.2.role") == "admin"

    restart_with_admin("ivy")
    expect session("ivy").delete(eve_path).status() == 204
  })
}

test "a new ADMIN_PASSWORD doesn't change an existing admin's password" {
  with_server(() => {
    start(["ADMIN_NAME=ada", "ADMIN_PASSWORD=another password"])
    expect anonymous().post("/login", "name=ada&password=another+password", :form).status() == 401
    expect admin().get("/staff").status() == 200
  })
}

test "staff can replace the password that the admin gave them" {
  with_server(() => {
    change = `{"old_password":"sam password","new_password":"only sam knows"}`
    expect specialist("sam").post("/password", change).status() == 200
    expect anonymous().post("/login", "name=sam&password=sam+password", :form).status() == 401
    expect anonymous().post("/login", "name=sam&password=only+sam+knows", :form).status() == 200
  })
}
