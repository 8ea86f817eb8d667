import server/scenarios { anonymous }
import /src/samples { tax }
import /src/scenes { admin, hire, manager, session, specialist, with_server }

with scenarios

test "only the admin manages accounts" {
  with_server(() => {
    id = hire(admin(), "tess", "specialist").text_at("id")
    for (client, status) in [(anonymous(), 401), (specialist("sam"), 403), (manager("meg"), 403)] {
      expect hire(client, "eve", "specialist").status() == status
      expect client.get("/staff").status() == status
      expect client.delete("/staff/{id}").status() == status
    }

    expect hire(admin(), "eve", "admin").status() == 400
    staff = admin().get("/staff")
    expect staff.int_at("items.size") == 4 and staff.text_at("items.3.role") == "manager"
  })
}

test "a dismissed manager loses their session, and can't log in again" {
  with_server(() => {
    id = hire(admin(), "meg", "manager").text_at("id")
    meg = session("meg")
    expect admin().delete("/staff/{id}").status() == 204
    expect meg.post("/drafts", json.encode(tax())).status() == 401
    expect anonymous().post("/login", "name=meg&password=meg+password", :form).status() == 403
  })
}

test "staff can replace the password that the admin gave them" {
  with_server(() => {
    change = `{"old_password":"sam password","new_password":"only sam knows"}`
    expect specialist("sam").post("/password", change).status() == 200
    expect anonymous().post("/login", "name=sam&password=sam+password", :form).status() == 401
    expect anonymous().post("/login", "name=sam&password=only+sam+knows", :form).status() == 200
  })
}
