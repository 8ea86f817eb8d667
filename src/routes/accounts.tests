import tasks
import server/scenarios { TestClient, anonymous, checkpoint, kill, start }
import /src/samples { tax }
import /src/scenes {
  first_admin, hire, manager, new_draft, new_example, publish, release_for, restart_with_admin,
  session, specialist, staff_path, with_server,
}

with scenarios

test "only an admin manages accounts" {
  with_server(() => {
    id = hire(first_admin(), "tess", "specialist").text_at("id")
    for (client, status) in [(anonymous(), 401), (specialist("sam"), 403), (manager("meg"), 403)] {
      expect hire(client, "eve", "specialist").status() == status
      expect client.get("/staff").status() == status
      expect client.delete("/staff/{id}").status() == status
    }

    expect hire(first_admin(), "eve", "admin").status() == 400
    staff = first_admin().get("/staff")
    expect staff.int_at("items.size") == 4 and staff.text_at("items.3.role") == "manager"
  })
}

test "a dismissed manager loses their session, and can't log in again" {
  with_server(() => {
    id = hire(first_admin(), "meg", "manager").text_at("id")
    meg = session("meg")
    expect first_admin().delete("/staff/{id}").status() == 204
    expect meg.post("/drafts", json.encode(tax())).status() == 401
    expect anonymous().post("/login", "name=meg&password=meg+password", :form).status() == 403
  })
}

test "logging out ends just that session, even after a restart" {
  with_server(() => {
    sessions = [specialist("sam"), session("sam")]
    expect sessions[0].post("/logout", "").status() == 204
    expect sessions.map(client => client.get("/drafts").status()) == [401, 200]

    kill()
    start([])
    expect sessions.map(client => client.get("/drafts").status()) == [401, 200]
  })
}

test "a new admin can dismiss the one before, who can't come back" {
  with_server(() => {
    (ada, meg) = (first_admin(), manager("meg"))
    (table_id, draft_id) = (publish(ada, tax(), "2040-01-06"), new_draft(ada, tax()))
    approver = ada.post("{new_example(ada, draft_id, 0, 0)}/approve", "").text_at("approved_by")

    restart_with_admin("eve")
    eve = session("eve")
    staff = eve.get("/staff")
    expect [0, 1, 2].map(at => staff.text_at("items.{at}.role")) == ["admin", "manager", "admin"]
    (ada_path, eve_path) = (staff_path(eve, "ada"), staff_path(eve, "eve"))
    for refused in [ada.delete(eve_path), ada.delete(ada_path), eve.delete(eve_path)] {
      expect refused.status() == 403 and refused.text_at("error") == "outranked"
    }

    for path in [ada_path, eve_path] { expect meg.delete(path).status() == 403 }

    expect eve.delete(ada_path).status() == 204
    expect ada.get("/drafts").status() == 401
    expect anonymous().post("/login", "name=ada&password=ada+password", :form).status() == 403
    expect anonymous().get("/tables/{table_id}").status() == 200
    expect eve.get("/drafts/{draft_id}").text_at("examples.0.approved_by") == approver

    restart_with_admin("ada")
    expect anonymous().post("/login", "name=ada&password=ada+password", :form).status() == 403
    expect eve.get("/staff").text_at("items.2.role") == "admin"

    restart_with_admin("ivy")
    expect session("ivy").delete(eve_path).status() == 204
  })
}

type Who = ada | eve | ivy | meg
type Event = restart_as(Who) | hire_manager(Who) | dismiss(Who, Who)
type Events = List<Event> where it.size <= 12

// The tests keep these in the order that people joined, and know nothing of ranks.
data Person { who: Who, is_admin: Bool, client: TestClient, is_dismissed: Bool = false }

fn try_dismissing(edit people: List<Person>, by: Int, whom: Int, path: Str) {
  is_allowed = people[by].is_admin and (whom < by or not people[whom].is_admin)
  status = if people[by].is_dismissed { 401 } else if is_allowed { 204 } else { 403 }
  expect people[by].client.delete(path).status() == status
  if status == 204 { people[whom].is_dismissed = true }
}

fn play(events: [Event]) {
  with_server(() => {
    var people: List<Person> = [Person { who: :ada, is_admin: true, client: first_admin() }]
    for event in events {
      // Nobody can dismiss the newest admin, so the bureau is never left without one.
      newest = copy (people.last_where(person => person.is_admin) else panic("ada is one")).client
      match event {
        :restart_as(who) => {
          restart_with_admin(who.name)
          if not people.any(person => person.who == who) {
            people.push(Person { who, is_admin: true, client: session(who.name) })
          }
        }
        :hire_manager(who) => if hire(newest, who.name, "manager").status() == 201 {
          people.push(Person { who, is_admin: false, client: session(who.name) })
        }
        :dismiss(actor, target) => {
          by = people.find_where(person => person.who == actor) else continue
          whom = people.find_where(person => person.who == target) else continue
          try_dismissing(edit people, by, whom, staff_path(newest, target.name))
        }
      }

      staff = newest.get("/staff")
      expect staff.int_at("items.size") == people.size
      for at, person in people {
        expect staff.text_at("items.{at}.role") == if person.is_admin { "admin" } else { "manager" }
        expect person.client.get("/drafts").status() == if person.is_dismissed { 401 } else { 200 }
      }
    }
  })
}

test "after any restarts, an admin can dismiss just the staff and the earlier admins" (
  events: Events,
) {
  set_time_limit(5m)
  play(events)
}

test "the same holds for each pair of three admins, whichever name the server was last given" {
  admins = [Who.ada, Who.eve, Who.ivy]
  (last, by, whom) = (each(admins), each(admins), each(admins))
  play([:restart_as(:eve), :restart_as(:ivy), :restart_as(last), :dismiss(by, whom)])
}

test "a later admin's replies have the same role as the first one's" {
  with_server(() => {
    restart_with_admin("eve")
    for name in ["ada", "eve"] {
      login = anonymous().post("/login", "name={name}&password={name}+password", :form)
      change =
        json.object().put("old_password", "{name} password").put("new_password", "a new password")
      expect login.int_at("role") == 2
      expect session(name).post("/password", change.finish()).int_at("role") == 2
    }
  })
}

test "an admin who's dismissed while releasing a table either releases it or changes nothing" {
  with_server(() => {
    ada = first_admin()
    id = new_draft(ada, tax())
    restart_with_admin("eve")
    eve = session("eve")
    path = staff_path(eve, "ada")
    replies = simulate(only: [], () => tasks.map_index(2, at => {
      if at == 0 { release_for(ada, id, "2040-01-06") } else { eve.delete(path) }
    }))

    expect replies[1].status() == 204 and ada.get("/drafts").status() == 401
    expect replies[0].status() is 201 | 401 | 403
    expect anonymous().get("/tables").int_at("items.size") == Int(replies[0].status() == 201)
  })
}

test "a restart only warns that there's no such admin if the name isn't a working admin's" {
  (name, warns) = each(("ada", true), ("meg", true), ("eve", false), ("EVE", false), ("ivy", false))
  with_server(() => {
    _ = manager("meg")
    for newcomer in ["eve", "ivy"] { restart_with_admin(newcomer) }
    ivy = session("ivy")
    expect ivy.delete(staff_path(ivy, "ada")).status() == 204

    since = checkpoint()
    restart_with_admin(name)
    expect since.was_logged("no working admin") == warns
  })
}

test "a new ADMIN_PASSWORD doesn't change an existing admin's password" {
  with_server(() => {
    start(["ADMIN_NAME=ada", "ADMIN_PASSWORD=another password"])
    expect anonymous().post("/login", "name=ada&password=another+password", :form).status() == 401
    expect first_admin().get("/staff").status() == 200
  })
}

test "staff can replace the password that an admin gave them" {
  with_server(() => {
    change = `{"old_password":"sam password","new_password":"only sam knows"}`
    expect specialist("sam").post("/password", change).status() == 200
    expect anonymous().post("/login", "name=sam&password=sam+password", :form).status() == 401
    expect anonymous().post("/login", "name=sam&password=only+sam+knows", :form).status() == 200
  })
}
