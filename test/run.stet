// Takes the largest tables that the limits allow through the built server, and kills it partway.
import exec
import json { Json }
import settings
import unix
import web

data Login is Json { name: Text, password: Text }
data Session is Json { token: Text }
data Saved is Json { id: Text }
data Row is Json { from: Int, to: Int, deduction: Int }
data Table is Json { rows: List<Row>, corrections: List<Text> = [] }
data Change is Json { from: Int, to: Int }
data Notice is Json { changes: List<Change> }
data Answer is Json { table_id: Text, row: Row }

const admin = Login { name: "ada", password: "a long password" }
const highest_wage = 100_000_000_000

// This has 50 allowances and 50 rates, and comes to 10,000 rows.
fn largest_definition(allowance: Int) -> Text {
  allowances =
    List.filled(50, json.object().put("name", "n".repeat(200)).put("amount", allowance).finish())
  rates =
    List.filled_by(50, at => json.object().put("above", at * 100).put("percent", 51 + at).finish())
  `{"name":"tax","period":"yearly","wages":{"from":0,"to":HIGHEST},"permitted_error":5000300,`.replace(
    "HIGHEST",
    "{highest_wage}",
  )
    + `"formula":{"allowances":[`
    + allowances.join(",")
    + `],"rates":[`
    + rates.join(",")
    + `]}}`
}

data WideRow is Json { from: Int, to: Int, deductions: List<Int> }
data WideTable is Json { rows: List<WideRow>, corrections: List<Text> = [] }

data WideChange is Json {
  dependants: Int,
  from: Int,
  to: Int,
  old_deduction: Int,
  new_deduction: Int,
}

data WideNotice is Json { changes: List<WideChange> }
data WideAnswer is Json { reduced_wage: Int?, deduction: Int }

// This has 11 columns. Its rates fall, so each column in turn cuts a row shorter, which is slowest.
fn widest_definition(permitted_error: Int) -> Text {
  band = highest_wage / 50
  allowances = List.filled(50, `{"name":"personal","amount":1}`)
  rates = List.filled_by(50, at => {
    `{"above":ABOVE,"percent":PERCENT}`
      .replace("ABOVE", "{at * band}")
      .replace("PERCENT", "99.{99 - at}")
  })

  `{"name":"wide","period":"yearly","wages":`
    + json.object().put("from", 0).put("to", highest_wage).finish()
    + `,"permitted_error":`
    + "{permitted_error}"
    + `,"formula":{"dependants":`
    + json.object().put("allowance", band).put("up_to", 10).finish()
    + `,"allowances":[`
    + allowances.join(",")
    + `],"rates":[`
    + rates.join(",")
    + `]}}`
}

// Returns the table's id.
fn release_widest(api: web.Client, permitted_error: Int) -> Text {
  body = widest_definition(permitted_error)
  id = api.post("/drafts", :bytes("application/json", body)).parse_json<Saved>().id
  preview = api.get_json<WideTable>("/drafts/{id}/rows").rows
  release(api, id, 1)
  if api.get_json<WideTable>("/tables/{id}").rows != preview { panic("the preview was different") }
  id
}

fn listed(rows: [WideRow], wage: Int, dependants: Int) -> Int {
  rows[rows.partition_point(row => row.to < wage)].deductions[dependants]
}

// The two tables end their rows at different wages, so the notice has some 200,000 changes.
fn check_widest(api: web.Client, first: Str, second: Str) {
  (before, after) =
    (api.get_json<WideTable>("/tables/{first}"), api.get_json<WideTable>("/tables/{second}"))
  if before.rows.size != 10_000 { panic("the wide table has {before.rows.size} rows") }
  if api.get("/tables/{first}/print").text().lines().size != 10_010 {
    panic("the wide page is cut short")
  }

  var expected = List<WideChange>()
  starts = Set.of((before.rows + after.rows).map(row => row.from)).keys().sorted()
  for dependants in 0..=10 {
    for at, from in starts {
      to = (starts.get(at + 1) else (highest_wage + 1)) - 1
      (was, now) = (listed(before.rows, from, dependants), listed(after.rows, from, dependants))
      if was != now {
        expected.push(WideChange { dependants, from, to, old_deduction: was, new_deduction: now })
      }
    }
  }

  path: Url = "/corrections/{before.corrections[0]}"
  large = web.Request { max_body: 64 << 20 }
  if api.request(path, large).parse_json<WideNotice>().changes != expected {
    panic("the wide notice is wrong")
  }

  if api.request("{path}/print", large).text().lines().size != expected.size + 8 {
    panic("the wide notice is cut short")
  }

  question: Url =
    "/lookup?name=wide&period=yearly&payday=9999-12-31&wage={highest_wage}&dependants=10"
  if api.get_json<WideAnswer>(question).deduction != listed(after.rows, highest_wage, 10) {
    panic("the wide lookup is wrong")
  }

  for dependants in [11, 99] {
    past: Url = "/lookup?name=wide&period=yearly&payday=9999-12-31&wage={highest_wage}&dependants={dependants}"
    reduced_wage = max(highest_wage - (dependants - 10) * (highest_wage / 50), 0)
    deduction = listed(after.rows, reduced_wage, 10)
    if api.get_json<WideAnswer>(past) != WideAnswer { reduced_wage, deduction } {
      panic("the lookup past the last column is wrong")
    }
  }
}

fn add_approved_examples(api: web.Client, id: Str) {
  example = json.object().put("wage", 0).put("deduction", 0).put("note", "n".repeat(1_000)).finish()
  for _ in 0..200 {
    saved = api.post_json<Saved>("/drafts/{id}/examples", example)
    _ = api.post_json<Saved>("/drafts/{id}/examples/{saved.id}/approve", `{}`)
  }

  one_more = web.Request { method: "POST", body: :bytes("application/json", example) }
  if api.send("/drafts/{id}/examples", one_more).status() != 409 {
    panic("a draft took too many examples")
  }
}

fn release(api: web.Client, id: Str, revision: Int) {
  order = json.object()
    .put("revision", revision)
    .put("payday", "9999-12-31")
    .put("reason", "r".repeat(1_000))
  _ = api.post_json<Saved>("/drafts/{id}/release", order.finish())
}

// Starts the server, and waits until it says that it's ready.
fn start() -> exec.Child {
  program = settings.program("PROGRAM") else panic("PROGRAM isn't set")
  options = exec.Start {
    output: :pipe,
    error: :inherit,
    env: [
      exec.Variable { name: "ADMIN_NAME", value: admin.name },
      exec.Variable { name: "ADMIN_PASSWORD", value: admin.password },
    ],
    overrides: exec.any_environment(),
  }

  :started(server) = exec.start(program, options) else panic("the server didn't start")
  if Exec.stream(server, :output)?.next() is none { panic("the server didn't start") }
  server
}

fn main() {
  url = settings.url("URL") else panic("URL isn't set")
  var api = web.Client { site: web.site(url) }, server = start()
  token = api.post_json<Session>("/login", json.encode(admin)).token
  api.auth = web.bearer_from_secret(copy token, url)

  first =
    api.post("/drafts", :bytes("application/json", largest_definition(1))).parse_json<Saved>().id
  add_approved_examples(api, first)
  rows = api.get_json<Table>("/drafts/{first}/rows").rows
  if rows.size != 10_000 { panic("the table has {rows.size} rows") }
  release(api, first, 1)

  second = api.post_json<Saved>("/tables/{first}/drafts", `{}`).id
  edit_request = web.Request {
    method: "PUT",
    body: :bytes("application/json", largest_definition(2)),
  }

  _ = api.request("/drafts/{second}", edit_request)
  release(api, second, 2)
  (first_wide, second_wide) = (release_widest(api, 4_993_200), release_widest(api, 4_994_200))

  _ = exec.stop(server, :kill, 0s)
  server = start()

  saved = api.get_json<Table>("/tables/{first}")
  if saved.rows != rows { panic("the rows have changed") }
  if api.get("/tables/{first}/print").text().lines().size != 10_007 {
    panic("the page is cut short")
  }

  // The allowances grew by 50 cents, which moves each boundary between rows by that much. The
  // last row's end can't move, so the rest of that row gets a lower deduction.
  var expected = rows[1..].map(row => Change { from: row.from, to: row.from + 49 })
  expected.push(Change { from: rows[rows.size - 1].from + 50, to: highest_wage })
  changes = api.get_json<Notice>("/corrections/{saved.corrections[0]}").changes
  if changes != expected { panic("the notice is wrong") }

  if api.get("/corrections/{saved.corrections[0]}/print").text().lines().size != 10_006 {
    panic("the notice is cut short")
  }

  answer =
    api.get_json<Answer>("/lookup?name=tax&period=yearly&payday=9999-12-31&wage={highest_wage}")
  if answer.table_id != second or answer.row.to != highest_wage { panic("the lookup is wrong") }

  check_widest(api, first_wide, second_wide)

  // On Windows, :term is a kill.
  stopped = exec.stop(server, :term, 10s)
  if stopped is not :exited(0) and Process.system() is not :windows {
    panic("the server didn't stop cleanly")
  }
}
