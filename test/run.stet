// Takes the largest tables that the limits allow through the built server, and kills it partway.
import exec
import json { Json }
import settings
import unix
import web

data Login is Json { name: Text, password: Text }
data Session is Json { token: Text }
data Saved is Json { id: Text }

// A table without columns has `deduction` in its rows, and no `dependants` in its changes.
data Row is Json { from: Int, to: Int, deduction: Int?, deductions: List<Int> = [] }
data Table is Json { rows: List<Row>, corrections: List<Text> = [] }
data Change is Json { dependants: Int?, from: Int, to: Int, old_deduction: Int, new_deduction: Int }
data Notice is Json { changes: List<Change> }
data Answer is Json { table_id: Text, reduced_wage: Int?, row: Row, deduction: Int }

const first_admin = Login { name: "ada", password: "a long password" }
const highest_wage = 100_000_000_000
const most_rows = 10_000
const longest_reason = "r".repeat(1_000)

// This has 50 allowances and 50 rates, and comes to 10,000 rows.
fn largest_definition(allowance: Int) -> Text {
  allowances =
    List.filled(50, json.object().put("name", "n".repeat(200)).put("amount", allowance).finish())
  rates =
    List.filled_by(50, at => json.object().put("above", at * 100).put("percent", 51 + at).finish())
  `{"name":"tax","period":"yearly","wages":{"from":0,"to":HIGHEST},"permitted_error":5000300,`.replace(
    "HIGHEST",
    "{highest_wage}",
  )
    + `"formula":{"allowances":[`
    + allowances.join(",")
    + `],"rates":[`
    + rates.join(",")
    + `]}}`
}

// This has 11 columns. Its rates fall, so each column in turn cuts a row shorter, which is slowest.
fn widest_definition(permitted_error: Int) -> Text {
  band = highest_wage / 50
  allowances = List.filled(50, `{"name":"personal","amount":1}`)
  rates = List.filled_by(50, at => {
    `{"above":ABOVE,"percent":PERCENT}`
      .replace("ABOVE", "{at * band}")
      .replace("PERCENT", "99.{99 - at}")
  })

  `{"name":"wide","period":"yearly","wages":`
    + json.object().put("from", 0).put("to", highest_wage).finish()
    + `,"permitted_error":`
    + "{permitted_error}"
    + `,"formula":{"dependants":`
    + json.object().put("allowance", band).put("up_to", 10).finish()
    + `,"allowances":[`
    + allowances.join(",")
    + `],"rates":[`
    + rates.join(",")
    + `]}}`
}

fn new_draft(api: web.Client, definition: Str) -> Text {
  api.post("/drafts", :bytes("application/json", definition)).parse_json<Saved>().id
}

// Returns the table's id.
fn release_widest(api: web.Client, permitted_error: Int) -> Text {
  id = new_draft(api, widest_definition(permitted_error))
  preview = api.get_json<Table>("/drafts/{id}/rows").rows
  release(api, id, 1)
  if api.get_json<Table>("/tables/{id}").rows != preview { panic("the preview was different") }
  id
}

// `dependants` is none for a table without columns.
fn listed(rows: [Row], wage: Int, dependants: Int?) -> Int {
  row = rows[rows.partition_point(earlier => earlier.to < wage)]
  if dependants is some(column) { return row.deductions[column] }
  row.deduction else panic("the row has no deduction")
}

fn changes_in_column(before: [Row], after: [Row], dependants: Int?) -> List<Change> {
  var changes = List<Change>()
  starts = Set.of((before + after).map(row => row.from)).keys().sorted()
  for at, from in starts {
    to = (starts.get(at + 1) else (highest_wage + 1)) - 1
    (was, now) = (listed(before, from, dependants), listed(after, from, dependants))
    if was != now {
      changes.push(Change { dependants, from, to, old_deduction: was, new_deduction: now })
    }
  }

  changes
}

// The first words of the lines at the top of a page.
const table_top: List<Text> = ["For paydays from", "From 9999-12-31", "Each deduction is within"]
const notice_top: List<Text> = ["Correction issued", "This replaces edition 1", longest_reason]
const shortcut_top: List<Text> = ["For each dependant over 10", "If the wage paid is over"]
const warning_top: List<Text> = ["If a deduction is more"]

const large_reply = web.Request { max_body: 64 << 20 }

// A page has its top lines, a blank one, the headings, and then a line for each row or change.
fn check_page(api: web.Client, path: Url, top: [Text], figure_count: Int) {
  page = api.request("{path}/print", large_reply).text()
  (above, below) = page.cut_text("\n\n")
  lines = above.lines()
  if lines.size != top.size { panic("{path} has {lines.size} lines at the top") }
  for at, line in lines {
    if not line.starts_with(top[at]) { panic("{path} has `{line}` at the top") }
  }

  if below?.lines().size != 1 + figure_count { panic("{path} is cut short") }
}

fn check_notice(api: web.Client, before: Table, top: [Text], expected: [Change]) {
  path: Url = "/corrections/{before.corrections[0]}"
  if api.request(path, large_reply).parse_json<Notice>().changes != expected {
    panic("{path} is wrong")
  }

  check_page(api, path, top, expected.size)
}

fn look_up_highest_wage(api: web.Client, name: Str, dependants: Int) -> Answer {
  api.get_json<Answer>(
    "/lookup?name={name}&period=yearly&payday=9999-12-31&wage={highest_wage}&dependants={dependants}"
  )
}

fn check_largest(api: web.Client, first: Str, second: Str, preview: [Row]) {
  (before, after) =
    (api.get_json<Table>("/tables/{first}"), api.get_json<Table>("/tables/{second}"))
  if before.rows != preview { panic("the rows have changed") }
  if before.rows.size != most_rows { panic("the table has {before.rows.size} rows") }
  check_page(api, "/tables/{first}", ["tax,"] + table_top + warning_top, most_rows)

  // The allowances grew by 50 cents, which moves each boundary between rows by that much. The
  // last row's end can't move, so the rest of that row gets a lower deduction.
  var moved = preview[1..].map(row => (row.from, row.from + 49))
  moved.push((preview[most_rows - 1].from + 50, highest_wage))
  changes = changes_in_column(before.rows, after.rows, none)
  if changes.map(change => (change.from, change.to)) != moved { panic("the wrong wages changed") }
  check_notice(api, before, notice_top + warning_top, changes)

  answer = look_up_highest_wage(api, "tax", 0)
  if answer.table_id != second or answer.row != after.rows.last() or answer.row.to != highest_wage {
    panic("the lookup is wrong")
  }
}

// The two tables end their rows at different wages, so the notice has some 200,000 changes.
fn check_widest(api: web.Client, first: Str, second: Str) {
  (before, after) =
    (api.get_json<Table>("/tables/{first}"), api.get_json<Table>("/tables/{second}"))
  if before.rows.size != most_rows { panic("the wide table has {before.rows.size} rows") }
  top = ["wide,"] + table_top + ["Use the column"] + shortcut_top + warning_top
  check_page(api, "/tables/{first}", top, most_rows)

  var changes = List<Change>()
  for dependants in 0..=10 {
    changes.append(changes_in_column(before.rows, after.rows, dependants))
  }

  check_notice(api, before, notice_top + shortcut_top + warning_top, changes)

  if look_up_highest_wage(api, "wide", 10).deduction != listed(after.rows, highest_wage, 10) {
    panic("the wide lookup is wrong")
  }

  for dependants in [11, 99] {
    answer = look_up_highest_wage(api, "wide", dependants)
    reduced_wage = max(highest_wage - (dependants - 10) * (highest_wage / 50), 0)
    deduction = listed(after.rows, reduced_wage, 10)
    if answer.reduced_wage != reduced_wage or answer.deduction != deduction {
      panic("the lookup past the last column is wrong")
    }
  }
}

fn add_approved_examples(api: web.Client, id: Str) {
  example = json.object().put("wage", 0).put("deduction", 0).put("note", "n".repeat(1_000)).finish()
  for _ in 0..200 {
    saved = api.post_json<Saved>("/drafts/{id}/examples", example)
    _ = api.post_json<Saved>("/drafts/{id}/examples/{saved.id}/approve", `{}`)
  }

  one_more = web.Request { method: "POST", body: :bytes("application/json", example) }
  if api.send("/drafts/{id}/examples", one_more).status() != 409 {
    panic("a draft took too many examples")
  }
}

fn release(api: web.Client, id: Str, revision: Int) {
  order = json.object()
    .put("revision", revision)
    .put("payday", "9999-12-31")
    .put("reason", longest_reason)
  _ = api.post_json<Saved>("/drafts/{id}/release", order.finish())
}

// Starts the server, and waits until it says that it's ready.
fn start() -> exec.Child {
  program = settings.program("PROGRAM") else panic("PROGRAM isn't set")
  options = exec.Start {
    output: :pipe,
    error: :inherit,
    env: [
      exec.Variable { name: "ADMIN_NAME", value: first_admin.name },
      exec.Variable { name: "ADMIN_PASSWORD", value: first_admin.password },
    ],
    overrides: exec.any_environment(),
  }

  :started(server) = exec.start(program, options) else panic("the server didn't start")
  if Exec.stream(server, :output)?.next() is none { panic("the server didn't start") }
  server
}

fn main() {
  url = settings.url("URL") else panic("URL isn't set")
  var api = web.Client { site: web.site(url) }, server = start()
  token = api.post_json<Session>("/login", json.encode(first_admin)).token
  api.auth = web.bearer_from_secret(copy token, url)

  first = new_draft(api, largest_definition(1))
  add_approved_examples(api, first)
  preview = api.get_json<Table>("/drafts/{first}/rows").rows
  release(api, first, 1)

  second = api.post_json<Saved>("/tables/{first}/drafts", `{}`).id
  edit_request = web.Request {
    method: "PUT",
    body: :bytes("application/json", largest_definition(2)),
  }

  _ = api.request("/drafts/{second}", edit_request)
  release(api, second, 2)
  (first_wide, second_wide) = (release_widest(api, 4_993_200), release_widest(api, 4_994_200))

  _ = exec.stop(server, :kill, 0s)
  server = start()

  check_largest(api, first, second, preview)
  check_widest(api, first_wide, second_wide)

  // On Windows, :term is a kill.
  stopped = exec.stop(server, :term, 10s)
  if stopped is not :exited(0) and Process.system() is not :windows {
    panic("the server didn't stop cleanly")
  }
}
