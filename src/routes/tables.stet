// The released tables, which anyone may read. Worked examples stay with the staff, since their
// notes may be about real people.
import error
import format
import json { Json }
import time { Date }
import server/http { Anyone, Request, Response }
import server/verbs { Verbs }
import /src/definition { Name, Period, Series }
import /src/formula { Formula }
import /src/money { Cents, WageRange }
import /src/printing
import /src/release { Release }
import /src/state { database }
import /src/wage_table { Row }
import ./paging { Listing, PageQuery }

pub fn add_routes(edit router: http.Router<Text>) {
  router.read("GET /tables", list)
  router.read("GET /tables/:id", show)
  router.read("GET /tables/:id/print", print)
  router.read("GET /lookup", look_up)
}

pub data TableSummary {
  id: Text,
  name: Name,
  period: Period,
  edition: Int,
  payday: Date,
  released_on: Date,
  wages: WageRange,
  permitted_error: Cents,
  row_count: Int,
}

pub TableSummary is Json

pub fn summary(id: Str, released: Release) -> TableSummary {
  definition = released.content.definition
  TableSummary {
    id,
    name: definition.name,
    period: definition.period,
    edition: released.edition,
    payday: released.payday,
    released_on: released.released_on,
    wages: definition.wages,
    permitted_error: definition.permitted_error,
    row_count: released.content.rows.size,
  }
}

fn list(_: Anyone, request: Request, query: PageQuery) -> Listing<TableSummary> {
  database.read(request, state => {
    paging.listing(state.releases.all_by(it => it.timeline).page(query.from, query.limit, summary))
  })
}

data TableView is Json {
  summary: format.Flat<TableSummary>,
  replaced_by: Text?,
  corrections: List<Text>,  // the ids of the notices in which another table replaces this one
  formula: Formula,
  rows: List<Row>,
}

fn show(_: Anyone, request: Request, id: Str) -> TableView {
  database.read(request, state => {
    released = error.found(state.releases.get(id))
    TableView {
      summary: format.Flat(summary(id, released)),
      replaced_by: state.replacement_for(id),
      corrections: state.notices.all_by(it => it.tables).under(id).keys(),
      formula: released.content.definition.formula,
      rows: released.content.rows,
    }
  })
}

fn print(_: Anyone, request: Request, id: Str) -> Response {
  page = database.read(request, state => {
    released = error.found(state.releases.get(id))
    printing.table_page(released, state.replacement_for(id).map(other => state.release(other)))
  })

  http.text(200, page)
}

data Question is http.Query { name: Name, period: Period, payday: Date, wage: Cents }
data Answer is Json { table_id: Text, row: Row, deduction: Cents }

fn look_up(_: Anyone, request: Request, question: Question) -> Answer {
  database.read(request, state => {
    series = Series { name: question.name, period: question.period }
    table_id = state.in_force(series, question.payday)
      else fail error.new(404, "No such table is in force on that payday.", code: "no_table")
    found = state.release(table_id).content.look_up(question.wage)
      else fail error.new(422, "That wage is outside the table's range.", code: "wage_out_of_range")
    Answer { table_id, row: found.row, deduction: found.deduction }
  })
}
