// The released tables, which anyone may read. Worked examples stay with the staff, since their
// notes may be about real people.
import error
import format
import json { Json }
import time { Date }
import server/http { Anyone, Request }
import server/verbs { Verbs }
import /src/definition { Name, Period }
import /src/formula { Formula }
import /src/money { Cents, WageRange }
import /src/release { Release }
import /src/state { database }
import /src/wage_table { Row }

pub fn add_routes(edit router: http.Router<Text>) { router.read("GET /tables/:id", show) }

pub data TableSummary {
  id: Text,
  name: Name,
  period: Period,
  edition: Int,
  payday: Date,
  released_on: Date,
  wages: WageRange,
  permitted_error: Cents,
  row_count: Int,
}

pub TableSummary is Json

pub fn summary(id: Str, released: Release) -> TableSummary {
  definition = released.content.definition
  TableSummary {
    id,
    name: definition.name,
    period: definition.period,
    edition: released.edition,
    payday: released.payday,
    released_on: released.released_on,
    wages: definition.wages,
    permitted_error: definition.permitted_error,
    row_count: released.content.rows.size,
  }
}

data TableView is Json { summary: format.Flat<TableSummary>, formula: Formula, rows: List<Row> }

fn show(_: Anyone, request: Request, id: Str) -> TableView {
  database.read(request, state => {
    released = error.found(state.releases.get(id))
    TableView {
      summary: format.Flat(summary(id, released)),
      formula: released.content.definition.formula,
      rows: released.content.rows,
    }
  })
}
