// The released tables, which anyone may read. Worked examples stay with the staff, since their
// notes may be about real people.
import error
import format
import json { Json }
import time { Date }
import url
import server/http { Anyone, Request, Response }
import server/verbs { Verbs }
import /src/definition { Name, Period, Series }
import /src/formula { Dependants, Formula }
import /src/low_wages
import /src/money { Cents, WageRange }
import /src/printing
import /src/release { Release }
import /src/state { State, database }
import /src/wage_table { WageTable }
import ./paging { Listing, PageQuery }
import ./rows { RowView }

// privacy.stet proves that these show nothing secret. It covers the function that each handler
// passes the state to, so put any new logic there.
pub fn add_routes(edit router: http.Router<Text>) {
  router.read("GET /tables", list)
  router.read("GET /tables/:id", show)
  router.read("GET /tables/:id/print", print)
  router.read("GET /lookup", look_up)
}

pub data TableSummary {
  id: Text,
  name: Name,
  period: Period,
  edition: Int,
  payday: Date,
  released_on: Date,
  wages: WageRange,
  permitted_error: Cents,
  row_count: Int,
}

pub TableSummary is Json

pub fn summary(id: Str, released: Release) -> TableSummary {
  definition = released.content.definition
  TableSummary {
    id,
    name: definition.name,
    period: definition.period,
    edition: released.edition,
    payday: released.payday,
    released_on: released.released_on,
    wages: definition.wages,
    permitted_error: definition.permitted_error,
    row_count: released.content.rows.size,
  }
}

fn list(_: Anyone, request: Request, query: PageQuery) -> Listing<TableSummary> {
  database.read(request, state => listing(state, query))
}

pub fn listing(state: State, query: PageQuery) -> Listing<TableSummary> {
  paging.listing(state.releases.all_by(it => it.timeline).page(query.from, query.limit, summary))
}

pub data TableView is Json {
  summary: format.Flat<TableSummary>,
  replaced_by: Text?,
  corrections: List<Text>,  // the ids of the notices in which another table replaces this one
  formula: Formula,
  rows: List<RowView>,
  warning: Text?,
}

fn show(_: Anyone, request: Request, id: Str) -> TableView {
  database.read(request, state => view(state, id))
}

pub fn view(state: State, id: Str) -> TableView {
  claim succeeds == (state.releases.row(id) is not none)
  claim if succeeds {
    state.releases.row(id) is some(shown)
      and result.replaced_by == state.replacement_for(id)
      and result.rows == shown.content.rows.map(rows.view)
      and (result.warning is not none) == low_wages.could_take_too_much(shown.content)
  }

  released = error.found(state.releases.get(id))
  TableView {
    summary: format.Flat(summary(id, released)),
    replaced_by: state.replacement_for(id),
    corrections: state.notices.all_by(it => it.tables).under(id).keys(),
    formula: released.content.definition.formula,
    rows: released.content.rows.map(rows.view),
    warning: low_wages.warning_for(released.content),
  }
}

fn print(_: Anyone, request: Request, id: Str) -> Response {
  http.text(200, database.read(request, state => page(state, id)))
}

pub fn page(state: State, id: Str) -> Text {
  released = error.found(state.releases.get(id))
  printing.table_page(released, state.replacement_for(id).map(other => state.release(other)))
}

pub data Question is http.Query {
  name: Name,
  period: Period,
  payday: Date,
  wage: Cents,
  dependants: Dependants = 0,
}

pub data Answer is Json { table_id: Text, reduced_wage: Cents?, row: RowView, deduction: Cents }

pub fn Question.series(self) -> Series { Series { name: @name, period: @period } }

const question_fields = ["name", "period", "payday", "wage", "dependants"]

// The library skips a query's unknown parameters, so a misspelled `dependants` would count as 0.
fn check_parameters_are_known(request: Request) {
  query = request.target().cut('?').1 else return
  for parameter in url.parse_query(query) {
    if not question_fields.has(parameter.name) {
      refusal = error.bad_request("isn't a known parameter", code: "unknown_name")
      fail error.with_field(refusal, parameter.name)
    }
  }
}

// The question is read second, so that a misspelled `wage` is named and not just missed.
fn look_up(_: Anyone, request: Request, asked: http.Later<Question>) -> Answer {
  check_parameters_are_known(request)
  question = asked.read()
  database.read(request, state => answer(state, question))
}

pub fn answer(state: State, question: Question) -> Answer {
  claim if succeeds {
    state.is_in_force(result.table_id, question.series(), question.payday)
      and state.releases.row(result.table_id) is some(released)
      and released.content.look_up(question.wage, question.dependants) is some(found)
      and result.reduced_wage == found.reduced_wage
      and result.row == rows.view(found.row)
      and result.deduction == found.deduction
  }

  // It's only refused if no table has begun, or the one in force has no answer.
  claim if fails {
    (every id: Text { not state.has_begun(id, question.series(), question.payday) })
      or any id: Text {
        state.is_in_force(id, question.series(), question.payday)
          and state.releases.row(id)?.content is some(content)
          and content.look_up(question.wage, question.dependants) is none
          and not (content.definition.wages.from <= question.wage <= content.definition.wages.to
            and question.dependants <= (content.definition.formula.dependants?.up_to else 0))
      }
  }

  table_id = state.in_force(question.series(), question.payday)
    else fail error.new(404, "No such table is in force on that payday.", code: "no_table")
  released = state.release(table_id)
  found = released.content.look_up(question.wage, question.dependants)
    else fail out_of_range(released.content, question.wage)
  Answer {
    table_id,
    reduced_wage: found.reduced_wage,
    row: rows.view(found.row),
    deduction: found.deduction,
  }
}

// Says why a lookup found nothing. If both are outside the table, the wage comes first.
fn out_of_range(content: WageTable, wage: Cents) -> error.Error {
  if content.row_for(wage) is none {
    error.new(422, "That wage is outside the table's range.", code: "wage_out_of_range")
  } else {
    error.new(
      422,
      "The table has no column for that many dependants.",
      code: "dependants_out_of_range",
    )
  }
}
