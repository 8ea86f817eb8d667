// The notices that tell clients how one table differs from the one that it replaces.
import error
import format
import json { Json }
import time { Date }
import server/http { Anyone, Request, Response }
import server/verbs { Verbs }
import /src/changes { AllowanceChange, Change }
import /src/formula { Dependants }
import /src/low_wages
import /src/notice { Notice }
import /src/printing
import /src/state { State, database }
import ./paging { Listing, PageQuery }
import ./tables { TableSummary }

// privacy.stet proves that these show nothing secret. It covers the function that each handler
// passes the state to, so put any new logic there.
pub fn add_routes(edit router: http.Router<Text>) {
  router.read("GET /corrections", list)
  router.read("GET /corrections/:id", show)
  router.read("GET /corrections/:id/print", print)
}

pub data NoticeSummary is Json {
  id: Text,
  issued_on: Date,
  reason: Text,
  old_table: TableSummary,
  new_table: TableSummary,
}

fn summary(state: State, id: Str, notice: Notice) -> NoticeSummary {
  NoticeSummary {
    id,
    issued_on: notice.issued_on,
    reason: notice.reason,
    old_table: tables.summary(notice.old_table, state.release(notice.old_table)),
    new_table: tables.summary(notice.new_table, state.release(notice.new_table)),
  }
}

fn list(_: Anyone, request: Request, query: PageQuery) -> Listing<NoticeSummary> {
  database.read(request, state => listing(state, query))
}

pub fn listing(state: State, query: PageQuery) -> Listing<NoticeSummary> {
  newest_first = state.notices.all().reversed()
  found = newest_first.page(query.from, query.limit, (id, notice) => (id, notice))
  Listing { items: found.items.map(((id, notice)) => summary(state, id, notice)), next: found.next }
}

pub data ChangeView is Json { dependants: Dependants?, change: format.Flat<Change> }

fn change_view(change: Change, shows_dependants: Bool) -> ChangeView {
  claim result.change == format.Flat(change)
  claim result.dependants == if shows_dependants { some(change.dependants) } else { none }

  dependants: Dependants? = if shows_dependants { change.dependants } else { none }
  ChangeView { dependants, change: format.Flat(change) }
}

pub data NoticeView is Json {
  summary: format.Flat<NoticeSummary>,
  new_table_replaced_by: Text?,
  changes: List<ChangeView>,
  dependant_allowance: AllowanceChange?,
  warning: Text?,
}

// The largest notice has some 200,000 changes. Its JSON is written inside the read, which may go on
// past the usual limit on a request's CPU time.
fn show(_: Anyone, request: Request, id: Str) -> Response {
  database.read(request, state => http.json_of(200, view(state, id)))
}

pub fn view(state: State, id: Str) -> NoticeView {
  claim succeeds == (state.notices.row(id) is not none)
  claim if succeeds {
    state.notices.row(id) is some(issued)
      and state.releases.row(issued.old_table) is some(was)
      and state.releases.row(issued.new_table) is some(now)
      and result.new_table_replaced_by == state.replacement_for(issued.new_table)
      and result.changes == changes.between(was.content, now.content)
        .map(change => change_view(change, changes.shows_dependants(was.content, now.content)))
      and result.dependant_allowance == changes.allowance_change(was.content, now.content)
      and (result.warning is not none) == low_wages.could_take_too_much(now.content)
  }

  notice = error.found(state.notices.get(id))
  (before, after) = (state.release(notice.old_table), state.release(notice.new_table))
  shows_dependants = changes.shows_dependants(before.content, after.content)
  NoticeView {
    summary: format.Flat(summary(state, id, notice)),
    new_table_replaced_by: state.replacement_for(notice.new_table),
    changes: changes.between(before.content, after.content)
      .map(change => change_view(change, shows_dependants)),
    dependant_allowance: changes.allowance_change(before.content, after.content),
    warning: low_wages.warning_for(after.content),
  }
}

fn print(_: Anyone, request: Request, id: Str) -> Response {
  http.text(200, database.read(request, state => page(state, id)))
}

pub fn page(state: State, id: Str) -> Text {
  notice = error.found(state.notices.get(id))
  (before, after) = (state.release(notice.old_table), state.release(notice.new_table))
  replacement = state.replacement_for(notice.new_table).map(other => state.release(other))
  printing.notice_page(notice, before, after, replacement)
}
