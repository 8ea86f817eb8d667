// The notices that tell clients how one table differs from the one that it replaces.
import error
import format
import json { Json }
import time { Date }
import server/http { Anyone, Request, Response }
import server/verbs { Verbs }
import /src/changes { Change }
import /src/notice { Notice }
import /src/printing
import /src/state { State, database }
import ./paging { Listing, PageQuery }
import ./tables { TableSummary }

pub fn add_routes(edit router: http.Router<Text>) {
  router.read("GET /corrections", list)
  router.read("GET /corrections/:id", show)
  router.read("GET /corrections/:id/print", print)
}

data NoticeSummary is Json {
  id: Text,
  issued_on: Date,
  reason: Text,
  old_table: TableSummary,
  new_table: TableSummary,
}

fn summary(state: State, id: Str, notice: Notice) -> NoticeSummary {
  NoticeSummary {
    id,
    issued_on: notice.issued_on,
    reason: notice.reason,
    old_table: tables.summary(notice.old_table, state.release(notice.old_table)),
    new_table: tables.summary(notice.new_table, state.release(notice.new_table)),
  }
}

fn list(_: Anyone, request: Request, query: PageQuery) -> Listing<NoticeSummary> {
  database.read(request, state => {
    newest_first = state.notices.all().reversed()
    page = newest_first.page(query.from, query.limit, (id, notice) => summary(state, id, notice))
    paging.listing(page)
  })
}

data NoticeView is Json { summary: format.Flat<NoticeSummary>, changes: List<Change> }

fn show(_: Anyone, request: Request, id: Str) -> NoticeView {
  database.read(request, state => {
    notice = error.found(state.notices.get(id))
    (before, after) = (state.release(notice.old_table), state.release(notice.new_table))
    NoticeView {
      summary: format.Flat(summary(state, id, notice)),
      changes: changes.between(before.content, after.content),
    }
  })
}

fn print(_: Anyone, request: Request, id: Str) -> Response {
  page = database.read(request, state => {
    notice = error.found(state.notices.get(id))
    printing.notice_page(notice, state.release(notice.old_table), state.release(notice.new_table))
  })

  http.text(200, page)
}
