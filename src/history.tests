// Compares the server with a clerk who writes each release on a wall calendar. The clerk shares no
// code with timeline.stet, and never compares editions.
import json
import server/scenarios { TestClient, anonymous, kill, start }
import ./definition { Definition, Period }
import ./samples { tax }
import ./scenes {
  ask, copy_of, is_stale, manager, new_draft, publish, release_for, replacements, with_server,
}

with scenarios

// Tables are released for the odd days, so that there's a day on each side of every payday.
const days = [
  "2027-03-30", "2027-03-31", "2027-04-01", "2027-12-31", "2028-01-01", "2028-02-29", "9999-12-30",
  "9999-12-31",
]

// These are neighbors in the index.
table Subject | title: Str | period: Period {
  tax         | "tax"      | :weekly
  monthly_tax | "tax"      | :monthly
  longer_name | "tax-b"    | :weekly
}

type Slot = Int where 0 <= it <= 3
type Few = Int where 0 <= it <= 4

// What a manager gives as `replaces`.
type Naming = nothing | edition_in_force | edition(Few)

// A release that may be refused. Its draft may be a copy of an earlier table, and may be renamed.
data Attempt { original: Few?, renamed: Subject?, slot: Slot, naming: Naming }

type Action = release_tax(Slot) | release(Subject, Slot) | attempt(Attempt) | crash
type Actions = List<Action> where it.size <= 10

data Entry { id: Text, subject: Subject, day: Int, edition: Int }

type Clerk {
  calendar: Map<(Subject, Int), Text> = Map(),  // the id of the table to use on each day
  entries: List<Entry> = [],
  notices: List<(Text, Text)> = [],
}

// A new table is written over each day, up to the next on which the calendar already changes.
fn Clerk.record(edit self, id: Text, subject: Subject, day: Int) {
  displaced: Text? = @calendar.get((subject, day))
  if displaced is some(old_id) { @notices.push((old_id, id)) }
  if @calendar.get((subject, day - 1)) is some(outgoing) and displaced != outgoing {
    @notices.push((outgoing, id))
  }

  for later in day..days.size {
    written: Text? = @calendar.get((subject, later))
    if written != displaced and written is some(next_id) {
      @notices.push((id, next_id))
      break
    }

    @calendar[(subject, later)] = id
  }

  edition = @entries.count(entry => entry.subject == subject) + 1
  @entries.push(Entry { id, subject, day, edition })
}

fn Subject.definition(self) -> Definition { Definition { ..tax(), name: @title, period: @period } }

// The clerk lets a copy through unless the table that's written on its day was entered after the
// original. A manager who names an edition has to name that table's.
fn Clerk.attempt(edit self, meg: TestClient, attempt: Attempt) {
  original = attempt.original.map(at => Int(at) % max(@entries.size, 1))
  copied: Entry? = if original is some(at) { @entries.get(at) } else { none }
  (subject, day) = (attempt.renamed else copied?.subject else Subject.tax, 2 * attempt.slot + 1)
  id = if copied is some(entry) { copy_of(meg, entry.id) } else { new_draft(meg, tax()) }
  _ = meg.put("/drafts/{id}", json.encode(subject.definition()))

  written = @entries.find_where(entry => @calendar.get((subject, day)) == entry.id)
  current = written.map(at => @entries[at].edition)
  named: Int? = match attempt.naming {
    :nothing => none
    :edition_in_force => current
    :edition(number) => Int(number)
  }

  is_overtaken = written is some(later) and original is some(earlier) and later > earlier
  is_refused = if named is none {
    is_overtaken and copied?.subject == subject
  } else {
    current != named
  }

  reply = release_for(meg, id, days[day], revision: 2, replaces: named)
  if is_refused {
    expect reply.status() == 409 and reply.text_at("error") == "stale_copy"
    if current is some(edition) { expect is_stale(reply, edition) }
    expect meg.get("/drafts/{id}").status() == 200
  } else {
    @record(reply.text_at("id"), subject, day)
  }

  expect replacements() == @notices
}

fn Clerk.replacement_for(self, entry: Entry) -> Text? {
  for day in entry.day..days.size {
    if @calendar[(entry.subject, day)] != entry.id { return @calendar[(entry.subject, day)] }
  }

  none
}

fn Clerk.check_lookups(self) {
  for subject in Subject.all {
    for day, payday in days {
      answer = ask(payday, 50_000, name: subject.title, period: subject.period.name)
      match @calendar.get((subject, day)) {
        some(id) => expect answer.text_at("table_id") == id
        none => expect answer.text_at("error") == "no_table"
      }
    }
  }
}

// Whatever gives a table's figures names the table that replaces it, in JSON and on paper.
fn Clerk.check_end(self, entry: Entry, path: Str, field: Str) {
  (shown, page) = (anonymous().get(path), anonymous().get("{path}/print").body)
  if @entries.first_where(other => @replacement_for(entry) == other.id) is some(next) {
    expect page.contains("From {days[next.day]}, this is replaced by edition {next.edition}.\n")
    expect shown.text_at(field) == next.id
  } else {
    expect not shown.contains("replaced") and not page.contains("replaced")
  }
}

fn Clerk.check_tables(self) {
  for entry in @entries {
    shown = anonymous().get("/tables/{entry.id}")
    expect shown.int_at("edition") == entry.edition and shown.text_at("payday") == days[entry.day]
    @check_end(entry, "/tables/{entry.id}", "replaced_by")

    listed = List.filled_by(shown.int_at("corrections.size"), at => {
      notice = anonymous().get("/corrections/{shown.text_at("corrections.{at}")}")
      (notice.text_at("old_table.id"), notice.text_at("new_table.id"))
    })

    expect listed.sorted() == @notices.filter(((old_id, _)) => old_id == entry.id).sorted()
  }
}

fn Clerk.check_notices(self) {
  listed = anonymous().get("/corrections")
  for at in 0..listed.int_at("items.size") {
    path = "/corrections/{listed.text_at("items.{at}.id")}"
    new_id = listed.text_at("items.{at}.new_table.id")
    entry = @entries.first_where(entry => entry.id == new_id) else panic("it was never released")
    @check_end(entry, path, "new_table_replaced_by")
  }
}

// Whether a client who holds one table can get to another, by following the notices in some order.
fn leads_to(notices: [(Text, Text)], held: Text, wanted: Text) -> Bool {
  var reached = Set.of([held])
  for _ in notices {
    for (old_id, new_id) in notices {
      if reached.has(old_id) { reached.add(new_id) }
    }
  }

  reached.has(wanted)
}

// Whichever table a client was given, the notices lead from it to the one for each later payday.
fn Clerk.check_nobody_is_stranded(self, notices: [(Text, Text)]) {
  for entry in @entries {
    for day in entry.day..days.size {
      expect leads_to(notices, entry.id, @calendar[(entry.subject, day)])
    }
  }
}

// Whenever a client has to change tables from one payday to the next, one notice compares the two.
// This asks only the server, so it holds even if the clerk has the wrong idea of a correction.
fn check_each_changeover_is_announced(notices: [(Text, Text)]) {
  for subject in Subject.all {
    answers =
      days.map(payday => ask(payday, 50_000, name: subject.title, period: subject.period.name))
    used =
      answers.filter(answer => answer.status() == 200).map(answer => answer.text_at("table_id"))
    for at in 1..used.size {
      expect used[at - 1] == used[at] or notices.has((used[at - 1], used[at]))
    }
  }
}

// The service only says that a notice is reissued if it has announced a change on that payday
// before.
fn check_reissues_have_originals() {
  listed = anonymous().get("/corrections")
  var announced = Set<List<Text>>()
  for at in reverse 0..listed.int_at("items.size") {
    change = ["name", "period", "payday"].map(key => listed.text_at("items.{at}.new_table.{key}"))
    if listed.text_at("items.{at}.reason").starts_with("Reissued") { expect announced.has(change) }
    announced.add(change)
  }
}

fn play(actions: [Action]) {
  with_server(() => {
    meg = manager("meg")
    var clerk = Clerk {}
    for action in actions {
      (subject, slot) = match action {
        :release_tax(slot) => (Subject.tax, slot)
        :release(subject, slot) => (subject, slot)
        :attempt(attempt) => {
          clerk.attempt(meg, attempt)
          continue
        }
        :crash => {
          kill()
          start([])
          continue
        }
      }

      day = 2 * slot + 1
      clerk.record(publish(meg, subject.definition(), days[day]), subject, day)
      expect replacements() == clerk.notices
    }

    clerk.check_lookups()
    clerk.check_tables()
    clerk.check_notices()
    clerk.check_nobody_is_stranded(replacements())
    check_each_changeover_is_announced(replacements())
    check_reissues_have_originals()
  })
}

test "after any releases, the tables in force and the notices are the clerk's" (actions: Actions) {
  set_time_limit(5m)
  play(actions)
}

test "the same holds for every order of three paydays" {
  play([:release_tax(each(0..3)), :release_tax(each(0..3)), :release_tax(each(0..3))])
}

test "the same holds for a copy of either of two editions, on each side of their paydays" {
  attempt = Attempt { original: Few(each(0..2)), renamed: none, slot: each(0..3), naming: :nothing }
  play([:release_tax(1), :release_tax(each(0..3)), :attempt(attempt)])
}

test "a copy that's given another table's name or period needn't name its edition" {
  subject = each(Subject.monthly_tax, Subject.longer_name)
  attempt = Attempt { original: 0, renamed: subject, slot: 1, naming: :nothing }
  play([:release_tax(1), :release(subject, 1), :release(subject, 1), :attempt(attempt)])
}

test "the tenth edition follows the ninth" { play(List.filled(11, Action.release_tax(1))) }
