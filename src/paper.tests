// Reads printed pages back as a client would, with none of the code that wrote them.
import server/scenarios { anonymous }
import ./definition { Definition }
import ./draft { Draft }
import ./formula { Allowance, DependantAllowance, Formula, LastColumn, Percent, Rate }
import ./money { Cents, WageRange, max_cents }
import ./notice { Notice }
import ./printing { notice_page, table_page }
import ./samples {
  Sketch, Tiny, capped_levy, date, family_tax, flat_tax, released, rounded_levy, table_of, tax,
  with_dependants,
}
import ./scenes { latest_notice_path, manager, publish, with_server }
import ./wage_table { Row, WageTable }

// Reads an amount such as "1,234.50", and insists on just that spelling.
fn read_cents(text: Str) -> Int {
  (whole, fraction) = text.cut('.')
  groups = whole.split(',').list()
  expect fraction?.size == 2 and groups[0].size <= 3 and groups[1..].all(group => group.size == 3)
  expect whole == "0" or (not whole.is_empty() and not whole.starts_with("0"))
  Int(text.replace(",", "").replace(".", "").to_u64() else panic("that isn't an amount"))
}

// Returns the cells of each line under the headings. Each has to end where its heading does.
fn read_columns(page: Str, headings: [Text]) -> List<List<Text>> {
  lines = (page.cut_text("\n\n").1 else panic("there's no table")).lines()
  expect lines[0].words().list().join(" ") == headings.join(" ")
  ends = headings.map(heading => lines[0].cut_text(heading).0.size + heading.size)
  lines[1..].map(line => {
    cells = line.words().map(word => copy word)
    expect cells.size == ends.size and line.size == lines[0].size
    for at, end in ends { expect line[..end].ends_with(cells[at]) }
    cells
  })
}

fn has_columns(page: Str) -> Bool {
  page.lines().has("Use the column for the employee's number of dependants.")
}

fn read_rows(page: Str) -> List<Row> {
  var headings: List<Text> = ["Wage from", "Wage to"]
  if has_columns(page) {
    // This counts the cells in the last line, whose first two are wages.
    count = (page.lines().last() else "").words().count() - 2
    headings.extend(List.filled_by(count, dependants => "{dependants}"))
  } else {
    headings.push("Deduction")
  }

  read_columns(page, headings).map(cells => {
    deductions = cells[2..].map(cell => Cents(read_cents(cell)))
    Row { from: read_cents(cells[0]), to: read_cents(cells[1]), deductions }
  })
}

data Amendment { dependants: Int, from: Int, to: Int, was: Int?, now: Int? }

fn says_nothing_changed(page: Str) -> Bool { page.ends_with("\n\nNo deduction has changed.\n") }

fn read_amendments(page: Str, has_dependants: Bool) -> List<Amendment> {
  if says_nothing_changed(page) { return [] }
  if page.ends_with("\n\nNo deduction in the printed columns has changed.\n") { return [] }
  var headings: List<Text> = ["Wage from", "Wage to", "Was", "Now", "Change"]
  if has_dependants { headings.insert(0, "Dependants") }
  read_columns(page, headings).map(line => {
    dependants = if has_dependants { line[0].to_int() else panic("that isn't a number") } else { 0 }
    cells = line.last_items(5)
    was: Int? = if cells[2] == "-" { none } else { read_cents(cells[2]) }
    now: Int? = if cells[3] == "-" { none } else { read_cents(cells[3]) }
    match (was, now) {
      (some(first), some(second)) => {
        expect first != second and cells[4].starts_with(if second > first { "+" } else { "-" })
        expect read_cents(cells[4][1..]) == (second - first).abs()
      }
      (none, _) => expect now is not none and cells[4] == "added"
      (_, none) => expect cells[4] == "removed"
    }

    Amendment { dependants, from: read_cents(cells[0]), to: read_cents(cells[1]), was, now }
  })
}

fn warns(page: Str) -> Bool {
  page.lines().has("If a deduction is more than the wage paid, deduct only the wage paid.")
}

data Shortcut { over: Int, take_off: Int, column: Int, ask_above: Int }

fn read_shortcut(page: Str) -> Shortcut? {
  line = try page.lines().first_where(line => line.starts_with("For each dependant"))
  (over, rest) = line.trim_prefix("For each dependant over ").cut_text(", take ")
  (take_off, column) = (rest else "").cut_text(" off the wage (stop at 0.00), and use column ")
  limit = page.cut_text("{line}\nIf the wage paid is over ").1 else panic("it never says to ask")
  Shortcut {
    over: over.to_int() else panic("that isn't a number"),
    take_off: read_cents(take_off),
    column: column?.strip_suffix(".")?.to_int() else panic("that isn't a column"),
    ask_above: read_cents(limit.cut_text(", with more than {over} dependant").0),
  }
}

// Returns the old amount to take off, and the number of dependants above which it mattered.
fn read_old_allowance(page: Str) -> (Int, Int)? {
  line = try page.cut_text("ask us instead.\nThe amount to take off was ").1
  (was, rest) = line.cut_text(", so work out again each deduction for more than ")
  (read_cents(was), (rest else "").cut(' ').0.to_int() else panic("that isn't a number"))
}

fn listed(rows: [Row], wage: Int, dependants: Int) -> Int? {
  rows
    .first_where(row => row.from <= wage <= row.to)?.deductions
    .get(dependants)
    .map(cents => Int(cents))
}

fn check_table_page(page: Str, definition: Definition) {
  (content, rows) = (table_of(definition), read_rows(page))
  expect rows == content.rows
  expect has_columns(page) == (definition.formula.dependants is not none)
  expect warns(page) == rows.any(row => row.deductions.any(deduction => deduction > row.from))

  error = page.cut_text("Each deduction is within ").1 else panic("the error isn't given")
  expect read_cents(error.cut(' ').0) == definition.permitted_error

  // Someone who does just as the page says takes what a lookup gives, and never more than the wage.
  for row in rows {
    for wage in [row.from, (row.from + row.to) / 2, row.to] {
      for dependants, deduction in row.deductions {
        taken = if warns(page) { min(deduction, wage) } else { deduction }
        expect taken <= wage and taken == content.look_up(wage, dependants)?.deduction
      }
    }
  }

  expect (read_shortcut(page) is not none) == has_columns(page)
  if read_shortcut(page) is some(shortcut) { check_shortcut(page, shortcut, content) }
}

// The same goes past the last column, at each wage that's reduced to either end of a row, even from
// outside the table. Unless the page says to ask, a lookup answers whenever the reader finds a row.
fn check_shortcut(page: Str, shortcut: Shortcut, content: WageTable) {
  (rows, is_warned) = (read_rows(page), warns(page))
  ends = rows.flat_map(row => [Int(row.from), Int(row.to)])
  outside = [max(ends[0] - 1, 0), ends[ends.size - 1] + 1]
  for dependants in [shortcut.over + 1, shortcut.over + 2, shortcut.over + 7, 99] {
    taken_off = (dependants - shortcut.over) * shortcut.take_off
    for wage in ends + outside + ends.map(end => end + taken_off) + [shortcut.ask_above] {
      taken = listed(rows, max(wage - taken_off, 0), shortcut.column)
        .map(deduction => if is_warned { min(deduction, wage) } else { deduction })
      found = if Cents.of(wage) is some(paid) { content.look_up(paid, dependants) } else { none }
      answer = found.map(it => Int(it.deduction))
      expect answer == taken or (answer is none and wage > shortcut.ask_above)
    }
  }
}

// The notice, penciled into the old page, has to give the new one.
fn check_notice_page(page: Str, old_page: Str, new_page: Str) {
  amendments = read_amendments(page, has_columns(old_page) or has_columns(new_page))
  (before, after) = (read_rows(old_page), read_rows(new_page))
  expect warns(page) == (warns(new_page) and not amendments.is_empty())
  expect read_shortcut(page) == read_shortcut(new_page)

  // If the reader has to take off another amount, they're told, and never that nothing has changed.
  if read_shortcut(old_page) is some(was)
      and read_shortcut(new_page) is some(now)
      and was.take_off != now.take_off {
    expect read_old_allowance(page) == (was.take_off, now.over) and not says_nothing_changed(page)
  } else {
    expect read_old_allowance(page) is none and says_nothing_changed(page) == amendments.is_empty()
  }

  // All three pages say the same of each wage from one of these up to the next.
  edges = (before + after).flat_map(row => [Int(row.from), row.to + 1])
    + amendments.flat_map(amendment => [amendment.from, amendment.to + 1])
  for dependants in 0..=11 {
    in_column = amendments.filter(amendment => amendment.dependants == dependants)
    for wage in Set.of(edges) {
      (was, now) = (listed(before, wage, dependants), listed(after, wage, dependants))
      covering = in_column.filter(amendment => amendment.from <= wage <= amendment.to)
      expect covering.map(amendment => (amendment.was, amendment.now))
        == if was == now { [] } else { [(was, now)] }
    }
  }
}

fn check_pages(first: Definition, second: Definition) {
  (before, after) = (released(Draft(first)), released(Draft(second)))
  (old_page, new_page) = (table_page(before, after), table_page(after, none))
  check_table_page(old_page, first)
  check_table_page(new_page, second)

  notice = Notice { old_table: "a", new_table: "b", issued_on: date("2027-03-01"), reason: "Typo" }
  check_notice_page(notice_page(notice, before, after, none), old_page, new_page)
}

test "small tables and their notice read back" (first: Sketch, second: Sketch) {
  check_pages(first.definition(), second.definition())
}

test "a notice reads back if at most the allowance for dependants is new" (
  sketch: Sketch,
  was: Tiny,
  now: Tiny,
  up_to: LastColumn,
) {
  definition = sketch.definition()
  check_pages(with_dependants(definition, was, up_to), with_dependants(definition, now, up_to))
}

type Digits = Int where 0 <= it <= 11

// A table of at most some 40 rows, whose wages may have any number of digits.
data Wide {
  digits: Digits,
  start: Cents?,
  end: Cents,
  allowance: Cents,
  percent: Percent,
  dependants: DependantAllowance?,
}

fn Wide.definition(self) -> Definition {
  scale = 10.pow(@digits)
  to = scale - @end % scale
  from = (@start else 0) % to
  allowances = [Allowance { name: "personal", amount: @allowance % scale }]
  dependants =
    @dependants.map(option => DependantAllowance { ..option, allowance: option.allowance % scale })
  Definition {
    ..tax(),
    formula: Formula { allowances, dependants, rates: [Rate { above: 0, percent: @percent }] },
    wages: WageRange { from, to },
    permitted_error: (to - from) / 40,
  }
}

test "tables of large amounts and their notice read back" (first: Wide, second: Wide) {
  check_pages(first.definition(), second.definition())
}

test "the warning is there for a row that's one cent over a wage, and not for one that's equal" {
  (from, is_needed) = each((1_999, true), (2_000, false))
  definition = flat_tax(50, from, 100_000, permitted_error: 1_000)  // Its first row deducts 2,000.
  expect warns(table_page(released(Draft(definition)), none)) == is_needed
  check_pages(tax(10), definition)
}

test "the warning is there if only a later row needs it" {
  rounding = formula.Rounding { step: 1_000, mode: :up }
  steep = Formula { rates: [Rate { above: 5, percent: 100 }], rounding }
  wages = WageRange { from: 0, to: 100 }
  definition = Definition { ..tax(), formula: steep, wages, permitted_error: 2 }
  page = table_page(released(Draft(definition)), none)
  expect read_rows(page)[0].deductions == [0] and warns(page)
  check_pages(tax(), definition)
}

fn asks_above(definition: Definition) -> Int? {
  check_pages(tax(), definition)
  read_shortcut(table_page(released(Draft(definition)), none))?.ask_above
}

test "a page says to ask about wages over the wage cap, or else over its last wage" {
  expect table_page(released(Draft(capped_levy())), none).lines()[4..6] == [
    "For each dependant over 2, take 70.00 off the wage (stop at 0.00), and use column 2.",
    "If the wage paid is over 500.00, with more than 2 dependants, ask us instead.",
  ]

  expect asks_above(capped_levy()) == 50_000
  expect asks_above(Definition { ..capped_levy(), wages: WageRange { from: 0, to: 50_000 } })
    == 50_000
  expect asks_above(with_dependants(capped_levy(), 0, up_to: 2)) == 100_000
  expect asks_above(family_tax()) == 60_000
}

test "a page says to ask if its formula rounds up to a whole wage in the last column" {
  expect asks_above(rounded_levy()) == 11
  expect asks_above(with_dependants(rounded_levy(), 100, up_to: 1)) == 5_000
  expect asks_above(with_dependants(flat_tax(100, 0, 500, 100), 10, up_to: 1)) == 500
}

test "the server prints the pages of the right tables" with scenarios {
  with_server(() => {
    meg = manager("meg")
    wages = WageRange { from: 5_000, to: max_cents }
    definitions = [tax(), Definition { ..tax(35), wages, permitted_error: 1_000_000_000 }]
    pages = definitions.map(definition => {
      page = anonymous().get("/tables/{publish(meg, definition, "2027-04-02")}/print").body
      check_table_page(page, definition)
      page
    })

    check_notice_page(anonymous().get("{latest_notice_path()}/print").body, pages[0], pages[1])
  })
}
