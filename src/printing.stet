// Lays out tables and notices as plain text, for clients who keep them on paper.
import unicode
import ./changes { Change }
import ./formula { DependantAllowance, Dependants }
import ./low_wages { could_take_too_much }
import ./money { Cents }
import ./notice { Notice }
import ./release { Release }
import ./wage_table { Row, WageTable }

part proofs/printing

type Amount = Decimal(2)

fn amount(cents: Int) -> Text { Amount.units(cents).text().with_commas() }

fn title(released: Release) -> Text {
  definition = released.content.definition
  "{definition.name}, {definition.period.name.replace("_", "-")} pay, edition {released.edition}"
}

// Each page with a table's figures has this line, so that nobody goes on using them for too long.
fn replacement_line(replacement: Frozen<Release>?) -> Text {
  successor = replacement else return ""
  "From {successor.payday}, this is replaced by edition {successor.edition}.\n"
}

// For those who read the rows, this stands in for what WageTable.look_up does past the last column.
fn shortcut_lines(content: WageTable) -> Text {
  claim match content.definition.formula.dependants {
    none => result == ""
    some(option) => result.starts_with(shortcut_line(option))
      and result.ends_with(limit_line(option, content.shortcut_limit()))
  }

  option = content.definition.formula.dependants else return ""
  shortcut_line(option) + limit_line(option, content.shortcut_limit())
}

fn shortcut_line(option: DependantAllowance) -> Text {
  "For each dependant over {option.up_to}, take {amount(option.allowance)} off the wage "
    + "(stop at 0.00), and use column {option.up_to}.\n"
}

// A lookup can tell when the shortcut is too far from the formula, but a reader can't. Every table
// needs this, since the shortcut can lead from a wage above it to one of its rows.
fn limit_line(option: DependantAllowance, limit: Cents) -> Text {
  most = option.up_to.with_noun("dependant")
  "If the wage paid is over {amount(limit)}, with more than {most}, ask us instead.\n"
}

// What a clerk deducts by following a table's page: its rows, its shortcut and its warning.
spec fn by_hand(content: WageTable, wage: Cents, dependants: Dependants) -> Cents? {
  figure = try if content.definition.formula.dependants is some(option)
      and dependants > option.up_to {
    taken_off = (dependants - option.up_to) * option.allowance
    changes.listed(content, if taken_off > wage { 0 } else { wage - taken_off }, option.up_to)
  } else {
    changes.listed(content, wage, dependants)
  }

  if could_take_too_much(content) and figure > wage { wage } else { figure }
}

// Whether the page has a line that sends this employee's clerk to us.
spec fn is_told_to_ask(content: WageTable, wage: Cents, dependants: Dependants) -> Bool {
  content.definition.formula.dependants is some(option)
    and shortcut_lines(content).ends_with(limit_line(option, content.shortcut_limit()))
    and wage > content.shortcut_limit()
    and dependants > option.up_to
}

pub proof fn clerk_agrees_with_lookup(content: WageTable, wage: Cents, dependants: Dependants) {
  claim if content.look_up(wage, dependants) is some(found) {
    by_hand(content, wage, dependants) == found.deduction
  }

  // For any wage, even outside the table, a lookup answers whenever the clerk does.
  claim if content.spares_exempt_wages() and not is_told_to_ask(content, wage, dependants) {
    by_hand(content, wage, dependants) == content.look_up(wage, dependants)?.deduction
  }

  if content.spares_exempt_wages() and wage <= content.shortcut_limit() {
    wage_table.shortcut_suits_up_to_its_limit(content, wage, dependants)
  }
}

pub fn table_page(released: Release, replacement: Frozen<Release>?) -> Text {
  claim result.contains(shortcut_lines(released.content))
  claim result.ends_with(columns(row_lines(released.content)))
  claim if could_take_too_much(released.content) { result.contains(low_wages.warning) }

  var heading = "{title(released)}\nFor paydays from {released.payday}.\n"
  heading.add(replacement_line(replacement))

  permitted_error = amount(released.content.definition.permitted_error)
  heading.add("Each deduction is within {permitted_error} of the formula's.\n")
  if released.content.has_dependants() {
    heading.add("Use the column for the employee's number of dependants.\n")
  }

  heading.add(shortcut_lines(released.content))
  page(heading, released.content, columns(row_lines(released.content)))
}

// Whether every lookup that both tables answer gets the same deduction.
spec fn deduct_alike(before: WageTable, after: WageTable) -> Bool {
  every wage: Cents {
    every dependants: Dependants {
      if before.look_up(wage, dependants) is some(was)
          and after.look_up(wage, dependants) is some(now) {
        was.deduction == now.deduction
      }
    }
  }
}

// `replacement` is the table that replaces `after` in its turn.
pub fn notice_page(
  notice: Notice,
  before: Release,
  after: Release,
  replacement: Frozen<Release>?,
) -> Text {
  claim result.contains(shortcut_lines(after.content))
  claim if changes.between(before.content, after.content).is_empty() {
    result.ends_with(
      if changes.allowance_change(before.content, after.content) is none {
        no_change
      } else {
        no_printed_change
      }
    )
  } else {
    result.ends_with(
      columns(
        change_lines(
          changes.between(before.content, after.content),
          changes.shows_dependants(before.content, after.content),
        )
      )
    ) and (result.contains(low_wages.warning) or not could_take_too_much(after.content))
  }

  claim if changes.between(before.content, after.content).is_empty()
      and result.ends_with(no_change) {
    deduct_alike(before.content, after.content)
  }

  heading = notice_heading(notice, before, after, replacement)
  found = changes.between(before.content, after.content)
  if found.is_empty() {
    if changes.allowance_change(before.content, after.content) is not none {
      proof endings_differ("{heading}{no_printed_change}")
      return "{heading}{no_printed_change}"
    }

    proof same_figures_deduct_alike(before.content, after.content)
    return "{heading}{no_change}"
  }

  shows_dependants = changes.shows_dependants(before.content, after.content)
  page(heading, after.content, columns(change_lines(found, shows_dependants)))
}

const no_change = "\nNo deduction has changed.\n"
const no_printed_change = "\nNo deduction in the printed columns has changed.\n"

fn notice_heading(
  notice: Notice,
  before: Release,
  after: Release,
  replacement: Frozen<Release>?,
) -> Text {
  claim result.contains(shortcut_lines(after.content))

  var heading = "Correction issued {notice.issued_on}: {title(after)}\n"
  heading.add("This replaces edition {before.edition} for paydays from {after.payday}.\n")
  heading.add(replacement_line(replacement))
  if not notice.reason.is_blank() { heading.add("{notice.reason}\n") }
  "{heading}{shortcut_lines(after.content)}{old_allowance_line(before.content, after.content)}"
}

fn old_allowance_line(before: WageTable, after: WageTable) -> Text {
  change = changes.allowance_change(before, after) else return ""
  most = after.definition.formula.last_column().with_noun("dependant")
  "The amount to take off was {amount(change.was)}, "
    + "so work out again each deduction for more than {most}.\n"
}

// The figures are those that a client will deduct from `content`.
fn page(heading: Str, content: WageTable, figures: Str) -> Text {
  claim result.starts_with(heading) and result.ends_with(figures)
  claim if could_take_too_much(content) { result.contains(low_wages.warning) }

  text = low_wages.warning_for(content) else return "{heading}\n{figures}"
  "{heading}{text}\n\n{figures}"
}

fn row_lines(content: WageTable) -> List<List<Text>> {
  claim result.size == content.rows.size + 1 and result[0] == row_headings(content)
  claim every at, row in content.rows { result[at + 1] == row_cells(row) }

  var lines: List<List<Text>> = [row_headings(content)]
  for row in content.rows { lines.push(row_cells(row)) }
  lines
}

fn row_headings(content: WageTable) -> List<Text> {
  claim if content.definition.formula.dependants is some(option) {
    result.size == option.up_to + 3
      and result[0] == "Wage from"
      and result[1] == "Wage to"
      and every dependants in 0..=option.up_to { result[dependants + 2] == "{dependants}" }
  } else {
    result == ["Wage from", "Wage to", "Deduction"]
  }

  option = content.definition.formula.dependants else return ["Wage from", "Wage to", "Deduction"]
  var headings: List<Text> = ["Wage from", "Wage to"]
  for dependants in 0..option.up_to + 1 { headings.push("{dependants}") }
  headings
}

fn row_cells(row: Row) -> List<Text> {
  claim result.size == row.deductions.size + 2
    and result[0] == amount(row.from)
    and result[1] == amount(row.to)
  claim every at, deduction in row.deductions { result[at + 2] == amount(deduction) }

  var cells: List<Text> = [amount(row.from), amount(row.to)]
  for deduction in row.deductions { cells.push(amount(deduction)) }
  cells
}

fn change_lines(found: [Change], shows_dependants: Bool) -> List<List<Text>> {
  claim result.size == found.size + 1
  claim if shows_dependants {
    result[0] == ["Dependants", "Wage from", "Wage to", "Was", "Now", "Change"]
      and every at, change in found {
        result[at + 1] == ["{change.dependants}"] + change_cells(change)
      }
  } else {
    result[0] == ["Wage from", "Wage to", "Was", "Now", "Change"]
      and every at, change in found { result[at + 1] == change_cells(change) }
  }

  var lines: List<List<Text>> = [["Wage from", "Wage to", "Was", "Now", "Change"]]
  if shows_dependants { lines[0].insert(0, "Dependants") }
  for change in found {
    var cells = change_cells(change)
    if shows_dependants { cells.insert(0, "{change.dependants}") }
    lines.push(cells)
  }

  lines
}

fn change_cells(change: Change) -> List<Text> {
  claim result.size == 5 and result[0] == amount(change.from) and result[1] == amount(change.to)
  claim if change.old_deduction is some(cents) {
    result[2] == amount(cents)
  } else {
    result[2] == "-"
  }

  claim if change.new_deduction is some(cents) {
    result[3] == amount(cents)
  } else {
    result[3] == "-"
  }

  claim if change.difference is some(cents) {
    if cents > 0 { result[4] == "+" + amount(cents) } else { result[4] == amount(cents) }
  }

  difference: Text = match change.difference {
    some(cents) => if cents > 0 { "+{amount(cents)}" } else { amount(cents) }
    none => if change.old_deduction is none { "added" } else { "removed" }
  }

  was = change.old_deduction.map(cents => amount(cents)) else "-"
  now = change.new_deduction.map(cents => amount(cents)) else "-"
  [amount(change.from), amount(change.to), was, now, difference]
}

fn columns(lines: [List<Text>]) -> Text {
  unicode.format_table(lines, List.filled(lines[0].size, unicode.Align.right))
}
