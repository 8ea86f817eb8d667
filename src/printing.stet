// Lays out tables and notices as plain text, for clients who keep them on paper.
import unicode
import ./changes { Change }
import ./notice { Notice }
import ./release { Release }

type Amount = Decimal(2)

fn amount(cents: Int) -> Text { Amount.units(cents).text().with_commas() }

fn title(released: Release) -> Text {
  definition = released.content.definition
  "{definition.name}, {definition.period.name.replace("_", "-")} pay, edition {released.edition}"
}

// On paper, this stands in for the limit that WageTable.look_up applies.
fn low_wage_warning(released: Release) -> Str {
  is_needed = released.content.rows.any(row => row.deduction > row.from)
  if is_needed {
    "If a deduction is more than the wage, deduct only the wage.\n"
  } else {
    ""
  }
}

pub fn table_page(released: Release, replacement: Frozen<Release>?) -> Text {
  var page = "{title(released)}\nFor paydays from {released.payday}.\n"
  if replacement is some(successor) {
    page.add("From {successor.payday}, this is replaced by edition {successor.edition}.\n")
  }

  permitted_error = amount(released.content.definition.permitted_error)
  page.add("Each deduction is within {permitted_error} of the formula's.\n")

  var lines: List<List<Text>> = [["Wage from", "Wage to", "Deduction"]]
  for row in released.content.rows {
    lines.push([amount(row.from), amount(row.to), amount(row.deduction)])
  }

  "{page}{low_wage_warning(released)}\n{columns(lines)}"
}

pub fn notice_page(notice: Notice, before: Release, after: Release) -> Text {
  var page = "Correction issued {notice.issued_on}: {title(after)}\n"
  page.add("This replaces edition {before.edition} for paydays from {after.payday}.\n")
  if not notice.reason.is_blank() { page.add("{notice.reason}\n") }

  found = changes.between(before.content, after.content)
  if found.is_empty() { return "{page}\nNo deduction has changed.\n" }

  var lines: List<List<Text>> = [["Wage from", "Wage to", "Was", "Now", "Change"]]
  for change in found { lines.push(change_cells(change)) }
  "{page}{low_wage_warning(after)}\n{columns(lines)}"
}

fn change_cells(change: Change) -> List<Text> {
  difference: Text = match change.difference {
    some(cents) => if cents > 0 { "+{amount(cents)}" } else { amount(cents) }
    none => if change.old_deduction is none { "added" } else { "removed" }
  }

  was = change.old_deduction.map(cents => amount(cents)) else "-"
  now = change.new_deduction.map(cents => amount(cents)) else "-"
  [amount(change.from), amount(change.to), was, now, difference]
}

fn columns(lines: [List<Text>]) -> Text {
  unicode.format_table(lines, List.filled(lines[0].size, unicode.Align.right))
}
