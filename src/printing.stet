// Lays out tables and notices as plain text, for clients who keep them on paper. This file has the
// two pages, and then the wording of their lines. printing/figures.stet has the columns of amounts.
import unicode
import ./changes { Change }
import ./formula { DependantAllowance, Dependants }
import ./low_wages { could_take_too_much }
import ./money { Cents }
import ./notice { Notice }
import ./release { Release }
import ./wage_table { Row, WageTable }

part printing/figures, printing/clerk, proofs/printing

pub fn table_page(released: Release, replacement: Frozen<Release>?) -> Text {
  claim result.contains(shortcut_lines(released.content))
  claim result.ends_with(columns(row_lines(released.content)))
  claim if could_take_too_much(released.content) { result.contains(low_wages.warning) }

  var heading = "{title(released)}\nFor paydays from {released.payday}.\n"
  heading.add(replacement_line(replacement))

  permitted_error = amount(released.content.definition.permitted_error)
  heading.add("Each deduction is within {permitted_error} of the formula's.\n")
  if released.content.has_dependants() {
    heading.add("Use the column for the employee's number of dependants.\n")
  }

  heading.add(shortcut_lines(released.content))
  page(heading, released.content, columns(row_lines(released.content)))
}

// `replacement` is the table that replaces `after` in its turn.
pub fn notice_page(
  notice: Notice,
  before: Release,
  after: Release,
  replacement: Frozen<Release>?,
) -> Text {
  claim result.contains(shortcut_lines(after.content))
  claim if changes.between(before.content, after.content).is_empty() {
    result.ends_with(
      if changes.allowance_change(before.content, after.content) is none {
        no_change
      } else {
        no_printed_change
      }
    )
  } else {
    result.ends_with(
      columns(
        change_lines(
          changes.between(before.content, after.content),
          changes.shows_dependants(before.content, after.content),
        )
      )
    ) and (result.contains(low_wages.warning) or not could_take_too_much(after.content))
  }

  claim if changes.between(before.content, after.content).is_empty()
      and result.ends_with(no_change) {
    changes.deduct_alike(before.content, after.content)
  }

  heading = notice_heading(notice, before, after, replacement)
  found = changes.between(before.content, after.content)
  if found.is_empty() {
    text = "{heading}{ending(before.content, after.content)}"
    proof ending_is_true(before.content, after.content, text)
    return text
  }

  shows_dependants = changes.shows_dependants(before.content, after.content)
  page(heading, after.content, columns(change_lines(found, shows_dependants)))
}

fn notice_heading(
  notice: Notice,
  before: Release,
  after: Release,
  replacement: Frozen<Release>?,
) -> Text {
  claim result.contains(shortcut_lines(after.content))

  var heading = "Correction issued {notice.issued_on}: {title(after)}\n"
  heading.add("This replaces edition {before.edition} for paydays from {after.payday}.\n")
  heading.add(replacement_line(replacement))
  if not notice.reason.is_blank() { heading.add("{notice.reason}\n") }
  "{heading}{shortcut_lines(after.content)}{old_allowance_line(before.content, after.content)}"
}

// The figures are those that a client will deduct from `content`.
fn page(heading: Str, content: WageTable, figures: Str) -> Text {
  claim result.starts_with(heading) and result.ends_with(figures)
  claim if could_take_too_much(content) { result.contains(low_wages.warning) }

  text = low_wages.warning_for(content) else return "{heading}\n{figures}"
  "{heading}{text}\n\n{figures}"
}

fn title(released: Release) -> Text {
  definition = released.content.definition
  "{definition.name}, {definition.period.name.replace("_", "-")} pay, edition {released.edition}"
}

// Each page with a table's figures has this line, so that nobody goes on using them for too long.
fn replacement_line(replacement: Frozen<Release>?) -> Text {
  successor = replacement else return ""
  "From {successor.payday}, this is replaced by edition {successor.edition}.\n"
}

// For those who read the rows, this stands in for what WageTable.look_up does past the last column.
fn shortcut_lines(content: WageTable) -> Text {
  claim match content.definition.formula.dependants {
    none => result == ""
    some(option) => result.starts_with(shortcut_line(option))
      and result.ends_with(limit_line(option, content.shortcut_limit()))
  }

  option = content.definition.formula.dependants else return ""
  shortcut_line(option) + limit_line(option, content.shortcut_limit())
}

fn shortcut_line(option: DependantAllowance) -> Text {
  "For each dependant over {option.up_to}, take {amount(option.allowance)} off the wage "
    + "(stop at 0.00), and use column {option.up_to}.\n"
}

// A lookup can tell when the shortcut is too far from the formula, but a reader can't. Every table
// needs this, since the shortcut can lead from a wage above it to one of its rows.
fn limit_line(option: DependantAllowance, limit: Cents) -> Text {
  most = option.up_to.with_noun("dependant")
  "If the wage paid is over {amount(limit)}, with more than {most}, ask us instead.\n"
}

fn old_allowance_line(before: WageTable, after: WageTable) -> Text {
  change = changes.allowance_change(before, after) else return ""
  most = after.definition.formula.last_column().with_noun("dependant")
  "The amount to take off was {amount(change.was)}, "
    + "so work out again each deduction for more than {most}.\n"
}

// A notice that lists no change ends with one of these, in place of its figures.
const no_change = "\nNo deduction has changed.\n"
const no_printed_change = "\nNo deduction in the printed columns has changed.\n"

// A new allowance for dependants may change deductions past the last column.
fn ending(before: WageTable, after: WageTable) -> Str {
  if changes.allowance_change(before, after) is none { no_change } else { no_printed_change }
}
