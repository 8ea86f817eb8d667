// The columns of amounts at the foot of a page: a table's rows, or a notice's changes.
part of printing

type Amount = Decimal(2)

fn amount(cents: Int) -> Text { Amount.units(cents).text().with_commas() }

fn row_lines(content: WageTable) -> List<List<Text>> {
  claim result.size == content.rows.size + 1 and result[0] == row_headings(content)
  claim every at, row in content.rows { result[at + 1] == row_cells(row) }

  var lines: List<List<Text>> = [row_headings(content)]
  for row in content.rows { lines.push(row_cells(row)) }
  lines
}

fn row_headings(content: WageTable) -> List<Text> {
  claim if content.definition.formula.dependants is some(option) {
    result.size == option.up_to + 3
      and result[0] == "Wage from"
      and result[1] == "Wage to"
      and every dependants in 0..=option.up_to { result[dependants + 2] == "{dependants}" }
  } else {
    result == ["Wage from", "Wage to", "Deduction"]
  }

  option = content.definition.formula.dependants else return ["Wage from", "Wage to", "Deduction"]
  var headings: List<Text> = ["Wage from", "Wage to"]
  for dependants in 0..option.up_to + 1 { headings.push("{dependants}") }
  headings
}

fn row_cells(row: Row) -> List<Text> {
  claim result.size == row.deductions.size + 2
    and result[0] == amount(row.from)
    and result[1] == amount(row.to)
  claim every at, deduction in row.deductions { result[at + 2] == amount(deduction) }

  var cells: List<Text> = [amount(row.from), amount(row.to)]
  for deduction in row.deductions { cells.push(amount(deduction)) }
  cells
}

fn change_lines(found: [Change], shows_dependants: Bool) -> List<List<Text>> {
  claim result.size == found.size + 1
  claim if shows_dependants {
    result[0] == ["Dependants", "Wage from", "Wage to", "Was", "Now", "Change"]
      and every at, change in found {
        result[at + 1] == ["{change.dependants}"] + change_cells(change)
      }
  } else {
    result[0] == ["Wage from", "Wage to", "Was", "Now", "Change"]
      and every at, change in found { result[at + 1] == change_cells(change) }
  }

  var lines: List<List<Text>> = [["Wage from", "Wage to", "Was", "Now", "Change"]]
  if shows_dependants { lines[0].insert(0, "Dependants") }
  for change in found {
    var cells = change_cells(change)
    if shows_dependants { cells.insert(0, "{change.dependants}") }
    lines.push(cells)
  }

  lines
}

fn change_cells(change: Change) -> List<Text> {
  claim result.size == 5 and result[0] == amount(change.from) and result[1] == amount(change.to)
  claim if change.old_deduction is some(cents) {
    result[2] == amount(cents)
  } else {
    result[2] == "-"
  }

  claim if change.new_deduction is some(cents) {
    result[3] == amount(cents)
  } else {
    result[3] == "-"
  }

  claim if change.difference is some(cents) {
    if cents > 0 { result[4] == "+" + amount(cents) } else { result[4] == amount(cents) }
  }

  difference: Text = match change.difference {
    some(cents) => if cents > 0 { "+{amount(cents)}" } else { amount(cents) }
    none => if change.old_deduction is none { "added" } else { "removed" }
  }

  was = change.old_deduction.map(cents => amount(cents)) else "-"
  now = change.new_deduction.map(cents => amount(cents)) else "-"
  [amount(change.from), amount(change.to), was, now, difference]
}

fn columns(lines: [List<Text>]) -> Text {
  unicode.format_table(lines, List.filled(lines[0].size, unicode.Align.right))
}
