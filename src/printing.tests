import json
import server/scenarios { anonymous }
import ./definition { Definition }
import ./formula { Rate, Rounding }
import ./money { WageRange }
import ./samples { capped_levy, family_tax, flat_tax, income_tax, tax, with_dependants }
import ./scenes {
  ask, copy_of, latest_notice_path, manager, new_draft, publish, release_for, with_server,
}

expect [0, 5, -5, 123_456_789].map(amount) == ["0.00", "0.05", "-0.05", "1,234,567.89"]

fn latest_notice() -> Text { anonymous().get("{latest_notice_path()}/print").body }

test "a table and its correction are printed" with scenarios {
  with_server(() => {
    meg = manager("meg")
    id = publish(
      meg,
      Definition { ..tax(20), wages: WageRange { from: 0, to: 40_000 } },
      "2027-04-02",
    )
    _ = publish(
      meg,
      Definition { ..tax(25), wages: WageRange { from: 1_000, to: 41_000 } },
      "2027-04-09",
    )

    expect anonymous().get("/tables/{id}/print").body == """
      tax, weekly pay, edition 1
      For paydays from 2027-04-02.
      From 2027-04-09, this is replaced by edition 2.
      Each deduction is within 10.00 of the formula's.

      Wage from  Wage to  Deduction
           0.00   250.02       0.00
         250.03   350.07      20.01
         350.08   400.00      35.01

      """

    expect latest_notice() == """
      Correction issued 2027-03-01: tax, weekly pay, edition 2
      This replaces edition 1 for paydays from 2027-04-09.

      Wage from  Wage to    Was    Now   Change
           0.00     9.99   0.00      -  removed
         240.02   250.02   0.00  20.01   +20.01
         320.06   350.07  20.01  40.02   +20.01
         350.08   400.00  35.01  40.02    +5.01
         400.01   400.09      -  40.02    added
         400.10   410.00      -  51.26    added

      """
  })
}

test "a table is printed with a column for each number of dependants" with scenarios {
  with_server(() => {
    id = publish(manager("meg"), family_tax(), "2027-04-02")
    expect anonymous().get("/tables/{id}/print").body == """
      income-tax, weekly pay, edition 1
      For paydays from 2027-04-02.
      Each deduction is within 10.00 of the formula's.
      Use the column for the employee's number of dependants.
      For each dependant over 2, take 70.00 off the wage (stop at 0.00), and use column 2.
      If the wage paid is over 600.00, with more than 2 dependants, ask us instead.

      Wage from  Wage to      0      1      2
           0.00   250.02   0.00   0.00   0.00
         250.03   320.02  17.00   0.00   0.00
         320.03   390.02  31.00  17.00   0.00
         390.03   490.07  48.01  34.01  20.01
         490.08   545.06  68.02  49.51  35.51
         545.07   595.08  88.03  62.52  46.01
         595.09   600.00  99.02  71.02  51.51

      """
  })
}

test "a notice gives its new table's shortcut, and compares just the printed columns"
    with scenarios {
  with_server(() => {
    meg = manager("meg")
    first = publish(meg, family_tax(), "2027-04-02")
    second = copy_of(meg, first)
    _ = meg.put("/drafts/{second}", json.encode(with_dependants(income_tax(), 7_500, up_to: 3)))
    expect release_for(meg, second, "2027-04-09", revision: 2).status() == 201

    line = "For each dependant over 3, take 75.00 off the wage (stop at 0.00), and use column 3."
    expect anonymous().get("/tables/{second}/print").body.lines().has(line)
    notice = latest_notice()
    expect notice.lines()[2] == line and notice.count("For each dependant") == 1

    changed = notice.lines().map(text => text.trim())
    added = changed.filter(text => text.starts_with("3 "))
    expect added.size == 4 and added.all(text => text.ends_with("added"))
    expect not changed.any(text => text.starts_with("4 "))

    found = ask("2027-04-09", 60_000, dependants: 4, name: "income-tax")
    expect found.int_at("reduced_wage") == 52_500 and found.int_at("deduction") == 1_626
    expect ask("2027-04-08", 60_000, dependants: 4, name: "income-tax").int_at("deduction") == 2_001

    third = copy_of(meg, second)
    expect release_for(meg, third, "2027-04-16").status() == 201
    expect latest_notice() == """
      Correction issued 2027-03-01: income-tax, weekly pay, edition 3
      This replaces edition 2 for paydays from 2027-04-16.
      {line}
      If the wage paid is over 600.00, with more than 3 dependants, ask us instead.

      No deduction has changed.

      """

    plain = publish(meg, income_tax(), "2027-04-23")
    expect not latest_notice().contains("For each dependant")
    expect not anonymous().get("/tables/{plain}/print").contains("dependant")
  })
}

test "the shortcut is followed by one line on when to ask us, even if it suits the whole table"
    with scenarios {
  var capped = family_tax()
  capped.formula.wage_cap = 60_000
  (definition, limit) = each(
    (capped, "600.00"),
    (family_tax(), "600.00"),
    (with_dependants(income_tax(), 0, up_to: 2), "600.00"),
    (Definition { ..capped_levy(), name: "income-tax" }, "500.00"),
  )
  with_server(() => {
    meg = manager("meg")
    _ = publish(meg, income_tax(), "2040-01-06")
    id = publish(meg, definition, "2040-01-06")
    for page in [anonymous().get("/tables/{id}/print").body, latest_notice()] {
      expect page.contains(
        "use column 2.\nIf the wage paid is over {limit}, with more than 2 dependants, ask us instead.\n"
      )
      expect page.count("ask us") == 1
    }

    // With a cap of 600.00, 880.00 owes nothing, and the shortcut would take 51.51.
    wage = definition.wages.to + 28_000
    refused = ask("2040-01-06", wage, dependants: 6, name: "income-tax")
    expect refused.text_at("error") == "wage_out_of_range"
  })
}

test "the warning says that it's the wage paid that limits a deduction" with scenarios {
  with_server(() => {
    steep = with_dependants(flat_tax(100, 0, 500, permitted_error: 100), 10, up_to: 1)
    id = publish(manager("meg"), steep, "2040-01-06")
    words = "If a deduction is more than the wage paid, deduct only the wage paid."
    expect anonymous().get("/tables/{id}").text_at("warning") == words
    expect anonymous().get("/tables/{id}/print").body.lines()[5..7]
      == ["If the wage paid is over 5.00, with more than 1 dependant, ask us instead.", words]

    expect ask("2040-01-06", 120, dependants: 2).int_at("deduction") == 120
  })
}

test "a page never sends its reader to an edition that won't come into force" with scenarios {
  with_server(() => {
    meg = manager("meg")
    ids = ["2027-04-02", "2027-05-07", "2027-05-07"].map(payday => publish(meg, tax(), payday))
    for id in ids[..2] {
      page = anonymous().get("/tables/{id}/print").body
      expect page.contains("From 2027-05-07, this is replaced by edition 3.")
      expect page.count("replaced") == 1
      expect anonymous().get("/tables/{id}").text_at("replaced_by") == ids[2]
    }

    expect not anonymous().get("/tables/{ids[2]}/print").contains("replaced")
  })
}

test "a notice says so if its table has since been replaced" with scenarios {
  mistaken = each(tax(20), tax(52))  // The first gives a notice with no changes.
  with_server(() => {
    meg = manager("meg")
    _ = publish(meg, tax(20), "2027-04-02")
    _ = publish(meg, mistaken, "2027-05-07")
    path = latest_notice_path()
    expect not anonymous().get(path).contains("replaced")
    expect not anonymous().get("{path}/print").contains("replaced")

    corrected = publish(meg, tax(25), "2027-05-07")
    expect anonymous()
      .get("{path}/print")
      .contains("From 2027-05-07, this is replaced by edition 3.")
    expect anonymous().get(path).text_at("new_table_replaced_by") == corrected
  })
}

test "a notice says so if nothing changed" with scenarios {
  with_server(() => {
    meg = manager("meg")
    for _ in 0..2 { _ = publish(meg, tax(), "2027-04-02") }
    expect latest_notice().ends_with("\nNo deduction has changed.\n")
  })
}

fn mentions_old_allowance() -> Bool {
  (has_field, has_line) = (
    anonymous().get(latest_notice_path()).contains("dependant_allowance"),
    latest_notice().contains("The amount to take off"),
  )
  expect has_field == has_line
  has_field
}

test "a notice says so if just the allowance for dependants changed" with scenarios {
  with_server(() => {
    meg = manager("meg")
    var levy = flat_tax(10, 20_000, 30_000, permitted_error: 500)
    levy.formula.rates = [Rate { above: 0, percent: 10 }, Rate { above: 20_000, percent: 40 }]
    levy.formula.rounding = Rounding { step: 100, mode: :down }
    second = copy_of(meg, publish(meg, with_dependants(levy, 7_100, up_to: 1), "2040-01-06"))
    _ = meg.put("/drafts/{second}", json.encode(with_dependants(levy, 7_200, up_to: 1)))
    expect release_for(meg, second, "2040-01-13", revision: 2).status() == 201

    answers = ["2040-01-06", "2040-01-13"].map(payday => ask(payday, 29_900, dependants: 2))
    expect answers.map(answer => answer.int_at("deduction")) == [1_650, 1_350]
    expect latest_notice() == """
      Correction issued 2027-03-01: tax, weekly pay, edition 2
      This replaces edition 1 for paydays from 2040-01-13.
      For each dependant over 1, take 72.00 off the wage (stop at 0.00), and use column 1.
      If the wage paid is over 300.00, with more than 1 dependant, ask us instead.
      The amount to take off was 71.00, so work out again each deduction for more than 1 dependant.

      No deduction in the printed columns has changed.

      """

    shown = anonymous().get(latest_notice_path())
    expect shown.json_at("changes") == "[]"
    expect shown.json_at("dependant_allowance") == `{"old":7100,"new":7200}`
    expect not anonymous().get("/corrections").contains("dependant_allowance")

    expect release_for(meg, copy_of(meg, second), "2040-01-20").status() == 201
    expect not mentions_old_allowance()
    expect latest_notice().ends_with("ask us instead.\n\nNo deduction has changed.\n")
  })
}

test "a notice gives the old allowance only if both its tables have one, and they differ"
    with scenarios {
  with_server(() => {
    meg = manager("meg")
    for definition in [income_tax(), family_tax()] { _ = publish(meg, definition, "2040-01-06") }
    expect not mentions_old_allowance()

    _ = publish(meg, with_dependants(income_tax(), 7_500, up_to: 3), "2040-01-06")
    expect anonymous().get(latest_notice_path()).json_at("dependant_allowance")
      == `{"old":7000,"new":7500}`
    expect latest_notice().lines()[3..6] == [
      "If the wage paid is over 600.00, with more than 3 dependants, ask us instead.",
      "The amount to take off was 70.00, so work out again each deduction for more than 3 dependants.",
      "",
    ]

    for definition in [with_dependants(income_tax(), 7_500, up_to: 1), income_tax()] {
      _ = publish(meg, definition, "2040-01-06")
      expect not mentions_old_allowance()
    }
  })
}

test "a notice's lines come in order, and with no changes it prints no warning" with scenarios {
  with_server(() => {
    meg = manager("meg")
    steep = flat_tax(100, 0, 500, permitted_error: 100)
    _ = publish(meg, with_dependants(steep, 10, up_to: 1), "2040-01-06")
    paths = [("2040-02-03", "The allowance has doubled."), ("2040-03-02", "   ")].map(
      ((payday, reason)) => {
        id = new_draft(meg, with_dependants(steep, 20, up_to: 1))
        expect release_for(meg, id, payday, reason: reason).status() == 201
        latest_notice_path()
      }
    )

    expect anonymous().get("{paths[0]}/print").body == """
      Correction issued 2027-03-01: tax, weekly pay, edition 2
      This replaces edition 1 for paydays from 2040-02-03.
      From 2040-03-02, this is replaced by edition 3.
      The allowance has doubled.
      For each dependant over 1, take 0.20 off the wage (stop at 0.00), and use column 1.
      If the wage paid is over 5.00, with more than 1 dependant, ask us instead.
      The amount to take off was 0.10, so work out again each deduction for more than 1 dependant.
      If a deduction is more than the wage paid, deduct only the wage paid.

      Dependants  Wage from  Wage to   Was   Now  Change
               1       1.01     3.01  1.91  1.81   -0.10
               1       3.02     5.00  3.91  3.81   -0.10

      """

    // The JSON has the blank reason and the warning, and the page has neither.
    shown = anonymous().get(paths[1])
    expect shown.text_at("reason") == "   "
    expect shown.text_at("warning")
      == "If a deduction is more than the wage paid, deduct only the wage paid."
    expect anonymous().get("{paths[1]}/print").body == """
      Correction issued 2027-03-01: tax, weekly pay, edition 3
      This replaces edition 2 for paydays from 2040-03-02.
      For each dependant over 1, take 0.20 off the wage (stop at 0.00), and use column 1.
      If the wage paid is over 5.00, with more than 1 dependant, ask us instead.

      No deduction has changed.

      """
  })
}

test "a reason can't send commands to a printer" with scenarios {
  with_server(() => {
    meg = manager("meg")
    order = `{"revision":1,"payday":"2027-04-02","reason":"\u001b[2J"}`
    expect meg.post("/drafts/{new_draft(meg, tax())}/release", order).status() == 400
  })
}
