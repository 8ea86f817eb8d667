import json
import tasks
import server/scenarios { anonymous }
import /src/definition { Definition }
import /src/formula { Formula }
import /src/samples { flat_tax, tax, with_dependants }
import /src/scenes {
  ask, copy_table, latest_notice_path, manager, new_draft, new_example, publish, release_for,
  replacements, specialist, with_server,
}

with scenarios

test "a correction tells clients which wages changed, and by how much" {
  with_server(() => {
    meg = manager("meg")
    first = publish(meg, tax(), "2027-04-02")
    _ = publish(meg, Definition { ..tax(), period: :monthly }, "2027-04-02")
    expect replacements().is_empty()

    capped = Definition { ..tax(), formula: Formula { ..tax().formula, deduction_cap: 15_000 } }
    second = new_draft(meg, capped)
    expect release_for(meg, second, "2027-04-09", reason: "The cap was left out.").status() == 201
    expect replacements() == [(first, second)]

    notice_id = anonymous().get("/tables/{first}").text_at("corrections.0")
    notice = anonymous().get("/corrections/{notice_id}")
    expect notice.text_at("reason") == "The cap was left out."
    expect notice.text_at("new_table.payday") == "2027-04-09"
    expect notice.json_at("changes")
      == `[{"from":85033,"to":95037,"old_deduction":14007,"new_deduction":14003,"difference":-4},`
        + `{"from":95038,"to":100000,"old_deduction":15504,"new_deduction":14003,"difference":-1501}]`
  })
}

// Each change as its dependants, its wages, and its old and new deduction.
fn changes_at(path: Str) -> List<Text> {
  notice = anonymous().get(path)
  List.filled_by(notice.int_at("changes.size"), at => {
    ["dependants", "from", "to", "old_deduction", "new_deduction"]
      .map(field => notice.json_at("changes.{at}.{field}"))
      .join(" ")
  })
}

test "notices go column by column, as a table gains, changes and loses its columns" {
  with_server(() => {
    var levy = flat_tax(10, 0, 4_999, permitted_error: 100)
    levy.formula.rounding.mode = :down
    meg = manager("meg")
    _ = publish(meg, levy, "2027-04-02")

    _ = publish(meg, with_dependants(levy, 2_000, up_to: 1), "2027-04-09")
    gained = latest_notice_path()
    expect changes_at(gained)
      == ["0 1010 3009 201 200", "0 3010 3019 201 400", "1 0 3009 null 0", "1 3010 4999 null 200"]

    expect anonymous().get("{gained}/print").body == """
      Correction issued 2027-03-01: tax, weekly pay, edition 2
      This replaces edition 1 for paydays from 2027-04-09.
      For each dependant over 1, take 20.00 off the wage (stop at 0.00), and use column 1.
      If the wage paid is over 49.99, with more than 1 dependant, ask us instead.

      Dependants  Wage from  Wage to   Was   Now  Change
               0      10.10    30.09  2.01  2.00   -0.01
               0      30.10    30.19  2.01  4.00   +1.99
               1       0.00    30.09     -  0.00   added
               1      30.10    49.99     -  2.00   added

      """

    _ = publish(meg, with_dependants(levy, 4_000, up_to: 1), "2027-04-16")
    changed = latest_notice_path()
    expect changes_at(changed)
      == ["0 1010 3009 200 201", "0 3010 3019 400 201", "1 3010 4999 200 0"]

    _ = publish(meg, levy, "2027-04-23")
    lost = latest_notice_path()
    expect anonymous().get(lost).json_at("changes")
      == `[{"dependants":1,"from":0,"to":4999,"old_deduction":0,"new_deduction":null,"difference":null}]`
    expect anonymous()
      .get("{lost}/print").body
      .ends_with("1       0.00    49.99  0.00    -  removed\n")

    editions = anonymous().get("/tables")
    plain_rows = `[{"from":0,"to":1009,"deduction":0},{"from":1010,"to":3019,"deduction":201},`
      + `{"from":3020,"to":4999,"deduction":400}]`
    for at, rows in [
      plain_rows,
      `[{"from":0,"to":1009,"deductions":[0,0]},{"from":1010,"to":3009,"deductions":[200,0]},`
        + `{"from":3010,"to":4999,"deductions":[400,200]}]`,
      `[{"from":0,"to":1009,"deductions":[0,0]},{"from":1010,"to":3019,"deductions":[201,0]},`
        + `{"from":3020,"to":4999,"deductions":[400,0]}]`,
      plain_rows,
    ] {
      expect anonymous().get("/tables/{editions.text_at("items.{at}.id")}").json_at("rows") == rows
    }

    // It's the table in force that has to have the column.
    replies = ["02", "09", "23"].map(day => ask("2027-04-{day}", 4_000, dependants: 1))
    expect replies[1].int_at("deduction") == 200
    for at in [0, 2] {
      expect replies[at].text_at("error") == "dependants_out_of_range"
    }
  })
}

test "a copy of a released table is held to its approved examples" {
  with_server(() => {
    (sam, meg) = (specialist("sam"), manager("meg"))
    first = new_draft(sam, tax(20))
    example_id = meg.post("{new_example(sam, first, 50_000, 6_000)}/approve", "").text_at("id")
    _ = release_for(meg, first, "2027-04-02")

    copied = copy_table(sam, first)
    expect copied.json_at("definition") == json.encode(tax(20))
    second = copied.text_at("id")
    _ = sam.put("/drafts/{second}", json.encode(tax(21)))
    expect release_for(meg, second, "2027-04-02", revision: 2).text_at("error")
      == "example_disagrees"

    expect meg.delete("/drafts/{second}/examples/{example_id}").status() == 204
    expect release_for(meg, second, "2027-04-02", revision: 2).status() == 201
    expect replacements() == [(first, second)]
  })
}

test "correcting this year's table reissues the notice for next year's" {
  with_server(() => {
    meg = manager("meg")
    current = publish(meg, tax(20), "2027-04-02")
    mistaken = publish(meg, tax(52), "2028-04-07")
    next = publish(meg, tax(25), "2028-04-07")
    corrected = publish(meg, tax(21), "2027-05-07")
    expect replacements() == [
      (current, mistaken),
      (mistaken, next),
      (current, next),
      (current, corrected),
      (corrected, next),
    ]
  })
}

test "correcting next year's table tells clients how it differs from this year's" {
  with_server(() => {
    meg = manager("meg")
    current = publish(meg, tax(20), "2027-04-02")
    mistaken = publish(meg, tax(52), "2028-04-07")
    next = publish(meg, tax(25), "2028-04-07")
    expect anonymous().get("/tables/{current}").text_at("replaced_by") == next
    expect replacements() == [(current, mistaken), (mistaken, next), (current, next)]
  })
}

test "a series' first notice doesn't say that it's reissued, or that a table was corrected" {
  with_server(() => {
    meg = manager("meg")
    next = publish(meg, tax(25), "2028-04-07")
    current = publish(meg, tax(20), "2027-04-02")
    expect replacements() == [(current, next)]
    expect anonymous().get("/corrections").text_at("items.0.reason")
      == "A table has been added for earlier paydays."
  })
}

test "the manager's reason goes with the table that's corrected, and each reissue says why" {
  with_server(() => {
    meg = manager("meg")
    for payday in ["2027-04-02", "2027-05-07", "2027-06-04"] { _ = publish(meg, tax(), payday) }
    expect release_for(meg, new_draft(meg, tax(21)), "2027-05-07", reason: "Typo").status() == 201

    listed = anonymous().get("/corrections")
    for at, (old_edition, new_edition, reason) in [
      (4, 3, "Reissued, because the table before this payday has been corrected."),
      (1, 4, "Reissued, because this payday's table has been corrected."),
      (2, 4, "Typo"),
    ] {
      expect listed.int_at("items.{at}.old_table.edition") == old_edition
      expect listed.int_at("items.{at}.new_table.edition") == new_edition
      expect listed.text_at("items.{at}.reason") == reason
    }
  })
}

test "when two corrections are released at once, the second is compared with the first" {
  with_server(() => {
    managers = [manager("meg"), manager("mo")]
    first = publish(managers[0], tax(20), "2027-04-02")
    ids = [new_draft(managers[0], tax(21)), new_draft(managers[1], tax(22))]
    replies = simulate(
      only: [],
      () => tasks.map_index(2, at => release_for(managers[at], ids[at], "2027-04-02")),
    )
    (second, third) = if replies[0].int_at("edition") == 2 {
      (ids[0], ids[1])
    } else {
      (ids[1], ids[0])
    }

    expect replacements() == [(first, second), (second, third)]
  })
}
