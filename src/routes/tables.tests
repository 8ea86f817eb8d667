import server/scenarios { Reply, anonymous }
import /src/definition { Definition }
import /src/samples { tax }
import /src/scenes { manager, publish, with_server }

with scenarios

fn ask(payday: Str, wage: Int) -> Reply {
  anonymous().get("/lookup?name=tax&period=weekly&payday={payday}&wage={wage}")
}

test "a lookup uses the table that's in force on its payday" {
  with_server(() => {
    meg = manager("meg")
    june = publish(meg, tax(30), "2027-06-04")
    _ = publish(meg, tax(10), "2027-04-02")
    april = publish(meg, tax(20), "2027-04-02")
    _ = publish(meg, Definition { ..tax(), period: :monthly }, "2027-03-05")
    for name in ["ta", "tax-b"] { _ = publish(meg, Definition { ..tax(), name }, "2027-03-05") }

    expect ask("2027-04-01", 0).text_at("error") == "no_table"
    for payday in ["2027-04-02", "2027-06-03"] {
      expect ask(payday, 0).text_at("table_id") == april
    }

    for payday in ["2027-06-04", "9999-12-31"] { expect ask(payday, 0).text_at("table_id") == june }

    listed = anonymous().get("/tables")
    expect listed.int_at("items.size") == 6
    expect listed.text_at("items.3.id") == april and listed.int_at("items.3.edition") == 3
  })
}

test "a lookup gives the row's deduction, but never more than the wage" {
  with_server(() => {
    _ = publish(
      manager("meg"),
      Definition { ..tax(), wages: WageRange { from: 1, to: 100_000 } },
      "2027-04-02",
    )
    for (wage, deduction) in [
      (1, 1),
      (1_001, 1_000),
      (30_002, 1_000),
      (30_003, 3_001),
      (100_000, 15_003),
    ] {
      expect ask("2027-04-02", wage).int_at("deduction") == deduction
    }

    for wage in [0, 100_001] {
      expect ask("2027-04-02", wage).text_at("error") == "wage_out_of_range"
    }

    expect ask("2027-04-02", -1).status() == 400
    expect ask("2027-04-31", 1).status() == 400
  })
}

test "a client who reads the rows as JSON is warned, as one who prints them is" {
  (from, is_needed) = each((999, true), (1_000, false))
  with_server(() => {
    meg = manager("meg")
    _ = publish(meg, tax(10), "2027-04-02")
    id = publish(meg, Definition { ..tax(), wages: WageRange { from, to: 100_000 } }, "2027-04-02")
    notice_id = anonymous().get("/corrections").text_at("items.0.id")
    for path in ["/tables/{id}", "/corrections/{notice_id}"] {
      expect anonymous().get(path).contains(`"warning":"If a deduction is more`) == is_needed
    }
  })
}
