// Tests of released tables and their lists. lookups.tests has those that are just about lookups.
import server/scenarios { anonymous }
import /src/definition { Definition }
import /src/samples { flat_tax, income_tax, narrow_levy, tax, with_dependants }
import /src/scenes {
  ask, latest_notice_path, manager, new_draft, publish, release_for, with_server,
}

with scenarios

test "a wage that owes nothing loses nothing, in a lookup or on paper" {
  with_server(() => {
    id = publish(manager("meg"), Definition { ..income_tax(), name: "tax" }, "2027-04-02")
    expect [500, 20_000, 25_002, 25_003].map(wage => ask("2027-04-02", wage).int_at("deduction"))
      == [0, 0, 0, 2_001]

    page = anonymous().get("/tables/{id}/print")
    expect page.body.lines().has("     0.00   250.02       0.00")
    expect not page.contains("deduct only the wage")
    expect not anonymous().get("/tables/{id}").contains("warning")
  })
}

test "a later row may still need the warning, and a lookup still stops at the wage" {
  with_server(() => {
    id = publish(manager("meg"), flat_tax(100, 0, 500, permitted_error: 100), "2027-04-02")
    expect anonymous().get("/tables/{id}").json_at("rows")
      == `[{"from":0,"to":100,"deduction":0},{"from":101,"to":301,"deduction":201},`
        + `{"from":302,"to":500,"deduction":401}]`
    for path in ["/tables/{id}", "/tables/{id}/print"] {
      expect anonymous().get(path).contains("deduct only the wage")
    }

    expect [100, 101, 250].map(wage => ask("2027-04-02", wage).int_at("deduction")) == [0, 101, 201]
  })
}

test "a table with columns may need the warning, and a lookup in it stops at the wage" {
  with_server(() => {
    steep = with_dependants(flat_tax(100, 0, 500, permitted_error: 100), 150, up_to: 1)
    id = publish(manager("meg"), steep, "2027-04-02")
    for path in ["/tables/{id}", "/tables/{id}/print"] {
      expect anonymous().get(path).contains("deduct only the wage")
    }

    expect [0, 1].map(dependants => ask("2027-04-02", 260, dependants).int_at("deduction"))
      == [260, 201]
  })
}

test "a client who reads the rows as JSON is warned, as one who prints them is" {
  (from, is_needed) = each((1_999, true), (2_000, false))  // The first row deducts 2,000.
  with_server(() => {
    meg = manager("meg")
    _ = publish(meg, tax(10), "2027-04-02")
    id = publish(meg, flat_tax(50, from, 100_000, permitted_error: 1_000), "2027-04-02")
    for path in ["/tables/{id}", latest_notice_path()] {
      expect anonymous().get(path).contains(`"warning":"If a deduction is more`) == is_needed
    }
  })
}

test "a table is published with the definition that was drafted" {
  with_server(() => {
    definition = Definition { ..tax(), formula: Formula { ..tax().formula, deduction_cap: 15_000 } }
    meg = manager("meg")
    id = new_draft(meg, definition)
    drafted = meg.get("/drafts/{id}")
    expect release_for(meg, id, "2027-04-02").status() == 201

    shown = anonymous().get("/tables/{id}")
    for field in ["name", "period", "formula", "wages", "permitted_error"] {
      expect shown.json_at(field) == drafted.json_at("definition.{field}")
    }

    expect shown.int_at("row_count") == shown.int_at("rows.size")
    expect shown.text_at("released_on") == "2027-03-01"
  })
}

test "the period four_weekly only has a hyphen on paper" {
  with_server(() => {
    id = publish(manager("meg"), Definition { ..narrow_levy(), period: :four_weekly }, "2040-01-06")
    expect anonymous().get("/tables/{id}/print").body.lines()[0]
      == "levy, four-weekly pay, edition 1"
    expect anonymous().get("/tables/{id}").text_at("period") == "four_weekly"

    replies = ["four_weekly", "four-weekly", "weekly"].map(
      period => ask("2040-01-06", 40_000, name: "levy", period: period)
    )
    expect replies.map(reply => reply.status()) == [200, 400, 404]
    expect replies[0].int_at("deduction") == 8_010 and replies[2].text_at("error") == "no_table"
  })
}

// Follows `next` to the end of a list, and returns one field of each item.
fn read_pages(path: Str, limit: Int, field: Str) -> List<Text> {
  var found = List<Text>(), from = ""
  for _ in 0..10 {
    page = anonymous().get("{path}?limit={limit}&from={from}")
    expect page.int_at("items.size") <= limit
    for at in 0..page.int_at("items.size") { found.push(page.text_at("items.{at}.{field}")) }
    if page.json_at("next") == "null" { return found }
    from = page.text_at("next")
  }

  panic("the list doesn't end")
}

test "pages of any size give each table and each notice once, in order" {
  limit = each(1..=6)
  with_server(() => {
    meg = manager("meg")
    april = publish(meg, tax(), "2027-04-02")
    may = publish(meg, tax(), "2027-05-07")
    may_again = publish(meg, tax(), "2027-05-07")
    levy = publish(meg, Definition { ..tax(), name: "levy" }, "2027-06-04")
    march = publish(meg, tax(), "2027-03-05")
    expect read_pages("/tables", limit, "id") == [levy, march, april, may, may_again]
    expect read_pages("/corrections", limit, "old_table.id") == [march, april, may, april]
  })
}

test "each list takes a limit from 1 to 200" {
  with_server(() => {
    meg = manager("meg")
    for path in ["/tables", "/corrections", "/drafts"] {
      expect [0, 1, 200, 201].map(limit => meg.get("{path}?limit={limit}").status())
        == [400, 200, 200, 400]
    }
  })
}
