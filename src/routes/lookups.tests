// Tests of `GET /lookup`, whose handler is in tables.stet.
import server/scenarios { anonymous }
import /src/definition { Definition }
import /src/samples {
  capped_levy, family_tax, flat_tax, income_tax, rounded_levy, tax, with_dependants,
}
import /src/scenes { ask, lookup_path, manager, publish, with_server }

with scenarios

test "a lookup uses the table that's in force on its payday" {
  with_server(() => {
    meg = manager("meg")
    june = publish(meg, tax(30), "2027-06-04")
    _ = publish(meg, tax(10), "2027-04-02")
    april = publish(meg, tax(20), "2027-04-02")
    _ = publish(meg, Definition { ..tax(), period: :monthly }, "2027-03-05")
    for name in ["ta", "tax-b"] { _ = publish(meg, Definition { ..tax(), name }, "2027-03-05") }

    expect ask("2027-04-01", 0).text_at("error") == "no_table"
    for payday in ["2027-04-02", "2027-06-03"] {
      expect ask(payday, 0).text_at("table_id") == april
    }

    for payday in ["2027-06-04", "9999-12-31"] { expect ask(payday, 0).text_at("table_id") == june }

    listed = anonymous().get("/tables")
    expect listed.int_at("items.size") == 6
    expect listed.text_at("items.3.id") == april and listed.int_at("items.3.edition") == 3
  })
}

test "a lookup gives the row's deduction, but never more than the wage" {
  with_server(() => {
    _ = publish(manager("meg"), flat_tax(50, 1, 10_000, permitted_error: 1_000), "2027-04-02")
    for (wage, deduction) in [
      (1, 1),
      (1_002, 1_001),
      (4_002, 1_001),
      (4_003, 3_002),
      (10_000, 4_501),
    ] {
      expect ask("2027-04-02", wage).int_at("deduction") == deduction
    }

    for wage in [0, 10_001] {
      expect ask("2027-04-02", wage).text_at("error") == "wage_out_of_range"
    }

    expect ask("2027-04-02", -1).status() == 400
    expect ask("2027-04-31", 1).status() == 400
  })
}

test "a lookup uses the column for its dependants" {
  with_server(() => {
    _ = publish(manager("meg"), Definition { ..family_tax(), name: "tax" }, "2027-04-02")
    expect ask("2027-04-02", 45_000).int_at("deduction") == 4_801
    for dependants, deduction in [4_801, 3_401, 2_001] {
      found = ask("2027-04-02", 45_000, dependants)
      expect found.int_at("deduction") == deduction and not found.contains("reduced_wage")
      expect found.json_at("row") == `{"from":39003,"to":49007,"deductions":[4801,3401,2001]}`
    }

    for bad in ["-1", "100", "1.5", "two", ""] {
      expect anonymous().get("{lookup_path("2027-04-02", 45_000)}&dependants={bad}").status() == 400
    }

    for dependants in [1, 3] {
      expect ask("2027-04-02", 60_001, dependants).text_at("error") == "wage_out_of_range"
    }
  })
}

// An empty name is refused too, though there's then nothing to name.
fn refuses_parameter(query: Str, name: Str) -> Bool {
  reply = anonymous().get("/lookup?{query}")
  reply.status() == 400
    and reply.text_at("error") == "unknown_name"
    and reply.text_at("message").contains(name)
    and (name.is_empty() or reply.text_at("field") == name)
}

test "a lookup with a parameter that it doesn't know is refused, ahead of anything else" {
  with_server(() => {
    _ = publish(manager("meg"), family_tax(), "2040-01-06")
    day = "period=weekly&payday=2040-01-06"
    question = "name=income-tax&{day}&wage=60000"
    expect refuses_parameter("{question}&dependents=3", "dependents")
    expect refuses_parameter("{question}&Dependants=3", "Dependants")
    expect refuses_parameter("{question}&dependants=3&employee=7", "employee")
    expect refuses_parameter("name=levy&{day}&wage=60000&dependents=3", "dependents")
    expect refuses_parameter("name=income-tax&{day}&wage=60001&dependents=3", "dependents")
    expect refuses_parameter("name=income-tax&{day}&wages=60000", "wages")
    expect refuses_parameter("{question}&=3", "")

    for (query, deduction) in [
      ("{question}&dependants=3", 3_551),
      ("dependants=3&wage=60000&{day}&name=income-tax", 3_551),
      ("&{question}&&dependant%73=3&", 3_551),
      (question, 9_902),
    ] {
      expect anonymous().get("/lookup?{query}").int_at("deduction") == deduction
    }

    for path in ["/tables", "/corrections"] {
      expect anonymous().get("{path}?dependents=3").status() == 200
    }
  })
}

type Word = Text where it.size <= 40
type Place = Int where 0 <= it <= 4

// A parameter is put before one of the five, or that one is written in some way.
type Slip = added(Word) | repeated | renamed(Word) | suffixed(Word) | cut_short | capitalized | kept

test "a lookup is only answered if it understands every parameter" (slip: Slip, at: Place) {
  var parameters: List<(Text, Text)> = [
    ("name", "income-tax"),
    ("period", "weekly"),
    ("payday", "2040-01-06"),
    ("wage", "60000"),
    ("dependants", "3"),
  ]

  (known, meant) = (parameters.map(((name, _)) => name), copy parameters[at].0)
  written: Text = match slip {
    :added(word) | :renamed(word) => word
    :repeated | :kept => meant
    :suffixed(word) => meant + word
    :cut_short => meant[..meant.size - 1]
    :capitalized => meant.upper_ascii()
  }

  if slip is :added(_) | :repeated {
    parameters.insert(at, (written, "1"))
  } else {
    parameters[at].0 = written
  }

  query = parameters.map(((name, value)) => name.percent_encode() + "=" + value).join("&")
  with_server(() => {
    _ = publish(manager("meg"), family_tax(), "2040-01-06")
    if not known.has(written) {
      expect refuses_parameter(query, written)
    } else if parameters.map(((name, _)) => name) == known {
      expect anonymous().get("/lookup?{query}").int_at("deduction") == 3_551
    } else {
      expect anonymous().get("/lookup?{query}").status() == 400  // It has a parameter twice.
    }
  })
}

// An answer past the last column, as its reduced wage, its row's two ends and its deduction.
fn shortcut(wage: Int, dependants: Int) -> List<Int> {
  found = ask("2027-04-02", wage, dependants)
  ["reduced_wage", "row.from", "row.to", "deduction"].map(field => found.int_at(field))
}

fn has_too_many_dependants(wage: Int, dependants: Int) -> Bool {
  reply = ask("2027-04-02", wage, dependants)
  reply.status() == 422 and reply.text_at("error") == "dependants_out_of_range"
}

test "past the last column, a lookup takes the allowance off the wage for each extra dependant" {
  with_server(() => {
    id = publish(manager("meg"), Definition { ..family_tax(), name: "tax" }, "2027-04-02")
    expect shortcut(60_000, 3) == [53_000, 49_008, 54_506, 3_551]
    expect shortcut(60_000, 4) == [46_000, 39_003, 49_007, 2_001]
    expect shortcut(60_000, 5) == [39_000, 32_003, 39_002, 0]
    expect ask("2027-04-02", 60_000, dependants: 2).body
      == `{"table_id":"`
        + id
        + `","row":{"from":59509,"to":60000,"deductions":[9902,7102,5151]},"deduction":5151}`

    expect shortcut(46_003, 3) == [39_003, 39_003, 49_007, 2_001]
    expect shortcut(46_002, 3) == [39_002, 32_003, 39_002, 0]
    expect shortcut(45_000, 3) == [38_000, 32_003, 39_002, 0]
    for (wage, dependants) in [(5_000, 3), (45_000, 99), (60_000, 99)] {
      expect shortcut(wage, dependants) == [0, 0, 25_002, 0]
    }
  })
}

test "the paid wage and the reduced one both have to be in the table" {
  with_server(() => {
    upper = with_dependants(income_tax(40_000, 60_000), 7_000, up_to: 2)
    _ = publish(manager("meg"), Definition { ..upper, name: "tax" }, "2027-04-02")
    expect shortcut(47_000, 3) == [40_000, 40_000, 50_001, 2_200]
    expect ask("2027-04-02", 47_000, dependants: 3).json_at("row.deductions") == "[5000,3600,2200]"
    expect has_too_many_dependants(46_999, 3) and has_too_many_dependants(60_000, 99)
    for wage in [39_999, 60_001] {
      expect ask("2027-04-02", wage, dependants: 3).text_at("error") == "wage_out_of_range"
    }
  })
}

test "past the last column, a deduction stops at the wage that was paid" {
  with_server(() => {
    steep = with_dependants(flat_tax(100, 0, 500, permitted_error: 100), 10, up_to: 1)
    id = publish(manager("meg"), steep, "2027-04-02")
    expect anonymous().get("/tables/{id}").json_at("rows")
      == `[{"from":0,"to":100,"deductions":[0,0]},{"from":101,"to":301,"deductions":[201,191]},`
        + `{"from":302,"to":500,"deductions":[401,391]}]`
    expect shortcut(300, 2) == [290, 101, 301, 191]
    expect shortcut(120, 2) == [110, 101, 301, 120]
  })
}

test "over a wage cap, a lookup is refused just when the shortcut is outside the error" {
  with_server(() => {
    _ = publish(manager("meg"), capped_levy(), "2027-04-02")
    expect shortcut(50_000, 3)[0] == 43_000 and shortcut(50_001, 3)[0] == 43_001
    expect shortcut(100_000, 99)[3] == 0

    // These owe 2,900 and 0, and the shortcut would take about 3,600 from each.
    expect has_too_many_dependants(100_000, 3) and has_too_many_dependants(100_000, 8)
  })
}

test "the shortcut never charges a wage that owes nothing, even within the error" {
  with_server(() => {
    _ = publish(manager("meg"), capped_levy(permitted_error: 3_500), "2027-04-02")

    // These owe 100 and 0, and both are reduced to a wage in the same row.
    expect shortcut(100_000, 7) == [65_000, 35_005, 100_000, 2_850]
    expect has_too_many_dependants(100_000, 8)
  })
}

test "a lookup is refused if rounding up leaves the shortcut outside the error" {
  with_server(() => {
    _ = publish(manager("meg"), rounded_levy(), "2027-04-02")
    expect has_too_many_dependants(60, 2)  // It owes 60, and the shortcut would take 50.
    expect shortcut(500, 2)[3] == 100
  })
}

test "a table without the option has just the column for no dependants" {
  with_server(() => {
    _ = publish(manager("meg"), tax(), "2027-04-02")
    expect ask("2027-04-02", 45_000, dependants: 0).body == ask("2027-04-02", 45_000).body
    expect ask("2027-04-02", 45_000, dependants: 1).text_at("error") == "dependants_out_of_range"
  })
}
