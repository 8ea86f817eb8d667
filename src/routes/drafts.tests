import server/scenarios
import /src/samples { family_tax, tax }
import /src/scenes { new_draft, specialist, with_server }

test "a draft is saved as it was written" with scenarios {
  with_server(() => {
    created = specialist("sam").post("/drafts", json.encode(tax()))
    expect created.status() == 201
    expect created.json_at("definition") == json.encode(tax())
  })
}

test "a definition that makes no sense is refused" with scenarios {
  with_server(() => {
    sam = specialist("sam")
    for (good, bad) in [
      (`"tax"`, `"Tax"`),
      (`"weekly"`, `"hourly"`),
      (`"from":0`, `"from":100001`),
      (`"to":100000`, `"to":100000000001`),
      (`"permitted_error":1000`, `"permitted_error":-1`),
      (`"amount":20000`, `"amount":200.5`),
      (`20.0000`, `100.0001`),
      (`20.0000`, `20.00001`),
      (`20.0000`, `-1`),
      (`"rates":[`, `"rates":[{"above":0,"percent":1},`),
      (`"rates":[`, `"rates":[{"above":5,"percent":1},`),
      (`"step":1`, `"step":0`),
      (`"allowances"`, `"alowances"`),
    ] {
      expect sam.post("/drafts", json.encode(tax()).replace(good, bad)).status() == 400
    }
  })
}

test "a formula may have 50 rates and 50 allowances, and no more" with scenarios {
  with_server(() => {
    (sam, body) = (specialist("sam"), json.encode(tax()))
    (rate, allowance) = (`{"above":0,"percent":20.0000}`, `{"name":"personal","amount":20000}`)
    for (count, status) in [(50, 201), (51, 400)] {
      rates = List.filled_by(count, at => json.object().put("above", at).put("percent", 1).finish())
      allowances = List.filled(count, Text(allowance))
      expect sam.post("/drafts", body.replace(rate, rates.join(","))).status() == status
      expect sam.post("/drafts", body.replace(allowance, allowances.join(","))).status() == status
    }
  })
}

test "a draft keeps its allowance for dependants, and a bad one is refused" with scenarios {
  with_server(() => {
    (sam, body) = (specialist("sam"), json.encode(family_tax()))
    option = `{"allowance":7000,"up_to":2}`
    for good in [option, `{"allowance":0,"up_to":1}`, `{"allowance":100000000000,"up_to":10}`] {
      created = sam.post("/drafts", body.replace(option, good))
      expect created.json_at("definition.formula.dependants") == good
    }

    id = new_draft(sam, tax())
    for bad in [
      `{"allowance":7000,"up_to":0}`,
      `{"allowance":7000,"up_to":11}`,
      `{"allowance":-1,"up_to":2}`,
      `{"allowance":100000000001,"up_to":2}`,
      `{"allowance":7000}`,
      `{"up_to":2}`,
      `2`,
    ] {
      expect sam.post("/drafts", body.replace(option, bad)).status() == 400
      expect sam.put("/drafts/{id}", body.replace(option, bad)).status() == 400
    }

    expect sam.post("/drafts", body.replace(option, "null")).json_at("definition")
      == json.encode(samples.income_tax())
  })
}

test "the preview follows each revision" with scenarios {
  with_server(() => {
    sam = specialist("sam")
    id = new_draft(sam, tax(20))
    first = sam.get("/drafts/{id}/rows")
    expect first.int_at("revision") == 1 and first.int_at("rows.size") == 9

    expect sam.put("/drafts/{id}", json.encode(tax(10))).int_at("revision") == 2
    expect sam.get("/drafts/{id}").json_at("definition") == json.encode(tax(10))
    rows = sam.get("/drafts/{id}/rows")
    expect rows.int_at("revision") == 2 and rows.int_at("rows.size") == 5
    expect rows.json_at("rows.0") == `{"from":0,"to":30004,"deduction":0}`
    expect rows.json_at("rows.1") == `{"from":30005,"to":50014,"deduction":2001}`
  })
}

test "a table of too many rows is refused, and not cut short" with scenarios {
  with_server(() => {
    sam = specialist("sam")
    refused = sam.get("/drafts/{new_draft(sam, Definition { ..tax(), permitted_error: 0 })}/rows")
    expect refused.status() == 422 and refused.text_at("error") == "too_many_rows"
  })
}

test "drafts are listed newest first, until they're deleted" with scenarios {
  with_server(() => {
    sam = specialist("sam")
    (older, newer) = (new_draft(sam, tax()), new_draft(sam, tax()))
    first = sam.get("/drafts?limit=1")
    expect first.text_at("items.0.id") == newer
    expect sam.get("/drafts?from={first.text_at("next")}").text_at("items.0.id") == older

    expect sam.delete("/drafts/{newer}").status() == 204
    expect sam.get("/drafts").int_at("items.size") == 1
    expect sam.delete("/drafts/{newer}").status() == 404
    expect sam.put("/drafts/{newer}", json.encode(tax())).status() == 404
  })
}
