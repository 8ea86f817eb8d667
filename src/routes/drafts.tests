import server/scenarios
import /src/samples { tax }
import /src/scenes { specialist, with_server }

test "a draft is saved as it was written" with scenarios {
  with_server(() => {
    created = specialist("sam").post("/drafts", json.encode(tax()))
    expect created.status() == 201
    expect created.json_at("definition") == json.encode(tax())
  })
}

test "a definition that makes no sense is refused" with scenarios {
  with_server(() => {
    sam = specialist("sam")
    for (good, bad) in [
      (`"tax"`, `"Tax"`),
      (`"weekly"`, `"hourly"`),
      (`"from":0`, `"from":100001`),
      (`"to":100000`, `"to":100000000001`),
      (`"permitted_error":1000`, `"permitted_error":-1`),
      (`"amount":20000`, `"amount":200.5`),
      (`20.0000`, `100.0001`),
      (`20.0000`, `20.00001`),
      (`20.0000`, `-1`),
      (`"rates":[`, `"rates":[{"above":0,"percent":1},`),
      (`"rates":[`, `"rates":[{"above":5,"percent":1},`),
      (`"step":1`, `"step":0`),
      (`"allowances"`, `"alowances"`),
    ] {
      expect sam.post("/drafts", json.encode(tax()).replace(good, bad)).status() == 400
    }
  })
}
