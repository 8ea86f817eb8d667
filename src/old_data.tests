// Starts the server on data from a build whose rows could charge a wage that owes nothing. The
// replies here are that build's. It released README.md's first example for 2040-01-06, and two
// editions of a levy. old_data/ is what it saved, so never write that again with a later build.
import server/scenarios { anonymous, start, write_file }
import ./main

with scenarios

const saved_files = embed "old_data/"
const old_table = "06649f4b978da88bb41d96d85f961b4d"
const old_notice = "06649f4b984d1056c47f694c0fa66408"

fn with_old_data(scene: fn()) {
  scenarios.run(main.main, autostart: false, () => {
    for (name, contents) in saved_files { write_file("data/{name}", contents) }
    start([])
    scene()
  })
}

fn deduction_on(payday: Str, wage: Int) -> Int {
  anonymous()
    .get("/lookup?name=income-tax&period=weekly&payday={payday}&wage={wage}")
    .int_at("deduction")
}

const warning = "If a deduction is more than the wage, deduct only the wage."

const old_rows = `[{"from":0,"to":30002,"deduction":1000},`
  + `{"from":30003,"to":40007,"deduction":3001},`
  + `{"from":40008,"to":50006,"deduction":5002},`
  + `{"from":50007,"to":55008,"deduction":7003},`
  + `{"from":55009,"to":60000,"deduction":9002}]`

test "an old table keeps its rows, its page and its lookups" {
  with_old_data(() => {
    shown = anonymous().get("/tables/{old_table}")
    expect shown.json_at("rows") == old_rows and shown.text_at("warning") == warning
    expect [500, 20_000].map(wage => deduction_on("2040-01-06", wage)) == [500, 1_000]
    expect anonymous().get("/tables/{old_table}/print").body == """
      income-tax, weekly pay, edition 1
      For paydays from 2040-01-06.
      Each deduction is within 10.00 of the formula's.
      If a deduction is more than the wage, deduct only the wage.

      Wage from  Wage to  Deduction
           0.00   300.02      10.00
         300.03   400.07      30.01
         400.08   500.06      50.02
         500.07   550.08      70.03
         550.09   600.00      90.02

      """
  })
}

test "an old notice keeps its changes and its page" {
  with_old_data(() => {
    shown = anonymous().get("/corrections/{old_notice}")
    expect shown.text_at("warning") == warning
    expect shown.json_at("changes")
      == `[{"from":2003,"to":3000,"old_deduction":100,"new_deduction":300,"difference":200}]`
    expect anonymous().get("/corrections/{old_notice}/print").body == """
      Correction issued 2027-01-09: levy, weekly pay, edition 2
      This replaces edition 1 for paydays from 2040-02-03.
      If a deduction is more than the wage, deduct only the wage.

      Wage from  Wage to   Was   Now  Change
          20.03    30.00  1.00  3.00   +2.00

      """
  })
}
