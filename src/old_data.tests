// Starts the server on two sets of data that earlier builds saved, and expects those builds'
// replies. Never write either folder again with a later build.
import settings
import system { FakeDisk }
import zone { Zone }
import server/saved_state
import server/scenarios { anonymous, kill, start, write_file }
import ./access { Role }
import ./draft { Draft }
import ./main
import ./samples { date, income_tax, table_of }
import ./scenes { ask, copy_of, copy_table, release_for, session, staff_path }
import ./state { State, database }

fn with_files(files: [(Str, [u8])], scene: fn()) {
  // Tests use fast password hashes, so the saved admin can't sign in, and this adds another.
  new_admin = ["ADMIN_NAME=bo", "ADMIN_PASSWORD=bo password"]
  scenarios.run(main.main, autostart: false, settings: new_admin, () => {
    for (name, contents) in files { write_file("data/{name}", contents) }
    start([])
    scene()
  })
}

// The first set is from before a row had to deduct 0 from a wage that owes nothing. It has
// README.md's first example, released for 2040-01-06, and two editions of a levy with their notice.
const files_before_zero_rows = embed "data_before_zero_rows/"
const tax_table = "06649f4b978da88bb41d96d85f961b4d"
const levy_notice = "06649f4b984d1056c47f694c0fa66408"

const warning = "If a deduction is more than the wage paid, deduct only the wage paid."

const tax_rows = `[{"from":0,"to":30002,"deduction":1000},`
  + `{"from":30003,"to":40007,"deduction":3001},`
  + `{"from":40008,"to":50006,"deduction":5002},`
  + `{"from":50007,"to":55008,"deduction":7003},`
  + `{"from":55009,"to":60000,"deduction":9002}]`

test "a table from before zero rows keeps its rows, its page and its lookups" with scenarios {
  with_files(files_before_zero_rows, () => {
    shown = anonymous().get("/tables/{tax_table}")
    expect shown.json_at("rows") == tax_rows and shown.text_at("warning") == warning
    expect [500, 20_000].map(
      wage => ask("2040-01-06", wage, name: "income-tax").int_at("deduction")
    ) == [500, 1_000]
    expect anonymous().get("/tables/{tax_table}/print").body == """
      income-tax, weekly pay, edition 1
      For paydays from 2040-01-06.
      Each deduction is within 10.00 of the formula's.
      If a deduction is more than the wage paid, deduct only the wage paid.

      Wage from  Wage to  Deduction
           0.00   300.02      10.00
         300.03   400.07      30.01
         400.08   500.06      50.02
         500.07   550.08      70.03
         550.09   600.00      90.02

      """
  })
}

test "a notice from before zero rows keeps its changes and its page" with scenarios {
  with_files(files_before_zero_rows, () => {
    shown = anonymous().get("/corrections/{levy_notice}")
    expect shown.text_at("warning") == warning
    expect shown.json_at("changes")
      == `[{"from":2003,"to":3000,"old_deduction":100,"new_deduction":300,"difference":200}]`
    expect anonymous().get("/corrections/{levy_notice}/print").body == """
      Correction issued 2027-01-09: levy, weekly pay, edition 2
      This replaces edition 1 for paydays from 2040-02-03.
      If a deduction is more than the wage paid, deduct only the wage paid.

      Wage from  Wage to   Was   Now  Change
          20.03    30.00  1.00  3.00   +2.00

      """
  })
}

test "releasing a copy mends such a table from its payday on, with a notice" with scenarios {
  with_files(files_before_zero_rows, () => {
    bo = session("bo")
    mended = copy_of(bo, tax_table)
    expect release_for(bo, mended, "2040-01-13").int_at("edition") == 2

    kill()
    start([])
    shown = anonymous().get("/tables/{mended}")
    expect shown.int_at("rows.size") == 6
    for at, row in table_of(income_tax()).rows {
      expect ["from", "to", "deduction"].map(field => shown.int_at("rows.{at}.{field}"))
        == [row.from, row.to, row.deductions[0]]
    }

    replaced = anonymous().get("/tables/{tax_table}")
    expect replaced.json_at("rows") == tax_rows
    expect ["2040-01-12", "2040-01-13"].map(
      payday => ask(payday, 20_000, name: "income-tax").int_at("deduction")
    ) == [1_000, 0]

    notice = anonymous().get("/corrections/{replaced.text_at("corrections.0")}")
    expect notice.int_at("changes.size") == 10
    expect notice.json_at("changes.0")
      == `{"from":0,"to":25002,"old_deduction":1000,"new_deduction":0,"difference":-1000}`
    expect notice.json_at("changes.1")
      == `{"from":25003,"to":30002,"old_deduction":1000,"new_deduction":2001,"difference":1001}`
  })
}

test "a new admin can dismiss one that an earlier build added" with scenarios {
  with_files(files_before_zero_rows, () => {
    bo = session("bo")
    expect bo.delete(staff_path(bo, "ada")).status() == 204
    expect bo.get("/staff").json_at("items.0.disabled") == "true"
  })
}

fn disk_before_zero_rows() -> FakeDisk {
  var disk = FakeDisk.new()
  for (name, contents) in files_before_zero_rows { disk.files["data/{name}"] = contents }
  disk
}

// This would be in state.tests, but only old data has a table that breaks the rule.
test "rows that charge a wage that owes nothing can't be released again"
    with Fs, Disk, FileInfo, FileControl = disk_before_zero_rows(),
      settings.Given = settings.give(Zone.new_utc()) {
  with saved_state.Store = database.open_in("data") {
    released = database.state().release(tax_table)
    var before = State {}
    before.drafts.insert("again", Draft(released.content.definition))

    var after = copy before
    var tx = saved_state.fake_tx("ada", date("2027-03-01").start_of_day(), Role.admin.rank)
    after.releases.insert("again", released)
    saved_state.run_rules(before, after, edit tx)
    expect tx.broken_rule.map(broken => "{broken.text()}")
      == "a new table takes nothing from a wage that owes nothing"
  }
}

// The second set is from the last build that knew nothing of dependants. It has a levy with an
// approved example, and a draft that's a copy of it.
const files_before_dependants = embed "data_before_dependants/"
const levy_table = "0664a023bd8d90236a87201ee702d3a6"
const levy_draft = "0664a023bedd80846238c3b1ef1740b0"

const levy_formula =
  `{"allowances":[],"rates":[{"above":0,"percent":10.0000}],"rounding":{"step":1,"mode":"down"}}`

const levy_rows = `[{"from":0,"to":1009,"deduction":0},{"from":1010,"to":3019,"deduction":201},`
  + `{"from":3020,"to":4999,"deduction":400}]`

const levy_examples =
  `[{"id":"0664a023bde380b7123f0acfc3552e5b","wage":4500,"deduction":450,"note":"by hand",`
    + `"approved_by":"m0664a023a60a08f5b3b801a21761177c","formula_gives":450,"agrees":true}]`

test "a table, a draft and their examples from before dependants read the same" with scenarios {
  with_files(files_before_dependants, () => {
    shown = anonymous().get("/tables/{levy_table}")
    expect shown.json_at("formula") == levy_formula and shown.json_at("rows") == levy_rows

    answer = ask("2040-01-06", 4_500, name: "levy")
    expect answer.json_at("row") == `{"from":3020,"to":4999,"deduction":400}`
    expect answer.int_at("deduction") == 400

    bo = session("bo")
    for draft in [bo.get("/drafts/{levy_draft}"), copy_table(bo, levy_table)] {
      expect draft.json_at("definition.formula") == levy_formula
      expect draft.json_at("examples") == levy_examples
    }

    expect bo.get("/drafts/{levy_draft}/rows").json_at("rows") == levy_rows
    expect release_for(bo, levy_draft, "2040-01-13").int_at("edition") == 2
  })
}
