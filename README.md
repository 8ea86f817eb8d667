# Payroll tables

This is an HTTP service for a payroll bureau whose smallest clients still look up deductions in printed
tables. A specialist drafts a deduction formula and some worked examples. The service divides wages into
as few rows as it can, while keeping every row close to the formula, and a manager releases the table
for a future payday. When one table replaces another, a notice tells clients which wage ranges changed,
and by how much.

## Running it

    stet build
    ADMIN_NAME=ada ADMIN_PASSWORD='a long password' TIME_ZONE=Europe/Dublin tmp/main

That starts the server with one account, an admin named ada. It listens on `HOST` and `PORT`
(127.0.0.1:8080), and keeps its data in the folder `DATA` (data/). `TIME_ZONE` (UTC) decides which paydays
are in the future. When you deploy it, set `HOSTS` to its names. The data is held in memory, and the most
drafts that the limits allow would take about 2.5 GB. If you have data from an earlier build, read
[Earlier builds](#earlier-builds) first.

**Stop the server before you restore a backup.** If its data folder is replaced while it runs, it can
confirm a release that's then lost.

## Releasing a table
Run the commands on this page in order, in a second terminal, against a server that has no tables yet.
Amounts are whole cents, except on a printed page, and a range includes both its ends.

The first commands log in and define a weekly tax for wages up to 600.00. A row has one deduction for all
its wages, so it can't match the formula for each of them. `permitted_error` is how far it may be from
the formula, in either direction, and here that's 10.00. A smaller error takes more rows.

```sh
api=${URL:-http://127.0.0.1:8080}
field() { grep -o "\"$1\":\"[^\"]*" | head -1 | cut -d'"' -f4; }
token=$(curl -s $api/login --json '{"name": "ada", "password": "a long password"}' | field token)
staff() { curl -s -H "Authorization: Bearer $token" "$@"; }
definition='{
  "name": "income-tax", "period": "weekly",
  "wages": {"from": 0, "to": 60000}, "permitted_error": 1000,
  "formula": {
    "wage_cap": 500000,
    "allowances": [{"name": "personal", "amount": 20000}],
    "rates": [{"above": 0, "percent": 20}, {"above": 30000, "percent": 40}],
    "rounding": {"step": 1, "mode": "half_up"},
    "deduction_cap": 150000
  }
}'
```

The next ones save that as a draft, add and approve a worked example, and release the table. A client
can then print it or look up a wage, with no account.

```sh
id=$(staff $api/drafts --json "$definition" | field id)
example=$(staff $api/drafts/$id/examples --json '{"wage": 45000, "deduction": 5000}' | field id)
staff -X POST $api/drafts/$id/examples/$example/approve > /dev/null
staff $api/drafts/$id/release --json '{"revision": 1, "payday": "2040-01-06"}' > /dev/null
curl -s $api/tables/$id/print
curl -s "$api/lookup?name=income-tax&period=weekly&payday=2040-01-13&wage=45000"
```
```text
income-tax, weekly pay, edition 1
For paydays from 2040-01-06.
Each deduction is within 10.00 of the formula's.

Wage from  Wage to  Deduction
     0.00   250.02       0.00
   250.03   350.07      20.01
   350.08   450.12      40.02
   450.13   525.08      60.03
   525.09   575.11      80.04
   575.12   600.00      95.02
{"table_id":"…","row":{"from":35008,"to":45012,"deduction":4002},"deduction":4002}
```

The formula takes 50.00 from a wage of 450.00, as the worked example says. That wage's row takes 40.02,
which is within the permitted error. An approved example has to match the formula to the cent, or the
release is refused. **An example's note is kept for good once its table is released,** and any of the
staff can read it in a copy of that table, so keep real people's details out of it.

A row that covers a wage that owes nothing deducts 0, which can take more rows. A row may still deduct
more than its lowest wages. The table and its notices then have a `warning` to deduct only the wage
paid, which a lookup does by itself.

### Formulas
A formula's steps apply in the order shown above, and only `rates` is required. Rates are marginal, on the
pay that's left after allowances, with up to four decimal places. The total is rounded once, to a
multiple of `step`: `down`, `up`, `half_up` or `half_even` (the default is the one shown). A period is
`daily`, `weekly`, `fortnightly`, `semimonthly`, `four_weekly`, `monthly`, `quarterly` or `yearly`.

### Correcting a table
A released table never changes. To correct one, copy it, save a new definition in the copy, and release
that. Saving it makes the copy's revision 2. These commands raise the top rate, and print the notice,
which has the date on which you run them.

```sh
fix=$(staff -X POST $api/tables/$id/drafts | field id)
staff -X PUT $api/drafts/$fix --json "$(echo "$definition" | sed 's/40}/42.5}/')" > /dev/null
order='{"revision": 2, "payday": "2040-01-06", "reason": "The top rate is 42.5%."}'
staff $api/drafts/$fix/release --json "$order" > /dev/null
curl -s $api/corrections/$(curl -s $api/corrections | field id)/print
```
```text
Correction issued 2027-01-09: income-tax, weekly pay, edition 2
This replaces edition 1 for paydays from 2040-01-06.
The top rate is 42.5%.

Wage from  Wage to    Was    Now  Change
   523.62   525.08  60.03  80.04  +20.01
   570.70   575.11  80.04  96.27  +16.23
   575.12   600.00  95.02  96.27   +1.25
```

**A table can't be withdrawn, even if its payday was mistyped.** Say that a table is released for
2040-10-01 by mistake, and then again for 2040-01-10. The first one still comes into force on 2040-10-01,
and undoes any correction that began before then. So each such correction has to be released for
2040-10-01 too.

### Releasing an older copy
A copy lacks any correction that came after its table. So its release gets 409 `stale_copy`, and changes
nothing, if the table in force on the chosen payday is a later edition than the one that was copied. The
message names that edition. A manager who means to replace it says so:

```sh
older=$(staff -X POST $api/tables/$id/drafts | field id)
staff $api/drafts/$older/release --json '{"revision": 1, "payday": "2040-01-20"}' | field message
staff $api/drafts/$older/release --json '{"revision": 1, "payday": "2040-01-20", "replaces": 2}' | field payday
```
```text
On that payday, edition 2 is in force. To replace it, name it in `replaces`.
2040-01-20
```

A draft that's no copy, or whose name or period differs from the copied table's, needs no `replaces`. For
any draft, a `replaces` that isn't the edition in force on that payday gets `stale_copy`. Every other
refusal comes first.

## Dependants
### A column for each number of dependants
A formula's `dependants` adds its `allowance` to the others once for each dependant, and gives the
table a column for each number from 0 to `up_to`, which is from 1 to 10. These commands release the same
tax with three columns.

```sh
option='"dependants": {"allowance": 7000, "up_to": 2}'
family=$(staff $api/drafts --json "$(echo "$definition" | sed "s/\"rates\"/$option, &/")" | field id)
staff $api/drafts/$family/examples --json '{"wage": 45000, "dependants": 1, "deduction": 3600}' > /dev/null
staff $api/drafts/$family/release --json '{"revision": 1, "payday": "2040-02-03"}' > /dev/null
curl -s $api/tables/$family/print
curl -s "$api/lookup?name=income-tax&period=weekly&payday=2040-02-03&wage=45000&dependants=1"
```
```text
income-tax, weekly pay, edition 4
For paydays from 2040-02-03.
Each deduction is within 10.00 of the formula's.
Use the column for the employee's number of dependants.
For each dependant over 2, take 70.00 off the wage (stop at 0.00), and use column 2.
If the wage paid is over 600.00, with more than 2 dependants, ask us instead.

Wage from  Wage to      0      1      2
     0.00   250.02   0.00   0.00   0.00
   250.03   320.02  17.00   0.00   0.00
   320.03   390.02  31.00  17.00   0.00
   390.03   490.07  48.01  34.01  20.01
   490.08   545.06  68.02  49.51  35.51
   545.07   595.08  88.03  62.52  46.01
   595.09   600.00  99.02  71.02  51.51
{"table_id":"…","row":{"from":39003,"to":49007,"deductions":[4801,3401,2001]},"deduction":3401}
```

Such a row has `deductions`, from 0 dependants up, in place of `deduction`. An example or a lookup
takes `dependants` from 0 (the default) to 99. A table without the option has just the column for 0,
and a lookup in it with any dependants gets 422 `dependants_out_of_range`. If either of a notice's
tables has the option, each change has `dependants`, and a column that only one of them has is listed
as added or removed.

### More dependants than the last column
A lookup then uses the shortcut that's printed on the table, and on a notice of which it's the new
table. It takes the allowance off the wage for each dependant over `up_to`, stopping at 0, and uses the
last column of that `reduced_wage`'s row. The deduction stops at the wage that was paid.

```sh
curl -s "$api/lookup?name=income-tax&period=weekly&payday=2040-02-03&wage=60000&dependants=3"
```
```text
{"table_id":"…","reduced_wage":53000,"row":{"from":49008,"to":54506,"deductions":[6802,4951,3551]},"deduction":3551}
```

A paid wage outside the table gets 422 `wage_out_of_range`, and a reduced one 422
`dependants_out_of_range`.

A notice's changes compare just the printed columns. If both its tables have the option and the allowance
differs, its own JSON has `"dependant_allowance": {"old": 7000, "new": 7500}`. Its page then gives the old
amount, and says to work out again each deduction past the last column. If it lists no change, it ends
"No deduction in the printed columns has changed."

**The shortcut doesn't suit every formula.** It can take too much from a wage over the `wage_cap`, and
too little if the formula rounds up to the whole reduced wage. Where that's outside the permitted
error, or charges a wage that owes nothing, a lookup gets 422 `dependants_out_of_range`. So on paper, a
line after the shortcut says above which wage to ask us instead. That's the table's last wage, or a lower
one if the table may have such wages.

## Replacing an admin
1. Restart the server with an `ADMIN_NAME` that no account has ever had, and its `ADMIN_PASSWORD`.
2. Log in as the new admin, and find the old one's id with `GET /staff`.
3. Send `DELETE /staff/:id`. That ends their sessions and keeps them out. Their tables and approvals stay.
4. Disable any other account whose password they may know, such as one that they added.

An admin can disable any admin who was added before them. Disabling oneself or a later admin gets 403
`outranked`.

**A new `ADMIN_PASSWORD` doesn't change an existing admin's password.** They do that with `POST /password`,
and one who has lost theirs has to be replaced. Nor does restarting with a name that's in use bring back
a disabled admin, or make anyone else an admin.

## Routes
| Who | Route | What it does |
|-|-|-|
| Anyone | `GET /tables`, `/tables/:id`, `/tables/:id/print` | Shows released tables, and what replaces each |
| | `GET /lookup?name&period&payday&wage&dependants` | Finds a wage in the table that's in force. `dependants` is optional, and any other parameter gets 400 |
| | `GET /corrections`, `/corrections/:id`, `/corrections/:id/print` | Shows notices, newest first. Each one's page and JSON say if its new table is replaced in turn |
| All staff | `POST /login`, `/logout`, `/password` | The last takes `old_password` and `new_password` |
| | `GET`, `POST /drafts`; `GET`, `PUT`, `DELETE /drafts/:id` | Keeps drafts, and shows whether each example agrees |
| | `GET /drafts/:id/rows` | Previews the rows |
| | `POST /drafts/:id/examples`, `DELETE /drafts/:id/examples/:example_id` | Keeps examples: `wage`, `deduction` and an optional `dependants` and `note` |
| | `POST /tables/:id/drafts` | Copies a table and its examples, to correct it |
| Managers | `POST /drafts/:id/examples/:example_id/approve` | Approves an example |
| | `POST /drafts/:id/release` | Turns the draft into a table with the same id |
| Admins | `GET`, `POST /staff`; `DELETE /staff/:id` | Adds (`name`, `password`, `role`) a `specialist` or `manager`, and disables one of those or an earlier admin |

Lists of tables, notices and drafts take `limit`, from 1 to 200, and `from`, which is the previous page's `next`.
Send an `Idempotency-Key` header to make a write safe to retry.

## Earlier builds
This build opens what earlier ones saved, but you may not be able to go back. **Take a backup before
you first start it on such data.**
- Rows are now saved with columns, even without the option for dependants. So once this build has saved a
  table, a build from before there were columns won't start on the data.
- A table keeps the `replaces` that its manager gave. Once one is used, a build from before `replaces`
  won't start on the data.
- Once this build has added a second admin, `GET /staff` fails in a build from before admins could disable
  each other.

What an earlier build saved may also need your attention.
- Admins that such a build added can't disable each other, so [add a new one](#replacing-an-admin) to do that.
- **A table that an earlier build released may charge a wage that owes nothing.** It keeps its rows, pages,
  lookups and notices. To mend it, copy it and release the copy unchanged, which gives the new rows and an
  ordinary notice. Do that for each such table that's in force or still to come. One that already has
  10,000 rows may need more error or fewer wages.

## What's proved, and what's only tested
`stet prove --thorough` proves the statements below for every input, except where one says that it's only
tested or is checked as the server runs. `stet test --thorough --scripts` runs the tests.

**Rows**
- Every whole-cent wage in a table's range is in exactly one row. The row has a deduction for each
  column, which is within the permitted error of the formula's with that many dependants.
- The rows that are built for a preview or a release take nothing from a wage that owes nothing, in
  any column.
- No table with fewer rows could do both in all its columns. That the other deductions are the middle
  of what their row's wages owe is only tested.
- More dependants never mean a larger deduction, in a row or in a lookup, even past the last column.
- The changes between two tables list each wage and printed column whose row's deduction
  differs, once, with the right amounts, and no other. They're in order of dependants and then of
  wage, and neighbors with the same amounts are one change. They leave out what's past the last column.

**Releases.** These hold for every route that writes.
- A released table has its draft's formula and examples, and every approved one agrees to the cent,
  given its dependants.
- A new table's rows take nothing from a wage that owes nothing.
- A table is released for a payday after the bureau's today. Working out today's date in the bureau's
  time zone is only tested.
- If the table in force on a copy's payday is a later edition of the table that it copied, the copy is
  only released with that edition as its `replaces`. That a copy records its table, that other releases
  go through, and that any wrong `replaces` is refused are only tested.
- Once it's saved, a table or a notice never changes.
- Only a manager or an admin releases a table, or adds, edits or removes an approval. A draft that a
  specialist starts has no approvals, or just those of the table that it copies. Signing in, and so
  finding the caller's role, is only tested.
- A release gets notices that compare it with the table that was in force on its payday, the one in
  force the day before, and the next one to come into force, if there are such tables. No other
  notice is issued. Their reasons are only tested.

**Lookups**
- A lookup uses the table in force: the one of that name and period with the latest payday up to then,
  and of several, the latest edition.
- It uses the column for its dependants. Past the last column it uses the shortcut, and only then has a
  `reduced_wage`.
- It never gives more than the wage that was paid, or than the deduction cap.
- It's within the permitted error. It gives 0 for a wage that owes nothing, unless the table is an
  older one that charges such wages. Past the last column the shortcut can break either rule, so
  both are checked on every call.
- A well-formed lookup is only refused if no table is in force, the table lacks the paid or the reduced
  wage, it has dependants and the table has no option, or the shortcut fails that check. Which error it
  gets is only tested.

**Tables and notices.** These hold as JSON and on paper.
- A table's reply has its rows. A notice's has the changes between its two tables, with their
  dependants just when either table has the option.
- Each reply names the table that replaces its own (for a notice, its new one). A client who uses a
  table from its payday until that of its replacement always has the one in force.
- Each reply has a `warning` just when some column of that table could take more than the wage. The
  printed page then has it too, unless it's a notice with no changes.
- A page is made from a line for each row or change, with the figures in the order of the headings. If
  its table has the option, it has a line for the shortcut, and one on when to ask us.
- A notice that lists no change only ends "No deduction has changed" if every lookup that both its tables
  answer gets the same deduction. A manager's reason is printed as it was written. The line that gives
  the old allowance, and the figures in `dependant_allowance`, are only tested.
- Whenever a lookup is answered, a clerk who follows the table's rows, shortcut and warning gets the
  same deduction.
- For any wage paid, even outside the table, if the clerk gets a deduction then a lookup is answered too,
  unless the page says to ask us, or the table is an older one that charges wages that owe nothing.
- No public reply or refusal about tables, notices or lookups depends on a draft, a worked example or
  who released a table. For `GET /tables`, that's proved of drafts and of each item, and the order and
  paging are only tested. The proof says nothing of timing or of how ids are made.

**Admins.** The rank that's worked out for a new admin is above every account's. That they're given it, and
so who can disable whom, is only tested.

**A page's text is only tested.** That covers writing the amounts, laying out the lines, and which
tables a route prints. It also covers the words and the figures in the lines at the top, such as the
payday, the date of a replacement, the shortcut's allowance and the wage above which to ask us. So the
proofs are about a clerk who is given the right figures, and reads the words as they're meant.

The proofs about replies cover the function to which each of today's public handlers passes the
state, and stop at its result, before that's written as JSON. Whatever routes are added, only the
modules release, draft and state can read a released table's examples, and only the drafts' routes
can copy them to a draft. That drafts are shown only to staff is only tested. The proofs about saved
data trust the store's library, including the order and uniqueness of its indexes.

**Two rules are checked on every write, and not proved.** A new table is in force on its own payday, which
rests on how editions are numbered, and there are at most 10,000 drafts.

**The rest is only tested.** That includes the JSON, that each route accepts those who may use it and
refuses others, that a lookup refuses unknown parameters, and behavior under races, crashes and disk
faults. Generated runs of releases and copies are compared with a plain calendar, and those of restarts
and dismissals with a list of who joined when. Generated pages are read back, and the server is run with
and without a secret example, and on tables, drafts, examples and an admin that earlier builds saved.
