# Payroll tables

An HTTP service that publishes compact payroll lookup tables. Specialists draft a deduction formula
and worked examples, the service divides wages into as few rows as the permitted error allows
without charging a wage that owes nothing, and a manager releases the table for a future payday. When
one table replaces another, a notice tells clients which wage ranges changed, and by how much.

## Running it

    stet build
    ADMIN_NAME=ada ADMIN_PASSWORD='a long password' TIME_ZONE=Europe/Dublin tmp/main

It listens on `HOST` and `PORT` (127.0.0.1:8080), and keeps its data in the folder `DATA` (data/).
`TIME_ZONE` (UTC) decides which paydays are in the future. When you deploy it, set `HOSTS` to its names.
The data is held in memory, and the most drafts that the limits allow would take about 2.5 GB.

Amounts are whole cents, and a range includes both its ends. This releases a table and corrects it:

```sh
api=${URL:-http://127.0.0.1:8080}
field() { grep -o "\"$1\":\"[^\"]*" | head -1 | cut -d'"' -f4; }
token=$(curl -s $api/login --json '{"name": "ada", "password": "a long password"}' | field token)
staff() { curl -s -H "Authorization: Bearer $token" "$@"; }
definition='{
  "name": "income-tax", "period": "weekly",
  "wages": {"from": 0, "to": 60000}, "permitted_error": 1000,
  "formula": {
    "wage_cap": 500000,
    "allowances": [{"name": "personal", "amount": 20000}],
    "rates": [{"above": 0, "percent": 20}, {"above": 30000, "percent": 40}],
    "rounding": {"step": 1, "mode": "half_up"},
    "deduction_cap": 150000
  }
}'

id=$(staff $api/drafts --json "$definition" | field id)
example=$(staff $api/drafts/$id/examples --json '{"wage": 45000, "deduction": 5000}' | field id)
staff -X POST $api/drafts/$id/examples/$example/approve
staff $api/drafts/$id/release --json '{"revision": 1, "payday": "2040-01-06"}'
curl -s $api/tables/$id/print
curl -s "$api/lookup?name=income-tax&period=weekly&payday=2040-01-13&wage=45000"

fix=$(staff -X POST $api/tables/$id/drafts | field id)
staff -X PUT $api/drafts/$fix --json "$(echo "$definition" | sed 's/40}/42.5}/')"
staff $api/drafts/$fix/release --json '{"revision": 2, "payday": "2040-01-06", "reason": "The top rate is 42.5%."}'
curl -s $api/corrections/$(curl -s $api/corrections | field id)/print
```

A formula's steps apply in the order shown, and only `rates` is required. Rates are marginal, on the
pay that's left after allowances, with up to four decimal places. The total is rounded once, to a
multiple of `step`: `down`, `up`, `half_up` or `half_even` (the default is the one shown). A period is
`daily`, `weekly`, `fortnightly`, `semimonthly`, `four_weekly`, `monthly`, `quarterly` or `yearly`.

| Who | Route | What it does |
|-|-|-|
| Anyone | `GET /tables`, `/tables/:id`, `/tables/:id/print` | Shows released tables, and what replaces each |
| | `GET /lookup?name&period&payday&wage` | Finds a wage in the table that's in force |
| | `GET /corrections`, `/corrections/:id`, `/corrections/:id/print` | Shows notices, newest first. Each one's page and JSON say if its new table is replaced in turn |
| All staff | `POST /login`, `/logout`, `/password` | The last takes `old_password` and `new_password` |
| | `GET`, `POST /drafts`; `GET`, `PUT`, `DELETE /drafts/:id` | Keeps drafts, and shows whether each example agrees |
| | `GET /drafts/:id/rows` | Previews the rows |
| | `POST /drafts/:id/examples`, `DELETE /drafts/:id/examples/:example_id` | Keeps examples: `wage`, `deduction` and an optional `note` |
| | `POST /tables/:id/drafts` | Copies a table and its examples, to correct it |
| Managers | `POST /drafts/:id/examples/:example_id/approve` | Approves an example |
| | `POST /drafts/:id/release` | Turns the draft into a table with the same id |
| The admin | `GET`, `POST /staff`; `DELETE /staff/:id` | Adds (`name`, `password`, `role`) and disables a `specialist` or `manager` |

A row that covers a wage that owes nothing deducts 0, which can take one more row. Another row may
still deduct more than its lowest wages. The table and its notices then have a `warning` to deduct
only the wage, which a lookup does by itself.

**A table that an earlier build released may charge a wage that owes nothing.** It keeps its rows,
pages, lookups and notices. To mend it, copy it (`POST /tables/:id/drafts`) and release the copy
unchanged, which gives the new rows and an ordinary notice. Do that for each such table that's in
force or still to come. One that already has 10,000 rows may need more error or fewer wages. Once a
table has the new rows, an earlier build won't start on the data, so take a backup first.

Lists of tables, notices and drafts take `limit`, and `from`, which is the previous page's `next`.
Send an `Idempotency-Key` header to make a write safe to retry.

## What's proved
**Rows**
- Every whole-cent wage in a table's range is in exactly one row, whose deduction is within the
  permitted error of the formula's.
- The rows that are built for a preview or a release take nothing from a wage that owes nothing.
- No table with fewer rows could do both. That the other rows deduct the middle of what their wages
  owe is only tested.
- The changes between two tables list each wage whose row's deduction differs, once, with the right
  amounts, and no other wage.

**Releases,** for every route that writes
- A released table has its draft's formula and examples, and every approved one agrees to the cent.
- A new table takes nothing from a wage that owes nothing.
- A table is released for a payday after the bureau's today. Tables and notices never change afterward.
  Working out today's date in the bureau's time zone is only tested.
- Only a manager or the admin releases a table, or adds, edits or removes an approval. A draft that a
  specialist starts has no approvals, or just those of the table that it copies. Signing in, and so
  finding the caller's role, is only tested.
- A release gets notices that compare it with the table that was in force on its payday, the one in
  force the day before, and the next one to come into force, if there are such tables. No other
  notice is issued. Their reasons are only tested.

**What clients are told**
- The table in force on a payday is the one of that name and period with the latest payday up to
  then, and of several, the latest edition. A table is in force from its own payday until that of the
  one that's found to replace it, which is then in force.
- A lookup uses the table in force, and gives an amount within the error, and never more than the
  wage or the deduction cap. It gives 0 for a wage that owes nothing, unless the table is an older one
  that charges such wages. A well-formed one is only refused if there's no such table, or the wage is
  outside it.
- A table's reply has its rows, and a notice's has the changes between its two tables. Each has a
  `warning` just when a row of the (new) table could take more than the wage, and names the table
  that replaces that one.
- A printed table has a line for each row, and a printed notice one for each change, with the figures
  in the order of the headings. Whenever a row of the (new) table could take more than the wage, the
  page carries the warning, unless it's a notice with no changes. Writing an amount's digits, lining
  up the columns, the lines above them (such as when the table is replaced) and which tables a route
  prints are only tested.
- No reply or refusal about tables, notices or lookups depends on a draft, a worked example or who
  released a table. For `GET /tables`, that's proved of drafts and of each item, and the order and
  paging are only tested. The proof says nothing of timing or of how ids are made.

The proofs about replies cover the function to which each of today's public handlers passes the
state, and stop at its result, before that's written as JSON. Whatever routes are added, only the
modules release, draft and state can read a released table's examples, and only the drafts' routes
can copy them to a draft. That drafts are shown only to staff is only tested. The proofs about saved
data trust the store's library, including the order and uniqueness of its indexes.

**Checked at run time, on every write:** a new table is in force on its own payday, which rests on how
editions are numbered, and there are at most 10,000 drafts.

**Also only tested:** that each route accepts those who may use it and refuses others, the JSON, and
behavior under races, crashes and disk faults. Generated runs of releases are compared with a plain
calendar, generated pages are read back, and the server is run with and without a secret example, and
on tables that an earlier build saved.
