# Payroll tables

An HTTP service that publishes compact payroll lookup tables. Specialists draft a deduction formula
and worked examples, the service divides wages into as few rows as the permitted error allows, and a
manager releases the table for a future payday. When one table replaces another, a notice tells
clients which wage ranges changed, and by how much.

## Running it

    stet build
    ADMIN_NAME=ada ADMIN_PASSWORD='a long password' TIME_ZONE=Europe/Dublin tmp/main

It listens on `HOST` and `PORT` (127.0.0.1:8080), and keeps its data in the folder `DATA` (data/).
`TIME_ZONE` (UTC) decides which paydays are in the future. When you deploy it, set `HOSTS` to its names.

Amounts are whole cents, and a range includes both its ends. This releases a table and corrects it:

```sh
api=${URL:-http://127.0.0.1:8080}
field() { grep -o "\"$1\":\"[^\"]*" | head -1 | cut -d'"' -f4; }
token=$(curl -s $api/login --json '{"name": "ada", "password": "a long password"}' | field token)
staff() { curl -s -H "Authorization: Bearer $token" "$@"; }
definition='{
  "name": "income-tax", "period": "weekly",
  "wages": {"from": 0, "to": 60000}, "permitted_error": 1000,
  "formula": {
    "wage_cap": 500000,
    "allowances": [{"name": "personal", "amount": 20000}],
    "rates": [{"above": 0, "percent": 20}, {"above": 30000, "percent": 40}],
    "rounding": {"step": 1, "mode": "half_up"},
    "deduction_cap": 150000
  }
}'

id=$(staff $api/drafts --json "$definition" | field id)
example=$(staff $api/drafts/$id/examples --json '{"wage": 45000, "deduction": 5000}' | field id)
staff -X POST $api/drafts/$id/examples/$example/approve
staff $api/drafts/$id/release --json '{"revision": 1, "payday": "2040-01-06"}'
curl -s $api/tables/$id/print
curl -s "$api/lookup?name=income-tax&period=weekly&payday=2040-01-13&wage=45000"

fix=$(staff -X POST $api/tables/$id/drafts | field id)
staff -X PUT $api/drafts/$fix --json "$(echo "$definition" | sed 's/40}/42.5}/')"
staff $api/drafts/$fix/release --json '{"revision": 2, "payday": "2040-01-06", "reason": "The top rate is 42.5%."}'
curl -s $api/corrections/$(curl -s $api/corrections | field id)/print
```

A formula's steps apply in the order shown, and only `rates` is required. Rates are marginal, on the
pay that's left after allowances, with up to four decimal places. The total is rounded once, to a
multiple of `step`: `down`, `up`, `half_up` or `half_even` (the default is the one shown). A period is
`daily`, `weekly`, `fortnightly`, `semimonthly`, `four_weekly`, `monthly`, `quarterly` or `yearly`.

| Who | Route | What it does |
|-|-|-|
| Anyone | `GET /tables`, `/tables/:id`, `/tables/:id/print` | Shows released tables, and what replaces each |
| | `GET /lookup?name&period&payday&wage` | Finds a wage in the table that's in force |
| | `GET /corrections`, `/corrections/:id`, `/corrections/:id/print` | Shows notices, newest first |
| All staff | `POST /login`, `/logout`, `/password` | The last takes `old_password` and `new_password` |
| | `GET`, `POST /drafts`; `GET`, `PUT`, `DELETE /drafts/:id` | Keeps drafts, and shows whether each example agrees |
| | `GET /drafts/:id/rows` | Previews the rows |
| | `POST /drafts/:id/examples`, `DELETE /drafts/:id/examples/:example_id` | Keeps examples: `wage`, `deduction` and an optional `note` |
| | `POST /tables/:id/drafts` | Copies a table and its examples, to correct it |
| Managers | `POST /drafts/:id/examples/:example_id/approve` | Approves an example |
| | `POST /drafts/:id/release` | Turns the draft into a table with the same id |
| The admin | `GET`, `POST /staff`; `DELETE /staff/:id` | Adds (`name`, `password`, `role`) and disables a `specialist` or `manager` |

A row near a wage of 0 may deduct more than its lowest wages. The table and its notices then have a
`warning` to deduct only the wage, which a lookup does by itself.

Lists of tables, notices and drafts take `limit`, and `from`, which is the previous page's `next`.
Send an `Idempotency-Key` header to make a write safe to retry.

## What's proved
- Every whole-cent wage in a table's range is in exactly one row, whose deduction is within the
  permitted error of the formula's. No table with fewer rows could do that.
- A released table has its draft's formula and examples, and every approved one agrees to the cent.
- A table is released for a payday after the bureau's today. Tables and notices never change afterward.
- Only a manager or the admin releases a table, or adds, edits or removes an approved example. A
  specialist's copy of a table has just that table's approvals.
- The table in force on a payday is the one of that name and period with the latest payday up to
  then, and of several, the latest edition. A table stays in force until the payday of the one that's
  named as its replacement, which is then in force.
- A release gets a notice that compares it with the table that was in force on its payday, and
  another with the next one to come into force, if there are such tables. It gets no others.
- The changes between two tables list each wage whose row's deduction differs, once, with the right
  amounts, and no other wage.
- A lookup uses the table in force, and gives an amount within the error, and never more than the
  wage or the deduction cap. It's only refused if there's no such table, or the wage is outside it.
- A printed table has a line for each row, and a printed notice one for each change, with each figure
  under its own heading. Either carries the warning to deduct only the wage whenever a row of the
  (new) table could take more, except a notice with no changes. Writing an amount's digits and lining
  up the columns are only tested.
- No public reply or refusal depends on a draft, a worked example or who released a table. For
  `GET /tables`, that's proved of drafts and of each item, but not of the items' order or paging.
  The routes for clients can't read a released table's examples at all, or they wouldn't compile.

The proofs about saved data trust the store's library.

**Checked at run time, on every write:** a new table is in force on its own payday, which
rests on how editions are numbered.

**Only tested:** today's date in
the bureau's time zone; sign-in and who may call each route; the JSON and the printed pages; and
behavior under races, crashes and disk faults.
