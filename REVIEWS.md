# Reviews

## 2027-01-09, at 763a995
**No bug found.** Some known gaps can hurt a user, and they're listed below for the owner.

### What was tried
All of it was on the built server.
- 800 random small tables, with caps, columns and every rounding mode, against a model in exact
  fractions: each wage's row, the error, the fewest rows, the printed pages and 400 printed notices.
  Some 62,000 lookups, many past the last column, were compared with a clerk who reads just the page.
- Odd numbers, dates, reasons and cursors, unknown and repeated fields, and paydays around today in
  the time zones furthest ahead and behind.
- A stranger, a specialist and a disabled manager where they're not allowed. A release repeated with
  its key, by other callers and after a restart. 100 races of two releases, an approval and an edit.
- Four kills during 2,400 releases by six callers: none that was confirmed was lost, and editions,
  lookups, notices and paging were right. A second server on the same data, and a data file cut short,
  are both refused. Data from earlier builds opens, and README.md's commands give what it shows.
- 10,000 drafts, and tables of 10,000 rows and 11 columns with their notices. No reply to a lone caller
  took over 0.4 s. The slowest previews pass the server's CPU limit, which it logs, but are answered.

### For the owner to decide, worst first
Amounts are cents, except where a page is quoted. "The capped formula" is 10%, with a `wage_cap` of
50000 and 7000 for up to 2 dependants, in a table with an error of 100.

1. **A clerk can overcharge a wage that's above the table** (NOTES.md, question 2). Release the capped
   formula for wages 0–50000, so that the table ends at the cap. Its page has the shortcut and no
   "ask us" line. For 920.00 with 8 dependants, the clerk takes off 420.00, finds 500.00 and deducts
   35.59. The formula gives 0, and a lookup gets `wage_out_of_range`. So it's more than the difference
   from a lookup that the question describes: the amount is wrong, against rules 2, 3 and 15. Should
   the page say that the wage paid has to be in the table?
2. **A misspelled `dependants` is ignored in a lookup.** In README.md's table with columns,
   `wage=60000&dependents=3` (the American spelling) gets 200 and 9902, the deduction for none.
   `dependants=3` gives 3551. The reply doesn't say how many dependants it used. A JSON body with an
   unknown field gets 400. Should a lookup too?
3. **"No deduction has changed" can be untrue** (question 3). Take 10% above 0 and 40% above 20000,
   rounded down to a step of 100, wages 20000–30000, an error of 500, and 7100 for up to 1 dependant.
   Release it again with 7200. The notice has the new shortcut, and then says that no deduction has
   changed. But 29900 with 2 dependants goes from 1650 to 1350.
4. **Above a wage cap, the shortcut may answer almost nobody** (question 1). With the capped formula
   for wages 0–100000 and 3 dependants, 499 of the 500 wages from 501.00 to 1,000.00 in steps of 1.00
   are refused, so those clerks still ring. The ticket would answer them all, but outside the error.
   The refusal says "The table has no column for that many dependants", which isn't the reason.
5. **A notice that's been reissued doesn't say so itself.** Release 20% for 2040-01-06, the same for
   2040-03-02, and then 30% for 2040-02-03, each for wages 50000–50100 with an error of 100. The first
   notice still prints "This replaces edition 1 for paydays from 2040-03-02" and "No deduction has
   changed", though that day's deduction now falls from 150.15 to 100.10. The reissued notice is right,
   but nothing on the first one's page or in its JSON points to it.
6. **"Deduct only the wage" can be read as the reduced wage** (question 2). In the ticket's case 6, a
   clerk who does so deducts 1.10 from 1.20 with 2 dependants, where a lookup gives 1.20.
7. **An older table still charges wages that owe nothing** until it's released again, as README.md
   says. In src/old_data, income-tax takes 1000 from a wage of 15000, and the lookup has no warning.

## 2027-01-09, again, at 9810127
**No bug found.** This looked where the review above didn't, and adds six gaps to its seven.

### What was tried
All of it was on the built server.
- Accounts: odd names and passwords, changing a password, logging out, a retried hire, and sessions
  after a kill. No password or token that was looked for is in the log.
- One data folder taken through three earlier builds and this one, each releasing 100 random tables
  with amounts up to the limit. Examples and 15,000 lookups were compared with a model in exact
  fractions. After each upgrade, earlier answers were the same, but for the shortcut's new lines.
  A build without columns refuses the data and leaves it unharmed, as README.md says.
- Other spellings of a percentage, and printed falls from 0.01 to the largest amount.
- Releases for the next day, across a real midnight in Pacific/Fiji: accepted until then, and not after.
- Paging while drafts are added, deleted and released. Races of an approval with a deletion, of eight
  callers at the limit on examples, and of a release with its manager's dismissal.
- Data behind a link, with a file missing or a bit flipped, and replaced while in use (gap 6). With a
  limit on file size in place of a full disk, releases get 507, and none that was confirmed is lost.
- 200 strangers printing the largest notice: lookups took at most 0.13 s, and releases went through.
  With `STET_MEMORY=512M`, four at once are enough for some to get 500, but the server stays up.
- 10,000 of the largest drafts take about the 2.5 GB that README.md says, and 4.6 GB of disk. With
  `STET_MEMORY=3G` a release then gets 507, and with 4G it works.

### For the owner to decide, worst first
Amounts are cents. Tables are weekly, and each rate is above 0 unless it says otherwise.

1. **An admin can never be dismissed.** Restart with `ADMIN_NAME=eve` to replace ada. Eve's
   `DELETE /staff/:id` for ada gets 403 `outranked`, as does ada's own, and ada keeps her sessions and
   her rights. Restarting with a new `ADMIN_PASSWORD` leaves the old password working, and the log
   says nothing. So an admin who has left, or whoever takes over that account, can release tables for
   good. README.md doesn't say so. Should the operator have a way to remove one?
2. **An older copy can undo a correction, past its approved example.** Release 20% for wages 0–60000
   with an error of 1000, for 2040-01-06, and copy it twice. In one copy, add 40% above 30000, approve
   the example that 40000 owes 10000, and release it for that payday. The other copy is then released
   unchanged for the same day, with no warning, and a lookup of 40000 goes from 10005 back to 8004.
   NOTES.md allows it, since an example binds only its own draft and the copies of its table. Should
   a release be refused when its draft was copied from a table that's since been replaced?
3. **A mistyped payday can't be withdrawn, and its figures come back later.** Take wages 40000–40100
   and an error of 100. Release 20% for 2040-10-01 by mistake, and again for 2040-01-10, as was meant.
   Correct it to 30% from 2040-03-02. A lookup of 40000 gives 12015 on 2040-09-30, and 8010 from the
   next day. The page says that edition 1 replaces it then, but the reply to the manager doesn't. Each
   such correction has to be released for the mistaken payday too.
4. **One save silently undoes another** ("the last save wins"). Two people start from revision 1. One
   adds a `deduction_cap` of 500, and the other then saves a new `permitted_error`. Both succeed, and
   the cap is gone. A save can't name the revision that it started from, and `If-Match` is ignored.
5. **A released example's note can never be erased,** though it may be about a real person. Release
   a draft with an unapproved example whose note is "Mary Byrne". Any specialist who copies the table
   reads it, and removing it from a copy leaves it in the table.
6. **Swapping the data folder under a running server can lose a confirmed release.** Rename the
   folder, put a backup in its place, and release at once. That gets 201, but is saved only in the
   renamed folder, so after a restart the table gets 404. Within 3 s the server refuses all writes
   with 503, while `/healthz` still gives 200. README.md advises a backup, but doesn't say to stop the
   server before restoring one.
