# Notes

## Rules that must always hold
1. Every whole-cent wage in a table's range is in exactly one row.
2. In every column, a row's deduction is within the permitted error of the formula with that many
   dependants, for every wage that it covers.
3. In a preview or a new release, a row deducts 0 in each column in which one of its wages owes
   nothing. What counts is the formula's final, rounded result.
4. No table with fewer rows would keep those three rules in all its columns.
5. Nobody is told to deduct more than the wage that was paid, or more than the formula's cap.
6. At any wage in a table, more dependants never mean a larger deduction, on paper or in a lookup.
7. A printed page gives just its table's rows, or its notice's changes, and says from when another
   table replaces those figures. A clerk who reads a deduction from it gets the one that a lookup gives.
8. Past the last column, rules 2, 3, 5 and 6 hold for the wage paid, in any table. If a table has the
   option for dependants, its page gives the shortcut and the wage above which to ask us instead, and so
   does a notice of which it's the new table. For any wage paid, even outside the table, a clerk who
   follows those lines and gets a deduction gets the one that a lookup gives. That last part may fail in
   a table whose rows an earlier build made without rule 3.
9. No table is released while an approved worked example disagrees with its formula, given the
   example's number of dependants.
10. Only a manager approves an example, removes an approved one, or deletes a draft that has one.
11. Only a manager releases a table, and only for a future payday. After that, it never changes.
12. On a payday, the table in force is the one with the latest payday up to then, and of several, the
    latest edition.
13. A copy never replaces a later edition of its table unless the manager names that edition.
14. Whenever the table in force changes from one day to the next, a notice compares those two. So
    does one for a release and the table that was until then in force on its payday.
15. A notice lists every wage and printed column whose deduction changed, with the right amounts, and no
    other. The service only says "No deduction has changed" on it if every lookup that both its tables
    answer gets the same deduction.
16. Drafts and examples are for staff alone, even once their table is released.
17. An admin can disable any admin who was added before them, unless an earlier build added both. Nobody
    can disable themselves or a later admin, and no restart brings a disabled admin back.

## Other rules
### Formulas and rows
- A name has only a-z, 0-9 and hyphens. Tables with the same name and period are numbered as editions.
- A formula's amounts are for one pay period, and aren't scaled from a year. Each period has its own table.
- A rate is from 0 to 100 percent, and thresholds rise. Pay under the first threshold isn't charged.
- The formula allows for each dependant, even past `up_to`. Without the option, a dependant adds nothing.
  A null option counts as none, as a null cap does.
- Rows are shared by the columns, and made from the lowest wage up, each as long as every column allows.
  A column that deducts 0 by rule 3 allows up to the last wage that owes no more than the permitted
  error. Each other column deducts the middle of what the row's wages owe in it, rounded down.
- A row's deduction is any whole number of cents, whatever the formula's rounding. Its error is
  measured from the formula's rounded result.
- The limits are 10,000 rows in a table, however many columns it has, 50 rates, 50 allowances, 200
  examples in a draft, and 100,000,000,000 cents in an amount. The row that deducts 0 counts too. A
  draft that needs more rows can be saved, but not previewed or released.

### Lookups
- A lookup's 400 for an unknown parameter has the code `unknown_name`, as a body's does. It names the
  first one, and comes before a 400 for a missing or bad value.
- A lookup whose paid wage is outside the table is refused for its wage, whatever its dependants, and
  even if the reduced wage would be inside.
- A lookup past the last column has `reduced_wage` even if an allowance of 0 leaves the wage as it was.
- The wage above which a page says to ask us is the lowest of the table's last wage, the wage cap, and
  the first wage of the first row whose last wage the formula takes whole in the last column. With an
  allowance of 0, it's always the table's last wage. A lookup still answers the table's wages above it
  for which the shortcut keeps rule 8.

### Drafts and releases
- A release names the draft's revision, and is refused if the definition has been saved again since.
  Between specialists, the last save wins.
- An example that isn't approved never blocks a release. An approved one counts even if the table has
  no row for its wage or no column for its dependants, and stays approved when the formula is revised
  or the table is copied.
- A manager may release a draft that has no approved examples. An approved example binds only its own
  draft and the copies of its table, and not a new draft with the same name and period.
- A release replaces just the table that's in force on its payday. So a copy needs no `replaces` for a
  later edition that only begins afterward, or that has already given way by then. A copy's name and
  period count as they are when it's released. A null `replaces` counts as none.
- A table's formula is public, and so is its id, which shows when its draft was started.

### Notices
- Any release that replaces a table is a correction, and gets a notice even if no deduction changed.
  If a table is already released for a later payday, its notice is reissued against the new one. If
  one is already released for the same payday, the notice against the table before it is reissued.
- A table that's corrected twice before its payday gets no notice from its first edition to its last.
- Notices aren't sent. Clients read the public list of them, or are handed a printed one.
- A manager's reason is public, and goes only on the notice against the table that was in force on
  the release's payday. The service words the reasons of the others.
- A manager's reason is printed as it was written, and nothing checks what it says. A blank one gets no line.
- A notice includes the wages that only one of its tables has.
- A notice gives the old allowance for dependants even if no lookup's answer differs. That line comes
  before any warning.

### Staff
- A manager can do all that a specialist can, and an admin all that a manager can. The replies to
  a login and a new password have `role` 2 for every admin.
- Staff are trusted, so nobody has a quota of drafts, and any of them may delete a draft that has no
  approvals. A copy has its table's approvals from the start, so deleting one may take a manager.
