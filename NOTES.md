# Notes

## Open questions
- **May a row deduct something from a wage that owes nothing?** With as few rows as possible, it
  has to: if 50 cents of error is permitted, the first row may deduct 50 cents from every wage under
  the allowance. The rows follow the spec, but nobody is told to deduct more than the wage itself.
- **Must a row's deduction be rounded as its formula's is?** We assume not, since that can take more
  rows. It's any whole number of cents, and its error is measured from the formula's rounded result.
- **Who approves a worked example, and does a release need one?** We assume that a manager does, and
  that a draft with no approved examples can be released.
- **How is a client told of a correction?** We assume that they read a public list of notices, or
  are handed a printed one. Nothing is sent to them.

## Rules that must always hold
1. Every whole-cent wage in a table's range is in exactly one row.
2. A row's deduction is within the permitted error of the formula, for every wage that it covers.
3. No table with fewer rows would keep those two rules.
4. No table is released while an approved worked example disagrees with its formula.
5. Only a manager releases a table, and only for a future payday. After that, it never changes.
6. A correction lists every wage whose deduction changed, with the right amount, and no other wage.
7. Nobody is told to deduct more than the wage, or more than the formula's cap.
