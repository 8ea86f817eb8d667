// Who may do what. Everyone with an account works for the bureau, and they share all of its drafts.
import error
import server/http { Staff }
import ./example { Example, Examples }

// Each role may do all that those of lower rank may. An admin is a manager who also keeps the
// accounts. An admin's rank may be above the one here, as admins.stet explains.
pub table Role | rank: Int {
  specialist   | 0
  manager      | 1
  admin        | 2
}

// The caller of a route that's only for managers. main makes their rank the server's `staff_role`.
pub type Manager = Staff<Text>

pub fn is_manager(rank: Int) -> Bool { rank >= Role.manager.rank }

pub fn check_is_admin(caller: Manager) {
  if caller.role < Role.admin.rank { fail error.forbidden("Only the admin can manage accounts.") }
}

// Otherwise a specialist could clear the way for a release by removing the example that blocks it.
pub fn check_may_remove(rank: Int, example: Example) {
  if example.is_approved() and not is_manager(rank) {
    fail error.forbidden("Only a manager can remove an approved example.")
  }
}

pub fn check_may_remove_all(rank: Int, examples: Examples) {
  claim succeeds
    == (rank >= Role.manager.rank or every _, worked in examples { worked.approved_by is none })

  for _, example in examples { check_may_remove(rank, example) }
}
