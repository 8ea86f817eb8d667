// Lets a new admin dismiss any earlier one. server/members only lets staff disable those of lower
// rank, so the first admin has `Role.admin.rank`, and each later one is ranked above every account.
// Nobody is shown those higher ranks, and they all count as the role of admin.
import settings
import server/members { Member }
import ./access { Role }
import ./state { database }

// Adds the admin whom ADMIN_NAME names, unless an account already has that name.
pub fn add_from_env() {
  staff = database.members()
  is_taken = settings.text("ADMIN_NAME") is some(name) and staff.by_name(name) is not none

  // For a name that's taken, the library only checks that the account has at least this rank, and
  // warns if it hasn't. With a new admin's rank, every ordinary restart would log that warning.
  rank = if is_taken { Role.admin.rank } else { rank_for_new_admin(staff.list().items) }
  members.add_admin_from_env("ADMIN_NAME", "ADMIN_PASSWORD", database, role: rank)
}

fn rank_for_new_admin(staff: [Member]) -> Int {
  claim result >= Role.admin.rank and every member in staff { member.role < result }

  var rank = Role.admin.rank
  for member in staff { rank = max(rank, member.role + 1) }
  rank
}

pub fn role_of(member: Member) -> Role {
  Role.all.last_where(role => role.rank <= member.role) else panic("a rank is never negative")
}

// A reply that's made from a Member has its rank as `role`. This lowers a later admin's rank to the
// first one's, and leaves anyone else's as it is.
pub fn with_ordinary_rank(member: Member) -> Member {
  Member { ..member, role: role_of(member).rank }
}
