// Each account has one role, which is saved as its rank (`user.role`). An export that takes `Staff`
// in place of `User` refuses anyone whose rank is below a supervisor's.
import calls

pub type Role = packer | supervisor | admin

// The gap is for roles that you add later, since a saved rank can't change its meaning.
pub table Role.rank(self) -> Int {
  :packer     => 0
  :supervisor => 1
  :admin      => 5
}

// Every rule about supervisors goes by these ranks, and would be empty if a packer's were as high.
claim Role.packer.rank() < Role.supervisor.rank() < Role.admin.rank()

pub fn with_rank(rank: Int) -> Role {
  Role.all.filter(role => role.rank() <= rank).max_by(role => role.rank()) else :packer
}

pub fn check_at_least(rank: Int, least: Role) {
  if rank < least.rank() { fail calls.forbidden("You aren't allowed to do that.") }
}
