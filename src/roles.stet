// Each account has one role, which is saved as its rank (`user.role`). An export that takes `Staff`
// in place of `User` refuses anyone whose rank is below a clerk's.
import calls

pub type Role = couple | clerk | admin

// The gap is for roles that you add later, since a saved rank can't change its meaning.
pub table Role.rank(self) -> Int {
  :couple => 0
  :clerk  => 1
  :admin  => 5
}

// The claims about who may do what all go by these ranks, and whoever joins is given rank 0.
claim Role.couple.rank() == 0 and 0 < Role.clerk.rank() < Role.admin.rank()

pub fn with_rank(rank: Int) -> Role {
  Role.all.filter(role => role.rank() <= rank).max_by(role => role.rank()) else :couple
}

pub fn check_at_least(rank: Int, least: Role) {
  if rank < least.rank() { fail calls.forbidden("You aren't allowed to do that.") }
}
