// Each account has one role, which is saved as its rank (`user.role`). A role may do all that the
// lower ones may. An export that takes `Staff` in place of `User` is only for admins.

pub type Role = author | reviewer | admin

// The gap is for roles that are added later, since a saved rank can't change its meaning.
pub table Role.rank(self) -> Int {
  :author   => 0
  :reviewer => 1
  :admin    => 5
}

pub fn with_rank(rank: Int) -> Role {
  Role.all.filter(role => role.rank() <= rank).max_by(role => role.rank()) else :author
}

pub fn can_review(rank: Int) -> Bool { rank >= Role.reviewer.rank() }
