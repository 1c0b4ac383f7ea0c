// Each account has one role, which is saved as its rank (`user.role`). An export that takes `Staff`
// in place of `User` refuses anyone but a workshop leader. Being a checker isn't a role, since it
// goes by trade and by date.

pub table Role | label: Str {
  member       | "Member"
  leader       | "Workshop leader"
}

// The gap is for roles that are added later, since a saved rank can't change its meaning.
pub table Role.rank(self) -> Int {
  :member => 0
  :leader => 5
}

pub fn with_rank(rank: Int) -> Role {
  if rank >= Role.leader.rank() { :leader } else { :member }
}
