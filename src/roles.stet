// Each account has one role, which is saved as its rank (`user.role`). An export that takes `Staff`
// in place of `User` refuses anyone but a finance director.

pub type Role = lead | director

// The gap is for roles that are added later, since a saved rank can't change its meaning.
pub table Role.rank(self) -> Int {
  :lead     => 0
  :director => 5
}

pub fn with_rank(rank: Int) -> Role {
  if rank >= Role.director.rank() { :director } else { :lead }
}
