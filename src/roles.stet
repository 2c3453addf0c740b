// Each account has one role, which is saved as its rank (`user.role`). An export that takes `Staff`
// in place of `User` refuses anyone but a quilter.

pub type Role = customer | quilter

// The gap is for roles that are added later, since a saved rank can't change its meaning.
pub table Role.rank(self) -> Int {
  :customer => 0
  :quilter  => 5
}

pub fn is_quilter(rank: Int) -> Bool { rank >= Role.quilter.rank() }

// For claims. It spells out the rank, so that they'd notice a slip in `rank` or `is_quilter`.
pub spec fn has_quilters_rank(rank: Int) -> Bool { rank >= 5 }

pub fn with_rank(rank: Int) -> Role {
  if is_quilter(rank) { :quilter } else { :customer }
}
