// Each account has one role, which is saved as its rank (`user.role`). An export that takes `Staff`
// in place of `User` refuses anyone but an owner.

pub type Role = barber | owner

// The gap leaves room for other roles, since a saved rank can't change its meaning.
pub table Role.rank(self) -> Int {
  :barber => 0
  :owner  => 5
}

pub fn is_owner(rank: Int) -> Bool { rank >= Role.owner.rank() }

pub fn with_rank(rank: Int) -> Role {
  if is_owner(rank) { :owner } else { :barber }
}
