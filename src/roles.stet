// Each account has one role, which is saved as its rank (`user.role`). Everyone who joins starts as
// a newcomer, and an export that takes `Staff` is only for foremen.

pub type Role = newcomer | apprentice | veteran | foreman

// The gap is for roles that are added later, since a saved rank can't change its meaning.
pub table Role.rank(self) -> Int {
  :newcomer   => 0
  :apprentice => 1
  :veteran    => 2
  :foreman    => 5
}

pub table with_rank(rank: Int) -> Role {
  1    => :apprentice
  2    => :veteran
  5    => :foreman
  else => :newcomer
}

// The rules and the code both go from ranks to roles, so only this would notice a mistake in that.
claim every role: Role { with_rank(role.rank()) == role }
