// Each account has one role, which is saved as its rank (`user.role`). A higher rank doesn't
// include a lower one, so see access.stet for what each may do.

pub table Role | title: Str {
  hauler       | "Hauler"
  engineer     | "Engineer"
  admin        | "Admin"
}

// The gap is for roles that are added later, since a saved rank can't change its meaning.
pub table Role.rank(self) -> Int {
  :hauler   => 0
  :engineer => 1
  :admin    => 5
}

pub table with_rank(rank: Int) -> Role {
  1    => :engineer
  5    => :admin
  else => :hauler
}

claim every role: Role { with_rank(role.rank()) == role }
