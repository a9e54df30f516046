// Each account has one role, which is saved as its rank (`user.role`).

// Whoever signs up without an invitation is an applicant, until the secretary admits them.
pub type Role = applicant | member | greenkeeper | secretary

// The gaps are for roles that are added later, since a saved rank can't change its meaning.
pub table Role.rank(self) -> Int {
  :applicant   => 0
  :member      => 1
  :greenkeeper => 3
  :secretary   => 5
}

pub table with_rank(rank: Int) -> Role {
  1    => :member
  3    => :greenkeeper
  5    => :secretary
  else => :applicant
}

claim every role: Role { with_rank(role.rank()) == role }

pub type Action = read | vote | run_ballots | run_club

// The first row that matches wins.
pub table may(role: Role, action: Action) -> Bool {
  :member      | :read or :vote        => true
  :greenkeeper | :read or :run_ballots => true
  :secretary   | _                     => true
  _            | _                     => false
}

// The rules and the code both go by that table, so only these would notice a mistake in it.
claim every role: Role { may(role, :read) == (role is not :applicant) }
claim every role: Role { may(role, :run_club) == (role is :secretary) }
claim every role: Role { may(role, :vote) == (role is :member | :secretary) }

claim every role: Role {
  may(role, :run_ballots) == (role is :greenkeeper | :secretary)
}

claim every action: Action { not may(:applicant, action) }
