// Each account has one role, which is saved as its rank (`user.role`). An export that takes `Staff`
// in place of `User` refuses anyone whose rank is below a mechanic's.
import calls

pub type Role = customer | mechanic | admin

// These numbers are saved with each account, so they can't change.
pub table Role.rank(self) -> Int {
  :customer => 0
  :mechanic => 1
  :admin    => 5
}

pub fn with_rank(rank: Int) -> Role {
  Role.all.filter(role => role.rank() <= rank).max_by(role => role.rank()) else :customer
}

// An admin is a mechanic too. The rules and the code both ask this, so it has a claim of its own.
pub fn is_mechanic(rank: Int) -> Bool {
  claim result == (rank > Role.customer.rank())

  rank >= Role.mechanic.rank()
}

pub fn is_admin(rank: Int) -> Bool { rank >= Role.admin.rank() }

pub fn check_admin(rank: Int) {
  if not is_admin(rank) { fail calls.forbidden("You aren't allowed to do that.") }
}

expect Role.all.filter(role => is_admin(role.rank())) == [:admin]
