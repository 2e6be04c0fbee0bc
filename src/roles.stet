// Each account has one role, which is saved as its rank (`user.role`). An export that takes `Staff`
// in place of `User` refuses anyone who isn't in the toolroom.
import calls

// The lead is in the toolroom too, and gives people their roles.
pub type Role = operator | toolroom | lead

// The gap is for roles that are added later, since a saved rank can't change its meaning.
pub table Role.rank(self) -> Int {
  :operator => 0
  :toolroom => 1
  :lead     => 5
}

pub fn with_rank(rank: Int) -> Role {
  Role.all.filter(role => role.rank() <= rank).max_by(role => role.rank()) else :operator
}

pub fn is_toolroom(rank: Int) -> Bool {
  claim result == (rank > Role.operator.rank())

  rank >= Role.toolroom.rank()
}

pub fn check_is_lead(rank: Int) {
  if rank < Role.lead.rank() {
    fail calls.forbidden("Only the toolroom lead can give out roles.")
  }
}
