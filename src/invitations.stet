// An invitation doesn't outlast the rights of those who gave it. Otherwise someone who is about to
// be disabled or demoted could invite a second address of their own, and come back by that.
import error
import server/members { Members }
import ./roles { Role }
import ./state { State }

// Call this in the change that sets a member's password. If that accepts an invitation, it either
// closes the invitation or fails.
pub fn accept(edit db: State, everyone: Members, id: Str, rank: Int) {
  sponsors = db.invitations.get(id) else return
  if not (can_give(everyone, sponsors.sender_id, :operator)
      and can_give(everyone, sponsors.role_giver_id, roles.with_rank(rank))) {
    fail error.forbidden("This invitation no longer stands. Ask the toolroom to invite you again.")
  }

  db.invitations.remove(id)
}

fn can_give(everyone: Members, id: Str, role: Role) -> Bool {
  member = everyone.get(id) else return false
  least: Role = if role is :operator { :toolroom } else { :lead }
  not member.disabled and member.role >= least.rank()
}
