// Who may see and do what. Queries and mutations ask these functions, and don't test the user
// themselves.
import server/backend { User }
import ../share/roles { Role }
import ./rows { Part }
import ./state { State }

// A part only counts while the account still has the role that it needs.
pub fn part_of(db: State, user: User, contest_id: Str) -> Part? {
  part = try db.parts.get((contest_id, user.id))
  if user.role >= role_for(part).rank { part } else { none }
}

table role_for(part: Part) -> Role {
  :chief    => :chief
  :examiner => :examiner
}
