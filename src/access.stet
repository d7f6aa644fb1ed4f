// The only way to an applicant's details. A claim in main.stet rules out any other.
import server/auth
import server/private_rows
import ./applicant { Applicant }
import ./state { State }

// Returns what a member has saved about themselves. Only signing in gives a handler an `Owner`.
pub fn own_details(state: State, member: auth.Owner) -> Applicant? {
  claim (result is not none) == (state.applicants.row(member.id)?.owner == some(member.id))

  stored = try state.applicants.get(member.id)
  stored.read(private_rows.read_as(member.id))
}
