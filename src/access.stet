// Lets a caller in. The whole team may read everything, and an account that isn't on it nothing.
import error
import ./state { State }

pub fn admit(state: State, account_id: Str) {
  if not state.team.has(account_id) {
    fail error.forbidden("Ask an editor to add you to the team.", code: "not_on_team")
  }
}
