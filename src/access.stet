// Lets a caller in. The whole team may read everything, and an account that isn't on it nothing.
import error
import server/saved_state { Tx }
import ./roles { Job, Teammate }
import ./state { State }

pub fn admit(state: State, account_id: Str) { _ = teammate(state, account_id) }

// Call this inside the change, so that someone who has just lost their role can't slip one in.
pub fn permit(state: State, tx: Tx, job: Job) {
  if not teammate(state, tx.user_id).may(job) {
    fail error.forbidden("Your role doesn't allow that.", code: "not_allowed")
  }
}

fn teammate(state: State, account_id: Str) -> Teammate {
  state.team.get(account_id)
    else fail error.forbidden("Ask an editor to add you to the team.", code: "not_on_team")
}
