// Lets a caller in. The whole team may read everything, and an account that isn't on it nothing.
import error
import server/saved_state { Tx }
import ./roles { Job, Teammate }
import ./state { State }

pub fn admit(state: State, account_id: Str) { _ = teammate(state, account_id) }

pub fn admit_for(state: State, account_id: Str, job: Job) {
  if not teammate(state, account_id).may(job) {
    fail error.forbidden("Your role doesn't allow that.", code: "not_allowed")
  }
}

// Call this inside the change, so that someone who has just lost their role can't slip one in.
pub fn permit(state: State, tx: Tx, job: Job) { admit_for(state, tx.user_id, job) }

fn teammate(state: State, account_id: Str) -> Teammate {
  state.team.get(account_id)
    else fail error.forbidden("Ask an editor to add you to the team.", code: "not_on_team")
}
