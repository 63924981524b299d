// The stored data, and the rules that every change has to follow. Rows are kept in memory, and each
// change is synced to a log on disk before its response is sent.
import server/saved_state { Tx }
import server/store
import ./roles { Teammate }

pub type State {
  pub team: store.Table<Text, Teammate> = store.Table(),  // by account id
}

pub State is store.Tables

pub const database = saved_state.Database<State>.new()

pub State is saved_state.Stored {
  keeps_members = true

  // This runs after every change, whichever route made it. If a rule is broken, nothing is saved.
  fn rules(before: State, after: State, edit tx: Tx) {
    // A new table won't compile until it's listed here.
    State { team } = after

    // These don't call `Teammate.may`, so that a slip there can't loosen them too.
    teammate = before.team.get(tx.user_id)
    is_editor = teammate?.role == :editor

    // The editor who is named in the settings is added as the server starts, with no caller.
    is_from_settings = tx.role > 0 and tx.caller_id == ""
    tx.guard_rule(
      "only an editor changes the team, and not their own role",
      team.all_changes(
        before.team,
        (id, _, _) => (is_editor and id != tx.user_id) or is_from_settings,
      ),
    )
  }
}
