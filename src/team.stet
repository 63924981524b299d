// The routes for who is on the team.
import error
import json { Json }
import server/http { Request, Response, SignedIn }
import server/members
import server/saved_state { Tx }
import server/verbs { Verbs }
import ./access
import ./roles { Role, Teammate }
import ./state { database }

pub fn add_routes(edit router: http.Router<Text>) {
  router.read("GET /team", list)

  // allow(mass-assignment): an editor chooses all of a Teammate.
  router.write("PUT /team/:name", set_role)
  router.write("DELETE /team/:name", remove)
}

// Each name is used only once, so a restart doesn't bring back an editor who was removed.
pub fn add_first_editor() {
  members.add_admin_from_env_with("EDITOR_NAME", "EDITOR_PASSWORD", database, (draft, editor) => {
    draft.state.team.put(editor.id, Teammate { role: :editor })
  })
}

data TeammateView is Json { name: Text, role: Role, languages: List<Text> }
data TeamView is Json { team: List<TeammateView> }

fn list(caller: SignedIn<Text>, request: Request) -> TeamView {
  rows = database.read(request, state => {
    access.admit(state, caller.id)
    state.team.all().to_list()
  })

  accounts = database.members()
  team = rows.map(((id, teammate)) => {
    account = accounts.get(id) else panic("accounts are never removed")
    TeammateView { name: account.name, role: teammate.role, languages: teammate.languages }
  })

  TeamView { team: team.sorted_by(teammate => teammate.name[..]) }
}

fn set_role(caller: SignedIn<Text>, request: Request, name: Str, teammate: Teammate) -> Response {
  database.write(request, caller, (state, tx) => {
    access.permit(state, tx, :decide)
    state.team.put(other_account(tx, name), teammate)
    http.empty(204)
  })
}

fn remove(caller: SignedIn<Text>, request: Request, name: Str) -> Response {
  database.write(request, caller, (state, tx) => {
    access.permit(state, tx, :decide)
    id = other_account(tx, name)
    state.team.remove(id)
    tx.withhold_stored_responses(id)
    http.empty(204)
  })
}

// An editor can't change their own role, so the team always has one.
fn other_account(tx: Tx, name: Str) -> Text {
  account = error.found(tx.members.by_name(name))
  if account.id == tx.user_id {
    fail error.conflict("Ask another editor to change your role.", code: "own_role")
  }

  account.id
}
