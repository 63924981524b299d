// The routes for who is on the team.
import json { Json }
import server/http { Request, SignedIn }
import server/members
import server/verbs { Verbs }
import ./access
import ./roles { Role, Teammate }
import ./state { database }

pub fn add_routes(edit router: http.Router<Text>) { router.read("GET /team", list) }

// Each name is used only once, so a restart doesn't bring back an editor who was removed.
pub fn add_first_editor() {
  members.add_admin_from_env_with("EDITOR_NAME", "EDITOR_PASSWORD", database, (draft, editor) => {
    draft.state.team.put(editor.id, Teammate { role: :editor })
  })
}

data TeammateView is Json { name: Text, role: Role }
data TeamView is Json { team: List<TeammateView> }

fn list(caller: SignedIn<Text>, request: Request) -> TeamView {
  rows = database.read(request, state => {
    access.admit(state, caller.id)
    state.team.all().to_list()
  })

  accounts = database.members()
  team = rows.map(((id, teammate)) => {
    account = accounts.get(id) else panic("accounts are never removed")
    TeammateView { name: account.name, role: teammate.role }
  })

  TeamView { team: team.sorted_by(teammate => teammate.name[..]) }
}
