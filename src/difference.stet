// The routes for the editor's minimum difference in size.
import json { Json }
import server/http { Request, Response, SignedIn }
import server/verbs { Verbs }
import ./access
import ./meanings { Difference }
import ./state { database }

pub fn add_routes(edit router: http.Router<Text>) {
  router.read("GET /settings", show)
  router.write("PUT /settings", save)
}

data Settings is Json { min_difference: Difference }

fn show(caller: SignedIn<Text>) -> Settings {
  state = database.state()
  access.admit(state, caller.id)
  Settings { min_difference: state.min_difference }
}

fn save(caller: SignedIn<Text>, request: Request, new: Settings) -> Response {
  database.write(request, caller, (state, tx) => {
    access.permit(state, tx, :decide)
    state.min_difference = new.min_difference
    http.json_of(200, new)
  })
}
