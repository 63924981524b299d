// The routes for putting rounds together in packs.
import error
import json { Json }
import server/http { Request, Response, SignedIn }
import server/verbs { Verbs }
import ./access
import ./names { Id, Language }
import ./pack_review { PackReport }
import ./paging { Page, PageQuery }
import ./state { database, Pack, RoundIds }
import ./writing { Line }

pub fn add_routes(edit router: http.Router<Text>) {
  router.read("GET /packs", list)
  router.read("GET /packs/:id", show)
  router.write("PUT /packs/:id", save)
  router.write("DELETE /packs/:id", delete)
  router.read("GET /packs/:id/check/:language", check_pack)
}

data PackView is Json { id: Text, title: Text, rounds: List<Id> }

fn view(id: Str, pack: Pack) -> PackView { PackView { id, title: pack.title, rounds: pack.rounds } }

fn list(caller: SignedIn<Text>, request: Request, query: PageQuery) -> Page<PackView> {
  database.read(request, state => {
    access.admit(state, caller.id)
    Page.of(state.packs.all().page(query.from, query.limit, (id, pack) => view(id, pack)))
  })
}

fn show(caller: SignedIn<Text>, request: Request, id: Id) -> PackView {
  database.read(request, state => {
    access.admit(state, caller.id)
    view(id, error.found(state.packs.get(id)))
  })
}

data NewPack is Json { title: Line, rounds: RoundIds }
  where names.are_distinct(rounds), "can't have a round twice"

fn save(caller: SignedIn<Text>, request: Request, id: Id, new: NewPack) -> Response {
  database.write(request, caller, (state, tx) => {
    access.permit(state, tx, :decide)
    pack = Pack { title: new.title, rounds: new.rounds }
    state.packs.put(id, pack)
    http.json_of(200, view(id, pack))
  })
}

fn delete(caller: SignedIn<Text>, request: Request, id: Id) -> Response {
  database.write(request, caller, (state, tx) => {
    access.permit(state, tx, :decide)
    if not state.packs.has(id) { fail error.not_found() }
    if state.releases.count_under(id) > 0 {
      fail error.conflict("Withdraw the pack's releases first.", code: "released")
    }

    state.packs.remove(id)
    http.empty(204)
  })
}

fn check_pack(caller: SignedIn<Text>, request: Request, id: Id, language: Language) -> PackReport {
  database.read(request, state => {
    access.admit(state, caller.id)
    pack_review.report(state, error.found(state.packs.get(id)), language)
  })
}
