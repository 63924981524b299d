// The routes for drafting rounds.
import error
import json { Json }
import server/http { Request, Response, SignedIn }
import server/verbs { Verbs }
import ./access
import ./names { Id, Line }
import ./paging { Page, Wanted }
import ./state { database, OtherPictures, Round }

pub fn add_routes(edit router: http.Router<Text>) {
  router.read("GET /rounds", list)
  router.read("GET /rounds/:id", show)
  router.write("PUT /rounds/:id", save)
  router.write("DELETE /rounds/:id", delete)
}

data RoundView is Json { id: Text, request: Text, answer: Id, others: List<Id> }

fn view(id: Str, round: Round) -> RoundView {
  RoundView { id, request: round.request, answer: round.answer, others: round.others }
}

fn list(caller: SignedIn<Text>, request: Request, wanted: Wanted) -> Page<RoundView> {
  database.read(request, state => {
    access.admit(state, caller.id)
    Page.of(state.rounds.all().page(wanted.from, wanted.limit, (id, round) => view(id, round)))
  })
}

fn show(caller: SignedIn<Text>, request: Request, id: Id) -> RoundView {
  database.read(request, state => {
    access.admit(state, caller.id)
    view(id, error.found(state.rounds.get(id)))
  })
}

data NewRound is Json { request: Line, answer: Id, others: OtherPictures }
  where names.are_distinct(others) and not others.has(answer), "can't show a picture twice"

fn save(caller: SignedIn<Text>, request: Request, id: Id, new: NewRound) -> Response {
  database.write(request, caller, (state, tx) => {
    access.permit(state, tx, :draft)
    round = Round { request: new.request, answer: new.answer, others: new.others }
    state.rounds.put(id, round)
    http.json_of(200, view(id, round))
  })
}

fn delete(caller: SignedIn<Text>, request: Request, id: Id) -> Response {
  database.write(request, caller, (state, tx) => {
    access.permit(state, tx, :draft)
    if not state.rounds.has(id) { fail error.not_found() }
    state.rounds.remove(id)
    http.empty(204)
  })
}
