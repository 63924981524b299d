// The routes for drafting and checking rounds.
import error
import json { Json }
import server/http { Request, Response, SignedIn }
import server/verbs { Verbs }
import ./access
import ./explanations { Problem }
import ./names { Id, Language }
import ./paging { Page, PageQuery }
import ./review
import ./state { database, OtherPictures, Round, State }
import ./variants { VariantView }
import ./versions
import ./writing { Line }

pub fn add_routes(edit router: http.Router<Text>) {
  router.read("GET /rounds", list)
  router.read("GET /rounds/:id", show)
  router.write("PUT /rounds/:id", save)
  router.write("DELETE /rounds/:id", delete)
  router.read("GET /rounds/:id/check", check_round)
}

data RoundView is Json {
  id: Text,
  request: Text,
  answer: Id,
  others: List<Id>,
  variants: List<VariantView>,
}

fn view(state: State, id: Str, round: Round) -> RoundView {
  RoundView {
    id,
    request: round.request,
    answer: round.answer,
    others: round.others,
    variants: variants.views(state, id, round),
  }
}

fn list(caller: SignedIn<Text>, request: Request, query: PageQuery) -> Page<RoundView> {
  database.read(request, state => {
    access.admit(state, caller.id)
    Page.of(state.rounds.all().page(query.from, query.limit, (id, round) => view(state, id, round)))
  })
}

fn show(caller: SignedIn<Text>, request: Request, id: Id) -> RoundView {
  database.read(request, state => {
    access.admit(state, caller.id)
    view(state, id, error.found(state.rounds.get(id)))
  })
}

data NewRound is Json { request: Line, answer: Id, others: OtherPictures }
  where names.are_distinct(others) and not others.has(answer), "can't show a picture twice"

fn save(caller: SignedIn<Text>, request: Request, id: Id, new: NewRound) -> Response {
  database.write(request, caller, (state, tx) => {
    access.permit(state, tx, :draft)
    round = Round { request: new.request, answer: new.answer, others: new.others }
    state.rounds.put(id, round)
    http.json_of(200, view(state, id, round))
  })
}

fn delete(caller: SignedIn<Text>, request: Request, id: Id) -> Response {
  database.write(request, caller, (state, tx) => {
    access.permit(state, tx, :draft)
    if not state.rounds.has(id) { fail error.not_found() }
    state.rounds.remove(id)
    _ = state.variants.remove_range(:under(id))
    http.empty(204)
  })
}

// One language, or else all in which the round has a translation or a variant.
pub data Scope is http.Query { language: Language? }

pub fn Scope.languages(self, state: State, id: Str, draft: Round) -> List<Text> {
  if @language is some(language) { return [language] }
  keys = state.translations.all().under(draft.request).keys() + state.variants.keys_in(:under(id))
  Set.of(keys.map(key => key.1)).keys().sorted()
}

data LanguageReport is Json { language: Text, skipped: Bool?, problems: List<Problem> }
data RoundReport is Json { sound: Bool, languages: List<LanguageReport> }

fn check_round(caller: SignedIn<Text>, request: Request, id: Id, scope: Scope) -> RoundReport {
  database.read(request, state => {
    access.admit(state, caller.id)
    draft = error.found(state.rounds.get(id))
    reports = scope.languages(state, id, draft).map(language => {
      version = versions.in_language(state, id, language)
      LanguageReport {
        language,
        skipped: if version is :skipped { some(true) } else { none },
        problems: review.version_problems(state, language, version),
      }
    })

    is_played = reports.any(report => report.skipped is none)
    sound = is_played and reports.all(report => report.problems.is_empty())
    RoundReport { sound, languages: reports }
  })
}
