// The routes for giving a round other pictures in one language, or skipping it there.
import error
import json { Json }
import server/http { Request, Response, SignedIn }
import server/verbs { Verbs }
import ./access
import ./names { Id, Language }
import ./state { Choice, database, OtherPictures, Round, State, Variant }
import ./versions

pub fn add_routes(edit router: http.Router<Text>) {
  router.write("PUT /rounds/:id/variants/:language", save)
  router.write("DELETE /rounds/:id/variants/:language", delete)
}

pub data VariantView is Json {
  language: Text,
  answer: Id? = none,
  others: List<Id>? = none,
  skip: Bool? = none,
  stale: Bool,
}

fn view(language: Str, variant: Variant, draft: Round) -> VariantView {
  stale = variant.is_stale(draft)
  match variant.choice {
    :skip => VariantView { language, skip: true, stale }
    :pictures(answer, others) => VariantView { language, answer, others, stale }
  }
}

// They're sorted by language.
pub fn views(state: State, id: Str, draft: Round) -> List<VariantView> {
  state.variants.all().under(id).map(row => view(row.key().1, row.value(), draft))
}

data NewVariant { answer: Id?, others: OtherPictures?, skip: Bool? }
NewVariant is Json { null_is_none = false }

fn NewVariant.choice(self) -> Choice {
  match (@answer, @others, @skip) {
    (none, none, some(true)) => :skip
    (some(answer), some(others), none) => {
      if not names.are_distinct(others) or others.has(answer) {
        fail error.bad_request("A variant can't show a picture twice.")
      }

      :pictures(answer, others)
    }
    else => fail error.bad_request("Send either an answer and others, or skip as true.")
  }
}

fn save(
  caller: SignedIn<Text>,
  request: Request,
  id: Id,
  language: Language,
  new: NewVariant,
) -> Response {
  choice = new.choice()
  database.write(request, caller, (state, tx) => {
    access.permit(state, tx, :vary(language))
    draft = error.found(state.rounds.get(id))
    variant = Variant.of(draft, choice)
    set_variant(edit state, id, language, variant)
    http.json_of(200, view(language, variant, draft))
  })
}

fn delete(caller: SignedIn<Text>, request: Request, id: Id, language: Language) -> Response {
  database.write(request, caller, (state, tx) => {
    access.permit(state, tx, :vary(language))
    if not state.variants.has((id, language)) { fail error.not_found() }
    set_variant(edit state, id, language, none)
    http.empty(204)
  })
}

fn set_variant(edit state: State, id: Id, language: Language, variant: Variant?) {
  claim state.variants.row((id, language)) == variant
  claim state.variants.differs_only_at((old state).variants, (id, language))
  claim versions.differs_only_in(old state, state, language)

  match variant {
    some(saved) => state.variants.put((id, language), saved)
    none => state.variants.remove((id, language))
  }
}
