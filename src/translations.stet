// The routes for how each request is said in each language.
import error
import json { Json }
import server/http { Request, Response, SignedIn }
import server/verbs { Verbs }
import ./access
import ./corrections
import ./names { Language }
import ./paging { Page, PageQuery }
import ./state { database, Spellings, State, Translation }
import ./writing { Line }

pub fn add_routes(edit router: http.Router<Text>) {
  router.read("GET /languages/:language/translations", list)
  router.write("PUT /languages/:language/translations", save)
  router.write("DELETE /languages/:language/translations", delete)
}

data TranslationView is Json { request: Text, text: Text, words: Spellings, recorded: Bool }

fn view(state: State, request: Str, language: Str, translation: Translation) -> TranslationView {
  recorded = state.recordings.has((language, translation.text))
  TranslationView { request, text: translation.text, words: translation.words, recorded }
}

fn list(
  caller: SignedIn<Text>,
  request: Request,
  language: Language,
  query: PageQuery,
) -> Page<TranslationView> {
  database.read(request, state => {
    access.admit(state, caller.id)
    rows = state.translations.all_with_key(it => it.language, language)
    Page.of(
      rows.page(query.from, query.limit, ((asked, _), row) => view(state, asked, language, row))
    )
  })
}

data NewTranslation is Json { request: Line, text: Line, words: Spellings }

fn save(
  caller: SignedIn<Text>,
  request: Request,
  language: Language,
  new: NewTranslation,
) -> Response {
  database.write(request, caller, (state, tx) => {
    access.permit(state, tx, :translate(language))

    // A word that the child never hears mustn't be what rules a picture out. Some languages have no
    // spaces, so any part of the text counts.
    spoken = writing.search_key(language, new.text)
    if not new.words.all(word => spoken.contains(writing.search_key(language, word))) {
      fail error.bad_request("Each of the words has to be in the text.", code: "word_not_spoken")
    }

    if state.rounds.count_by(it => it.request, new.request) == 0 {
      fail error.conflict("No round has that request.", code: "unknown_request")
    }

    translation = Translation { text: new.text, words: new.words }
    state.translations.put((new.request, language), translation)
    corrections.apply(edit state, language, new.text)
    http.json_of(200, view(state, new.request, language, translation))
  })
}

data Which is http.Query { request: Line }

fn delete(caller: SignedIn<Text>, request: Request, language: Language, which: Which) -> Response {
  database.write(request, caller, (state, tx) => {
    access.permit(state, tx, :translate(language))
    if not state.translations.has((which.request, language)) { fail error.not_found() }
    state.translations.remove((which.request, language))
    http.empty(204)
  })
}
