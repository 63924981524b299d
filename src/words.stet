// The routes for what each language's words can mean.
import error
import json { Json }
import server/http { Request, Response, SignedIn }
import server/verbs { Verbs }
import ./access
import ./meanings { Meaning, Meanings, Word }
import ./names { Language }
import ./paging { Page, PageQuery }
import ./state { database, State, word_key }
import ./writing { Spelling }

pub fn add_routes(edit router: http.Router<Text>) {
  router.read("GET /languages/:language/words", list)
  router.write("PUT /languages/:language/words/:spelling", record)
  router.write("DELETE /languages/:language/words/:spelling", delete)
}

// A tag that no picture has may be misspelled, and would then let an ambiguous round through.
data WordView is Json {
  word: Text,
  meanings: List<Meaning>,
  only_when_listed: Bool,
  unused_tags: List<Text>,
}

fn view(state: State, word: Word) -> WordView {
  var unused_tags = List<Text>()
  for meaning in word.meanings {
    if meaning.kind is some(kind) and state.pictures.count_by(it => it.kind, kind) == 0 {
      unused_tags.push_unique(kind)
    }

    if meaning.color is some(color) and state.pictures.count_by(it => it.color, color) == 0 {
      unused_tags.push_unique(color)
    }
  }

  WordView {
    word: word.spelling,
    meanings: word.meanings,
    only_when_listed: word.only_when_listed,
    unused_tags,
  }
}

fn list(
  caller: SignedIn<Text>,
  request: Request,
  language: Language,
  query: PageQuery,
) -> Page<WordView> {
  database.read(request, state => {
    access.admit(state, caller.id)
    words = state.words.all().under(language)
    Page.of(words.page(query.from, query.limit, (_, word) => view(state, word)))
  })
}

data NewWord is Json { meanings: Meanings, only_when_listed: Bool = false, replace: Bool = false }
data DropsMeanings is Json { error: Text, message: Text, word: Text, dropped: List<Meaning> }

fn record(
  caller: SignedIn<Text>,
  request: Request,
  language: Language,
  spelling: Spelling,
  new: NewWord,
) -> Response {
  database.write(request, caller, (state, tx) => {
    access.permit(state, tx, :translate(language))
    word = Word { spelling, meanings: new.meanings, only_when_listed: new.only_when_listed }
    put_word(edit state, language, word, may_replace: new.replace) catch loss {
      return http.json(409, json.encode(DropsMeanings {
        error: "drops_meanings",
        message: "Send all of the word's meanings, or set replace to true.",
        word: loss.spelling,
        dropped: loss.meanings,
      }))
    }

    http.json_of(200, view(state, word))
  })
}

// A word's spelling as it's recorded, and the meanings that a PUT would take from it.
data Loss { spelling: Text, meanings: List<Meaning> }

fn put_word(edit state: State, language: Str, word: Word, may_replace: Bool) {
  // No word loses a meaning, unless it's this one and the translator asked to replace it.
  claim every key: (Text, Text) {
    if (old state).words.row(key) is some(was)
        and not (may_replace and key == word_key(language, word.spelling)) {
      state.words.row(key) is some(now)
        and every meaning in was.meanings { now.meanings.has(meaning) }
    }
  }

  // It's saved as it was sent, and is only refused if it lacks a meaning.
  claim if succeeds {
    state.words.row(word_key(language, word.spelling)) == some(word)
  } else {
    identical(state, old state)
      and not may_replace
      and state.words.row(word_key(language, word.spelling)) is some(was)
      and any meaning in was.meanings { not word.meanings.has(meaning) }
  }

  filed_under = word_key(language, word.spelling)
  if not may_replace and state.words.get(filed_under) is some(recorded) {
    dropped = recorded.meanings.filter(meaning => not word.meanings.has(meaning))
    if not dropped.is_empty() { fail Loss { spelling: recorded.spelling, meanings: dropped } }
  }

  state.words.put(filed_under, word)
}

fn delete(
  caller: SignedIn<Text>,
  request: Request,
  language: Language,
  spelling: Spelling,
) -> Response {
  database.write(request, caller, (state, tx) => {
    access.permit(state, tx, :translate(language))
    key = word_key(language, spelling)
    if not state.words.has(key) { fail error.not_found() }
    state.words.remove(key)
    http.empty(204)
  })
}
