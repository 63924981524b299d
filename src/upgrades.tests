// Words and releases as older builds saved them.
import server/saved_state
import ./fixtures { fake_media, state_with_pictures }
import ./meanings { Tags }
import ./release { Release }
import ./review
import ./state { Round, Translation }

test "a word that an older build filed is found under its spelling" {
  spelling = each("Tasse", "Dark Blue", "dark  blue", " dark\u{a0}blue", "pequen\u{303}a")
  expect upgrade_word_key(("en", unicode.name_key(spelling))) == word_key("en", spelling)
}

fn State.record_as_before(
  edit self,
  language: Str,
  spelling: Str,
  kinds: [Text],
  is_marked: Bool = false,
) {
  meanings = kinds.map(kind => Meaning { kind })
  @words.put(older_word_key(language, spelling), Word {
    spelling,
    meanings,
    only_when_listed: is_marked,
  })
}

// Does what `refile_words` does, and expects the store's rules to allow each change.
fn State.refile_words(edit self) {
  while not movable(self).is_empty() {
    for (language, spelling) in movable(self) {
      before = copy self
      refile(edit self, language, spelling)
      expect is_allowed(before, self)
    }
  }
}

fn is_allowed(before: State, after: State) -> Bool {
  var tx = saved_state.fake_tx("", Moment.epoch())
  saved_state.run_rules(before, after, edit tx)
  tx.broken_rule is none
}

fn State.kinds_of(self, language: Str, spelling: Str) -> List<Text> {
  word = @words.get(word_key(language, spelling)) else return []
  word.meanings.map(meaning => "{meaning.kind else ""}").sorted()
}

test "a word that was saved with a capital gets the meanings of the one without" {
  tags: List<Tags> = [Tags { kinds: ["cow"], size: 50 }, Tags { kinds: ["calf"], size: 50 }]
  var state = state_with_pictures(["cow", "calf"], tags)
  state.record_as_before("tr", "inek", ["cow", "calf"])
  state.record_as_before("tr", "İnek", ["cow"])
  state.translations.put(("Cow", "tr"), Translation { text: "İnek nerede?", words: ["İnek"] })
  state.refile_words()
  problems =
    review.round_problems(state, "tr", Round { request: "Cow", answer: "cow", others: ["calf"] })
  expect problems.map(it => (it.problem, it.picture else "")) == [(:also_fits, "calf")]
  expect state.words.size() == 1 and state.kinds_of("tr", "İNEK") == ["calf", "cow"]
}

test "joined words keep more meanings than one PUT may have, and are marked only if both were" {
  var state = State {}
  marks = (each(false, true), each(false, true))
  state.record_as_before("az", "iri", List.filled_by(100, i => "a{i}"), marks.0)
  state.record_as_before("az", "İri", List.filled_by(100, i => "b{i}"), marks.1)
  state.refile_words()
  expect state.kinds_of("az", "iri").size == 200
  expect state.words.get(word_key("az", "iri"))?.only_when_listed == (marks.0 and marks.1)
}

// Two letters, each a capital or not and dotted or not.
data Letter { is_capital: Bool, is_dotted: Bool }
data Spelled { first: Letter, second: Letter }

fn Spelled.text(self, is_small: Bool = false) -> Text {
  letters = [@first, @second].map(letter => {
    ["ı", "i", "I", "İ"][Int(letter.is_dotted) + 2 * Int(letter.is_capital and not is_small)]
  })

  letters.join("ş")
}

test "each word ends up with the meanings of just those that are the same in small letters" (
  recorded: List<Spelled>,
) {
  language = each("tr", "az-latn")
  var state = State {}
  for at, word in recorded { state.record_as_before(language, word.text(), ["k{at}"]) }

  // A later word replaced an earlier one that the older build took to be the same.
  var expected = Map<Text, List<Text>>()
  for at, word in recorded {
    key = older_word_key(language, word.text())
    if recorded[at + 1..].any(later => older_word_key(language, later.text()) == key) { continue }
    expected.get_or_insert(word.text(is_small: true), []).push("k{at}")
  }

  state.refile_words()
  expect state.words.size() == expected.size
  for spelling, kinds in expected { expect state.kinds_of(language, spelling) == kinds.sorted() }
}

test "other languages' words stay where they are" {
  var state = State {}
  for spelling in ["PIG", "İnek", "inek"] { state.record_as_before("en", spelling, ["pig"]) }
  expect movable(state) == []
}

test "with no role, a word can only be moved whole, and only to its own key" {
  var before = State {}
  before.record_as_before("tr", "inek", ["calf"])
  before.record_as_before("tr", "İnek", ["cow"])
  (from, to) = (older_word_key("tr", "İnek"), word_key("tr", "İnek"))
  cow = before.words.get(from) else panic("it's recorded")

  var after = copy before
  after.words.remove(from)
  match each(0..4) {
    0 => {}
    1 => after.words.put(to, cow)
    2 => after.words.put(word_key("tr", "dana"), cow)
    else => after.words.remove(to)
  }

  expect not is_allowed(before, after)
}

const released_text = "Finde die rote Tasse"

// The round was released with no request, and listing only "Tasse". Its translation has listed
// "rot" too since then.
fn older_state(drafts_request: Line?) -> State {
  var state = State {}
  round = ReleasedRound {
    id: "red",
    text: released_text,
    words: ["Tasse"],
    recording: fake_media(released_text),
    pictures: ["a", "b"],
    answer: 0,
  }

  state.releases.put(("cups", "de"), Release("1", Moment.epoch(), "Cups", 2, [round]))
  state.translations.put(("Red cup", "de"), Translation {
    text: released_text,
    words: ["rot", "Tasse"],
  })

  if drafts_request is some(request) {
    state.rounds.put("red", Round { request, answer: "a", others: ["b"] })
  }

  state
}

fn released_words(state: State) -> Text {
  release = state.releases.get(("cups", "de")) else panic("it's released")
  release.rounds[0].words.join(" ")
}

test "an older release goes by its draft's present request" {
  cases: List<(Line?, Text)> = [("Red cup", "rot Tasse"), ("Any cup", "Tasse"), (none, "Tasse")]
  (request, words) = each(cases)
  var state = older_state(request)
  corrections.apply(edit state, "de", released_text)
  expect released_words(state) == words
}

test "an older release keeps its correction when its draft is deleted" {
  var state = older_state("Red cup")
  corrections.apply(edit state, "de", released_text)
  state.rounds.remove("red")
  corrections.apply(edit state, "de", released_text)
  expect released_words(state) == "rot Tasse"
}

test "a release that an older build didn't correct is found, until it's corrected" {
  var state = older_state("Red cup")
  expect out_of_date(state) == [("cups", "de")]
  corrections.correct(edit state, ("cups", "de"))
  expect out_of_date(state) == []
}
