// These tests break each rule in `State.rules` on purpose. The routes never do, so nothing else
// would notice if a rule were weakened or removed.
import ./fixtures { fake_media }
import ./meanings { Meaning }
import ./release { ReleasedRound }
import ./writing { Line }

fn picture(status: PictureStatus) -> Picture {
  Picture { tags: Tags { kinds: ["cup"], size: 50 }, image: fake_media("cup"), status }
}

fn cup() -> Round {
  Round { request: "Find the cup", answer: "a", others: ["b"] }
}

// This is already out, and its recording has been deleted since.
fn red_cup() -> ReleasedRound {
  ReleasedRound {
    id: "red",
    request: "Red cup",
    text: "la taza roja",
    words: ["taza"],
    recording: fake_media("a voice saying la taza roja"),
    pictures: ["a", "b"],
    answer: 0,
  }
}

fn release_of(round: ReleasedRound) -> Release { Release("1", Moment.epoch(), "A", 2, [round]) }

// Returns who may make this edit, out of an editor, an author, a translator of Spanish and a
// stranger.
fn who_may(make_edit: fn(edit State)) -> Text {
  var before = State {}
  before.team.put("editor", Teammate { role: :editor })
  before.team.put("author", Teammate { role: :author })
  before.team.put("translator", Teammate { role: :translator, languages: ["es"] })
  for status in PictureStatus.all { before.pictures.put(status.name, picture(status)) }

  before.rounds.put("cup", cup())
  before.variants.put(("cup", "de"), Variant.of(cup(), :skip))
  before.recordings.put(("es", "la taza"), fake_media("a voice saying la taza"))
  before.releases.put(("out", "es"), release_of(red_cup()))

  var allowed = List<Text>()
  for user in ["editor", "author", "translator", "stranger"] {
    var after = copy before, tx = saved_state.fake_tx(user, Moment.epoch())
    make_edit(edit after)
    saved_state.run_rules(before, after, edit tx)
    if tx.broken_rule is none { allowed.push(user) }
  }

  allowed.join(" ")
}

test "only an editor changes the team, and not their own role" {
  expect who_may(state => state.team.put("stranger", Teammate { role: :editor })) == "editor"
  expect who_may(state => state.team.remove("editor")) == ""
}

test "only an editor sets the minimum difference, and changes packs and releases" {
  expect who_may(state => state.min_difference = 1) == "editor"
  expect who_may(state => state.packs.put("a", Pack { title: "A", rounds: ["a"] })) == "editor"
  expect who_may(state => state.releases.put(("a", "es"), Release("1", Moment.epoch(), "A", 2, [])))
    == "editor"
}

test "only an editor touches the approved collection" {
  expect who_may(state => state.pictures.put("new", picture(:draft))) == "editor author"
  id = each("new", "draft", "retired")
  expect who_may(state => state.pictures.put(id, picture(:approved))) == "editor"
  expect who_may(state => state.pictures.put("approved", picture(:retired))) == "editor"
}

test "once a picture has been approved, its id always stands for the same image" {
  id = each("approved", "retired")
  expect who_may(state => state.pictures.remove(id)) == ""
  expect who_may(state => state.pictures.put(id, picture(:draft))) == ""
  expect who_may(state => _ = state.pictures.update(id, it => { it.image = fake_media("hat") }))
    == ""
}

test "only an author or an editor drafts rounds" {
  round = Round { request: "Find it", answer: "a", others: ["b"] }
  expect who_may(state => state.rounds.put("a", round)) == "editor author"
}

test "a variant is changed only by authors, editors and its language's translators" {
  skip = Variant.of(cup(), :skip)
  expect who_may(state => state.variants.put(("cup", "es"), skip)) == "editor author translator"
  expect who_may(state => state.variants.put(("cup", "ja"), skip)) == "editor author"
  expect who_may(state => state.variants.remove(("cup", "de"))) == "editor author"
}

test "a variant doesn't outlast its round" {
  expect who_may(state => state.variants.put(("gone", "es"), Variant.of(cup(), :skip))) == ""
  expect who_may(state => state.rounds.remove("cup")) == ""
}

test "a language is changed only by its translators and the editors" {
  (language, allowed) = each(("es", "editor translator"), ("ja", "editor"))
  word = Word { spelling: "a", meanings: [Meaning {}] }
  expect who_may(state => state.words.put(word_key(language, "a"), word)) == allowed
  translation = Translation { text: "a", words: ["a"] }
  expect who_may(state => state.translations.put(("a", language), translation)) == allowed
  expect who_may(state => state.recordings.put((language, "a"), fake_media("a"))) == allowed
}

fn who_may_release(language: Str, text: Line, voice: Str) -> Text {
  recording = fake_media("a voice saying {voice}")
  round = ReleasedRound {
    id: "a",
    text,
    words: ["taza"],
    recording,
    pictures: ["a", "b"],
    answer: 0,
  }

  who_may(state => state.releases.put(("a", language), release_of(round)))
}

test "a round is only released with the recording of its own text, in its own language" {
  expect who_may_release("es", "la taza", voice: "la taza") == "editor"
  expect who_may_release("es", "la taza", voice: "la taza roja") == ""
  expect who_may_release("es", "la taza roja", voice: "la taza") == ""
  expect who_may_release("ja", "la taza", voice: "la taza") == ""
}

test "a translation only lists words that are in its text" {
  (word, allowed) = each(("TAZA", "editor translator"), ("roja", ""))
  translation = Translation { text: "La taza", words: ["la", word] }
  expect who_may(state => state.translations.put(("a", "es"), translation)) == allowed
}

// Saves a translation of "Red cup" that lists "roja" too, and puts this round in its release.
fn who_may_correct(text: Line, round: ReleasedRound) -> Text {
  who_may(state => {
    state.translations.put(("Red cup", "es"), Translation { text, words: ["taza", "roja"] })
    state.releases.put(("out", "es"), release_of(round))
  })
}

test "a released round takes the list that's saved for its request and text, and no other change" {
  corrected = ReleasedRound { ..red_cup(), words: ["taza", "roja"] }
  expect who_may_correct("la taza roja", corrected) == "editor translator"
  expect who_may_correct("la taza roja", red_cup()) == ""
  expect who_may_correct("la taza roja", ReleasedRound { ..corrected, words: ["roja"] }) == ""
  expect who_may_correct("la taza roja", ReleasedRound { ..corrected, answer: 1 }) == ""
  expect who_may_correct("una taza roja", corrected) == ""
  expect who_may_correct("una taza roja", red_cup()) == "editor translator"
  expect who_may(state => state.releases.remove(("out", "es"))) == "editor"
}
