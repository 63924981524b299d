// The stored data, and the rules that every change has to follow. Rows are kept in memory, and each
// change is synced to a log on disk before its response is sent. What's only there for older data
// is in upgrades.stet.
import server/saved_state { Tx }
import server/store
import ./meanings { Difference, Tags, Word }
import ./media { Media }
import ./names { Id }
import ./release { Release, ReleasedRound }
import ./roles { Teammate }
import ./upgrades
import ./writing { Line, Spelling }

pub type PictureStatus = draft | approved | retired

pub data Picture { tags: Tags, image: Media, status: PictureStatus }

pub data PictureIndexes { kind: store.Index<Text>, color: store.Index<Text> }

pub PictureIndexes is store.Indexes<Text, Picture> {
  fn add_keys(edit self, _id: Text, picture: Picture) {
    for kind in picture.tags.kinds { @kind.add(kind) }
    for color in picture.tags.colors { @color.add(color) }
  }
}

// A word is filed under its language and its `writing.folded` spelling, since a capital can't be
// heard.
pub fn word_key(language: Str, spelling: Str) -> (Text, Text) {
  (language, with_search_key(writing.folded(language, spelling)))
}

// The search key goes first, so that a text's words can be found by it. It has no tabs. A tuple
// would be plainer, but proofs only know about a prefix of a key's last part.
pub fn with_search_key(folded: Str) -> Text { "{writing.single_spaced(folded)}\t{folded}" }

// A draft, or what a variant makes of one. It may be ambiguous, or name pictures that aren't there
// yet.
pub data Round { request: Line, answer: Id, others: OtherPictures }

pub type OtherPictures = List<Id> where 1 <= it.size <= 5, "must have 1 to 5 pictures"

pub fn Round.pictures_with_answer_at(self, position: Size) -> List<Id> {
  require position <= @others.size
  claim result.size == @others.size + 1 and result[position] == @answer
  claim result.without(position) == @others

  var pictures: List<Id> = @others
  pictures.insert(position, @answer)
  pictures
}

pub data RoundIndexes { request: store.Index<Text> }

pub RoundIndexes is store.Indexes<Text, Round> {
  fn add_keys(edit self, _id: Text, round: Round) { @request.add(round.request) }
}

// What one language does with a round, in place of showing the draft's pictures.
pub type Choice = skip | pictures(answer: Id, others: OtherPictures)

// It keeps the request and the answer that the draft had when it was saved.
pub data Variant { choice: Choice, drafted_request: Line, drafted_answer: Id }

pub fn Variant.of(draft: Round, take choice: Choice) -> Variant {
  Variant { choice, drafted_request: draft.request, drafted_answer: draft.answer }
}

pub fn Variant.is_stale(self, draft: Round) -> Bool {
  @drafted_request != draft.request or @drafted_answer != draft.answer
}

// `text` is what the child hears, and `words` are those in it that pick out the picture, according
// to its translator.
pub data Translation { text: Line, words: Spellings }

pub const max_words = 8

pub type Spellings = List<Spelling> where 1 <= it.size <= max_words, "must have 1 to 8 words"

pub data TranslationIndexes { language: store.Index<Text>, spoken: store.Index<(Text, Text)> }

pub TranslationIndexes is store.Indexes<(Text, Text), Translation> {
  fn add_keys(edit self, key: (Text, Text), translation: Translation) {
    @language.add(key.1)
    @spoken.add((key.1, translation.text))
  }
}

pub data Pack { title: Line, rounds: RoundIds }

pub type RoundIds = List<Id> where 1 <= it.size <= 200, "must have 1 to 200 rounds"

pub data ReleaseIndexes { spoken: store.Index<(Text, Text)> }  // by language and text

pub ReleaseIndexes is store.Indexes<(Text, Text), Release> {
  fn add_keys(edit self, key: (Text, Text), release: Release) {
    claim every added: (Text, Text) {
      @spoken.has(added)
        == ((old @spoken).has(added)
          or any round in release.rounds { added == (key.1, round.text) })
    }

    for round in release.rounds { @spoken.add((key.1, round.text)) }
  }
}

pub type State {
  pub min_difference: Difference = 20,
  pub team: store.Table<Text, Teammate> = store.Table(),  // by account id
  pub pictures: store.Table<Text, Picture, store.InMemory, PictureIndexes> =
    store.Table(max_rows: 20_000),
  pub words: store.Table<(Text, Text), Word> = store.Table(max_rows: 200_000),  // by `word_key`
  pub rounds: store.Table<Text, Round, store.InMemory, RoundIndexes> =
    store.Table(max_rows: 100_000),
  pub variants: store.Table<(Text, Text), Variant> = store.Table(),  // by round and language

  // By the author's request and the language. So rounds that ask the same thing share a
  // translation, and a round whose request is reworded has none.
  pub translations: store.Table<(Text, Text), Translation, store.InMemory, TranslationIndexes> =
    store.Table(max_rows: 500_000),

  pub recordings: store.Table<(Text, Text), Media> = store.Table(),  // by language and spoken text
  pub packs: store.Table<Text, Pack> = store.Table(max_rows: 10_000),

  // The latest release, by pack and language.
  pub releases: store.Table<(Text, Text), Release, store.InMemory, ReleaseIndexes> = store.Table(),
}

pub State is store.Tables { words as store.key_version(2, by: upgrades.upgrade_word_key) }

// Two pictures have the same hash if their files have the same bytes.
pub fn State.image_hash(self, picture: Str) -> Text? { @pictures.get(picture)?.image.file.sha256 }

// Returns none if one of the pictures doesn't exist.
pub fn State.tags_for(self, ids: [Id]) -> List<Tags>? {
  claim (result is none) == any id in ids { @pictures.row(id) is none }
  claim if result is some(pictures) {
    pictures.size == ids.size
      and every at, tags in pictures { @pictures.row(ids[at])?.tags == some(tags) }
  }

  var pictures = List<Tags>()
  for id in ids { pictures.push(try @pictures.get(id)?.tags) }
  pictures
}

pub const database = saved_state.Database<State>.new()

pub State is saved_state.Stored {
  keeps_members = true
  keeps_files = true

  // This runs after every change, whichever route made it. If a rule is broken, nothing is saved.
  fn rules(before: State, after: State, edit tx: Tx) {
    // A new table won't compile until it's listed here.
    State {
      min_difference,
      team,
      pictures,
      words,
      rounds,
      variants,
      translations,
      recordings,
      packs,
      releases,
    } = after

    // These don't call `Teammate.may`, so that a slip there can't loosen them too.
    teammate = before.team.get(tx.user_id)
    is_editor = teammate?.role == :editor
    may_draft = is_editor or teammate?.role == :author

    // The editor who is named in the settings is added as the server starts, with no caller.
    is_from_settings = tx.role > 0 and tx.caller_id == ""
    tx.guard_rule(
      "only an editor changes the team, and not their own role",
      team.all_changes(
        before.team,
        (id, _, _) => (is_editor and id != tx.user_id) or is_from_settings,
      ),
    )

    kept_difference = tx.keeps_rule(
      "only an editor sets the minimum difference",
      is_editor or min_difference == before.min_difference,
    )
    proved require kept_difference

    kept_approvals = tx.keeps_rule(
      "an author may add and tag pictures, but only an editor touches the approved collection",
      pictures.all_changes(before.pictures, (_, was, now) => {
        is_editor or (may_draft and was?.status != :approved and now?.status != :approved)
      }),
    )
    proved require kept_approvals

    // A release refers to its pictures by id.
    kept_images = tx.keeps_rule(
      "once a picture has been approved, its id always stands for the same image",
      pictures.all_changes(before.pictures, (_, was, now) => {
        was is none or was?.status == :draft or (now?.image == was?.image and now?.status != :draft)
      }),
    )
    proved require kept_images

    kept_rounds = tx.keeps_rule(
      "only an author or an editor drafts rounds",
      rounds.all_changes(before.rounds, (_, _, _) => may_draft),
    )
    proved require kept_rounds

    kept_variants = tx.keeps_rule(
      "only authors, editors and a language's translators change its variants",
      variants.all_changes(
        before.variants,
        ((_, language), _, _) => may_draft or may_translate(teammate, language),
      ),
    )
    proved require kept_variants

    kept_with_rounds = tx.keeps_rule(
      "a variant doesn't outlast its round",
      variants.all_changes(before.variants, ((id, _), _, now) => now is none or rounds.has(id))
        and rounds.all_changes(
          before.rounds,
          (id, _, now) => now is not none or variants.count_under(id) == 0,
        ),
    )
    proved require kept_with_rounds

    kept_languages = tx.keeps_rule(
      "only a language's translators and the editors change its words, translations and recordings",
      words.all_changes(before.words, (key, was, now) => {
        may_translate(teammate, key.0) or upgrades.is_refiling(before, after, key, now else was)
      })
        and translations.all_changes(
          before.translations,
          ((_, language), _, _) => may_translate(teammate, language),
        )
        and recordings.all_changes(
          before.recordings,
          ((language, _), _, _) => may_translate(teammate, language),
        ),
    )
    proved require kept_languages

    kept_releases = tx.keeps_rule(
      "only an editor changes packs and releases, except that a release follows a saved list",
      packs.all_changes(before.packs, (_, _, _) => is_editor)
        and releases.all_changes(before.releases, ((_, language), was, now) => {
          is_editor or is_correction(after, language, was, now)
        }),
    )
    proved require kept_releases

    kept_voices = tx.keeps_rule(
      "a round is only released with the recording of its own text, in its own language",
      releases.all_changes(before.releases, ((_, language), was, now) => {
        made = now else return true
        is_correction(after, language, was, now)
          or made.rounds.all(
            round => recordings.get((language, round.text)) == some(round.recording)
          )
      }),
    )
    proved require kept_voices

    kept_spoken = tx.keeps_rule(
      "a translation only lists words that are in its text",
      translations.all_changes(before.translations, ((_, language), _, now) => {
        said = now else return true
        spoken = writing.search_key(language, said.text)
        said.words.all(word => spoken.contains(writing.search_key(language, word)))
      }),
    )
    proved require kept_spoken

    kept_lists = tx.keeps_rule(
      "a released round has the list of words that was last saved for its request and text",
      translations.all_changes(before.translations, ((_, language), _, now) => {
        said = now else return true
        releases
          .all_with_key(it => it.spoken, (language, said.text))
          .all(row => has_latest_lists(after, language, row.value()))
      })
        and releases.all_changes(before.releases, ((_, language), _, now) => {
          has_latest_lists(after, language, now else return true)
        }),
    )
    proved require kept_lists
  }
}

// Whether a release is as it was, except that its rounds have taken their latest lists.
pub fn is_correction(state: State, language: Str, before: Release?, after: Release?) -> Bool {
  (some(was), some(now)) = (before, after) else return false
  (now.id, now.released_at, now.title, now.width) == (was.id, was.released_at, was.title, was.width)
    and now.rounds == was.rounds.map(round => ReleasedRound {
      ..round,
      words: latest_list(state, language, round),
    })
}

pub fn has_latest_lists(state: State, language: Str, release: Release) -> Bool {
  release.rounds.all(round => round.words == latest_list(state, language, round))
}

// The words that the round's translation lists, while that has the released text. Once it's
// reworded or deleted, the round's own list is the latest.
pub fn latest_list(state: State, language: Str, round: ReleasedRound) -> Spellings {
  request = upgrades.request_of(state, round) else return round.words
  said = state.translations.get((request, language)) else return round.words
  if said.text == round.text { said.words } else { round.words }
}

fn may_translate(teammate: Teammate?, language: Str) -> Bool {
  teammate is some(known)
    and (known.role == :editor or known.languages.any(each => each == language))
}
