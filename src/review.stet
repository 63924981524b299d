// Judges a round by what's recorded now: its pictures' tags and approvals, its words' meanings, and
// the minimum difference.
import json { Json }
import ./fairness
import ./fit { Flaw }
import ./lexicon
import ./meanings { Meaning, Prompt, Tags, HeardWord }
import ./names { Id }
import ./pieces
import ./release { ReleasedRound }
import ./speech
import ./state { max_words, Round, State, Translation }
import ./versions { Version }
import ./writing { Spelling }

pub type ProblemKind =
  | stale_variant
  | not_translated
  | unknown_word
  | unlisted_word  // The problems after it arise once such words are heard too.
  | too_many_words
  | unknown_picture
  | not_approved
  | same_image  // as the answer
  | answer_does_not_fit
  | no_clear_comparison
  | also_fits
  | too_close
  | unknown_round            // in a pack
  | different_picture_count  // from the pack's first round

// A meaning of one of the request's words that a wrong picture has.
pub data Reason is Json { word: Text, meaning: Meaning }

pub data Problem is Json {
  problem: ProblemKind,
  word: Text? = none,
  picture: Text? = none,
  because: List<Reason>? = none,
}

pub spec fn is_sound_draft(state: State, language: Str, round: Round) -> Bool {
  state.translations.row((round.request, language)) is some(said)
    and is_sound(state, language, said.text, said.words, [round.answer] + round.others, 0)
}

// A sound round is still sound once its answer is dealt to some position.
pub proof fn dealt_round_is_sound(
  state: State,
  language: Str,
  answer: Id,
  others: [Id],
  dealt: ReleasedRound,
) {
  require is_sound(state, language, dealt.text, dealt.words, [answer] + others, 0)
  require dealt.pictures[dealt.answer] == answer
  require dealt.pictures.without(dealt.answer) == others
  claim is_sound(state, language, dealt.text, dealt.words, dealt.pictures, dealt.answer)

  if prompts_for(state, language, dealt.text, dealt.words) is some(prompts)
      and tags_for(state, [answer] + others) is some(before)
      and tags_for(state, dealt.pictures) is some(after) {
    prove every prompt in prompts { fairness.has_one_answer(prompt, after, dealt.answer) } by {
      fairness.position_does_not_matter(prompt, before, after, dealt.answer)
    }
  }
}

pub fn version_problems(state: State, language: Str, version: Version) -> List<Problem> {
  claim result.is_empty()
    == (version is :skipped
      or (version is :shown(round) and is_sound_draft(state, language, round)))

  match version {
    :missing => [Problem { problem: :unknown_round }]
    :skipped => []
    :stale => [Problem { problem: :stale_variant }]
    :shown(round) => draft_problems(state, language, round)
  }
}

pub fn draft_problems(state: State, language: Str, round: Round) -> List<Problem> {
  claim result.is_empty() == is_sound_draft(state, language, round)

  translation = state.translations.get((round.request, language))
    else return [Problem { problem: :not_translated }]
  problems(
    state,
    language,
    translation.text,
    translation.words,
    round.pictures_with_answer_at(0),
    0,
  )
}

pub fn released_problems(state: State, language: Str, round: ReleasedRound) -> List<Problem> {
  problems(state, language, round.text, round.words, round.pictures, round.answer)
}

pub spec fn is_sound(
  state: State,
  language: Str,
  text: Str,
  words: [Spelling],
  ids: [Id],
  answer: Int,
) -> Bool {
  (every id in ids { state.pictures.row(id)?.status == :approved })
    and shows_answer_once(state, ids, answer)
    and has_one_answer(state, language, text, words, ids, answer)
}

spec fn shows_answer_once(state: State, ids: [Id], answer: Int) -> Bool {
  0 <= answer < ids.size and every at, id in ids {
    at == answer or state.image_hash(id) != state.image_hash(ids[answer])
  }
}

pub spec fn has_one_answer(
  state: State,
  language: Str,
  text: Str,
  words: [Spelling],
  ids: [Id],
  answer: Int,
) -> Bool {
  prompts_for(state, language, text, words) is some(prompts)
    and tags_for(state, ids) is some(pictures)
    and every prompt in prompts { fairness.has_one_answer(prompt, pictures, answer) }
}

// Judging the pictures' tags comes to the same as judging the pictures by their ids.
pub proof fn tags_stand_for_ids(
  state: State,
  language: Str,
  said: Translation,
  ids: [Id],
  pictures: [Tags],
) {
  require pictures.size == ids.size
  require every at, tags in pictures { state.pictures.row(ids[at])?.tags == some(tags) }
  require prompts_for(state, language, said.text, said.words) is some(prompts)
    and every prompt in prompts { fairness.has_one_answer(prompt, pictures, 0) }
  claim has_one_answer(state, language, said.text, said.words, ids, 0)
}

fn problems(
  state: State,
  language: Str,
  text: Str,
  words: [Spelling],
  ids: [Id],
  answer: Size,
) -> List<Problem> {
  require answer < ids.size
  claim result.is_empty() == is_sound(state, language, text, words, ids, answer)

  found = unapproved_pictures(state, ids) + copies_of_answer(state, ids, answer)
  prompts = prompts_for(state, language, text, words)
    else return word_problems(state, language, words) + found
  pictures = tags_for(state, ids) else return found
  for prompt in prompts {
    flaws = fit.flaws(prompt, pictures, answer)
    if flaws.is_empty() { continue }
    keys = speech.unlisted_words(state, language, text, words)
    unlisted = (prompt.words + prompt.doubtful)
      .filter(word => keys.has(writing.search_key(language, word.spelling)))
      .map(word => Problem { problem: :unlisted_word, word: word.spelling })

    return found + unlisted + flaws.map(flaw => explain(flaw, prompt, ids, pictures))
  }

  found
}

// The ways of hearing a text that each have to leave one answer:
// - The listed words alone, since a word that was only found by its spelling may not be meant, and
//   so mustn't be what rules a picture out.
// - Those and the other recorded words in the text.
// - Those and just some of the others, since one may be meant and another not.
// - Any longer words in place of listed pieces of them, since a whole may mean more than its piece.
//
// Recording a word only adds to these, or makes one harder to pass, so it never mends a round.
//
// Returns none if a listed word hasn't been recorded, or there are too many words in all.
pub fn prompts_for(state: State, language: Str, text: Str, words: [Spelling]) -> List<Prompt>? {
  claim (result is none)
    == ((any word in words { recorded(state, language, word) is none })
      or words.size + speech.unlisted_words(state, language, text, words).size > max_words)

  claim if result is some(prompts) {
    prompts.size >= 1
      and prompt_for(state, language, words) == some(prompts[0])
      and (any prompt in prompts { hears_everything(state, language, text, words, prompt.words) })
      and every prompt in prompts { prompt.min_difference == state.min_difference }
  }

  claim if result is some(prompts)
      and speech.unlisted_words(state, language, text, words).size > 1 {
    any prompt in prompts {
      prompt.words == prompts[0].words
        and hears_everything(state, language, text, words, prompt.words + prompt.doubtful)
    }
  }

  claim if result is some(prompts) {
    any prompt in prompts { hears_wholes(state, language, text, words, prompt.words) }
  }

  listed = try prompt_for(state, language, words)
  keys = speech.unlisted_words(state, language, text, words)
  if words.size + keys.size > max_words { return none }

  unlisted = found_words(state, language, keys)
  all = Prompt { ..listed, words: listed.words + unlisted }
  prove hears_everything(state, language, text, words, all.words)
  var prompts: List<Prompt> = [listed]
  prompts.push_unique(all)
  if unlisted.size > 1 { prompts.push(Prompt { ..listed, doubtful: unlisted }) }

  between = speech.words_between(state, language, text, words).filter(key => not keys.has(key))
  heard = all.words + found_words(state, language, between)
  if not between.is_empty() { prompts.push(Prompt { ..listed, words: heard }) }

  widened = with_wholes(state, language, text, words, keys + between)
  if widened != listed.words {
    doubtful = heard.filter(word => not widened.has(word))
    prompts.push(Prompt { ..listed, words: widened, doubtful })
  }

  prompts
}

// The listed words as a child may hear them. `others` has the keys of the text's other words.
fn with_wholes(
  state: State,
  language: Str,
  text: Str,
  words: [Spelling],
  others: [Text],
) -> List<HeardWord> {
  proved require every key: Text {
    if lexicon.has_word(state, language, key, is_listed: false)
        and speech.is_unlisted(language, text, words, key) {
      others.has(key)
    }
  }

  claim hears_wholes(state, language, text, words, result)

  listed = speech.keys_of(language, words)
  listed.map(piece => pieces.with_wholes(state, language, piece, listed, others))
}

fn found_words(state: State, language: Str, keys: [Text]) -> List<HeardWord> {
  claim result.size == keys.size
  claim every at, word in result {
    lexicon.look_up(state, language, keys[at], is_listed: false) == some(word)
  }

  keys.map(key => {
    lexicon.look_up(state, language, key, is_listed: false) else panic("it was just found")
  })
}

// `heard` has the listed words, then each other unmarked word in the text, and no more.
spec fn hears_everything(
  state: State,
  language: Str,
  text: Str,
  words: [Spelling],
  heard: [HeardWord],
) -> Bool {
  heard.size >= words.size
    and (every at, spelling in words { recorded(state, language, spelling) == some(heard[at]) })
    and (every key: Text {
      if lexicon.look_up(state, language, key, is_listed: false) is some(word)
          and speech.is_unlisted(language, text, words, key) {
        heard.has(word)
      }
    })
    and every word in heard[words.size..] {
      any key: Text {
        lexicon.look_up(state, language, key, is_listed: false) == some(word)
          and speech.is_unlisted(language, text, words, key)
      }
    }
}

// `heard` has a word for each listed one, with its meanings and those of every listed or unlisted
// word that it's spoken in.
spec fn hears_wholes(
  state: State,
  language: Str,
  text: Str,
  words: [Spelling],
  heard: [HeardWord],
) -> Bool {
  opaque
  heard.size == words.size and every at, piece in speech.keys_of(language, words) {
    every key: Text, meaning: Meaning {
      if key.contains(piece) and is_heard(state, language, text, words, key, meaning) {
        heard[at].meanings.has(meaning)
      }
    }
  }
}

spec fn is_heard(
  state: State,
  language: Str,
  text: Str,
  words: [Spelling],
  key: Text,
  meaning: Meaning,
) -> Bool {
  (speech.keys_of(language, words).has(key)
      and pieces.can_mean(state, language, key, true, meaning))
    or (speech.is_unlisted(language, text, words, key)
      and pieces.can_mean(state, language, key, false, meaning))
}

// Returns none if one of the words hasn't been recorded.
fn prompt_for(state: State, language: Str, spellings: [Spelling]) -> Prompt? {
  claim (result is none)
    == any spelling in spellings { recorded(state, language, spelling) is none }
  claim if result is some(prompt) {
    prompt.min_difference == state.min_difference
      and prompt.doubtful.is_empty()
      and prompt.words.size == spellings.size
      and every at, word in prompt.words { recorded(state, language, spellings[at]) == some(word) }
  }

  var words = List<HeardWord>()
  for spelling in spellings { words.push(try recorded(state, language, spelling)) }
  Prompt { words, min_difference: state.min_difference }
}

fn recorded(state: State, language: Str, spelling: Str) -> HeardWord? {
  lexicon.look_up(state, language, writing.search_key(language, spelling), is_listed: true)
}

// Returns none if one of the pictures doesn't exist.
pub fn tags_for(state: State, ids: [Id]) -> List<Tags>? {
  claim (result is none) == any id in ids { state.pictures.row(id) is none }
  claim if result is some(pictures) {
    pictures.size == ids.size
      and every at, tags in pictures { state.pictures.row(ids[at])?.tags == some(tags) }
  }

  var pictures = List<Tags>()
  for id in ids { pictures.push(try state.pictures.get(id)?.tags) }
  pictures
}

// Says why `prompts_for` returned none.
fn word_problems(state: State, language: Str, words: [Spelling]) -> List<Problem> {
  missing = words.filter(word => recorded(state, language, word) is none)
  if missing.is_empty() { return [Problem { problem: :too_many_words }] }
  missing.map(word => Problem { problem: :unknown_word, word })
}

fn unapproved_pictures(state: State, ids: [Id]) -> List<Problem> {
  ids.filter_map(id => match state.pictures.get(id)?.status {
    some(:approved) => none
    some(:draft | :retired) => some(Problem { problem: :not_approved, picture: id })
    none => some(Problem { problem: :unknown_picture, picture: id })
  })
}

fn copies_of_answer(state: State, ids: [Id], answer: Size) -> List<Problem> {
  require answer < ids.size
  claim if state.pictures.row(ids[answer]) is not none {
    result.is_empty() == shows_answer_once(state, ids, answer)
  }

  var found = List<Problem>()
  hash = state.image_hash(ids[answer]) else return found
  for at, id in ids {
    if at != answer and state.image_hash(id) == some(hash) {
      found.push(Problem { problem: :same_image, picture: id })
    }
  }

  found
}

fn explain(flaw: Flaw, prompt: Prompt, ids: [Id], pictures: [Tags]) -> Problem {
  match flaw {
    :answer_does_not_fit => Problem { problem: :answer_does_not_fit }
    :no_clear_comparison => Problem { problem: :no_clear_comparison }
    :too_close(at) => Problem { problem: :too_close, picture: ids[at] }
    :also_fits(at) => Problem {
      problem: :also_fits,
      picture: ids[at],
      because: reasons(prompt, pictures[at]),
    }
  }
}

// Gives one meaning for each word, since all of them could make a pack's report too large to send.
// One that needs no comparison comes first, as the picture may have lost that.
fn reasons(prompt: Prompt, picture: Tags) -> List<Reason> {
  prompt.words.map(word => {
    matching = word.meanings.filter(meaning => fit.matches(meaning, picture, picture.size))
    meaning = matching.min_by(it => it.compare is not none)
      else panic("a picture that fits matches every word")
    whole = word.wholes.first_where(it => it.meanings.has(meaning))
    Reason { word: whole?.spelling else word.spelling, meaning }
  })
}
