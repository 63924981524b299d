// Judges a round by what's recorded now: its pictures' tags and approvals, its words' meanings, and
// the minimum difference.
import json { Json }
import ./fairness
import ./fit { Flaw }
import ./hearings
import ./meanings { Meaning, Prompt, Tags }
import ./names { Id }
import ./pieces
import ./release { ReleasedRound }
import ./state { Round, State, Translation }
import ./versions { Version }
import ./writing { Spelling }

pub type ProblemKind =
  | stale_variant
  | not_translated
  | unknown_word
  | unlisted_word  // The problems after it arise once such words are heard too.
  | too_many_words
  | unknown_picture
  | not_approved
  | same_image  // as the answer
  | answer_does_not_fit
  | no_clear_comparison
  | also_fits
  | too_close
  | unknown_round            // in a pack
  | different_picture_count  // from the pack's first round

// A meaning of one of the request's words that a wrong picture has.
pub data Reason is Json { word: Text, meaning: Meaning }

pub data Problem is Json {
  problem: ProblemKind,
  word: Text? = none,
  picture: Text? = none,
  because: List<Reason>? = none,
}

pub spec fn is_sound_draft(state: State, language: Str, round: Round) -> Bool {
  state.translations.row((round.request, language)) is some(said)
    and is_sound(state, language, said.text, said.words, [round.answer] + round.others, 0)
}

// A sound round is still sound once its answer is dealt to some position.
pub proof fn dealt_round_is_sound(
  state: State,
  language: Str,
  answer: Id,
  others: [Id],
  dealt: ReleasedRound,
) {
  require is_sound(state, language, dealt.text, dealt.words, [answer] + others, 0)
  require dealt.pictures[dealt.answer] == answer
  require dealt.pictures.without(dealt.answer) == others
  claim is_sound(state, language, dealt.text, dealt.words, dealt.pictures, dealt.answer)

  if hearings.prompts_for(state, language, dealt.text, dealt.words) is some(prompts)
      and tags_for(state, [answer] + others) is some(before)
      and tags_for(state, dealt.pictures) is some(after) {
    prove every prompt in prompts { fairness.has_one_answer(prompt, after, dealt.answer) } by {
      fairness.position_does_not_matter(prompt, before, after, dealt.answer)
    }
  }
}

pub fn version_problems(state: State, language: Str, version: Version) -> List<Problem> {
  claim result.is_empty()
    == (version is :skipped
      or (version is :shown(round) and is_sound_draft(state, language, round)))

  match version {
    :missing => [Problem { problem: :unknown_round }]
    :skipped => []
    :stale => [Problem { problem: :stale_variant }]
    :shown(round) => draft_problems(state, language, round)
  }
}

pub fn draft_problems(state: State, language: Str, round: Round) -> List<Problem> {
  claim result.is_empty() == is_sound_draft(state, language, round)

  translation = state.translations.get((round.request, language))
    else return [Problem { problem: :not_translated }]
  problems(
    state,
    language,
    translation.text,
    translation.words,
    round.pictures_with_answer_at(0),
    0,
  )
}

pub fn released_problems(state: State, language: Str, round: ReleasedRound) -> List<Problem> {
  problems(state, language, round.text, round.words, round.pictures, round.answer)
}

pub spec fn is_sound(
  state: State,
  language: Str,
  text: Str,
  words: [Spelling],
  ids: [Id],
  answer: Int,
) -> Bool {
  (every id in ids { state.pictures.row(id)?.status == :approved })
    and shows_answer_once(state, ids, answer)
    and has_one_answer(state, language, text, words, ids, answer)
}

spec fn shows_answer_once(state: State, ids: [Id], answer: Int) -> Bool {
  0 <= answer < ids.size and every at, id in ids {
    at == answer or state.image_hash(id) != state.image_hash(ids[answer])
  }
}

pub spec fn has_one_answer(
  state: State,
  language: Str,
  text: Str,
  words: [Spelling],
  ids: [Id],
  answer: Int,
) -> Bool {
  hearings.prompts_for(state, language, text, words) is some(prompts)
    and tags_for(state, ids) is some(pictures)
    and every prompt in prompts { fairness.has_one_answer(prompt, pictures, answer) }
}

// Judging the pictures' tags comes to the same as judging the pictures by their ids.
pub proof fn tags_stand_for_ids(
  state: State,
  language: Str,
  said: Translation,
  ids: [Id],
  pictures: [Tags],
) {
  require pictures.size == ids.size
  require every at, tags in pictures { state.pictures.row(ids[at])?.tags == some(tags) }
  require hearings.prompts_for(state, language, said.text, said.words) is some(prompts)
    and every prompt in prompts { fairness.has_one_answer(prompt, pictures, 0) }
  claim has_one_answer(state, language, said.text, said.words, ids, 0)
}

fn problems(
  state: State,
  language: Str,
  text: Str,
  words: [Spelling],
  ids: [Id],
  answer: Size,
) -> List<Problem> {
  require answer < ids.size
  claim result.is_empty() == is_sound(state, language, text, words, ids, answer)

  found = unapproved_pictures(state, ids) + copies_of_answer(state, ids, answer)
  prompts = hearings.prompts_for(state, language, text, words)
    else return word_problems(state, language, words) + found
  pictures = tags_for(state, ids) else return found
  for prompt in prompts {
    flaws = fit.flaws(prompt, pictures, answer)
    if flaws.is_empty() { continue }
    unlisted = prompt.unlisted.map(word => Problem { problem: :unlisted_word, word })
    return found + unlisted + flaws.map(flaw => explain(flaw, prompt, ids, pictures))
  }

  found
}

// Returns none if one of the pictures doesn't exist.
pub fn tags_for(state: State, ids: [Id]) -> List<Tags>? {
  claim (result is none) == any id in ids { state.pictures.row(id) is none }
  claim if result is some(pictures) {
    pictures.size == ids.size
      and every at, tags in pictures { state.pictures.row(ids[at])?.tags == some(tags) }
  }

  var pictures = List<Tags>()
  for id in ids { pictures.push(try state.pictures.get(id)?.tags) }
  pictures
}

// Says why `hearings.prompts_for` returned none.
fn word_problems(state: State, language: Str, words: [Spelling]) -> List<Problem> {
  missing = words.filter(word => hearings.recorded(state, language, word) is none)
  if missing.is_empty() { return [Problem { problem: :too_many_words }] }
  missing.map(word => Problem { problem: :unknown_word, word })
}

fn unapproved_pictures(state: State, ids: [Id]) -> List<Problem> {
  ids.filter_map(id => match state.pictures.get(id)?.status {
    some(:approved) => none
    some(:draft | :retired) => some(Problem { problem: :not_approved, picture: id })
    none => some(Problem { problem: :unknown_picture, picture: id })
  })
}

fn copies_of_answer(state: State, ids: [Id], answer: Size) -> List<Problem> {
  require answer < ids.size
  claim if state.pictures.row(ids[answer]) is not none {
    result.is_empty() == shows_answer_once(state, ids, answer)
  }

  var found = List<Problem>()
  hash = state.image_hash(ids[answer]) else return found
  for at, id in ids {
    if at != answer and state.image_hash(id) == some(hash) {
      found.push(Problem { problem: :same_image, picture: id })
    }
  }

  found
}

fn explain(flaw: Flaw, prompt: Prompt, ids: [Id], pictures: [Tags]) -> Problem {
  match flaw {
    :answer_does_not_fit => Problem { problem: :answer_does_not_fit }
    :no_clear_comparison => Problem { problem: :no_clear_comparison }
    :too_close(at) => Problem { problem: :too_close, picture: ids[at] }
    :also_fits(at) => Problem {
      problem: :also_fits,
      picture: ids[at],
      because: reasons(prompt, pictures[at]),
    }
  }
}

// Gives one meaning for each word, since all of them could make a pack's report too large to send.
// One that needs no comparison comes first, as the picture may have lost that.
fn reasons(prompt: Prompt, picture: Tags) -> List<Reason> {
  prompt.words.map(word => {
    matching = word.meanings.filter(meaning => fit.matches(meaning, picture, picture.size))
    meaning = matching.min_by(it => it.compare is not none)
      else panic("a picture that fits matches every word")
    Reason { word: pieces.spelling_with(word, meaning), meaning }
  })
}
