// What it means for a round or a release to be sound, by what's recorded now. Nothing here runs:
// review.stet is proved against it.
import ./fairness
import ./hearings
import ./meanings { Tags }
import ./names { Id }
import ./release { Release, ReleasedRound }
import ./state { Round, State, Translation }
import ./writing { Spelling }

// These pictures are approved, no wrong one has the answer's file, and however the text is heard,
// the answer is the only one that fits.
pub spec fn is_sound(
  state: State,
  language: Str,
  text: Str,
  words: [Spelling],
  ids: [Id],
  answer: Int,
) -> Bool {
  (every id in ids { state.pictures.row(id)?.status == :approved })
    and shows_answer_once(state, ids, answer)
    and has_one_answer(state, language, text, words, ids, answer)
}

pub spec fn shows_answer_once(state: State, ids: [Id], answer: Int) -> Bool {
  0 <= answer < ids.size and every at, id in ids {
    at == answer or state.image_hash(id) != state.image_hash(ids[answer])
  }
}

pub spec fn has_one_answer(
  state: State,
  language: Str,
  text: Str,
  words: [Spelling],
  ids: [Id],
  answer: Int,
) -> Bool {
  hearings.prompts_for(state, language, text, words) is some(prompts)
    and state.tags_for(ids) is some(pictures)
    and every prompt in prompts { fairness.has_one_answer(prompt, pictures, answer) }
}

// For a draft or a variant, which goes by its request's present translation.
pub spec fn is_sound_round(state: State, language: Str, round: Round) -> Bool {
  state.translations.row((round.request, language)) is some(said)
    and is_sound(state, language, said.text, said.words, [round.answer] + round.others, 0)
}

// A released round goes by its own text and list of words.
pub spec fn is_sound_released_round(state: State, language: Str, round: ReleasedRound) -> Bool {
  is_sound(state, language, round.text, round.words, round.pictures, round.answer)
}

pub spec fn is_sound_release(state: State, language: Str, release: Release) -> Bool {
  every round in release.rounds { is_sound_released_round(state, language, round) }
}

// A sound round is still sound once its answer is dealt to some position.
pub proof fn dealt_round_is_sound(
  state: State,
  language: Str,
  answer: Id,
  others: [Id],
  dealt: ReleasedRound,
) {
  require is_sound(state, language, dealt.text, dealt.words, [answer] + others, 0)
  require dealt.pictures[dealt.answer] == answer
  require dealt.pictures.without(dealt.answer) == others
  claim is_sound_released_round(state, language, dealt)

  if hearings.prompts_for(state, language, dealt.text, dealt.words) is some(prompts)
      and state.tags_for([answer] + others) is some(before)
      and state.tags_for(dealt.pictures) is some(after) {
    prove every prompt in prompts { fairness.has_one_answer(prompt, after, dealt.answer) } by {
      fairness.position_does_not_matter(prompt, before, after, dealt.answer)
    }
  }
}

// Judging the pictures' tags comes to the same as judging the pictures by their ids.
pub proof fn tags_stand_for_ids(
  state: State,
  language: Str,
  said: Translation,
  ids: [Id],
  pictures: [Tags],
) {
  require pictures.size == ids.size
  require every at, tags in pictures { state.pictures.row(ids[at])?.tags == some(tags) }
  require hearings.prompts_for(state, language, said.text, said.words) is some(prompts)
    and every prompt in prompts { fairness.has_one_answer(prompt, pictures, 0) }
  claim has_one_answer(state, language, said.text, said.words, ids, 0)
}
