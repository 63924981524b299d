// Shows a release with fewer pictures in each round.
import random
import sha256
import ./fit
import ./hearings
import ./names { Id }
import ./positions
import ./release { Release, ReleasedRound }
import ./soundness
import ./state { State }

pub type PictureCount = Int where 2 <= it <= 6

// `chosen` is `ids` with any of them left out.
spec fn is_choice(chosen: [Id], ids: [Id]) -> Bool {
  claim if result {
    every id in chosen { ids.has(id) }
  }

  if chosen.size == 0 { return true }
  ids.size > 0
    and ((chosen[0] == ids[0] and is_choice(chosen[1..], ids[1..])) or is_choice(chosen, ids[1..]))
}

// These are some of the round's wrong pictures, and it's sound with just them and its answer.
spec fn is_sound_choice(state: State, language: Str, round: ReleasedRound, chosen: [Id]) -> Bool {
  pictures = [round.pictures[round.answer]] + chosen
  is_choice(chosen, round.pictures.without(round.answer))
    and soundness.is_sound(state, language, round.text, round.words, pictures, 0)
}

spec fn can_keep(state: State, language: Str, round: ReleasedRound, count: Int) -> Bool {
  any chosen: List<Id> {
    chosen.size == count and is_sound_choice(state, language, round, chosen)
  }
}

pub spec fn can_narrow(state: State, language: Str, release: Release, width: Int) -> Bool {
  every round in release.rounds { can_keep(state, language, round, width - 1) }
}

// Only the wrong pictures and the answers' positions differ.
pub spec fn is_narrowed(fewer: Release, whole: Release, width: Int) -> Bool {
  (fewer.id, fewer.released_at, fewer.title) == (whole.id, whole.released_at, whole.title)
    and fewer.width == width
    and fewer.rounds.size == whole.rounds.size
    and every at, round in fewer.rounds { is_part_of(round, whole.rounds[at]) }
}

spec fn is_part_of(round: ReleasedRound, whole: ReleasedRound) -> Bool {
  claim if result {
    every id in round.pictures { whole.pictures.has(id) }
  }

  (round.id, round.text, round.words) == (whole.id, whole.text, whole.words)
    and round.recording == whole.recording
    and round.pictures[round.answer] == whole.pictures[whole.answer]
    and is_choice(round.pictures.without(round.answer), whole.pictures.without(whole.answer))
}

// Cuts each round of a sound release down to `width` pictures. Returns none if a round needs more.
pub fn narrowed(state: State, language: Str, release: Release, width: PictureCount) -> Release? {
  proved require soundness.is_sound_release(state, language, release)
  claim (result is not none) == can_narrow(state, language, release, width)
  claim if result is some(fewer) {
    is_narrowed(fewer, release, width) and soundness.is_sound_release(state, language, fewer)
  }

  // The released positions wouldn't be balanced among fewer pictures, so they're dealt again. The
  // seed makes every request get the same deal, with nothing stored.
  var rng = random.new(sha256.sha256(release.id).load_le64(0))
  answers = positions.deal(release.rounds.size, width, edit rng)
  var rounds = List<ReleasedRound>()
  for at, round in release.rounds {
    invariant rounds.size == at
    invariant every i, done in rounds { done.pictures.size == width and done.answer == answers[i] }
    invariant every i, done in rounds { is_part_of(done, release.rounds[i]) }
    invariant every done in rounds { soundness.is_sound_released_round(state, language, done) }
    invariant every i in 0..at { can_keep(state, language, release.rounds[i], width - 1) }

    rounds.push(try narrowed_round(state, language, round, width, answers[at]))
  }

  prove rounds.map(round => round.answer) == answers
  Release(release.id, release.released_at, release.title, width, rounds)
}

fn narrowed_round(
  state: State,
  language: Str,
  round: ReleasedRound,
  width: PictureCount,
  answer: Size,
) -> ReleasedRound? {
  require answer < width
  proved require soundness.is_sound_released_round(state, language, round)
  claim (result is not none) == can_keep(state, language, round, width - 1)
  claim if result is some(fewer) {
    fewer.pictures.size == width
      and fewer.answer == answer
      and is_part_of(fewer, round)
      and soundness.is_sound_released_round(state, language, fewer)
  }

  var pictures = try kept_pictures(state, language, round, width - 1)
  spec kept = pictures
  pictures.insert(answer, round.pictures[round.answer])
  fewer = ReleasedRound { ..round, pictures, answer }
  proof soundness.dealt_round_is_sound(state, language, round.pictures[round.answer], kept, fewer)
  fewer
}

// Returns the first `count` of a sound round's wrong pictures that still leave it one answer.
// Taking a picture away can spoil a round, since "the bigger cup" needs another cup to be bigger
// than.
fn kept_pictures(state: State, language: Str, round: ReleasedRound, count: Size) -> List<Id>? {
  proved require soundness.is_sound_released_round(state, language, round)
  claim (result is not none) == can_keep(state, language, round, count)
  claim if result is some(kept) {
    kept.size == count and is_sound_choice(state, language, round, kept)
  }

  var others: List<Id> = round.pictures
  answer = others.remove(round.answer)

  // Searching the text is slow, so it's done once for all of the choices.
  prompts = hearings.prompts_for(state, language, round.text, round.words)
    else panic("a sound round's words are recorded")
  for chosen in choices(others, count) {
    pictures = state.tags_for([answer] + chosen) else panic("a sound round's pictures exist")
    if prompts.all(prompt => fit.flaws(prompt, pictures, 0).is_empty()) { return chosen }
  }

  none
}

// Every way to keep `count` of the pictures, in their order. All those that keep an earlier picture
// come before any that leaves it out.
fn choices(ids: [Id], count: Size) -> List<List<Id>> {
  claim terminates
  claim every chosen: List<Id> {
    result.has(chosen) == (chosen.size == count and is_choice(chosen, ids))
  }

  if count == 0 { return [[]] }
  first = ids.first() else return []

  // allow(deep-input): each call has one picture fewer, and a round has at most 5 wrong ones.
  choices(ids[1..], count - 1).map(rest => [first] + rest) + choices(ids[1..], count)
}
