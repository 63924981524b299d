// Shows a release with fewer pictures in each round.
import random
import sha256
import ./fit
import ./names { Id }
import ./positions
import ./release { Release, ReleasedRound }
import ./review
import ./state { State }

pub type PictureCount = Int where 2 <= it <= 6

// Returns a sound release with `width` pictures in each round, or none if a round needs more.
pub fn narrowed(state: State, language: Str, release: Release, width: PictureCount) -> Release? {
  // The released positions wouldn't be balanced among fewer pictures, so they're dealt again. The
  // seed makes every request get the same deal, with nothing stored.
  var rng = random.new(sha256.sha256(release.id).load_le64(0))
  answers = positions.deal(release.rounds.size, width, edit rng)
  var rounds = List<ReleasedRound>()
  for at, round in release.rounds {
    var pictures = try kept_pictures(state, language, round, width - 1)
    pictures.insert(answers[at], round.pictures[round.answer])
    rounds.push(ReleasedRound { ..round, pictures, answer: answers[at] })
  }

  Release(release.id, release.released_at, release.title, width, rounds)
}

// Returns the first `count` of a sound round's wrong pictures that still leave it one answer.
// Taking a picture away can spoil a round, since "the bigger cup" needs another cup to be bigger
// than.
fn kept_pictures(state: State, language: Str, round: ReleasedRound, count: Size) -> List<Id>? {
  var others: List<Id> = round.pictures
  answer = others.remove(round.answer)

  // Searching the text is slow, so it's done once for all of the choices.
  prompts = review.prompts_for(state, language, round.text, round.words)
    else panic("a sound round's words are recorded")
  for chosen in choices(others, count) {
    pictures =
      review.tags_for(state, [answer] + chosen) else panic("a sound round's pictures exist")
    if prompts.all(prompt => fit.flaws(prompt, pictures, 0).is_empty()) { return chosen }
  }

  none
}

// Every way to keep `count` of the pictures, in their order. All those that keep an earlier picture
// come before any that leaves it out.
fn choices(ids: [Id], count: Size) -> List<List<Id>> {
  if count == 0 { return [[]] }
  first = ids.first() else return []
  choices(ids[1..], count - 1).map(rest => [first] + rest) + choices(ids[1..], count)
}
