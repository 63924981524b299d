// Shows a release with fewer pictures in each round.
import ./fit
import ./names { Id }
import ./release { ReleasedRound }
import ./review
import ./state { State }

// Returns the first `count` of a sound round's wrong pictures that still leave it one answer.
// Taking a picture away can spoil a round, since "the bigger cup" needs another cup to be bigger
// than.
fn kept_pictures(state: State, language: Str, round: ReleasedRound, count: Size) -> List<Id>? {
  var others: List<Id> = round.pictures
  answer = others.remove(round.answer)

  // Searching the text is slow, so it's done once for all of the choices.
  prompts = review.prompts_for(state, language, round.text, round.words)
    else panic("a sound round's words are recorded")
  for chosen in choices(others, count) {
    pictures =
      review.tags_for(state, [answer] + chosen) else panic("a sound round's pictures exist")
    if prompts.all(prompt => fit.flaws(prompt, pictures, 0).is_empty()) { return chosen }
  }

  none
}

// Every way to keep `count` of the pictures, in their order. All those that keep an earlier picture
// come before any that leaves it out.
fn choices(ids: [Id], count: Size) -> List<List<Id>> {
  if count == 0 { return [[]] }
  first = ids.first() else return []
  choices(ids[1..], count - 1).map(rest => [first] + rest) + choices(ids[1..], count)
}
