import ./fixtures { fake_media, state_with_pictures, tags_in }
import ./meanings { Meaning, Word }
import ./state { word_key }

expect choices(["a", "b", "c", "d"], 2).map(ids => ids.map(id => "{id}").join(""))
  == ["ab", "ac", "ad", "bc", "bd", "cd"]

fn collection(ids: [Id]) -> State {
  var state = state_with_pictures(ids, ids.map(id => tags_in(id)))
  for (spelling, meaning) in [
    ("bigger", Meaning { compare: :bigger }),
    ("cup", Meaning { kind: "cup" }),
    ("red", Meaning { color: "red" }),
  ] {
    state.words.put(word_key("en", spelling), Word { spelling, meanings: [meaning] })
  }

  state
}

// The round's list has "bigger" and "cup", whatever else is in its text.
fn bigger_cup(text: Str, pictures: [Id], answer: Size) -> ReleasedRound {
  ReleasedRound {
    id: "bigger",
    text,
    words: ["bigger", "cup"],
    recording: fake_media(text),
    pictures,
    answer,
  }
}

// The first picture is the answer.
fn kept(text: Str, pictures: [Id], count: Size) -> Text? {
  (state, round) = (collection(pictures), bigger_cup(text, pictures, 0))
  expect review.released_problems(state, "en", round).is_empty()
  kept_pictures(state, "en", round, count).map(ids => ids.map(id => "{id}").join(" "))
}

test "a comparison keeps a picture to compare with, and then the earliest others" {
  pictures: List<Id> = ["red-cup-80", "red-hat-50", "red-ball-50", "red-cup-30", "red-cup-10"]
  expect kept("the bigger cup", pictures, 1) == "red-cup-30"
  expect kept("the bigger cup", pictures, 2) == "red-hat-50 red-cup-30"
  expect kept("the bigger cup", pictures, 3) == "red-hat-50 red-ball-50 red-cup-30"
}

test "the pictures that are kept suit the text's unlisted words too" {
  pictures: List<Id> = ["red-cup-80", "blue-cup-30", "red-cup-30"]
  expect kept("the bigger cup", pictures, 1) == "blue-cup-30"
  expect kept("the bigger red cup", pictures, 1) == "red-cup-30"
}

// Few values, so that pictures often have to be compared.
type Color = red | blue
type Kind = cup | hat
type Step = Int where 1 <= it <= 4
data Thing { color: Color, kind: Kind, step: Step }
type Things = List<Thing> where 2 <= it.size <= 5

// Tries every set of the wrong pictures, by the check that a release has to pass. Of the sound
// ones, it takes the one whose places among `others` come first in dictionary order.
fn best_choice(state: State, text: Str, answer: Id, others: [Id], count: Size) -> List<Id>? {
  var sound = List<List<Int>>()
  for set in 0..(1 << others.size) {
    places = List.filled_by(others.size, at => at).filter(at => (set >> at) % 2 == 1)
    round = bigger_cup(text, [answer] + places.map(at => others[at]), 0)
    if places.size == count and review.released_problems(state, "en", round).is_empty() {
      sound.push(places)
    }
  }

  sound.min().map(places => places.map(at => others[at]))
}

test "a narrowed round is the best of all the sound ones" (things: Things, seed: u64) {
  var others = List<Id>(), rng = random.new(seed)
  for thing in things {
    others.push_unique("{thing.color.name}-{thing.kind.name}-{thing.step * 20}")
  }

  (text, answer) = (each("the bigger cup", "the bigger red cup"), Id("red-cup-100"))

  // This gives the answer something to be compared with, so that the round is sound.
  if not others.any(id => id.starts_with("red-cup")) {
    others[rng.below(others.size)] = "red-cup-10"
  }

  var pictures = copy others
  position = rng.below(others.size + 1)
  pictures.insert(position, answer)
  (state, round) = (collection(pictures), bigger_cup(text, pictures, position))
  expect review.released_problems(state, "en", round).is_empty()

  release = Release("{seed}", Moment.epoch(), "Cups", pictures.size, [round])
  for width in 2..pictures.size {
    fewer = narrowed(state, "en", release, width) else panic("one red cup is enough")
    ReleasedRound { pictures: shown, answer: at, .. } = fewer.rounds[0]
    expect shown[at] == answer
    expect best_choice(state, text, answer, others, width - 1) == shown[..at] + shown[at + 1..]
  }
}
