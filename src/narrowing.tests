import server/attachments
import ./meanings { Meaning, Tags, Word }
import ./media { Media }
import ./state { Picture, word_key }

expect choices(["a", "b", "c", "d"], 2).map(ids => ids.map(id => "{id}").join(""))
  == ["ab", "ac", "ad", "bc", "bd", "cd"]

fn file(name: Str) -> Media { Media { file: attachments.fake_file(name), media_type: "" } }

// An id such as "red-cup-30" gives a picture's color, kind and size.
fn collection(ids: [Id]) -> State {
  var state = State {}
  for id in ids {
    [color, kind, size] = id.split('-').list() else panic("an id has three parts")
    tags = Tags { kinds: [kind], colors: [color], size: size.to_int() else panic("it's a size") }
    state.pictures.put(id, Picture { tags, image: file(id), status: :approved })
  }

  for (spelling, meaning) in [
    ("bigger", Meaning { compare: :bigger }),
    ("cup", Meaning { kind: "cup" }),
    ("red", Meaning { color: "red" }),
  ] {
    state.words.put(word_key("en", spelling), Word { spelling, meanings: [meaning] })
  }

  state
}

// The round's list has "bigger" and "cup", whatever else is in its text.
fn bigger_cup(text: Str, pictures: [Id], answer: Size) -> ReleasedRound {
  ReleasedRound {
    id: "bigger",
    text,
    words: ["bigger", "cup"],
    recording: file(text),
    pictures,
    answer,
  }
}

// The first picture is the answer.
fn kept(text: Str, pictures: [Id], count: Size) -> Text? {
  (state, round) = (collection(pictures), bigger_cup(text, pictures, 0))
  expect review.released_problems(state, "en", round).is_empty()
  kept_pictures(state, "en", round, count).map(ids => ids.map(id => "{id}").join(" "))
}

test "a comparison keeps a picture to compare with, and then the earliest others" {
  pictures: List<Id> = ["red-cup-80", "red-hat-50", "red-ball-50", "red-cup-30", "red-cup-10"]
  expect kept("the bigger cup", pictures, 1) == "red-cup-30"
  expect kept("the bigger cup", pictures, 2) == "red-hat-50 red-cup-30"
  expect kept("the bigger cup", pictures, 3) == "red-hat-50 red-ball-50 red-cup-30"
}

test "the pictures that are kept suit the text's unlisted words too" {
  pictures: List<Id> = ["red-cup-80", "blue-cup-30", "red-cup-30"]
  expect kept("the bigger cup", pictures, 1) == "blue-cup-30"
  expect kept("the bigger red cup", pictures, 1) == "red-cup-30"
}
