import server/scenarios { anonymous, kill, start, stored_rows }
import ./fixtures { fake_media, state_with_pictures, tags_in }
import ./meanings { Meaning, Word }
import ./review
import ./scenes {
  Team, approval_json, blue_cup, image, image_hash, played_in, tags_json, with_colors, with_cups,
  with_team,
}
import ./state { word_key }

expect choices(["a", "b", "c", "d"], 2).map(ids => ids.map(id => "{id}").join(""))
  == ["ab", "ac", "ad", "bc", "bd", "cd"]

fn collection(ids: [Id]) -> State {
  var state = state_with_pictures(ids, ids.map(id => tags_in(id)))
  for (spelling, meaning) in [
    ("bigger", Meaning { compare: :bigger }),
    ("cup", Meaning { kind: "cup" }),
    ("red", Meaning { color: "red" }),
  ] {
    state.words.put(word_key("en", spelling), Word { spelling, meanings: [meaning] })
  }

  state
}

// The round's list has "bigger" and "cup", whatever else is in its text.
fn bigger_cup(text: Str, pictures: [Id], answer: Size) -> ReleasedRound {
  ReleasedRound {
    id: "bigger",
    text,
    words: ["bigger", "cup"],
    recording: fake_media(text),
    pictures,
    answer,
  }
}

// The first picture is the answer.
fn kept(text: Str, pictures: [Id], count: Size) -> Text? {
  (state, round) = (collection(pictures), bigger_cup(text, pictures, 0))
  expect review.released_problems(state, "en", round).is_empty()
  kept_pictures(state, "en", round, count).map(ids => ids.map(id => "{id}").join(" "))
}

test "a comparison keeps a picture to compare with, and then the earliest others" {
  pictures: List<Id> = ["red-cup-80", "red-hat-50", "red-ball-50", "red-cup-30", "red-cup-10"]
  expect kept("the bigger cup", pictures, 1) == "red-cup-30"
  expect kept("the bigger cup", pictures, 2) == "red-hat-50 red-cup-30"
  expect kept("the bigger cup", pictures, 3) == "red-hat-50 red-ball-50 red-cup-30"
}

test "the pictures that are kept suit the text's unlisted words too" {
  pictures: List<Id> = ["red-cup-80", "blue-cup-30", "red-cup-30"]
  expect kept("the bigger cup", pictures, 1) == "blue-cup-30"
  expect kept("the bigger red cup", pictures, 1) == "red-cup-30"
}

// Few values, so that pictures often have to be compared.
type Color = red | blue
type Kind = cup | hat
type Step = Int where 1 <= it <= 4
data Thing { color: Color, kind: Kind, step: Step }
type Things = List<Thing> where 2 <= it.size <= 5

// Tries every set of the wrong pictures, by the check that a release has to pass. Of the sound
// ones, it takes the one whose places among `others` come first in dictionary order.
fn best_choice(state: State, text: Str, answer: Id, others: [Id], count: Size) -> List<Id>? {
  var sound = List<List<Int>>()
  for set in 0..(1 << others.size) {
    places = List.filled_by(others.size, at => at).filter(at => (set >> at) % 2 == 1)
    round = bigger_cup(text, [answer] + places.map(at => others[at]), 0)
    if places.size == count and review.released_problems(state, "en", round).is_empty() {
      sound.push(places)
    }
  }

  sound.min().map(places => places.map(at => others[at]))
}

test "a narrowed round is the best of all the sound ones" (things: Things, seed: u64) {
  var others = List<Id>(), rng = random.new(seed)
  for thing in things {
    others.push_unique("{thing.color.name}-{thing.kind.name}-{thing.step * 20}")
  }

  (text, answer) = (each("the bigger cup", "the bigger red cup"), Id("red-cup-100"))

  // This gives the answer something to be compared with, so that the round is sound.
  if not others.any(id => id.starts_with("red-cup")) {
    others[rng.below(others.size)] = "red-cup-10"
  }

  var pictures = copy others
  position = rng.below(others.size + 1)
  pictures.insert(position, answer)
  (state, round) = (collection(pictures), bigger_cup(text, pictures, position))
  expect review.released_problems(state, "en", round).is_empty()

  release = Release("{seed}", Moment.epoch(), "Cups", pictures.size, [round])
  for width in 2..pictures.size {
    fewer = narrowed(state, "en", release, width) else panic("one red cup is enough")
    ReleasedRound { pictures: shown, answer: at, .. } = fewer.rounds[0]
    expect shown[at] == answer
    expect best_choice(state, text, answer, others, width - 1) == shown[..at] + shown[at + 1..]
  }
}

const colors = "/releases/colors/en"

// Runs a scene with "colors" released in English. Its one round has four pictures.
fn with_four_pictures(scene: fn(Team)) {
  with_colors(others: ["green-cup-50", "red-cup-50", "red-ball-50"], team => {
    team.release_colors("en")
    scene(team)
  })
}

test "a round with fewer pictures has its answer and its first wrong ones, and is otherwise the same"
    with scenarios {
  with_four_pictures(_ => {
    expect played_in("en", "?pictures=2") == ["blue-cup-50 green-cup-50"]
    expect played_in("en", "?pictures=3") == ["blue-cup-50 green-cup-50 red-cup-50"]
    whole = anonymous().get(colors)
    for count in [2, 3] {
      fewer = anonymous().get("{colors}?pictures={count}")
      for field in ["release", "released_at", "title"] {
        expect fewer.text_at(field) == whole.text_at(field)
      }

      for field in ["id", "text", "recording"] {
        expect fewer.text_at("rounds.0.{field}") == whole.text_at("rounds.0.{field}")
      }

      for at in 0..fewer.int_at("rounds.0.pictures.size") {
        picture = "rounds.0.pictures.{at}"
        expect anonymous().get(fewer.text_at("{picture}.url")).body
          == image(fewer.text_at("{picture}.id"))
      }
    }
  })
}

test "asking for fewer pictures changes nothing, and asking for enough gives the whole release"
    with scenarios {
  with_four_pictures(_ => {
    (whole, stored) = (anonymous().get(colors).body, stored_rows())
    expect anonymous().get("{colors}?pictures=2").status() == 200
    for query in ["", "?pictures=4", "?pictures=5", "?pictures=6", "?other=2"] {
      expect anonymous().get("{colors}{query}").body == whole
    }

    expect stored_rows() == stored
  })
}

test "the number of pictures is a whole number from 2 to 6" with scenarios {
  with_four_pictures(_ => {
    for count in ["1", "7", "2.5", "two", "", "0", "-2", "2&pictures=3", "18446744073709551618"] {
      expect anonymous().get("{colors}?pictures={count}").status() == 400
    }

    expect anonymous().get("/releases/colors/ja?pictures=2").status() == 404
    expect anonymous().get("/releases/colors/ja?pictures=1").status() == 400
  })
}

test "each language's fewer pictures come from its own release" with scenarios {
  with_four_pictures(team => {
    team.add_pictures(["green-ball-50"])
    team.vary(
      "blue",
      "ja",
      `{"answer":"blue-cup-50","others":["red-ball-50","red-cup-50","green-ball-50"]}`,
    )
    team.release_colors("ja")
    expect played_in("ja", "?pictures=2") == ["blue-cup-50 red-ball-50"]
    expect played_in("en", "?pictures=2") == ["blue-cup-50 green-cup-50"]
  })
}

test "fewer pictures go by the order that was released, and not by the draft's" with scenarios {
  with_four_pictures(team => {
    team.draft_round("blue", blue_cup, ["blue-cup-50", "red-ball-50", "red-cup-50", "green-cup-50"])
    expect played_in("en", "?pictures=2") == ["blue-cup-50 green-cup-50"]
    team.release_colors("en")
    expect played_in("en", "?pictures=2") == ["blue-cup-50 red-ball-50"]
  })
}

test "a release is held back by a picture that wouldn't be shown, and then comes back the same"
    with scenarios {
  with_four_pictures(team => {
    (two, approval) = ("{colors}?pictures=2", "/pictures/red-ball-50/approval")
    before = anonymous().get(two).body
    expect team.editor.delete(approval).status() == 200
    for path in [colors, two, "{colors}?pictures=6"] {
      refusal = anonymous().get(path)
      expect refusal.status() == 409 and refusal.text_at("error") == "held_back"
    }

    seen = approval_json(tags_json("red-ball-50"), image_hash("red-ball-50"))
    expect team.editor.put(approval, seen).status() == 200
    expect anonymous().get(two).body == before
    kill()
    start([])
    expect anonymous().get(two).body == before
  })
}

fn answers_at(path: Str) -> List<Int> {
  pack = anonymous().get(path)
  List.filled_by(pack.int_at("rounds.size"), at => pack.int_at("rounds.{at}.answer"))
}

test "with fewer pictures, every start of a pack is balanced, and only a new release deals again"
    with scenarios {
  with_four_pictures(team => {
    ids = List.filled_by(36, i => "blue-{i}")
    for id in ids {
      team.draft_round(id, blue_cup, ["blue-cup-50", "green-cup-50", "red-cup-50", "red-ball-50"])
    }

    team.save_pack("colors", ids)
    team.release_colors("en")
    width = each(2, 3)
    path = "{colors}?pictures={width}"
    (before, answers) = (anonymous().get(path), answers_at(path))
    expect List.filled_by(answers.size, at => before.text_at("rounds.{at}.id")) == ids
    for turn in answers.chunks(width) {
      expect turn.sorted() == List.filled_by(width, at => Int(at))
    }

    expect answers.chunks(width).any(turn => turn != answers[..width])
    kill()
    start([])
    expect anonymous().get(path).body == before.body
    team.release_colors("en")
    expect answers_at(path) != answers
  })
}

test "the pictures that are kept follow the meanings that are recorded now" with scenarios {
  with_team(team => {
    team.draft_bigger_red_cup(["red-cup-80", "red-hat-50", "blue-cup-30", "red-cup-30"])
    team.save_pack("colors", ["bigger"])
    team.release_colors("en")
    expect played_in("en", "?pictures=2") == ["red-cup-80 blue-cup-30"]
    team.define("en", "red", `{"color":"red"}`)
    expect played_in("en", "?pictures=2") == ["red-cup-80 red-cup-30"]
    expect played_in("en", "?pictures=3") == ["red-cup-80 red-hat-50 red-cup-30"]
  })
}

// Each wrong cup is only ruled out by another, so it would fit if it were the only cup.
test "a pack is refused whole if one of its rounds needs more pictures" with scenarios {
  with_four_pictures(team => {
    request = "Find the big little one"
    team.add_pictures(["red-cup-80", "red-cup-20", "red-cup-95", "red-hat-50"])
    team.define("en", "big", `{"kind":"ball"},{"kind":"cup","compare":"bigger"}`)
    team.define("en", "little", `{"kind":"ball"},{"kind":"cup","compare":"smaller"}`)
    team.draft_round("odd", request, ["red-ball-50", "red-cup-80", "red-cup-20", "red-hat-50"])
    team.translate("en", request, request, ["big", "little"])
    team.record("en", request)
    team.save_pack("colors", ["blue", "odd"])
    team.release_colors("en")
    expect played_in("en", "?pictures=2")[1] == "red-ball-50 red-hat-50"
    expect played_in("en", "?pictures=3")[1] == "red-ball-50 red-cup-80 red-cup-20"

    team.draft_round("odd", request, ["red-ball-50", "red-cup-80", "red-cup-20", "red-cup-95"])
    team.release_colors("en")
    refusal = anonymous().get("{colors}?pictures=2")
    expect refusal.status() == 409 and refusal.text_at("error") == "needs_more_pictures"
    for query in ["", "?pictures=3"] { expect anonymous().get("{colors}{query}").status() == 200 }
  })
}

test "fewer pictures keep one that the whole word can be compared with" with scenarios {
  with_cups(team => {
    team.add_pictures(["red-cup-80", "red-ball-50"])
    team.define("en", "big", `{"min_size":70},{"compare":"bigger"}`)
    team.define("en", "bigger", `{"compare":"bigger"}`)
    pictures: List<Text> = ["red-cup-80", "red-ball-50", "red-cup-50"]
    team.prepare_one("en", "So big! Find the bigger cup", ["big", "cup"], pictures)
    expect team.release_one("en") == 201
    fewer = anonymous().get("/releases/one/en?pictures=2")
    expect fewer.contains("red-cup-50") and not fewer.contains("red-ball-50")
  })
}
