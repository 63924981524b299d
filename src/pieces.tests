// Rounds whose translations list a piece of a longer word.
import json
import server/scenarios { anonymous }
import ./scenes { with_cups, with_team }

with scenarios

const blue = `{"color":"blue"}`
const blue_or_green = `{"color":"blue"},{"color":"green"}`

test "listing a piece of a recorded word doesn't hide that word's meanings" {
  with_team(team => {
    (language, text, piece, whole, cup) = each(
      ("en", "Find the blueish cup", "blue", "blueish", "cup"),
      ("ja", "あおいコップはどれ?", "あお", "あおい", "コップ"),
    )
    team.draft_blue_cup()
    team.define(language, piece, `{"color":"blue"}`)
    team.define(language, whole, `{"color":"blue"},{"color":"green"}`)
    team.translate(language, "Find the blue cup", text, [piece])

    expect team.problems("blue", language)
      == ["unlisted_word {whole}", "unlisted_word {cup}", "also_fits green-cup-50"]
  })
}

test "the whole word is heard, though its piece is also in a word that isn't recorded" {
  with_cups(team => {
    text = "あおぞらの したで、あおい コップを さがそう"
    team.define("ja", "あお", blue)
    team.prepare_one("ja", text, ["あお", "コップ"], ["blue-cup-50", "green-cup-50"])
    expect team.release_one("ja") == 409
    expect team.problems("one", "ja") == ["unlisted_word あおい", "also_fits green-cup-50"]

    team.draft_round("one", text, ["blue-cup-50", "red-cup-50"])
    expect team.release_one("ja") == 201
  })
}

test "the whole word is heard, though its piece is also in another recorded word" {
  with_cups(team => {
    text = "Look at the bluebell. Now find the blueish cup"
    team.prepare_one("en", text, ["blue", "cup"], ["blue-cup-50", "green-cup-50"])
    expect team.release_one("en") == 201
    team.define("en", "blueish", blue_or_green)
    expect anonymous().get("/releases/one/en").status() == 409
    team.define("en", "bluebell", `{"kind":"flower"},{"color":"blue"}`)
    expect anonymous().get("/releases/one/en").status() == 409

    expect team.author.get("/rounds/one/replacements").json_at("proposals")
      == `[{"others":["red-cup-50"],"swaps":[{"remove":"green-cup-50","add":"red-cup-50"}]}]`
    expect team.author.post("/packs/one/mend/en", "").int_at("mended.size") == 1
    expect team.release_one("en") == 201
  })
}

test "whole words are heard together, though their pieces are also spoken alone" {
  with_cups(team => {
    (text, wrong) = each(
      ("Blue! Find the blueish cup", "green-cup-50"),
      ("A blue cup! Find the blueish cups", "green-mug-50"),
    )
    team.add_pictures(["green-mug-50"])
    team.define("en", "blueish", blue_or_green)
    team.define("en", "cups", `{"kind":"cup"},{"kind":"mug"}`)
    team.prepare_one("en", text, ["blue", "cup"], ["blue-cup-50", wrong])
    expect team.problems("one", "en").has("also_fits {wrong}")

    team.draft_round("one", text, ["blue-cup-50", "red-cup-50"])
    expect team.problems("one", "en") == []
  })
}

test "a whole word that's marked is heard in its piece's place only if it's listed" {
  with_cups(team => {
    text = "Blue! Find the blueish cup"
    team.define_only_when_listed("en", "blueish", blue_or_green)
    team.prepare_one("en", text, ["blue", "cup"], ["blue-cup-50", "green-cup-50"])
    expect team.problems("one", "en") == []
    team.translate("en", text, text, ["blue", "blueish", "cup"])
    expect team.problems("one", "en") == ["also_fits green-cup-50"]
  })
}

test "a word inside a listed one is heard around a listed piece, and isn't an unlisted word" {
  with_cups(team => {
    text = "Find the light blueish cup"
    team.define("en", "blueish", `{"color":"green"}`)
    team.define("en", "light blueish", blue)
    team.prepare_one("en", text, ["light blueish", "cup"], ["blue-cup-50", "red-cup-50"])
    expect team.problems("one", "en") == []
    team.translate("en", text, text, ["light blueish", "blue", "cup"])
    expect team.problems("one", "en") == ["answer_does_not_fit"]
  })
}

test "a word between two listed ones doesn't count toward the 8 words" {
  with_cups(team => {
    team.define("en", "light blueish", blue)
    team.define("en", "blueish", blue_or_green)
    for word in ["a", "b", "c", "d", "e", "f"] { team.define("en", word, `{}`) }

    listed: List<Text> = ["light blueish", "blue", "cup"]
    team.prepare_one("en", "a b c d e light blueish cup", listed, ["blue-cup-50", "red-cup-50"])
    expect team.problems("one", "en") == []
    team.prepare_one("en", "a b c d e f light blueish cup", listed, ["blue-cup-50", "red-cup-50"])
    expect team.problems("one", "en") == ["too_many_words"]
  })
}

test "a picture's reason names the whole word that has the meaning" {
  with_cups(team => {
    team.define("en", "blueish", `{"color":"teal"},{"color":"green"}`)
    team.add_pictures(["teal-cup-50"])
    team.define("en", "blue", `{"color":"blue"},{"color":"teal"}`)
    team.prepare_one("en", "Find the blueish cup", ["blue", "cup"], ["teal-cup-50", "green-cup-50"])
    because =
      json.parse(team.author.get("/rounds/one/check").json_at("languages.0.problems.1.because"))
    expect because.root().items().map(reason => "{reason.at("word").text()}") == ["blueish", "cup"]
  })
}

test "a listed word that only happens to be inside another is freed by marking that one" {
  with_cups(team => {
    team.add_pictures(["red-hat-50"])
    team.define("en", "hat", `{"kind":"hat"}`)
    team.define("en", "that", `{}`)
    team.prepare_one("en", "Find that hat", ["hat"], ["red-hat-50", "red-cup-50"])
    expect team.problems("one", "en") == ["unlisted_word that", "also_fits red-cup-50"]
    team.define_only_when_listed("en", "that", `{}`)
    expect team.problems("one", "en") == []
  })
}

// README.md gives this limit.
test "a phrase that only overlaps a listed one doesn't take its place" {
  with_cups(team => {
    team.define("en", "sea green", blue_or_green)
    team.define("en", "green cup", `{"kind":"cup","color":"green"}`)
    team.prepare_one("en", "Find the sea green cup", ["green cup"], ["green-cup-50", "blue-cup-50"])
    expect team.problems("one", "en") == []
  })
}
