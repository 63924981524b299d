import server/scenarios { anonymous, kill, start }
import ./scenes { with_team }

with scenarios

test "a request is translated in each language by itself" {
  with_team(team => {
    team.draft_round("cup", "Find the cup", ["a", "b"])
    team.translate("es", "Find the cup", "¿Y la TAZA?", ["taza"])
    team.translate("ja", "Find the cup", "コップはどれ?", ["コップ"])
    expect team.author.get("/languages/es/translations").json_at("items")
      == `[{"request":"Find the cup","text":"¿Y la TAZA?","words":["taza"],"recorded":false}]`

    path = "/languages/es/translations?request=Find+the+cup"
    expect team.translator.delete(path).status() == 204
    expect team.translator.delete(path).status() == 404
    expect team.author.get("/languages/ja/translations").int_at("items.size") == 1
  })
}

test "a translation is of a real request, and lists only words that are spoken" {
  with_team(team => {
    team.draft_round("cup", "Find the cup", ["a", "b"])
    path = "/languages/es/translations"
    misspelled = `{"request":"Find the cpu","text":"Busca la taza","words":["taza"]}`
    expect team.translator.put(path, misspelled).text_at("error") == "unknown_request"
    unspoken = `{"request":"Find the cup","text":"Busca la taza","words":["taza","roja"]}`
    expect team.translator.put(path, unspoken).text_at("error") == "word_not_spoken"
  })
}

test "a corrected list of words reaches the game, and outlasts a rewording and a restart" {
  with_team(team => {
    (request, text, cups) = ("Find the red cup", "Finde die rote Tasse", "/releases/cups/de")
    team.add_pictures(["blue-cup-50", "red-ball-50"])
    team.draft_round("red", request, ["blue-cup-50", "red-ball-50"])
    team.define("de", "Tasse", `{"kind":"cup"}`)
    team.define("de", "rot", `{"color":"red"}`)
    team.translate("de", request, text, ["Tasse"])
    team.record("de", text)
    team.save_pack("cups", ["red"])
    expect team.editor.post(cups, "").status() == 201

    team.translate("de", request, text, ["rot", "Tasse"])
    expect anonymous().get(cups).status() == 409
    expect team.author.get("{cups}/check").json_at("rounds.0.problems")
      == `[{"problem":"answer_does_not_fit"}]`

    team.translate("de", request, "Finde die Tasse", ["Tasse"])
    expect anonymous().get(cups).status() == 409
    kill()
    start([])
    expect anonymous().get(cups).status() == 409

    team.record("de", "Finde die Tasse")
    expect team.editor.post(cups, "").status() == 201
    expect anonymous().get(cups).status() == 200
  })
}

test "a corrected list frees a release, whose draft and recording may be gone" {
  with_team(team => {
    team.release_cups(1)
    released = anonymous().get("/releases/cups/en").body
    expect team.author.delete("/rounds/blue-0").status() == 204
    expect team.translator.delete("/languages/en/recording?text=Find+the+blue+cup").status() == 204
    expect team.translator.delete("/languages/en/words/cup").status() == 204
    expect anonymous().get("/releases/cups/en").status() == 409

    team.translate("en", "Find the blue cup", "Find the blue cup", ["blue"])
    expect anonymous().get("/releases/cups/en").body == released
  })
}

// Two of everything, so that steps often meet. Either request may be given either text. The pack
// "a" has a round with the request "a", and "both" has a round with each.
type Asked = a | b
type Tongue = de | en
type Wording = find | tap
data Saying { request: Asked, language: Tongue, wording: Wording }

type Step =
  | save(Saying, Bool)  // True if it lists "blue", without which every cup fits.
  | delete(Asked, Tongue)
  | release(Tongue)

// A scene is only run a few times, so each is long.
type Steps = List<Step> where 40 <= it.size <= 60

fn Saying.text(self) -> Text { "{@wording.name} the blue cup" }

test "the game gets a pack just when the latest list for each round's request and text is sound" (
  steps: Steps,
) {
  set_time_limit(5m)
  with_team(team => {
    team.add_pictures(["blue-cup-50", "red-cup-50"])
    for id in ["a", "b"] { team.draft_round(id, id, ["blue-cup-50", "red-cup-50"]) }
    packs: List<(Text, List<Text>)> = [("a", ["a"]), ("both", ["a", "b"])]
    for (pack, rounds) in packs { team.save_pack(pack, rounds) }

    var start = List<Step>()
    for language in Tongue.all {
      team.define(language.name, "blue", `{"color":"blue"}`)
      team.define(language.name, "cup", `{"kind":"cup"}`)
      start += Asked.all.map(
        request => Step.save(Saying { request, language, wording: :find }, true)
      )
      start.push(:release(language))
    }

    var is_sound = Map<Saying, Bool>(), translated = Map<(Text, Tongue), Saying>()
    var released = Map<(Text, Tongue), List<Saying>>()
    for step in start + steps {
      match step {
        :save(saying, lists_blue) => {
          words: List<Text> = if lists_blue { ["blue", "cup"] } else { ["cup"] }
          team.translate(saying.language.name, saying.request.name, saying.text(), words)
          team.record(saying.language.name, saying.text())
          is_sound[saying] = lists_blue
          translated[(saying.request.name, saying.language)] = saying
        }
        :delete(request, language) => {
          _ = team.translator.delete(
            "/languages/{language.name}/translations?request={request.name}"
          )
          _ = translated.swap_remove((request.name, language))
        }
        :release(language) => for (pack, rounds) in packs {
          if team.editor.post("/releases/{pack}/{language.name}", "").status() == 201 {
            released[(pack, language)] = rounds.map(id => translated[(id, language)])
          }
        }
      }

      for (pack, language), sayings in released {
        expect anonymous().get("/releases/{pack}/{language.name}").status()
          == if sayings.all(saying => is_sound[saying]) { 200 } else { 409 }
      }
    }

    expect released.size == 4
  })
}
