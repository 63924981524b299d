import server/scenarios { anonymous, kill, start }
import ./scenes { with_team }

with scenarios

test "a request is translated in each language by itself" {
  with_team(team => {
    team.draft_round("cup", "Find the cup", ["a", "b"])
    team.translate("es", "Find the cup", "¿Y la TAZA?", ["taza"])
    team.translate("ja", "Find the cup", "コップはどれ?", ["コップ"])
    expect team.author.get("/languages/es/translations").json_at("items")
      == `[{"request":"Find the cup","text":"¿Y la TAZA?","words":["taza"],"recorded":false}]`

    path = "/languages/es/translations?request=Find+the+cup"
    expect team.translator.delete(path).status() == 204
    expect team.translator.delete(path).status() == 404
    expect team.author.get("/languages/ja/translations").int_at("items.size") == 1
  })
}

test "a translation is of a real request, and lists only words that are spoken" {
  with_team(team => {
    team.draft_round("cup", "Find the cup", ["a", "b"])
    path = "/languages/es/translations"
    misspelled = `{"request":"Find the cpu","text":"Busca la taza","words":["taza"]}`
    expect team.translator.put(path, misspelled).text_at("error") == "unknown_request"
    unspoken = `{"request":"Find the cup","text":"Busca la taza","words":["taza","roja"]}`
    expect team.translator.put(path, unspoken).text_at("error") == "word_not_spoken"
  })
}

test "a corrected list of words reaches the game, and outlasts a rewording and a restart" {
  with_team(team => {
    (request, text, cups) = ("Find the red cup", "Finde die rote Tasse", "/releases/cups/de")
    team.add_pictures(["blue-cup-50", "red-ball-50"])
    team.draft_round("red", request, ["blue-cup-50", "red-ball-50"])
    team.define("de", "Tasse", `{"kind":"cup"}`)
    team.define("de", "rot", `{"color":"red"}`)
    team.translate("de", request, text, ["Tasse"])
    team.record("de", text)
    team.save_pack("cups", ["red"])
    expect team.editor.post(cups, "").status() == 201

    team.translate("de", request, text, ["rot", "Tasse"])
    expect anonymous().get(cups).status() == 409
    expect team.author.get("{cups}/check").json_at("rounds.0.problems")
      == `[{"problem":"answer_does_not_fit"}]`

    team.translate("de", request, "Finde die Tasse", ["Tasse"])
    expect anonymous().get(cups).status() == 409
    kill()
    start([])
    expect anonymous().get(cups).status() == 409

    team.record("de", "Finde die Tasse")
    expect team.editor.post(cups, "").status() == 201
    expect anonymous().get(cups).status() == 200
  })
}

test "a corrected list frees a release, whose draft and recording may be gone" {
  with_team(team => {
    team.release_cups(1)
    released = anonymous().get("/releases/cups/en").body
    expect team.author.delete("/rounds/blue-0").status() == 204
    expect team.translator.delete("/languages/en/recording?text=Find+the+blue+cup").status() == 204
    expect team.translator.delete("/languages/en/words/cup").status() == 204
    expect anonymous().get("/releases/cups/en").status() == 409

    team.translate("en", "Find the blue cup", "Find the blue cup", ["blue"])
    expect anonymous().get("/releases/cups/en").body == released
  })
}
