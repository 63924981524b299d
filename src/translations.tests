import server/scenarios
import ./scenes { with_team }

with scenarios

test "a request is translated in each language by itself" {
  with_team(team => {
    team.draft_round("cup", "Find the cup", ["a", "b"])
    team.translate("es", "Find the cup", "¿Y la TAZA?", ["taza"])
    team.translate("ja", "Find the cup", "コップはどれ?", ["コップ"])
    expect team.author.get("/languages/es/translations").json_at("items")
      == `[{"request":"Find the cup","text":"¿Y la TAZA?","words":["taza"],"recorded":false}]`

    path = "/languages/es/translations?request=Find+the+cup"
    expect team.translator.delete(path).status() == 204
    expect team.translator.delete(path).status() == 404
    expect team.author.get("/languages/ja/translations").int_at("items.size") == 1
  })
}

test "a translation is of a real request, and lists only words that are spoken" {
  with_team(team => {
    team.draft_round("cup", "Find the cup", ["a", "b"])
    path = "/languages/es/translations"
    misspelled = `{"request":"Find the cpu","text":"Busca la taza","words":["taza"]}`
    expect team.translator.put(path, misspelled).text_at("error") == "unknown_request"
    unspoken = `{"request":"Find the cup","text":"Busca la taza","words":["taza","roja"]}`
    expect team.translator.put(path, unspoken).text_at("error") == "word_not_spoken"
  })
}
