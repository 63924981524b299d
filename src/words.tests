import server/scenarios
import ./scenes { with_team }

with scenarios

test "a word is the same whatever its case, or how its accents are typed" {
  with_team(team => {
    team.define("es", "Pequen\u{303}a", `{"max_size":40}`)
    team.define("es", "pequeña", `{"max_size":40},{"compare":"smaller"}`)
    words = team.author.get("/languages/es/words")
    expect words.int_at("items.size") == 1 and words.int_at("items.0.meanings.size") == 2
    expect team.author.get("/languages/en/words").int_at("items.size") == 0

    expect team.translator.delete("/languages/es/words/PEQUE%C3%91A").status() == 204
    expect team.translator.delete("/languages/es/words/PEQUE%C3%91A").status() == 404
  })
}

test "a translator records only their own languages" {
  with_team(team => {
    body = `{"meanings":[{"kind":"cup"}]}`
    expect team.translator.put("/languages/fr/words/tasse", body).status() == 403
    expect team.author.put("/languages/fr/words/tasse", body).status() == 403
    expect team.editor.put("/languages/fr/words/tasse", body).status() == 200
  })
}

test "a word needs meanings that make sense" {
  with_team(team => {
    for meanings in [
      "",
      `{"min_size":50,"max_size":49}`,
      `{"compare":"taller"}`,
      `{"colour":"red"}`,
    ] {
      body = "\{\"meanings\":[{meanings}]}"
      expect team.translator.put("/languages/en/words/odd", body).status() == 400
    }
  })
}

test "a translator is told of a tag that no picture has" {
  with_team(team => {
    team.add_pictures(["blue-cup-30"])
    body = `{"meanings":[{"color":"blue"},{"color":"gren"},{"kind":"cup"},{"kind":"blue"}]}`
    expect team.translator.put("/languages/ja/words/aoi", body).json_at("unused_tags")
      == `["gren","blue"]`
  })
}

test "a tag that's given twice does no harm" {
  with_team(team => {
    team.draft_picture("red-cup-30")
    expect team.author.put("/pictures/red-cup-30/tags", `{"kinds":["cup","cup"],"size":1}`).status()
      == 200
    expect team.author.delete("/pictures/red-cup-30").status() == 204
  })
}

test "a second meaning doesn't erase the first, unless the word is replaced" {
  with_team(team => {
    team.add_pictures(["brown-club-50", "brown-bat-50"])
    team.draft_round("bat", "Find the bat", ["brown-club-50", "brown-bat-50"])
    team.translate("en", "Find the bat", "Find the bat", ["bat"])
    team.define("en", "bat", `{"kind":"bat"}`)
    recorded = team.author.get("/languages/en/words").body

    path = "/languages/en/words/bat"
    refused = team.translator.put(path, `{"meanings":[{"kind":"club"}]}`)
    expect refused.status() == 409 and refused.text_at("error") == "drops_meanings"
    expect refused.json_at("dropped") == `[{"kind":"bat","min_size":1,"max_size":100}]`
    expect team.author.get("/languages/en/words").body == recorded

    team.define("en", "bat", `{"kind":"club"},{"kind":"bat","min_size":1}`)
    expect team.author.get("/rounds/bat/check").text_at("languages.0.problems.0.problem")
      == "also_fits"

    expect team.translator.put(path, `{"meanings":[{"kind":"club"}],"replace":true}`).status()
      == 200
    expect team.author.get("/rounds/bat/check").json_at("sound") == "true"
  })
}

test "a word doesn't erase one that differs from it by a capital" {
  with_team(team => {
    team.define("de", "Orange", `{"kind":"orange"}`)
    refused = team.translator.put("/languages/de/words/orange", `{"meanings":[{"color":"orange"}]}`)
    expect refused.status() == 409 and refused.text_at("word") == "Orange"
    team.define("de", "orange", `{"color":"orange"},{"kind":"orange"}`)
  })
}

test "a word's mark is shown, and is cleared by a PUT that leaves it out" {
  with_team(team => {
    team.define_only_when_listed("en", "can", `{"kind":"can"}`)
    expect team.author.get("/languages/en/words").json_at("items.0.only_when_listed") == "true"
    team.define("en", "can", `{"kind":"can"}`)
    expect team.author.get("/languages/en/words").json_at("items.0.only_when_listed") == "false"
  })
}
