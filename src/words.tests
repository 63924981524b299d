import server/scenarios
import ./scenes { with_team }

with scenarios

test "a word is the same whatever its case, or how its accents are typed" {
  with_team(team => {
    team.define("es", "Pequen\u{303}a", `{"max_size":30}`)
    team.define("es", "pequeña", `{"max_size":40},{"compare":"smaller"}`)
    words = team.author.get("/languages/es/words")
    expect words.int_at("items.size") == 1 and words.int_at("items.0.meanings.size") == 2
    expect team.author.get("/languages/en/words").int_at("items.size") == 0

    expect team.translator.delete("/languages/es/words/PEQUE%C3%91A").status() == 204
    expect team.translator.delete("/languages/es/words/PEQUE%C3%91A").status() == 404
  })
}

test "a translator records only their own languages" {
  with_team(team => {
    body = `{"meanings":[{"kind":"cup"}]}`
    expect team.translator.put("/languages/fr/words/tasse", body).status() == 403
    expect team.author.put("/languages/fr/words/tasse", body).status() == 403
    expect team.editor.put("/languages/fr/words/tasse", body).status() == 200
  })
}

test "a word needs meanings that make sense" {
  with_team(team => {
    for meanings in [
      "",
      `{"min_size":50,"max_size":49}`,
      `{"compare":"taller"}`,
      `{"colour":"red"}`,
    ] {
      body = "\{\"meanings\":[{meanings}]}"
      expect team.translator.put("/languages/en/words/odd", body).status() == 400
    }
  })
}

test "a translator is told of a tag that no picture has" {
  with_team(team => {
    team.add_pictures(["blue-cup-30"])
    body = `{"meanings":[{"color":"blue"},{"color":"gren"},{"kind":"cup"},{"kind":"blue"}]}`
    expect team.translator.put("/languages/ja/words/aoi", body).json_at("unused_tags")
      == `["gren","blue"]`
  })
}

test "a tag that's given twice does no harm" {
  with_team(team => {
    team.draft_picture("red-cup-30")
    expect team.author.put("/pictures/red-cup-30/tags", `{"kinds":["cup","cup"],"size":1}`).status()
      == 200
    expect team.author.delete("/pictures/red-cup-30").status() == 204
  })
}
