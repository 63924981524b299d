import server/scenarios { kill, start }
import ./scenes { blue_and_red, hire, skip, with_colors }

with scenarios

test "a round's variants are listed by language, and outlast a new draft and a restart" {
  with_colors(team => {
    ja = `{"language":"ja","answer":"blue-cup-50","others":["red-cup-50"],"stale":false}`
    de = `{"language":"de","skip":true,"stale":false}`
    expect team.translator.put("/rounds/blue/variants/ja", blue_and_red).body == ja
    expect team.author.put("/rounds/blue/variants/de", skip).body == de
    team.draft_round("blue-2", "Find the blue cup", ["blue-cup-50", "red-ball-50"])

    draft = `{"request":"Find the blue cup","answer":"blue-cup-50","others":["red-ball-50"]}`
    expect team.author.put("/rounds/blue", draft).json_at("variants") == "[{de},{ja}]"
    kill()
    start([])
    expect team.author.get("/rounds/blue").json_at("variants") == "[{de},{ja}]"
    listed = team.author.get("/rounds")
    expect [0, 1].map(at => listed.json_at("items.{at}.variants")) == ["[{de},{ja}]", "[]"]
  })
}

test "a variant is deleted by itself, or with its round" {
  with_colors(team => {
    team.draft_round("blue-2", "Find the blue cup", ["blue-cup-50", "red-ball-50"])
    for (round, language) in [("blue", "en"), ("blue", "ja"), ("blue-2", "ja")] {
      team.vary(round, language, skip)
    }

    expect team.translator.delete("/rounds/blue/variants/en").status() == 204
    expect team.translator.delete("/rounds/blue/variants/en").status() == 404
    expect team.author.get("/rounds/blue").text_at("variants.0.language") == "ja"

    expect team.author.delete("/rounds/blue").status() == 204
    expect team.translator.put("/rounds/blue/variants/ja", skip).status() == 404
    expect team.translator.delete("/rounds/blue/variants/ja").status() == 404
    team.draft_round("blue", "Find the blue cup", ["blue-cup-50", "green-cup-50"])
    expect team.author.get("/rounds/blue").json_at("variants") == "[]"
    expect team.author.get("/rounds/blue-2").int_at("variants.size") == 1
  })
}

test "a variant is either a skip, or has pictures that a draft could have" {
  with_colors(team => {
    team.vary("blue", "ja", blue_and_red)
    before = team.author.get("/rounds/blue").body
    for body in [
      `{}`,
      `{"skip":false}`,
      `{"skip":true,"others":["b"]}`,
      `{"skip":true,"answer":null}`,
      `{"skip":true,"answer":"a","others":["b"]}`,
      `{"skip":false,"answer":"a","others":["b"]}`,
      `{"skip":null,"answer":"a","others":["b"]}`,
      `{"others":["b"]}`,
      `{"answer":"a"}`,
      `{"answer":"a","others":[]}`,
      `{"answer":"a","others":["b","a"]}`,
      `{"answer":"a","others":["b","b"]}`,
      `{"answer":"a","others":["b","c","d","e","f","g"]}`,
      `{"answer":"A","others":["b"]}`,
      `{"request":"Find it","answer":"a","others":["b"]}`,
      `[]`,
      "",
    ] {
      expect team.translator.put("/rounds/blue/variants/ja", body).status() == 400
    }

    expect team.author.get("/rounds/blue").body == before
  })
}

test "authors, editors and a language's own translators may change its variants" {
  with_colors(team => {
    jun = hire(team.editor, "jun", `{"role":"translator","languages":["ja"]}`)
    expect jun.put("/rounds/blue/variants/en", blue_and_red).status() == 403
    for client in [jun, team.author, team.editor] {
      expect client.put("/rounds/blue/variants/ja", blue_and_red).status() == 200
      expect client.delete("/rounds/blue/variants/ja").status() == 204
    }
  })
}
