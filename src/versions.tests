import server/scenarios
import ./scenes { blue_and_red, skip, with_colors }

with scenarios

test "a round is checked with its variant's pictures, in that language alone" {
  with_colors(team => {
    team.vary("blue", "ja", blue_and_red)
    expect team.author.get("/rounds/blue/check").body
      == `{"sound":true,"languages":[{"language":"en","problems":[]},{"language":"ja","problems":[]}]}`

    team.vary("blue", "ja", `{"answer":"blue-cup-50","others":["gone"]}`)
    expect team.problems("blue", "ja") == ["unknown_picture gone"]
      and team.problems("blue", "en") == []

    expect team.translator.delete("/rounds/blue/variants/ja").status() == 204
    expect team.problems("blue", "ja") == ["also_fits green-cup-50"]
  })
}

test "a round is checked in each language that has a translation or a variant" {
  with_colors(team => {
    team.vary("blue", "ja", skip)
    team.vary("blue", "de", blue_and_red)
    expect team.author.get("/rounds/blue/check").body
      == `{"sound":false,"languages":[{"language":"de","problems":[{"problem":"not_translated"}]},`
        + `{"language":"en","problems":[]},{"language":"ja","skipped":true,"problems":[]}]}`
  })
}

test "a round is only sound if some language doesn't skip it" {
  with_colors(team => {
    team.vary("blue", "ja", skip)
    expect team.author.get("/rounds/blue/check?language=ja").body
      == `{"sound":false,"languages":[{"language":"ja","skipped":true,"problems":[]}]}`
    expect team.author.get("/rounds/blue/check").json_at("sound") == "true"

    team.vary("blue", "en", skip)
    expect team.author.get("/rounds/blue/check").json_at("sound") == "false"
  })
}

test "a variant is stale while the draft has another answer, but not other wrong pictures" {
  with_colors(team => {
    team.vary("blue", "ja", each(blue_and_red, skip))
    for (answer, is_stale) in [
      ("blue-cup-50", false),
      ("green-cup-50", true),
      ("blue-cup-50", false),
    ] {
      team.draft_round("blue", "Find the blue cup", [answer, "red-ball-50"])
      expect team.author.get("/rounds/blue").json_at("variants.0.stale") == "{is_stale}"
      expect team.problems("blue", "ja").join(", ") == if is_stale { "stale_variant" } else { "" }
    }
  })
}

test "a skip goes stale when the request is reworded, until it's saved again or deleted" {
  with_colors(team => {
    team.vary("blue", "ja", skip)
    team.draft_round("blue", "Tap the blue cup", ["blue-cup-50", "green-cup-50"])
    expect team.author.get("/rounds/blue/check").json_at("languages")
      == `[{"language":"ja","problems":[{"problem":"stale_variant"}]}]`

    team.vary("blue", "ja", skip)
    expect team.author.get("/rounds/blue/check").json_at("languages.0.skipped") == "true"

    team.draft_round("blue", "Where's the blue cup?", ["blue-cup-50", "green-cup-50"])
    expect team.translator.delete("/rounds/blue/variants/ja").status() == 204
    expect team.problems("blue", "ja") == ["not_translated"]
  })
}
