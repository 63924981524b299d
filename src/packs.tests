import server/scenarios
import ./scenes { blue_cup_in_japanese, skip, with_colors, with_team }

with scenarios

test "an editor saves a pack of different rounds, and deletes it" {
  with_team(team => {
    for rounds in [`[]`, `["a","a"]`] {
      expect team.editor.put("/packs/cups", "\{\"title\":\"Cups\",\"rounds\":{rounds}}").status()
        == 400
    }

    team.save_pack("cups", ["a", "b"])
    expect team.author.get("/packs").json_at("items")
      == `[{"id":"cups","title":"Cups","rounds":["a","b"]}]`
    expect team.editor.delete("/packs/cups").status() == 204
    expect team.author.get("/packs/cups").status() == 404
  })
}

test "a pack is ready in a language once its rounds are sound and recorded" {
  with_team(team => {
    team.draft_blue_cup()
    team.draft_round("again", "Find the blue cup", ["blue-cup-50", "green-cup-50", "red-cup-50"])
    team.save_pack("cups", ["blue", "again"])
    expect team.author.get("/packs/cups/check/en").body
      == `{"ready":false,"rounds":[],"skipped":[],"recordings":{"required":1,"missing":["Find the blue cup"]}}`

    team.record("en", "Find the blue cup")
    team.record("ja", blue_cup_in_japanese)
    expect team.author.get("/packs/cups/check/en").json_at("ready") == "true"
    japanese = team.author.get("/packs/cups/check/ja")
    expect japanese.json_at("ready") == "false" and japanese.int_at("rounds.size") == 2
  })
}

test "a pack's rounds have to exist, and show the same number of pictures" {
  with_team(team => {
    team.draft_blue_cup()
    team.draft_round("pair", "Find the blue cup", ["blue-cup-50", "red-cup-50"])
    team.save_pack("cups", ["gone", "blue", "pair"])
    expect team.author.get("/packs/cups/check/en").json_at("rounds")
      == `[{"round":"gone","problems":[{"problem":"unknown_round"}]},`
        + `{"round":"pair","problems":[{"problem":"different_picture_count"}]}]`
  })
}

test "a variant has to be as wide as the pack's first round, in its own language alone" {
  with_colors(team => {
    team.draft_round("first", "Find the blue cup", ["blue-cup-50", "red-cup-50"])
    team.save_pack("colors", ["first", "blue"])
    team.vary("blue", "ja", `{"answer":"blue-cup-50","others":["red-cup-50","red-ball-50"]}`)
    expect team.author.get("/packs/colors/check/ja").json_at("rounds")
      == `[{"round":"blue","problems":[{"problem":"different_picture_count"}]}]`
    expect team.author.get("/packs/colors/check/en").json_at("ready") == "true"
  })
}

test "a stale round isn't skipped, has no other problem, and doesn't set the pack's width" {
  with_colors(team => {
    team.draft_round("pair", "Find the blue cup", ["blue-cup-50", "red-cup-50"])
    team.save_pack("colors", each(["pair", "blue"], ["blue", "pair"]))
    team.vary("blue", "ja", each(skip, `{"answer":"a","others":["b","c"]}`))
    team.draft_round("blue", "Find the blue cup", ["green-cup-50", "red-cup-50", "gone"])
    expect team.author.get("/packs/colors/check/ja").body
      == `{"ready":false,"rounds":[{"round":"blue","problems":[{"problem":"stale_variant"}]}],`
        + `"skipped":[],"recordings":{"required":1,"missing":[]}}`
  })
}
