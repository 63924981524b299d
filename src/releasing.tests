import server/scenarios
import ./scenes { with_team }

with scenarios

test "a release spreads its answers evenly" {
  with_team(team => {
    team.prepare_cups(7)
    released = team.editor.post("/releases/cups/en", "")
    expect released.status() == 201 and released.int_at("recordings") == 1
    expect json.decode<List<Int>>(released.json_at("answers_by_position")).sorted() == [2, 2, 3]
  })
}

test "a pack isn't released in a language where it's ambiguous or silent" {
  with_team(team => {
    team.prepare_cups(1)
    team.record("ja", "あおいコップはどれ?")
    ambiguous = team.editor.post("/releases/cups/ja", "")
    expect ambiguous.status() == 409
    expect ambiguous.text_at("report.rounds.0.problems.0.problem") == "also_fits"

    team.translate("en", "Find the blue cup", "Tap the blue cup", ["blue", "cup"])
    silent = team.editor.post("/releases/cups/en", "")
    expect silent.status() == 409
      and silent.json_at("report.recordings.missing") == `["Tap the blue cup"]`
    expect team.editor.delete("/releases/cups/{each("en", "ja")}").status() == 404
  })
}

test "a pack isn't released if a word that's spoken, but not listed, points to a wrong picture" {
  with_team(team => {
    team.define("en", "red", `{"color":"red"}`)
    team.draft_bigger_red_cup(["blue-cup-80", "red-cup-50", "red-cup-25"])
    expect team.editor.post("/releases/cups/en", "").json_at("report.rounds.0.problems.0")
      == `{"problem":"unlisted_word","word":"red"}`
    expect team.editor.get("/releases/cups/en").status() == 404
  })
}

test "any one fault in a pack's last round stops its release, until it's mended" {
  with_team(team => {
    team.prepare_cups(2)
    team.draft_picture("pink-cup-50")
    team.draft_round("other", "Tap the blue cup", ["blue-cup-50", "red-cup-50"])
    team.translate("en", "Tap the blue cup", "Tap the blue cup", ["blue", "cup"])
    cups: List<Text> = ["blue-cup-50", "red-cup-50", "green-cup-50"]
    faults: List<(Text, List<Text>, Text)> = [
      ("Find the blue cup", cups.reversed(), "answer_does_not_fit"),
      ("Find the blue cup", cups[..2], "different_picture_count"),
      ("Find the blue cup", cups[..2] + ["pink-cup-50"], "not_approved"),
      ("Find the blue cup", cups[..2] + ["gone"], "unknown_picture"),
      ("Where's the blue cup?", cups, "not_translated"),
      ("Tap the blue cup", cups, `"missing":["Tap the blue cup"]`),
    ]
    for (request, pictures, reason) in faults {
      team.draft_round("blue-1", request, pictures)
      refused = team.editor.post("/releases/cups/en", "")
      expect refused.status() == 409 and refused.json_at("report").contains(reason)
      expect team.editor.get("/releases/cups/en").status() == 404
    }

    team.record("en", "Tap the blue cup")
    expect team.editor.post("/releases/cups/en", "").int_at("recordings") == 2
    expect team.editor.get("/releases/cups/en").status() == 200
    expect team.editor.post("/releases/hats/en", "").status() == 404
  })
}

test "a released pack can't be deleted until it's withdrawn" {
  with_team(team => {
    team.prepare_cups(1)
    expect team.editor.post("/releases/cups/en", "").status() == 201
    expect team.editor.delete("/packs/cups").text_at("error") == "released"
    expect team.editor.delete("/releases/cups/en").status() == 204
    expect team.editor.delete("/packs/cups").status() == 204
  })
}
