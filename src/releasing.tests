import server/scenarios { anonymous }
import ./scenes {
  blue_cup_in_japanese, Team, blue_and_red, hire, image, played_in, skip, with_colors, with_team,
}

with scenarios

test "a release spreads its answers evenly" {
  with_team(team => {
    team.prepare_cups(7)
    released = team.editor.post("/releases/cups/en", "")
    expect released.status() == 201 and released.int_at("recordings") == 1
    expect json.decode<List<Int>>(released.json_at("answers_by_position")).sorted() == [2, 2, 3]
  })
}

test "a pack isn't released in a language where it's ambiguous or silent" {
  with_team(team => {
    team.prepare_cups(1)
    team.record("ja", blue_cup_in_japanese)
    ambiguous = team.editor.post("/releases/cups/ja", "")
    expect ambiguous.status() == 409
    expect ambiguous.text_at("report.rounds.0.problems.0.problem") == "also_fits"

    team.translate("en", "Find the blue cup", "Tap the blue cup", ["blue", "cup"])
    silent = team.editor.post("/releases/cups/en", "")
    expect silent.status() == 409
      and silent.json_at("report.recordings.missing") == `["Tap the blue cup"]`
    expect team.editor.delete("/releases/cups/{each("en", "ja")}").status() == 404
  })
}

test "a pack isn't released if a word that's spoken, but not listed, points to a wrong picture" {
  with_team(team => {
    team.define("en", "red", `{"color":"red"}`)
    team.draft_bigger_red_cup(["blue-cup-80", "red-cup-50", "red-cup-25"])
    expect team.editor.post("/releases/cups/en", "").json_at("report.rounds.0.problems.0")
      == `{"problem":"unlisted_word","word":"red"}`
    expect team.editor.get("/releases/cups/en").status() == 404
  })
}

test "any one fault in a pack's last round stops its release, until it's mended" {
  with_team(team => {
    team.prepare_cups(2)
    team.draft_picture("pink-cup-50")
    team.draft_round("other", "Tap the blue cup", ["blue-cup-50", "red-cup-50"])
    team.translate("en", "Tap the blue cup", "Tap the blue cup", ["blue", "cup"])
    cups: List<Text> = ["blue-cup-50", "red-cup-50", "green-cup-50"]
    faults: List<(Text, List<Text>, Text)> = [
      ("Find the blue cup", cups.reversed(), "answer_does_not_fit"),
      ("Find the blue cup", cups[..2], "different_picture_count"),
      ("Find the blue cup", cups[..2] + ["pink-cup-50"], "not_approved"),
      ("Find the blue cup", cups[..2] + ["gone"], "unknown_picture"),
      ("Where's the blue cup?", cups, "not_translated"),
      ("Tap the blue cup", cups, `"missing":["Tap the blue cup"]`),
    ]
    for (request, pictures, reason) in faults {
      team.draft_round("blue-1", request, pictures)
      refused = team.editor.post("/releases/cups/en", "")
      expect refused.status() == 409 and refused.json_at("report").contains(reason)
      expect team.editor.get("/releases/cups/en").status() == 404
    }

    team.record("en", "Tap the blue cup")
    expect team.editor.post("/releases/cups/en", "").int_at("recordings") == 2
    expect team.editor.get("/releases/cups/en").status() == 200
    expect team.editor.post("/releases/hats/en", "").status() == 404
  })
}

test "a released pack can't be deleted until it's withdrawn" {
  with_team(team => {
    team.prepare_cups(1)
    expect team.editor.post("/releases/cups/en", "").status() == 201
    expect team.editor.delete("/packs/cups").text_at("error") == "released"
    expect team.editor.delete("/releases/cups/en").status() == 204
    expect team.editor.delete("/packs/cups").status() == 204
  })
}

test "each language is released with its own pictures, and keeps them when its variant is deleted" {
  with_colors(team => {
    team.vary("blue", "ja", blue_and_red)
    for language in ["en", "ja"] { team.release_colors(language) }
    expect played_in("en") == ["blue-cup-50 green-cup-50"]
    expect played_in("ja") == ["blue-cup-50 red-cup-50"]

    released = anonymous().get("/releases/colors/ja").body
    expect team.translator.delete("/rounds/blue/variants/ja").status() == 204
    expect anonymous().get("/releases/colors/ja").body == released
  })
}

test "a variant may have its own answer, whose picture is served and judged in that language" {
  with_colors(team => {
    (text, ru) = ("Где синяя чашка?", "/releases/colors/ru")
    rita = Team {
      ..team,
      translator: hire(team.editor, "rita", `{"role":"translator","languages":["ru"]}`),
    }

    team.add_pictures(["navy-cup-50"])
    rita.define("ru", "синяя", `{"color":"navy"}`)
    rita.define("ru", "чашка", `{"kind":"cup"}`)
    rita.translate("ru", "Find the blue cup", text, ["синяя", "чашка"])
    rita.record("ru", text)
    expect team.problems_json("blue", "ru") == `[{"problem":"answer_does_not_fit"}]`

    rita.vary("blue", "ru", `{"answer":"navy-cup-50","others":["green-cup-50"]}`)
    for language in ["en", "ru"] { team.release_colors(language) }
    expect played_in("ru") == ["navy-cup-50 green-cup-50"]
    expect anonymous().get("{ru}/pictures/navy-cup-50").body == image("navy-cup-50")
    expect anonymous().get("{ru}/pictures/blue-cup-50").status() == 404

    expect team.editor.delete("/pictures/navy-cup-50/approval").status() == 200
    expect anonymous().get(ru).text_at("error") == "held_back"
    expect played_in("en") == ["blue-cup-50 green-cup-50"]
  })
}

test "a skipped round is left out, and the rest are as wide and balanced among themselves" {
  with_colors(team => {
    ids: List<Text> = ["wide", "d", "b", "c", "a"]
    for id in ids {
      request = "Find the blue cup, {id}"
      pictures: List<Text> = ["blue-cup-50", "red-cup-50", "red-ball-50"]
      team.draft_round(id, request, if id == "wide" { pictures[..3] } else { pictures[..2] })
      team.translate("en", request, "Find the blue cup", ["blue"])
      if id == "wide" { continue }
      team.translate("ja", request, "あおいコップ、{id}", ["あおい", "コップ"])
      team.record("ja", "あおいコップ、{id}")
    }

    team.save_pack("colors", ids)
    team.vary("wide", "ja", skip)
    expect team.author.get("/packs/colors/check/ja").body
      == `{"ready":true,"rounds":[],"skipped":["wide"],"recordings":{"required":4,"missing":[]}}`
    expect team.editor.post("/releases/colors/ja", "").json_at("answers_by_position") == "[2,2]"
    released = anonymous().get("/releases/colors/ja")
    expect released.int_at("rounds.size") == 4
    expect List.filled_by(4, at => released.text_at("rounds.{at}.id")) == ids[1..]

    english = team.author.get("/packs/colors/check/en")
    for at, id in ids[1..] {
      expect english.json_at("rounds.{at}")
        == "\{\"round\":\"{id}\",\"problems\":[\{\"problem\":\"different_picture_count\"}]}"
    }

    for id in ids { team.vary(id, "ja", skip) }
    refused = team.editor.post("/releases/colors/ja", "")
    expect refused.status() == 409
      and refused.json_at("report")
        == `{"ready":false,"rounds":[],"skipped":["wide","d","b","c","a"],`
          + `"recordings":{"required":0,"missing":[]}}`
    expect anonymous().get("/releases/colors/ja").body == released.body
  })
}

test "a stale variant stops the next release, and leaves the last one" {
  with_colors(team => {
    team.vary("blue", "ja", blue_and_red)
    team.release_colors("ja")
    released = anonymous().get("/releases/colors/ja").body

    team.draft_round("blue", "Find the blue cup", ["green-cup-50", "red-ball-50"])
    refused = team.editor.post("/releases/colors/ja", "")
    expect refused.status() == 409
    expect refused.json_at("report.rounds.0.problems") == `[{"problem":"stale_variant"}]`
    expect anonymous().get("/releases/colors/ja").body == released

    team.draft_round("blue", "Find the blue cup", ["blue-cup-50", "red-ball-50"])
    team.release_colors("ja")
    expect played_in("ja") == ["blue-cup-50 red-cup-50"]
  })
}
