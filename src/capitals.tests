// Capitals in Turkish and Azerbaijani, where İ goes with i, and I with ı.
import server/scenarios
import ./scenes { Team, hire, with_team }
import ./writing

fn with_turkic_team(scene: fn(Team)) {
  with_team(team => {
    translator = hire(team.editor, "tuna", `{"role":"translator","languages":["az","tr"]}`)
    scene(Team { ..team, translator })
  })
}

test "a Turkish word is the same at the start of a sentence" with scenarios {
  with_turkic_team(team => {
    team.add_pictures(["red-cup-10", "red-hat-90"])
    team.draft_round("big", "Find the big cup", ["red-cup-10", "red-hat-90"])
    team.define("tr", "iri", `{"min_size":60}`)
    team.define("tr", "bardak", `{"kind":"cup"}`)
    team.translate("tr", "Find the big cup", "İri bardak nerede?", ["bardak"])
    expect team.problems_json("big", "tr")
      == `[{"problem":"unlisted_word","word":"iri"},{"problem":"answer_does_not_fit"}]`

    team.translate("tr", "Find the big cup", "İri bardak nerede?", ["iri", "bardak"])
    expect team.problems_json("big", "tr") == `[{"problem":"answer_does_not_fit"}]`
  })
}

test "a Turkish phrase is judged the same with or without its capitals" with scenarios {
  with_turkic_team(team => {
    text = each("İnci beyazı bardağı bul", "inci beyazı bardağı bul", "İNCİ BEYAZI BARDAĞI BUL")
    team.add_pictures(["white-cup-50", "cream-cup-50", "red-cup-50"])
    team.define("tr", "beyazı", `{"color":"white"}`)
    team.define("tr", "inci beyazı", `{"color":"white"},{"color":"cream"}`)
    team.define("tr", "bardağı", `{"kind":"cup"}`)
    team.prepare_one("tr", text, ["beyazı", "bardağı"], ["white-cup-50", "cream-cup-50"])
    expect team.release_one("tr") == 409
    expect team.problems("one", "tr").has("also_fits cream-cup-50")

    team.prepare_one("tr", text, ["inci beyazı", "bardağı"], ["cream-cup-50", "red-cup-50"])
    expect team.release_one("tr") == 201
  })
}

test "an Azerbaijani phrase is heard in capitals" with scenarios {
  with_turkic_team(team => {
    team.add_pictures(["purple-ball-50", "lilac-ball-50"])
    team.define("az", "mor", `{"color":"purple"}`)
    team.define("az", "açık mor", `{"color":"purple"},{"color":"lilac"}`)
    team.define("az", "top", `{"kind":"ball"}`)
    team.prepare_one("az", "AÇIK MOR TOP", ["mor", "top"], ["purple-ball-50", "lilac-ball-50"])
    expect team.problems("one", "az").has("also_fits lilac-ball-50")
  })
}

test "a Turkish word with a capital has the meanings of the one without" with scenarios {
  with_turkic_team(team => {
    team.add_pictures(["brown-cow-50", "brown-calf-50"])
    team.define("tr", "inek", `{"kind":"cow"},{"kind":"calf"}`)
    path = "/languages/tr/words/{"İnek".percent_encode()}"
    refused = team.translator.put(path, `{"meanings":[{"kind":"cow"}]}`)
    expect refused.status() == 409 and refused.text_at("error") == "drops_meanings"

    team.prepare_one("tr", "İnek nerede?", ["İnek"], ["brown-cow-50", "brown-calf-50"])
    expect team.problems("one", "tr") == ["also_fits brown-calf-50"]
    expect team.translator.delete(path).status() == 204
    expect team.author.get("/languages/tr/words").int_at("items.size") == 0
  })
}

test "a Turkish İ is the same however its dot was typed" {
  expect writing.search_key("tr", each("İnek", "I\u{307}nek", "i\u{307}nek")) == "inek"
  expect writing.search_key("tr", each("MİLLÎ", "MI\u{307}LLI\u{302}")) == "millî"
}

test "I matches i in every language but Turkish and Azerbaijani" with scenarios {
  with_team(team => {
    team.draft_round("pig", "Pig", ["a", "b"])
    body = `{"request":"Pig","text":"FIND THE PIG","words":["pig"]}`
    statuses = ["en", "trv", "en-tr", "tr", "tr-cy", "az", "az-latn"].map(
      language => team.editor.put("/languages/{language}/translations", body).status()
    )
    expect statuses == [200, 200, 200, 400, 400, 400, 400]
  })
}
