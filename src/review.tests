import server/scenarios
import ./scenes { Team, bigger_red_cup, blue_cup, with_cups, with_team }

with scenarios

test "a round is checked in each of its languages, and the report says which meaning is at fault" {
  with_team(team => {
    team.draft_blue_cup()
    report = team.author.get("/rounds/blue/check")
    expect report.json_at("sound") == "false"
    expect report.json_at("languages.0") == `{"language":"en","problems":[]}`
    expect report.int_at("languages.1.problems.size") == 1
    expect report.text_at("languages.1.problems.0.problem") == "also_fits"
    expect report.text_at("languages.1.problems.0.picture") == "green-cup-50"
    expect report.text_at("languages.1.problems.0.because.0.word") == "あおい"
    expect report.text_at("languages.1.problems.0.because.0.meaning.color") == "green"
    expect team.author.get("/rounds/blue/check?language=en").json_at("sound") == "true"
  })
}

test "a round isn't sound while anything about it is missing" {
  with_team(team => {
    team.draft_picture("red-cup-50")
    team.draft_round("cup", "Find the cup", ["red-cup-50", "red-ball-50"])
    expect team.author.get("/rounds/cup/check").json_at("sound") == "false"
    expect team.problems_json("cup", "es") == `[{"problem":"not_translated"}]`

    team.translate("es", "Find the cup", "Busca la taza", ["taza"])
    team.define("en", "taza", `{"kind":"cup"}`)
    expect team.problems_json("cup", "es")
      == `[{"problem":"unknown_word","word":"taza"},`
        + `{"problem":"not_approved","picture":"red-cup-50"},`
        + `{"problem":"unknown_picture","picture":"red-ball-50"}]`
  })
}

test "a regional language shares no translation or word with its parent" {
  with_cups(team => {
    editors = Team { ..team, translator: team.editor }
    team.draft_round("blue", blue_cup, ["blue-cup-50", "red-cup-50"])
    editors.define("pt", "azul", `{"color":"blue"}`)
    editors.translate("pt", blue_cup, "azul", ["azul"])
    expect team.author.get("/rounds/blue/check?language=pt").json_at("sound") == "true"
    expect team.problems("blue", "pt-br") == ["not_translated"]

    editors.translate("pt-br", blue_cup, "azul", ["azul"])
    expect team.problems("blue", "pt-br") == ["unknown_word azul"]
  })
}

test "a reworded request has to be translated again" {
  with_team(team => {
    team.draft_blue_cup()
    team.draft_round("blue", "Find the big blue cup", ["blue-cup-50", "red-cup-50"])
    expect team.problems_json("blue", "en") == `[{"problem":"not_translated"}]`
  })
}

test "the editor's minimum difference decides whether the little cup is little enough" {
  with_team(team => {
    team.add_pictures(["red-cup-30", "red-cup-50"])
    team.draft_round("little", "Find the little cup", ["red-cup-30", "red-cup-50"])
    team.define("es", "Tacita", `{"kind":"cup","max_size":40}`)
    team.translate("es", "Find the little cup", "Busca la tacita", ["TACITA"])
    expect team.author.get("/settings").int_at("min_difference") == 20
    expect team.problems_json("little", "es") == "[]"

    expect team.editor.put("/settings", `{"min_difference":0}`).status() == 400
    expect team.editor.put("/settings", `{"min_difference":21}`).status() == 200
    expect team.problems_json("little", "es") == `[{"problem":"too_close","picture":"red-cup-50"}]`
  })
}

test "a picture that fits gets one reason for each word" {
  with_team(team => {
    team.add_pictures(["red-cup-10", "red-cup-40"])
    team.draft_round("little", "Find the little one", ["red-cup-10", "red-cup-40"])
    team.define("en", "little", `{"compare":"smaller"},{"max_size":40},{"max_size":45}`)
    team.translate("en", "Find the little one", "Find the little one", ["little"])
    expect team.problems_json("little", "en")
      == `[{"problem":"also_fits","picture":"red-cup-40",`
        + `"because":[{"word":"little","meaning":{"min_size":1,"max_size":40}}]}]`
  })
}

test "a word that the translation doesn't list is still heard" {
  with_team(team => {
    team.draft_bigger_red_cup(["blue-cup-80", "red-cup-50", "red-cup-25"])
    team.define("en", "red", `{"color":"red"}`)
    expect team.problems("bigger", "en")
      == ["unlisted_word red", "answer_does_not_fit", "also_fits red-cup-50"]
  })
}

test "an unlisted word that agrees with the answer is no problem" {
  with_team(team => {
    team.draft_bigger_red_cup(["red-cup-80", "red-cup-50", "blue-cup-25"])
    team.define("en", "red", `{"color":"red"}`)
    expect team.problems_json("bigger", "en") == "[]"
  })
}

// It may only look like the recorded word, as the "can" in "Can you find it?" does.
test "an unlisted word isn't trusted to rule a picture out" {
  with_team(team => {
    team.draft_bigger_red_cup(["red-cup-50", "blue-cup-80", "red-cup-25"])
    team.define("en", "red", `{"color":"red"}`)
    expect team.author.get("/rounds/bigger/check").json_at("sound") == "false"
    team.translate("en", bigger_red_cup, bigger_red_cup, ["bigger", "red", "cup"])
    expect team.author.get("/rounds/bigger/check").json_at("sound") == "true"
  })
}

test "an unlisted word doesn't mend a round that another one spoils" {
  with_team(team => {
    pictures: List<Text> = ["black-cup-10", "black-cup-35", "brown-cup-70"]
    team.add_pictures(pictures.map(id => id[..]))
    team.draft_round("dark", "Smaller dark cup", pictures)
    team.define("en", "smaller", `{"compare":"smaller"}`)
    team.define("en", "dark", `{"color":"black"},{"color":"brown"}`)
    team.translate("en", "Smaller dark cup", "Little one, find the smaller dark cup", ["smaller"])
    expect team.author.get("/rounds/dark/check").json_at("sound") == "false"

    // "Little" is the child here, and not the cup.
    team.define("en", "little", `{"max_size":40}`)
    expect team.problems("dark", "en")
      == ["unlisted_word little", "unlisted_word dark", "also_fits brown-cup-70"]
  })
}

test "an unlisted word doesn't mend a round by leaving another one less to compare" {
  with_team(team => {
    pictures: List<Text> = ["red-ball-50", "red-cup-10", "red-cup-30", "blue-cup-80"]
    team.add_pictures(pictures.map(id => id[..]))
    team.define("en", "big", `{"kind":"ball"},{"kind":"cup","compare":"bigger"}`)
    team.define("en", "little", `{"kind":"ball"},{"kind":"cup","compare":"smaller"}`)
    team.prepare_one("en", "The larger red big little one", ["big", "little"], pictures)
    expect team.problems("one", "en") == []

    // The ball is only the larger one for a child who heeds "red".
    team.define("en", "larger", `{"compare":"bigger"}`)
    expect team.problems("one", "en") == ["unlisted_word larger", "no_clear_comparison"]
    team.define("en", "red", `{"color":"red"}`)
    expect team.problems("one", "en")
      == ["unlisted_word larger", "unlisted_word red", "no_clear_comparison"]
  })
}

test "a word that only looks like a recorded one is set aside by listing a phrase around it" {
  with_team(team => {
    team.draft_blue_cup()
    team.define("en", "can", `{"kind":"can"}`)
    team.translate("en", "Find the blue cup", "Can you find the blue cup?", ["blue", "cup"])
    expect team.problems_json("blue", "en")
      == `[{"problem":"unlisted_word","word":"can"},{"problem":"answer_does_not_fit"}]`

    team.define("en", "can you", `{}`)
    team.translate("en", "Find the blue cup", "Can you find the blue cup?", ["can you", "blue"])
    expect team.problems_json("blue", "en") == "[]"
  })
}

test "marking one word doesn't hide another that isn't listed" {
  with_team(team => {
    team.draft_bigger_red_cup(["blue-cup-80", "red-cup-50", "red-cup-25"])
    team.define_only_when_listed("en", "can", `{"kind":"can"}`)
    team.define("en", "red", `{"color":"red"}`)
    team.translate("en", bigger_red_cup, "Can you find the bigger red cup?", ["bigger", "cup"])
    expect team.problems("bigger", "en")
      == ["unlisted_word red", "answer_does_not_fit", "also_fits red-cup-50"]
  })
}

test "a pasted space doesn't hide a phrase, whether or not it's listed" {
  with_team(team => {
    text = "Find the dark{each("\u{a0}", "  ")}blue cup"
    team.add_pictures(["blue-cup-50", "navy-cup-50"])
    team.draft_round("dark", "Dark blue cup", ["blue-cup-50", "navy-cup-50"])
    team.define("en", "cup", `{"kind":"cup"}`)
    team.define("en", "blue", `{"color":"blue"}`)
    team.define("en", "dark blue", `{"color":"blue"},{"color":"navy"}`)
    team.translate("en", "Dark blue cup", text, ["blue", "cup"])
    expect team.problems("dark", "en") == ["unlisted_word dark blue", "also_fits navy-cup-50"]

    team.translate("en", "Dark blue cup", text, ["dark blue", "cup"])
    expect team.problems("dark", "en") == ["also_fits navy-cup-50"]
  })
}

test "phrases that differ only in their spaces are both kept, and heard with all of their meanings" {
  with_team(team => {
    team.add_pictures(["blue-cup-50", "navy-cup-50"])
    team.draft_round("dark", "Dark blue cup", ["blue-cup-50", "navy-cup-50"])
    team.define("en", "blue", `{"color":"blue"}`)
    team.define("en", "dark blue", `{"color":"blue"}`)
    team.define("en", "dark\u{a0}blue", `{"color":"navy"}`)
    expect team.author.get("/languages/en/words").int_at("items.size") == 3

    listed = each("blue", "dark blue")
    team.translate("en", "Dark blue cup", "Find the dark blue cup", [listed])
    expect team.problems_json("dark", "en").contains("also_fits")

    team.define_only_when_listed("en", "dark\u{a0}blue", `{"color":"navy"}`)
    expect team.problems_json("dark", "en").contains("also_fits") == (listed == "dark blue")
  })
}

test "a text may have eight recorded words, listed or not" {
  with_team(team => {
    team.draft_blue_cup()
    team.translate("en", "Find the blue cup", "a b c d e f g blue cup", ["blue", "cup"])
    for word in ["a", "b", "c", "d", "e", "f"] { team.define("en", word, `{}`) }
    expect team.problems_json("blue", "en") == "[]"
    team.define("en", "g", `{}`)
    expect team.problems_json("blue", "en") == `[{"problem":"too_many_words"}]`

    // A marked word only counts toward the limit where it's listed.
    team.define_only_when_listed("en", "g", `{}`)
    expect team.problems_json("blue", "en") == "[]"
    team.translate("en", "Find the blue cup", "a b c d e f g blue cup", ["g", "blue", "cup"])
    expect team.problems_json("blue", "en") == `[{"problem":"too_many_words"}]`
  })
}
