import server/scenarios
import ./scenes { Team, with_team }

with scenarios

fn problems_in(team: Team, round: Str, language: Str) -> Text {
  team.author.get("/rounds/{round}/check?language={language}").json_at("languages.0.problems")
}

test "a round is checked in each of its languages, and the report says which meaning is at fault" {
  with_team(team => {
    team.draft_blue_cup()
    report = team.author.get("/rounds/blue/check")
    expect report.json_at("sound") == "false"
    expect report.json_at("languages.0") == `{"language":"en","problems":[]}`
    expect report.int_at("languages.1.problems.size") == 1
    expect report.text_at("languages.1.problems.0.problem") == "also_fits"
    expect report.text_at("languages.1.problems.0.picture") == "green-cup-50"
    expect report.text_at("languages.1.problems.0.because.0.word") == "あおい"
    expect report.text_at("languages.1.problems.0.because.0.meaning.color") == "green"
    expect team.author.get("/rounds/blue/check?language=en").json_at("sound") == "true"
  })
}

test "a round isn't sound while anything about it is missing" {
  with_team(team => {
    team.draft_picture("red-cup-50")
    team.draft_round("cup", "Find the cup", ["red-cup-50", "red-ball-50"])
    expect team.author.get("/rounds/cup/check").json_at("sound") == "false"
    expect problems_in(team, "cup", "es") == `[{"problem":"not_translated"}]`

    team.translate("es", "Find the cup", "Busca la taza", ["taza"])
    team.define("en", "taza", `{"kind":"cup"}`)
    expect problems_in(team, "cup", "es")
      == `[{"problem":"unknown_word","word":"taza"},`
        + `{"problem":"not_approved","picture":"red-cup-50"},`
        + `{"problem":"unknown_picture","picture":"red-ball-50"}]`
  })
}

test "a reworded request has to be translated again" {
  with_team(team => {
    team.draft_blue_cup()
    team.draft_round("blue", "Find the big blue cup", ["blue-cup-50", "red-cup-50"])
    expect problems_in(team, "blue", "en") == `[{"problem":"not_translated"}]`
  })
}

test "the editor's minimum difference decides whether the little cup is little enough" {
  with_team(team => {
    team.add_pictures(["red-cup-30", "red-cup-50"])
    team.draft_round("little", "Find the little cup", ["red-cup-30", "red-cup-50"])
    team.define("es", "Tacita", `{"kind":"cup","max_size":40}`)
    team.translate("es", "Find the little cup", "Busca la tacita", ["TACITA"])
    expect team.author.get("/settings").int_at("min_difference") == 20
    expect problems_in(team, "little", "es") == "[]"

    expect team.editor.put("/settings", `{"min_difference":0}`).status() == 400
    expect team.editor.put("/settings", `{"min_difference":21}`).status() == 200
    expect problems_in(team, "little", "es") == `[{"problem":"too_close","picture":"red-cup-50"}]`
  })
}

test "a picture that fits gets one reason for each word" {
  with_team(team => {
    team.add_pictures(["red-cup-10", "red-cup-40"])
    team.draft_round("little", "Find the little one", ["red-cup-10", "red-cup-40"])
    team.define("en", "little", `{"compare":"smaller"},{"max_size":40},{"max_size":45}`)
    team.translate("en", "Find the little one", "Find the little one", ["little"])
    expect problems_in(team, "little", "en")
      == `[{"problem":"also_fits","picture":"red-cup-40",`
        + `"because":[{"word":"little","meaning":{"min_size":1,"max_size":40}}]}]`
  })
}
