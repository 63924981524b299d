import server/scenarios { anonymous }
import ./scenes { with_team }

with scenarios

test "the team sees why a release is held back, and a mended one takes its place" {
  with_team(team => {
    team.release_cups(1)
    expect team.author.get("/releases").json_at("items.0.held_back") == "false"
    expect team.author.get("/releases/cups/en/check").body == `{"held_back":false,"rounds":[]}`

    team.define("en", "blue", `{"color":"blue"},{"color":"green"}`)
    expect team.author.get("/releases").json_at("items.0.held_back") == "true"
    report = team.author.get("/releases/cups/en/check")
    expect report.text_at("rounds.0.round") == "blue-0"
    expect report.text_at("rounds.0.problems.0.picture") == "green-cup-50"

    // Mending the draft isn't enough, since the release still has the green cup.
    team.draft_round("blue-0", "Find the blue cup", ["blue-cup-50", "red-cup-50"])
    expect anonymous().get("/releases/cups/en").status() == 409
    mended = team.editor.post("/releases/cups/en", "").text_at("release")
    expect anonymous().get("/releases/cups/en").text_at("release") == mended
  })
}
