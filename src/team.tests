import tasks
import server/scenarios { anonymous, kill, start }
import ./scenes { hire, log_in, sign_up, with_server, with_team }

with scenarios

test "the first editor comes from the settings, and is added once" {
  with_server(() => {
    kill()
    start([])
    expect log_in("edna").get("/team").body
      == `{"team":[{"name":"edna","role":"editor","languages":[]}]}`
  })
}

test "joining doesn't put someone on the team" {
  with_server(() => {
    expect sign_up("sam").get("/team").text_at("error") == "not_on_team"
    expect anonymous().get("/team").status() == 401
  })
}

test "an editor adds people to the team, and removes them" {
  with_team(team => {
    expect team.author.get("/team").json_at("team.2")
      == `{"name":"tia","role":"translator","languages":["de","en","es","ja"]}`
    expect team.author.put("/team/abe", `{"role":"editor"}`).status() == 403
    expect team.editor.put("/team/nobody", `{"role":"author"}`).status() == 404
    expect team.editor.delete("/team/abe").status() == 204
    expect team.author.get("/team").status() == 403
  })
}

test "only a translator has languages, and those are in lower case" {
  with_team(team => {
    for role in [
      `{"role":"translator"}`,
      `{"role":"translator","languages":["ES"]}`,
      `{"role":"author","languages":["es"]}`,
    ] {
      expect team.editor.put("/team/abe", role).status() == 400
    }
  })
}

test "the team keeps an editor, even if two remove each other at once" {
  with_server(() => {
    edna = log_in("edna")
    eve = hire(edna, "eve", `{"role":"editor"}`)
    expect edna.delete("/team/edna").text_at("error") == "own_role"
    expect edna.put("/team/Edna", `{"role":"author"}`).text_at("error") == "own_role"

    statuses = simulate(only: [], () => tasks.map_index(2, i => {
      (if i == 0 { edna.delete("/team/eve") } else { eve.delete("/team/edna") }).status()
    }))

    expect statuses.has(204) and statuses.has(403)
  })
}
