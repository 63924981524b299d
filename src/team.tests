import server/scenarios { anonymous, kill, start }
import ./scenes { log_in, sign_up, with_server }

with scenarios

test "the first editor comes from the settings, and is added once" {
  with_server(() => {
    kill()
    start([])
    expect log_in("edna").get("/team").body == `{"team":[{"name":"edna","role":"editor"}]}`
  })
}

test "joining doesn't put someone on the team" {
  with_server(() => {
    expect sign_up("sam").get("/team").text_at("error") == "not_on_team"
    expect anonymous().get("/team").status() == 401
  })
}
