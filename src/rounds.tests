import server/scenarios
import ./scenes { with_team }

with scenarios

test "an author drafts a round, changes it and deletes it" {
  with_team(team => {
    team.draft_round("cup", "Find the cup", ["a", "b"])
    team.draft_round("cup", "Find the little cup", ["a", "b", "c"])
    expect team.translator.get("/rounds/cup").body
      == `{"id":"cup","request":"Find the little cup","answer":"a","others":["b","c"],"variants":[]}`
    expect team.author.get("/rounds").int_at("items.size") == 1
    expect team.author.delete("/rounds/cup").status() == 204
    expect team.author.get("/rounds/cup").status() == 404
  })
}

test "a round has two to six different pictures" {
  with_team(team => {
    for others in [`[]`, `["a"]`, `["b","b"]`, `["b","c","d","e","f","g"]`] {
      body = "\{\"request\":\"Find it\",\"answer\":\"a\",\"others\":{others}}"
      expect team.author.put("/rounds/it", body).status() == 400
    }
  })
}
