import tasks
import server/scenarios { anonymous, kill, start }
import ./scenes { blue_and_red, hire, played_in, skip, with_colors }

with scenarios

const mend_ja = "/packs/colors/mend/ja"

test "a mend gives a variant to just the rounds that it makes sound, and changes nothing else" {
  with_colors(team => {
    team.draft_picture("blue-cup-51")
    team.draft_round("sound", "Find the blue cup", ["blue-cup-50", "red-ball-50"])
    team.draft_round("untranslated", "Tap the blue cup", ["blue-cup-50", "green-cup-50"])
    team.draft_round("unapproved", "Find the blue cup", ["blue-cup-51", "green-cup-50"])
    team.save_pack("colors", ["blue", "sound", "untranslated", "unapproved"])
    unchanged = [
      "/rounds/sound", "/rounds/untranslated", "/rounds/unapproved", "/packs/colors/check/en",
      "/releases",
    ]
    before = unchanged.map(path => team.author.get(path).body)

    reply = team.translator.post(mend_ja, "")
    expect reply.status() == 200
      and reply.json_at("mended")
        == `[{"round":"blue","swaps":[{"remove":"green-cup-50","add":"red-cup-50"}]}]`
    expect reply.json_at("report") == team.author.get("/packs/colors/check/ja").body
    expect reply.json_at("report.ready") == "false" and reply.int_at("report.rounds.size") == 2
    expect [0, 1].map(at => reply.text_at("report.rounds.{at}.round"))
      == ["untranslated", "unapproved"]

    expect unchanged.map(path => team.author.get(path).body) == before
    expect team.author.get("/rounds/blue").body
      == `{"id":"blue","request":"Find the blue cup","answer":"blue-cup-50","others":["green-cup-50"],`
        + `"variants":[{"language":"ja","answer":"blue-cup-50","others":["red-cup-50"],"stale":false}]}`
    expect team.translator.post(mend_ja, "").json_at("mended") == "[]"
  })
}

test "a mend frees a pack that was held back, once an editor releases it again" {
  with_colors(team => {
    team.vary("blue", "ja", blue_and_red)
    team.release_colors("ja")
    kill()
    start([])
    team.define("ja", "あおい", `{"color":"blue"},{"color":"green"},{"color":"red"}`)
    expect anonymous().get("/releases/colors/ja").status() == 409

    reply = team.translator.post(mend_ja, "")
    expect reply.json_at("mended.0.swaps") == `[{"remove":"red-cup-50","add":"red-ball-50"}]`
    expect reply.json_at("report.ready") == "true"
    expect anonymous().get("/releases/colors/ja").status() == 409
    team.release_colors("ja")
    expect played_in("ja") == ["blue-cup-50 red-ball-50"]
  })
}

test "a mend goes in the pack's order, and keeps a variant's own answer" {
  with_colors(team => {
    team.draft_round("green", "Find the blue cup", ["blue-cup-50", "red-cup-50"])
    team.vary("green", "ja", `{"answer":"green-cup-50","others":["blue-cup-50"]}`)
    team.save_pack("colors", ["green", "blue"])
    reply = team.author.post(mend_ja, "")
    expect [0, 1].map(at => reply.text_at("mended.{at}.round")) == ["green", "blue"]
    team.release_colors("ja")
    expect played_in("ja") == ["green-cup-50 red-cup-50", "blue-cup-50 red-cup-50"]
  })
}

test "a mend leaves a skip, a stale variant and a missing round alone" {
  with_colors(team => {
    (variant, answer) =
      each((skip, "blue-cup-50"), (skip, "green-cup-50"), (blue_and_red, "green-cup-50"))
    team.vary("blue", "ja", variant)
    team.draft_round("blue", "Find the blue cup", [answer, "gone"])
    team.save_pack("colors", ["blue", "missing"])
    before = team.author.get("/rounds/blue").body
    expect team.translator.post(mend_ja, "").json_at("mended") == "[]"
    expect team.author.get("/rounds/blue").body == before
  })
}

test "a mend leaves a sound round alone, though it has more pictures than the pack's first" {
  with_colors(team => {
    team.draft_round("a", "Find the blue cup", ["blue-cup-50", "red-cup-50"])
    team.draft_round("b", "Find the blue cup", ["blue-cup-50", "red-cup-50", "green-cup-50"])
    team.save_pack("colors", ["a", "b"])
    reply = team.translator.post("/packs/colors/mend/en", "")
    expect reply.json_at("mended") == "[]"
    expect reply.json_at("report.rounds")
      == `[{"round":"b","problems":[{"problem":"different_picture_count"}]}]`
  })
}

test "a pack that exists may be mended by whoever may save the language's variants" {
  with_colors(team => {
    jun = hire(team.editor, "jun", `{"role":"translator","languages":["ja"]}`)
    expect jun.post("/packs/colors/mend/en", "").status() == 403
    expect jun.post("/packs/hats/mend/ja", "").status() == 404
    for client in [jun, team.author, team.editor] {
      expect client.post(mend_ja, "").status() == 200
    }
  })
}

test "of two mends at once, just one changes the round" {
  with_colors(team => {
    people = [team.translator, team.author]
    counts = simulate(
      only: [],
      () => tasks.map_index(2, i => people[i].post(mend_ja, "").int_at("mended.size")),
    )
    expect counts.sorted() == [0, 1]
  })
}

test "a mend never overwrites a variant that's saved meanwhile" {
  with_colors(team => {
    variant = each(skip, `{"answer":"blue-cup-50","others":["red-ball-50"]}`)
    replies = simulate(only: [], () => tasks.map_index(2, i => {
      if i == 0 { return team.author.post(mend_ja, "") }
      team.translator.put("/rounds/blue/variants/ja", variant)
    }))

    expect replies[0].status() == 200
    expect team.author.get("/rounds/blue").json_at("variants.0") == replies[1].body
  })
}

// Each run has a different fault inside `simulate`.
test "whatever fails, a mend saves all of its variants or none" {
  set_time_limit(5m)
  with_colors(team => {
    team.draft_round("again", "Find the blue cup", ["blue-cup-50", "green-cup-50"])
    team.save_pack("colors", ["blue", "again"])
    reply = simulate(() => team.translator.post(mend_ja, ""))

    counts = ["blue", "again"].map(id => team.author.get("/rounds/{id}").int_at("variants.size"))
    expect counts == [1, 1] or (counts == [0, 0] and reply.end is not :status(200))
  })
}
