// Tests of the whole server: who may call each route, what happens when requests race or the
// machine fails, and a search for requests that break a rule.
import tasks
import server/access_test { Customer }
import server/request_search
import server/scenarios { Reply, TestClient, anonymous }
import ./scenes {
  Team, approval_json, hire, image, image_hash, log_in, sign_up, tags_json, voice, with_server,
  with_team,
}

with scenarios

const cups = "/releases/cups/en"

test "anyone may ask whether the server is up" {
  with_server(() => {
    reply = anonymous().get("/healthz")
    expect reply.status() == 200 and reply.body == "ok"
  })
}

test "a token no longer works once it's logged out" {
  with_team(team => {
    expect team.author.post("/logout", "").status() == 204
    expect team.author.get("/team").status() == 401
  })
}

test "a page has up to 20 releases, or 200 pictures" {
  with_team(team => {
    for (path, most) in [("/releases", 20), ("/pictures", 200)] {
      expect team.author.get("{path}?limit={most}").status() == 200
      expect team.author.get("{path}?limit={most + 1}").status() == 400
    }
  })
}

test "the whole team may read everything, and nobody else may" {
  with_team(team => {
    team.release_cups(1)
    stranger = sign_up("sam")
    for path in [
      "/team",
      "/settings",
      "/pictures",
      "/pictures/red-cup-50",
      "/pictures/red-cup-50/image",
      "/languages/en/words",
      "/languages/en/translations",
      "/languages/en/recording?text=Find+the+blue+cup",
      "/rounds",
      "/rounds/blue",
      "/rounds/blue/check",
      "/rounds/blue/replacements",
      "/packs",
      "/packs/cups",
      "/packs/cups/check/en",
      "/releases",
      "{cups}/check",
    ] {
      statuses = [team.editor, team.author, team.translator, stranger, anonymous()].map(
        client => client.get(path).status()
      )
      expect statuses == [200, 200, 200, 403, 401]
    }
  })
}

// Everyone in `refused` is turned away, and then the same request works for `allowed`.
fn expect_only(allowed: TestClient, refused: [TestClient], method: Str, path: Str, body: Str = "") {
  for client in refused { expect client.call(method, path, body).status() == 403 }
  expect anonymous().call(method, path, body).status() == 401
  expect 200 <= allowed.call(method, path, body).status() <= 204
}

test "each write is refused to every role that it isn't meant for" {
  with_team(team => {
    team.prepare_cups(1)
    Team { editor, author, translator } = team
    (stranger, french) =
      (sign_up("sam"), hire(editor, "fay", `{"role":"translator","languages":["fr"]}`))

    not_authors = [translator, stranger]
    tags = tags_json("red-hat-50")
    expect_only(author, not_authors, "POST", "/pictures/hat?kind=hat&size=5", image("hat"))
    expect_only(author, not_authors, "PUT", "/pictures/hat/tags", tags)
    expect_only(author, not_authors, "DELETE", "/pictures/hat")
    expect_only(
      author,
      not_authors,
      "PUT",
      "/rounds/a",
      `{"request":"A","answer":"a","others":["b"]}`,
    )

    expect_only(translator, [french, stranger], "PUT", "/rounds/a/variants/es", `{"skip":true}`)
    expect_only(translator, [french, stranger], "DELETE", "/rounds/a/variants/es")
    expect_only(translator, [french, stranger], "POST", "/packs/cups/mend/es")

    not_translators = [author, french, stranger]
    expect_only(translator, not_translators, "PUT", "/languages/es/words/a", `{"meanings":[{}]}`)
    expect_only(
      translator,
      not_translators,
      "PUT",
      "/languages/es/translations",
      `{"request":"A","text":"A","words":["a"]}`,
    )
    expect_only(translator, not_translators, "PUT", "/languages/es/recording?text=A", voice("A"))
    for path in ["words/a", "translations?request=A", "recording?text=A"] {
      expect_only(translator, not_translators, "DELETE", "/languages/es/{path}")
    }

    expect_only(author, not_authors, "DELETE", "/rounds/a")

    not_editors = [author, translator, stranger]
    expect_only(editor, not_editors, "PUT", "/settings", `{"min_difference":5}`)
    expect_only(editor, not_editors, "PUT", "/packs/a", `{"title":"A","rounds":["a"]}`)
    expect_only(editor, not_editors, "POST", cups)
    expect_only(
      editor,
      not_editors,
      "PUT",
      "/pictures/red-cup-50/approval",
      approval_json(tags_json("red-cup-50"), image_hash("red-cup-50")),
    )
    expect_only(editor, not_editors, "PUT", "/team/fay", `{"role":"author"}`)
    for path in ["/packs/a", cups, "/pictures/red-cup-50/approval", "/team/fay"] {
      expect_only(editor, not_editors, "DELETE", path)
    }
  })
}

test "when a release races with a meaning that spoils it, the game isn't left with it" {
  with_team(team => {
    team.prepare_cups(2)
    replies = simulate(only: [], () => tasks.map_index(2, i => {
      if i == 0 { return team.editor.post(cups, "") }
      team.translator.put(
        "/languages/en/words/blue",
        `{"meanings":[{"color":"blue"},{"color":"green"}]}`,
      )
    }))

    expect replies[1].status() == 200
    outcome = (replies[0].status(), anonymous().get(cups).text_at("error"))
    expect outcome == (201, "held_back") or outcome == (409, "not_found")
  })
}

test "when two people record a word at once, a meaning that was accepted is kept" {
  with_team(team => {
    (people, kinds) = ([team.translator, team.editor], ["bat", "club"])
    statuses = simulate(only: [], () => tasks.map_index(2, i => {
      people[i].put("/languages/en/words/bat", "\{\"meanings\":[\{\"kind\":\"{kinds[i]}\"}]}")
        .status()
    }))

    kept = team.author.get("/languages/en/words").text_at("items.0.meanings.0.kind")
    outcome = (statuses[0], statuses[1], kept)
    expect outcome == (200, 409, "bat") or outcome == (409, 200, "club")
  })
}

test "when an approval races with new tags, only tags that the editor saw are approved" {
  with_team(team => {
    team.draft_picture("red-cup-50")
    path = "/pictures/red-cup-50"
    seen = approval_json(tags_json("red-cup-50"), image_hash("red-cup-50"))
    statuses = simulate(only: [], () => tasks.map_index(2, i => {
      if i == 0 { return team.editor.put("{path}/approval", seen).status() }
      team.author.put("{path}/tags", tags_json("blue-cup-50")).status()
    }))

    picture = team.editor.get(path)
    outcome =
      (statuses[0], statuses[1], picture.text_at("status"), picture.text_at("tags.colors.0"))
    expect outcome == (200, 403, "approved", "red") or outcome == (409, 200, "draft", "blue")
  })
}

// Each run has a different fault inside `simulate`: a crash, a power loss, a full disk or a failed
// sync.
test "whatever fails, a release is whole, and keeps its voice when that's recorded again" {
  set_time_limit(5m)
  with_team(team => {
    team.prepare_cups(2)
    editor = team.editor.with_header("idempotency-key", "k")
    path = "/languages/en/recording?text=Find+the+blue+cup"
    (released, recorded) = simulate(() => {
      (editor.post(cups, ""), team.translator.call_with_bytes("PUT", path, voice("it better")))
    })

    if recorded.end is :status(204) { expect team.author.get(path).body == voice("it better") }
    if released.end is :status(201) {
      pack = anonymous().get(cups)
      expect pack.text_at("release") == released.text_at("release")
      expect anonymous().get(pack.text_at("rounds.1.recording")).body == voice("Find the blue cup")
    }

    // An editor who got no reply tries again.
    retried = editor.post(cups, "")
    pack = anonymous().get(cups)
    expect pack.text_at("release") == retried.text_at("release") and pack.int_at("rounds.size") == 2
    expect anonymous().get(pack.text_at("rounds.0.recording")).status() == 200
  })
}

// There's one team, so each "customer" adds people to it.
fn set_up(name: Str) -> Customer {
  editor = log_in("edna")
  author = hire(editor, "{name}-author", `{"role":"author"}`)
  translator = hire(editor, "{name}-translator", `{"role":"translator","languages":["en","ja"]}`)
  team = Team { editor, author, translator }
  if editor.get("/packs/cups").status() == 404 { team.release_cups(2) }
  Customer { people: [editor, author, translator] }
}

test "no sequence of requests breaks a rule, or gets a 500" (seed: request_search.Seed) {
  set_time_limit(5m)
  request_search.run(with_server, seed, set_up)
}
