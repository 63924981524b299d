import server/scenarios
import ./meanings { Tags }
import ./scenes { blue_and_red, skip, with_colors, with_team }

with scenarios

test "a proposal uses only approved pictures, and mends the round when it's saved" {
  with_team(team => {
    team.draft_blue_cup()
    team.draft_picture("pink-cup-50")
    team.add_pictures(["white-cup-50"])
    expect team.editor.delete("/pictures/white-cup-50/approval").status() == 200
    expect team.author.get("/rounds/blue/replacements").json_at("proposals") == "[]"

    team.add_pictures(["yellow-cup-50"])
    expect team.author.get("/rounds/blue/replacements").body
      == `{"languages":["en","ja"],"proposals":[{"others":["red-cup-50","yellow-cup-50"],`
        + `"swaps":[{"remove":"green-cup-50","add":"yellow-cup-50"}]}]}`
    expect team.author.get("/rounds/blue/replacements?language=en").json_at("proposals") == "[]"

    team.draft_round("blue", "Find the blue cup", ["blue-cup-50", "red-cup-50", "yellow-cup-50"])
    expect team.author.get("/rounds/blue/check").json_at("sound") == "true"
  })
}

test "a wrong picture that's retired or missing is replaced too" {
  with_team(team => {
    team.draft_blue_cup()
    team.add_pictures(["white-cup-50", "yellow-cup-50"])
    expect team.editor.delete("/pictures/red-cup-50/approval").status() == 200
    team.draft_round("blue", "Find the blue cup", ["blue-cup-50", "red-cup-50", "gone"])
    expect team.author.get("/rounds/blue/replacements").json_at("proposals.0.others")
      == `["white-cup-50","yellow-cup-50"]`
  })
}

test "a language that no swap can help doesn't hold up the others" {
  with_team(team => {
    team.draft_blue_cup()
    team.add_pictures(["yellow-cup-50"])
    team.define("es", "rosa", `{"color":"pink"}`)
    team.translate("es", "Find the blue cup", "Busca la taza rosa", ["rosa"])
    found = team.author.get("/rounds/blue/replacements")
    expect found.json_at("languages") == `["en","ja"]` and found.int_at("proposals.size") == 1
  })
}

test "a proposal also suits the words that the translation doesn't list" {
  with_team(team => {
    team.draft_bigger_red_cup(["red-cup-80", "blue-cup-50"])
    team.define("en", "red", `{"color":"red"}`)
    team.add_pictures(["green-cup-50", "red-cup-25"])
    expect team.author.get("/rounds/bigger/replacements").json_at("proposals")
      == `[{"others":["red-cup-25"],"swaps":[{"remove":"blue-cup-50","add":"red-cup-25"}]}]`

    team.redefine("en", "red", `{"color":"crimson"}`)
    expect team.author.get("/rounds/bigger/replacements").body == `{"languages":[],"proposals":[]}`
  })
}

test "a round that shows its answer's file twice isn't released, and that picture is swapped out" {
  with_team(team => {
    request = "Find the little cup"
    team.add_pictures(["red-cup-20", "blue-cup-80"])
    team.add_picture("red-cup-80", image_of: "red-cup-20")
    team.draft_round("little", request, ["red-cup-20", "red-cup-80"])
    team.define("en", "little", `{"max_size":40}`)
    team.define("en", "cup", `{"kind":"cup"}`)
    team.translate("en", request, request, ["little", "cup"])
    team.record("en", request)
    team.save_pack("cups", ["little"])

    expect team.author.get("/rounds/little/check").json_at("languages.0.problems")
      == `[{"problem":"same_image","picture":"red-cup-80"}]`
    expect team.editor.post("/releases/cups/en", "").status() == 409
    expect team.author.get("/rounds/little/replacements").json_at("proposals")
      == `[{"others":["blue-cup-80"],"swaps":[{"remove":"red-cup-80","add":"blue-cup-80"}]}]`
  })
}

test "a proposal never brings in the answer's file, though wrong pictures may share one" {
  with_team(team => {
    team.draft_blue_cup()
    team.add_picture("pink-cup-50", image_of: "blue-cup-50")
    expect team.author.get("/rounds/blue/replacements").json_at("proposals") == "[]"

    team.add_picture("white-cup-50", image_of: "red-cup-50")
    team.draft_round("blue", "Find the blue cup", ["blue-cup-50", "red-cup-50", "white-cup-50"])
    expect team.author.get("/rounds/blue/check").json_at("sound") == "true"
  })
}

test "a picture that would beat the answer is neither kept nor brought in" {
  with_team(team => {
    ducks = [10, 30, 35, 40, 80, 90].map(size => "gold-duck-{size}")
    team.add_pictures(ducks.map(id => id[..]) + ["red-ball-50", "red-cup-50"])
    team.define("en", "little", `{"max_size":40},{"compare":"smaller"}`)
    team.define("en", "bigger", `{"compare":"bigger"}`)
    team.define("en", "duck", `{"kind":"duck"}`)
    pictures = each([35, 10, 30, 40], [35, 10, 80, 90]).map(size => "gold-duck-{size}")
    team.prepare_one("en", "Which little duck is bigger?", ["little", "bigger", "duck"], pictures)
    expect team.release_one("en") == 409

    found = team.author.get("/rounds/one/replacements")
    mend = `["gold-duck-10","red-ball-50","red-cup-50"]`
    expect found.int_at("proposals.size") == 1 and found.json_at("proposals.0.others") == mend
    expect team.author.post("/packs/one/mend/en", "").int_at("mended.size") == 1
    expect team.author.get("/rounds/one").json_at("variants.0.others") == mend
    expect team.release_one("en") == 201
  })
}

test "any shared kind counts as the same kind, so a cat may be proposed before a dog" {
  with_team(team => {
    dog = Tags { kinds: ["dog", "animal"], colors: ["brown"], size: 50 }
    team.add_picture("black-dog", Tags { ..dog, colors: ["black"] })
    team.add_picture("dark-dog", Tags { ..dog, colors: ["brown", "black"] })
    team.add_picture("brown-dog", Tags { ..dog, size: 55 })
    team.add_picture("brown-cat", Tags { ..dog, kinds: ["cat", "animal"] })
    team.define("en", "black", `{"color":"black"}`)
    team.define("en", "dog", `{"kind":"dog"}`)
    team.prepare_one("en", "Find the black dog", ["black", "dog"], ["black-dog", "dark-dog"])

    found = json.decode<Replacements>(team.author.get("/rounds/one/replacements").body)
    expect found.proposals.map(it => it.others) == [["brown-cat"], ["brown-dog"]]
  })
}

const nothing = `{"languages":[],"proposals":[]}`

test "a language's proposals start from its variant, and the draft's leave that language out" {
  with_colors(team => {
    team.draft_round("blue", "Find the blue cup", ["blue-cup-50", "red-ball-50"])
    team.vary("blue", "ja", `{"answer":"blue-cup-50","others":["green-cup-50"]}`)
    expect team.author.get("/rounds/blue/replacements?language=ja").json_at("proposals.0")
      == `{"others":["red-cup-50"],"swaps":[{"remove":"green-cup-50","add":"red-cup-50"}]}`
    expect team.author.get("/rounds/blue/replacements").body
      == `{"languages":["en"],"proposals":[]}`
  })
}

test "a proposal keeps its variant's answer" {
  with_colors(team => {
    team.vary("blue", "ja", `{"answer":"green-cup-50","others":["red-ball-50","blue-cup-50"]}`)
    expect team.author.get("/rounds/blue/replacements?language=ja").json_at("proposals")
      == `[{"others":["red-ball-50","red-cup-50"],`
        + `"swaps":[{"remove":"blue-cup-50","add":"red-cup-50"}]}]`
  })
}

test "a language whose variant is a skip or stale gets no proposals" {
  with_colors(team => {
    (variant, answer) = each((skip, "blue-cup-50"), (blue_and_red, "green-cup-50"))
    team.vary("blue", "ja", variant)
    team.draft_round("blue", "Find the blue cup", [answer, "gone"])
    expect team.author.get("/rounds/blue/replacements?language=ja").body == nothing
    expect not team.author.get("/rounds/blue/replacements").json_at("languages").contains("ja")
  })
}
