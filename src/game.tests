import server/scenarios { anonymous }
import ./fixtures { tags_in }
import ./scenes {
  Team, bigger_red_cup, blue_cup, chunk, format_chunk, image, tags_json, voice, wav, with_colors,
  with_team,
}

with scenarios

const cups = "/releases/cups/en"

test "the game gets balanced rounds, whose links lead to the right picture and voice" {
  with_team(team => {
    team.release_cups(6)
    pack = json.decode<GamePack>(anonymous().get(cups).body)
    expect pack.rounds.map(round => round.answer).sorted() == [0, 0, 1, 1, 2, 2]
    for round in pack.rounds {
      expect anonymous().get(round.pictures[round.answer].url).body == image("blue-cup-50")
      expect anonymous().get(round.recording).body == voice("Find the blue cup")
    }
  })
}

// Drafts, translates and records a round that asks for the first picture. Every language gets its
// own text, as in "es: blue cup".
fn draft_in_two_languages(team: Team, pictures: [Text]) {
  tags = tags_in(pictures[0])
  (color, kind) = (tags.colors[0], tags.kinds[0])
  request = "{color} {kind}"
  team.draft_round(pictures[0], request, pictures)
  for language in ["en", "es"] {
    team.define(language, color, "\{\"color\":\"{color}\"}")
    team.define(language, kind, "\{\"kind\":\"{kind}\"}")
    team.translate(language, request, "{language}: {request}", [color, kind])
    team.record(language, "{language}: {request}")
  }
}

test "every link of every round leads to its own picture or voice, in each pack and language" {
  with_team(team => {
    drafts: List<List<Text>> = [
      ["blue-cup-50", "red-cup-50", "blue-hat-50"],
      ["red-hat-50", "blue-hat-50", "red-ball-50"],
      ["red-cup-50", "green-cup-50", "blue-cup-50"],
      ["green-ball-50", "red-ball-50", "green-hat-50"],
    ]
    team.add_pictures(Set.of(drafts.flat_map(it => it)).keys().map(id => id[..]))
    for pictures in drafts { draft_in_two_languages(team, pictures) }

    packs = [("first", drafts[..3]), ("second", drafts[2..])]
    for (pack, rounds) in packs {
      team.save_pack(pack, rounds.map(pictures => pictures[0]))
      for language in ["en", "es"] {
        expect team.editor.post("/releases/{pack}/{language}", "").status() == 201
      }
    }

    for (pack, rounds) in packs {
      for language in ["en", "es"] {
        shown = json.decode<GamePack>(anonymous().get("/releases/{pack}/{language}").body).rounds
        expect shown.size == rounds.size
        for at, round in shown { expect_round(round, language, rounds[at]) }
      }
    }
  })
}

fn expect_round(round: GameRound, language: Str, drafted: [Text]) {
  expect round.id == drafted[0] and round.pictures[round.answer].id == drafted[0]
  expect round.text == "{language}: {drafted[0].trim_suffix("-50").replace("-", " ")}"
  expect round.pictures.map(picture => "{picture.id}").sorted() == drafted.sorted()

  sound = anonymous().get(round.recording)
  expect sound.body == voice(round.text) and sound.header("content-type") == "audio/ogg"
  for picture in round.pictures {
    shown = anonymous().get(picture.url)
    expect shown.body == image(picture.id) and shown.header("content-type") == "image/gif"
  }
}

test "a link that the game already has never plays the voice of a later release" {
  with_team(team => {
    team.release_cups(1)
    earlier = anonymous().get(cups).text_at("rounds.0.recording")
    team.translate("en", "Find the blue cup", "Tap the blue cup", ["blue", "cup"])
    team.record("en", "Tap the blue cup")
    expect team.editor.post(cups, "").status() == 201
    expect anonymous().get(earlier).status() == 404
    later = anonymous().get(cups).text_at("rounds.0.recording")
    expect anonymous().get(later).body == voice("Tap the blue cup")
  })
}

// Releases "cups" with a recording of 59 bytes, and returns those and the game's link to it.
fn release_short_recording(team: Team) -> (List<u8>, Text) {
  team.prepare_cups(1)
  var sound = wav([format_chunk(1), chunk("data", "a short sentence")])
  sound.truncate(59)
  path = "/languages/en/recording?text=Find+the+blue+cup"
  expect team.translator.call_with_bytes("PUT", path, sound).status() == 204
  expect team.editor.post(cups, "").status() == 201
  (sound, anonymous().get(cups).text_at("rounds.0.recording"))
}

test "a player gets just the part of a recording that it asks for, while that's released" {
  with_team(team => {
    (sound, link) = release_short_recording(team)
    for (range, first, last) in [
      ("0-1", 0, 1),
      ("10-", 10, 58),
      ("-4", 55, 58),
      ("58-99", 58, 58),
    ] {
      part = anonymous().with_header("range", "bytes={range}").get(link)
      expect part.status() == 206 and part.bytes() == sound[first..last + 1]
      expect part.header("content-range") == "bytes {first}-{last}/59"
      expect part.header("content-type") == "audio/wav"
      expect part.header("cache-control") == "private, no-store"
    }

    expect anonymous().with_header("range", "bytes=59-").get(link).status() == 416
    whole = anonymous().get(link)
    expect whole.status() == 200 and whole.bytes() == sound
    expect whole.header("cache-control") == "no-cache"
    expect anonymous().with_header("range", "bytes=0-1").get(link).header("etag")
      == whole.header("etag")

    expect team.editor.delete(cups).status() == 204
    expect anonymous().with_header("range", "bytes=0-1").get(link).status() == 404
  })
}

test "each kind of recording can be fetched in parts" {
  with_team(team => {
    team.prepare_cups(1)
    path = "/languages/en/recording?text=Find+the+blue+cup"
    for start_of_file in ["OggS", "fLaC", "ID3", "....ftypM4A"] {
      expect team.translator.call_with_bytes("PUT", path, start_of_file.pad_end(100)).status()
        == 204
      expect team.editor.post(cups, "").status() == 201
      link = anonymous().get(cups).text_at("rounds.0.recording")
      part = anonymous().with_header("range", "bytes=0-2").get(link)
      expect part.status() == 206 and part.body == start_of_file[..3]
      expect part.header("content-type") == anonymous().get(link).header("content-type")
    }
  })
}

// Releases "colors", and returns its round as the game gets it.
fn release_blue_and_green(team: Team) -> GameRound {
  team.release_colors("en")
  json.decode<GamePack>(anonymous().get("/releases/colors/en").body).rounds[0]
}

test "several ranges get the whole recording, and so does a plain range at any other link" {
  with_colors(team => {
    round = release_blue_and_green(team)
    for (client, range, link, file) in [
      (anonymous(), "0-1,4-5", round.recording, voice(blue_cup)),
      (anonymous(), "0-1", round.pictures[round.answer].url, image("blue-cup-50")),
      (team.author, "0-1", "/languages/en/recording?text=Find+the+blue+cup", voice(blue_cup)),
    ] {
      reply = client.with_header("range", "bytes={range}").get(link)
      expect reply.status() == 200 and reply.body == file
    }
  })
}

test "the links that the game already has still work while their release is held back" {
  with_colors(team => {
    round = release_blue_and_green(team)
    team.define("en", "blue", `{"color":"blue"},{"color":"green"}`)
    refusal = anonymous().get("/releases/colors/en")
    expect refusal.status() == 409 and refusal.text_at("error") == "held_back"

    for picture in round.pictures { expect anonymous().get(picture.url).status() == 200 }
    expect anonymous().get(round.recording).status() == 200
    expect anonymous().with_header("range", "bytes=0-1").get(round.recording).status() == 206
  })
}

test "the game gets nothing that isn't released" {
  with_team(team => {
    team.release_cups(1)
    team.add_pictures(["red-hat-50"])
    expect anonymous().get("{cups}/pictures/red-hat-50").status() == 404
    expect anonymous().get("{cups}/recordings/0").status() == 404
    expect anonymous().get("/releases/cups/ja").status() == 404

    recording = anonymous().get(cups).text_at("rounds.0.recording")
    expect team.editor.delete(cups).status() == 204
    for path in [cups, "{cups}/pictures/red-cup-50", recording] {
      expect anonymous().get(path).status() == 404
    }
  })
}

test "a new meaning that makes a released round ambiguous holds the pack back" {
  with_team(team => {
    team.release_cups(2)
    released = anonymous().get(cups).body
    team.define("en", "blue", `{"color":"blue"},{"color":"green"}`)
    expect anonymous().get(cups).text_at("error") == "held_back"
    team.redefine("en", "blue", `{"color":"blue"},{"color":"navy"}`)
    expect anonymous().get(cups).body == released
  })
}

test "a word of a released text that's recorded later holds the pack back, if it spoils a round" {
  with_team(team => {
    team.draft_bigger_red_cup(["blue-cup-80", "red-cup-50", "red-cup-25"])
    expect team.editor.post(cups, "").status() == 201
    team.define("en", "find", `{}`)
    expect anonymous().get(cups).status() == 200

    // It's the released text that counts, whatever the translation says by now.
    team.translate("en", bigger_red_cup, "Find the bigger cup", ["bigger", "cup"])
    team.define("en", "red", `{"color":"red"}`)
    expect anonymous().get(cups).text_at("error") == "held_back"
    report = team.author.get("{cups}/check")
    expect [0, 1].map(at => report.text_at("rounds.0.problems.{at}.word")) == ["find", "red"]
  })
}

test "an everyday word that's marked frees the packs that it held back, and counts where it's listed" {
  with_team(team => {
    (text, path) = ("あかいコップはどこ？", "/releases/cups/ja")
    team.add_pictures(["red-cup-50", "blue-cup-50", "white-tooth-50", "gold-tooth-50"])
    team.draft_round("red", "Find the red cup", ["red-cup-50", "blue-cup-50"])
    team.define("ja", "あかい", `{"color":"red"}`)
    team.define("ja", "コップ", `{"kind":"cup"}`)
    team.translate("ja", "Find the red cup", text, ["あかい", "コップ"])
    team.record("ja", text)
    team.save_pack("cups", ["red"])
    released = team.editor.post(path, "").text_at("release")

    team.define("ja", "は", `{"kind":"tooth"}`)
    expect anonymous().get(path).status() == 409
    team.define_only_when_listed("ja", "は", `{"kind":"tooth"}`)
    expect anonymous().get(path).text_at("release") == released

    team.draft_round("tooth", "Find the tooth", ["white-tooth-50", "red-cup-50"])
    team.translate("ja", "Find the tooth", "はをみつけてね", ["は"])
    expect team.author.get("/rounds/tooth/check").json_at("sound") == "true"
    team.draft_round("tooth", "Find the tooth", ["white-tooth-50", "gold-tooth-50"])
    expect team.author.get("/rounds/tooth/check").text_at("languages.0.problems.0.problem")
      == "also_fits"
  })
}

test "a new tag, a retired picture or a deleted word holds the pack back too" {
  with_team(team => {
    team.release_cups(1)
    _ = match each(0..3) {
      0 => team.editor.put("/pictures/red-cup-50/tags", tags_json("blue-cup-50"))
      1 => team.editor.delete("/pictures/red-cup-50/approval")
      else => team.translator.delete("/languages/en/words/cup")
    }

    expect anonymous().get(cups).text_at("error") == "held_back"
  })
}

test "a retired picture is no longer sent" {
  with_team(team => {
    team.release_cups(1)
    expect team.editor.delete("/pictures/red-cup-50/approval").status() == 200
    expect anonymous().get("{cups}/pictures/red-cup-50").status() == 404
  })
}

test "a comparison is held back if the editor asks for a larger difference than it has" {
  with_team(team => {
    team.add_pictures(["red-cup-60", "red-cup-30"])
    team.draft_round("bigger", "Find the bigger one", ["red-cup-60", "red-cup-30"])
    team.define("en", "bigger", `{"compare":"bigger"}`)
    team.translate("en", "Find the bigger one", "Find the bigger one", ["bigger"])
    team.record("en", "Find the bigger one")
    team.save_pack("cups", ["bigger"])
    expect team.editor.post(cups, "").status() == 201

    expect team.editor.put("/settings", `{"min_difference":30}`).status() == 200
    expect anonymous().get(cups).status() == 200
    expect team.editor.put("/settings", `{"min_difference":31}`).status() == 200
    expect anonymous().get(cups).text_at("error") == "held_back"
  })
}

test "later drafts, translations and recordings, and a refused release, leave a release as it was" {
  with_team(team => {
    team.release_cups(2)
    released = anonymous().get(cups)
    team.draft_round("blue-0", "Find the red cup", ["red-cup-50", "green-cup-50"])
    team.translate("en", "Find the blue cup", "Tap the blue cup", ["blue", "cup"])
    expect team.translator.delete("/languages/en/recording?text=Find+the+blue+cup").status() == 204
    expect team.editor.post(cups, "").status() == 409

    expect anonymous().get(cups).body == released.body
    expect anonymous().get(released.text_at("rounds.0.recording")).body
      == voice("Find the blue cup")
  })
}
