// Helpers for the tests that run the real server on a simulated network, disk and clock.
import codec
import json
import sha256
import server/scenarios { TestClient, anonymous, as_user }
import ./explanations { Problem }
import ./fixtures { tags_in }
import ./main
import ./meanings { Tags }

// Runs a scene on a new server, whose first editor is Edna.
pub fn with_server(scene: fn()) {
  scenarios.run(main.main, settings: ["EDITOR_NAME=edna", "EDITOR_PASSWORD=edna password"], scene)
}

pub fn sign_up(name: Str) -> TestClient {
  as_user(name).with_login(anonymous().post("/join", "name={name}&password={name}+password", :form))
}

pub fn log_in(name: Str) -> TestClient {
  as_user(name)
    .with_login(anonymous().post("/login", "name={name}&password={name}+password", :form))
}

// Abe is an author, and Tia translates English, German, Spanish and Japanese.
pub data Team { editor: TestClient, author: TestClient, translator: TestClient }

pub fn hire(editor: TestClient, name: Str, role: Str) -> TestClient {
  person = sign_up(name)
  expect editor.put("/team/{name}", role).status() == 204
  person
}

pub fn with_team(scene: fn(Team)) {
  with_server(() => {
    editor = log_in("edna")
    author = hire(editor, "abe", `{"role":"author"}`)
    translator = hire(editor, "tia", `{"role":"translator","languages":["de","en","es","ja"]}`)
    scene(Team { editor, author, translator })
  })
}

// The start of a GIF, made different for each picture.
pub fn image(id: Str) -> Text { "GIF89a, a picture of {id}" }

pub fn tags_json(id: Str) -> Text { json.encode(tags_in(id)) }

pub fn image_hash(id: Str) -> Text { codec.hex(sha256.sha256(image(id))) }

pub fn approval_json(tags: Str, hash: Str) -> Text {
  "{tags.trim_suffix("}")},\"sha256\":\"{hash}\"}"
}

pub fn Team.draft_picture(self, id: Str) { @upload(id, tags_in(id), image(id)) }

fn Team.upload(self, id: Str, tags: Tags, file: Str) {
  query = tags.kinds.map(kind => "kind={kind}") + tags.colors.map(color => "color={color}")
  path = "/pictures/{id}?{query.join("&")}&size={tags.size}"
  expect @author.call_with_bytes("POST", path, file).status() == 201
}

pub fn Team.add_pictures(self, ids: [Str]) {
  for id in ids { @add_picture(id) }
}

// It's tagged as it's named and has its own file, unless it's given tags or another picture's file.
pub fn Team.add_picture(self, id: Str, tags: Tags? = none, image_of: Str? = none) {
  (tagged, shown) = (tags else tags_in(id), image_of else id)
  @upload(id, tagged, image(shown))
  approval = approval_json(json.encode(tagged), image_hash(shown))
  expect @editor.put("/pictures/{id}/approval", approval).status() == 200
}

pub fn Team.define(self, language: Str, word: Str, meanings: Str) {
  path = "/languages/{language}/words/{word.percent_encode()}"
  expect @translator.put(path, "\{\"meanings\":[{meanings}]}").status() == 200
}

pub fn Team.redefine(self, language: Str, word: Str, meanings: Str) {
  path = "/languages/{language}/words/{word.percent_encode()}"
  expect @translator.put(path, "\{\"meanings\":[{meanings}],\"replace\":true}").status() == 200
}

pub fn Team.define_only_when_listed(self, language: Str, word: Str, meanings: Str) {
  path = "/languages/{language}/words/{word.percent_encode()}"
  body = "\{\"meanings\":[{meanings}],\"only_when_listed\":true}"
  expect @translator.put(path, body).json_at("only_when_listed") == "true"
}

// The first picture is the answer.
pub fn Team.draft_round(self, id: Str, request: Str, pictures: [Text]) {
  body =
    json.object().put("request", request).put("answer", pictures[0]).put("others", pictures[1..])
  expect @author.put("/rounds/{id}", body.finish()).status() == 200
}

pub fn Team.translate(self, language: Str, request: Str, text: Str, words: [Text]) {
  body = json.object().put("request", request).put("text", text).put("words", words)
  expect @translator.put("/languages/{language}/translations", body.finish()).status() == 200
}

// Approves a blue, a red and a green cup, and records the words for "blue" and "cup". In Japanese,
// あおい can mean green too.
fn Team.add_cups(self) {
  @add_pictures(["blue-cup-50", "red-cup-50", "green-cup-50"])
  @define("en", "blue", `{"color":"blue"}`)
  @define("en", "cup", `{"kind":"cup"}`)
  @define("ja", "あおい", `{"color":"blue"},{"color":"green"}`)
  @define("ja", "コップ", `{"kind":"cup"}`)
}

// Runs a scene with those cups and words, and no round.
pub fn with_cups(scene: fn(Team)) {
  with_team(team => {
    team.add_cups()
    scene(team)
  })
}

pub const blue_cup = "Find the blue cup"
pub const blue_cup_in_japanese = "あおいコップはどれ?"

// Adds the cups, and drafts and translates "blue", which asks for the blue one. Beside a green cup,
// it's sound in English but not in Japanese.
pub fn Team.draft_blue_cup(self, others: [Text] = ["red-cup-50", "green-cup-50"]) {
  @add_cups()
  @draft_round("blue", blue_cup, ["blue-cup-50"] + others)
  @translate("en", blue_cup, blue_cup, ["blue", "cup"])
  @translate("ja", blue_cup, blue_cup_in_japanese, ["あおい", "コップ"])
}

pub const bigger_red_cup = "Find the bigger red cup"

// Drafts and records "bigger", and the pack "cups" of that round. Its translation doesn't list
// "red", which has no meanings yet.
pub fn Team.draft_bigger_red_cup(self, pictures: [Text]) {
  @add_pictures(pictures.map(id => id[..]))
  @draft_round("bigger", bigger_red_cup, pictures)
  @define("en", "bigger", `{"compare":"bigger"}`)
  @define("en", "cup", `{"kind":"cup"}`)
  @translate("en", bigger_red_cup, bigger_red_cup, ["bigger", "cup"])
  @record("en", bigger_red_cup)
  @save_pack("cups", ["bigger"])
}

// The start of an Ogg file, made different for each text.
pub fn voice(text: Str) -> Text { "OggS, a voice saying {text}".pad_end(100) }

pub fn wav(chunks: [List<u8>]) -> List<u8> {
  chunk("RIFF", concat(["WAVE", chunks.flat_map(it => it)]))
}

pub fn chunk(name: Str, contents: [u8]) -> List<u8> {
  padding = List.filled(contents.size % 2, u8(0))
  concat([name, u32(contents.size).le_bytes(), contents, padding])
}

// Describes one channel of plain samples, at 8,000 a second.
pub fn format_chunk(bytes_per_sample: u16) -> List<u8> {
  var fields = List<u8>()
  fields.put_le16(1)
  fields.put_le16(1)
  fields.put_le32(8_000)
  fields.put_le32(8_000 * u32(bytes_per_sample))
  fields.put_le16(bytes_per_sample)
  fields.put_le16(8 * bytes_per_sample)
  chunk("fmt ", fields)
}

pub fn Team.record(self, language: Str, text: Str) {
  path = "/languages/{language}/recording?text={text.percent_encode()}"
  expect @translator.call_with_bytes("PUT", path, voice(text)).status() == 204
}

pub fn Team.save_pack(self, id: Str, rounds: [Text]) {
  body = json.object().put("title", "Cups").put("rounds", rounds)
  expect @editor.put("/packs/{id}", body.finish()).status() == 200
}

// Makes "cups", a pack of `count` rounds that's ready in English.
pub fn Team.prepare_cups(self, count: Size) {
  @draft_blue_cup()
  @record("en", blue_cup)
  ids = List.filled_by(count, i => "blue-{i}")
  for id in ids {
    @draft_round(id, blue_cup, ["blue-cup-50", "red-cup-50", "green-cup-50"])
  }

  @save_pack("cups", ids)
}

pub fn Team.release_cups(self, count: Size) {
  @prepare_cups(count)
  expect @editor.post("/releases/cups/en", "").status() == 201
}

// Runs a scene with "colors", a pack of the round "blue" that's recorded in both languages. The
// collection has a red ball too.
pub fn with_colors(others: [Text] = ["green-cup-50"], scene: fn(Team)) {
  with_team(team => {
    team.draft_blue_cup(others)
    team.add_pictures(["red-ball-50"])
    team.record("en", blue_cup)
    team.record("ja", blue_cup_in_japanese)
    team.save_pack("colors", ["blue"])
    scene(team)
  })
}

// Variants of "blue".
pub const blue_and_red = `{"answer":"blue-cup-50","others":["red-cup-50"]}`
pub const skip = `{"skip":true}`

// What the game gets of "colors": for each round, its answer and then its wrong pictures.
pub fn played_in(language: Str, query: Str = "") -> List<Text> {
  pack = json.parse(anonymous().get("/releases/colors/{language}{query}").body)
  var rounds = List<Text>()
  for round in pack.at("rounds").items() {
    var ids: List<Text> = round.at("pictures").items().map(picture => picture.at("id").text())
    answer = ids.remove(round.at("answer").int())
    rounds.push("{answer} {ids.join(" ")}")
  }

  rounds
}

pub fn Team.release_colors(self, language: Str) {
  expect @editor.post("/releases/colors/{language}", "").status() == 201
}

pub fn Team.vary(self, round: Str, language: Str, variant: Str) {
  expect @translator.put("/rounds/{round}/variants/{language}", variant).status() == 200
}

// Makes "one", a recorded pack of just the round "one". The first picture is its answer.
pub fn Team.prepare_one(self, language: Str, text: Str, words: [Text], pictures: [Text]) {
  @draft_round("one", text, pictures)
  @translate(language, text, text, words)
  @record(language, text)
  @save_pack("one", ["one"])
}

pub fn Team.release_one(self, language: Str) -> Int {
  @editor.post("/releases/one/{language}", "").status()
}

// The problems that a round's check reports in one language, as they're sent.
pub fn Team.problems_json(self, round: Str, language: Str) -> Text {
  @author.get("/rounds/{round}/check?language={language}").json_at("languages.0.problems")
}

// Each problem's name, with any word or picture that it names.
pub fn Team.problems(self, round: Str, language: Str) -> List<Text> {
  json.decode<List<Problem>>(@problems_json(round, language))
    .map(it => "{it.problem.name} {it.word else it.picture else ""}".trim())
}
