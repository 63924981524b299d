// Runs the largest pack that the limits allow through the built server: 200 rounds of 6 pictures,
// with every tag and meaning in use, and files of the largest size.
//
// This starts in an empty folder, with the program's path in PROGRAM and its address in URL.
import exec
import json { Json }
import settings
import web

data Login is Json { name: Text, password: Text }
data Session is Json { token: Text }
data Tags is Json { kinds: List<Text>, colors: List<Text>, size: Int }
data Approval is Json { kinds: List<Text>, colors: List<Text>, size: Int, sha256: Text }
data Uploaded is Json { sha256: Text }
data Meaning is Json { kind: Text, color: Text, compare: Text }
data Word is Json { meanings: List<Meaning> }
data Picture is Json { id: Text, url: Text }
data Round is Json { recording: Text, pictures: List<Picture>, answer: Size }
data Pack is Json { rounds: List<Round> }
data Faulty is Json { round: Text }
data Report is Json { held_back: Bool, rounds: List<Faulty> }
data Mended is Json { mended: List<Faulty> }

const password = "a long password"
const largest_file = 5 << 20
const text = "w0 w1 w2 w3 w4 w5 w6 w7"

// Starts the server, and waits until it says that it's ready.
fn start() -> exec.Child {
  program = settings.program("PROGRAM") else panic("PROGRAM isn't set")
  options = exec.Start {
    output: :pipe,
    error: :inherit,
    env: [
      exec.Variable { name: "EDITOR_NAME", value: "edna" },
      exec.Variable { name: "EDITOR_PASSWORD", value: password },
    ],
    overrides: exec.any_environment(),
  }

  :started(server) = exec.start(program, options) else panic("the server didn't start")
  if Exec.stream(server, :output)?.next() is none { panic("the server didn't start") }
  server
}

fn put(api: web.Client, path: Url, body: Str) {
  _ = api.request(path, web.Request { method: "PUT", body: :bytes("application/json", body) })
}

fn upload(api: web.Client, method: Str, path: Url, first_bytes: Str) {
  file = first_bytes.pad_end(largest_file)
  _ = api.request(path, web.Request { method, body: :bytes("application/octet-stream", file) })
}

fn tag(number: Int) -> Text { "{number}".pad_start(40, 'x') }

// Every meaning fits every picture, by its last kind and color, so only the comparison decides.
fn largest_word() -> Text {
  meanings = List.filled(100, Meaning { kind: tag(9), color: tag(9), compare: "bigger" })
  json.encode(Word { meanings })
}

fn add_picture(api: web.Client, id: Str, size: Int) {
  tags = List.filled_by(10, i => tag(i))
  upload(api, "POST", "/pictures/{id}?kind=x&size=1", "GIF89a{id}")
  put(api, "/pictures/{id}/tags", json.encode(Tags { kinds: copy tags, colors: copy tags, size }))
  sha256 = api.get_json<Uploaded>("/pictures/{id}").sha256
  approval = Approval { kinds: copy tags, colors: copy tags, size, sha256 }
  put(api, "/pictures/{id}/approval", json.encode(approval))
}

fn draft_pack(api: web.Client) {
  ids = List.filled_by(6, i => "p{i}")
  for i, id in ids { add_picture(api, id, size: 100 - 19 * i) }

  words = List.filled_by(8, i => "w{i}")
  word_body = largest_word()
  for word in words { put(api, "/languages/en/words/{word}", word_body) }

  rounds = List.filled_by(200, i => "r{i}")
  round = json.object().put("request", text).put("answer", ids[0]).put("others", ids[1..]).finish()
  for id in rounds { put(api, "/rounds/{id}", round) }

  put(api, "/settings", `{"min_difference":19}`)
  put(
    api,
    "/languages/en/translations",
    json.object().put("request", text).put("text", text).put("words", words).finish(),
  )
  upload(api, "PUT", "/languages/en/recording?text={text}", "OggS")
  put(api, "/packs/big", json.object().put("title", "Big").put("rounds", rounds).finish())
}

// The text is as long as can be, in a script where a word may start anywhere.
fn longest_text(start_of_text: Str) -> Text {
  start_of_text + "あ".repeat(300 - start_of_text.size)
}

fn translate(api: web.Client, spoken: Str, listed: [Text]) {
  body = json.object().put("request", text).put("text", spoken).put("words", listed).finish()
  put(api, "/languages/en/translations", body)
}

// A WAV whose samples come after nearly as many empty chunks as fit in a file.
fn longest_wav_header() -> Text { "RIFF....WAVE" + "JUNK\0\0\0\0".repeat(655_000) + "data" }

// It lists the words from w0 on, `listed_count` in all.
fn release_longest_text(api: web.Client, start_of_text: Str, listed_count: Size) {
  longest = longest_text(start_of_text)
  translate(api, longest, List.filled_by(listed_count, i => "w{i}"))
  upload(api, "PUT", "/languages/en/recording?text={longest}", longest_wav_header())
  _ = api.request("/releases/big/en", web.Request { method: "POST" })
}

// Each round has the answer and the first wrong pictures, and the answers are balanced.
fn ask_for_fewer_pictures(game: web.Client) {
  for width in 2..=5 {
    rounds = game.get_json<Pack>("/releases/big/en?pictures={width}").rounds
    ids = List.filled_by(width, i => "p{i}")
    right = rounds.count(round => {
      round.pictures[round.answer].id == "p0" and round.pictures.map(it => it.id).sorted() == ids
    })

    if rounds.size != 200 or right != 200 { panic("the fewer pictures are wrong") }
    for at in 0..width {
      count = rounds.count(round => round.answer == at)
      if count < 200 / width or count > Int(200).ceil_div(width) {
        panic("the answers aren't balanced among fewer pictures")
      }
    }
  }
}

fn main() {
  url = settings.url("URL") else panic("URL isn't set")
  game = web.Client { site: web.site(url) }
  var server = start()
  token = game.post_json<Session>("/login", json.encode(Login { name: "edna", password })).token
  editor = web.Client { site: web.site(url), auth: web.bearer_from_secret(token, url) }
  draft_pack(editor)
  _ = editor.request("/releases/big/en", web.Request { method: "POST" })

  // The release is really on the disk.
  _ = exec.stop(server, :kill, 0s)
  server = start()
  rounds = game.get_json<Pack>("/releases/big/en").rounds
  if rounds.size != 200 or rounds.any(round => round.pictures[round.answer].id != "p0") {
    panic("the release's answers are wrong")
  }

  counts = List.filled_by(6, at => rounds.count(round => round.answer == at))
  if counts.sorted() != [33, 33, 33, 33, 34, 34] { panic("the answers aren't balanced") }

  sha256 = rounds[0].recording.cut_last('/').1 else panic("a recording's link ends with its hash")
  sizes = [
    game.get("/releases/big/en/pictures/p0").body.size,
    game.get("/releases/big/en/recordings/{sha256}").body.size,
  ]
  if sizes != [largest_file, largest_file] { panic("a file is cut short") }

  // Now every picture fits, which makes the longest report.
  put(editor, "/settings", `{"min_difference":99}`)
  report = editor.get_json<Report>("/releases/big/en/check")
  if not report.held_back or report.rounds.size != 200 { panic("the release isn't held back") }

  put(editor, "/settings", `{"min_difference":19}`)
  release_longest_text(editor, text, listed_count: 7)
  if game.get_json<Pack>("/releases/big/en").rounds.size != 200 {
    panic("the longest text isn't served")
  }

  // Each of four listed words is a piece of all four unlisted ones, which gives the most ways to
  // hear the text.
  with_piece = "w0w1w2w3a w0w1w2w3b w0w1w2w3c w0w1w2w3d"
  release_longest_text(editor, with_piece, listed_count: 4)
  for whole in with_piece.words() { put(editor, "/languages/en/words/{whole}", largest_word()) }
  _ = editor.request("/releases/big/en", web.Request { method: "POST" })
  if game.get_json<Pack>("/releases/big/en").rounds.size != 200 {
    panic("the text with the most hearings isn't served")
  }

  ask_for_fewer_pictures(game)

  // A list with a word that isn't recorded reaches every round, and is really on the disk.
  translate(editor, longest_text(with_piece), ["あ"])
  _ = exec.stop(server, :kill, 0s)
  server = start()
  if editor.get_json<Report>("/releases/big/en/check").rounds.size != 200 {
    panic("a saved list didn't reach the release")
  }

  // Retiring a picture spoils every round. One mend gives each a variant, which is really on the
  // disk.
  translate(editor, text, List.filled_by(8, i => "w{i}"))
  add_picture(editor, "spare", size: 5)
  _ = editor.request("/pictures/p5/approval", web.Request { method: "DELETE" })
  if editor.post_json<Mended>("/packs/big/mend/en", "\{}").mended.size != 200 {
    panic("the pack isn't mended")
  }

  _ = exec.stop(server, :kill, 0s)
  server = start()
  _ = editor.request("/releases/big/en", web.Request { method: "POST" })
  mended = game.get_json<Pack>("/releases/big/en").rounds
  if mended.count(round => round.pictures.any(picture => picture.id == "spare")) != 200 {
    panic("the variants aren't released")
  }

  if exec.stop(server, :term, 10s) is not :exited(0) { panic("the server didn't stop cleanly") }
}
