import server/scenarios { kill, start }
import ./scenes { Team, approval_json, image, image_hash, tags_json, with_team }

with scenarios

test "a picture and its tags outlast a crash" {
  with_team(team => {
    path = "/pictures/mug?kind=mug&kind=cup&color=red&color=white&size=30"
    expect team.author.call_with_bytes("POST", path, image("mug")).status() == 201
    kill()
    start([])

    expect team.translator.get("/pictures").json_at("items.0")
      == `{"id":"mug","status":"draft","tags":{"kinds":["mug","cup"],"colors":["red","white"],"size":30},`
        + "\"sha256\":\"{image_hash("mug")}\"}"
    shown = team.translator.get("/pictures/mug/image")
    expect shown.body == image("mug") and shown.header("content-type") == "image/gif"
  })
}

test "an upload needs an image, valid tags and a new id" {
  with_team(team => {
    for query in ["size=30", "kind=Cup&size=30", "kind=cup&size=0", "kind=cup&size=101"] {
      expect team.author.call_with_bytes("POST", "/pictures/cup?{query}", image("")).status() == 400
    }

    path = "/pictures/cup?kind=cup&size=30"
    expect team.author.call_with_bytes("POST", path, "<html>not an image</html>").status() == 415
    expect team.author.call_with_bytes("POST", path, image("first")).status() == 201
    expect team.author.call_with_bytes("POST", path, image("second")).status() == 409
  })
}

test "an upload with a misspelled color is refused, though one with no color isn't" {
  with_team(team => {
    path = "/pictures/odd"
    refused = team.author.call_with_bytes("POST", "{path}?kind=cup&colour=blue&size=5", image(""))
    expect refused.status() == 400 and refused.text_at("message").contains("colour")
    expect team.author.get(path).status() == 404

    expect team.author.call_with_bytes("POST", "{path}?kind=cup&size=5", image("")).status() == 201
    expect team.author.get(path).json_at("tags.colors") == "[]"
  })
}

// How one of a query's three names is mistyped.
type Typo = capitals | plural | brackets | letter_missing | replaced(Text)
type TagPlace = Int where 0 <= it < 3

test "an upload is saved with every tag in its query, or refused with the name that isn't one" (
  typo: Typo,
  place: TagPlace,
) {
  var names: List<Text> = ["kind", "color", "size"]
  right = names[place]
  names[place] = match typo {
    :capitals => right.upper_ascii()
    :plural => "{right}s"
    :brackets => "{right}[]"
    :letter_missing => right[1..]
    :replaced(other) => "{right[..1]}-{other.first_bytes(100)}"
  }

  [kind, color, size] = names.map(name => name.percent_encode()) else panic("there are three")
  with_team(team => {
    path = "/pictures/odd?{kind}=cup&{color}=blue&{size}=5"
    refused = team.author.call_with_bytes("POST", path, image(""))
    expect refused.status() == 400 and refused.text_at("message").contains(names[place])
    expect team.author.get("/pictures/odd").status() == 404

    // A name may be escaped.
    path_with_escapes = "/pictures/odd?%6Bind=cup&c%6Flor=blue&size=5&"
    expect team.author.call_with_bytes("POST", path_with_escapes, image("")).json_at("tags")
      == `{"kinds":["cup"],"colors":["blue"],"size":5}`
  })
}

test "an editor approves the tags that they saw, and then an author can't change them" {
  with_team(team => {
    team.draft_picture("red-cup-30")
    (path, red, blue) = ("/pictures/red-cup-30", tags_json("red-cup-30"), tags_json("blue-cup-30"))
    expect team.author.put("{path}/tags", blue).status() == 200

    (approval, hash) = ("{path}/approval", image_hash("red-cup-30"))
    expect team.author.put(approval, approval_json(blue, hash)).status() == 403
    expect team.editor.put(approval, approval_json(red, hash)).text_at("error") == "tags_differ"
    expect team.editor.put(approval, blue).status() == 400
    expect team.editor.put(approval, approval_json(blue, hash)).text_at("status") == "approved"
    expect team.author.put("{path}/tags", red).status() == 403
    expect team.editor.put("{path}/tags", red).text_at("status") == "approved"
  })
}

// Returns what the editor sends to approve the picture that they're looking at now.
fn look_at(team: Team, path: Str) -> Text {
  shown = team.editor.get(path)
  approval_json(shown.json_at("tags"), shown.text_at("sha256"))
}

test "an image that's swapped after the editor looked at it isn't approved" {
  with_team(team => {
    team.draft_picture("red-cup-30")
    path = "/pictures/red-cup-30"
    approval = look_at(team, path)
    expect team.author.delete(path).status() == 204
    again = "{path}?kind=cup&color=red&size=30"
    expect team.author.call_with_bytes("POST", again, image("a spider")).status() == 201

    expect team.editor.put("{path}/approval", approval).text_at("error") == "image_differs"
    expect team.editor.get(path).text_at("status") == "draft"
  })
}

// Two of each, so that an author often ends up where they began.
type Subject = cup | spider
type Shade = red | blue
data Draft { subject: Subject, shade: Shade }
type AuthorStep = retag(Shade) | delete | upload_again(Draft)
type AuthorSteps = List<AuthorStep> where it.size <= 4

fn upload(team: Team, path: Str, draft: Draft) {
  query = "kind=cup&color={draft.shade}&size=30"
  expect team.author.call_with_bytes("POST", "{path}?{query}", image(draft.subject.name)).status()
    == 201
}

test "whatever an author does meanwhile, just what the editor saw is approved" (
  steps: AuthorSteps,
) {
  with_team(team => {
    (path, seen) = ("/pictures/new", Draft { subject: :cup, shade: :red })
    upload(team, path, seen)
    approval = look_at(team, path)

    var current: Draft? = seen
    for step in steps {
      match step {
        :retag(shade) => {
          _ = team.author.put("{path}/tags", tags_json("{shade}-cup-30"))
          current = current.map(draft => Draft { ..draft, shade })
        }
        :delete => {
          _ = team.author.delete(path)
          current = none
        }
        :upload_again(draft) => {
          _ = team.author.delete(path)
          upload(team, path, draft)
          current = draft
        }
      }
    }

    expected = if current == some(seen) { 200 } else if current is none { 404 } else { 409 }
    expect team.editor.put("{path}/approval", approval).status() == expected
  })
}

test "a draft is deleted, and an approved picture is retired" {
  with_team(team => {
    team.draft_picture("red-cup-30")
    expect team.editor.delete("/pictures/red-cup-30/approval").status() == 409
    expect team.author.delete("/pictures/red-cup-30").status() == 204

    team.add_pictures(["red-cup-30"])
    expect team.editor.delete("/pictures/red-cup-30").status() == 409
    expect team.editor.delete("/pictures/red-cup-30/approval").text_at("status") == "retired"
    expect team.editor.delete("/pictures/red-cup-30").status() == 409
  })
}

test "the collection is listed in pages" {
  with_team(team => {
    team.add_pictures(["red-cup-1", "red-cup-2", "red-cup-3"])
    next = team.author.get("/pictures?limit=2").text_at("next")
    last = team.author.get("/pictures?limit=2&from={next}")
    expect last.int_at("items.size") == 1 and last.text_at("items.0.id") == "red-cup-3"
  })
}
