// The routes for the collection of pictures.
import error
import json { Json }
import url
import server/attachments
import server/http { Request, Response, SignedIn }
import server/rules
import server/verbs { Verbs }
import ./access
import ./meanings { Colors, Kinds, PictureSize, Tags }
import ./media { Media }
import ./names { Id }
import ./paging { Page, PageQuery }
import ./state { database, Picture, PictureStatus, State }

pub fn add_routes(edit router: http.Router<Text>) {
  router.read("GET /pictures", list)
  router.read("GET /pictures/:id", show)
  router.stream("GET /pictures/:id/image", show_image)
  router.write("DELETE /pictures/:id", delete)
  router.write("PUT /pictures/:id/tags", retag)
  router.write("PUT /pictures/:id/approval", approve)
  router.write("DELETE /pictures/:id/approval", retire)
  router.with(http.Options { max_body: media.max_bytes, stream_body: true }, group => {
    group.write_stream("POST /pictures/:id", add)
  })
}

data PictureView is Json { id: Text, status: PictureStatus, tags: Tags, sha256: Text }

fn view(id: Str, picture: Picture) -> PictureView {
  PictureView { id, status: picture.status, tags: picture.tags, sha256: picture.image.file.sha256 }
}

fn list(caller: SignedIn<Text>, request: Request, query: PageQuery) -> Page<PictureView> {
  database.read(request, state => {
    access.admit(state, caller.id)
    Page.of(state.pictures.all().page(query.from, query.limit, (id, picture) => view(id, picture)))
  })
}

fn show(caller: SignedIn<Text>, id: Id) -> PictureView { view(id, find(caller, id)) }

fn show_image(caller: SignedIn<Text>, edit out: http.Stream, request: Request, id: Id) {
  image = find(caller, id).image
  attachments.show(request, database.upload_folder(), image.file, image.media_type, edit out)
}

fn find(caller: SignedIn<Text>, id: Id) -> Picture {
  state = database.state()
  access.admit(state, caller.id)
  error.found(state.pictures.get(id))
}

// The body is the image, so its first tags come in the query.
data FirstTags is http.Query { kind: Kinds, color: Colors = [], size: PictureSize }

data UnknownNames is Json { error: Text, message: Text }

// A query's other names would be ignored, so "colour" would leave a picture with no color.
fn refusal_of_unknown_names(request: Request) -> Response? {
  query = try request.target().cut('?').1
  unknown = url.parse_query(query).filter(it => it.name is not "kind" | "color" | "size")
  if unknown.is_empty() { return none }

  quoted = unknown.map(it => "'{it.name}'").join(", ")
  message = "The query may only have kind, color and size, and not {quoted}."
  http.json(400, json.encode(UnknownNames { error: "bad_request", message }))
}

fn add(
  caller: SignedIn<Text>,
  edit out: http.Stream,
  request: Request,
  id: Id,
  query: http.Later<FirstTags>,
) {
  if refusal_of_unknown_names(request) is some(refusal) { return out.send(refusal) }
  first = query.read()
  attachments.receive_only(
    [:png, :jpeg, :gif, :webp],
    request,
    rules.caller(caller),
    database.upload_folder(),
    media.max_bytes,
    edit out,
    database,
    (state, tx) => {
      access.permit(state, tx, :draft)
      media.owner
    },
    (state, tx, file, file_type) => {
      access.permit(state, tx, :draft)  // The proof of the rules doesn't see the test above.
      if state.pictures.has(id) { fail error.conflict("A picture has that id.", code: "taken") }
      picture = Picture {
        tags: Tags { kinds: first.kind, colors: first.color, size: first.size },
        image: Media { file, media_type: file_type.media_type },
        status: :draft,
      }

      state.pictures.insert(id, picture)
      http.json_of(201, view(id, picture))
    },
  )
}

fn delete(caller: SignedIn<Text>, request: Request, id: Id) -> Response {
  database.write(request, caller, (state, tx) => {
    access.permit(state, tx, :draft)
    if error.found(state.pictures.get(id)).status != :draft {
      fail error.conflict(
        "A picture that has been approved can only be retired.",
        code: "not_draft",
      )
    }

    state.pictures.remove(id)
    http.empty(204)
  })
}

// An approval covers the tags too, so after one only an editor can change them.
fn retag(caller: SignedIn<Text>, request: Request, id: Id, tags: Tags) -> Response {
  database.write(request, caller, (state, tx) => {
    access.permit(state, tx, :draft)
    picture = error.found(state.pictures.get(id))
    if picture.status == :approved { access.permit(state, tx, :decide) }
    save(edit state, id, Picture { ..picture, tags })
  })
}

// What the editor looked at. Since then, an author may have changed the tags, or deleted the draft
// and uploaded another image under its id.
data Checked is Json { kinds: Kinds, colors: Colors = [], size: PictureSize, sha256: Text }

fn approve(caller: SignedIn<Text>, request: Request, id: Id, checked: Checked) -> Response {
  database.write(request, caller, (state, tx) => {
    access.permit(state, tx, :decide)
    picture = error.found(state.pictures.get(id))
    if picture.image.file.sha256 != checked.sha256 {
      fail error.conflict("That isn't the picture's image.", code: "image_differs")
    }

    if picture.tags != Tags { kinds: checked.kinds, colors: checked.colors, size: checked.size } {
      fail error.conflict("Those aren't the picture's tags.", code: "tags_differ")
    }

    save(edit state, id, Picture { ..picture, status: :approved })
  })
}

fn retire(caller: SignedIn<Text>, request: Request, id: Id) -> Response {
  database.write(request, caller, (state, tx) => {
    access.permit(state, tx, :decide)
    picture = error.found(state.pictures.get(id))
    if picture.status == :draft {
      fail error.conflict("It isn't approved.", code: "not_approved")
    }

    save(edit state, id, Picture { ..picture, status: :retired })
  })
}

fn save(edit state: State, id: Id, picture: Picture) -> Response {
  state.pictures.put(id, picture)
  http.json_of(200, view(id, picture))
}
