// The routes for voice recordings. Each is filed under the exact text that it speaks, so a reworded
// translation has none until it's recorded again.
import error
import server/attachments
import server/http { Request, Response, SignedIn }
import server/rules
import server/verbs { Verbs }
import ./access
import ./media { Media }
import ./names { Language }
import ./state { database }
import ./writing { Line }

pub fn add_routes(edit router: http.Router<Text>) {
  router.stream("GET /languages/:language/recording", play)
  router.write("DELETE /languages/:language/recording", delete)
  router.with(http.Options { max_body: media.max_bytes }, group => {
    group.write("PUT /languages/:language/recording", upload)
  })
}

data Spoken is http.Query { text: Line }

fn play(
  caller: SignedIn<Text>,
  edit out: http.Stream,
  request: Request,
  language: Language,
  spoken: Spoken,
) {
  sound = database.read(request, state => {
    access.admit(state, caller.id)
    error.found(state.recordings.get((language, spoken.text)))
  })

  attachments.show(request, database.upload_folder(), sound.file, sound.media_type, edit out)
}

fn upload(caller: SignedIn<Text>, language: Language, spoken: Spoken, body: http.Body) {
  // The file is written before the change begins, so keep strangers from getting that far.
  access.admit(database.state(), caller.id)
  media_type = media.sound_type(body.bytes) else fail error.new(
    415,
    "Send a WAV, MP3, Ogg, FLAC or M4A file that isn't empty.",
    code: "bad_type",
  )

  folder = database.upload_folder()
  attachments.create_many(
    rules.caller(caller),
    media.owner,
    folder,
    [body.bytes],
    database,
    (state, tx, files) => {
      access.permit(state, tx, :translate(language))
      if state.translations.count_by(it => it.spoken, (language, spoken.text)) == 0 {
        fail error.conflict("No translation has that text.", code: "unknown_text")
      }

      state.recordings.put((language, spoken.text), Media { file: files[0], media_type })
    },
  )
}

fn delete(
  caller: SignedIn<Text>,
  request: Request,
  language: Language,
  spoken: Spoken,
) -> Response {
  database.write(request, caller, (state, tx) => {
    access.permit(state, tx, :translate(language))
    if not state.recordings.has((language, spoken.text)) { fail error.not_found() }
    state.recordings.remove((language, spoken.text))
    http.empty(204)
  })
}
