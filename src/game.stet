// The routes that the game reads. It doesn't sign in, so these show nothing that isn't released.
import error
import json { Json }
import server/attachments
import server/backend_uploads { SavedFile }
import server/http { Anyone, Request }
import server/verbs { Verbs }
import ./media { Media }
import ./names { Id, Language }
import ./narrowing { PictureCount }
import ./positions { are_balanced }
import ./release { Release, ReleasedRound }
import ./review
import ./soundness
import ./state { database, State }

pub fn add_routes(edit router: http.Router<Text>) {
  router.read("GET /releases/:pack/:language", show)
  router.stream("GET /releases/:pack/:language/pictures/:id", show_picture)
  router.stream("GET /releases/:pack/:language/recordings/:sha256", play_recording)
}

data GamePicture is Json { id: Id, url: Text }

// `answer` is a position among `pictures`, counted from 0.
data GameRound is Json {
  id: Id,
  text: Text,
  recording: Text,
  pictures: List<GamePicture>,
  answer: Size,
}

data GamePack is Json { release: Text, released_at: Moment, title: Text, rounds: List<GameRound> }

data PicturesQuery { pictures: PictureCount? }
PicturesQuery is http.Query { null_is_none = false }

fn show(
  _: Anyone,
  request: Request,
  pack: Id,
  language: Language,
  query: PicturesQuery,
) -> GamePack {
  database.read(request, state => playable(state, pack, language, query.pictures))
}

// A release is judged again on each request, since meanings, tags, approvals and the minimum
// difference can all change after it. It's held back whole, because dropping a round would
// unbalance it.
fn playable(state: State, pack: Id, language: Language, pictures: PictureCount?) -> GamePack {
  claim succeeds
    == (state.releases.row((pack, language)) is some(saved)
      and soundness.is_sound_release(state, language, saved)
      and if pictures is some(width) and width < saved.width {
        narrowing.can_narrow(state, language, saved, width)
      })

  claim if succeeds and state.releases.row((pack, language)) is some(saved) {
    if pictures is some(width) and width < saved.width {
      any fewer: Release {
        narrowing.is_narrowed(fewer, saved, width)
          and soundness.is_sound_release(state, language, fewer)
          and is_pack_of(result, fewer, pack, language)
      }
    } else {
      is_pack_of(result, saved, pack, language)
    }
  }

  // However many pictures are asked for, a round has its released answer and no new picture.
  claim if succeeds and state.releases.row((pack, language)) is some(saved) {
    every at, round in result.rounds {
      round.pictures[round.answer].id == saved.rounds[at].pictures[saved.rounds[at].answer]
        and every picture in round.pictures { saved.rounds[at].pictures.has(picture.id) }
    }
  }

  // No wrong picture has the same file as its answer.
  claim if succeeds {
    every round in result.rounds {
      every at, picture in round.pictures {
        at == round.answer
          or state.image_hash(picture.id) != state.image_hash(round.pictures[round.answer].id)
      }
    }
  }

  release = error.found(state.releases.get((pack, language)))
  if review.is_held_back(state, language, release) {
    fail error.conflict("This pack is being corrected.", code: "held_back")
  }

  if pictures is some(width) and width < release.width {
    fewer = narrowing.narrowed(state, language, release, width)
      else fail error.conflict("A round needs more pictures.", code: "needs_more_pictures")
    return pack_for_game(fewer, pack, language)
  }

  pack_for_game(release, pack, language)
}

spec fn is_pack_of(shown: GamePack, release: Release, pack: Id, language: Language) -> Bool {
  shown.release == release.id
    and shown.released_at == release.released_at
    and shown.title == release.title
    and shown.rounds.size == release.rounds.size
    and (every at, round in shown.rounds { is_copy(round, release.rounds[at], pack, language) })
    and are_balanced(shown.rounds.map(round => round.answer), release.width)
}

fn pack_for_game(release: Release, pack: Id, language: Language) -> GamePack {
  claim is_pack_of(result, release, pack, language)

  rounds = release.rounds.map(round => for_game(round, pack, language))
  GamePack { release: release.id, released_at: release.released_at, title: release.title, rounds }
}

// Each link is to this release, and names the picture that it's beside or the round's own
// recording.
spec fn is_copy(shown: GameRound, round: ReleasedRound, pack: Id, language: Language) -> Bool {
  shown.id == round.id
    and shown.text == round.text
    and shown.answer == round.answer
    and shown.pictures.map(picture => picture.id) == round.pictures
    and (every picture in shown.pictures {
      picture.url == "/releases/{pack}/{language}/pictures/{picture.id}"
    })
    and shown.recording == "/releases/{pack}/{language}/recordings/{round.recording.file.sha256}"
}

fn for_game(round: ReleasedRound, pack: Id, language: Language) -> GameRound {
  claim is_copy(result, round, pack, language)

  base = "/releases/{pack}/{language}"
  GameRound {
    id: round.id,
    text: round.text,
    recording: "{base}/recordings/{round.recording.file.sha256}",
    pictures: round.pictures.map(id => GamePicture { id, url: "{base}/pictures/{id}" }),
    answer: round.answer,
  }
}

fn show_picture(
  _: Anyone,
  edit out: http.Stream,
  request: Request,
  pack: Id,
  language: Language,
  id: Id,
) {
  image = database.read(request, state => released_image(state, pack, language, id))
  attachments.show(request, database.upload_folder(), image.file, image.media_type, edit out)
}

// A picture's link leads to that picture's own image, just while it's released and approved.
fn released_image(state: State, pack: Id, language: Language, id: Id) -> Media {
  claim succeeds
    == (state.pictures.row(id)?.status == :approved
      and state.releases.row((pack, language)) is some(saved)
      and any round in saved.rounds { round.pictures.has(id) })
  claim if succeeds { state.pictures.row(id)?.image == some(result) }

  release = error.found(state.releases.get((pack, language)))
  picture = error.found(state.pictures.get(id))
  is_released = release.rounds.any(round => round.pictures.has(id))
  if not is_released or picture.status != :approved { fail error.not_found() }
  picture.image
}

fn play_recording(
  _: Anyone,
  edit out: http.Stream,
  request: Request,
  pack: Id,
  language: Language,
  sha256: Str,
) {
  sound = database.read(request, state => released_recording(state, pack, language, sha256))
  folder = database.upload_folder()
  if request.header("range") is none or request.header("if-range") is not none {
    return attachments.show(request, folder, sound.file, sound.media_type, edit out)
  }

  // `show` ignores a plain range, in case the file has been replaced, but this link is named by its
  // bytes. This call serves one, though as a download that no cache keeps.
  saved = SavedFile { file: sound.file, name: sha256, media_type: sound.media_type }
  backend_uploads.send_unchecked(request, folder, saved, edit out)
}

// A recording's link leads to one of the release's own files that has that hash, and so those
// bytes.
fn released_recording(state: State, pack: Id, language: Language, sha256: Str) -> Media {
  claim succeeds
    == (state.releases.row((pack, language)) is some(saved)
      and any round in saved.rounds { round.recording.file.sha256 == sha256 })
  claim if succeeds {
    result.file.sha256 == sha256
      and state.releases.row((pack, language)) is some(saved)
      and any round in saved.rounds { round.recording == result }
  }

  release = error.found(state.releases.get((pack, language)))
  round =
    release.rounds.first_where(it => it.recording.file.sha256 == sha256) else fail error.not_found()
  round.recording
}
