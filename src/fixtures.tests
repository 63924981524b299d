// Pictures, meanings and prompts for tests. scenes.tests has the helpers that need a server.
import server/attachments
import ./meanings { HeardWord, Meaning, Meanings, Prompt, Tags }
import ./media { Media }
import ./names { Id }
import ./state { Picture, State }

// An id such as "red-cup-30" gives a picture's color, kind and size.
pub fn tags_in(id: Str) -> Tags {
  [color, kind, size] = id.split('-').list() else panic("an id has three parts")
  Tags { kinds: [kind], colors: [color], size: size.to_int() else panic("an id ends with a size") }
}

pub fn fake_media(contents: Str) -> Media {
  Media { file: attachments.fake_file(contents), media_type: "" }
}

// Each picture is approved, and has a file of its own.
pub fn state_with_pictures(ids: [Id], tags: [Tags]) -> State {
  var state = State {}
  for at, id in ids {
    state.pictures.put(id, Picture { tags: tags[at], image: fake_media(id), status: :approved })
  }

  state
}

// For pictures that may have the same tags.
pub fn numbered_ids(count: Size) -> List<Id> { List.filled_by(count, at => Id("p{at}")) }

pub const cup = Meaning { kind: "cup" }
pub const mug = Meaning { kind: "mug" }
pub const blue = Meaning { color: "blue" }
pub const green = Meaning { color: "green" }
pub const purple = Meaning { color: "purple" }
pub const little = Meaning { max_size: 40 }
pub const bigger = Meaning { compare: :bigger }
pub const smaller = Meaning { compare: :smaller }

// A request whose words have these meanings.
pub fn ask(words: [Meanings]) -> Prompt {
  Prompt { words: words.map(meanings => HeardWord { spelling: "", meanings }), min_difference: 20 }
}
