// An HTTP service that releases picture rounds with one answer. NOTES.md lists the rules that must
// always hold, and README.md says how each is checked.

import cores
import settings
import system
import server/auth
import server/config
import server/http
import server/members
import server/saved_state
import ./accounts
import ./difference
import ./game
import ./media
import ./mending
import ./packs
import ./pictures
import ./recordings
import ./release_status
import ./releasing
import ./replacements
import ./rounds
import ./state { database }
import ./team
import ./translations
import ./upgrades
import ./variants
import ./words

fn add_routes(edit router: http.Router<Text>) {
  accounts.add_routes(edit router)
  team.add_routes(edit router)
  pictures.add_routes(edit router)
  words.add_routes(edit router)
  rounds.add_routes(edit router)
  variants.add_routes(edit router)
  translations.add_routes(edit router)
  difference.add_routes(edit router)
  replacements.add_routes(edit router)
  recordings.add_routes(edit router)
  packs.add_routes(edit router)
  mending.add_routes(edit router)
  releasing.add_routes(edit router)
  game.add_routes(edit router)
  release_status.add_routes(edit router)
  router.health("/healthz", () => true)
}

fn sign_in(request: http.SignInRequest) -> auth.SignIn<Text> {
  members.identify_caller(request, database.members())
}

pub fn main() {
  system.private_file_modes()  // so that this machine's other users can't read what it saves
  host = settings.host("HOST") else "127.0.0.1"
  port = settings.port("PORT") else 8080
  http_config = http.Config { max_body: 65_536 }

  // Check the settings first, since opening the data may upgrade it, and that can't be undone.
  http_config.validate(host)
  with saved_state.Store = database.open(saved_state.Options { files: media.quota }) {
    team.add_first_editor()
    upgrades.catch_up()
    cores.each(config.core_count(port), _ => {
      http.serve(
        host,
        port,
        http_config,
        sign_in,
        http.coded_errors,
        add_routes,
        store: database.upkeep(),
      )
    })
  }
}
