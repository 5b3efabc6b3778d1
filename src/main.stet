// A service that merges a family's private photo choices into one wedding album. NOTES.md lists
// the rules that must always hold, and README.md says what checks each.

import cores
import settings
import system
import server/auth
import server/config
import server/http
import server/members
import server/private_rows
import server/saved_state
import ./access
import ./accounts
import ./album
import ./chapters
import ./closing
import ./covers
import ./marks
import ./people
import ./photos
import ./privacy
import ./state { database }
import ./studio
import ./weddings

// A `Private` row is only ever opened by these functions.
claim never uses private_rows.read_as except [
  access.viewer_for,
  access.writer_for,
  access.Viewer.own_ballot,
  access.Viewer.inputs,
  state.State.remove_voter,
  state.State.rules,
]

// Picking can take seconds, so it's never done in a change, which every other writer waits for. A
// change can't call `propose`, since that uses ports.
claim never uses album.make except [closing.propose]

fn add_routes(edit router: http.Router<Text>) {
  accounts.add_routes(edit router)
  weddings.add_routes(edit router)
  photos.add_routes(edit router)
  chapters.add_routes(edit router)
  covers.add_routes(edit router)
  people.add_routes(edit router)
  marks.add_routes(edit router)
  closing.add_routes(edit router)
  router.health("/healthz", () => true)
}

fn sign_in(request: http.SignInRequest) -> auth.SignIn<Text> {
  members.identify_caller(request, database.members())
}

// HOSTS lists the names that the server answers to, and DATA is the folder for its data. If
// STUDIO_KEY is set, creating a wedding needs it.
fn main() {
  system.private_file_modes()  // so that this machine's other users can't read what it saves
  host = settings.host("HOST") else "127.0.0.1"
  port = settings.port("PORT") else 8080
  our_studio = studio.from_settings()

  http_config = http.Config { max_body: 65_536, logged_params: ["wedding_id"] }

  // Check the settings first, since opening the data may upgrade it, and that can't be undone.
  http_config.validate(host)
  with settings.Given = settings.give(our_studio), saved_state.Store = database.open() {
    cores.each(config.core_count(port), _ => {
      http.serve(
        host,
        port,
        http_config,
        sign_in,
        http.coded_errors,
        add_routes,
        store: database.upkeep(),
      )
    })
  }
}
