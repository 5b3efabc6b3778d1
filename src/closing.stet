// The routes that close a wedding and show its album.
import server/http { Request, SignedIn }
import server/private_rows { Private }
import server/verbs { Verbs }
import ./access { Proposal }
import ./spreads { AlbumResponse }
import ./state { database, State }

pub fn add_routes(edit router: http.Router<Text>) {
  router.read("GET /weddings/:wedding_id/album", show)
  router.with(
    http.Options { cpu: 10s },
    group => group.write("POST /weddings/:wedding_id/close", close),
  )
}

fn show(caller: SignedIn<Text>, request: Request, wedding_id: Str) -> AlbumResponse {
  database.read(request, state => show_reply(state, caller, wedding_id))
}

pub fn show_reply(state: State, caller: SignedIn<Text>, wedding_id: Str) -> AlbumResponse {
  access.viewer_for(state, caller, wedding_id, :see_wedding).album(state)
}

// Picking can take seconds, so it's done before the change, which every other writer waits for.
// Closing again just shows the album, so it needs no idempotency key. `database.write` would store
// a copy of the album for each key that it's sent.
fn close(caller: SignedIn<Text>, request: Request, wedding_id: Str) -> AlbumResponse {
  proposal = propose(caller, request, wedding_id)
  database.change(caller, (state, tx) => {
    viewer = access.writer_for(state, tx, wedding_id, :manage)
    if proposal is some(earlier) and not state.is_closed(wedding_id) {
      state.albums.insert(wedding_id, Private(wedding_id, viewer.current_album(state, earlier)))
    }
  })

  show(caller, request, wedding_id)
}

// Returns none if the wedding is closed already.
pub fn propose(caller: SignedIn<Text>, request: Request, wedding_id: Str) -> Proposal? {
  database.read(request, state => {
    viewer = access.viewer_for(state, caller, wedding_id, :manage)
    if state.is_closed(wedding_id) { none } else { some(viewer.propose_album(state)) }
  })
}
