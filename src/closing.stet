// The routes that close a wedding and show its album.
import server/http { Request, SignedIn }
import server/private_rows { Private }
import server/verbs { Verbs }
import ./access { Proposal }
import ./spreads { AlbumResponse }
import ./state { database, State }

pub fn add_routes(edit router: http.Router<Text>) {
  router.read("GET /weddings/:wedding_id/album", show)
  router.with(
    http.Options { cpu: 20s },
    group => group.write("POST /weddings/:wedding_id/close", close),
  )
}

fn show(caller: SignedIn<Text>, request: Request, wedding_id: Str) -> AlbumResponse {
  database.read(request, state => show_reply(state, caller, wedding_id))
}

pub fn show_reply(state: State, caller: SignedIn<Text>, wedding_id: Str) -> AlbumResponse {
  access.viewer_for(state, caller, wedding_id, :see_wedding).album(state)
}

// If a mark comes in while the album is being picked, the wedding is held still and it's picked
// again. After that, only someone's leaving can cause another round.
//
// Closing again just shows the album, so it needs no idempotency key. `database.write` would store
// a copy of the album for each key that it's sent.
fn close(caller: SignedIn<Text>, request: Request, wedding_id: Str) -> AlbumResponse {
  while propose(caller, request, wedding_id) is some(proposal) {
    database.change(caller, (state, tx) => {
      viewer = access.writer_for(state, tx, wedding_id, :manage)
      if state.is_closed(wedding_id) { return }
      match viewer.current_album(state, proposal) {
        some(made) => state.albums.insert(wedding_id, Private(wedding_id, made))
        none => state.hold(wedding_id, tx.now)
      }
    })
  }

  show(caller, request, wedding_id)
}

// Returns none if the wedding is closed already.
pub fn propose(caller: SignedIn<Text>, request: Request, wedding_id: Str) -> Proposal? {
  database.read(request, state => {
    viewer = access.viewer_for(state, caller, wedding_id, :manage)
    if state.is_closed(wedding_id) { none } else { some(viewer.propose_album(state)) }
  })
}
