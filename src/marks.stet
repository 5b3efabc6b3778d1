// The routes for the caller's own marks. No route shows anyone else's.
import error
import json { Json }
import server/http { Request, Response, SignedIn }
import server/private_rows { Private }
import server/verbs { Verbs }
import ./access
import ./ballot { Mark }
import ./catalog { max_photos, PhotoId }
import ./photos { unknown_photo }
import ./state { database, State }

pub fn add_routes(edit router: http.Router<Text>) {
  router.read("GET /weddings/:wedding_id/marks", list)
  router.with(http.Options { max_body: 2 << 20 }, group => {
    group.write("PATCH /weddings/:wedding_id/marks", change)
  })
}

pub data MarksResponse is Json { marks: Frozen<Map<PhotoId, Mark>> }

fn list(caller: SignedIn<Text>, request: Request, wedding_id: Str) -> MarksResponse {
  database.read(request, state => list_reply(state, caller, wedding_id))
}

pub fn list_reply(state: State, caller: SignedIn<Text>, wedding_id: Str) -> MarksResponse {
  viewer = access.viewer_for(state, caller, wedding_id, :vote)
  MarksResponse { marks: viewer.own_ballot(state).marks }
}

data Changes is Json { marks: Map<PhotoId, Mark?> }

fn change(caller: SignedIn<Text>, request: Request, wedding_id: Str, changes: Changes) -> Response {
  database.write(request, caller, (state, tx) => {
    viewer = access.writer_for(state, tx, wedding_id, :vote)
    state.check_open(wedding_id, tx.now)
    listed = viewer.photo_ids(state)
    for id, change in changes.marks {
      mark = change else continue
      viewer.permit_mark(mark)
      if not listed.has(id) { fail unknown_photo() }
    }

    var ballot = viewer.own_ballot(state)
    ballot.apply(changes.marks)
    if ballot.marks.size > max_photos {
      fail error.conflict(
        "Clear your marks on photos that are no longer listed.",
        code: "too_many_marks",
      )
    }

    state.ballots.put((wedding_id, tx.user_id), Private(tx.user_id, ballot))
    http.empty(204)
  })
}
