// The routes for the photographer's choices of cover.
import json { Json }
import server/http { Request, Response, SignedIn }
import server/private_rows { Private }
import server/verbs { Verbs }
import ./access
import ./cover { CoverChoices }
import ./photos { unknown_photo }
import ./state { database, State }

pub fn add_routes(edit router: http.Router<Text>) {
  router.read("GET /weddings/:wedding_id/cover", list)
  router.write("PUT /weddings/:wedding_id/cover", replace_all)
}

// The request and both replies have this form.
pub data CoverBody is Json { choices: CoverChoices }

fn list(caller: SignedIn<Text>, request: Request, wedding_id: Str) -> CoverBody {
  database.read(request, state => list_reply(state, caller, wedding_id))
}

pub fn list_reply(state: State, caller: SignedIn<Text>, wedding_id: Str) -> CoverBody {
  viewer = access.viewer_for(state, caller, wedding_id, :manage)
  CoverBody { choices: viewer.cover_choices(state) }
}

// A vetoed photo is taken like any other, since refusing it would give the veto away.
fn replace_all(
  caller: SignedIn<Text>,
  request: Request,
  wedding_id: Str,
  new: CoverBody,
) -> Response {
  database.write(request, caller, (state, tx) => {
    viewer = access.writer_for(state, tx, wedding_id, :manage)
    state.check_open(wedding_id, tx.now)
    listed = viewer.photo_ids(state)
    if not new.choices.all(id => listed.has(id)) { fail unknown_photo() }

    state.cover_choices.put(wedding_id, Private(wedding_id, new.choices))
    http.json_of(200, new)
  })
}
