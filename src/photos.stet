// The routes for a wedding's list of photos.
import json { Json }
import server/http { Request, Response, SignedIn }
import server/verbs { Verbs }
import ./access
import ./catalog { Catalog, Name, Photo }
import ./state { database, State }

pub fn add_routes(edit router: http.Router<Text>) {
  router.read("GET /weddings/:wedding_id/photos", list)
  router.with(http.Options { max_body: 4 << 20, cpu: 2s }, group => {
    // allow(mass-assignment): the photographer sets every field of a Catalog.
    group.write("PUT /weddings/:wedding_id/photos", replace_all)
  })
}

pub data PhotosResponse is Json { photos: List<Photo>, required_guests: List<Name>? }

fn list(caller: SignedIn<Text>, request: Request, wedding_id: Str) -> PhotosResponse {
  database.read(request, state => list_reply(state, caller, wedding_id))
}

pub fn list_reply(state: State, caller: SignedIn<Text>, wedding_id: Str) -> PhotosResponse {
  viewer = access.viewer_for(state, caller, wedding_id, :see_wedding)
  PhotosResponse { photos: viewer.photos(state), required_guests: viewer.required_guests(state) }
}

// Naming the guests who are in no photo lets the photographer mend a misspelling before closing.
data Listed is Json { photo_count: Int, required_guests_in_no_photo: List<Name> }

fn replace_all(
  caller: SignedIn<Text>,
  request: Request,
  wedding_id: Str,
  listed: Catalog,
) -> Response {
  reply = Listed {
    photo_count: listed.photos.size,
    required_guests_in_no_photo: listed.guests_missing_from(listed.photos),
  }

  database.write(request, caller, (state, tx) => {
    _ = access.writer_for(state, tx, wedding_id, :manage)
    state.check_open(wedding_id, tx.now)
    state.list_photos(wedding_id, listed, allow_dropping: false)
    http.json_of(200, reply)
  })
}
