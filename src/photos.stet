// The routes for a wedding's list of photos.
import error
import json { Json }
import server/http { Request, Response, SignedIn }
import server/verbs { Verbs }
import ./access
import ./catalog { Name, Names, Photo, PhotoId, Photos }
import ./state { database, State }

pub fn add_routes(edit router: http.Router<Text>) {
  router.read("GET /weddings/:wedding_id/photos", list)
  router.with(http.Options { max_body: 4 << 20, cpu: 2s }, group => {
    group.write("PUT /weddings/:wedding_id/photos", replace_all)
  })
}

pub data PhotosResponse is Json { photos: List<Photo>, required_guests: List<Name>? }

fn list(caller: SignedIn<Text>, request: Request, wedding_id: Str) -> PhotosResponse {
  database.read(request, state => list_reply(state, caller, wedding_id))
}

pub fn list_reply(state: State, caller: SignedIn<Text>, wedding_id: Str) -> PhotosResponse {
  viewer = access.viewer_for(state, caller, wedding_id, :see_wedding)
  PhotosResponse { photos: viewer.photos(state), required_guests: viewer.required_guests(state) }
}

// Leaving out `required_guests` keeps the present ones.
data NewList { photos: Photos, required_guests: Names?, allow_dropping: Bool = false }
NewList is Json { null_is_none = false }

// Naming the guests who are in no photo lets the photographer mend a misspelling before closing.
data Listed is Json { photo_count: Int, required_guests_in_no_photo: List<Name> }

fn replace_all(
  caller: SignedIn<Text>,
  request: Request,
  wedding_id: Str,
  new: NewList,
) -> Response {
  database.write(request, caller, (state, tx) => {
    viewer = access.writer_for(state, tx, wedding_id, :manage)
    state.check_open(wedding_id, tx.now)
    listed = viewer.catalog_with(state, new.photos, new.required_guests)
    dropped = viewer.ids_dropped_by(state, listed)
    if not dropped.is_empty() and not new.allow_dropping { return refuse_dropping(dropped) }

    state.list_photos(wedding_id, listed, new.allow_dropping)
    http.json_of(200, Listed {
      photo_count: listed.photos.size,
      required_guests_in_no_photo: listed.guests_missing_from(listed.photos),
    })
  })
}

// This isn't an `error.Error`, since that's logged, and so its message can't have a photo's id.
fn refuse_dropping(dropped: Set<PhotoId>) -> Response {
  first = dropped.keys().min() else panic("a list is refused only if it drops a photo")
  message = "This list would drop {dropped.size.with_noun("photo")}, starting with \"{first}\". "
    + `Marks don't follow a photo to a new id. To go ahead, send "allow_dropping": true.`
  http.json(409, json.object().put("error", "would_drop_photos").put("message", message).finish())
}

pub fn unknown_photo() -> error.Error {
  error.new(422, "One of those photos isn't listed.", code: "unknown_photo")
}
