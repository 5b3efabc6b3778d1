// The routes for weddings themselves.
import json { Json }
import server/http { Created, Reply, Request, Response, SignedIn }
import server/verbs { Verbs }
import ./access { Creator, Viewer }
import ./state { database, PageCount, Role, State, Title, Wedding }

pub fn add_routes(edit router: http.Router<Text>) {
  router.write("POST /weddings", create)
  router.read("GET /weddings", list)
  router.read("GET /weddings/:wedding_id", show)
  router.write("PUT /weddings/:wedding_id", change_details)
  router.write("DELETE /weddings/:wedding_id", delete)
}

data Details is Json { title: Title, page_count: PageCount }

pub data WeddingResponse is Json {
  id: Text,
  title: Text,
  page_count: Int,
  role: Role,
  is_closed: Bool,
}

pub data WeddingsResponse is Json { weddings: List<WeddingResponse> }

pub fn describe(state: State, viewer: Viewer) -> WeddingResponse {
  Wedding { title, page_count, .. } = viewer.wedding(state)
  id = viewer.wedding_id()
  WeddingResponse { id, title, page_count, role: viewer.role, is_closed: state.is_closed(id) }
}

// Whoever creates a wedding is its photographer.
fn create(creator: Creator, request: Request, details: Details) -> Response {
  Details { title, page_count } = details
  database.write(request, creator.caller, (state, tx) => {
    id = tx.new_id()
    state.add_wedding(creator, id, Wedding { photographer: tx.user_id, title, page_count })
    Created(describe(state, access.writer_for(state, tx, id, :see_wedding))).respond()
  })
}

fn list(caller: SignedIn<Text>, request: Request) -> WeddingsResponse {
  database.read(request, state => list_reply(state, caller))
}

pub fn list_reply(state: State, caller: SignedIn<Text>) -> WeddingsResponse {
  ids = state.weddings_photographed_by(caller.id) + state.weddings_joined_by(caller.id)
  WeddingsResponse { weddings: ids.map(id => show_reply(state, caller, id)) }
}

fn show(caller: SignedIn<Text>, request: Request, wedding_id: Str) -> WeddingResponse {
  database.read(request, state => show_reply(state, caller, wedding_id))
}

pub fn show_reply(state: State, caller: SignedIn<Text>, wedding_id: Str) -> WeddingResponse {
  describe(state, access.viewer_for(state, caller, wedding_id, :see_wedding))
}

fn change_details(
  caller: SignedIn<Text>,
  request: Request,
  wedding_id: Str,
  details: Details,
) -> Response {
  database.write(request, caller, (state, tx) => {
    viewer = access.writer_for(state, tx, wedding_id, :manage)
    state.check_open(wedding_id, tx.now)
    state.set_details(wedding_id, details.title, details.page_count)
    http.json_of(200, describe(state, viewer))
  })
}

fn delete(caller: SignedIn<Text>, request: Request, wedding_id: Str) -> Response {
  database.write(request, caller, (state, tx) => {
    _ = access.writer_for(state, tx, wedding_id, :manage)
    state.remove_wedding(wedding_id)
    http.empty(204)
  })
}
