// The routes for weddings themselves.
import json { Json }
import server/http { Created, Reply, Request, Response, SignedIn }
import server/verbs { Verbs }
import ./state { database, PageCount, Title, Wedding }

pub fn add_routes(edit router: http.Router<Text>) { router.write("POST /weddings", create) }

data Details is Json { title: Title, page_count: PageCount }
data WeddingResponse is Json { id: Text, title: Text, page_count: Int }

// Whoever creates a wedding is its photographer.
fn create(caller: SignedIn<Text>, request: Request, details: Details) -> Response {
  Details { title, page_count } = details
  database.write(request, caller, (state, tx) => {
    id = tx.new_id()
    state.weddings.insert(id, Wedding { photographer: tx.user_id, title, page_count })
    Created(WeddingResponse { id, title, page_count }).respond()
  })
}
