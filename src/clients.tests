// The people and steps that the scenes in main.tests share.
import json
import server/scenarios { TestClient, anonymous, as_user }

fn enter(path: Str, name: Str) -> TestClient {
  as_user(name).with_login(anonymous().post(path, "name={name}&password={name}+password", :form))
}

pub fn sign_up(name: Str) -> TestClient { enter("/join", name) }
pub fn log_in(name: Str) -> TestClient { enter("/login", name) }

pub fn details(title: Str, page_count: Int) -> Text {
  json.object().put("title", title).put("page_count", page_count).finish()
}

// Returns the new wedding's path.
pub fn create_wedding(photographer: TestClient, page_count: Int = 4) -> Text {
  reply = photographer.post("/weddings", details("Shot by {photographer.name}", page_count))
  "/weddings/{reply.text_at("id")}"
}
