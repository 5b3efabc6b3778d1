// The people and steps that the scenes in main.tests share.
import json
import server/scenarios { TestClient, anonymous, as_user }

fn enter(path: Str, name: Str) -> TestClient {
  as_user(name).with_login(anonymous().post(path, "name={name}&password={name}+password", :form))
}

pub fn sign_up(name: Str) -> TestClient { enter("/join", name) }
pub fn log_in(name: Str) -> TestClient { enter("/login", name) }

pub fn details(title: Str, page_count: Int) -> Text {
  json.object().put("title", title).put("page_count", page_count).finish()
}

// Returns the new wedding's path.
pub fn create_wedding(photographer: TestClient, page_count: Int = 4) -> Text {
  reply = photographer.post("/weddings", details("Shot by {photographer.name}", page_count))
  "/weddings/{reply.text_at("id")}"
}

// "kiss" and "kiss-2" are near duplicates, and Uncle Al is in no photo.
pub const six_photos = """
  \{"required_guests": ["Gran", "Uncle Al"], "photos": [
    \{"id": "cake", "taken_at": "2027-06-05T19:00:00Z", "orientation": "landscape"},
    \{"id": "dress", "taken_at": "2027-06-05T11:00:00+02:00", "orientation": "portrait", "people": ["Ann"]},
    \{"id": "suit", "taken_at": "2027-06-05T10:00:00Z", "orientation": "portrait", "people": ["Bo"]},
    \{"id": "kiss", "taken_at": "2027-06-05T14:00:00Z", "orientation": "landscape",
      "people": ["Ann", "Bo"], "duplicate_group": "kiss"},
    \{"id": "kiss-2", "taken_at": "2027-06-05T14:00:01Z", "orientation": "landscape",
      "people": ["Ann", "Bo"], "duplicate_group": "kiss"},
    \{"id": "toast", "taken_at": "2027-06-05T18:00:00Z", "orientation": "landscape", "people": ["Gran"]}
  ]}
  """
