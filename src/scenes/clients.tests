// The people, photos and steps that the scenes share.
import json { Json }
import time
import server/scenarios { Reply, TestClient, anonymous, as_user }
import ../catalog { Photo }
import ../samples { photo }

fn enter(path: Str, name: Str) -> TestClient {
  as_user(name).with_login(anonymous().post(path, "name={name}&password={name}+password", :form))
}

pub fn sign_up(name: Str) -> TestClient { enter("/join", name) }
pub fn log_in(name: Str) -> TestClient { enter("/login", name) }

pub fn details(title: Str, page_count: Int) -> Text {
  json.object().put("title", title).put("page_count", page_count).finish()
}

// Returns the new wedding's path.
pub fn create_wedding(photographer: TestClient, page_count: Int = 4) -> Text {
  reply = photographer.post("/weddings", details("Shot by {photographer.name}", page_count))
  "/weddings/{reply.text_at("id")}"
}

// A time of the wedding day, 2027-06-05 in UTC, as the minute that `photo` takes.
pub fn time_of_day(hour: Int, minute: Int = 0) -> Int {
  midnight = time.parse("2027-06-05T00:00:00Z") else panic("that's a time")
  midnight.seconds() / 60 + 60 * hour + minute
}

// Photos with nobody in them, from ids such as "a b c", taken a minute apart.
pub fn landscapes(ids: Str, from: Int = 0) -> List<Photo> {
  words = ids.words().list()
  List.filled_by(words.size, i => photo(words[i], from + i))
}

data PhotoList is Json { photos: List<Photo>, required_guests: List<Text>?, allow_dropping: Bool? }

// Replaces a wedding's list of photos. A field that's none is left out of the request.
pub fn list_photos(
  client: TestClient,
  wedding: Str,
  photos: [Photo],
  required_guests: List<Text>? = none,
  allow_dropping: Bool? = none,
) -> Reply {
  client.put("{wedding}/photos", json.encode(PhotoList { photos, required_guests, allow_dropping }))
}

// The photos of `usual_family`.
pub fn usual_photos(gran: Str = "Gran") -> List<Photo> {
  [
    photo("cake", time_of_day(19)),
    photo("dress", time_of_day(9), :portrait, ["Ann"]),
    photo("suit", time_of_day(10), :portrait, ["Bo"]),
    photo("kiss", time_of_day(14), people: ["Ann", "Bo"], group: "kiss"),
    photo("kiss-2", time_of_day(14, 1), people: ["Ann", "Bo"], group: "kiss"),
    photo("toast", time_of_day(18), people: [gran]),
  ]
}

pub const no_chapters = `{"chapters":[]}`

pub const three_chapters = """
  \{"chapters": [
    \{"title": "Prep", "starts_at": "2027-06-05T10:00:00Z"},
    \{"title": "Vows", "starts_at": "2027-06-05T14:00:00Z"},
    \{"title": "Party", "starts_at": "2027-06-05T18:00:00Z"}
  ]}
  """

// A time in each of those chapters.
pub const in_prep = time_of_day(11)
pub const in_vows = time_of_day(15)
pub const in_party = time_of_day(19)

// Gives one of those chapters a field, such as `"min_photos":0`.
pub fn three_chapters_with(title: Str, field: Str) -> Text {
  three_chapters.replace(json.quote(title), "{json.quote(title)},{field}")
}

pub fn counts_in(reply: Reply) -> List<Int> {
  List.filled_by(reply.int_at("chapters.size"), i => reply.int_at("chapters.{i}.photo_count"))
}

// Choices of cover as they're sent and sent back, from ids such as "c d".
pub fn choices(ids: Str) -> Text { json.object().put("choices", ids.words().list()).finish() }

pub fn choose_cover(client: TestClient, wedding: Str, ids: Str) -> Reply {
  client.put("{wedding}/cover", choices(ids))
}

pub fn invite(photographer: TestClient, wedding: Str, name: Str, role: Str) -> Reply {
  photographer.post(
    "{wedding}/invitations",
    json.object().put("name", name).put("role", role).finish(),
  )
}

pub fn accept(client: TestClient, invitation: Reply) -> Reply {
  client.post("/invitations/accept", json.object().put("code", invitation.text_at("code")).finish())
}

pub fn add_voter(photographer: TestClient, wedding: Str, name: Str, role: Str) -> TestClient {
  voter = sign_up(name)
  expect accept(voter, invite(photographer, wedding, name, role)).status() == 200
  voter
}

// Pat photographs the wedding of Ann and Bo, and Cy is their relative.
pub data Family { wedding: Text, pat: TestClient, ann: TestClient, bo: TestClient, cy: TestClient }

pub fn gather_family(
  page_count: Int,
  photos: [Photo],
  required_guests: List<Text>? = none,
) -> Family {
  pat = sign_up("pat")
  wedding = create_wedding(pat, page_count)
  expect list_photos(pat, wedding, photos, required_guests).status() == 200
  Family {
    wedding,
    pat,
    ann: add_voter(pat, wedding, "ann", "partner"),
    bo: add_voter(pat, wedding, "bo", "partner"),
    cy: add_voter(pat, wedding, "cy", "relative"),
  }
}

// Gran is only in the toast, and Uncle Al is in no photo.
pub fn usual_family(page_count: Int = 4) -> Family {
  gather_family(page_count, usual_photos(), ["Gran", "Uncle Al"])
}

// Returns the path of the voter whom the photographer invited under this name.
pub fn voter_path(photographer: TestClient, wedding: Str, name: Str) -> Text {
  people = photographer.get("{wedding}/people")
  for i in 0..people.int_at("voters.size") {
    if people.text_at("voters.{i}.name") == name {
      return "{wedding}/voters/{people.text_at("voters.{i}.id")}"
    }
  }

  panic("{name} hasn't joined")
}

// `marks` is the inside of a JSON object, such as `"kiss":"veto"`.
pub fn mark(voter: TestClient, wedding: Str, marks: Str) -> Reply {
  voter.patch("{wedding}/marks", `{"marks":{` + marks + "}}")
}

// Gives the same mark to each of some ids, as in "v1 v2".
pub fn mark_all(voter: TestClient, wedding: Str, kind: Str, ids: Str) {
  marks = ids.words().map(id => "{json.quote(id)}:{json.quote(kind)}")
  expect mark(voter, wedding, marks.join(",")).status() == 204
}

pub fn close(client: TestClient, wedding: Str) -> Reply { client.post("{wedding}/close", "") }

// The ids of the photos on each page of an album, as in "dress+suit kiss". A blank page is "-".
pub fn pages_in(reply: Reply) -> Text {
  var pages = List<Text>()
  for at in 0..reply.int_at("pages_used") {
    page = "spreads.{at / 2}.{if at % 2 == 0 { "left" } else { "right" }}"
    if reply.json_at(page) == "null" {
      pages.push("-")
      continue
    }

    expect reply.int_at("{page}.number") == at + 1
    slots = "{page}.slots"
    ids = List.filled_by(reply.int_at("{slots}.size"), i => reply.text_at("{slots}.{i}.photo.id"))
    pages.push(ids.join("+"))
  }

  pages.join(" ")
}

// The chapter of each spread of an album.
pub fn titles_in(reply: Reply) -> List<Text> {
  List.filled_by(reply.int_at("spreads.size"), i => reply.text_at("spreads.{i}.chapter"))
}
