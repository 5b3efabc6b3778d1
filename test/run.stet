// Takes the largest wedding through the built server, on real sockets and files. It starts in an
// empty folder, with the program's path in PROGRAM, and the address that it will listen on in URL.
import exec
import io
import json { Json }
import settings
import tasks
import web

data Login is Json { name: Text, password: Text }
data Joined is Json { token: Text }
data Details is Json { title: Text, page_count: Int }
data Wedding is Json { id: Text }

data Photo is Json {
  id: Text,
  taken_at: Moment,
  orientation: Text,
  people: List<Text>,
  duplicate_group: Text,
}

data Catalog is Json { photos: List<Photo>, required_guests: List<Text> }
data Chapter is Json { title: Text, starts_at: Moment, min_photos: Int, max_spreads: Int }
data Chapters is Json { chapters: List<Chapter> }
data Cover is Json { choices: List<Text> }
data Invitee is Json { name: Text, role: Text }
data Code is Json { code: Text }
data Marks is Json { marks: Map<Text, Text> }
data Slot is Json { photo: Photo, alternates: List<Text> }
data Page is Json { slots: List<Slot> }
data Spread is Json { chapter: Text?, left: Page, right: Page }
data LeftOut is Json { required_guests: List<Text>, must_haves: List<Text>, chapters: List<Text>? }
data Album is Json { cover: Photo??, spreads: List<Spread>, left_out: LeftOut }
data People is Json { voters: List<Invitee> }

const photo_count = 10_000
const guest_count = 1_000
const voter_count = 100
const page_count = 200
const log_file = "server.log"

// Starts the server, and waits until it says that it's ready.
fn start() -> exec.Child {
  program = settings.program("PROGRAM") else panic("PROGRAM isn't set")
  options = exec.Start {
    output: :pipe,
    error: :file(log_file, :append),
    overrides: exec.any_environment(),
  }

  :started(server) = exec.start(program, options) else panic("the server didn't start")
  if Exec.stream(server, :output)?.next() is none { panic("the server didn't start") }
  server
}

fn sign_up(name: Str) -> web.Client {
  url = settings.url("URL") else panic("URL isn't set")
  var client = web.Client { site: web.site(url), timeout: 60s }
  login = Login { name, password: "a long password" }
  token = client.post_json<Joined>("/join", json.encode(login)).token
  client.auth = web.bearer_from_secret(copy token, url)
  client
}

fn send(client: web.Client, method: Str, path: Url, body: Text) {
  _ = client.request(path, web.Request { method, body: :bytes("application/json", body.bytes) })
}

fn photo_id(number: Int) -> Text { "photo-{number.zero_pad(60)}" }

// It comes to just under the 4 MiB that a list may take. Portraits make for the most slots.
fn largest_catalog() -> Catalog {
  photos = List.filled_by(photo_count, i => Photo {
    id: photo_id(i),
    taken_at: Moment.epoch() + 1s * i,
    orientation: "portrait",
    people: List.filled_by(41, k => "{(i * 7 + k * 13) % guest_count}"),
    duplicate_group: "{i / 4}",
  })

  Catalog { photos, required_guests: List.filled_by(guest_count, i => "{i}") }
}

// Each has room for eight portraits, and every other one wishes for more.
fn most_chapters() -> List<Chapter> {
  List.filled_by(50, i => Chapter {
    title: "💍".repeat(98) + i.zero_pad(2),
    starts_at: Moment.epoch() + 200s * i,
    min_photos: if i % 2 == 0 { 8 } else { 400 },
    max_spreads: 2,
  })
}

// Everyone marks every photo. The first partner vetoes every tenth, which the second must have.
fn marks_of(voter: Int) -> Marks {
  tenth = match voter {
    0 => "veto"
    1 => "must_have"
    else => "favorite"
  }

  var marks = Map<Text, Text>()
  for i in 0..photo_count {
    marks[photo_id(i)] = if i % 10 == 0 { tenth } else { "favorite" }
  }

  Marks { marks }
}

fn check(album: Album) {
  slots = album.spreads.flat_map(spread => spread.left.slots + spread.right.slots)
  if album.spreads.size != page_count / 2 or slots.size != page_count * 2 {
    panic("the album isn't full")
  }

  if Set.of(slots.map(slot => slot.photo.duplicate_group)).size != slots.size {
    panic("a group is used twice")
  }

  if slots.flat_map(slot => slot.alternates + [slot.photo.id]).any(id => id.ends_with("0")) {
    panic("a vetoed photo appears")
  }

  if not album.left_out.required_guests.is_empty() { panic("a required guest was left out") }
  if album.left_out.must_haves.size != photo_count / 10 {
    panic("the vetoed must-haves aren't reported")
  }
}

fn check_chapters(album: Album, chapters: [Chapter]) {
  if album.spreads.filter_map(it => it.chapter) != chapters.flat_map(it => [it.title, it.title]) {
    panic("a chapter doesn't have its two spreads")
  }

  short = chapters.filter(it => it.min_photos > 8).map(it => it.title)
  if (album.left_out.chapters else []) != short { panic("the wrong chapters are reported") }
}

// The first four are vetoed, and all come late in the list, so they take the longest to look up.
fn hardest_cover() -> Cover {
  Cover { choices: [40, 30, 20, 10, 1].map(from_end => photo_id(photo_count - from_end)) }
}

fn check_cover(album: Album) {
  last = largest_catalog().photos[photo_count - 1]
  slots = album.spreads.flat_map(spread => spread.left.slots + spread.right.slots)
  is_repeat = slots.any(it => it.photo != last and it.photo.duplicate_group == last.duplicate_group)
  expected: Photo? = if is_repeat { none } else { last }
  if album.cover != some(expected) { panic("the album has the wrong cover") }
}

// The real environment has to show an empty key as set, as the simulated one does.
fn check_empty_key() {
  program = settings.program("PROGRAM") else panic("PROGRAM isn't set")
  options = exec.Start {
    settings: [exec.EnvVar { name: "STUDIO_KEY", value: "" }],
    overrides: exec.any_environment(),
  }

  ended = exec.run(program, options, timeout: 30s)
  if ended.status is not :exited(2) or not ended.error.contains("STUDIO_KEY") {
    panic("an empty studio key wasn't refused")
  }
}

fn check_renaming(pat: web.Client, wedding_id: Str) {
  renamed = json.encode(largest_catalog()).replace("photo-", "final-")
  request = web.Request { method: "PUT", body: :bytes("application/json", renamed.bytes) }
  if pat.send("/weddings/{wedding_id}/photos", request).status() != 409 {
    panic("renaming every photo wasn't refused")
  }
}

// Vetoes one photo after another until that's refused, and returns those whose vetoes were taken.
fn keep_vetoing(partner: web.Client, wedding_id: Str) -> List<Text> {
  var vetoed = List<Text>()
  for number in 0..photo_count {
    body = json.encode(Marks { marks: Map.of_pairs([(photo_id(number), "veto")]) })
    request = web.Request { method: "PATCH", body: :bytes("application/json", body.bytes) }
    status = partner.send("/weddings/{wedding_id}/marks", request).status()
    if status == 409 { break }
    if status != 204 { panic("a veto failed") }
    vetoed.push(photo_id(number))
    _ = tasks.sleep(100ms)
  }

  vetoed
}

// Ann's ballots come to more than the 64 MiB that one change to the store may write.
fn check_leaving(pat: web.Client) {
  photos = List.filled_by(4_000, i => Photo {
    id: "💍".repeat(96) + i.zero_pad(4),
    taken_at: Moment.epoch(),
    orientation: "portrait",
    people: [],
    duplicate_group: "all",
  })

  var marks = Map.of(photos, photo => (photo.id, Text("veto")))
  marks[photos[0].id] = "favorite"
  listing = json.encode(Catalog { photos, required_guests: [] })
  ballot = json.encode(Marks { marks })

  ann = sign_up("ann")
  var ids = List<Text>()
  for _ in 0..50 {
    id = pat.post_json<Wedding>("/weddings", json.encode(Details { title: "Ann", page_count })).id
    send(pat, "PUT", "/weddings/{id}/photos", listing)
    invitee = Invitee { name: "ann", role: "partner" }
    code = pat.post_json<Code>("/weddings/{id}/invitations", json.encode(invitee))
    send(ann, "POST", "/invitations/accept", json.encode(code))
    send(ann, "PATCH", "/weddings/{id}/marks", ballot)
    ids.push(id)
  }

  send(ann, "DELETE", "/me", "")
  deadline = Clock.monotonic() + 30s
  while ids.any(id => not pat.get_json<People>("/weddings/{id}/people").voters.is_empty()) {
    if Clock.monotonic() > deadline { panic("a deleted account still has its seats") }
    _ = tasks.sleep(100ms)
  }
}

// Returns the wedding's id and its album.
fn close_largest(pat: web.Client, voters: [web.Client], chapters: [Chapter]) -> (Text, Album) {
  id = pat.post_json<Wedding>("/weddings", json.encode(Details {
    title: "Ann and Bo",
    page_count,
  })).id

  send(pat, "PUT", "/weddings/{id}/photos", json.encode(largest_catalog()))
  send(pat, "PUT", "/weddings/{id}/chapters", json.encode(Chapters { chapters }))
  send(pat, "PUT", "/weddings/{id}/cover", json.encode(hardest_cover()))
  check_renaming(pat, id)

  for number, voter in voters {
    invitee = Invitee {
      name: "voter{number}",
      role: if number < 2 { "partner" } else { "relative" },
    }

    code = pat.post_json<Code>("/weddings/{id}/invitations", json.encode(invitee))
    send(voter, "POST", "/invitations/accept", json.encode(code))
    send(voter, "PATCH", "/weddings/{id}/marks", json.encode(marks_of(number)))
  }

  // Marks that keep coming can't stop the closing, or make it hold up other weddings.
  (album, vetoed) = tasks.all(
    () => pat.post_json<Album>("/weddings/{id}/close", "\{}"),
    () => keep_vetoing(voters[0], id),
  )

  check(album)
  check_chapters(album, chapters)
  check_cover(album)
  sent = json.encode(album.spreads)
  if vetoed.is_empty() { panic("no last-moment veto was taken") }
  if vetoed.any(photo => sent.contains(photo)) { panic("a last-moment veto was ignored") }
  if io.read(log_file).contains("no other change can run") { panic("closing held up every writer") }
  (id, album)
}

fn main() {
  check_empty_key()
  var server = start()
  pat = sign_up("pat")
  voters = List.filled_by(voter_count, number => sign_up("voter{number}"))
  for chapters in [List<Chapter>(), most_chapters()] {
    (id, album) = close_largest(pat, voters, chapters)

    // The album is really on the disk.
    _ = exec.stop(server, :kill, 0s)
    server = start()
    if pat.get_json<Album>("/weddings/{id}/album") != album { panic("the album has changed") }
    send(pat, "DELETE", "/weddings/{id}", "")
  }

  check_leaving(pat)
  if exec.stop(server, :term, 30s) is not :exited(0) { panic("the server didn't stop cleanly") }
}
