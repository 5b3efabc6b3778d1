// A wedding's list of photos.
import json
import random
import tasks
import server/scenarios { anonymous, kill, start }
import ../main { with_server }
import ../samples { photo }
import ./clients {
  choose_cover, close, create_wedding, details, Family, gather_family, landscapes, list_photos,
  mark, mark_all, pages_in, sign_up, three_chapters,
}

// ## The list's form

// A list as a client might write it, for the tests of the JSON's exact form.
const written_list = """
  \{"required_guests": ["Gran", "Uncle Al"], "photos": [
    \{"id": "cake", "taken_at": "2027-06-05T19:00:00Z", "orientation": "landscape"},
    \{"id": "dress", "taken_at": "2027-06-05T11:00:00+02:00", "orientation": "portrait", "people": ["Ann"]},
    \{"id": "suit", "taken_at": "2027-06-05T10:00:00Z", "orientation": "portrait", "people": ["Bo"]},
    \{"id": "kiss", "taken_at": "2027-06-05T14:00:00Z", "orientation": "landscape",
      "people": ["Ann", "Bo"], "duplicate_group": "kiss"},
    \{"id": "kiss-2", "taken_at": "2027-06-05T14:00:01Z", "orientation": "landscape",
      "people": ["Ann", "Bo"], "duplicate_group": "kiss"},
    \{"id": "toast", "taken_at": "2027-06-05T18:00:00Z", "orientation": "landscape", "people": ["Gran"]}
  ]}
  """

test "a new list of photos replaces the old, and names the required guests that it lacks"
    with scenarios {
  with_server(() => {
    pat = sign_up("pat")
    photos = "{create_wedding(pat)}/photos"
    expect pat.get(photos).body == `{"photos":[],"required_guests":[]}`
    expect pat.put(photos, written_list).body
      == `{"photo_count":6,"required_guests_in_no_photo":["Uncle Al"]}`
    expect pat.get(photos).json_at("photos.0.people") == "[]"
    expect pat.get(photos).json_at("photos.1")
      == `{"id":"dress","taken_at":"2027-06-05T09:00:00.000Z","orientation":"portrait","people":["Ann"]}`

    expect pat.put(photos, `{"photos":[],"allow_dropping":true}`).status() == 200
    expect pat.get(photos).int_at("photos.size") == 0
  })
}

test "a list with a mistake in it is refused whole" with scenarios {
  with_server(() => {
    pat = sign_up("pat")
    photos = "{create_wedding(pat)}/photos"
    for (right, wrong, field) in [
      (`"id": "suit"`, `"id": "cake"`, "photos"),
      (`"id": "suit"`, `"id": " "`, "photos[2].id"),
      (`["Bo"]`, `["Bo", "Bo"]`, "photos[2].people"),
      (`"Uncle Al"`, `"Gran"`, "required_guests"),
      ("19:00:00Z", "19:00:00", "photos[0].taken_at"),
      ("portrait", "round", "photos[1].orientation"),
    ] {
      reply = pat.put(photos, written_list.replace(right, wrong))
      expect reply.status() == 400 and reply.text_at("field") == field
    }

    expect pat.get(photos).int_at("photos.size") == 0
  })
}

test "photos survive a crash, even from a camera whose clock was far out" with scenarios {
  with_server(() => {
    pat = sign_up("pat")
    photos = "{create_wedding(pat)}/photos"
    time = each("0000-01-01T00:00:00+23:00", "9999-12-31T23:59:59-23:00")
    expect pat.put(photos, written_list.replace("2027-06-05T19:00:00Z", time)).status() == 200
    listed = pat.get(photos).body
    kill()
    start([])
    expect pat.get(photos).body == listed
  })
}

// ## Dropping photos

test "renaming a vetoed photo is refused, in the same words as if nobody had joined"
    with scenarios {
  with_server(() => {
    listed = landscapes("a b c")
    Family { wedding, pat, ann, .. } = gather_family(3, listed)
    expect mark(ann, wedding, `"a":"veto"`).status() == 204
    unjoined = create_wedding(pat)
    expect list_photos(pat, unjoined, listed).status() == 200
    before = pat.get("{wedding}/photos").body

    renamed = landscapes("a-final b c")
    for allow_dropping in [none, some(false)] {
      reply = list_photos(pat, wedding, renamed, ["Gran"], allow_dropping)
      expect reply.status() == 409 and reply.text_at("error") == "would_drop_photos"
      expect reply.text_at("message")
        == `This list would drop 1 photo, starting with "a". Marks don't follow a photo to a new `
          + `id. To go ahead, send "allow_dropping": true.`
      expect list_photos(pat, unjoined, renamed, ["Gran"], allow_dropping).body == reply.body
    }

    expect pat.get("{wedding}/photos").body == before
    expect pages_in(close(pat, wedding)) == "b c"
  })
}

test "dropping is allowed for one request, and adding always is" with scenarios {
  with_server(() => {
    Family { wedding, pat, ann, .. } = gather_family(3, landscapes("a b c"))
    expect mark(ann, wedding, `"a":"veto"`).status() == 204
    expect list_photos(pat, wedding, landscapes("b c"), allow_dropping: true).status() == 200
    expect list_photos(pat, wedding, landscapes("b")).status() == 409
    expect list_photos(pat, wedding, landscapes("a b c d")).status() == 200
    expect pages_in(close(pat, wedding)) == "b c d"
  })
}

test "a list that would drop a photo gets any other refusal first" with scenarios {
  with_server(() => {
    Family { wedding, pat, ann, .. } = gather_family(3, landscapes("a b c"))
    shorter = landscapes("b c")
    expect list_photos(anonymous(), wedding, shorter).status() == 401
    expect list_photos(ann, wedding, shorter).status() == 403
    expect list_photos(sign_up("eve"), wedding, shorter).status() == 404
    expect list_photos(pat, wedding, landscapes("b b")).status() == 400
    expect close(pat, wedding).status() == 200
    late = list_photos(pat, wedding, shorter)
    expect late.status() == 409 and late.text_at("error") == "closed"
  })
}

test "of two lists that each add a photo at once, the later can't drop the earlier's"
    with scenarios {
  with_server(() => {
    pat = sign_up("pat")
    wedding = create_wedding(pat)
    lists = [landscapes("a b"), landscapes("a c")]
    statuses = simulate(
      only: [],
      () => tasks.map_index(2, i => list_photos(pat, wedding, lists[i]).status()),
    )

    expect statuses.sorted() == [200, 409]
    expect pat.get("{wedding}/photos").text_at("photos.1.id")
      == if statuses[0] == 200 { "b" } else { "c" }
  })
}

// The replies are worked out from the lists alone, so they can't depend on Ann's marks.
test "a list is refused just when it drops ids unasked, and the refusal counts them" (seed: u64)
    with scenarios {
  set_time_limit(2m)
  with_server(() => {
    Family { wedding, pat, ann, .. } = gather_family(4, [])
    photos = "{wedding}/photos"
    in_order: List<Str> = [`"q"`, "10", "9", "B", "a", "a ", "é"]
    var rng = random.new(seed), listed = List<Str>()
    for _ in 0..8 {
      var ids = in_order.filter(_ => rng.below(4) > 0)
      rng.shuffle(edit ids)
      is_allowed = rng.below(3) == 0
      before = pat.get(photos).body
      sent = List.filled_by(ids.size, i => photo(ids[i], i))
      reply = list_photos(pat, wedding, sent, allow_dropping: if is_allowed { true } else { none })
      dropped = in_order.filter(id => listed.has(id) and not ids.has(id))
      if is_allowed or dropped.is_empty() {
        expect reply.status() == 200
        expect pat.get(photos).body == `{"photos":` + json.encode(sent) + `,"required_guests":[]}`
        listed = ids
      } else {
        expect reply.status() == 409 and pat.get(photos).body == before
        message = reply.text_at("message")
        expect message.contains("drop {dropped.size} photo")
          and message.contains("\"{dropped[0]}\"")
      }

      id = rng.choice(listed) else continue
      kind = ["favorite", "must_have", "veto"][rng.below(3)]
      expect mark(ann, wedding, "{json.quote(id)}:{json.quote(kind)}").status() == 204
    }
  })
}

// ## Required guests

test "a list without required guests keeps them, and an empty list of them clears them"
    with scenarios {
  with_server(() => {
    listed = [photo("a", 0), photo("b", 1, people: ["Gran"]), photo("c", 2)]
    Family { wedding, pat, cy, .. } = gather_family(1, listed[..2], ["Gran", "Al"])
    mark_all(cy, wedding, "favorite", "a")
    (photos, is_kept) = ("{wedding}/photos", each(true, false))
    sent: List<Text>? = if is_kept { none } else { some([]) }
    (required, missing, picked) = if is_kept {
      (`["Gran","Al"]`, `["Al"]`, "b")
    } else {
      ("[]", "[]", "a")
    }

    reply = list_photos(pat, wedding, listed, sent)
    expect reply.status() == 200 and reply.json_at("required_guests_in_no_photo") == missing
    expect pat.get(photos).json_at("required_guests") == required
    kill()
    start([])
    expect pat.get(photos).json_at("required_guests") == required
    closed = close(pat, wedding)
    expect pages_in(closed) == picked and closed.json_at("left_out.required_guests") == missing
  })
}

test "a first list without required guests has none, and null is refused" with scenarios {
  with_server(() => {
    pat = sign_up("pat")
    photos = "{create_wedding(pat)}/photos"
    expect pat.put(photos, `{"photos":[],"required_guests":null}`).status() == 400
    ungrouped = `{"photos":[{"id":"a","taken_at":"2027-06-05T12:00:00Z",`
      + `"orientation":"landscape","duplicate_group":null}]}`
    expect pat.put(photos, ungrouped).json_at("required_guests_in_no_photo") == "[]"
    expect pat.get(photos).json_at("required_guests") == "[]"
  })
}

test "the required guests are always the last that were sent in a list that was taken" (seed: u64)
    with scenarios {
  set_time_limit(2m)
  with_server(() => {
    taken = [photo("a", 0), photo("b", 1, people: ["Gran"]), photo("c", 2), photo("d", 3)]
    Family { wedding, pat, ann, .. } = gather_family(1, taken[..2], ["Gran", "Al"])
    names: List<Text> = ["Gran", "Al", "Di"]
    var rng = random.new(seed), required: List<Text> = ["Gran", "Al"]
    for _ in 0..8 {
      guests = rng.sample(names, rng.below(4))
      sent = if rng.below(3) == 0 { some(guests) } else { none }
      allow_dropping = if rng.below(2) == 0 { some(true) } else { none }
      listed = taken[..1 + rng.below(4)]
      match rng.below(8) {
        0 => expect pat.put(wedding, details("Ann and Bo", 1 + rng.below(3))).status() == 200
        1 => expect pat.put("{wedding}/chapters", three_chapters).status() == 200
        2 => expect choose_cover(pat, wedding, "a").status() == 200
        3 => expect list_photos(ann, wedding, listed, sent, allow_dropping).status() == 403
        else => {
          reply = list_photos(pat, wedding, listed, sent, allow_dropping)
          if reply.status() == 200 {
            if sent is not none { required = guests }
            expect reply.json_at("required_guests_in_no_photo") == json.encode(
              required.filter(name => name != "Gran" or not listed.any(it => it.id == "b"))
            )
          } else {
            expect reply.text_at("error") == "would_drop_photos"
          }
        }
      }

      expect pat.get("{wedding}/photos").json_at("required_guests") == json.encode(required)
    }
  })
}

test "a list without required guests can't undo new ones that are sent at the same time"
    with scenarios {
  with_server(() => {
    Family { wedding, pat, .. } = gather_family(1, landscapes("a"), ["Gran", "Al"])
    sent: List<List<Text>?> = [none, some(["Di"])]
    statuses = simulate(
      only: [],
      () => tasks.map_index(2, i => list_photos(pat, wedding, landscapes("a"), sent[i]).status()),
    )

    expect statuses == [200, 200]
    expect pat.get("{wedding}/photos").json_at("required_guests") == `["Di"]`
  })
}
