// These tests run the real server on a simulated network, disk and clock.
import json
import random
import tasks
import server/access_test { Customer }
import server/request_search
import server/scenarios { Reply, TestClient, anonymous, day, kill, start, wait }
import server/two_worlds
import ./album
import ./catalog { Photo }
import ./marks { MarksResponse }
import ./samples { chapter_from, photo, Sketch }
import ./spreads
import ./clients {
  accept, add_voter, close, mark_all, pages_in, create_wedding, details, Family, gather_family,
  invite, landscapes, log_in, mark, sign_up, list_photos, usual_photos, usual_family, time_of_day,
  in_prep, in_vows, in_party, titles_in, voter_path, counts_in, no_chapters, three_chapters,
  three_chapters_with, choices, choose_cover,
}

fn with_server(scenario: fn()) { scenarios.run(main, scenario) }

// ## Accounts and weddings

test "an old session needs the password to delete the account" with scenarios {
  with_server(() => {
    ann = sign_up("ann")
    wait(day)
    expect ann.delete("/me").status() == 403
    expect ann.call("DELETE", "/me", `{"password":"ann password"}`).status() == 204
  })
}

test "a wedding is saved once for each idempotency key, even across a crash" with scenarios {
  with_server(() => {
    pat = sign_up("pat").with_header("idempotency-key", "k")
    id = pat.post("/weddings", details("Ann and Bo", 4)).text_at("id")
    kill()
    start([])
    expect pat.post("/weddings", details("Ann and Bo", 4)).text_at("id") == id
  })
}

test "a wedding needs an account, a title and 1 to 200 pages" with scenarios {
  with_server(() => {
    pat = sign_up("pat")
    expect anonymous().post("/weddings", details("Ann and Bo", 4)).status() == 401
    expect pat.post("/weddings", details(" ", 4)).status() == 400
    for (pages, status) in [(0, 400), (1, 201), (200, 201), (201, 400)] {
      expect pat.post("/weddings", details("Ann and Bo", pages)).status() == status
    }
  })
}

test "a photographer lists, changes and deletes her own weddings, and nobody else's"
    with scenarios {
  with_server(() => {
    (pat, eve) = (sign_up("pat"), sign_up("eve"))
    wedding = create_wedding(pat)
    expect eve.get("/weddings").int_at("weddings.size") == 0
    expect eve.get(wedding).status() == 404
    expect eve.put(wedding, details("Mine", 8)).status() == 404
    expect eve.delete(wedding).status() == 404

    expect pat.put(wedding, details("Ann and Bo", 8)).status() == 200
    expect pat.get(wedding).int_at("page_count") == 8
    expect pat.get("/weddings").text_at("weddings.0.title") == "Ann and Bo"
    expect pat.delete(wedding).status() == 204
    expect pat.get(wedding).status() == 404
  })
}

// ## The studio key

const studio_key = "0123456789abcdef"

test "once a studio key is set, creating a wedding needs it, and nothing else does" with scenarios {
  with_server(() => {
    pat = sign_up("pat")
    (wedding, body) = (create_wedding(pat), details("Di and Ed", 4))
    start(["STUDIO_KEY={studio_key}"])
    for caller in [pat, pat.with_header("studio-key", "0123456789abcde")] {
      reply = caller.post("/weddings", body)
      expect reply.status() == 403 and reply.text_at("error") == "not_allowed"
    }

    expect pat.get("/weddings").int_at("weddings.size") == 1
    expect pat.with_header("studio-key", studio_key).post("/weddings", body).status() == 201

    expect list_photos(pat, wedding, landscapes("a")).status() == 200
    cy = add_voter(pat, wedding, "cy", "relative")
    expect mark(cy, wedding, `"a":"favorite"`).status() == 204
    expect pages_in(close(pat, wedding)) == "a"
  })
}

test "nothing but the exact key will do, whatever else the request has" with scenarios {
  scenarios.run(main, settings: ["STUDIO_KEY={studio_key}"], () => {
    (pat, body) = (sign_up("pat").with_header("idempotency-key", "k"), details("Ann and Bo", 4))
    var wrong: List<Text> = [
      studio_key.upper_ascii(),
      "{studio_key}0",
      "{studio_key}, {studio_key}",
    ]
    for at in 0..studio_key.size {
      wrong.push(studio_key[..at])
      wrong.push("{studio_key[..at]}x{studio_key[at + 1..]}")
    }

    for key in wrong {
      expect pat.with_header("studio-key", key).post("/weddings", body).status() == 403
    }

    expect anonymous().with_header("studio-key", studio_key).post("/weddings", body).status() == 401
    expect anonymous().post("/weddings", body).status() == 401
    expect pat.post("/weddings", details("", 0)).status() == 403
    expect scenarios.stored_rows("weddings").is_empty()

    // A repeat needs it too.
    expect pat.with_header("studio-key", studio_key).post("/weddings", body).status() == 201
    expect pat.post("/weddings", body).status() == 403
    expect scenarios.stored_rows("weddings").size == 1
  })
}

test "the key is in no reply, log or stored data" with scenarios {
  scenarios.run(main, autostart: false, () => {
    since = scenarios.checkpoint()
    start(["STUDIO_KEY={studio_key}"])
    pat = sign_up("pat").with_header("idempotency-key", "k")
    for (suffix, pages, status) in [("0", 4, 403), ("", 0, 400), ("", 4, 201), ("", 5, 409)] {
      sender = pat.with_header("studio-key", studio_key + suffix)
      reply = sender.post("/weddings", details("Ann and Bo", pages))
      expect reply.status() == status and not reply.contains(studio_key)
    }

    expect since.places_reached(studio_key) == [] and not since.output().contains(studio_key)
    expect scenarios.count_writes_containing(studio_key) == 0
  })
}

test "with no key set, the header is ignored" with scenarios {
  with_server(() => {
    pat = sign_up("pat").with_header("studio-key", each("", "anything"))
    expect pat.post("/weddings", details("Ann and Bo", 4)).status() == 201
  })
}

test "the server doesn't start with a key of under 16 characters" with scenarios {
  key = each("short", "", "0123456789abcde", "ééééééééééééééé")
  scenarios.run(main, autostart: false, () => {
    ended = scenarios.run_command("STUDIO_KEY={key}")
    expect ended.exit_code == 2 and ended.stderr.contains("STUDIO_KEY")
    expect key.is_empty() or not (ended.stdout + ended.stderr).contains(key)
  })
}

// ## Photos

// A list as a client might write it, for the tests of the JSON's exact form.
const written_list = """
  \{"required_guests": ["Gran", "Uncle Al"], "photos": [
    \{"id": "cake", "taken_at": "2027-06-05T19:00:00Z", "orientation": "landscape"},
    \{"id": "dress", "taken_at": "2027-06-05T11:00:00+02:00", "orientation": "portrait", "people": ["Ann"]},
    \{"id": "suit", "taken_at": "2027-06-05T10:00:00Z", "orientation": "portrait", "people": ["Bo"]},
    \{"id": "kiss", "taken_at": "2027-06-05T14:00:00Z", "orientation": "landscape",
      "people": ["Ann", "Bo"], "duplicate_group": "kiss"},
    \{"id": "kiss-2", "taken_at": "2027-06-05T14:00:01Z", "orientation": "landscape",
      "people": ["Ann", "Bo"], "duplicate_group": "kiss"},
    \{"id": "toast", "taken_at": "2027-06-05T18:00:00Z", "orientation": "landscape", "people": ["Gran"]}
  ]}
  """

test "a new list of photos replaces the old, and names the required guests that it lacks"
    with scenarios {
  with_server(() => {
    pat = sign_up("pat")
    photos = "{create_wedding(pat)}/photos"
    expect pat.get(photos).body == `{"photos":[],"required_guests":[]}`
    expect pat.put(photos, written_list).body
      == `{"photo_count":6,"required_guests_in_no_photo":["Uncle Al"]}`
    expect pat.get(photos).json_at("photos.0.people") == "[]"
    expect pat.get(photos).json_at("photos.1")
      == `{"id":"dress","taken_at":"2027-06-05T09:00:00.000Z","orientation":"portrait","people":["Ann"]}`

    expect pat.put(photos, `{"photos":[],"allow_dropping":true}`).status() == 200
    expect pat.get(photos).int_at("photos.size") == 0
  })
}

test "a list with a mistake in it is refused whole" with scenarios {
  with_server(() => {
    pat = sign_up("pat")
    photos = "{create_wedding(pat)}/photos"
    for (right, wrong, field) in [
      (`"id": "suit"`, `"id": "cake"`, "photos"),
      (`"id": "suit"`, `"id": " "`, "photos[2].id"),
      (`["Bo"]`, `["Bo", "Bo"]`, "photos[2].people"),
      (`"Uncle Al"`, `"Gran"`, "required_guests"),
      ("19:00:00Z", "19:00:00", "photos[0].taken_at"),
      ("portrait", "round", "photos[1].orientation"),
    ] {
      reply = pat.put(photos, written_list.replace(right, wrong))
      expect reply.status() == 400 and reply.text_at("field") == field
    }

    expect pat.get(photos).int_at("photos.size") == 0
  })
}

test "photos survive a crash, even from a camera whose clock was far out" with scenarios {
  with_server(() => {
    pat = sign_up("pat")
    photos = "{create_wedding(pat)}/photos"
    time = each("0000-01-01T00:00:00+23:00", "9999-12-31T23:59:59-23:00")
    expect pat.put(photos, written_list.replace("2027-06-05T19:00:00Z", time)).status() == 200
    listed = pat.get(photos).body
    kill()
    start([])
    expect pat.get(photos).body == listed
  })
}

test "renaming a vetoed photo is refused, in the same words as if nobody had joined"
    with scenarios {
  with_server(() => {
    listed = landscapes("a b c")
    Family { wedding, pat, ann, .. } = gather_family(3, listed)
    expect mark(ann, wedding, `"a":"veto"`).status() == 204
    unjoined = create_wedding(pat)
    expect list_photos(pat, unjoined, listed).status() == 200
    before = pat.get("{wedding}/photos").body

    renamed = landscapes("a-final b c")
    for allow_dropping in [none, some(false)] {
      reply = list_photos(pat, wedding, renamed, ["Gran"], allow_dropping)
      expect reply.status() == 409 and reply.text_at("error") == "would_drop_photos"
      expect reply.text_at("message")
        == `This list would drop 1 photo, starting with "a". Marks don't follow a photo to a new `
          + `id. To go ahead, send "allow_dropping": true.`
      expect list_photos(pat, unjoined, renamed, ["Gran"], allow_dropping).body == reply.body
    }

    expect pat.get("{wedding}/photos").body == before
    expect pages_in(close(pat, wedding)) == "b c"
  })
}

test "dropping is allowed for one request, and adding always is" with scenarios {
  with_server(() => {
    Family { wedding, pat, ann, .. } = gather_family(3, landscapes("a b c"))
    expect mark(ann, wedding, `"a":"veto"`).status() == 204
    expect list_photos(pat, wedding, landscapes("b c"), allow_dropping: true).status() == 200
    expect list_photos(pat, wedding, landscapes("b")).status() == 409
    expect list_photos(pat, wedding, landscapes("a b c d")).status() == 200
    expect pages_in(close(pat, wedding)) == "b c d"
  })
}

test "a list that would drop a photo gets any other refusal first" with scenarios {
  with_server(() => {
    Family { wedding, pat, ann, .. } = gather_family(3, landscapes("a b c"))
    shorter = landscapes("b c")
    expect list_photos(anonymous(), wedding, shorter).status() == 401
    expect list_photos(ann, wedding, shorter).status() == 403
    expect list_photos(sign_up("eve"), wedding, shorter).status() == 404
    expect list_photos(pat, wedding, landscapes("b b")).status() == 400
    expect close(pat, wedding).status() == 200
    late = list_photos(pat, wedding, shorter)
    expect late.status() == 409 and late.text_at("error") == "closed"
  })
}

test "of two lists that each add a photo at once, the later can't drop the earlier's"
    with scenarios {
  with_server(() => {
    pat = sign_up("pat")
    wedding = create_wedding(pat)
    lists = [landscapes("a b"), landscapes("a c")]
    statuses = simulate(
      only: [],
      () => tasks.map_index(2, i => list_photos(pat, wedding, lists[i]).status()),
    )

    expect statuses.sorted() == [200, 409]
    expect pat.get("{wedding}/photos").text_at("photos.1.id")
      == if statuses[0] == 200 { "b" } else { "c" }
  })
}

// The replies are worked out from the lists alone, so they can't depend on Ann's marks.
test "a list is refused just when it drops ids unasked, and the refusal counts them" (seed: u64)
    with scenarios {
  set_time_limit(2m)
  with_server(() => {
    Family { wedding, pat, ann, .. } = gather_family(4, [])
    photos = "{wedding}/photos"
    in_order: List<Str> = [`"q"`, "10", "9", "B", "a", "a ", "é"]
    var rng = random.new(seed), listed = List<Str>()
    for _ in 0..8 {
      var ids = in_order.filter(_ => rng.below(4) > 0)
      rng.shuffle(edit ids)
      is_allowed = rng.below(3) == 0
      before = pat.get(photos).body
      sent = List.filled_by(ids.size, i => photo(ids[i], i))
      reply = list_photos(pat, wedding, sent, allow_dropping: if is_allowed { true } else { none })
      dropped = in_order.filter(id => listed.has(id) and not ids.has(id))
      if is_allowed or dropped.is_empty() {
        expect reply.status() == 200
        expect pat.get(photos).body == `{"photos":` + json.encode(sent) + `,"required_guests":[]}`
        listed = ids
      } else {
        expect reply.status() == 409 and pat.get(photos).body == before
        message = reply.text_at("message")
        expect message.contains("drop {dropped.size} photo")
          and message.contains("\"{dropped[0]}\"")
      }

      id = rng.choice(listed) else continue
      kind = ["favorite", "must_have", "veto"][rng.below(3)]
      expect mark(ann, wedding, "{json.quote(id)}:{json.quote(kind)}").status() == 204
    }
  })
}

test "a list without required guests keeps them, and an empty list of them clears them"
    with scenarios {
  with_server(() => {
    listed = [photo("a", 0), photo("b", 1, people: ["Gran"]), photo("c", 2)]
    Family { wedding, pat, cy, .. } = gather_family(1, listed[..2], ["Gran", "Al"])
    mark_all(cy, wedding, "favorite", "a")
    (photos, is_kept) = ("{wedding}/photos", each(true, false))
    sent: List<Text>? = if is_kept { none } else { some([]) }
    (required, missing, picked) = if is_kept {
      (`["Gran","Al"]`, `["Al"]`, "b")
    } else {
      ("[]", "[]", "a")
    }

    reply = list_photos(pat, wedding, listed, sent)
    expect reply.status() == 200 and reply.json_at("required_guests_in_no_photo") == missing
    expect pat.get(photos).json_at("required_guests") == required
    kill()
    start([])
    expect pat.get(photos).json_at("required_guests") == required
    closed = close(pat, wedding)
    expect pages_in(closed) == picked and closed.json_at("left_out.required_guests") == missing
  })
}

test "a first list without required guests has none, and null is refused" with scenarios {
  with_server(() => {
    pat = sign_up("pat")
    photos = "{create_wedding(pat)}/photos"
    expect pat.put(photos, `{"photos":[],"required_guests":null}`).status() == 400
    ungrouped = `{"photos":[{"id":"a","taken_at":"2027-06-05T12:00:00Z",`
      + `"orientation":"landscape","duplicate_group":null}]}`
    expect pat.put(photos, ungrouped).json_at("required_guests_in_no_photo") == "[]"
    expect pat.get(photos).json_at("required_guests") == "[]"
  })
}

test "the required guests are always the last that were sent in a list that was taken" (seed: u64)
    with scenarios {
  set_time_limit(2m)
  with_server(() => {
    taken = [photo("a", 0), photo("b", 1, people: ["Gran"]), photo("c", 2), photo("d", 3)]
    Family { wedding, pat, ann, .. } = gather_family(1, taken[..2], ["Gran", "Al"])
    names: List<Text> = ["Gran", "Al", "Di"]
    var rng = random.new(seed), required: List<Text> = ["Gran", "Al"]
    for _ in 0..8 {
      guests = rng.sample(names, rng.below(4))
      sent = if rng.below(3) == 0 { some(guests) } else { none }
      allow_dropping = if rng.below(2) == 0 { some(true) } else { none }
      listed = taken[..1 + rng.below(4)]
      match rng.below(8) {
        0 => expect pat.put(wedding, details("Ann and Bo", 1 + rng.below(3))).status() == 200
        1 => expect pat.put("{wedding}/chapters", three_chapters).status() == 200
        2 => expect choose_cover(pat, wedding, "a").status() == 200
        3 => expect list_photos(ann, wedding, listed, sent, allow_dropping).status() == 403
        else => {
          reply = list_photos(pat, wedding, listed, sent, allow_dropping)
          if reply.status() == 200 {
            if sent is not none { required = guests }
            expect reply.json_at("required_guests_in_no_photo") == json.encode(
              required.filter(name => name != "Gran" or not listed.any(it => it.id == "b"))
            )
          } else {
            expect reply.text_at("error") == "would_drop_photos"
          }
        }
      }

      expect pat.get("{wedding}/photos").json_at("required_guests") == json.encode(required)
    }
  })
}

test "a list without required guests can't undo new ones that are sent at the same time"
    with scenarios {
  with_server(() => {
    Family { wedding, pat, .. } = gather_family(1, landscapes("a"), ["Gran", "Al"])
    sent: List<List<Text>?> = [none, some(["Di"])]
    statuses = simulate(
      only: [],
      () => tasks.map_index(2, i => list_photos(pat, wedding, landscapes("a"), sent[i]).status()),
    )

    expect statuses == [200, 200]
    expect pat.get("{wedding}/photos").json_at("required_guests") == `["Di"]`
  })
}

// ## Chapters

test "chapters outlast a new list and a crash, and count the photos that are listed"
    with scenarios {
  with_server(() => {
    pat = sign_up("pat")
    wedding = create_wedding(pat, 6)
    chapters = "{wedding}/chapters"
    expect pat.get(chapters).body == no_chapters
    expect counts_in(pat.put(chapters, three_chapters)) == [0, 0, 0]
    photos = landscapes("p", in_prep) + landscapes("v1 v2", in_vows)
    expect list_photos(pat, wedding, photos).status() == 200
    kill()
    start([])
    expect counts_in(pat.get(chapters)) == [1, 2, 0]
    expect close(pat, wedding).json_at("left_out.chapters") == `["Party"]`
  })
}

test "new chapters replace the old, and are sent back in the same form" with scenarios {
  with_server(() => {
    Family { wedding, pat, .. } = usual_family()
    chapters = "{wedding}/chapters"
    expect pat.put(chapters, three_chapters).json_at("chapters.0")
      == `{"title":"Prep","starts_at":"2027-06-05T10:00:00.000Z","min_photos":1,"photo_count":2}`

    limits = `"min_photos":400,"max_spreads":100`
    reply = pat.put(
      chapters,
      `{"chapters":[{"title":"All","starts_at":"2027-06-05T16:00:00+02:00",` + limits + "}]}",
    )
    expect reply.body
      == `{"chapters":[{"title":"All","starts_at":"2027-06-05T14:00:00.000Z",`
        + limits
        + `,"photo_count":6}]}`
    expect pat.get(chapters).body == reply.body
    expect pat.put(chapters, no_chapters).body == no_chapters
  })
}

test "a photo from the moment that a chapter starts is in it, whatever its offset" with scenarios {
  with_server(() => {
    pat = sign_up("pat")
    wedding = create_wedding(pat)
    body = `{"photos":[{"id":"y","taken_at":"2027-06-05T16:00:00+02:00","orientation":"portrait"}]}`
    expect pat.put("{wedding}/photos", body).status() == 200
    expect counts_in(pat.put("{wedding}/chapters", three_chapters)) == [0, 1, 0]
  })
}

// Each title has 100 characters, which take as many bytes as they can.
fn many_chapters(count: Int) -> Text {
  chapters = json.pretty(json.encode(List.filled_by(count, i => chapter_from(10 + i, 400, 100))))
  `{"chapters":`
    + chapters.replace("from ", `\ud83d\udc8d`.repeat(98)).replace("  ", "      ")
    + "}"
}

test "chapters with a mistake in them are refused whole" with scenarios {
  with_server(() => {
    pat = sign_up("pat")
    chapters = "{create_wedding(pat)}/chapters"
    expect pat.put(chapters, many_chapters(50)).int_at("chapters.size") == 50
    before = pat.put(chapters, three_chapters).body
    var bodies: List<Text> = [many_chapters(51), "\{}", `{"chapters":null}`]
    for time in ["16:00:00+02:00", "13:00:00Z", "18:00:00"] {
      bodies.push(three_chapters.replace("18:00:00Z", time))
    }

    for title in ["Prep", "", " ", "x".repeat(101)] {
      bodies.push(three_chapters.replace("Party", title))
    }

    for field in [
      `"min_photos":-1`,
      `"min_photos":401`,
      `"min_photos":1.5`,
      `"min_photos":null`,
      `"max_spreads":0`,
      `"max_spreads":101`,
      `"max_spreads":null`,
      `"photo_count":0`,
    ] {
      bodies.push(three_chapters_with("Vows", field))
    }

    for body in bodies {
      expect pat.put(chapters, body).status() == 400 and pat.get(chapters).body == before
    }
  })
}

test "only the photographer sees or sets the chapters, and closing fixes them" with scenarios {
  with_server(() => {
    Family { wedding, pat, ann, cy, .. } = usual_family()
    chapters = "{wedding}/chapters"
    before = pat.put(chapters, three_chapters).body
    for (caller, status) in [(ann, 403), (cy, 403), (sign_up("eve"), 404), (anonymous(), 401)] {
      expect caller.get(chapters).status() == status
      expect caller.put(chapters, no_chapters).status() == status
    }

    expect close(pat, wedding).status() == 200
    late = pat.put(chapters, no_chapters)
    expect late.status() == 409 and late.text_at("error") == "closed"
    expect pat.get(chapters).body == before
  })
}

// ## People

test "the family sees the photos but not who is required, and manages nothing" with scenarios {
  with_server(() => {
    Family { wedding, ann, cy, .. } = usual_family()
    for (voter, role) in [(ann, "partner"), (cy, "relative")] {
      expect voter.get("/weddings").text_at("weddings.0.role") == role
      photos = voter.get("{wedding}/photos")
      expect photos.int_at("photos.size") == 6 and not photos.contains("required_guests")
      expect list_photos(voter, wedding, usual_photos()).status() == 403
      expect voter.put(wedding, details("Mine", 8)).status() == 403
      expect voter.delete(wedding).status() == 403
      expect invite(voter, wedding, "Di", "relative").status() == 403
    }
  })
}

test "nobody has two parts in a wedding, and it has no third partner" with scenarios {
  with_server(() => {
    Family { wedding, pat, cy, .. } = usual_family()
    expect invite(pat, wedding, "Di", "partner").status() == 409
    expect invite(pat, wedding, "Di", "photographer").status() == 400
    invitation = invite(pat, wedding, "Di", "relative")
    expect accept(pat, invitation).status() == 409 and accept(cy, invitation).status() == 409
    expect accept(sign_up("di"), invitation).status() == 200
  })
}

test "when two people accept one invitation at once, only one joins" with scenarios {
  with_server(() => {
    (pat, rivals) = (sign_up("pat"), [sign_up("ann"), sign_up("eve")])
    invitation = invite(pat, create_wedding(pat), "Ann", "partner")
    statuses =
      simulate(only: [], () => tasks.map_index(2, i => accept(rivals[i], invitation).status()))
    expect statuses.sorted() == [200, 404]
  })
}

test "an invitation is listed until it's withdrawn, and then its code doesn't work" with scenarios {
  with_server(() => {
    Family { wedding, pat, ann, .. } = usual_family()
    invitation = invite(pat, wedding, "Di", "relative")
    expect pat.get("{wedding}/people").text_at("invitations.0.name") == "Di"
    expect ann.get("{wedding}/people").status() == 403

    path = "{wedding}/invitations/{invitation.text_at("id")}"
    expect ann.delete(path).status() == 403 and pat.delete(path).status() == 204
    expect pat.get("{wedding}/people").int_at("invitations.size") == 0
    expect accept(sign_up("di"), invitation).status() == 404
  })
}

test "the photographer can remove a relative, but not a partner" with scenarios {
  with_server(() => {
    Family { wedding, pat, ann, cy, .. } = usual_family()
    expect pat.delete(voter_path(pat, wedding, "ann")).status() == 409
    expect ann.delete(voter_path(pat, wedding, "cy")).status() == 403
    expect pat.delete(voter_path(pat, wedding, "cy")).status() == 204
    expect ann.get(wedding).status() == 200 and cy.get(wedding).status() == 404
  })
}

// ## Marks

test "a voter sets, changes and clears their own marks" with scenarios {
  with_server(() => {
    Family { wedding, ann, bo, .. } = usual_family()
    expect mark(ann, wedding, `"kiss":"veto","cake":"favorite","suit":"favorite"`).status() == 204
    expect mark(ann, wedding, `"cake":"must_have","suit":null`).status() == 204
    expect ann.get("{wedding}/marks").body == `{"marks":{"kiss":"veto","cake":"must_have"}}`
    expect bo.get("{wedding}/marks").body == `{"marks":{}}`
  })
}

test "a relative has only favorites, the photographer has no marks, and a refusal saves nothing"
    with scenarios {
  with_server(() => {
    Family { wedding, pat, cy, .. } = usual_family()
    expect mark(cy, wedding, `"cake":"favorite","kiss":"veto"`).status() == 403
    expect mark(cy, wedding, `"cake":"favorite","kiss":"must_have"`).status() == 403
    expect mark(cy, wedding, `"cake":"favorite","moon":"favorite"`).status() == 422
    expect mark(cy, wedding, `"cake":"favorite","cake":null`).status() == 400
    expect cy.get("{wedding}/marks").body == `{"marks":{}}`
    expect mark(pat, wedding, `"cake":"favorite"`).status() == 403
    expect pat.get("{wedding}/marks").status() == 403
  })
}

test "marks that are sent at the same time are all kept" with scenarios {
  with_server(() => {
    Family { wedding, ann, bo, .. } = usual_family()
    sent = [(ann, `"kiss":"veto"`), (ann, `"cake":"veto"`), (bo, `"kiss":"favorite"`)]
    statuses = simulate(
      only: [],
      () => tasks.map_index(3, i => mark(sent[i].0, wedding, sent[i].1).status()),
    )
    expect statuses == [204, 204, 204]
    for (voter, marks) in sent { expect voter.get("{wedding}/marks").body.contains(marks) }
  })
}

// This runs in two worlds, and Ann marks in only one. Then the others try every route, and the test
// fails if they're sent anything different.
test "until closing, nobody else can tell that Ann has marked anything" with scenarios {
  set_time_limit(2m)
  two_worlds.run(with_server, except: ["POST /weddings/:wedding_id/close"], worlds => {
    Family { wedding, pat, ann, bo, cy } = usual_family()
    _ = worlds.secretly(
      owner: ann,
      outsiders: [pat, bo, cy, anonymous()],
      () => mark(ann, wedding, `"kiss":"veto","cake":"must_have","suit":"favorite"`),
    )
    expect choose_cover(pat, wedding, "kiss cake suit").body == choices("kiss cake suit")
  })
}

test "a retried acceptance or mark gets its first answer" with scenarios {
  with_server(() => {
    Family { wedding, pat, .. } = usual_family()
    (invitation, di) = (invite(pat, wedding, "Di", "relative"), sign_up("di"))
    for _ in 0..2 {
      expect accept(di.with_header("idempotency-key", "join"), invitation).status() == 200
      expect mark(di.with_header("idempotency-key", "mark"), wedding, `"cake":"favorite"`).status()
        == 204
    }
  })
}

test "a list has at most 10,000 photos, and a ballot as many marks" with scenarios {
  set_time_limit(2m)
  with_server(() => {
    Family { wedding, pat, ann, .. } = usual_family()
    expect mark(ann, wedding, `"cake":"veto"`).status() == 204
    photos = List.filled_by(10_001, i => photo("{i}", 0, :portrait))
    expect list_photos(pat, wedding, photos, allow_dropping: true).status() == 400
    expect list_photos(pat, wedding, photos[..10_000], allow_dropping: true).status() == 200

    every_photo = List.filled_by(10_000, i => "\"{i}\":\"favorite\"").join(",")
    expect mark(ann, wedding, every_photo).text_at("error") == "too_many_marks"
    expect mark(ann, wedding, every_photo + `,"cake":null`).status() == 204
  })
}

// ## Closing

test "closing makes the album, and only the photographer is told what was left out" with scenarios {
  with_server(() => {
    Family { wedding, pat, ann, bo, cy } = usual_family(page_count: 3)
    expect mark(ann, wedding, `"kiss":"veto","dress":"must_have"`).status() == 204
    expect mark(bo, wedding, `"kiss":"must_have","kiss-2":"favorite"`).status() == 204
    expect mark(cy, wedding, `"kiss":"favorite","kiss-2":"favorite","cake":"favorite"`).status()
      == 204
    expect cy.get("{wedding}/album").status() == 409 and close(ann, wedding).status() == 403

    closed = close(pat, wedding)
    expect pages_in(closed) == "dress+suit kiss-2 toast"
    expect closed.json_at("left_out") == `{"required_guests":["Uncle Al"],"must_haves":["kiss"]}`
    expect closed.json_at("spreads.0.right.slots.0.alternates") == "[]"
    expect closed.json_at("spreads.1.left.slots.0.alternates") == `["cake"]`
    expect pat.get("{wedding}/album").body == closed.body
    for voter in [ann, bo, cy] {
      seen = voter.get("{wedding}/album")
      expect pages_in(seen) == pages_in(closed) and not seen.contains("left_out")
      expect not seen.contains("alternates")
    }
  })
}

test "liking Bo's must-haves costs Ann none of her own, though it gives him an odd page"
    with scenarios {
  with_server(() => {
    (page_count, anns_share) = each((4, 2), (3, 1))
    photos = landscapes("a1 a2 a3 a4 b1 b2 b3 b4")
    Family { wedding, pat, ann, bo, .. } = gather_family(page_count, photos)
    for i in 1..=4 {
      expect mark(ann, wedding, "\"a{i}\":\"must_have\",\"b{i}\":\"favorite\"").status() == 204
      expect mark(bo, wedding, "\"b{i}\":\"must_have\"").status() == 204
    }

    closed = close(pat, wedding)
    pages = pages_in(closed)
    expect (pages.count("a"), pages.count("b")) == (anns_share, 2)
    expect closed.json_at("left_out.must_haves")
      == json.encode(photos.map(it => it.id).filter(id => not pages.contains(id)))
  })
}

test "among favorites, a partner's must-have still counts as her share" with scenarios {
  with_server(() => {
    Family { wedding, pat, ann, cy, .. } = gather_family(2, landscapes("a b c"))
    expect mark(ann, wedding, `"a":"must_have","b":"favorite"`).status() == 204
    expect mark(cy, wedding, `"c":"favorite"`).status() == 204
    expect pages_in(close(pat, wedding)) == "a c"
  })
}

// The proofs stop short of the JSON, and of how much each stored favorite counts.
test "each person is sent the album that their wedding's photos and marks make" (sketch: Sketch)
    with scenarios {
  set_time_limit(2m)
  with_server(() => {
    (photos, required_guests) = (sketch.catalog().photos, sketch.catalog().required_guests)
    Family { wedding, pat, ann, bo, cy } = gather_family(sketch.page_count, photos, required_guests)
    voters = [ann, bo, cy, add_voter(pat, wedding, "di", "relative")]
    for i, ballot in sketch.ballots() {
      body = json.encode(MarksResponse { marks: ballot.marks })
      expect voters[i].patch("{wedding}/marks", body).status() == 204
    }

    chapters = json.object().put("chapters", sketch.chapters()).finish()
    if sketch.has_chapters {
      expect pat.put("{wedding}/chapters", chapters).status() == 200
    }

    chosen = sketch.cover_choices().filter(id => photos.any(it => it.id == id))
    expect choose_cover(pat, wedding, chosen.join(" ")).status() == 200

    // At another wedding, Cy vetoes photos that have the same ids.
    other = create_wedding(pat)
    expect list_photos(pat, other, photos, required_guests).status() == 200
    expect accept(cy, invite(pat, other, "cy", "partner")).status() == 200
    vetoes = photos.map(it => "\"{it.id}\":\"veto\"")
    expect mark(cy, other, vetoes.join(",")).status() == 204

    made =
      album.make(sketch.catalog(), sketch.page_count, sketch.ballots(), sketch.chapters(), chosen)
    expect close(pat, wedding).body == json.encode(spreads.for_photographer(made))
    for voter in voters {
      expect voter.get("{wedding}/album").body == json.encode(spreads.for_family(made))
    }

    expect close(pat, other).int_at("pages_used") == 0
  })
}

test "closing is final" with scenarios {
  with_server(() => {
    Family { wedding, pat, ann, cy, .. } = usual_family()
    expect mark(cy, wedding, `"kiss-2":"favorite"`).status() == 204
    album = close(pat, wedding).body
    expect ann.get(wedding).json_at("is_closed") == "true"
    expect mark(ann, wedding, `"cake":"veto"`).status() == 409
    expect list_photos(pat, wedding, usual_photos()).status() == 409
    expect pat.put(wedding, details("Longer", 8)).status() == 409
    expect pat.delete(voter_path(pat, wedding, "cy")).status() == 204
    expect close(pat, wedding).body == album
  })
}

test "someone who joins after closing sees the album, and can mark nothing" with scenarios {
  with_server(() => {
    Family { wedding, pat, .. } = gather_family(2, landscapes("a b"))
    expect close(pat, wedding).status() == 200
    di = add_voter(pat, wedding, "di", "relative")
    seen = di.get("{wedding}/album")
    expect pages_in(seen) == "a b"
    expect not seen.contains("alternates") and not seen.contains("left_out")
    late = mark(di, wedding, `"a":"favorite"`)
    expect late.status() == 409 and late.text_at("error") == "closed"
  })
}

test "closing again stores nothing, whatever its idempotency key" with scenarios {
  with_server(() => {
    Family { wedding, pat, .. } = usual_family()
    album = close(pat, wedding).body
    row_count = scenarios.stored_rows().size
    for key in ["a", "b", "a"] {
      expect close(pat.with_header("idempotency-key", key), wedding).body == album
    }

    expect scenarios.stored_rows().size == row_count
  })
}

test "a removed relative's favorites don't count" with scenarios {
  with_server(() => {
    Family { wedding, pat, cy, .. } = usual_family()
    expect mark(cy, wedding, `"kiss-2":"favorite"`).status() == 204
    is_removed = each(false, true)
    if is_removed {
      expect pat.delete(voter_path(pat, wedding, "cy")).status() == 204
    }

    expect pages_in(close(pat, wedding)).contains("kiss-2") == not is_removed
  })
}

test "a veto outlasts its photo being unlisted, and its partner's account" with scenarios {
  with_server(() => {
    Family { wedding, pat, ann, .. } = usual_family(page_count: 9)
    expect mark(ann, wedding, `"cake":"veto"`).status() == 204
    expect list_photos(pat, wedding, [], allow_dropping: true).status() == 200
    expect list_photos(pat, wedding, usual_photos()).status() == 200
    expect ann.delete("/me").status() == 204
    wait(day)
    expect pat.get("{wedding}/people").int_at("voters.size") == 2
    expect pages_in(close(pat, wedding)) == "dress+suit kiss toast"
  })
}

test "whoever takes a departed partner's seat can't see or clear their marks" with scenarios {
  with_server(() => {
    Family { wedding, pat, ann, .. } = gather_family(1, landscapes("a b c"))
    expect mark(ann, wedding, `"a":"veto","c":"must_have"`).status() == 204
    expect ann.delete("/me").status() == 204
    wait(1h)

    eve = add_voter(pat, wedding, "eve", "partner")
    expect eve.get("{wedding}/marks").body == `{"marks":{}}`
    expect mark(eve, wedding, `"a":"must_have","b":"favorite","c":null`).status() == 204

    closed = close(pat, wedding)
    expect pages_in(closed) == "c"
    expect closed.json_at("spreads.0.left.slots.0.alternates") == `["b"]`
    expect closed.json_at("left_out.must_haves") == `["a"]`
  })
}

test "a veto that's saved while the album is being picked is honored" with scenarios {
  with_server(() => {
    Family { wedding, pat, ann, .. } = usual_family(page_count: 9)
    replies = simulate(only: [], () => tasks.map_index(2, i => {
      if i == 0 { mark(ann, wedding, `"cake":"veto"`) } else { close(pat, wedding) }
    }))

    outcome = (replies[0].status(), pages_in(replies[1]))
    expect outcome is (204, "dress+suit kiss toast") | (409, "dress+suit kiss toast cake")
  })
}

// This runs many times, with the server's tasks in other orders, and with crashes and disk faults.
test "whatever fails, a veto that races with closing is either refused or honored" with scenarios {
  set_time_limit(2m)
  with_server(() => {
    Family { wedding, pat, ann, .. } = usual_family(page_count: 9)
    replies = simulate(() => tasks.map_index(3, i => {
      if i == 1 { mark(ann, wedding, `"cake":"veto"`) } else { close(pat, wedding) }
    }))

    album = close(pat, wedding)
    is_vetoed = ann.get("{wedding}/marks").contains("cake")
    if replies[1].end is :status(204) { expect is_vetoed }
    expect pages_in(album)
      == if is_vetoed { "dress+suit kiss toast" } else { "dress+suit kiss toast cake" }
    for reply in [replies[0], replies[2]] {
      if reply.end is :status(200) { expect reply.body == album.body }
    }
  })
}

// Ann vetoes a photo in one world, and Bo does in the other.
test "nobody can tell which partner vetoed a photo" with scenarios {
  set_time_limit(2m)
  chapters = each(no_chapters, three_chapters)
  two_worlds.run(with_server, worlds => {
    Family { wedding, pat, ann, bo, cy } = usual_family()
    expect mark(cy, wedding, `"cake":"favorite"`).status() == 204
    _ = worlds.secretly_either(
      owner: ann,
      outsiders: [pat, cy, anonymous()],
      () => mark(ann, wedding, `"cake":"veto"`),
      () => mark(bo, wedding, `"cake":"veto"`),
    )
    expect pat.put(wedding, details("Ann and Bo", 5)).status() == 200
    expect pat.put("{wedding}/chapters", chapters).status() == 200
    expect choose_cover(pat, wedding, "cake toast").status() == 200
    expect close(pat, wedding).status() == 200
  })
}

// In one world Ann vetoes Bo's must-have and Gran's only photo, and in the other they change
// places.
test "nor when it was the other's must-have or a guest's only photo, even if one of them leaves"
    with scenarios {
  set_time_limit(2m)
  ann_leaves = each(false, true)
  two_worlds.run(with_server, worlds => {
    Family { wedding, pat, ann, bo, cy } = usual_family(page_count: 9)
    expect mark(ann, wedding, `"kiss-2":"favorite"`).status() == 204
    _ = worlds.secretly_either(
      owner: bo,
      outsiders: [pat, cy, anonymous()],
      () => overrule(ann, bo, wedding),
      () => overrule(bo, ann, wedding),
    )

    if ann_leaves {
      expect ann.delete("/me").status() == 204
      wait(1h)
    }

    expect pat.put(wedding, details("Ann and Bo", 8)).status() == 200
    expect pat.put("{wedding}/chapters", no_chapters).status() == 200
    expect choose_cover(pat, wedding, "cake toast suit").status() == 200
    closed = close(pat, wedding)
    expect pages_in(closed) == if ann_leaves { "dress+suit kiss" } else { "dress+suit kiss-2" }
    expect closed.text_at("cover.id") == "suit"
    expect closed.json_at("left_out")
      == `{"required_guests":["Gran","Uncle Al"],"must_haves":["cake"]}`
  })
}

fn overrule(vetoer: TestClient, other: TestClient, wedding: Str) -> Reply {
  expect mark(other, wedding, `"cake":"must_have"`).status() == 204
  mark(vetoer, wedding, `"cake":"veto","toast":"veto"`)
}

// ## Albums in chapters

fn divided_family(
  page_count: Int,
  photos: [Photo],
  chapters: Str = three_chapters,
  required_guests: List<Text>? = none,
) -> Family {
  family = gather_family(page_count, photos, required_guests)
  expect family.pat.put("{family.wedding}/chapters", chapters).status() == 200
  family
}

// x is from before Prep, and y from the moment that Vows starts.
const at_the_edges: List<Photo> = [
  photo("x", time_of_day(9), :portrait),
  photo("y", time_of_day(14), :portrait),
  photo("v1", in_vows),
  photo("d1", in_party),
]

test "each chapter begins a spread, and everyone sees its title" with scenarios {
  with_server(() => {
    Family { wedding, pat, cy, .. } = divided_family(5, at_the_edges)
    expect counts_in(pat.get("{wedding}/chapters")) == [1, 2, 1]
    closed = close(pat, wedding)
    kill()
    start([])
    seen = cy.get("{wedding}/album")
    for reply in [closed, seen] {
      expect pages_in(reply) == "x - y v1 d1" and titles_in(reply) == ["Prep", "Vows", "Party"]
    }

    expect closed.json_at("left_out.chapters") == "[]"
    expect not seen.contains("left_out") and pat.get("{wedding}/album").body == closed.body
  })
}

test "an empty list removes the chapters" with scenarios {
  with_server(() => {
    Family { wedding, pat, .. } = divided_family(5, at_the_edges)
    expect pat.put("{wedding}/chapters", no_chapters).status() == 200
    closed = close(pat, wedding)
    expect pages_in(closed) == "x+y v1 d1" and not closed.contains("chapter")
  })
}

test "favorites don't crowd out a chapter, unless its minimum is 0" with scenarios {
  with_server(() => {
    wants_prep = each(true, false)
    chapters = if wants_prep {
      Text(three_chapters)
    } else {
      three_chapters_with("Prep", `"min_photos":0`)
    }

    photos = landscapes("p", in_prep)
      + landscapes("v1 v2 v3 v4 v5 v6", in_vows)
      + landscapes("d1", in_party)
    Family { wedding, pat, ann, cy, .. } = divided_family(6, photos, chapters)
    mark_all(cy, wedding, "favorite", "v1 v2 v3 v4 v5 v6")
    mark_all(ann, wedding, "favorite", "v1 v2")
    closed = close(pat, wedding)
    pages = pages_in(closed)
    expect closed.json_at("left_out.chapters") == "[]"
    if wants_prep {
      expect pages == "p - v1 v2 d1"
    } else {
      expect pages.words().list() is ["v1", "v2", _, _, "d1"] and pages.count("v") == 4
    }
  })
}

test "a chapter gets as much of its minimum as fits" with scenarios {
  with_server(() => {
    (page_count, dances, short) = each((8, 4, "[]"), (7, 3, `["Party"]`))
    chapters = three_chapters_with("Party", `"min_photos":4`)
    photos = landscapes("p", in_prep)
      + landscapes("v1 v2 v3 v4", in_vows)
      + landscapes("d1 d2 d3 d4", in_party)
    Family { wedding, pat, ann, cy, .. } = divided_family(page_count, photos, chapters)
    mark_all(cy, wedding, "favorite", "v1 v2 v3 v4")
    mark_all(ann, wedding, "favorite", "v1 v2")
    closed = close(pat, wedding)
    pages = pages_in(closed)
    expect pages.starts_with("p - v1 v2 d") and pages.count("d") == dances
    expect closed.int_at("pages_used") == page_count
    expect closed.json_at("left_out.chapters") == short
  })
}

test "a chapter's limit on spreads binds even must-haves" with scenarios {
  with_server(() => {
    chapters = three_chapters_with("Vows", `"max_spreads":1`)
    photos = landscapes("p", in_prep) + landscapes("v1 v2 v3", in_vows) + landscapes("d1", in_party)
    Family { wedding, pat, ann, cy, .. } = divided_family(10, photos, chapters)
    mark_all(ann, wedding, "must_have", "v1 v2 v3")
    mark_all(cy, wedding, "favorite", "v1 v3")
    closed = close(pat, wedding)
    expect pages_in(closed) == "p - v1 v3 d1" and closed.json_at("left_out.must_haves") == `["v2"]`
    for side in ["left", "right"] {
      expect closed.json_at("spreads.1.{side}.slots.0.alternates") == `["v2"]`
    }
  })
}

test "a chapter that gives way to a must-have and a required guest is reported" with scenarios {
  with_server(() => {
    photos = [photo("p", in_prep), photo("v1", in_vows, people: ["Gran"]), photo("d1", in_party)]
    Family { wedding, pat, ann, cy, .. } = divided_family(4, photos, required_guests: ["Gran"])
    mark_all(cy, wedding, "favorite", "p")
    mark_all(ann, wedding, "must_have", "d1")
    closed = close(pat, wedding)
    expect pages_in(closed) == "v1 - d1"
    expect closed.json_at("left_out")
      == `{"required_guests":[],"must_haves":[],"chapters":["Prep"]}`
    expect closed.json_at("spreads.0.left.slots.0.alternates") == "[]"
  })
}

test "a chapter that's lost to a veto is reported just like one that's lost to a near duplicate"
    with scenarios {
  with_server(() => {
    is_vetoed = each(true, false)
    group = if is_vetoed { "" } else { "g" }
    photos = [
      photo("p", in_prep),
      photo("v1", in_vows, group: group),
      photo("d1", in_party, group: group),
    ]
    Family { wedding, pat, ann, cy, .. } = divided_family(6, photos)
    if is_vetoed {
      mark_all(ann, wedding, "veto", "v1")
    } else {
      mark_all(cy, wedding, "favorite", "d1")
    }

    expect counts_in(pat.get("{wedding}/chapters")) == [1, 1, 1]
    closed = close(pat, wedding)
    expect pages_in(closed) == "p - d1" and titles_in(closed) == ["Prep", "Party"]
    expect closed.json_at("left_out")
      == `{"required_guests":[],"must_haves":[],"chapters":["Vows"]}`
  })
}

test "chapters that race with closing are either refused or followed" with scenarios {
  with_server(() => {
    Family { wedding, pat, .. } = gather_family(5, at_the_edges)
    replies = simulate(only: [], () => tasks.map_index(2, i => {
      if i == 0 { pat.put("{wedding}/chapters", three_chapters) } else { close(pat, wedding) }
    }))

    outcome = (replies[0].status(), pages_in(replies[1]))
    expect outcome is (200, "x - y v1 d1") | (409, "x+y v1 d1")
  })
}

// ## The cover

// The album has two pages, and Cy likes a and b.
fn cover_family(photos: [Photo], required_guests: List<Text>? = none) -> Family {
  family = gather_family(2, photos, required_guests)
  mark_all(family.cy, family.wedding, "favorite", "a b")
  family
}

test "new choices of cover replace the old, and outlast a new list and a crash" with scenarios {
  with_server(() => {
    Family { wedding, pat, .. } = cover_family(landscapes("a b c d e f"))
    expect pat.get("{wedding}/cover").body == `{"choices":[]}`
    for ids in ["f a e b c", "", "e c"] {
      reply = choose_cover(pat, wedding, ids)
      expect reply.status() == 200 and reply.body == choices(ids)
      expect pat.get("{wedding}/cover").body == choices(ids)
    }

    expect list_photos(pat, wedding, landscapes("c"), allow_dropping: true).status() == 200
    kill()
    start([])
    expect pat.get("{wedding}/cover").body == `{"choices":["e","c"]}`
  })
}

test "choices of cover with a mistake in them are refused whole" with scenarios {
  with_server(() => {
    Family { wedding, pat, .. } = cover_family(landscapes("a b c d e f"))
    expect choose_cover(pat, wedding, "c").status() == 200
    for ids in ["a b c d e f", "d d", "zz zz", "a b c d e zz", "x".repeat(101)] {
      expect choose_cover(pat, wedding, ids).status() == 400
    }

    for body in [
      `{"choices":`,
      `{}`,
      `{"choices":null}`,
      `{"choices":"d"}`,
      `{"choices":[4]}`,
      `{"choices":[" "]}`,
      `{"choices":[],"cover":"d"}`,
    ] {
      expect pat.put("{wedding}/cover", body).status() == 400
    }

    for ids in ["d zz", "D"] {
      reply = choose_cover(pat, wedding, ids)
      expect reply.status() == 422 and reply.text_at("error") == "unknown_photo"
    }

    expect pat.get("{wedding}/cover").body == choices("c")
  })
}

test "only the photographer sees or makes the choices of cover, and closing fixes them"
    with scenarios {
  with_server(() => {
    Family { wedding, pat, ann, cy, .. } = cover_family(landscapes("a b c d e f"))
    expect choose_cover(pat, wedding, "c").status() == 200
    for (caller, status) in [(ann, 403), (cy, 403), (sign_up("eve"), 404), (anonymous(), 401)] {
      expect caller.get("{wedding}/cover").status() == status
      for id in ["d", "zz"] { expect choose_cover(caller, wedding, id).status() == status }
    }

    expect close(pat, wedding).status() == 200
    for ids in ["d", "zz", ""] {
      late = choose_cover(pat, wedding, ids)
      expect late.status() == 409 and late.text_at("error") == "closed"
    }

    expect pat.get("{wedding}/cover").body == choices("c")
  })
}

test "everyone sees the cover, which may be a portrait and takes no page" with scenarios {
  with_server(() => {
    photos = landscapes("a b") + [photo("c", 120, :portrait)] + landscapes("d e f", from: 180)
    Family { wedding, pat, cy, .. } = cover_family(photos)
    expect choose_cover(pat, wedding, "c d").body == `{"choices":["c","d"]}`
    expect pat.get("{wedding}/cover").body == `{"choices":["c","d"]}`
    for reply in [close(pat, wedding), cy.get("{wedding}/album")] {
      expect pages_in(reply) == "a b" and reply.int_at("pages_used") == 2
      expect reply.json_at("cover")
        == `{"id":"c","taken_at":"1970-01-01T02:00:00.000Z","orientation":"portrait","people":[]}`
    }
  })
}

test "the cover may also be on a page" with scenarios {
  with_server(() => {
    Family { wedding, pat, .. } = cover_family(landscapes("a b c d e f"))
    expect choose_cover(pat, wedding, "b c").status() == 200
    closed = close(pat, wedding)
    expect closed.text_at("cover.id") == "b" and pages_in(closed) == "a b"
  })
}

test "a choice is passed over while it's off the list" with scenarios {
  with_server(() => {
    Family { wedding, pat, .. } = cover_family(landscapes("a b c d e f"))
    expect choose_cover(pat, wedding, "d c").status() == 200
    expect list_photos(pat, wedding, landscapes("a b c e f"), allow_dropping: true).status() == 200
    expect pat.get("{wedding}/cover").body == choices("d c")
    is_back = each(false, true)
    if is_back {
      expect list_photos(pat, wedding, landscapes("a b c d e f")).status() == 200
    }

    expect close(pat, wedding).text_at("cover.id") == if is_back { "d" } else { "c" }
  })
}

test "a choice that has left the list can't be sent again, and its must-have is reported"
    with scenarios {
  with_server(() => {
    Family { wedding, pat, ann, .. } = gather_family(2, landscapes("a b c"))
    mark_all(ann, wedding, "must_have", "c")
    expect choose_cover(pat, wedding, "c b").status() == 200
    expect list_photos(pat, wedding, landscapes("a b"), allow_dropping: true).status() == 200

    again = choose_cover(pat, wedding, "c a")
    expect again.status() == 422 and again.text_at("error") == "unknown_photo"
    expect pat.get("{wedding}/cover").body == choices("c b")

    closed = close(pat, wedding)
    expect pages_in(closed) == "a b" and closed.text_at("cover.id") == "b"
    expect closed.json_at("left_out.must_haves") == `["c"]`
  })
}

test "if no choice can be used, the cover is null, even after a crash" with scenarios {
  with_server(() => {
    Family { wedding, pat, cy, .. } = cover_family(landscapes("a b c d e f"))
    expect choose_cover(pat, wedding, "d").status() == 200
    expect list_photos(pat, wedding, landscapes("a b c e f"), allow_dropping: true).status() == 200
    closed = close(pat, wedding)
    kill()
    start([])
    for reply in [closed, cy.get("{wedding}/album")] {
      expect reply.body.contains(`"cover":null`) and pages_in(reply) == "a b"
    }
  })
}

test "once the choices are removed, the album has no field for a cover" with scenarios {
  with_server(() => {
    Family { wedding, pat, cy, .. } = cover_family(landscapes("a b c d e f"))
    for ids in ["c", ""] { expect choose_cover(pat, wedding, ids).status() == 200 }
    for reply in [close(pat, wedding), cy.get("{wedding}/album")] {
      expect pages_in(reply) == "a b" and not reply.contains("cover")
    }
  })
}

test "a guest and a chapter that are only on the cover are reported" with scenarios {
  with_server(() => {
    gran = photo("c", time_of_day(18), people: ["Gran"])
    photos = landscapes("a b", in_vows) + [gran] + landscapes("d e f", in_party)
    chapters = `{"chapters":[{"title":"Vows","starts_at":"2027-06-05T14:00:00Z"},`
      + `{"title":"Party","starts_at":"2027-06-05T18:00:00Z"}]}`
    Family { wedding, pat, ann, .. } = cover_family(photos, ["Gran"])
    mark_all(ann, wedding, "must_have", "a b")
    expect pat.put("{wedding}/chapters", chapters).status() == 200
    expect choose_cover(pat, wedding, "c").status() == 200
    closed = close(pat, wedding)
    expect closed.text_at("cover.id") == "c" and pages_in(closed) == "a b"
    expect closed.json_at("left_out")
      == `{"required_guests":["Gran"],"must_haves":[],"chapters":["Party"]}`
  })
}

test "the choices and the cover outlast a crash" with scenarios {
  with_server(() => {
    Family { wedding, pat, .. } = cover_family(landscapes("a b c d e f"))
    expect choose_cover(pat, wedding, "e c").status() == 200
    kill()
    start([])
    expect pat.get("{wedding}/cover").body == choices("e c")
    expect close(pat, wedding).text_at("cover.id") == "e"
    expect choose_cover(pat, wedding, "c").text_at("error") == "closed"
    kill()
    start([])
    expect pat.get("{wedding}/cover").body == choices("e c")
    expect pat.get("{wedding}/album").text_at("cover.id") == "e"
  })
}

test "a vetoed choice is passed over, even if it's the other partner's must-have" with scenarios {
  with_server(() => {
    Family { wedding, pat, ann, bo, .. } = cover_family(landscapes("a b c d e f"))
    mark_all(ann, wedding, "veto", "c")
    expect choose_cover(pat, wedding, "c d e").status() == 200
    mark_all(ann, wedding, "veto", "d")
    mark_all(bo, wedding, "must_have", "c")
    expect close(pat, wedding).text_at("cover.id") == "e"
  })
}

test "a choice is passed over if its near duplicate is on a page, but not if it's there itself"
    with scenarios {
  with_server(() => {
    Family { wedding, pat, cy, .. } = usual_family()
    mark_all(cy, wedding, "favorite", "kiss-2")
    expect choose_cover(pat, wedding, "kiss kiss-2 cake").status() == 200
    closed = close(pat, wedding)
    expect pages_in(closed) == "dress+suit kiss-2 toast cake"
    expect closed.json_at("cover") == closed.json_at("spreads.0.right.slots.0.photo")
  })
}

test "new choices and a veto that race with closing are each either refused or followed"
    with scenarios {
  with_server(() => {
    Family { wedding, pat, ann, .. } = cover_family(landscapes("a b c d e f"))
    expect choose_cover(pat, wedding, "c d").status() == 200
    replies = simulate(only: [], () => tasks.map_index(3, i => match i {
      0 => choose_cover(pat, wedding, "e f")
      1 => mark(ann, wedding, `"c":"veto","e":"veto"`)
      else => close(pat, wedding)
    }))

    outcome = (replies[0].status(), replies[1].status(), replies[2].text_at("cover.id"))
    expect outcome is (409, 409, "c") | (409, 204, "d") | (200, 409, "e") | (200, 204, "f")
  })
}

// ## Every route

// Creates one wedding and its people. The tests below find each route by themselves.
fn set_up_customer(name: Str) -> Customer {
  (photographer, spare) = (sign_up(name), log_in(name))
  (wedding, gran) = (create_wedding(photographer), "{name}'s gran")
  expect list_photos(photographer, wedding, usual_photos(gran), [gran, "Uncle Al"]).status() == 200
  chapters = three_chapters.replace("Vows", "{name}'s vows")
  expect photographer.put("{wedding}/chapters", chapters).status() == 200
  expect choose_cover(photographer, wedding, "kiss toast").status() == 200
  relative = add_voter(photographer, wedding, "{name}-relative", "relative")
  partner = add_voter(photographer, wedding, "{name}-partner", "partner")
  expect mark(relative, wedding, `"cake":"favorite"`).status() == 204
  expect mark(partner, wedding, `"kiss":"veto","suit":"must_have"`).status() == 204
  cousin = add_voter(photographer, wedding, "{name}-cousin", "relative")
  removal =
    photographer.new_request("DELETE", voter_path(photographer, wedding, "{name}-cousin"), "")
  _ = invite(photographer, wedding, "{name}-aunt", "relative")
  _ = invite(photographer, wedding, "{name}-other-partner", "partner")
  finished = create_wedding(photographer)
  expect list_photos(photographer, finished, usual_photos(gran), [gran, "Uncle Al"]).status() == 200
  expect close(photographer, finished).status() == 200
  Customer {
    people: [photographer, partner, relative],
    refused: [
      (partner, "PUT POST DELETE /weddings/:wedding_id/*"),
      (relative, "PUT POST DELETE /weddings/:wedding_id/*"),
    ],
    leavers: [(spare, spare.new_request("POST", "/logout", "")), (cousin, removal)],
  }
}

test "each route keeps weddings apart" with scenarios {
  set_time_limit(5m)

  // An invitation is meant to work for whoever was given its code.
  access_test.run(with_server, set_up_customer, [:shared_input("POST /invitations/accept", "code")])
}

test "no sequence of requests breaks a rule" (seed: request_search.Seed) with scenarios {
  request_search.run(with_server, seed, set_up_customer)
}
