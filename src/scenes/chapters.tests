// Chapters, and what they do to an album.
import json
import tasks
import server/scenarios { anonymous, kill, start }
import ../catalog { Photo }
import ../main { with_server }
import ../samples { chapter_from, photo }
import ./clients {
  close, counts_in, create_wedding, Family, gather_family, in_party, in_prep, in_vows, landscapes,
  list_photos, mark_all, no_chapters, pages_in, sign_up, three_chapters, three_chapters_with,
  time_of_day, titles_in, usual_family,
}

// ## Setting chapters

test "chapters outlast a new list and a crash, and count the photos that are listed"
    with scenarios {
  with_server(() => {
    pat = sign_up("pat")
    wedding = create_wedding(pat, 6)
    chapters = "{wedding}/chapters"
    expect pat.get(chapters).body == no_chapters
    expect counts_in(pat.put(chapters, three_chapters)) == [0, 0, 0]
    photos = landscapes("p", in_prep) + landscapes("v1 v2", in_vows)
    expect list_photos(pat, wedding, photos).status() == 200
    kill()
    start([])
    expect counts_in(pat.get(chapters)) == [1, 2, 0]
    expect close(pat, wedding).json_at("left_out.chapters") == `["Party"]`
  })
}

test "new chapters replace the old, and are sent back in the same form" with scenarios {
  with_server(() => {
    Family { wedding, pat, .. } = usual_family()
    chapters = "{wedding}/chapters"
    expect pat.put(chapters, three_chapters).json_at("chapters.0")
      == `{"title":"Prep","starts_at":"2027-06-05T10:00:00.000Z","min_photos":1,"photo_count":2}`

    limits = `"min_photos":400,"max_spreads":100`
    reply = pat.put(
      chapters,
      `{"chapters":[{"title":"All","starts_at":"2027-06-05T16:00:00+02:00",` + limits + "}]}",
    )
    expect reply.body
      == `{"chapters":[{"title":"All","starts_at":"2027-06-05T14:00:00.000Z",`
        + limits
        + `,"photo_count":6}]}`
    expect pat.get(chapters).body == reply.body
    expect pat.put(chapters, no_chapters).body == no_chapters
  })
}

test "a photo from the moment that a chapter starts is in it, whatever its offset" with scenarios {
  with_server(() => {
    pat = sign_up("pat")
    wedding = create_wedding(pat)
    body = `{"photos":[{"id":"y","taken_at":"2027-06-05T16:00:00+02:00","orientation":"portrait"}]}`
    expect pat.put("{wedding}/photos", body).status() == 200
    expect counts_in(pat.put("{wedding}/chapters", three_chapters)) == [0, 1, 0]
  })
}

// Each title has 100 characters, which take as many bytes as they can.
fn many_chapters(count: Int) -> Text {
  chapters = json.pretty(json.encode(List.filled_by(count, i => chapter_from(10 + i, 400, 100))))
  `{"chapters":`
    + chapters.replace("from ", `\ud83d\udc8d`.repeat(98)).replace("  ", "      ")
    + "}"
}

test "chapters with a mistake in them are refused whole" with scenarios {
  with_server(() => {
    pat = sign_up("pat")
    chapters = "{create_wedding(pat)}/chapters"
    expect pat.put(chapters, many_chapters(50)).int_at("chapters.size") == 50
    before = pat.put(chapters, three_chapters).body
    var bodies: List<Text> = [many_chapters(51), "\{}", `{"chapters":null}`]
    for time in ["16:00:00+02:00", "13:00:00Z", "18:00:00"] {
      bodies.push(three_chapters.replace("18:00:00Z", time))
    }

    for title in ["Prep", "", " ", "x".repeat(101)] {
      bodies.push(three_chapters.replace("Party", title))
    }

    for field in [
      `"min_photos":-1`,
      `"min_photos":401`,
      `"min_photos":1.5`,
      `"min_photos":null`,
      `"max_spreads":0`,
      `"max_spreads":101`,
      `"max_spreads":null`,
      `"photo_count":0`,
    ] {
      bodies.push(three_chapters_with("Vows", field))
    }

    for body in bodies {
      expect pat.put(chapters, body).status() == 400 and pat.get(chapters).body == before
    }
  })
}

test "only the photographer sees or sets the chapters, and closing fixes them" with scenarios {
  with_server(() => {
    Family { wedding, pat, ann, cy, .. } = usual_family()
    chapters = "{wedding}/chapters"
    before = pat.put(chapters, three_chapters).body
    for (caller, status) in [(ann, 403), (cy, 403), (sign_up("eve"), 404), (anonymous(), 401)] {
      expect caller.get(chapters).status() == status
      expect caller.put(chapters, no_chapters).status() == status
    }

    expect close(pat, wedding).status() == 200
    late = pat.put(chapters, no_chapters)
    expect late.status() == 409 and late.text_at("error") == "closed"
    expect pat.get(chapters).body == before
  })
}

// ## Albums in chapters

fn divided_family(
  page_count: Int,
  photos: [Photo],
  chapters: Str = three_chapters,
  required_guests: List<Text>? = none,
) -> Family {
  family = gather_family(page_count, photos, required_guests)
  expect family.pat.put("{family.wedding}/chapters", chapters).status() == 200
  family
}

// x is from before Prep, and y from the moment that Vows starts.
const at_the_edges: List<Photo> = [
  photo("x", time_of_day(9), :portrait),
  photo("y", time_of_day(14), :portrait),
  photo("v1", in_vows),
  photo("d1", in_party),
]

test "each chapter begins a spread, and everyone sees its title" with scenarios {
  with_server(() => {
    Family { wedding, pat, cy, .. } = divided_family(5, at_the_edges)
    expect counts_in(pat.get("{wedding}/chapters")) == [1, 2, 1]
    closed = close(pat, wedding)
    kill()
    start([])
    seen = cy.get("{wedding}/album")
    for reply in [closed, seen] {
      expect pages_in(reply) == "x - y v1 d1" and titles_in(reply) == ["Prep", "Vows", "Party"]
    }

    expect closed.json_at("left_out.chapters") == "[]"
    expect not seen.contains("left_out") and pat.get("{wedding}/album").body == closed.body
  })
}

test "an empty list removes the chapters" with scenarios {
  with_server(() => {
    Family { wedding, pat, .. } = divided_family(5, at_the_edges)
    expect pat.put("{wedding}/chapters", no_chapters).status() == 200
    closed = close(pat, wedding)
    expect pages_in(closed) == "x+y v1 d1" and not closed.contains("chapter")
  })
}

test "favorites don't crowd out a chapter, unless its minimum is 0" with scenarios {
  with_server(() => {
    wants_prep = each(true, false)
    chapters = if wants_prep {
      Text(three_chapters)
    } else {
      three_chapters_with("Prep", `"min_photos":0`)
    }

    photos = landscapes("p", in_prep)
      + landscapes("v1 v2 v3 v4 v5 v6", in_vows)
      + landscapes("d1", in_party)
    Family { wedding, pat, ann, cy, .. } = divided_family(6, photos, chapters)
    mark_all(cy, wedding, "favorite", "v1 v2 v3 v4 v5 v6")
    mark_all(ann, wedding, "favorite", "v1 v2")
    closed = close(pat, wedding)
    pages = pages_in(closed)
    expect closed.json_at("left_out.chapters") == "[]"
    if wants_prep {
      expect pages == "p - v1 v2 d1"
    } else {
      expect pages.words().list() is ["v1", "v2", _, _, "d1"] and pages.count("v") == 4
    }
  })
}

test "a chapter gets as much of its minimum as fits" with scenarios {
  with_server(() => {
    (page_count, dances, short) = each((8, 4, "[]"), (7, 3, `["Party"]`))
    chapters = three_chapters_with("Party", `"min_photos":4`)
    photos = landscapes("p", in_prep)
      + landscapes("v1 v2 v3 v4", in_vows)
      + landscapes("d1 d2 d3 d4", in_party)
    Family { wedding, pat, ann, cy, .. } = divided_family(page_count, photos, chapters)
    mark_all(cy, wedding, "favorite", "v1 v2 v3 v4")
    mark_all(ann, wedding, "favorite", "v1 v2")
    closed = close(pat, wedding)
    pages = pages_in(closed)
    expect pages.starts_with("p - v1 v2 d") and pages.count("d") == dances
    expect closed.int_at("pages_used") == page_count
    expect closed.json_at("left_out.chapters") == short
  })
}

test "a chapter's limit on spreads binds even must-haves" with scenarios {
  with_server(() => {
    chapters = three_chapters_with("Vows", `"max_spreads":1`)
    photos = landscapes("p", in_prep) + landscapes("v1 v2 v3", in_vows) + landscapes("d1", in_party)
    Family { wedding, pat, ann, cy, .. } = divided_family(10, photos, chapters)
    mark_all(ann, wedding, "must_have", "v1 v2 v3")
    mark_all(cy, wedding, "favorite", "v1 v3")
    closed = close(pat, wedding)
    expect pages_in(closed) == "p - v1 v3 d1" and closed.json_at("left_out.must_haves") == `["v2"]`
    for side in ["left", "right"] {
      expect closed.json_at("spreads.1.{side}.slots.0.alternates") == `["v2"]`
    }
  })
}

test "a chapter that gives way to a must-have and a required guest is reported" with scenarios {
  with_server(() => {
    photos = [photo("p", in_prep), photo("v1", in_vows, people: ["Gran"]), photo("d1", in_party)]
    Family { wedding, pat, ann, cy, .. } = divided_family(4, photos, required_guests: ["Gran"])
    mark_all(cy, wedding, "favorite", "p")
    mark_all(ann, wedding, "must_have", "d1")
    closed = close(pat, wedding)
    expect pages_in(closed) == "v1 - d1"
    expect closed.json_at("left_out")
      == `{"required_guests":[],"must_haves":[],"chapters":["Prep"]}`
    expect closed.json_at("spreads.0.left.slots.0.alternates") == "[]"
  })
}

test "a chapter that's lost to a veto is reported just like one that's lost to a near duplicate"
    with scenarios {
  with_server(() => {
    is_vetoed = each(true, false)
    group = if is_vetoed { "" } else { "g" }
    photos = [
      photo("p", in_prep),
      photo("v1", in_vows, group: group),
      photo("d1", in_party, group: group),
    ]
    Family { wedding, pat, ann, cy, .. } = divided_family(6, photos)
    if is_vetoed {
      mark_all(ann, wedding, "veto", "v1")
    } else {
      mark_all(cy, wedding, "favorite", "d1")
    }

    expect counts_in(pat.get("{wedding}/chapters")) == [1, 1, 1]
    closed = close(pat, wedding)
    expect pages_in(closed) == "p - d1" and titles_in(closed) == ["Prep", "Party"]
    expect closed.json_at("left_out")
      == `{"required_guests":[],"must_haves":[],"chapters":["Vows"]}`
  })
}

test "chapters that race with closing are either refused or followed" with scenarios {
  with_server(() => {
    Family { wedding, pat, .. } = gather_family(5, at_the_edges)
    replies = simulate(only: [], () => tasks.map_index(2, i => {
      if i == 0 { pat.put("{wedding}/chapters", three_chapters) } else { close(pat, wedding) }
    }))

    outcome = (replies[0].status(), pages_in(replies[1]))
    expect outcome is (200, "x - y v1 d1") | (409, "x+y v1 d1")
  })
}
