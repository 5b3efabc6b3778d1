// The photographer's choices of cover, and the cover that an album gets.
import tasks
import server/scenarios { anonymous, kill, start }
import ../catalog { Photo }
import ../main { with_server }
import ../samples { photo }
import ./clients {
  choices, choose_cover, close, Family, gather_family, in_party, in_vows, landscapes, list_photos,
  mark, mark_all, pages_in, sign_up, time_of_day, usual_family,
}

// The album has two pages, and Cy likes a and b.
fn cover_family(photos: [Photo], required_guests: List<Text>? = none) -> Family {
  family = gather_family(2, photos, required_guests)
  mark_all(family.cy, family.wedding, "favorite", "a b")
  family
}

test "new choices of cover replace the old, and outlast a new list and a crash" with scenarios {
  with_server(() => {
    Family { wedding, pat, .. } = cover_family(landscapes("a b c d e f"))
    expect pat.get("{wedding}/cover").body == `{"choices":[]}`
    for ids in ["f a e b c", "", "e c"] {
      reply = choose_cover(pat, wedding, ids)
      expect reply.status() == 200 and reply.body == choices(ids)
      expect pat.get("{wedding}/cover").body == choices(ids)
    }

    expect list_photos(pat, wedding, landscapes("c"), allow_dropping: true).status() == 200
    kill()
    start([])
    expect pat.get("{wedding}/cover").body == `{"choices":["e","c"]}`
  })
}

test "choices of cover with a mistake in them are refused whole" with scenarios {
  with_server(() => {
    Family { wedding, pat, .. } = cover_family(landscapes("a b c d e f"))
    expect choose_cover(pat, wedding, "c").status() == 200
    for ids in ["a b c d e f", "d d", "zz zz", "a b c d e zz", "x".repeat(101)] {
      expect choose_cover(pat, wedding, ids).status() == 400
    }

    for body in [
      `{"choices":`,
      `{}`,
      `{"choices":null}`,
      `{"choices":"d"}`,
      `{"choices":[4]}`,
      `{"choices":[" "]}`,
      `{"choices":[],"cover":"d"}`,
    ] {
      expect pat.put("{wedding}/cover", body).status() == 400
    }

    for ids in ["d zz", "D"] {
      reply = choose_cover(pat, wedding, ids)
      expect reply.status() == 422 and reply.text_at("error") == "unknown_photo"
    }

    expect pat.get("{wedding}/cover").body == choices("c")
  })
}

test "only the photographer sees or makes the choices of cover, and closing fixes them"
    with scenarios {
  with_server(() => {
    Family { wedding, pat, ann, cy, .. } = cover_family(landscapes("a b c d e f"))
    expect choose_cover(pat, wedding, "c").status() == 200
    for (caller, status) in [(ann, 403), (cy, 403), (sign_up("eve"), 404), (anonymous(), 401)] {
      expect caller.get("{wedding}/cover").status() == status
      for id in ["d", "zz"] { expect choose_cover(caller, wedding, id).status() == status }
    }

    expect close(pat, wedding).status() == 200
    for ids in ["d", "zz", ""] {
      late = choose_cover(pat, wedding, ids)
      expect late.status() == 409 and late.text_at("error") == "closed"
    }

    expect pat.get("{wedding}/cover").body == choices("c")
  })
}

test "everyone sees the cover, which may be a portrait and takes no page" with scenarios {
  with_server(() => {
    photos = landscapes("a b") + [photo("c", 120, :portrait)] + landscapes("d e f", from: 180)
    Family { wedding, pat, cy, .. } = cover_family(photos)
    expect choose_cover(pat, wedding, "c d").body == `{"choices":["c","d"]}`
    expect pat.get("{wedding}/cover").body == `{"choices":["c","d"]}`
    for reply in [close(pat, wedding), cy.get("{wedding}/album")] {
      expect pages_in(reply) == "a b" and reply.int_at("pages_used") == 2
      expect reply.json_at("cover")
        == `{"id":"c","taken_at":"1970-01-01T02:00:00.000Z","orientation":"portrait","people":[]}`
    }
  })
}

test "the cover may also be on a page" with scenarios {
  with_server(() => {
    Family { wedding, pat, .. } = cover_family(landscapes("a b c d e f"))
    expect choose_cover(pat, wedding, "b c").status() == 200
    closed = close(pat, wedding)
    expect closed.text_at("cover.id") == "b" and pages_in(closed) == "a b"
  })
}

test "a choice is passed over while it's off the list" with scenarios {
  with_server(() => {
    Family { wedding, pat, .. } = cover_family(landscapes("a b c d e f"))
    expect choose_cover(pat, wedding, "d c").status() == 200
    expect list_photos(pat, wedding, landscapes("a b c e f"), allow_dropping: true).status() == 200
    expect pat.get("{wedding}/cover").body == choices("d c")
    is_back = each(false, true)
    if is_back {
      expect list_photos(pat, wedding, landscapes("a b c d e f")).status() == 200
    }

    expect close(pat, wedding).text_at("cover.id") == if is_back { "d" } else { "c" }
  })
}

test "a choice that has left the list can't be sent again, and its must-have is reported"
    with scenarios {
  with_server(() => {
    Family { wedding, pat, ann, .. } = gather_family(2, landscapes("a b c"))
    mark_all(ann, wedding, "must_have", "c")
    expect choose_cover(pat, wedding, "c b").status() == 200
    expect list_photos(pat, wedding, landscapes("a b"), allow_dropping: true).status() == 200

    again = choose_cover(pat, wedding, "c a")
    expect again.status() == 422 and again.text_at("error") == "unknown_photo"
    expect pat.get("{wedding}/cover").body == choices("c b")

    closed = close(pat, wedding)
    expect pages_in(closed) == "a b" and closed.text_at("cover.id") == "b"
    expect closed.json_at("left_out.must_haves") == `["c"]`
  })
}

test "if no choice can be used, the cover is null, even after a crash" with scenarios {
  with_server(() => {
    Family { wedding, pat, cy, .. } = cover_family(landscapes("a b c d e f"))
    expect choose_cover(pat, wedding, "d").status() == 200
    expect list_photos(pat, wedding, landscapes("a b c e f"), allow_dropping: true).status() == 200
    closed = close(pat, wedding)
    kill()
    start([])
    for reply in [closed, cy.get("{wedding}/album")] {
      expect reply.body.contains(`"cover":null`) and pages_in(reply) == "a b"
    }
  })
}

test "once the choices are removed, the album has no field for a cover" with scenarios {
  with_server(() => {
    Family { wedding, pat, cy, .. } = cover_family(landscapes("a b c d e f"))
    for ids in ["c", ""] { expect choose_cover(pat, wedding, ids).status() == 200 }
    for reply in [close(pat, wedding), cy.get("{wedding}/album")] {
      expect pages_in(reply) == "a b" and not reply.contains("cover")
    }
  })
}

test "a guest and a chapter that are only on the cover are reported" with scenarios {
  with_server(() => {
    gran = photo("c", time_of_day(18), people: ["Gran"])
    photos = landscapes("a b", in_vows) + [gran] + landscapes("d e f", in_party)
    chapters = `{"chapters":[{"title":"Vows","starts_at":"2027-06-05T14:00:00Z"},`
      + `{"title":"Party","starts_at":"2027-06-05T18:00:00Z"}]}`
    Family { wedding, pat, ann, .. } = cover_family(photos, ["Gran"])
    mark_all(ann, wedding, "must_have", "a b")
    expect pat.put("{wedding}/chapters", chapters).status() == 200
    expect choose_cover(pat, wedding, "c").status() == 200
    closed = close(pat, wedding)
    expect closed.text_at("cover.id") == "c" and pages_in(closed) == "a b"
    expect closed.json_at("left_out")
      == `{"required_guests":["Gran"],"must_haves":[],"chapters":["Party"]}`
  })
}

test "the choices and the cover outlast a crash" with scenarios {
  with_server(() => {
    Family { wedding, pat, .. } = cover_family(landscapes("a b c d e f"))
    expect choose_cover(pat, wedding, "e c").status() == 200
    kill()
    start([])
    expect pat.get("{wedding}/cover").body == choices("e c")
    expect close(pat, wedding).text_at("cover.id") == "e"
    expect choose_cover(pat, wedding, "c").text_at("error") == "closed"
    kill()
    start([])
    expect pat.get("{wedding}/cover").body == choices("e c")
    expect pat.get("{wedding}/album").text_at("cover.id") == "e"
  })
}

test "a vetoed choice is passed over, even if it's the other partner's must-have" with scenarios {
  with_server(() => {
    Family { wedding, pat, ann, bo, .. } = cover_family(landscapes("a b c d e f"))
    mark_all(ann, wedding, "veto", "c")
    expect choose_cover(pat, wedding, "c d e").status() == 200
    mark_all(ann, wedding, "veto", "d")
    mark_all(bo, wedding, "must_have", "c")
    expect close(pat, wedding).text_at("cover.id") == "e"
  })
}

test "a choice is passed over if its near duplicate is on a page, but not if it's there itself"
    with scenarios {
  with_server(() => {
    Family { wedding, pat, cy, .. } = usual_family()
    mark_all(cy, wedding, "favorite", "kiss-2")
    expect choose_cover(pat, wedding, "kiss kiss-2 cake").status() == 200
    closed = close(pat, wedding)
    expect pages_in(closed) == "dress+suit kiss-2 toast cake"
    expect closed.json_at("cover") == closed.json_at("spreads.0.right.slots.0.photo")
  })
}

test "new choices and a veto that race with closing are each either refused or followed"
    with scenarios {
  with_server(() => {
    Family { wedding, pat, ann, .. } = cover_family(landscapes("a b c d e f"))
    expect choose_cover(pat, wedding, "c d").status() == 200
    replies = simulate(only: [], () => tasks.map_index(3, i => match i {
      0 => choose_cover(pat, wedding, "e f")
      1 => mark(ann, wedding, `"c":"veto","e":"veto"`)
      else => close(pat, wedding)
    }))

    outcome = (replies[0].status(), replies[1].status(), replies[2].text_at("cover.id"))
    expect outcome is (409, 409, "c") | (409, 204, "d") | (200, 409, "e") | (200, 204, "f")
  })
}
