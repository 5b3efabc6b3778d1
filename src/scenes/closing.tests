// Closing a wedding.
import json
import tasks
import server/scenarios { day, wait }
import ../main { with_server }
import ../marks { MarksResponse }
import ../samples { Sketch }
import ../spreads
import ./clients {
  accept, add_voter, choose_cover, close, create_wedding, details, Family, gather_family, invite,
  landscapes, list_photos, mark, pages_in, usual_family, usual_photos, voter_path,
}

// ## The album that each person gets

test "closing makes the album, and only the photographer is told what was left out" with scenarios {
  with_server(() => {
    Family { wedding, pat, ann, bo, cy } = usual_family(page_count: 3)
    expect mark(ann, wedding, `"kiss":"veto","dress":"must_have"`).status() == 204
    expect mark(bo, wedding, `"kiss":"must_have","kiss-2":"favorite"`).status() == 204
    expect mark(cy, wedding, `"kiss":"favorite","kiss-2":"favorite","cake":"favorite"`).status()
      == 204
    expect cy.get("{wedding}/album").status() == 409 and close(ann, wedding).status() == 403

    closed = close(pat, wedding)
    expect pages_in(closed) == "dress+suit kiss-2 toast"
    expect closed.json_at("left_out") == `{"required_guests":["Uncle Al"],"must_haves":["kiss"]}`
    expect closed.json_at("spreads.0.right.slots.0.alternates") == "[]"
    expect closed.json_at("spreads.1.left.slots.0.alternates") == `["cake"]`
    expect pat.get("{wedding}/album").body == closed.body
    for voter in [ann, bo, cy] {
      seen = voter.get("{wedding}/album")
      expect pages_in(seen) == pages_in(closed) and not seen.contains("left_out")
      expect not seen.contains("alternates")
    }
  })
}

test "liking Bo's must-haves costs Ann none of her own, though it gives him an odd page"
    with scenarios {
  with_server(() => {
    (page_count, anns_share) = each((4, 2), (3, 1))
    photos = landscapes("a1 a2 a3 a4 b1 b2 b3 b4")
    Family { wedding, pat, ann, bo, .. } = gather_family(page_count, photos)
    for i in 1..=4 {
      expect mark(ann, wedding, "\"a{i}\":\"must_have\",\"b{i}\":\"favorite\"").status() == 204
      expect mark(bo, wedding, "\"b{i}\":\"must_have\"").status() == 204
    }

    closed = close(pat, wedding)
    pages = pages_in(closed)
    expect (pages.count("a"), pages.count("b")) == (anns_share, 2)
    expect closed.json_at("left_out.must_haves")
      == json.encode(photos.map(it => it.id).filter(id => not pages.contains(id)))
  })
}

test "among favorites, a partner's must-have still counts as her share" with scenarios {
  with_server(() => {
    Family { wedding, pat, ann, cy, .. } = gather_family(2, landscapes("a b c"))
    expect mark(ann, wedding, `"a":"must_have","b":"favorite"`).status() == 204
    expect mark(cy, wedding, `"c":"favorite"`).status() == 204
    expect pages_in(close(pat, wedding)) == "a c"
  })
}

// The proofs stop short of the JSON, and of how much each stored favorite counts.
test "each person is sent the album that their wedding's photos and marks make" (sketch: Sketch)
    with scenarios {
  set_time_limit(2m)
  with_server(() => {
    sample = sketch.wedding()
    (photos, required_guests) = (sample.catalog.photos, sample.catalog.required_guests)
    Family { wedding, pat, ann, bo, cy } = gather_family(sample.page_count, photos, required_guests)
    voters = [ann, bo, cy, add_voter(pat, wedding, "di", "relative")]
    for i, ballot in sample.ballots {
      body = json.encode(MarksResponse { marks: ballot.marks })
      expect voters[i].patch("{wedding}/marks", body).status() == 204
    }

    chapters = json.object().put("chapters", sample.chapters).finish()
    if sketch.has_chapters {
      expect pat.put("{wedding}/chapters", chapters).status() == 200
    }

    chosen = sketch.cover_choices().filter(id => photos.any(it => it.id == id))
    expect choose_cover(pat, wedding, chosen.join(" ")).status() == 200

    // At another wedding, Cy vetoes photos that have the same ids.
    other = create_wedding(pat)
    expect list_photos(pat, other, photos, required_guests).status() == 200
    expect accept(cy, invite(pat, other, "cy", "partner")).status() == 200
    vetoes = photos.map(it => "\"{it.id}\":\"veto\"")
    expect mark(cy, other, vetoes.join(",")).status() == 204

    made = sample.album(chosen)
    expect close(pat, wedding).body == json.encode(spreads.for_photographer(made))
    for voter in voters {
      expect voter.get("{wedding}/album").body == json.encode(spreads.for_family(made))
    }

    expect close(pat, other).int_at("pages_used") == 0
  })
}

// ## After closing

test "closing is final" with scenarios {
  with_server(() => {
    Family { wedding, pat, ann, cy, .. } = usual_family()
    expect mark(cy, wedding, `"kiss-2":"favorite"`).status() == 204
    album = close(pat, wedding).body
    expect ann.get(wedding).json_at("is_closed") == "true"
    expect mark(ann, wedding, `"cake":"veto"`).status() == 409
    expect list_photos(pat, wedding, usual_photos()).status() == 409
    expect pat.put(wedding, details("Longer", 8)).status() == 409
    expect pat.delete(voter_path(pat, wedding, "cy")).status() == 204
    expect close(pat, wedding).body == album
  })
}

test "someone who joins after closing sees the album, and can mark nothing" with scenarios {
  with_server(() => {
    Family { wedding, pat, .. } = gather_family(2, landscapes("a b"))
    expect close(pat, wedding).status() == 200
    di = add_voter(pat, wedding, "di", "relative")
    seen = di.get("{wedding}/album")
    expect pages_in(seen) == "a b"
    expect not seen.contains("alternates") and not seen.contains("left_out")
    late = mark(di, wedding, `"a":"favorite"`)
    expect late.status() == 409 and late.text_at("error") == "closed"
  })
}

test "closing again stores nothing, whatever its idempotency key" with scenarios {
  with_server(() => {
    Family { wedding, pat, .. } = usual_family()
    album = close(pat, wedding).body
    row_count = scenarios.stored_rows().size
    for key in ["a", "b", "a"] {
      expect close(pat.with_header("idempotency-key", key), wedding).body == album
    }

    expect scenarios.stored_rows().size == row_count
  })
}

// ## People who have left

test "a removed relative's favorites don't count" with scenarios {
  with_server(() => {
    Family { wedding, pat, cy, .. } = usual_family()
    expect mark(cy, wedding, `"kiss-2":"favorite"`).status() == 204
    is_removed = each(false, true)
    if is_removed {
      expect pat.delete(voter_path(pat, wedding, "cy")).status() == 204
    }

    expect pages_in(close(pat, wedding)).contains("kiss-2") == not is_removed
  })
}

test "a veto outlasts its photo being unlisted, and its partner's account" with scenarios {
  with_server(() => {
    Family { wedding, pat, ann, .. } = usual_family(page_count: 9)
    expect mark(ann, wedding, `"cake":"veto"`).status() == 204
    expect list_photos(pat, wedding, [], allow_dropping: true).status() == 200
    expect list_photos(pat, wedding, usual_photos()).status() == 200
    expect ann.delete("/me").status() == 204
    wait(day)
    expect pat.get("{wedding}/people").int_at("voters.size") == 2
    expect pages_in(close(pat, wedding)) == "dress+suit kiss toast"
  })
}

test "whoever takes a departed partner's seat can't see or clear their marks" with scenarios {
  with_server(() => {
    Family { wedding, pat, ann, .. } = gather_family(1, landscapes("a b c"))
    expect mark(ann, wedding, `"a":"veto","c":"must_have"`).status() == 204
    expect ann.delete("/me").status() == 204
    wait(1h)

    eve = add_voter(pat, wedding, "eve", "partner")
    expect eve.get("{wedding}/marks").body == `{"marks":{}}`
    expect mark(eve, wedding, `"a":"must_have","b":"favorite","c":null`).status() == 204

    closed = close(pat, wedding)
    expect pages_in(closed) == "c"
    expect closed.json_at("spreads.0.left.slots.0.alternates") == `["b"]`
    expect closed.json_at("left_out.must_haves") == `["a"]`
  })
}

// ## Races

test "a veto that's saved while the album is being picked is honored" with scenarios {
  with_server(() => {
    Family { wedding, pat, ann, .. } = usual_family(page_count: 9)
    replies = simulate(only: [], () => tasks.map_index(2, i => {
      if i == 0 { mark(ann, wedding, `"cake":"veto"`) } else { close(pat, wedding) }
    }))

    outcome = (replies[0].status(), pages_in(replies[1]))
    expect outcome is (204, "dress+suit kiss toast") | (409, "dress+suit kiss toast cake")
  })
}

// This runs many times, with the server's tasks in other orders, and with crashes and disk faults.
test "whatever fails, a veto that races with closing is either refused or honored" with scenarios {
  set_time_limit(2m)
  with_server(() => {
    Family { wedding, pat, ann, .. } = usual_family(page_count: 9)
    replies = simulate(() => tasks.map_index(3, i => {
      if i == 1 { mark(ann, wedding, `"cake":"veto"`) } else { close(pat, wedding) }
    }))

    album = close(pat, wedding)
    is_vetoed = ann.get("{wedding}/marks").contains("cake")
    if replies[1].end is :status(204) { expect is_vetoed }
    expect pages_in(album)
      == if is_vetoed { "dress+suit kiss toast" } else { "dress+suit kiss toast cake" }
    for reply in [replies[0], replies[2]] {
      if reply.end is :status(200) { expect reply.body == album.body }
    }
  })
}
