// Nobody learns of anyone else's marks.
import server/scenarios { anonymous, Reply, TestClient, wait }
import server/two_worlds
import ../main { with_server }
import ./clients {
  choices, choose_cover, close, details, Family, mark, no_chapters, pages_in, three_chapters,
  usual_family,
}

// This runs in two worlds, and Ann marks in only one. Then the others try every route, and the test
// fails if they're sent anything different.
test "until closing, nobody else can tell that Ann has marked anything" with scenarios {
  set_time_limit(2m)
  two_worlds.run(with_server, except: ["POST /weddings/:wedding_id/close"], worlds => {
    Family { wedding, pat, ann, bo, cy } = usual_family()
    _ = worlds.secretly(
      owner: ann,
      outsiders: [pat, bo, cy, anonymous()],
      () => mark(ann, wedding, `"kiss":"veto","cake":"must_have","suit":"favorite"`),
    )
    expect choose_cover(pat, wedding, "kiss cake suit").body == choices("kiss cake suit")
  })
}

// Ann vetoes a photo in one world, and Bo does in the other.
test "nobody can tell which partner vetoed a photo" with scenarios {
  set_time_limit(2m)
  chapters = each(no_chapters, three_chapters)
  two_worlds.run(with_server, worlds => {
    Family { wedding, pat, ann, bo, cy } = usual_family()
    expect mark(cy, wedding, `"cake":"favorite"`).status() == 204
    _ = worlds.secretly_either(
      owner: ann,
      outsiders: [pat, cy, anonymous()],
      () => mark(ann, wedding, `"cake":"veto"`),
      () => mark(bo, wedding, `"cake":"veto"`),
    )
    expect pat.put(wedding, details("Ann and Bo", 5)).status() == 200
    expect pat.put("{wedding}/chapters", chapters).status() == 200
    expect choose_cover(pat, wedding, "cake toast").status() == 200
    expect close(pat, wedding).status() == 200
  })
}

fn overrule(vetoer: TestClient, other: TestClient, wedding: Str) -> Reply {
  expect mark(other, wedding, `"cake":"must_have"`).status() == 204
  mark(vetoer, wedding, `"cake":"veto","toast":"veto"`)
}

// In one world Ann vetoes Bo's must-have and Gran's only photo, and in the other they change
// places.
test "nor when it was the other's must-have or a guest's only photo, even if one of them leaves"
    with scenarios {
  set_time_limit(2m)
  ann_leaves = each(false, true)
  two_worlds.run(with_server, worlds => {
    Family { wedding, pat, ann, bo, cy } = usual_family(page_count: 9)
    expect mark(ann, wedding, `"kiss-2":"favorite"`).status() == 204
    _ = worlds.secretly_either(
      owner: bo,
      outsiders: [pat, cy, anonymous()],
      () => overrule(ann, bo, wedding),
      () => overrule(bo, ann, wedding),
    )

    if ann_leaves {
      expect ann.delete("/me").status() == 204
      wait(1h)
    }

    expect pat.put(wedding, details("Ann and Bo", 8)).status() == 200
    expect pat.put("{wedding}/chapters", no_chapters).status() == 200
    expect choose_cover(pat, wedding, "cake toast suit").status() == 200
    closed = close(pat, wedding)
    expect pages_in(closed) == if ann_leaves { "dress+suit kiss" } else { "dress+suit kiss-2" }
    expect closed.text_at("cover.id") == "suit"
    expect closed.json_at("left_out")
      == `{"required_guests":["Gran","Uncle Al"],"must_haves":["cake"]}`
  })
}
