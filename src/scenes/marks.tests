// A voter's own marks.
import tasks
import server/scenarios
import ../main { with_server }
import ../samples { photo }
import ./clients { accept, Family, invite, list_photos, mark, sign_up, usual_family }

test "a voter sets, changes and clears their own marks" with scenarios {
  with_server(() => {
    Family { wedding, ann, bo, .. } = usual_family()
    expect mark(ann, wedding, `"kiss":"veto","cake":"favorite","suit":"favorite"`).status() == 204
    expect mark(ann, wedding, `"cake":"must_have","suit":null`).status() == 204
    expect ann.get("{wedding}/marks").body == `{"marks":{"kiss":"veto","cake":"must_have"}}`
    expect bo.get("{wedding}/marks").body == `{"marks":{}}`
  })
}

test "a relative has only favorites, the photographer has no marks, and a refusal saves nothing"
    with scenarios {
  with_server(() => {
    Family { wedding, pat, cy, .. } = usual_family()
    expect mark(cy, wedding, `"cake":"favorite","kiss":"veto"`).status() == 403
    expect mark(cy, wedding, `"cake":"favorite","kiss":"must_have"`).status() == 403
    expect mark(cy, wedding, `"cake":"favorite","moon":"favorite"`).status() == 422
    expect mark(cy, wedding, `"cake":"favorite","cake":null`).status() == 400
    expect cy.get("{wedding}/marks").body == `{"marks":{}}`
    expect mark(pat, wedding, `"cake":"favorite"`).status() == 403
    expect pat.get("{wedding}/marks").status() == 403
  })
}

test "marks that are sent at the same time are all kept" with scenarios {
  with_server(() => {
    Family { wedding, ann, bo, .. } = usual_family()
    sent = [(ann, `"kiss":"veto"`), (ann, `"cake":"veto"`), (bo, `"kiss":"favorite"`)]
    statuses = simulate(
      only: [],
      () => tasks.map_index(3, i => mark(sent[i].0, wedding, sent[i].1).status()),
    )
    expect statuses == [204, 204, 204]
    for (voter, marks) in sent { expect voter.get("{wedding}/marks").body.contains(marks) }
  })
}

test "a retried acceptance or mark gets its first answer" with scenarios {
  with_server(() => {
    Family { wedding, pat, .. } = usual_family()
    (invitation, di) = (invite(pat, wedding, "Di", "relative"), sign_up("di"))
    for _ in 0..2 {
      expect accept(di.with_header("idempotency-key", "join"), invitation).status() == 200
      expect mark(di.with_header("idempotency-key", "mark"), wedding, `"cake":"favorite"`).status()
        == 204
    }
  })
}

test "a list has at most 10,000 photos, and a ballot as many marks" with scenarios {
  set_time_limit(2m)
  with_server(() => {
    Family { wedding, pat, ann, .. } = usual_family()
    expect mark(ann, wedding, `"cake":"veto"`).status() == 204
    photos = List.filled_by(10_001, i => photo("{i}", 0, :portrait))
    expect list_photos(pat, wedding, photos, allow_dropping: true).status() == 400
    expect list_photos(pat, wedding, photos[..10_000], allow_dropping: true).status() == 200

    every_photo = List.filled_by(10_000, i => "\"{i}\":\"favorite\"").join(",")
    expect mark(ann, wedding, every_photo).text_at("error") == "too_many_marks"
    expect mark(ann, wedding, every_photo + `,"cake":null`).status() == 204
  })
}
