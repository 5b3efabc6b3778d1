// Invitations and roles.
import tasks
import server/scenarios
import ../main { with_server }
import ./clients {
  accept, create_wedding, details, Family, invite, list_photos, sign_up, usual_family, usual_photos,
  voter_path,
}

test "the family sees the photos but not who is required, and manages nothing" with scenarios {
  with_server(() => {
    Family { wedding, ann, cy, .. } = usual_family()
    for (voter, role) in [(ann, "partner"), (cy, "relative")] {
      expect voter.get("/weddings").text_at("weddings.0.role") == role
      photos = voter.get("{wedding}/photos")
      expect photos.int_at("photos.size") == 6 and not photos.contains("required_guests")
      expect list_photos(voter, wedding, usual_photos()).status() == 403
      expect voter.put(wedding, details("Mine", 8)).status() == 403
      expect voter.delete(wedding).status() == 403
      expect invite(voter, wedding, "Di", "relative").status() == 403
    }
  })
}

test "nobody has two parts in a wedding, and it has no third partner" with scenarios {
  with_server(() => {
    Family { wedding, pat, cy, .. } = usual_family()
    expect invite(pat, wedding, "Di", "partner").status() == 409
    expect invite(pat, wedding, "Di", "photographer").status() == 400
    invitation = invite(pat, wedding, "Di", "relative")
    expect accept(pat, invitation).status() == 409 and accept(cy, invitation).status() == 409
    expect accept(sign_up("di"), invitation).status() == 200
  })
}

test "when two people accept one invitation at once, only one joins" with scenarios {
  with_server(() => {
    (pat, rivals) = (sign_up("pat"), [sign_up("ann"), sign_up("eve")])
    invitation = invite(pat, create_wedding(pat), "Ann", "partner")
    statuses =
      simulate(only: [], () => tasks.map_index(2, i => accept(rivals[i], invitation).status()))
    expect statuses.sorted() == [200, 404]
  })
}

test "an invitation is listed until it's withdrawn, and then its code doesn't work" with scenarios {
  with_server(() => {
    Family { wedding, pat, ann, .. } = usual_family()
    invitation = invite(pat, wedding, "Di", "relative")
    expect pat.get("{wedding}/people").text_at("invitations.0.name") == "Di"
    expect ann.get("{wedding}/people").status() == 403

    path = "{wedding}/invitations/{invitation.text_at("id")}"
    expect ann.delete(path).status() == 403 and pat.delete(path).status() == 204
    expect pat.get("{wedding}/people").int_at("invitations.size") == 0
    expect accept(sign_up("di"), invitation).status() == 404
  })
}

test "the photographer can remove a relative, but not a partner" with scenarios {
  with_server(() => {
    Family { wedding, pat, ann, cy, .. } = usual_family()
    expect pat.delete(voter_path(pat, wedding, "ann")).status() == 409
    expect ann.delete(voter_path(pat, wedding, "cy")).status() == 403
    expect pat.delete(voter_path(pat, wedding, "cy")).status() == 204
    expect ann.get(wedding).status() == 200 and cy.get(wedding).status() == 404
  })
}
