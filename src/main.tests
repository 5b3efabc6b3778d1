// These tests run the real server on a simulated network, disk and clock, and try every route. The
// tests of each feature's routes are in scenes/.
import server/access_test { Customer }
import server/request_search
import server/scenarios
import ./scenes/clients {
  add_voter, choose_cover, close, create_wedding, invite, list_photos, log_in, mark, sign_up,
  three_chapters, usual_photos, voter_path,
}

pub fn with_server(settings: [Str] = [], autostart: Bool = true, scene: fn()) {
  scenarios.run(main, autostart: autostart, settings: settings, scene)
}

// Creates one wedding and its people. The tests below find each route by themselves.
fn set_up_customer(name: Str) -> Customer {
  (photographer, spare) = (sign_up(name), log_in(name))
  (wedding, gran) = (create_wedding(photographer), "{name}'s gran")
  expect list_photos(photographer, wedding, usual_photos(gran), [gran, "Uncle Al"]).status() == 200
  chapters = three_chapters.replace("Vows", "{name}'s vows")
  expect photographer.put("{wedding}/chapters", chapters).status() == 200
  expect choose_cover(photographer, wedding, "kiss toast").status() == 200
  relative = add_voter(photographer, wedding, "{name}-relative", "relative")
  partner = add_voter(photographer, wedding, "{name}-partner", "partner")
  expect mark(relative, wedding, `"cake":"favorite"`).status() == 204
  expect mark(partner, wedding, `"kiss":"veto","suit":"must_have"`).status() == 204
  cousin = add_voter(photographer, wedding, "{name}-cousin", "relative")
  removal =
    photographer.new_request("DELETE", voter_path(photographer, wedding, "{name}-cousin"), "")
  _ = invite(photographer, wedding, "{name}-aunt", "relative")
  _ = invite(photographer, wedding, "{name}-other-partner", "partner")
  finished = create_wedding(photographer)
  expect list_photos(photographer, finished, usual_photos(gran), [gran, "Uncle Al"]).status() == 200
  expect close(photographer, finished).status() == 200
  Customer {
    people: [photographer, partner, relative],
    refused: [
      (partner, "PUT POST DELETE /weddings/:wedding_id/*"),
      (relative, "PUT POST DELETE /weddings/:wedding_id/*"),
    ],
    leavers: [(spare, spare.new_request("POST", "/logout", "")), (cousin, removal)],
  }
}

test "each route keeps weddings apart" with scenarios {
  set_time_limit(5m)

  // An invitation is meant to work for whoever was given its code.
  access_test.run(with_server, set_up_customer, [:shared_input("POST /invitations/accept", "code")])
}

test "no sequence of requests breaks a rule" (seed: request_search.Seed) with scenarios {
  request_search.run(with_server, seed, set_up_customer)
}
