import ./ballot as marks
import ./samples { ballot, photo }

// Otherwise a guest could be lost from a chapter that had relied on this photo of them.
test "a photo of guests is traded only for one that shows the same guests" {
  photos = [
    photo("found", 0, people: ["Al", "Gran"]),
    photo("liked", 1, people: ["Al", "Di"]),
    photo("also", 2, people: ["Al", "Gran"]),
  ]

  ballots = [ballot(["liked", "also"]), ballot(["liked"])]
  draft = Draft(photos, 1, ["Al", "Di", "Gran"], marks.votes_on(photos, ballots), [])
  expect rebalance(draft, [0]) == [2]
}
