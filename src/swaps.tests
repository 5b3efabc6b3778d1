import ./samples { photo }

test "a full album gives up the photo that's needed least, unless that's a must-have" {
  photos = [
    photo("middle", 0, people: ["b", "c", "d"]),
    photo("a", 1, people: ["a"]),
    photo("hers", 2, people: ["a", "b", "c"]),
    photo("his", 3, people: ["d", "e"]),
  ]

  var draft = Draft(photos, 2, ["a", "b", "c", "d", "e"], [], [])
  expect repair(draft, [0, 1]) == [2, 3]
  expect repair(draft, [2, 3]) is none

  draft.add(0)
  expect repair(draft, [0, 1]) is none
}
