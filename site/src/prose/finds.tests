// These are in the order of Thing's cases.
const landmarks = [
  "the coat", "doormat", "the tap", "saucer", "the chair", "record", "mantelpiece", "the fern",
  "banister", "the cat", "bath salts", "tooth mug", "curtain", "the book",
]

test "a search is told at the thing that was searched" {
  searched = each(Thing.all)
  expect Thing.all.filter(thing => nook(thing).contains(landmarks[Int(searched)])) == [searched]
}
