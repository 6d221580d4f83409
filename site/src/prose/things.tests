expect mark_sentence(Night(1), :coat) == "On the collar, a handprint of plain rain."
expect mark_sentence(Night(1), :record) == "On the lid, a crust of sugar."

// These are in the order of Thing's cases.
const telltales = [
  "wool", "stamp", "lemon", "sugar", "straw", "glitter", "sooty", "soil", "paint", "cat ",
  "lavender", "toothpaste", " rust", "popp",
]

test "a mark shares a word with the scene that it came from, and with no other" {
  source = each(Thing.all)
  word = telltales[Int(source)]
  expect Thing.all.filter(thing => mark(thing).contains(word)) == [source]
  expect Thing.all.filter(thing => scene(thing).contains(word)) == [source]
}
