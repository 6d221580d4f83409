import ../reader { sources_of }

expect mark_sentence(Night(1), :coat) == "On the collar, a handprint of plain rain."
expect mark_sentence(Night(1), :record) == "On the lid, a crust of sugar."

test "a mark shares a word with the description that it came from, and with no other" {
  source = each(Thing.all)
  expect sources_of(mark(source)) == [source]
  expect sources_of(description(source)) == [source]
}

test "what the caption says is on your hands is the mark to look for" {
  source = each(Thing.all)
  expect sources_of(residue(source)) == [source]
}

expect residue(none) == "rain"

expect Thing.all.map(thing => "{marked_part(thing)}").join(", ")
  == "collar, top envelope, cold tap, handle, top rail, lid, mantelpiece, pot, "
    + "top post, cat’s collar, rim, frame, sill, spine"
