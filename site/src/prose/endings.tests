import ../rules/house { Room }

// An ending's words are the same on every morning, and their trail can stop in any room.
test "an ending is true wherever the other figure was left" {
  words = last_words(each(Ending.all)).lower_ascii()
  for floor in ["upstairs", "downstairs"] { expect not words.contains(floor) }
  for room in Room.all {
    expect not words.contains("in the {room.title}") and not words.contains("on the {room.title}")
  }
}
