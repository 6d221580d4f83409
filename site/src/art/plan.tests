// A figure is 40 wide, so from within 20 of a thing's side it's touching it.
test "a trail stops beside its thing, on that room's floor" {
  thing = each(Thing.all)
  (place, area) = (standing_place(thing), thing_area(thing))
  expect [area.x, area.x + area.width].any(side => (place.x - side).abs() <= 20)
  expect corner(thing.room).y + 200 < place.y < corner(thing.room).y + room_height
}

test "a door is drawn in the wall of the room that it leads to, and is named for it" {
  door = each(Latch.kitchen_door, :front_room_door, :bathroom_door, :bedroom_door)
  (area, beyond) = (latch_area(door), door.leads_to else panic("a door leads somewhere"))
  expect area.x < corner(beyond).x + room_width and corner(beyond).x < area.x + area.width
  expect area.y + area.height == corner(beyond).y + room_height
  expect door.title == "{beyond.title} door"
}

test "a close-up shows no room but its own, or the hall, which is never shut" {
  thing = each(Thing.all)
  others = Room.all.filter(room => room != thing.room and close_up_of(thing).takes_in(room))
  expect close_up_of(thing).takes_in(thing.room)
  expect if thing == :chair { others == [:hall] } else { others.is_empty() }
}
