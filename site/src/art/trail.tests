expect footprints([]).is_empty()

test "every act leaves at least one more footprint" {
  (first, second) = (each(Thing.all), each(Thing.all))
  expect not footprints([first]).is_empty()
  expect first == second or footprints([first, second]).size > footprints([first]).size
}

test "a walk to the tap goes left along the ground floor, and stops there" {
  prints = footprints([:tap])
  expect prints.all(print => print.y == 612.0 and print.degrees == 180.0)
  expect prints.size == 13 and 142.0 < prints[12].x < 170.0
}

test "feet change floors only on the stairs" (stops: List<Thing>) {
  between_floors = footprints(stops).filter(print => 354.0 < print.y < 612.0)
  expect between_floors.all(print => 556.0 <= print.x <= 680.0)
}
