import ../reader { read_evidence }
import ../rules/house { Way }

test "no two acts share a deed, evidence or a memory" {
  all = Thing.all.flat_map(thing => Way.all.map(way => telling(Act { thing, way })))
  lines = all.flat_map(told => ["{told.deed}", "{told.evidence}", "{told.memory}"])
  expect Set.of(lines).size == 14 * 3 * 3
}

test "an act's evidence points to its own deed, and its memory is of that deed" {
  act = Act { thing: each(Thing.all), way: each(Way.all) }
  told = telling(act)
  reading = read_evidence(act.thing, told.evidence)
  expect told.deed == reading.deed
  expect told.memory.contains(reading.echo)
}

// Evidence is read straight after its thing's description. Only the coat's and the book's end by
// calling their own thing "it", so after any other, the word would point at the sugar, the seat or
// the jar.
test "evidence doesn't begin with an \"It\" that points at something else" {
  act = Act { thing: each(Thing.all), way: each(Way.all) }
  expect act.thing is :coat | :book or not telling(act).evidence.starts_with("It")
}
