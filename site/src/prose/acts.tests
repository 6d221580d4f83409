import ../rules/house { Way }

test "no two acts share a deed, evidence or a memory" {
  all = Thing.all.flat_map(thing => Way.all.map(way => telling(Act { thing, way })))
  lines = all.flat_map(told => ["{told.deed}", "{told.evidence}", "{told.memory}"])
  expect Set.of(lines).size == 14 * 3 * 3
}
