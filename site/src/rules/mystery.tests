import crc
import ./night { last_seed }

// The first night goes coat, post, fern, cup, record, tap, chair, fire, and then upstairs.
test "each of the first night's clues rules out what it says" {
  mystery = Mystery(1)
  expect mystery.hiding_place == :record
  expect allowed(mystery, :timer) == "cup chair record fire bath book"
  expect allowed(mystery, :tape)
    == "post tap cup chair record fire fern stairs cat bath mirror window book"
  expect allowed(mystery, :note) == "coat post record fire fern stairs cat bath mirror window book"
  expect allowed(mystery, :diary) == "coat post tap cup chair record fern"
}

test "on no night does one clue give the keys away" {
  set_time_limit(120s)
  for seed in 1..=last_seed {
    mystery = Mystery(seed)
    for clue in Clue.all {
      expect Thing.all.count(place => mystery.facts.allow(clue, mystery.night, place)) > 1
    }
  }
}

test "the keys turn up everywhere but the hall" {
  places = Set.of(List.filled_by(100, i => Mystery(i + 1).hiding_place))
  expect Thing.all.filter(thing => not places.has(thing)) == [:coat, :post]
}

fn allowed(mystery: Mystery, clue: Clue) -> Text {
  places = Thing.all.filter(place => mystery.facts.allow(clue, mystery.night, place))
  places.map(place => "{place.name}").join(" ")
}

// People share nights by number, and saved games are replayed. So if this fails, mend the code and
// leave the checksum, which is of the nights as they were first published.
test "all 9,999 nights, and their clues, are the same for good" {
  set_time_limit(120s)
  var checksum: u32 = 0
  for seed in 1..=9999 { checksum = crc.crc32(checksum, written_out(Mystery(seed))) }
  expect checksum == 2717188812
}

// A few more attempts would find this night subtler clues.
expect written_out(Mystery(94))
  == "coat 3, post 1, record 1, fern 1, chair 3, tap 2, fire 3, cup 1, "
    + "stairs 3, cat 3, bath 1, book 1, mirror 1, window 2; 21 minutes; "
    + "keys fern: brief, after record, not in kitchen, before cup"

fn written_out(mystery: Mystery) -> Text {
  (night, facts) = (mystery.night, mystery.facts)
  acts = night.order.map(thing => "{thing.name} {Int(night.act(thing).way) + 1}")
  length = if facts.was_brief { "brief" } else { "long" }
  "{acts.join(", ")}; {night.minutes} minutes; keys {mystery.hiding_place.name}: {length}, "
    + "after {facts.still_had_after.name}, not in {facts.not_in.name}, "
    + "before {facts.gone_before.name}"
}
