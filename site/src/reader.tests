// What a careful reader would make of the page's words. It's all written out by hand, and uses
// nothing from prose/, so a line that's moved or reworded there has to be read again here.
import ./rules/house { Room, Thing }

// `sign` is the part of the evidence that gives the deed away, and `echo` is from its memory.
pub data Reading { sign: Str, deed: Str, echo: Str }

fn reading(sign: Str, deed: Str, echo: Str) -> Reading { Reading { sign, deed, echo } }

pub table readings(thing: Thing) -> [Reading; 3] {
  :coat   => [
    reading("one neat puddle", "hung up the coat", "the left hook"),
    reading("the shape of the floor", "let the coat fall", "stopped holding it up"),
    reading("linings stick out", "went through the pockets", "the ticket said"),
  ]
  :post   => [
    reading("two piles", "sorted the post", "second pile"),
    reading("a ragged mouth", "tore open a letter", "a new boiler"),
    reading("stuffed from the inside", "sent the post back out", "Not known at this address"),
  ]
  :tap    => [
    reading("full to the lip", "ran the tap", "thirsty"),
    reading("stands in the rack", "washed one plate", "no time at all"),
    reading("tulips", "put the flowers in water", "take them on the plane"),
  ]
  :cup    => [
    reading("stewed black", "made tea and forgot it", "It was the making"),
    reading("another just like it", "made tea for two", "poured both"),
    reading("wet leaves", "tried to tell the future", "A journey over water"),
  ]
  :chair  => [
    reading("its back to the table", "turned the chair, and waited", "gave it three minutes"),
    reading("heel dents", "stood on the chair", "biscuits"),
    reading("looking at the ceiling", "got up too quickly", "A car slowed down"),
  ]
  :record => [
    reading("still humming", "played a record out loud", "You sang"),
    reading("every sleeve", "hunted for one song", "packing it yourself"),
    reading("curly lead", "listened without waking anyone", "nobody to wake"),
  ]
  :fire   => [
    reading("a heap of ash", "got the fire going", "First match"),
    reading("one grey curl", "burned a letter", "in your pocket"),
    reading("black-headed sticks", "tried and tried to light the fire", "a knack"),
  ]
  :fern   => [
    reading("its saucer drips", "watered the fern", "Twice a week"),
    reading("The pot isn’t", "walked into the fern", "You apologised"),
    reading("the brim", "lent the fern a hat", "the right height"),
  ]
  :stairs => [
    reading("the picture crooked", "went upstairs in the dark", "You climbed fourteen"),
    reading("moths", "went up and left the light on", "turns it off"),
    reading("shoes", "crept upstairs in socks", "the one that creaks"),
  ]
  :cat    => [
    reading("round as a loaf", "fed the cat", "who else was coming"),
    reading("on a towel", "dried the cat", "after she was dry"),
    reading("a cork", "played with the cat", "for your sake"),
  ]
  :bath   => [
    reading("bubbles", "had a quick bath", "hot water"),
    reading("a cushion", "lay in the empty bath", "meant for one"),
    reading("afloat", "launched a boat", "halfway across"),
  ]
  :mirror => [
    reading("a word", "wrote on the mirror", "hello"),
    reading("stripy", "covered the mirror", "enough of that face"),
    reading("nail scissors", "attempted a haircut", "done the back"),
  ]
  :window => [
    reading("carpet is soaked", "opened the window", "having it shut"),
    reading("Morning has come everywhere but here", "drew the curtains", "let it get past first"),
    reading("a stub of wax", "left a candle burning", "easy to find"),
  ]
  :book   => [
    reading("a tent", "read the same page twice", "the margin"),
    reading("pillow has corners", "put the book to bed", "the proper side"),
    reading("string", "got the book ready to send", "the rest of the address"),
  ]
}

pub fn read_evidence(thing: Thing, evidence: Str) -> Reading {
  fitting = readings(thing).filter(candidate => evidence.contains(candidate.sign))
  expect fitting.size == 1
  fitting[0]
}

// What comes off on the hands, in the order of Thing's cases. Each is the start of a word.
const telltales = [
  "wool", "stamp", "lemon", "sugar", "straw", "glitter", "soot", "soil", "paint", "cat ",
  "lavender", "toothpaste", "rust", "popp",
]

// The things that these words bring to mind.
pub fn sources_of(words: Str) -> List<Thing> {
  Thing.all.filter(thing => " {words}".contains(" {telltales[Int(thing)]}"))
}

const words_of_place = [
  "at", "before", "behind", "beside", "by", "in", "near", "on", "past", "with",
]

// The places that a drawer's sentence leaves open, to someone who knows the night's order.
pub fn read_clue(sentence: Str, order: [Thing]) -> List<Thing> {
  // If it can be taken to say where the keys are, somebody will take it so.
  named = order.filter(
    thing => words_of_place.any(word => sentence.contains(" {word} the {thing.name}."))
  )

  named + read_as_meant(sentence, order)
}

fn read_as_meant(sentence: Str, order: [Thing]) -> List<Thing> {
  for (least, most) in [(1, 2), (3, 4)] {
    if sentence == "They’re with a thing that took {least} or {most} minutes." {
      return order.filter(thing => least <= thing.minutes <= most)
    }
  }

  for room in Room.all {
    if sentence == "They aren’t {if room == :landing { "on" } else { "in" }} the {room.title}." {
      return order.filter(thing => thing.room != room)
    }
  }

  for turn, thing in order {
    if sentence == "They’re still jingling after the {thing.name}." { return order[turn + 1..] }
    if sentence == "They were put down before anyone got to the {thing.name}." {
      return order[..turn]
    }
  }

  panic("a clue that can't be read")
}

// Between them, these nights have every thing done in every way.
pub const varied_nights = [208, 765, 1740]
