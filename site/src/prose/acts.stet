// The words for everything that might have been done last night.
import ../rules/house { Act, Thing }

pub data Telling {
  // It has to read well after both "you" and "they".
  deed: Str,
  // What the deed left behind, which mustn't suit either of the other two.
  evidence: Str,
  // What comes back to you once the deed is in register.
  memory: Str,
}

pub fn telling(act: Act) -> Telling { tellings(act.thing)[Int(act.way)] }

table tellings(thing: Thing) -> [Telling; 3] {
  :coat   => coat
  :post   => post
  :tap    => tap
  :cup    => cup
  :chair  => chair
  :record => record
  :fire   => fire
  :fern   => fern
  :stairs => stairs
  :cat    => cat
  :bath   => bath
  :mirror => mirror
  :window => window
  :book   => book
}

const coat = [
  Telling {
    deed: "hung up the coat",
    evidence: "It has dried with its shoulders square, and dripped one neat puddle.",
    memory: "You used the left hook. You still leave the right one free.",
  },
  Telling {
    deed: "let the coat fall",
    evidence: "It’s wet right through, and has taken the shape of the floor.",
    memory: "It was so heavy with rain that you simply stopped holding it up.",
  },
  Telling {
    deed: "went through the pockets",
    evidence: "Two linings stick out like ears. Below them are coins and a car park ticket.",
    memory: "Short stay, the ticket said. You had stayed until the plane was a dot.",
  },
]

const post = [
  Telling {
    deed: "sorted the post",
    evidence: "There are two piles on the mat, with their edges squared.",
    memory: "Yours, and to be sent on. The second pile was taller.",
  },
  Telling {
    deed: "tore open a letter",
    evidence: "One envelope has a ragged mouth, and nothing in it.",
    memory: "You were both invited to consider a new boiler.",
  },
  Telling {
    deed: "sent the post back out",
    evidence: "There’s a draught. The letterbox has been stuffed from the inside.",
    memory: "Not known at this address, you told the street.",
  },
]

const tap = [
  Telling {
    deed: "ran the tap",
    evidence: "The sink is full to the lip, with nothing in it but water.",
    memory: "You weren’t thirsty. You wanted something else in the house to be talking.",
  },
  Telling {
    deed: "washed one plate",
    evidence: "Something round stands in the rack, cleaner than it’s been all week.",
    memory: "It took no time at all. That was what was wrong with it.",
  },
  Telling {
    deed: "put the flowers in water",
    evidence: "Yesterday’s tulips ought to be dead by now, and aren’t.",
    memory: "They don’t let you take them on the plane. Neither of you had thought.",
  },
]

const cup = [
  Telling {
    deed: "made tea and forgot it",
    evidence: "The tea is stewed black and up to the brim, with the string hanging out.",
    memory: "It was the making that you wanted: the click, and the small roar.",
  },
  Telling {
    deed: "made tea for two",
    evidence: "Across from the cup is another just like it.",
    memory: "Your hands had poured both before you could tell them.",
  },
  Telling {
    deed: "tried to tell the future",
    evidence: "The cup is upside down on its saucer, in a scatter of wet leaves.",
    memory: "A journey over water. Well, yes, you thought. You drove them to it.",
  },
]

const chair = [
  Telling {
    deed: "turned the chair, and waited",
    evidence: "The chair has its back to the table, and a clear view of anyone who might come in.",
    memory: "Flights do get cancelled. You gave it three minutes.",
  },
  Telling {
    deed: "stood on the chair",
    evidence: "The seat has two heel dents, and the tin on the top shelf has lost its lid.",
    memory: "The emergency biscuits. It had been agreed that you would know when.",
  },
  Telling {
    deed: "got up too quickly",
    evidence: "The chair is looking at the ceiling.",
    memory: "A car slowed down outside. It was only the corner that it was slowing for.",
  },
]

const record = [
  Telling {
    deed: "played a record out loud",
    evidence: "The needle has run all the way in, and the speaker is still humming.",
    memory: "Side two, with the scratch. You sang the scratch as well.",
  },
  Telling {
    deed: "hunted for one song",
    evidence: "The turntable is bare, and every sleeve you own is on the floor.",
    memory: "Then you remembered packing it yourself, between two jumpers.",
  },
  Telling {
    deed: "listened without waking anyone",
    evidence: "A curly lead runs from the player down to the rug.",
    memory: "There was nobody to wake. You kept it low all the same.",
  },
]

const fire = [
  Telling {
    deed: "got the fire going",
    evidence: "The logs have sunk to a heap of ash, and the bricks are warm.",
    memory: "First match. There was no one to see it, so you bowed to the fern.",
  },
  Telling {
    deed: "burned a letter",
    evidence: "The logs are whole. On top of them is one grey curl that says “Dear”.",
    memory: "It had been in your pocket all the way there, and all the way back.",
  },
  Telling {
    deed: "tried and tried to light the fire",
    evidence: "The logs are whole. The hearth is littered with little black-headed sticks.",
    memory: "There’s a knack to it. It was never you that had the knack.",
  },
]

const fern = [
  Telling {
    deed: "watered the fern",
    evidence: "The plant is standing straighter than it has for weeks, and its saucer drips.",
    memory: "Twice a week, and talk to it. You said, “Well.”",
  },
  Telling {
    deed: "walked into the fern",
    evidence: "The stand is where it always is. The pot isn’t.",
    memory: "You apologised, and found that you had quite a lot more to say.",
  },
  Telling {
    deed: "lent the fern a hat",
    evidence: "From the brim up, the plant looks ready to go out.",
    memory: "It’s about the right height. It helped, from the corner of your eye.",
  },
]

const stairs = [
  Telling {
    deed: "went upstairs in the dark",
    evidence: "Somebody felt their way along this wall, and knocked the picture crooked.",
    memory: "Thirteen stairs. You climbed fourteen.",
  },
  Telling {
    deed: "went up and left the light on",
    evidence: "The bulb is too hot to touch, and has collected moths.",
    memory: "Last one up turns it off. You have never been the last one up.",
  },
  Telling {
    deed: "crept upstairs in socks",
    evidence: "Two shoes stand side by side at the top. They were carried there.",
    memory: "You stepped over the one that creaks, out of consideration.",
  },
]

const cat = [
  Telling {
    deed: "fed the cat",
    evidence: "She says that she’s starving, but she’s as round as a loaf and smells of sardine.",
    memory: "She looked behind you first, to see who else was coming.",
  },
  Telling {
    deed: "dried the cat",
    evidence: "She was out in all that rain, yet here she is on a towel, fluffed to twice her size.",
    memory: "She allowed it. You went on for a while after she was dry.",
  },
  Telling {
    deed: "played with the cat",
    evidence: "She’s flat on her back, worn out, beside a cork on a shoelace.",
    memory: "You both knew that she was doing it for your sake.",
  },
]

const bath = [
  Telling {
    deed: "had a quick bath",
    evidence: "There’s a wet towel over the side, and the last of the bubbles.",
    memory: "There was enough hot water. There is always going to be enough hot water.",
  },
  Telling {
    deed: "lay in the empty bath",
    evidence: "The bath is bone dry, and there’s a cushion at one end.",
    memory: "It’s the only thing in the house that was always meant for one.",
  },
  Telling {
    deed: "launched a boat",
    evidence: "The gas bill is afloat in the bath, neatly folded.",
    memory: "It got about halfway across. You worked out what time it was there.",
  },
]

const mirror = [
  Telling {
    deed: "wrote on the mirror",
    evidence: "When you breathe on the glass, a word comes up.",
    memory: "It’s how the two of you always left messages. You began with “hello”.",
  },
  Telling {
    deed: "covered the mirror",
    evidence: "You look very stripy this morning, and rather like a towel.",
    memory: "You’d had enough of that face, being brave.",
  },
  Telling {
    deed: "attempted a haircut",
    evidence: "The nail scissors are out, and the basin is full of commas.",
    memory: "The front was easy. Somebody else has always done the back.",
  },
]

const window = [
  Telling {
    deed: "opened the window",
    evidence: "The carpet is soaked, and the room smells of the street.",
    memory: "You’ve always argued for having it shut. You wanted to hear the other side.",
  },
  Telling {
    deed: "drew the curtains",
    evidence: "Morning has come everywhere but here.",
    memory: "There was one light moving, very high up. You let it get past first.",
  },
  Telling {
    deed: "left a candle burning",
    evidence: "There’s a stub of wax, just where it could be seen from the road.",
    memory: "Not for anyone. Only so that the house would be easy to find.",
  },
]

const book = [
  Telling {
    deed: "read the same page twice",
    evidence: "It’s pitched like a tent on the blanket.",
    memory: "There was a pencil mark in the margin. You were reading that.",
  },
  Telling {
    deed: "put the book to bed",
    evidence: "The other pillow has corners.",
    memory: "It made a small dent, on the proper side.",
  },
  Telling {
    deed: "got the book ready to send",
    evidence: "Brown paper, string, and half an address.",
    memory: "You know the rest of the address. You’ll write it today, or soon.",
  },
]
