import ./house { Act }

const every_kind: List<Move> = [
  :ask,
  :recall(Act { thing: :coat, way: :third }),
  :disown(:post),
  :reorder(:coat, 0),
  :ask,
  :ask,
  :take_back(:coat),
  :open(:kitchen_door),
  :search(:cup),
  :follow(Act { thing: :cup, way: :first }),
  :misstep(Act { thing: :cup, way: :second }),
  :move_row(:post, 6),
  :cross_out(:cup),
  :restore(:cup),
  :reorder(:post, 6),
]

fn three_nights(middle: [Move], others: [Move] = every_kind) -> Shelf {
  var shelf = Shelf { latest: 6, endings: [:lodger, :visitor] }
  shelf.moves[1] = others
  shelf.moves[7] = middle
  shelf.moves[6] = others.reversed()
  shelf
}

expect salvage("not json") == Shelf {} and salvage("") == Shelf {} and salvage("[1]") == Shelf {}

test "a sound save is read whole, and so is one that has lost its last brace" (shelf: Shelf) {
  text = json.encode(shelf)
  expect salvage(text) == shelf and salvage(text[..text.size - 1]) == shelf
}

test "a move that's cut short costs just that move" {
  whole = json.encode(three_nights([]))
  for at, move in every_kind {
    for size in 0..json.encode(move).size {
      var texts = every_kind.map(other => json.encode(other))
      texts[at].truncate(size)
      expect salvage(whole.replace("[7,[]]", "[7,[{texts.join(",")}]]"))
        == three_nights(every_kind[..at] + every_kind[at + 1..])
    }
  }
}

test "a move that has lost its start costs just that move" {
  (before, after) = (`{"latest":1,"moves":[[1,[{"disown":"coat"},`, `,{"disown":"cup"}]]]`)
  expect salvage(before + `isown":"post"}` + after).moves_on(1) == [:disown(:coat), :disown(:cup)]
}

test "endings that are cut short are kept as far as they're whole" {
  start = `{"latest":1,"moves":[],"endings":["lodger","visitor`
  expect salvage(start).endings == [:lodger]
  expect salvage(start + `"`).endings == [:lodger, :visitor]
}

// Puts `junk` in place of `count` characters of one night's list of moves, brackets and all.
fn expect_contained(shelf: Shelf, seed: Seed, at: Int, count: Int, junk: Str) {
  moves = json.encode(shelf.moves_on(seed))
  from = at % moves.size
  damaged = moves[..from] + junk + moves[min(from + count, moves.size)..]

  // Damage that spells the start of a night's entry can't be told from a real one.
  if "0123456789".bytes.any(digit => damaged.contains("{Char(digit)},[")) { return }
  var found = salvage(json.encode(shelf).replace("[{seed},{moves}]", "[{seed},{damaged}]"))
  found.moves[seed] = shelf.moves_on(seed)
  expect found == shelf
}

test "no character that's lost, added or changed in one night's moves affects anything else" {
  (seed, junk) = (each(1, 7, 6), each("", `"`, "[", "]", `{`, "}", ",", ":", `\`, "1", "x"))
  for at in 0..json.encode(every_kind).size {
    for count in 0..=1 {
      expect_contained(three_nights(every_kind), seed, at, count, junk)
    }
  }
}

test "nor does a longer stretch of damage" (moves: List<Move>, at: u16, count: u8, junk: Text) {
  for seed in [1, 7, 6] {
    expect_contained(three_nights(moves, others: moves), seed, at, count, junk)
  }
}

test "nor does damage that looks like the start of the endings" {
  expect_contained(three_nights([]), 7, 0, 0, `"endings":`)
}

test "in a save that's still JSON, a move can't pass for another night, or for the endings" {
  junk = each(`[6,["ask"]]`, `[2,["ask"]]`, `{"endings":["passenger"]}`, `{"hat":"ask"}`)
  damaged = json.encode(three_nights([:ask])).replace(`[7,["ask"]]`, `[7,["ask",` + junk + "]]")
  expect salvage(each(damaged, json.pretty(damaged))) == three_nights([:ask])
}

test "a field that can't be read takes its default, and a repeated night is skipped" {
  shelf = three_nights([])
  text = json.encode(shelf)
  expect salvage(text.replace(`"latest":6`, `"latest":0`)) == Shelf { ..shelf, latest: 1 }
  expect salvage(text.replace(`["lodger","visitor"]`, "3")) == Shelf { ..shelf, endings: [] }
  expect salvage(`{"latest":6,"moves":3,"endings":["lodger"]}`)
    == Shelf { latest: 6, endings: [:lodger] }
  expect salvage(text.replace("[7,[]]", `[7,[]],[1,["ask"]]`)) == shelf
}

test "whatever is passed as sound has lost nothing, and has had nothing made up" {
  text = json.encode(three_nights([], others: every_kind))
  junk = each("", `"`, "[", "]", `{`, "}", ",", ":", "1", "x", "null", `,"x":1`)
  for at in 0..text.size {
    for count in 0..=20 {
      damaged = text[..at] + junk + text[min(at + count, text.size)..]
      if read_whole(damaged) is some(shelf) { expect json.encode(shelf) == damaged }
    }
  }
}

type Fate = intact | missing | misspelled | null

fn part<T: Json>(name: Str, value: T, fate: Fate) -> List<Text> {
  match fate {
    :intact => ["\"{name}\":{json.encode(value)}"]
    :missing => []
    :misspelled => ["\"{name[1..]}\":{json.encode(value)}"]
    :null => ["\"{name}\":null"]
  }
}

test "a save is sound just when it has its three parts and no other, and intact parts are kept" (
  shelf: Shelf,
  is_reversed: Bool,
) {
  (latest, moves, endings) = (each(Fate.all), each(Fate.all), each(Fate.all))
  has_stranger = each(false, true)
  var parts = part("latest", shelf.latest, latest)
    + part("moves", shelf.moves, moves)
    + part("endings", shelf.endings, endings)
    + part("x", 1, if has_stranger { :intact } else { :missing })
  if is_reversed { parts.reverse() }
  is_sound = [latest, moves, endings].all(fate => fate == :intact) and not has_stranger
  compact = "\{{parts.join(",")}}"
  for text in [compact, json.pretty(compact)] {
    expect read_whole(text) == if is_sound { some(shelf) } else { none }
    expect salvage(text) == Shelf {
      latest: if latest == :intact { shelf.latest } else { 1 },
      moves: if moves == :intact { shelf.moves } else { Map() },
      endings: if endings == :intact { shelf.endings } else { [] },
    }
  }
}
