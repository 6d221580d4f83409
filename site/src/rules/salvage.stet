// Noticing that a save is damaged, and getting what can be had from it. It's cut into pieces, and
// each is read or skipped by itself.
import json { Json, RawJson }
import ./ending { Ending }
import ./game { Move }
import ./night { Seed }
import ./shelf { Shelf }

data Pieces { latest: Text, nights: List<Entry>, endings: List<Text> }
data Entry { seed: Int, moves: List<Text> }

// Returns none if the save is damaged. Decoding alone would skip a name that it doesn't know, and
// make up a part that's missing, so what was read also has to write back as the same JSON.
pub fn read_whole(text: Str) -> Shelf? {
  shelf = try json.try_decode<Shelf>(text)
  written = json.encode(shelf)
  if text == written or json.equals(text, written) { shelf } else { none }
}

pub fn salvage(text: Str) -> Shelf { reassemble(cut_as_json(text) else cut_at_punctuation(text)) }

fn reassemble(pieces: Pieces) -> Shelf {
  // A night gets every readable move of its own entry, and nothing from any other.
  claim every seed: Int {
    match pieces.nights.first_where(entry => entry.seed == seed) {
      some(own) =>
        result.moves.get(seed) == own.moves.filter_map(text => json.try_decode<Move>(text))
      none => not result.moves.has(seed)
    }
  }

  claim result.endings == pieces.endings.filter_map(text => json.try_decode<Ending>(text))

  var shelf = Shelf { endings: readable<Ending>(pieces.endings) }
  if json.try_decode<Seed>(pieces.latest) is some(latest) { shelf.latest = latest }
  for entry in pieces.nights {
    if not shelf.moves.has(entry.seed) { shelf.moves[entry.seed] = readable<Move>(entry.moves) }
  }

  shelf
}

fn readable<T: Json>(texts: [Text]) -> List<T> {
  texts.filter_map(text => json.try_decode<T>(text))
}

data Fields is Json { latest: RawJson?, moves: RawJson?, endings: RawJson? }

fn cut_as_json(text: Str) -> Pieces? {
  fields = try json.try_decode<Fields>(text)
  nights = readable<(Int, List<RawJson>)>(items(fields.moves))
  Pieces {
    latest: fields.latest?.text() else "",
    nights: nights.map(((seed, moves)) => Entry { seed, moves: moves.map(move => move.json()) }),
    endings: items(fields.endings),
  }
}

fn items(list: RawJson?) -> List<Text> {
  raw = list else return []
  found = json.try_decode<List<RawJson>>(raw.text()) else return []
  found.map(item => item.json())
}

// After one lost quote or bracket, none of the text is JSON. So this counts neither, and goes by
// how the page lays out a save:
// {"latest":1,"moves":[[1,[MOVE,MOVE]],[6,[MOVE]]],"endings":["lodger"]}.
fn cut_at_punctuation(text: Str) -> Pieces {
  (head, rest) = text.cut_text(`,"moves":[`)
  parts = ",{rest else ""}".split_text(",[").list()
  var nights = List<Entry>()
  for i in 1..parts.size {
    seed = parts[i - 1].to_int() else continue
    nights.push(Entry { seed, moves: cut_moves(parts[i]) })
  }

  tail = text.split_text(`"endings":[`).list()[1..].last() else ""
  Pieces {
    latest: head.strip_prefix(`{"latest":`) else "",
    nights,
    endings: tail.cut(']').0.split(',').list().map(name => "{name}"),
  }
}

// Every move but "ask" is in braces.
fn cut_moves(text: Str) -> List<Text> {
  apart = text.replace(`"ask"`, "\n\"ask\"\n").replace(`,{`, "\n\{").replace("},", "}\n")
  apart.replace("}]", "}\n").lines().map(line => "{line}")
}
