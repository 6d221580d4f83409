// Noticing that a save is damaged, and getting what can be had from it. It's cut into pieces, and
// each is read or skipped by itself.
import json { Json, RawJson }
import ./ending { Ending }
import ./game { Move }
import ./night { Seed }
import ./shelf { Shelf }

data Pieces { latest: Text, nights: List<Entry>, endings: List<Text> }
data Entry { seed: Int, moves: List<Text> }

// Returns none if the save is damaged. Decoding alone would skip a name that it doesn't know, and
// make up a part that's missing, so what was read also has to write back as the same JSON.
pub fn read_whole(text: Str) -> Shelf? {
  shelf = try json.try_decode<Shelf>(text)
  written = json.encode(shelf)
  if text == written or json.equals(text, written) { shelf } else { none }
}

pub fn salvage(text: Str) -> Shelf { reassemble(cut_as_json(text) else cut_at_punctuation(text)) }

fn reassemble(pieces: Pieces) -> Shelf {
  // A night gets every readable move of its own entry, and nothing from any other.
  claim every seed: Int {
    match pieces.nights.first_where(entry => entry.seed == seed) {
      some(own) =>
        result.moves.get(seed) == own.moves.filter_map(text => json.try_decode<Move>(text))
      none => not result.moves.has(seed)
    }
  }

  claim result.endings == pieces.endings.filter_map(text => json.try_decode<Ending>(text))

  var shelf = Shelf { endings: readable<Ending>(pieces.endings) }
  if json.try_decode<Seed>(pieces.latest) is some(latest) { shelf.latest = latest }
  for entry in pieces.nights {
    if not shelf.moves.has(entry.seed) { shelf.moves[entry.seed] = readable<Move>(entry.moves) }
  }

  shelf
}

fn readable<T: Json>(texts: [Text]) -> List<T> {
  texts.filter_map(text => json.try_decode<T>(text))
}

data Fields is Json { latest: RawJson?, moves: RawJson?, endings: RawJson? }

// Returns none if the text isn't a JSON object, or has one of the three parts twice.
fn cut_as_json(text: Str) -> Pieces? {
  fields = try json.try_decode<Fields>(text)
  nights = readable<(Int, List<RawJson>)>(items(fields.moves))
  Pieces {
    latest: fields.latest?.text() else "",
    nights: nights.map(((seed, moves)) => Entry { seed, moves: moves.map(move => move.json()) }),
    endings: items(fields.endings),
  }
}

fn items(list: RawJson?) -> List<Text> {
  raw = list else return []
  found = json.try_decode<List<RawJson>>(raw.text()) else return []
  found.map(item => item.json())
}

// After one lost quote or bracket, none of the text is JSON. So this counts neither, and goes by
// how the page lays out a save:
// {"latest":1,"moves":[[1,[MOVE,MOVE]],[6,[MOVE]]],"endings":["lodger"]}.
fn cut_at_punctuation(text: Str) -> Pieces {
  (before_nights, from_nights_on) = text.cut_text(`,"moves":[`)
  Pieces {
    latest: before_nights.strip_prefix(`{"latest":`) else "",
    nights: cut_nights(from_nights_on else ""),
    endings: cut_endings(text),
  }
}

// An entry is found by how it starts, and runs until the next one does. So a night that has lost
// its closing brackets can't swallow the nights after it.
fn cut_nights(text: Str) -> List<Entry> {
  // `,[` comes before each night's number and before its moves, and never inside a move. Only the
  // first night lacks the comma, so it's given one. The parts are then a number, that night's
  // moves, the next number, and so on.
  parts = ",{text}".split_text(",[")

  // Damage can add a `,[` or lose one, which would put every later pair out of step. So each part
  // is tried as a number, with the next as its moves.
  var nights = List<Entry>()
  for at in 0..parts.size - 1 {
    seed = parts[at].to_int() else continue
    nights.push(Entry { seed, moves: cut_moves(parts[at + 1]) })
  }

  nights
}

// Each move is cut off at both of its own ends, so one that's damaged can't take a neighbor with
// it. None of the marks that are looked for occurs inside a move.
fn cut_moves(text: Str) -> List<Text> {
  text
    .replace(`"ask"`, "\n\"ask\"\n")  // This is the only move that isn't in braces.
    .replace(`,{`, "\n\{")  // A move starts here, even if the one before has lost its end.
    .replace("},", "}\n")  // A move ends here, even if the one after has lost its start.
    .replace("}]", "}\n")  // The night's last move ends here, whatever follows it.
    .lines()
    .map(line => "{line}")
}

fn cut_endings(text: Str) -> List<Text> {
  // The page writes the endings last, so an earlier match is damage among the moves.
  (_, some(from_endings_on)) = text.cut_last_text(`"endings":[`) else return []

  // A save that's cut short has no closing bracket, and then all that's left is tried.
  (names, _) = from_endings_on.cut(']')
  names.split(',').list().map(name => "{name}")
}
