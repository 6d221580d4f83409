import ./detective
import ./game { Game, Move }
import ./house { Act }
import ./mystery { Mystery }
import ./night { Seed }

const hang_coat = Move.recall(Act { thing: :coat, way: :first })
const drop_coat = Move.recall(Act { thing: :coat, way: :second })
const sort_post = Move.recall(Act { thing: :post, way: :first })

fn rows_after(moves: [Move]) -> List<Thing> { game.replay(Mystery(1), moves).workings.rows }

expect rows_after([:disown(:cup)]).is_empty()
expect rows_after([:disown(:post), hang_coat, :disown(:post)]) == [:post, :coat]
expect rows_after([hang_coat, sort_post, drop_coat, :disown(:coat)]) == [:coat, :post]
expect rows_after([:disown(:coat), :disown(:post), hang_coat]) == [:post, :coat]
expect rows_after([hang_coat, sort_post, :take_back(:coat)]) == [:post]
expect rows_after([hang_coat, sort_post, :reorder(:post, 0)]) == [:post, :coat]
expect rows_after([hang_coat, :disown(:post), :move_row(:post, 0)]) == [:post, :coat]
expect rows_after([hang_coat, :disown(:post), :move_row(:coat, 1)]) == [:coat, :post]

// The rules as they're worded, on rows that each know whose they are. All the doors are open.
data Line { thing: Thing, is_theirs: Bool }

fn on_paper(edit lines: List<Line>, move: Move) {
  match move {
    :recall(act) => if not lines.has(Line { thing: act.thing, is_theirs: false }) {
      lines.retain(line => line.thing != act.thing)
      lines.push(Line { thing: act.thing, is_theirs: false })
    }
    :disown(thing) => match lines.find_where(line => line.thing == thing) {
      some(at) => lines[at].is_theirs = true
      none => lines.push(Line { thing, is_theirs: true })
    }
    :take_back(thing) => lines.retain(line => line.thing != thing)
    :move_row(thing, to) => shift(edit lines, Line { thing, is_theirs: true }, to)
    :reorder(thing, to) => {
      var redone = lines.filter(line => not line.is_theirs)
      shift(edit redone, Line { thing, is_theirs: false }, to)
      for at, line in lines {
        if line.is_theirs { redone.insert(at, line) }
      }

      lines = redone
    }
    else => {}
  }
}

fn shift(edit lines: List<Line>, moved: Line, to: Int) {
  if not lines.has(moved) or to < 0 or to >= lines.size { return }
  others = lines.filter(line => line != moved)
  lines = others[..to] + [moved] + others[to..]
}

type NearbyPlace = Int where -1 <= it <= 14

test "the rows are as they would be on paper" (seed: Seed, moves: List<(Move, NearbyPlace)>) {
  var played = Game(Mystery(seed))
  detective.account_for_night(edit played, [:post, :cup])
  var lines = played.mystery.night.order.map(thing => {
    Line { thing, is_theirs: played.account.disowned.has(thing) }
  })

  for (drawn, to) in moves {
    move: Move = match drawn {
      :reorder(thing, _) => :reorder(thing, to)
      :move_row(thing, _) => :move_row(thing, to)
      else => drawn
    }

    played.play(move)
    on_paper(edit lines, move)
    expect played.workings.rows == lines.map(line => line.thing)
  }
}
