// One morning's play. Everything that a player does is a Move, and goes through Game.play.
import json { Json }
import ./account { Account }
import ./house { Act, Room, Thing }
import ./latch { Latch, rests_on }
import ./morning { Time, empty_search_minutes, later, misstep_minutes }
import ./mystery { Mystery }
import ./night { Night }
import ./register { Fit }
import ./workings { Workings }

pub type Move =
  | recall(act: Act)
  | disown(thing: Thing)
  | take_back(thing: Thing)
  | reorder(thing: Thing, to: Int)
  | open(latch: Latch)
  | search(thing: Thing)
  | follow(act: Act)
  | ask
  // A wrong guess has its own move. A damaged save can leave a `follow` out of turn, and that
  // mustn't cost any time.
  | misstep(act: Act)
  | move_row(thing: Thing, to: Int)
  | cross_out(thing: Thing)
  | restore(thing: Thing)

Move is Json

pub type Phase = remembering | searching | retracing | asking | found

pub type Game {
  pub readonly mystery: Mystery,
  pub readonly account: Account = Account(),
  pub readonly opened: List<Latch> = [],
  pub readonly searched: List<Thing> = [],
  // How many of the other figure's steps have been retraced.
  followed: Size = 0,
  has_asked: Bool = false,
  pub readonly time: Time = 0,
  pub readonly workings: Workings = Workings(),
}
  claim @followed <= steps_of_other(@mystery.night, @account).size
  // Nothing is ever said of a room, or opened in it, while it's still shut.
  claim every thing: Thing {
    if @account.mentions(thing) { is_reached(thing.room, @opened) }
  }
  claim every latch in @opened { is_reached(latch.room, @opened) }
  claim @workings.agree_with(@account)

spec fn is_reached(room: Room, opened: [Latch]) -> Bool {
  match room {
    :hall => true
    :kitchen => opened.has(:kitchen_door)
    :front_room => opened.has(:front_room_door)
    :landing => opened.has(:stair_gate)
    :bathroom => opened.has(:bathroom_door)
    :bedroom => opened.has(:bedroom_door)
  }
}

pub fn Game.new(take mystery: Mystery) -> Game {
  claim identical(result.mystery, mystery)
  claim result.account.disowned.is_empty() and result.opened.is_empty()
  claim result.account.story.is_empty() and result.searched.is_empty() and not result.has_asked
  claim result.time == 0
    and result.workings.rows.is_empty()
    and result.workings.crossed_out.is_empty()

  Game { mystery }
}

pub fn replay(take mystery: Mystery, moves: [Move]) -> Game {
  claim identical(result, played_through(mystery, moves))
  claim identical(result.mystery, mystery)
  claim every thing in result.account.disowned { moves.has(:disown(thing)) }
  claim never panics

  var game = Game(mystery)
  for at, move in moves {
    invariant every thing in game.account.disowned { moves[..at].has(:disown(thing)) }

    game.play(move)
  }

  game
}

// A new game, and then each move in its turn.
spec fn played_through(mystery: Mystery, moves: [Move]) -> Game {
  last = moves.last() else return Game(mystery)
  played_through(mystery, moves[..moves.size - 1]).after(last)
}

pub fn Game.after(self, move: Move) -> Game {
  var next = self
  next.play(move)
  next
}

// A move that isn't allowed does nothing. The claims are by subject: the night, your account, doors
// and drawers, searching, retracing and asking, the clock, and the workings.
pub fn Game.play(edit self, move: Move) {
  // --- The night ---

  // No move changes what really happened.
  claim identical(@mystery, old @mystery)

  // --- Your account ---

  // In a room that you can enter, you may say what you like.
  claim if move is :recall(act) and old @can_enter(act.thing.room) { @account.story.has(act) }
  claim if move is :disown(thing) and old @can_enter(thing.room) { @account.disowned.has(thing) }

  // Anything that you've said can be taken back, at any time.
  claim if move is :take_back(thing) { not @account.mentions(thing) }

  // The other figure is given nothing but what you disown.
  claim every thing in @account.disowned {
    (old @account).disowned.has(thing) or move == :disown(thing)
  }

  // Disowning gives back the minutes if they were in your story, and the other figure has them
  // once.
  claim if move is :disown(thing) and old @can_enter(thing.room) {
    was_yours = (old @account).story.any(act => act.thing == thing)
    was_theirs = (old @account).disowned.has(thing)
    @account.your_minutes()
        == (old @account).your_minutes() - (if was_yours { thing.minutes } else { 0 })
      and @account.their_minutes()
        == (old @account).their_minutes() + (if was_theirs { 0 } else { thing.minutes })
  }

  // Reordering only moves a recollection, to the place that you chose.
  claim if move is :reorder(thing, to) {
    is_permutation(@account.story, (old @account).story)
      and @account.disowned == (old @account).disowned
      and if 0 <= to < @account.story.size and (old @account).story.any(act => act.thing == thing) {
        @account.story[to].thing == thing
      }
  }

  // A move leaves the rest of your story in its order, and your other denials too.
  spec subject = subject_of(move)
  claim if subject is some(thing) {
    @account.story_without(thing) == (old @account).story_without(thing)
  } else {
    @account == old @account
  }

  claim @account.disowned.filter(thing => thing != subject)
    == (old @account).disowned.filter(thing => thing != subject)

  // --- Doors and drawers ---

  // A latch opens just when it's tried while it's solid, and then stays open.
  claim every latch: Latch {
    @opened.has(latch)
      == ((old @opened).has(latch) or move == :open(latch) and old @is_solid(latch))
  }

  // --- Searching ---

  // A search turns something up just when it's in the right place, and that isn't crossed out.
  claim if move is :search(thing) and old @phase() == :searching and old @can_enter(thing.room) {
    (@phase() != :searching) == (thing == @mystery.hiding_place and not old @is_crossed_out(thing))
  }

  // No other move searches for you, and nothing undoes a search.
  claim every thing: Thing {
    @searched.has(thing)
      == ((old @searched).has(thing)
        or move == :search(thing) and old @phase() == :searching and not old @is_crossed_out(thing))
  }

  // --- Retracing and asking ---

  // Their trail is followed by its true next step and no other, and at its end they never refuse.
  claim if move is :follow(act) and old @phase() == :retracing {
    @followed == old @followed + (if old @their_next_step() == act { 1 } else { 0 })
  }

  claim if move == :ask and old @phase() == :asking { @phase() == :found }

  // A wrong guess gets you no further, and undoes nothing.
  claim if move is :misstep(_) { have_same_progress(self, old self) }

  // No other move follows or asks for you. Both start over when your denials change, and only then.
  claim if have_same_denials(@account, old @account) {
    (@followed == old @followed or move is :follow(_) and old @phase() == :retracing)
      and @has_asked == (old @has_asked or move == :ask and old @phase() == :asking)
  } else {
    @followed == 0 and not @has_asked
  }

  // So nothing that you do to your story costs you a step that you've retraced.
  claim if have_same_denials(@account, old @account) {
    every i, act in old @retraced() { @retraced().get(i) == act }
  }

  // --- The clock ---

  // An empty search takes 5 minutes, a wrong guess takes 1, and the clock stops at noon.
  spec price = match move {
    :search(thing) if old @can_search(thing) and thing != (old @mystery).hiding_place => 5
    :misstep(act) if old @is_wrong_guess(act) => 1
    else => 0
  }

  claim @time == min(old @time + price, 240)

  // --- The workings ---

  // Pencilling changes the workings, and nothing else.
  claim if move is :move_row(_, _) | :cross_out(_) | :restore(_) {
    have_same_progress(self, old self) and @time == old @time
  }

  // A row joins at the bottom, or goes there when you own up to it. Second thoughts don't move it.
  spec rows = (old @workings).rows
  claim if move is :recall(act) {
    if old @can_enter(act.thing.room) and not (old @account).told().has(act.thing) {
      @workings.rows == rows.filter(row => row != act.thing) + [act.thing]
    } else {
      @workings.rows == rows
    }
  }

  claim if move is :disown(thing) {
    if old @can_enter(thing.room) and not rows.has(thing) {
      @workings.rows == rows + [thing]
    } else {
      @workings.rows == rows
    }
  }

  claim if move is :take_back(thing) { @workings.rows == rows.filter(row => row != thing) }

  // Their rows keep their positions when you reorder your story, and go where you move them.
  claim if move is :reorder(_, _) {
    every i, row in rows {
      not @account.disowned.has(row) or @workings.rows.get(i) == row
    }
  }

  claim if move is :move_row(thing, to) {
    if @account.disowned.has(thing) and 0 <= to < rows.size {
      @workings.rows.get(to) == thing
        and @workings.rows.filter(row => row != thing) == rows.filter(row => row != thing)
    } else {
      @workings.rows == rows
    }
  }

  // Nothing else moves a row, so retracing can't give the true order away.
  claim if subject is none and move is not :move_row(_, _) { @workings.rows == rows }

  // A cross comes or goes just when you say so, on its row.
  claim every thing: Thing {
    @workings.crossed_out.has(thing)
      == if (old @account).mentions(thing)
          and (move == :cross_out(thing) or move == :restore(thing)) {
            move is :cross_out(_)
          } else {
            (old @workings).crossed_out.has(thing)
          }
  }

  var account = @account
  match move {
    :recall(act) => if @can_enter(act.thing.room) {
      account.recall(act)
      @workings.update_row(act.thing, @account, account)
    }
    :disown(thing) => if @can_enter(thing.room) {
      account.disown(thing)
      @workings.update_row(thing, @account, account)
    }
    :take_back(thing) => {
      account.take_back(thing)
      @workings.update_row(thing, @account, account)
    }
    :reorder(thing, to) => {
      account.reorder(thing, to)
      @workings.follow_story(account)
    }
    :open(latch) => if @can_open(latch) { @opened.push(latch) }
    :search(thing) => if @can_search(thing) {
      @searched.push(thing)
      if thing != @mystery.hiding_place { @time = later(@time, empty_search_minutes) }
    }
    :follow(act) => if @phase() == :retracing and @their_next_step() == act { @followed += 1 }
    :ask => if @phase() == :asking { @has_asked = true }
    :misstep(act) => if @is_wrong_guess(act) { @time = later(@time, misstep_minutes) }
    :move_row(thing, to) => @workings.move_row(thing, to, account)
    :cross_out(thing) => @workings.cross_out(thing)
    :restore(thing) => @workings.restore(thing)
  }

  prove account.disowned.filter(thing => thing != subject)
    == @account.disowned.filter(thing => thing != subject)

  // Different denials make a different figure, who has to be followed from the start.
  if Thing.all.any(thing => account.disowned.has(thing) != @account.disowned.has(thing)) {
    @followed = 0
    @has_asked = false
  } else {
    proof same_denials_same_steps(@mystery.night, account, @account)
  }

  @account = account
}

// They're the same but for the clock and the workings.
pub spec fn have_same_progress(one: Game, other: Game) -> Bool {
  identical(one.mystery, other.mystery)
    and identical(one.account, other.account)
    and one.opened == other.opened
    and one.searched == other.searched
    and one.followed == other.followed
    and one.has_asked == other.has_asked
}

spec fn have_same_denials(one: Account, other: Account) -> Bool {
  every thing: Thing { one.disowned.has(thing) == other.disowned.has(thing) }
}

proof fn same_denials_same_steps(night: Night, one: Account, other: Account) {
  require have_same_denials(one, other)
  claim identical(steps_of_other(night, one), steps_of_other(night, other))

  filter_same(night.order, thing => one.disowned.has(thing), thing => other.disowned.has(thing))
}

// The thing that a move says something about.
spec fn subject_of(move: Move) -> Thing? {
  match move {
    :recall(act) => act.thing
    :disown(thing) | :take_back(thing) | :reorder(thing, _) => thing
    else => none
  }
}

pub fn Game.phase(self) -> Phase {
  // There's no short cut to the keys.
  claim if result == :found {
    (every thing: Thing { @fit(thing) is :in_register | :disowned })
      and @searched.has(@mystery.hiding_place)
      and (not @do_they_have_keys() or @has_asked and @retraced() == @their_steps())
  }

  // Nor are they kept from you. Only keys that you've disowned have to be followed and asked for.
  claim (result != :remembering) == every thing: Thing { @fit(thing) is :in_register | :disowned }
  claim if result != :remembering and @searched.has(@mystery.hiding_place) {
    if @account.disowned.has(@mystery.hiding_place) {
      result
        == if @followed < @their_steps().size {
          Phase.retracing
        } else if @has_asked {
          :found
        } else {
          :asking
        }
    } else {
      result == :found
    }
  }

  if not register.is_complete(@mystery.night, @account) { return :remembering }
  if not @searched.has(@mystery.hiding_place) { return :searching }
  if not @do_they_have_keys() { return :found }
  if @their_next_step() is not none { return :retracing }
  if @has_asked { :found } else { :asking }
}

pub fn Game.fit(self, thing: Thing) -> Fit { register.fit(@mystery.night, @account, thing) }

pub fn Game.is_solid(self, latch: Latch) -> Bool {
  claim result == every thing: Thing {
    if rests_on(latch, thing.room) { @fit(thing) is :in_register | :disowned }
  }

  Room.all.all(
    room => not rests_on(latch, room) or register.is_room_settled(@mystery.night, @account, room)
  )
}

pub fn Game.can_open(self, latch: Latch) -> Bool { @is_solid(latch) and not @opened.has(latch) }

pub fn Game.can_enter(self, room: Room) -> Bool {
  claim result == is_reached(room, @opened)

  room == :hall or @opened.any(latch => latch.leads_to == room)
}

pub fn Game.can_search(self, thing: Thing) -> Bool {
  claim result
    == (@phase() == :searching
      and not @searched.has(thing)
      and not @workings.crossed_out.has(thing))

  @phase() == :searching
    and @can_enter(thing.room)
    and not @searched.has(thing)
    and not @is_crossed_out(thing)
}

pub fn Game.is_crossed_out(self, thing: Thing) -> Bool { @workings.crossed_out.has(thing) }

pub fn Game.was_searched_in_vain(self, thing: Thing) -> Bool {
  @searched.has(thing) and thing != @mystery.hiding_place
}

pub fn Game.has_nowhere_to_search(self) -> Bool {
  claim result
    == (@phase() == :searching
      and every thing: Thing { @searched.has(thing) or @workings.crossed_out.has(thing) })

  @phase() == :searching and not Thing.all.any(thing => @can_search(thing))
}

// The keys belong to whoever did the act in which they were put down.
pub fn Game.do_they_have_keys(self) -> Bool { @account.disowned.has(@mystery.hiding_place) }

pub fn Game.retraced(self) -> List<Act> {
  claim result.size == @followed and result.all_distinct(act => act.thing)
  claim every i, act in result { @their_steps().get(i) == act }

  @their_steps()[..@followed]
}

// Their trail follows the order of your denials, so that it doesn't give the true order away. It
// straightens out as it's retraced.
pub fn Game.their_trail(self) -> List<Thing> {
  claim every thing: Thing { result.has(thing) == @account.disowned.has(thing) }
  claim result.all_distinct(thing => thing)
  claim if @followed == 0 { result == @account.disowned }
  claim every i, act in @retraced() { result.get(i) == act.thing }
  claim result[@followed..] == @account.disowned.filter(thing => not result[..@followed].has(thing))

  retraced = @retraced().map(act => act.thing)
  retraced + @account.disowned.filter(thing => not retraced.has(thing))
}

pub fn Game.their_next_step(self) -> Act? { @their_steps().get(@followed) }

// The move for saying that this is what they did next.
pub fn Game.guess(self, act: Act) -> Move {
  claim result == :follow(act) or result == :misstep(act)
  claim (result is :follow(_)) == (@their_steps().get(@followed) == act)

  if @their_next_step() == act { :follow(act) } else { :misstep(act) }
}

fn Game.is_wrong_guess(self, act: Act) -> Bool {
  claim result
    == (@phase() == :retracing and every i in 0..=@followed { @their_steps().get(i) != act })

  @phase() == :retracing and @their_next_step() != act and not @retraced().has(act)
}

fn Game.their_steps(self) -> List<Act> { steps_of_other(@mystery.night, @account) }

fn steps_of_other(night: Night, account: Account) -> List<Act> {
  // The other figure does all that you've disowned, and nothing else.
  claim every act in result {
    account.disowned.has(act.thing) and act == night.act(act.thing)
  }

  claim every thing in account.disowned { result.has(night.act(thing)) }

  // They did each thing once, in the night's own order.
  claim result.all_distinct(act => act.thing)
  claim every i in 1..result.size {
    night.turn(result[i - 1].thing) < night.turn(result[i].thing)
  }

  night.order.filter(thing => account.disowned.has(thing)).map(thing => night.act(thing))
}

// You're never shut out. Once the rooms that you can reach are settled, another can be opened.
pub proof fn there_is_a_way_on(game: Game) {
  require every room: Room {
    not game.can_enter(room) or register.is_room_settled(game.mystery.night, game.account, room)
  }

  require any room: Room { not game.can_enter(room) }
  claim any latch: Latch { game.can_open(latch) and latch.leads_to is not none }
}

// No clue is out of reach. By the time that you may search, every drawer will open.
pub proof fn every_drawer_opens(game: Game) {
  require game.phase() != :remembering
  claim every latch: Latch { game.opened.has(latch) or game.can_open(latch) }
  claim every room: Room { game.can_enter(room) }
}
