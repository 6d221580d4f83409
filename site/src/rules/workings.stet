// Your guess at the whole night, in pencil. Nothing here is given the night itself.
import ./account { Account }
import ./house { Thing }

pub type Workings { pub readonly rows: List<Thing>, pub readonly crossed_out: List<Thing> }
  claim @rows.all_distinct(thing => thing)

pub fn Workings.new() -> Workings { Workings { rows: [], crossed_out: [] } }

// There's a row for just what's told or disowned, and yours are in your story's order.
pub spec fn Workings.agree_with(self, account: Account) -> Bool {
  (every thing: Thing { @rows.has(thing) == account.mentions(thing) })
    and @rows.filter(row => not account.disowned.has(row)) == account.story.map(act => act.thing)
}

// Brings the rows up to date, after you've told, disowned or taken back this thing.
pub fn Workings.note(edit self, thing: Thing, before: Account, after: Account) {
  was_withdrawn = before.disowned.has(thing) and not after.disowned.has(thing)
  if was_withdrawn or not after.mentions(thing) { @rows.retain(row => row != thing) }
  if after.mentions(thing) and not @rows.has(thing) { @rows.push(thing) }
}

// Their rows keep their positions, and yours fill the rest in the story's new order.
pub fn Workings.follow_story(edit self, account: Account) {
  var told = 0
  for edit row in @rows {
    if account.disowned.has(row) { continue }
    row = account.story[told].thing
    told += 1
  }
}

// Moves a row so that `to` others come before it. Does nothing if there's no such place.
pub fn Workings.move_row(edit self, thing: Thing, to: Int) {
  from = @rows.find(thing) else return
  if not (0 <= to < @rows.size) { return }
  _ = @rows.remove(from)
  @rows.insert(to, thing)
}

pub fn Workings.cross_out(edit self, thing: Thing) {
  if @rows.has(thing) and not @crossed_out.has(thing) { @crossed_out.push(thing) }
}

pub fn Workings.restore(edit self, thing: Thing) {
  if @rows.has(thing) { @crossed_out.retain(other => other != thing) }
}
