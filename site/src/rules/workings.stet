// Your guess at the whole night, in pencil. Nothing here is given the night itself.
import ./account { Account }
import ./house { Thing }

pub type Workings { pub readonly rows: List<Thing>, pub readonly crossed_out: List<Thing> }
  claim @rows.all_distinct(thing => thing)

pub fn Workings.new() -> Workings { Workings { rows: [], crossed_out: [] } }

// There's a row for just what's told or disowned, and yours are in your story's order.
pub spec fn Workings.agree_with(self, account: Account) -> Bool {
  covers(@rows, account) and identical(yours_among(@rows, account), account.told())
}

spec fn covers(rows: [Thing], account: Account) -> Bool {
  every thing: Thing { rows.has(thing) == account.mentions(thing) }
}

spec fn yours_among(rows: [Thing], account: Account) -> [Thing] {
  rows.filter(row => not account.disowned.has(row))
}

// Brings the rows up to date, after you've told, disowned or taken back this thing.
pub fn Workings.update_row(edit self, thing: Thing, before: Account, after: Account) {
  proved require @agree_with(before) and after.differs_just_in(thing, before)
  claim @agree_with(after) and identical(@crossed_out, old @crossed_out)
  spec others = (old @rows).filter(row => row != thing)
  claim if not after.mentions(thing) {
    @rows == others
  } else if not before.mentions(thing) {
    @rows == old @rows + [thing] and others == old @rows
  } else if before.disowned.has(thing) and not after.disowned.has(thing) {
    @rows == others + [thing]
  } else {
    @rows == old @rows
  }

  proof others_keep_their_rows(@rows, thing, before, after)
  proof yours_stay_in_order(@rows, thing, before, after)
  was_withdrawn = before.disowned.has(thing) and not after.disowned.has(thing)
  if was_withdrawn or not after.mentions(thing) { @leave(thing) }
  if after.mentions(thing) { @join(thing) }
}

fn Workings.leave(edit self, thing: Thing) { @rows.retain(row => row != thing) }

fn Workings.join(edit self, thing: Thing) {
  if not @rows.has(thing) { @rows.push(thing) }
}

proof fn others_keep_their_rows(rows: [Thing], thing: Thing, before: Account, after: Account) {
  require covers(rows, before) and after.differs_just_in(thing, before)
  claim every other: Thing { other == thing or rows.has(other) == after.mentions(other) }

  prove every other: Thing {
    other == thing or after.told().has(other) == before.told().has(other)
  }
}

proof fn yours_stay_in_order(rows: [Thing], thing: Thing, before: Account, after: Account) {
  require identical(yours_among(rows, before), before.told())
    and after.differs_just_in(thing, before)
  require rows.has(thing) == before.mentions(thing)

  spec others = rows.filter(row => row != thing)
  claim if not after.mentions(thing) {
    identical(yours_among(others, after), after.told())
  } else if before.disowned.has(thing) and not after.disowned.has(thing) {
    identical(yours_among(others + [thing], after), after.told())
  } else if before.mentions(thing) {
    identical(yours_among(rows, after), after.told())
  } else {
    identical(yours_among(rows + [thing], after), after.told())
  }

  others_stay_yours(rows, thing, before, after)
  if not rows.has(thing) { filter_all(rows, row => row != thing) }
}

proof fn others_stay_yours(rows: [Thing], thing: Thing, before: Account, after: Account) {
  require every other: Thing {
    other == thing or after.disowned.has(other) == before.disowned.has(other)
  }

  spec others = yours_among(rows, before).filter(row => row != thing)
  claim identical(yours_among(rows.filter(row => row != thing), after), others)
  claim if after.disowned.has(thing) { identical(yours_among(rows, after), others) }
  claim if after.disowned.has(thing) == before.disowned.has(thing) {
    identical(yours_among(rows, after), yours_among(rows, before))
  }
}

// Their rows keep their positions, and yours fill the rest in the story's new order.
pub fn Workings.follow_story(edit self, account: Account) {
  proved require covers(@rows, account) and yours_among(@rows, account).size == account.story.size
  claim @agree_with(account) and identical(@crossed_out, old @crossed_out)
  claim @rows.size == old @rows.size
  claim every i, row in old @rows { not account.disowned.has(row) or @rows[i] == row }
  claim never panics

  var rows = List<Thing>(), filled = 0
  for at, row in @rows {
    invariant rows.size == at and filled == yours_among(@rows[..at], account).size
    invariant identical(yours_among(rows, account), account.told()[..filled])
    invariant every i in 0..at {
      if account.disowned.has(@rows[i]) or account.disowned.has(rows[i]) { rows[i] == @rows[i] }
    }

    invariant rows.all_distinct(thing => thing)

    if account.disowned.has(row) {
      rows.push(row)
    } else {
      rows.push(account.story[filled].thing)
      filled += 1
    }
  }

  @rows = rows
}

// Moves one of their rows so that `to` others come before it, if there's such a place.
pub fn Workings.move_row(edit self, thing: Thing, to: Int, account: Account) {
  proved require @agree_with(account)
  claim @agree_with(account) and identical(@crossed_out, old @crossed_out)
  claim @rows.filter(row => row != thing) == (old @rows).filter(row => row != thing)
  claim if account.disowned.has(thing) and 0 <= to < old @rows.size {
    @rows.get(to) == thing
  } else {
    @rows == old @rows
  }

  if not (account.disowned.has(thing) and 0 <= to < @rows.size) { return }
  others = @rows.filter(row => row != thing)
  prove others.size == @rows.size - 1
  proof others_stay_yours(@rows, thing, account, account)
  proof inserting_moves_nothing_else(others, to, thing, account)
  @rows = others[..to] + [thing] + others[to..]
}

proof fn inserting_moves_nothing_else(others: [Thing], to: Int, thing: Thing, account: Account) {
  require 0 <= to <= others.size and not others.has(thing) and account.disowned.has(thing)

  require others.all_distinct(row => row)

  spec rows = others[..to] + [thing] + others[to..]
  claim rows.all_distinct(row => row)
  claim every row: Thing { rows.has(row) == (others.has(row) or row == thing) }
  claim identical(rows.filter(row => row != thing), others)
  claim identical(yours_among(rows, account), yours_among(others, account))
}

pub fn Workings.cross_out(edit self, thing: Thing) {
  claim every other: Thing {
    @crossed_out.has(other)
      == ((old @crossed_out).has(other) or other == thing and @rows.has(thing))
  }

  if @rows.has(thing) and not @crossed_out.has(thing) { @crossed_out.push(thing) }
}

pub fn Workings.restore(edit self, thing: Thing) {
  claim every other: Thing {
    @crossed_out.has(other)
      == ((old @crossed_out).has(other) and not (other == thing and @rows.has(thing)))
  }

  if @rows.has(thing) { @crossed_out.retain(other => other != thing) }
}
