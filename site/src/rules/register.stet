// Laying the account over the night, to see where the two inks agree.
import ./account { Account, minutes_of }
import ./house { Room, Thing }
import ./night { Night }

pub type Fit =
  | unexplained
  | disowned
  | wrong_way
  | unexplained_mark  // You haven't yet touched the thing that marked it.
  | after_a_gap       // Its mark is explained, but something earlier is missing.
  | past_midnight
  | in_register

pub fn fit(night: Night, account: Account, thing: Thing) -> Fit {
  claim (result == :disowned) == account.disowned.has(thing)
  claim (result == :unexplained) == not account.mentions(thing)
  claim (result == :in_register) == any i in 0..account.story.size {
    account.story[i].thing == thing and matches_the_night(night, account, i)
  }

  // You're told "No" only when you've said that it was done some other way.
  claim (result == :wrong_way)
    == any act in account.story { act.thing == thing and act != night.act(thing) }

  // You're never told that you've run out of minutes while you have them.
  claim if result == :past_midnight { account.your_minutes() > night.minutes }

  // A true recollection is blamed on its mark, or on a gap, just when that's what is wrong.
  claim every i, act in account.story {
    if act == night.act(thing) {
      (result == :unexplained_mark)
          == (night.mark_on(thing) is some(mark) and is_skipped(night, account, i, mark))
        and (result is :unexplained_mark | :after_a_gap)
          == any earlier: Thing { is_skipped(night, account, i, earlier) }
    }
  }

  if account.disowned.has(thing) { return :disowned }
  position = account.position(thing) else return :unexplained
  if account.story[position] != night.act(thing) { return :wrong_way }
  if night.mark_on(thing) is some(mark) and not is_told_before(account, mark, position) {
    return :unexplained_mark
  }

  is_in_order = Thing.all.all(other => {
    night.turn(other) >= night.turn(thing) or is_told_before(account, other, position)
  })

  if not is_in_order { return :after_a_gap }
  if minutes_of(account.story[..position + 1]) > night.minutes {
    :past_midnight
  } else {
    :in_register
  }
}

pub fn is_told_before(account: Account, thing: Thing, position: Int) -> Bool {
  account.disowned.has(thing) or account.story[..position].any(act => act.thing == thing)
}

// The recollection is of what was done, it's over by midnight, and it skips nothing of yours.
spec fn matches_the_night(night: Night, account: Account, i: Int) -> Bool {
  act = account.story[i]
  act == night.act(act.thing)
    and account.story[..i + 1].sum(told => told.thing.minutes) <= night.minutes
    and every earlier: Thing {
      if night.turn(earlier) < night.turn(act.thing) and not account.disowned.has(earlier) {
        any j in 0..i { account.story[j].thing == earlier }
      }
    }
}

// It came before the story's act `i`, but you've neither told it by then nor disowned it.
spec fn is_skipped(night: Night, account: Account, i: Int, earlier: Thing) -> Bool {
  night.turn(earlier) < night.turn(account.story[i].thing)
    and not account.disowned.has(earlier)
    and every j in 0..i { account.story[j].thing != earlier }
}

pub fn is_settled(night: Night, account: Account, thing: Thing) -> Bool {
  fit(night, account, thing) is :in_register | :disowned
}

pub fn is_room_settled(night: Night, account: Account, room: Room) -> Bool {
  Thing.all.all(thing => thing.room != room or is_settled(night, account, thing))
}

pub fn is_complete(night: Night, account: Account) -> Bool {
  Thing.all.all(thing => is_settled(night, account, thing))
}

// The clues are about what came before what, so a story that's in register mustn't mislead.
pub proof fn never_misleads(night: Night, account: Account, i: Int, j: Int) {
  require 0 <= i < j < account.story.size
  require fit(night, account, account.story[i].thing) == :in_register
  claim night.turn(account.story[i].thing) < night.turn(account.story[j].thing)
}

// Nobody gets to the keys by claiming more minutes than they had.
pub proof fn never_overruns(night: Night, account: Account) {
  require is_complete(night, account)
  claim account.your_minutes() <= night.minutes

  if account.story.last() is some(act) { prove fit(night, account, act.thing) == :in_register }
}

// No minute is lost or counted twice, so the other figure always ends up with some of them.
pub proof fn every_minute_is_somebodys(night: Night, account: Account) {
  require is_complete(night, account)
  claim account.your_minutes() + account.their_minutes() == 33
  claim not account.disowned.is_empty()

  never_overruns(night, account)
  told = account.story.map(act => act.thing) + account.disowned
  prove every thing: Thing { account.mentions(thing) }
  prove every thing: Thing { told.has(thing) }
  same_things_take_as_long(told, Thing.all)
}

proof fn same_things_take_as_long(these: [Thing], those: [Thing]) {
  require these.all_distinct(thing => thing) and those.all_distinct(thing => thing)
  require every thing: Thing { these.has(thing) == those.has(thing) }
  claim these.sum(thing => thing.minutes) == those.sum(thing => thing.minutes)

  if these.size > 0 {
    others = those.filter(thing => thing != these[0])
    prove those.sum(thing => thing.minutes) == these[0].minutes + others.sum(thing => thing.minutes)
    same_things_take_as_long(these[1..], others)
  }
}

// Whatever you choose to disown, the truth about the rest is accepted if there's time for it.
pub proof fn truth_is_accepted(night: Night, account: Account) {
  require every thing: Thing { account.mentions(thing) }
  require every act in account.story { act == night.act(act.thing) }
  require every j in 0..account.story.size {
    every i in 0..j {
      night.turn(account.story[i].thing) < night.turn(account.story[j].thing)
    }
  }

  require account.your_minutes() <= night.minutes
  claim is_complete(night, account)

  story = account.story
  prove every i in 0..story.size { matches_the_night(night, account, i) } by {
    prove minutes_of(story[i + 1..]) >= 0
    prove minutes_of(story[..i + 1]) <= night.minutes
  }

  prove every thing: Thing { is_settled(night, account, thing) }
}
