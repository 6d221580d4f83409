// What you say happened, whether or not it did.
import ./house { Act, Thing }

pub type Account {
  // What you did, in the order that you remember it.
  pub readonly story: List<Act>,
  // What you've said wasn't you. The other figure is made of this and nothing else.
  pub readonly disowned: List<Thing>,
}
  // Nothing is on a trail twice, or on both trails.
  claim @story.all_distinct(act => act.thing)
  claim @disowned.all_distinct(thing => thing)
  claim every act in @story { not @disowned.has(act.thing) }

pub fn Account.new() -> Account { Account { story: [], disowned: [] } }

pub fn Account.position(self, thing: Thing) -> Int? { @story.find_where(act => act.thing == thing) }

pub fn Account.recollection(self, thing: Thing) -> Act? { @story[try @position(thing)] }

pub fn Account.mentions(self, thing: Thing) -> Bool {
  @story.any(act => act.thing == thing) or @disowned.has(thing)
}

pub fn Account.your_minutes(self) -> Int { minutes_of(@story) }

pub fn Account.their_minutes(self) -> Int { @disowned.sum(thing => thing.minutes) }

pub fn minutes_of(acts: [Act]) -> Int { acts.sum(act => act.thing.minutes) }

pub spec fn Account.story_without(self, thing: Thing) -> [Act] {
  @story.filter(act => act.thing != thing)
}

pub spec fn Account.told(self) -> [Thing] {
  claim every thing: Thing {
    result.has(thing) == (@mentions(thing) and not @disowned.has(thing))
  }

  @story.map(act => act.thing)
}

// Just this thing has changed hands, if anything has. If it's newly yours, it ends your story.
pub spec fn Account.differs_just_in(self, thing: Thing, before: Account) -> Bool {
  opaque

  (every other: Thing {
    other == thing or @disowned.has(other) == before.disowned.has(other)
  })
    and if not @told().has(thing) {
      identical(@told(), before.told().filter(other => other != thing))
    } else if before.told().has(thing) {
      identical(@told(), before.told())
    } else {
      identical(@told(), before.told() + [thing])
    }
}

// A new recollection goes at the end of the story. A second thought keeps the first one's place.
pub fn Account.recall(edit self, act: Act) {
  claim @story.has(act)
  claim @story_without(act.thing) == old @story_without(act.thing)
  claim every i, other in old @story { @story.get(i)?.thing == other.thing }
  claim @disowned == (old @disowned).filter(thing => thing != act.thing)
  claim @differs_just_in(act.thing, old self)

  @disowned.retain(thing => thing != act.thing)
  match @story.find_where(other => other.thing == act.thing) {
    some(position) => @story[position] = act
    none => @story.push(act)
  }
}

pub fn Account.take_back(edit self, thing: Thing) {
  claim not @mentions(thing)
  claim @story == (old @story).filter(act => act.thing != thing)
  claim @disowned == (old @disowned).filter(other => other != thing)
  claim @differs_just_in(thing, old self)

  @story.retain(act => act.thing != thing)
  @disowned.retain(other => other != thing)
}

pub fn Account.disown(edit self, thing: Thing) {
  spec was_yours = (old @story).any(act => act.thing == thing)
  spec was_theirs = (old @disowned).has(thing)
  claim @story == (old @story).filter(act => act.thing != thing)
  claim if was_theirs { @disowned == old @disowned } else { @disowned == old @disowned + [thing] }
  claim @your_minutes() == old @your_minutes() - (if was_yours { thing.minutes } else { 0 })
  claim @their_minutes() == old @their_minutes() + (if was_theirs { 0 } else { thing.minutes })
  claim @differs_just_in(thing, old self)

  @story.retain(act => act.thing != thing)
  if not @disowned.has(thing) { @disowned.push(thing) }
}

// Moves a recollection so that `to` others come before it. Does nothing if there's no such place.
pub fn Account.reorder(edit self, thing: Thing, to: Int) {
  claim is_permutation(@story, old @story) and @disowned == old @disowned
  claim @story_without(thing) == old @story_without(thing)
  claim if 0 <= to < @story.size and (old @story).any(act => act.thing == thing) {
    @story[to].thing == thing
  }

  from = @position(thing) else return
  if not (0 <= to < @story.size) { return }
  spec before = @story
  act = @story.remove(from)
  spec rest = @story
  @story.insert(to, act)

  // Before and after, the story is the same `rest` with the act put into it.
  proof same_without(before[..from], act, before[from + 1..])
  proof same_without(rest[..to], act, rest[to..])
}

proof fn same_without(earlier: [Act], moved: Act, later: [Act]) {
  claim (earlier + [moved] + later).filter(act => act.thing != moved.thing)
    == (earlier + later).filter(act => act.thing != moved.thing)
}
