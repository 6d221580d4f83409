// The minutes between coming in and midnight, and whose they are.
import extra/sortable { Sortable }
import ../leaves
import ../moves
import ../prose/remarks { tally, time_last_night }
import ../rules/house { Thing, whole_night }
import ../state
import ./per_night { PerNight }

pub view Strip() {
  <section class="strip" aria-label="The minutes">
    <div class="totals">
      <p class="yours"><span class="label">"You"</span> <span>{tally(state.game)}</span></p>
      <p class="theirs">
        <span class="label">"Not you"</span>
        <span>{state.account.their_minutes().with_noun("minute", "minutes")}</span>
      </p>
    </div>
    <div class="track" style.--minutes="{whole_night}">
      <Ruler/>
      <YourLane/>
      <ul class="lane theirs" aria-label="What wasn’t you">
        for thing in state.game.their_trail() { <li><Block thing={thing}/></li> }
      </ul>
    </div>
  </section>
}

view Ruler() {
  minutes = state.night.minutes

  <div class="ruler">
    for left in reverse 1..=minutes {
      is_labelled = left == minutes or left % 5 == 0 and left < minutes - 1
      <span class="tick label">
        if is_labelled { <time>{time_last_night(left)}</time> }
      </span>
    }
    <span class="asleep label">"Midnight"</span>
  </div>
}

// What's still unexplained queues up behind your story, since it's yours until you say otherwise.
view YourLane() {
  <div class="lane yours">
    <PerNight>
      <Sortable
        class="story"
        items={state.account.story}
        id={act => act.thing}
        name={act => "the {act.thing.name}"}
        label="What you did"
        flow={:across}
        on.move={moves.play(:reorder(value.id, value.to.index))}
      >
        view row(act) { <Block thing={act.thing}/> }
      </Sortable>
    </PerNight>
    <ul class="unexplained" aria-label="Still unexplained">
      for thing in Thing.all if not state.account.mentions(thing) {
        <li><Block thing={thing}/></li>
      }
    </ul>
  </div>
}

view Block(thing: Thing) {
  is_known = state.game.can_enter(thing.room)
  steps_before = state.game.retraced().find_where(act => act.thing == thing)

  <button
    class="plain block is-{state.game.fit(thing).name}"
    class.brief={thing.minutes == 1}
    style.--length="{thing.minutes}"
    disabled={not is_known}
    on.click={leaves.examine(thing)}
  >
    if steps_before is some(count) {
      <span class="sr-only">"Step {count + 1}: "</span>
      <span class="step" aria-hidden="true">"{count + 1}"</span>
    }
    <b>
      if is_known { {thing.name} } else { "?" }
    </b>
    <small>"{thing.minutes} min"</small>
  </button>
}
