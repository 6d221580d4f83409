// One thing, its evidence, and what you can say about it.
import ../art/plan { Area, close_up_of, picture_height, picture_width, thing_area }
import ../ids
import ../moves
import ../prose/acts { telling }
import ../prose/hours { guess_price, search_price }
import ../prose/remarks { stumble, tally, verdict }
import ../prose/things { description, mark_sentence }
import ../rules/house { Act, Thing, Way }
import ../state
import ./detail { Detail }

pub view CloseUp(thing: Thing) {
  <div class="glance">
    <Detail crop={close_up_of(thing)}><Blinkers area={thing_area(thing)}/></Detail>
    <header id={ids.examined}>
      <h2>"The {thing.name}"</h2>
      <span class="label cost">{thing.minutes.with_noun("minute", "minutes")}</span>
    </header>
    <LookHere thing={thing}/>
  </div>
  <p class="evidence">
    "{description(thing)} {telling(state.night.act(thing)).evidence} "
    <b>{mark_sentence(state.night, thing)}</b>
  </p>
  <p class="tally"><span class="label">"You"</span> " " <span>{tally(state.game)}</span></p>
  if state.phase is :retracing | :asking and state.account.disowned.has(thing) {
    <Retrace thing={thing}/>
  } else {
    <Recollect thing={thing}/>
  }

  // This is always drawn, so that the choices don't shift under the pointer when one is made.
  <footer>
    <button
      class="quiet"
      disabled={not state.account.mentions(thing)}
      on.click={moves.play(:take_back(thing))}
    >
      "Take it back"
    </button>
    <Reorder thing={thing}/>
  </footer>
}

view LookHere(thing: Thing) {
  if state.game.can_search(thing) {
    <div class="look-here">
      <button class="press" on.click={moves.search(thing)}>"Look for the keys here"</button>
      <p class="price">{search_price}</p>
    </div>
  } else if state.phase == :searching and state.game.is_crossed_out(thing) {
    <div class="look-here"><p class="price">"Crossed out in your workings."</p></div>
  }
}

// Fades what's on either side of a thing, so that it's clear which one is meant.
view Blinkers(area: Area) {
  <rect class="blinker" width={area.x - 6} height={picture_height}/>
  <rect class="blinker" x={area.x + area.width + 6} width={picture_width} height={picture_height}/>
}

view Retrace(thing: Thing) {
  var objection: Text = ""

  fn guess(act: Act) {
    @objection = stumble(state.game, act) else ""
    moves.follow(act)
  }

  live step = state.game.retraced().first_where(act => act.thing == thing)

  <div class="choices" role="group" aria-label="And then">
    for way in Way.all {
      act = Act { thing, way }
      <button
        class="choice theirs"
        aria-pressed={@step == act}
        disabled={@step is not none and @step != act}
        on.click={guess(act)}
      >
        "They {telling(act).deed}"
      </button>
    }
  </div>
  <p class="price">{guess_price}</p>
  <p id={ids.verdict} class="verdict" role="status">
    if @step is none { {@objection} } else { "Yes. It’s just how you would have done it." }
  </p>
}

view Recollect(thing: Thing) {
  fit = state.game.fit(thing)

  <div class="choices" role="group" aria-label="And then">
    for way in Way.all {
      act = Act { thing, way }
      <button
        class="choice"
        class.adrift={fit != :in_register}
        aria-pressed={state.account.recollection(thing) == act}
        on.click={moves.play(:recall(act))}
      >
        "I {telling(act).deed}"
      </button>
    }
    <button
      class="choice theirs"
      aria-pressed={fit == :disowned}
      on.click={moves.play(:disown(thing))}
    >
      "That wasn’t me"
    </button>
  </div>
  <p id={ids.verdict} class="verdict" class.remembered={fit == :in_register} role="status">
    {verdict(state.game, thing)}
  </p>
}

view Reorder(thing: Thing) {
  position = state.account.position(thing) else return
  last = state.account.story.size - 1

  <button
    class="quiet earlier"
    disabled={position == 0}
    on.click={moves.play(:reorder(thing, position - 1))}
  >
    "← Earlier"
  </button>
  <button
    class="quiet"
    disabled={position == last}
    on.click={moves.play(:reorder(thing, position + 1))}
  >
    "Later →"
  </button>
}
