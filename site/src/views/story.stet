// The night so far, in your own words.
import ../prose/acts { telling }
import ../prose/hours { deadline }
import ../prose/remarks { clock }
import ../rules/house { whole_night }
import ../state

pub view Story() {
  if state.account.story.is_empty() and state.account.disowned.is_empty() {
    <Opening/>
  } else {
    <Recital/>
  }
}

view Opening() {
  <h2>"It’s eight in the morning, and your car keys aren’t on their hook."</h2>
  <p>
    "You must leave by {deadline}. Last night you drove back from the airport in the rain. "
    "You came in at {clock(state.night.minutes)}, and you were asleep by midnight. "
    "That’s {state.night.minutes} minutes. The house seems to remember {whole_night}."
  </p>
  <Inks/>
  <button class="press" on.click={state.examine(:coat)}>"Look around the hall"</button>
}

view Inks() {
  <ul class="inks">
    <li class="morning">
      <b>"Blue"</b>
      " is the house this morning. Each thing shows what was done to it, and bears a mark from whatever was touched just before."
    </li>
    <li class="yours">
      <b>"Pink"</b>
      " is your memory. Say what you did, in the order that you did it. Where the inks line up, doors and drawers will open."
    </li>
    <li class="theirs"><b>"Yellow"</b> " is whatever you say wasn’t you."</li>
  </ul>
  <p>"Anything that you say can be taken back."</p>
}

view Recital() {
  <p class="recital">
    "You came in, "
    for act in state.account.story key act.thing {
      <span class.doubtful={state.game.fit(act.thing) != :in_register}>
        "and then you {telling(act).deed},"
      </span>
      " "
    }
    "and then"
  </p>
  if not state.account.disowned.is_empty() {
    <p class="denial">
      for thing in state.account.disowned { <mark>"It wasn’t you at the {thing.name}."</mark> " " }
    </p>
  }
  <details><summary>"How to play"</summary><Inks/></details>
}
