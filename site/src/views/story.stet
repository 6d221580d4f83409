// The night so far, in your own words.
import ../leaves
import ../prose/acts { telling }
import ../prose/hours { deadline, guess_price, search_price }
import ../prose/remarks { time_last_night }
import ../rules/house { whole_night }
import ../state

pub view Story() {
  if state.account.story.is_empty() and state.account.disowned.is_empty() {
    <Opening/>
  } else {
    <Recital/>
  }
}

view Opening() {
  <h2>"It’s eight in the morning, and your car keys aren’t on their hook."</h2>
  <p>
    "You must leave by {deadline}. Last night you drove back from the airport in the rain. "
    "You came in at {time_last_night(state.night.minutes)}, and you were asleep by midnight. "
    "That’s {state.night.minutes} minutes. The house seems to remember {whole_night}."
  </p>
  <Inks/>
  <button class="press" on.click={leaves.examine(:coat)}>"Look around the hall"</button>
}

view Inks() {
  <ul class="inks">
    <li class="morning">
      <b>"Blue"</b>
      " is the house this morning. Each thing shows what was done to it, and bears a mark from whatever was touched just before."
    </li>
    <li class="yours">
      <b>"Pink"</b>
      " is your memory. Say what you did, in the order that you did it. Where the inks line up, doors and drawers will open."
    </li>
    <li class="theirs"><b>"Yellow"</b> " is whatever you say wasn’t you."</li>
  </ul>
  <p>"Anything that you say can be taken back. Looking in the wrong place takes time."</p>
}

view Recital() {
  <p class="recital">
    "You came in, "
    for act in state.account.story key act.thing {
      <span class.doubtful={state.game.fit(act.thing) != :in_register}>
        "and then you {telling(act).deed},"
      </span>
      " "
    }
    "and then"
  </p>
  if not state.account.disowned.is_empty() {
    <p class="denial">
      for thing in state.account.disowned { <mark>"It wasn’t you at the {thing.name}."</mark> " " }
    </p>
  }
  <details><summary>"How to play"</summary><Inks/><Advice/></details>
}

view Advice() {
  <p>
    <b>"Workings"</b>
    " has a row for each thing that you’ve told or disowned. Move their rows in among yours until the marks join up, "
    "and cross out what the clues rule out. A crossed-out place can’t be searched until you restore it. "
    "Nothing there says whether you’re right."
  </p>
  <p>
    <b>"Press a clue"</b>
    " there to cross out all the rows that it rules out. The egg timer goes by their minutes, and the note by their room. "
    "The cassette takes the thing that it names and every row above it, and the diary its thing and every row below it, "
    "so put the rows in order first. A press is free, and never restores anything. Press again for rows that join later."
  </p>
  <p>
    <b>"Leave by {deadline}."</b>
    " {search_price} While you retrace their steps, {guess_price.lower_ascii()} All else is free. "
    "The clock stops at noon, and you can get the keys however late you are."
  </p>
  <p>
    "Each night keeps its own workings and clock. Only “Begin again” gives time back, and it clears the workings too."
  </p>
}
