// The leaf "Workings": the clues that you press, above the rows. Nothing here may depend on whether
// the player is right.
import extra/sortable { Sortable }
import ../ids
import ../moves
import ../prose/clues { crossing_report, meaning }
import ../prose/hours { search_price }
import ../prose/things { residue }
import ../rules/house { Thing }
import ../rules/mystery { Clue }
import ../rules/ruling_out { found_clues }
import ../state

pub view Workings() {
  <PinnedClues/>
  <div id={ids.rows} class="workings">
    if state.game.workings.rows.is_empty() {
      <p>"Nothing yet. Each thing that you tell or disown gets a row here."</p>
    } else {
      <p class="hint">
        "Your guess at the whole night. Move their rows by the handles. Yours follow your story."
      </p>
      <Sortable
        class="rows"
        items={state.game.workings.rows}
        id={thing => thing}
        name={thing => "the {thing.name}’s row"}
        label="The whole night"
        by_handle_only={true}
        on.move={moves.play(:move_row(value.id, value.to.index))}
      >
        view row(thing) { <Row thing={thing}/> }
      </Sortable>
    }
  </div>
}

view PinnedClues() {
  found = found_clues(state.game)

  <div id={ids.pinned_clues} class="pinned">
    if not found.is_empty() { <ClueButtons clues={found}/> }
    if state.phase == :searching { <p class="price">{search_price}</p> }
  </div>
}

view ClueButtons(clues: [Clue]) {
  var report = "“Before” and “after” go by the order of the rows."
  var presses = 0

  fn press(clue: Clue) {
    count = moves.cross_out_by(clue)
    @report = crossing_report(state.game, clue, count)
    @presses += 1
  }

  <h3 id="press-a-clue" class="label">"Press a clue to cross out what it rules out"</h3>
  <ul>
    for clue in clues {
      <li>
        <button aria-describedby="press-a-clue" on.click={press(clue)}>
          {meaning(clue, state.game.mystery.facts)}
        </button>
      </li>
    }
  </ul>

  // The key has a screen reader say it again, even if it reads as it did before.
  <p class="outcome" role="status"><span key={@presses}>{@report}</span></p>
}

view Row(thing: Thing) {
  is_theirs = state.account.disowned.has(thing)
  is_crossed_out = state.game.is_crossed_out(thing)
  verb = if is_crossed_out { "Restore" } else { "Cross out" }

  <div
    id={ids.row(thing)}
    class="entry"
    class.theirs={is_theirs}
    class.crossed-out={is_crossed_out}
    data-row={thing.name}
  >
    <p>
      <b>{thing.name}</b> " "
      <span class="label whose">
        if is_theirs { "Theirs" } else { "Yours" }
      </span> " "
      <span>"{thing.room.title}, {thing.minutes.with_noun("minute", "minutes")}"</span>
    </p>
    <p class="marks">
      <span>"{residue(state.night.mark_on(thing))} on it,"</span> " "
      <span>"{residue(thing)} on the hands"</span>
    </p>

    // This keeps the focus when its button goes.
    <div class="look" tabindex="-1">
      if state.game.can_search(thing) {
        <button aria-label="Search the {thing.name}" on.click={moves.search(thing)}>
          "Search"
        </button>
      } else if state.game.was_searched_in_vain(thing) {
        "Searched in vain"
      }
    </div>
    <button
      class="cross"
      aria-label="{verb} the {thing.name}"
      on.click={moves.play(if is_crossed_out { :restore(thing) } else { :cross_out(thing) })}
    >
      {verb}
    </button>
  </div>
}
