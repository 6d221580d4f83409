// What to try next, with a button for it where there can be one.
import ../ids
import ../leaves
import ../moves
import ../prose/prompts { prompt }
import ../state
import ./per_night { PerNight }

pub view Caption() {
  <div id={ids.caption} class="caption" tabindex="-1">
    <div>
      <p role="status">{prompt(state.game)}</p>
      if state.phase == :retracing {
        <small>
          "The yellow trail is only in the order that you disowned things. "
          "It straightens as you follow it."
        </small>
      }
    </div>
    if state.phase == :asking {
      <PerNight>
        <button class="press" on.click={moves.play(:ask)}>"Ask them for the keys"</button>
      </PerNight>
    } else if state.game.has_nowhere_to_search() {
      if leaves.current != :workings {
        <button class="press" on.click={leaves.turn_to(:workings)}>"Go over your workings"</button>
      }
    } else if state.phase is :remembering | :searching and state.openable.first() is some(latch) {
      <PerNight>
        <button class="press" on.click={moves.open(latch)}>"Open the {latch.title}"</button>
      </PerNight>
    } else if state.phase == :searching and leaves.current != :keys {
      <button class="press" on.click={leaves.turn_to(:keys)}>"Go over the clues"</button>
    }
  </div>
}
