import ../prose/hours { deadline, time_of_day }
import ../rules/morning { leaving_at }
import ../state

pub view MorningClock() {
  <p class="clock" class.late={leaving_at(state.game.time) is :late(_)}>
    <span role="status">"It’s " <time>{time_of_day(state.game.time)}</time></span>
    <span class="label">"Leave by {deadline}"</span>
  </p>
}
