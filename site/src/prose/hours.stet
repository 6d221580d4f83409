// What the page says about the time this morning.
import ../rules/morning {
  Time, empty_search_minutes, leaving_at, misstep_minutes, noon, time_to_leave,
}

pub const deadline = time_of_day(time_to_leave)
pub const search_price = "An empty search takes {empty_search_minutes} minutes."
pub const guess_price = "Each wrong guess takes {misstep_minutes} minute."

pub fn time_of_day(time: Time) -> Text {
  if time == noon { "12:00 noon" } else { "{8 + time / 60}:{(time % 60).zero_pad(2)}" }
}

pub fn setting_off(time: Time) -> Text {
  outcome = match leaving_at(time) {
    :early => "early. There’s time to sit with the engine off, and look at the house."
    :just_in_time => "just in time. Nobody will know that this morning was any different."
    :late(minutes) => "{minutes.with_noun("minute", "minutes")} late. The day has kept your place."
  }

  "You leave at {time_of_day(time)}, {outcome}"
}
