// This morning's clock, which counts the minutes since 8:00.
pub const time_to_leave = 5
pub const noon = 240

pub const empty_search_minutes = 5
pub const misstep_minutes = 1

pub type Time = Int where 0 <= it <= noon

pub fn later(time: Time, minutes: u8) -> Time { min(time + minutes, noon) }

pub type Leaving = early | just_in_time | late(minutes: Int)

pub fn leaving_at(time: Time) -> Leaving {
  claim match result {
    :early => time == 0
    :just_in_time => 1 <= time <= 5
    :late(minutes) => minutes > 0 and time == 5 + minutes
  }

  if time == 0 { return :early }
  if time <= time_to_leave { :just_in_time } else { :late(time - time_to_leave) }
}
