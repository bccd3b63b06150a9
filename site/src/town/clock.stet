// Time is counted in minutes from ten at night, and the town moves on five minutes at a time.

pub const tick = 5
pub const dawn = 480

pub fn time_of_night(minute: Int) -> Text {
  hour = (22 + minute / 60) % 24
  half = if hour < 12 { "AM" } else { "PM" }
  "{(hour + 11) % 12 + 1}:{(minute % 60).zero_pad(2)} {half}"
}

expect time_of_night(0) == "10:00 PM"
expect time_of_night(115) == "11:55 PM"
expect time_of_night(125) == "12:05 AM"
expect time_of_night(dawn) == "6:00 AM"
