// The time of day in the game.

pub const morning = 9 * 60
pub const showtime = 19 * 60

// Minutes since midnight.
pub type Minute = Int where morning <= it <= showtime

pub fn format(time: Minute) -> Text {
  hour = time / 60
  "{(hour - 1) % 12 + 1}:{(time % 60).zero_pad(2)}{if hour < 12 { "am" } else { "pm" }}"
}

expect format(morning) == "9:00am"
expect format(12 * 60 + 5) == "12:05pm"
expect format(showtime) == "7:00pm"
