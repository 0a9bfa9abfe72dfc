// The palace clock. Walking, listening and speaking each take one turn, of a quarter of an hour.

const first_hour = 8
const turns_per_hour = 4

pub const sundown = 12 * turns_per_hour

pub fn clock(turn: Int) -> Text {
  "{first_hour + turn / turns_per_hour}:{(turn % turns_per_hour * 60 / turns_per_hour).zero_pad(2)}"
}

test clock {
  0       => "8:00"
  7       => "9:45"
  sundown => "20:00"
}
