// Time is counted in minutes past eight.

pub const waking = 10
pub const landing = 40
pub const length = landing - waking

pub type Minute = Int where waking <= it <= landing

pub fn time(minute: Int) -> Text { "8:{minute.zero_pad(2)}" }

expect time(landing) == "8:40"
