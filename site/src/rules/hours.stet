// The night's clock. A time is a number of hours since the watch began.

pub const hour_count = 8
const first_hour_of_day = 22

pub type Hour = Int where 0 <= it < hour_count

pub const all: List<Hour> = [0, 1, 2, 3, 4, 5, 6, 7]

pub const dawn = F64(hour_count)
pub const middle = dawn / 2.0

// The time of day, such as "23:45".
pub fn clock(time: F64) -> Text {
  // A whole minute may come out a hair short in a float, and mustn't be read as the one before.
  minutes = first_hour_of_day * 60 + (time * 60.0 + 1e-9).to_int_clamped(0, hour_count * 60)
  "{(minutes / 60 % 24).zero_pad(2)}:{(minutes % 60).zero_pad(2)}"
}

// The hour of the day at which this hour starts, such as "23".
pub fn short_name(hour: Hour) -> Text { ((first_hour_of_day + hour) % 24).zero_pad(2) }

// Both ends of an hour, such as "23:00–00:00".
pub fn span(hour: Hour) -> Text { "{clock(F64(hour))}–{clock(F64(hour + 1))}" }

expect [0.0, 1.75, 2.0, dawn].map(clock) == ["22:00", "23:45", "00:00", "06:00"]
expect span(1) == "23:00–00:00" and short_name(3) == "01"

test "every minute of the night is read as itself, from its first moment to its last second" {
  minute = each(0..hour_count * 60)
  expected = "{short_name(minute / 60)}:{(minute % 60).zero_pad(2)}"
  expect clock(F64(minute) / 60.0) == expected
  expect clock((F64(minute) + 0.99) / 60.0) == expected
}
