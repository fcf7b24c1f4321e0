// Dates and times of day. There are no time zones, so every day has 24 hours.
import time

must not panic

pub const seconds_per_minute = 60
pub const minutes_per_day = 1440
pub const seconds_per_day = minutes_per_day * seconds_per_minute

// In days since 1970 began.
const start_of_2000 = 10_957
const start_of_2100 = 47_482

// In seconds since 1970 began. A cut may arrive up to a day after it's wanted.
pub type Time = Int where 0 <= it < (start_of_2100 + 1) * seconds_per_day
pub type Before2100 = Time where it < start_of_2100 * seconds_per_day
pub type Wanted = Before2100 where it >= start_of_2000 * seconds_per_day

// In seconds since midnight.
pub type TimeOfDay = Int where 0 <= it < seconds_per_day

// Reads YYYY-MM-DD HH:MM, and no other form.
pub fn parse(text: Str) -> Wanted? {
  (day, some(clock)) = text.cut(' ') else return none
  date = try time.Date.parse(day)
  Wanted.of(date.day_number() * seconds_per_day + try parse_time_of_day(clock))
}

// Reads HH:MM, and no other form.
pub fn parse_time_of_day(text: Str) -> TimeOfDay? {
  if text.size != "HH:MM".size { return none }
  (try time.TimeOfDay.parse(text)).ms_since_midnight() / 1000
}

pub fn time_of_day_text(at: TimeOfDay) -> Text {
  minutes = at / seconds_per_minute
  "{(minutes / 60).zero_pad(2)}:{(minutes % 60).zero_pad(2)}"
}

pub fn to_the_minute(at: Time) -> Text {
  "{time.Date.from_day_number(at / seconds_per_day)} {time_of_day_text(at % seconds_per_day)}"
}

pub fn to_the_second(at: Time) -> Text {
  "{to_the_minute(at)}:{(at % seconds_per_minute).zero_pad(2)}"
}
