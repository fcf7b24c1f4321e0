// The part of each day in which somebody is there to work the headgate.
import ./calendar { Time, TimeOfDay, seconds_per_day, seconds_per_minute }

must not panic

// A shift includes both of its ends. If the end is before the start, it runs over midnight.
pub data Shift { start: TimeOfDay, end: TimeOfDay }

// The headgate only moves on whole minutes, so this leaves none out.
pub const all_day = Shift { start: 0, end: seconds_per_day - seconds_per_minute }

pub Shift is Shown {
  fn text(self) -> Text {
    "{calendar.time_of_day_text(@start)}-{calendar.time_of_day_text(@end)}"
  }
}

pub Shift is FromText {
  misfit = "must be HH:MM-HH:MM, with each time from 00:00 to 23:59"

  fn read(text: Str) -> Shift? {
    (start, some(end)) = text.cut('-') else return none
    Shift { start: try calendar.parse_time_of_day(start), end: try calendar.parse_time_of_day(end) }
  }
}

// In seconds, from the start to the end.
pub fn Shift.length(self) -> TimeOfDay { (@end - @start).floor_mod(seconds_per_day) }

pub fn Shift.includes(self, at: Time) -> Bool {
  (at - @start).floor_mod(seconds_per_day) <= @length()
}

// Returns the last time that a shift ended, at or before this one.
pub fn Shift.last_end(self, at: Time) -> Int { at - (at - @end).floor_mod(seconds_per_day) }

// Returns the next time that a shift starts, at or after this one.
pub fn Shift.next_start(self, at: Time) -> Int { at + (@start - at).floor_mod(seconds_per_day) }
