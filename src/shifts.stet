// The part of each day in which somebody is there to work the headgate.
import ./calendar { TimeOfDay, seconds_per_day, seconds_per_minute }

must not panic

// A shift includes both of its ends. If the end is before the start, it runs over midnight.
pub data Shift { start: TimeOfDay, end: TimeOfDay }

// The headgate only moves on whole minutes, so this leaves none out.
pub const all_day = Shift { start: 0, end: seconds_per_day - seconds_per_minute }

pub Shift is Shown {
  fn text(self) -> Text {
    "{calendar.time_of_day_text(@start)}-{calendar.time_of_day_text(@end)}"
  }
}

pub Shift is FromText {
  misfit = "must be HH:MM-HH:MM, with each time from 00:00 to 23:59"

  fn read(text: Str) -> Shift? {
    (start, some(end)) = text.cut('-') else return none
    Shift { start: try calendar.parse_time_of_day(start), end: try calendar.parse_time_of_day(end) }
  }
}

// The time is in seconds since any midnight.
pub fn Shift.includes(self, at: Int) -> Bool {
  (at.floor_mod(seconds_per_day) - @start).floor_mod(seconds_per_day)
    <= (@end - @start).floor_mod(seconds_per_day)
}
