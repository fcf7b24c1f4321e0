// Writes a lag in hours, minutes and seconds.
import ./pools { Step, steps_per_hour }

must not panic

const shortest_clock = "0:00:00".size
pub const longest_clock = "8760:00:00".size

pub spec fn clock_text(step: Step) -> [u8] {
  opaque

  signed_decimal(step / 3600) + ":" + two_digits(step / 60 % 60) + ":" + two_digits(step % 60)
}

spec fn two_digits(number: Int) -> [u8] {
  signed_decimal(number / 10) + signed_decimal(number % 10)
}

pub fn clock(step: Step) -> List<u8> {
  claim result == clock_text(step)

  var text = List<u8>.filled(clock_width(step), ' ')
  put_clock(edit text, step)
  text
}

pub inline fn clock_width(step: Step) -> Size {
  claim result == clock_text(step).size, result <= longest_clock

  shortest_clock
    + Int(step >= 10 * steps_per_hour)
    + Int(step >= 100 * steps_per_hour)
    + Int(step >= 1000 * steps_per_hour)
}

// From ":00:00" to ":59:59".
const hour_table: HourTable = HourTable {
  texts: List.filled_by(steps_per_hour, step => within_hour(step)),
}

type HourTable { texts: List<[u8; 6]> }
  claim @texts.size == steps_per_hour
    and every step in 0..steps_per_hour { @texts[step] == within_hour(step) }

fn within_hour(step: Size) -> [u8; 6] {
  [':', digit(step / 600), digit(step / 60), ':', digit(step % 60 / 10), digit(step)]
}

inline fn digit(number: Size) -> u8 { '0' + u8(number % 10) }

// Writes hours, minutes and seconds at the end of the text.
pub inline fn put_clock(edit text: [u8], step: Step) {
  spec start = (old text).size - clock_text(step).size
  proved require start >= 0
  claim text == (old text)[..start] + clock_text(step)

  var at = text.size - 6, hours = step / steps_per_hour
  text[at..].copy_from(hour_table.texts[step % steps_per_hour])
  loop {
    invariant signed_decimal(hours) + text[at..] == clock_text(step)
    decreases at

    at -= 1
    text[at] = digit(hours)
    hours /= 10
    if hours == 0 { break }
  }
}
