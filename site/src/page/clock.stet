// Ticks, in a traveler's words.
import ../rules/route { minutes_per_tick }
import ../traffic/logbook { ticks_kept }

const minutes_per_day = 24 * 60

pub fn minute_of_day(tick: Int) -> Int { (tick * minutes_per_tick).floor_mod(minutes_per_day) }

pub fn time_of(tick: Int) -> Text {
  minute = minute_of_day(tick)
  "{(minute / 60).zero_pad(2)}:{(minute % 60).zero_pad(2)}"
}

pub fn duration_of(ticks: Int) -> Text {
  minutes = ticks * minutes_per_tick
  if minutes < 60 { "{minutes} min" } else { "{minutes / 60} h {(minutes % 60).zero_pad(2)}" }
}

// The time that's covered by a count of this many ticks.
pub fn span_before(now: Int, ticks: Int) -> Text {
  if ticks == ticks_kept { "in the last six hours" } else { "since {time_of(now - ticks)}" }
}

expect [179, 180].map(ticks => span_before(200, ticks)) == ["since 00:42", "in the last six hours"]
expect [0, 29, 30, 64].map(duration_of) == ["0 min", "58 min", "1 h 00", "2 h 08"]
expect [0, 37, 719, 725].map(time_of) == ["00:00", "01:14", "23:58", "00:10"]
