// The time that's given on the command line, and those that a work list works out and prints.
import time
import unicode
import zone
import ./sheet { BadRow }
import ./work_log { Entry }

// The calendar repeats itself after 400 years.
const years_per_cycle = 400
const seconds_per_cycle = 146_097 * 24 * 60 * 60

const micros_per_second = 1_000_000

// Whole seconds since 1970, since a log has no finer times. A Moment would clamp a very long limit.
pub type Second = Int

// A time from the command line, and the UTC offset that it was written with, in seconds.
pub data GivenTime { moment: Moment, offset: Int? }

// Reads a time that's written like those of these entries.
pub fn GivenTime.parse(text: Str, entries: [Entry]) -> GivenTime {
  parsed = work_log.parse_time(unicode.trim(text))
  if entries.first() is some(entry) {
    log_has_offsets = work_log.parse_time(entry.written_time).offset is not none
    if log_has_offsets != (parsed.offset is not none) {
      fail BadRow { message: "time should have a UTC offset just when the log's times do" }
    }
  }

  GivenTime { moment: work_log.moment_of(parsed), offset: parsed.offset }
}

// Returns the last time that can be logged within the limit.
pub fn last_second_within(start: Moment, limit: Duration) -> Second {
  (start.micros() + limit.micros()).floor_div(micros_per_second)
}

// Returns the first time that can be logged once the wait is over.
pub fn first_second_after(start: Moment, wait: Duration) -> Second {
  (start.micros() + wait.micros()).ceil_div(micros_per_second)
}

// Writes any time in this one's offset. The year is counted here, since `zone` stops at 9999.
pub fn GivenTime.format(self, second: Second) -> Text {
  local = second + (@offset else 0)
  in_cycle = Moment.from_seconds(local.floor_mod(seconds_per_cycle))
  year = time.date(in_cycle).year + local.floor_div(seconds_per_cycle) * years_per_cycle
  pattern = if local % 60 == 0 { "%m-%d %H:%M" } else { "%m-%d %T" }
  clock = "{year.zero_pad(4)}-{zone.format(pattern, in_cycle)}"
  seconds = @offset else return clock
  clock + zone.Offset { seconds, name: "" }.format("%:z", in_cycle)
}
