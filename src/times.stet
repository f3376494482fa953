// Reads the times in the log and on the command line, and works out and writes a work list's.
import time
import unicode
import zone

const time_patterns: [Str; 8] = [
  "%F %H:%M", "%F %T", "%FT%H:%M", "%FT%T", "%F %H:%M %z", "%F %T %z", "%FT%H:%M %z", "%FT%T %z",
]

// The calendar repeats itself after 400 years.
const years_per_cycle = 400
const seconds_per_cycle = 146_097 * 24 * 60 * 60

const micros_per_second = 1_000_000

// Whole seconds since 1970, since a log has no finer times. A Moment would clamp a very long limit.
pub type Second = Int

// A time that someone wrote, and the UTC offset that it was written with, in seconds.
pub data GivenTime { moment: Moment, offset: Int? }

pub data BadTime { message: Text }

// Whether a log's times have UTC offsets. The first that's read decides.
pub type Offsets = undecided | written | left_out

fn Offsets.of(given: GivenTime) -> Offsets {
  if given.offset is none { :left_out } else { :written }
}

// A time with an offset can't be compared with one that has none.
fn Offsets.agree_with(self, given: GivenTime) -> Bool {
  self is :undecided or self == Offsets.of(given)
}

fn is_real_offset(seconds: Int) -> Bool {
  offset = Duration.from_seconds(seconds)
  -12h <= offset <= 14h and offset % 15m == 0s
}

// The patterns would read 09:4 as 09:04, though it may be 09:40 with a digit lost.
fn has_all_digits(text: Str) -> Bool {
  text.split(':').list()[1..].all(part => part.size >= 2 and part[1].is_digit())
}

// 09:00-10:00 may be an hour's work, or nine o'clock in Hawaii.
fn could_be_span(pattern: Str, parsed: zone.ParsedTime) -> Bool {
  start = Duration.from_ms(parsed.local_time().time.ms_since_midnight())
  end = -Duration.from_seconds(parsed.offset else 0)
  has_seconds = pattern.contains("%T")
  end > start and not has_seconds
}

// 3:00 may be from a 12-hour clock, but 03:00 and 7:00 are taken for the morning.
fn could_be_afternoon(text: Str) -> Bool {
  up_to_hour = text.cut(':').0
  up_to_hour.bytes is [.., before, '1'..='6'] and not before.is_digit()
}

// A time without an offset is read from a clock that never changes.
fn moment_of(parsed: zone.ParsedTime) -> Moment {
  local = parsed.local_time()
  local.date.at(local.time) - Duration.from_seconds(parsed.offset else 0)
}

fn GivenTime.parse(text: Str) -> GivenTime {
  for pattern in time_patterns {
    parsed = zone.parse(pattern, text) else continue
    if not has_all_digits(text) or not is_real_offset(parsed.offset else 0) { break }
    if could_be_span(pattern, parsed) {
      fail BadTime {
        message: "time \"{text}\" could be a span: give one time, or seconds before a UTC offset",
      }
    }

    if could_be_afternoon(text) {
      fail BadTime {
        message: "time \"{text}\" could be in the afternoon: "
          + "write it on the 24-hour clock, with two digits",
      }
    }

    return GivenTime { moment: moment_of(parsed), offset: parsed.offset }
  }

  fail BadTime { message: "time should be like 2026-05-04 09:30, but is \"{text}\"" }
}

// Reads the next time of a log.
pub fn parse_logged(text: Str, edit offsets: Offsets) -> GivenTime {
  given = GivenTime.parse(text)
  if not offsets.agree_with(given) {
    fail BadTime { message: "either every time needs a UTC offset, or none may have one" }
  }

  offsets = Offsets.of(given)
  given
}

// Reads a time from the command line, which has to be written like those of the log.
pub fn parse_option(text: Str, offsets: Offsets) -> GivenTime {
  given = GivenTime.parse(unicode.trim(text))
  if not offsets.agree_with(given) {
    fail BadTime { message: "time should have a UTC offset just when the log's times do" }
  }

  given
}

// A time counts here even if it would be refused, since it was still meant as one.
pub fn looks_like_time(cell: Str) -> Bool {
  time_patterns.any(pattern => zone.parse(pattern, cell) is not none)
}

// Returns the last time that can be logged within the limit.
pub fn last_second_within(start: Moment, limit: Duration) -> Second {
  (start.micros() + limit.micros()).floor_div(micros_per_second)
}

// Returns the first time that can be logged once the wait is over.
pub fn first_second_after(start: Moment, wait: Duration) -> Second {
  (start.micros() + wait.micros()).ceil_div(micros_per_second)
}

// Writes any time in this one's offset. The year is counted here, since `zone` stops at 9999.
pub fn GivenTime.format(self, second: Second) -> Text {
  local = second + (@offset else 0)
  in_cycle = Moment.from_seconds(local.floor_mod(seconds_per_cycle))
  year = time.date(in_cycle).year + local.floor_div(seconds_per_cycle) * years_per_cycle
  pattern = if local % 60 == 0 { "%m-%d %H:%M" } else { "%m-%d %T" }
  clock = "{year.zero_pad(4)}-{zone.format(pattern, in_cycle)}"
  seconds = @offset else return clock
  clock + zone.Offset { seconds, name: "" }.format("%:z", in_cycle)
}
