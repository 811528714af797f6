// Reads a cell that may hold a date or a time, such as 2026-03-05 or 2026-03-05T21:30+01:00.
import time
import unicode

// `at` is the true time, and `clock` is the time on the writer's clock. They differ only if there's
// an offset.
pub data Timestamp { at: Moment, clock: Moment }

// Only the first of these is a time. The others say how near a cell came, which is what tells a
// mistyped row from a header.
pub type TimeCell =
  | valid(Timestamp)
  | no_such_zone  // The offset is likely the end of a span of hours, as in 19:00-22:00.
  | bad_offset    // A date and an hour are followed by a sign or a dash, as in 19:00 - 22:00.
  | not_a_time

pub fn TimeCell.of(cell: Str) -> TimeCell {
  text = unicode.trim(cell)
  stamp = parse(text) else {
    return if before_offset(text) is some(start) and parse(start) is not none {
      :bad_offset
    } else {
      :not_a_time
    }
  }

  offset = stamp.clock - stamp.at
  if -12h <= offset <= 14h { :valid(stamp) } else { :no_such_zone }
}

// What comes before a sign or a dash that follows the hour, however the rest is written.
fn before_offset(text: Str) -> Text? {
  (start, some(rest)) = text.cut(':') else return none
  (minutes, offset) =
    unicode.split_prefix_where(rest, letter => letter is not '+' | '-' | '–' | '−')
  if offset.is_empty() { none } else { "{start}:{unicode.trim(minutes)}" }
}

// An offset needn't be a time zone's here.
fn parse(text: Str) -> Timestamp? {
  joined = text.replace(" ", "T")
  (date_text, time_text) = joined.cut('T')
  date = try time.Date.parse(date_text)
  midnight = date.start_of_day()
  rest = time_text else return Timestamp { at: midnight, clock: midnight }

  zone_at = rest.bytes.find_where(byte => byte is 'Z' | '+' | '-') else rest.size
  (hour, zone) = (rest[..zone_at], rest[zone_at..])
  local = "{date_text}T{hour}{if hour.size == "21:30".size { ":00" } else { "" }}"
  clock = try time.parse("{local}Z")
  at = if zone.is_empty() { clock } else { try time.parse(local + zone) }

  // A leap second is parsed as the next day's first, and only if it's written in UTC.
  end_of_day = midnight + 24h - 1us
  if clock > end_of_day { return Timestamp { at: end_of_day, clock: end_of_day } }
  Timestamp { at, clock }
}
