// Times, to the minute. They're read with any offset, and written in Indian time.
import time

pub const minutes_per_day = 24 * 60

// India is 5:30 ahead of UTC all year.
const indian_offset = 330

// Minutes since 1970 began in UTC, up to the year 9000 or so.
type Minute = Int where 0 <= it <= 3_700_000_000

pub data Time { minute: Minute }

pub Time is Shown {
  fn text(self) -> Text {
    time.Timestamp.of(Moment.from_seconds(@minute * 60)).format_with_offset(indian_offset)
  }
}

pub Time is FromText {
  misfit = "must be a time in whole minutes, such as 2027-03-01T06:30:00+05:30"

  fn read(text: Str) -> Time? {
    timestamp = time.Timestamp.parse(text) catch _ { return none }
    (seconds, nanoseconds) = timestamp.to_parts()
    if seconds % 60 != 0 or nanoseconds != 0 { return none }
    Time { minute: try Minute.of(seconds / 60) }
  }
}

pub type FirstDay = time.Date where 2000 <= it.year <= 3000, "must be in the years 2000 to 3000"

pub const max_days = 62
pub type Days = Int where 1 <= it <= max_days

// The days that a schedule covers, in India. Each is followed by a night, numbered from 0.
pub data Period { first_day: FirstDay, days: Days }

pub fn Period.start(self) -> Time {
  Time { minute: @first_day.day_number() * minutes_per_day - indian_offset }
}

pub fn Period.has(self, moment: Time) -> Bool {
  0 <= moment.minute - @start().minute < @days * minutes_per_day
}

// From `from` up to `until`, in the same minutes as a Time.
pub data Span { from: Int, until: Int }

// It's negative if there's a gap between the two.
pub fn Span.minutes_shared(self, other: Span) -> Int {
  min(@until, other.until) - max(@from, other.from)
}

// A night lasts from 22:00 to 06:00.
pub const night_minutes = 8 * 60

pub fn Period.night(self, number: Int) -> Span {
  require 0 <= number < @days

  from = @start().minute + number * minutes_per_day + 22 * 60
  Span { from, until: from + night_minutes }
}
