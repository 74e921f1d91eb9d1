// Times, to the minute. They're read with any offset, and written in Indian time.
import time

pub const minutes_per_day = 24 * 60

// India is 5:30 ahead of UTC all year.
const indian_offset = 330

// Minutes since 1970 began in UTC, up to the year 9000 or so.
type Minute = Int where 0 <= it <= 3_700_000_000

pub data Time { minute: Minute }

pub Time is Shown {
  fn text(self) -> Text {
    time.Timestamp.of(Moment.from_seconds(@minute * 60)).format_with_offset(indian_offset)
  }
}

pub Time is FromText {
  misfit = "must be a time in whole minutes, such as 2027-03-01T06:30:00+05:30"

  fn read(text: Str) -> Time? {
    timestamp = time.Timestamp.parse(text) catch _ { return none }
    (seconds, nanoseconds) = timestamp.to_parts()
    if seconds % 60 != 0 or nanoseconds != 0 { return none }
    Time { minute: try Minute.of(seconds / 60) }
  }
}
