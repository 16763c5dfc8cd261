// The times of one day, which a plan divides into half hours.

// A time on the hour or the half hour, from 00:00 to 24:00.
pub data Time { half_hours: Int } where 0 <= half_hours <= 48

// A half hour is named by the time at which it starts.
pub type HalfHour = Time where it.half_hours < 48, "must start before 24:00"

pub Time is Ordered

pub Time is Shown {
  fn text(self) -> Text {
    "{(@half_hours / 2).zero_pad(2)}:{(@half_hours % 2 * 30).zero_pad(2)}"
  }
}

pub Time is FromText {
  misfit = "must be a time on the hour or half hour, such as 09:30"

  fn read(text: Str) -> Time? {
    (hour_digits, some(minutes)) = text.cut(':') else return none
    hour = try hour_digits.parse_digits(10)
    if hour_digits.size > 2 or not (minutes == "00" or minutes == "30") { return none }
    half_hours = Int(hour) * 2 + if minutes == "30" { 1 } else { 0 }
    if half_hours > 48 { none } else { Time { half_hours } }
  }
}

pub fn half_hours() -> List<HalfHour> { List.filled_by(48, half_hours => Time { half_hours }) }

test "every time reads back from its text" {
  time = Time { half_hours: each(0..49) }
  expect Time.read("{time}") == time
}

expect Time.read("9:30") == Time { half_hours: 19 }

test "text that isn't a time on the hour or half hour is refused" {
  expect Time.read(each("", "9", "09:15", "24:30", "25:00", "-1:00", "009:00", "9:3", ":00"))
    is none
}
